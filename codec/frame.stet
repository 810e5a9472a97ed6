// A stream is an opening, a frame for each block, and an end mark. The opening is the settings'
// nine bytes, since other settings would restore the same frames to other text. A frame is:
//
//   header    1 to 3 bytes. A LEB128 number: twice the body's size, plus 1 if the body is packed
//   body      the block, either plain or packed (block_coder.stet). It's never empty
//   checksum  4 bytes, lowest first, unless the settings turn it off. It's the CRC-32C of the
//             opening and every header and body so far, so it also shows a frame that's lost,
//             repeated or out of order
//
// The end mark is a zero byte where a header would start, and then the checksum, if there is one,
// which covers that byte too. Nothing may follow it.
//
// A stream with checksums may also have a restart point wherever a header would start. There both
// ends forget all that came before. It's:
//
//   1 byte    the number 1
//   9 bytes   the settings
//   8 bytes   the count of all text bytes before it, lowest first
//   4 bytes   the CRC-32C of those 18, which take the opening's place in later checksums
//
// A CRC of the plain bytes wouldn't do. Damage can make a match copy another record, and if each
// record ends in its own CRC-32C, that leaves the stream's unchanged.
part proofs/stream_model

import crc
import ./bits
import ./block_coder { CoderModel }
import ./settings { BlockSize, Settings }

pub const opening_size = 9
pub const max_header_size = 3
pub const checksum_size = 4
pub const restart_point_size = 22

const count_start = 1 + opening_size
const count_end = restart_point_size - checksum_size

// No frame starts with either of these, since no body is empty.
pub const end_byte: u8 = 0
pub const restart_byte: u8 = 1

pub type Damaged =
  | different_settings
  | bad_header
  | bad_block
  | wrong_checksum
  | truncated
  | after_end
  | went_back  // These last two come only from a recovering receiver.
  | text_missing

Damaged is Shown {
  fn text(self) -> Text {
    match self {
      :different_settings => "the stream's settings differ from the receiver's"
      :bad_header => "a frame has an impossible size"
      :bad_block => "a frame's bits don't make a block"
      :wrong_checksum => "a frame is damaged or out of place"
      :truncated => "the stream was cut short"
      :after_end => "the stream goes on after its end mark"
      :went_back => "the stream went back to an earlier place in its text"
      :text_missing => "some of the text is missing"
    }
  }
}

// An earlier call failed partway, so this end's tables may no longer match the other's. A sender
// with checksums carries on instead. Any sender fails with this once it has ended its stream.
pub data OutOfStep {}

OutOfStep is Shown {
  fn text(self) -> Text {
    "the stream failed or ended earlier, so both ends have to start again"
  }
}

// Without checksums, a receiver couldn't tell that it has lost its place.
pub data NeedsChecksums {}

NeedsChecksums is Shown {
  fn text(self) -> Text {
    "restarting and recovering need settings that have checksums"
  }
}

pub data Header { body_size: BlockSize, is_packed: Bool }

// Each end has one buffer of this size, for the frame that it's working on. The checksum goes in
// the padding.
pub fn buffer_size(settings: Settings) -> Size {
  max_header_size + settings.block_size() + bits.padding
}

// The checksum of a stream that has no blocks yet, or none if it's to have no checksums.
pub fn first_checksum(settings: Settings) -> u32? {
  if settings.has_checksums { crc.crc32c(0, settings.to_bytes()) } else { none }
}

pub fn end_mark_size(checksum: u32?) -> Size {
  if checksum is none { 1 } else { 1 + checksum_size }
}

// Writes the end mark at the start of `buffer`, given the checksum of the stream before it.
pub fn write_end_mark(checksum: u32?, edit buffer: [u8]) {
  proved require buffer.size >= end_mark_size(checksum)
  claim buffer[..end_mark_size(checksum)] == end_mark(checksum)

  buffer[0] = end_byte
  if checksum is some(sum) { buffer.store_le32(1, crc.crc32c(sum, [end_byte])) }
}

// The restart point that follows `count` bytes of text.
pub fn restart_point(settings: Settings, count: u64) -> [u8; restart_point_size] {
  claim result[..] == restart_bytes(settings, count)
  claim result.load_le32(count_end) == crc.crc32c_of(0, restart_head(settings, count))

  var point = [restart_byte; restart_point_size]
  point[1..count_start].copy_from(settings.to_bytes())
  point.store_le64(count_start, count)
  prove point[..count_end] == restart_head(settings, count)
  point.store_le32(count_end, crc.crc32c(0, point[..count_end]))
  point
}

// The checksum of a stream that has just had that restart point.
pub fn restart_checksum(settings: Settings, count: u64) -> u32 {
  claim result == crc.crc32c_of(0, restart_head(settings, count))

  restart_point(settings, count).load_le32(count_end)
}

// The count in a sound restart point, whatever its settings and version are. Text whose records end
// in their own CRC-32C could pass for one, if it weren't for the letters that settings start with.
pub fn count_in(point: [u8; restart_point_size]) -> u64? {
  claim if result is not none { point[0] == restart_byte }
  claim every settings: Settings {
    if is_sound_point(point, settings) { result is not none }
  }

  if point[0] != restart_byte or point[1] != 'G' or point[2] != 'C' { return none }
  if point.load_le32(count_end) != crc.crc32c(0, point[..count_end]) { return none }
  point.load_le64(count_start)
}

// Whether some bytes begin with the opening for these settings. So does a restart point that has
// lost its first byte, but that doesn't count.
pub fn opens_stream(bytes: [u8], settings: Settings) -> Bool {
  is_rest_of_point = bytes.le64(opening_size) is some(count)
    and bytes.starts_with(restart_point(settings, count)[1..])
  bytes.starts_with(settings.to_bytes()) and not is_rest_of_point
}

// Writes the header so that it ends at buffer[max_header_size], where the body is. Returns where it
// starts.
pub fn Header.write(self, edit buffer: [u8]) -> Int {
  proved require buffer.size >= max_header_size
  claim 0 <= result < max_header_size
  claim buffer[result..]
    == header_bytes(2 * @body_size + Int(@is_packed)) + (old buffer)[max_header_size..]

  number = 2 * @body_size + Int(@is_packed)
  if number < 1 << 7 {
    buffer[max_header_size - 1] = u8(number)
    return max_header_size - 1
  }

  size = if number < 1 << 14 { 2 } else { 3 }
  start = max_header_size - size
  for i in 0..size {
    buffer[start + i] = u8((number >> (7 * i)) & 0x7f) | if i < size - 1 { 0x80 } else { 0 }
  }

  start
}

// Returns the header that `bytes` starts with and where the body starts, or none if more bytes are
// needed.
pub fn read_header(bytes: [u8], block_size: BlockSize) -> (Header, Size)? fails Damaged {
  claim if header_in(bytes) is some((number, size)) {
    if 1 <= number / 2 <= block_size {
      succeeds
        and result is some((header, body_start))
        and body_start == size
        and number == 2 * header.body_size + Int(header.is_packed)
    } else {
      fails
    }
  } else if bytes.size < max_header_size {
    succeeds and result is none
  } else {
    fails
  }

  var number = 0
  for i in 0..max_header_size {
    byte = try bytes.get(i)
    number += Int(byte & 0x7f) << (7 * i)
    if byte < 0x80 {
      if not (1 <= number / 2 <= block_size) { fail :bad_header }
      return (Header { body_size: number / 2, is_packed: number % 2 == 1 }, i + 1)
    }
  }

  fail :bad_header
}
