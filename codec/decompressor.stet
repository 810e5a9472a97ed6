import crc
import ./block_coder { Unpacker }
import ./frame { Damaged, Header, OutOfStep }
import ./settings { BlockSize, Settings }

// The receiving end of one stream. The part of a frame that has arrived is in buffer[..filled].
pub type Decompressor {
  settings: Settings,
  coder: Unpacker,
  buffer: List<u8>,
  filled: Size = 0,
  checksum: u32?,
  is_in_step: Bool = true,
}

// The settings have to be the sender's.
pub fn Decompressor.new(settings: Settings) -> Decompressor {
  claim result.coder.heap_size() + result.buffer.size <= settings.memory_needed()

  buffer = List.filled(frame.buffer_size(settings), u8(0))
  checksum = frame.first_checksum(settings)
  Decompressor { settings, coder: Unpacker(settings), buffer, checksum }
}

// Takes the stream's next bytes, which may be cut anywhere, and calls `receive` with each block
// that they complete.
//
// After any failure, including one of `receive`, later calls fail with OutOfStep.
pub fn Decompressor.decompress<E>(edit self, input: [u8], receive: fn([u8]) fails E)
    fails E | Damaged | OutOfStep {
  if not @is_in_step { fail OutOfStep {} }

  @is_in_step = false
  var at = 0
  while at < input.size {
    (taken, block_size) = @advance(input[at..])
    at += taken
    if block_size is some(size) { receive(@coder.latest(size)) }
  }

  @is_in_step = true
}

// Call this when the input ends, to learn whether its last frame was cut short.
pub fn Decompressor.finish(self) fails Damaged | OutOfStep {
  if not @is_in_step { fail OutOfStep {} }
  if @filled > 0 { fail Damaged.truncated }
}

// Takes one byte of a header, or as much of the rest of a frame as there is. Returns how many bytes
// it took, and the size of the block if they complete one.
fn Decompressor.advance(edit self, input: [u8]) -> (Size, BlockSize?) fails Damaged {
  claim if succeeds { result.0 > 0 }
  claim never allocates

  (header, body_start) = frame.read_header(@buffer[..@filled], @settings.block_size())
    else return (@keep(input[..1]), none)
  body_end = body_start + header.body_size
  frame_size = body_end + if @checksum is none { 0 } else { frame.checksum_size }
  taken = @keep(input.first_items(frame_size - @filled))
  if @filled < frame_size { return (taken, none) }

  size = @restore(header, body_start)
  if edit @checksum is some(checksum) {
    checksum = crc.crc32c(checksum, @coder.latest(size))
    if checksum != @buffer.load_le32(body_end) { fail :wrong_checksum }
  }

  @filled = 0
  (taken, size)
}

fn Decompressor.keep(edit self, bytes: [u8]) -> Size {
  // A whole frame never stays in the buffer, so there's always more to take.
  require bytes.size > 0

  @buffer[@filled..@filled + bytes.size].copy_from(bytes)
  @filled += bytes.size
  bytes.size
}

// Restores the frame that's in the buffer.
fn Decompressor.restore(edit self, header: Header, body_start: Size) -> BlockSize fails Damaged {
  body = @buffer[body_start..]
  if header.is_packed {
    return @coder.unpack(body, header.body_size) else fail :bad_block
  }

  @coder.learn(body[..header.body_size])
  header.body_size
}
