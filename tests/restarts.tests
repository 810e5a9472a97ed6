// Short streams with restart points, whose every byte is given by the format.
import codec
import ../codec/frame
import ../codec/samples { status_text }
import ../guessconfirm { Compressor, Damaged, Decompressor, NeedsChecksums, OutOfStep, Settings }

const unchecked = Settings { has_checksums: false }

const opening = from_hex("47430304020c0a1001")
const one = from_hex("066f6e659cda2bec")
const point_3 = from_hex("01 47430304020c0a1001 0300000000000000 78fe965b")
const two = from_hex("0674776faf421c8c")
const six = from_hex("067369788b9ec104")
const point_9 = from_hex("01 47430304020c0a1001 0900000000000000 ec00d58b")
const ten = from_hex("0674656ed27f768a")
const end_mark = from_hex("0072b41f60")
const whole = concat([opening, one, point_3, two, six, point_9, ten, end_mark])

fn from_hex(text: Str) -> List<u8> { codec.from_hex(text.replace(" ", "")) else panic("not hex") }

// All that a sender sends, from its start to its end. It restarts in place of each "|".
fn stream_of(take sender: Compressor, messages: [[u8]]) -> List<u8> {
  var wire = List<u8>()
  for message in messages {
    if message == "|" {
      sender.restart(bytes => wire.extend(bytes))
    } else {
      sender.compress(message, bytes => wire.extend(bytes))
    }
  }

  sender.finish(bytes => wire.extend(bytes))
  wire
}

// What a receiver delivers, and what its `decompress` or else its `finish` fails with.
type Outcome = whole(List<u8>) | unfinished(List<u8>, Damaged) | refused(List<u8>, Damaged)

fn text(words: Str) -> List<u8> { copy words.bytes }

// The stream both all at once and a byte at a time.
fn pieces_of(stream: [u8]) -> List<[u8]> {
  if each(false, true) { stream.chunks(1).list() } else { [stream] }
}

fn ordinary(stream: [u8], settings: Settings = Settings {}) -> Outcome {
  var receiver = Decompressor(settings), got = List<u8>()
  for piece in pieces_of(stream) {
    receiver.decompress(piece, block => got.extend(block)) catch Damaged(problem) {
      return :refused(got, problem)
    }
  }

  receiver.finish() catch Damaged(problem) { return :unfinished(got, problem) }
  :whole(got)
}

fn flipped(stream: [u8], bit: Int) -> List<u8> {
  var damaged = copy stream
  damaged[bit / 8] ^= u8(1) << (bit % 8)
  damaged
}

test "a sender restarts between messages" {
  expect stream_of(Compressor(Settings {}), ["one", "|", "two", "six", "|", "ten"]) == whole
  expect ordinary(whole) == :whole(text("onetwosixten"))
}

test "a restart point may come first, last or straight after another" {
  stream = stream_of(Compressor(Settings {}), ["|", "one", "|", "|"])
  expect stream.starts_with(opening + [1] + opening + List.filled(8, u8(0)))
  expect stream[39..83] == point_3 + point_3
  expect ordinary(stream) == :whole(text("one"))
}

test "an interval puts a restart point before a block, and not before an empty message or the end" {
  stream = stream_of(Compressor.restarting(Settings {}, each(1, 3)), ["one", "", "two"])
  expect stream == concat([opening, one, point_3, two, from_hex("0091c6a9ae")])
}

test "an interval counts from the latest restart point, even one that was asked for" {
  sender = Compressor.restarting(Settings {}, each(4, 6))
  expect stream_of(sender, ["one", "|", "two", "six", "ten"]) == whole
}

test "an interval restarts inside a long message" {
  var sender = Compressor.restarting(Settings {}, 20_000), parts = List<List<u8>>()
  message = List.filled(40_000, u8('a'))
  sender.compress(message, bytes => parts.push(bytes))
  expect parts.size == 5 and parts[3].size == 22 and parts[3].load_le64(10) == 32_768
  expect ordinary(parts.flatten()) == :unfinished(message, :truncated)
}

test "an interval needs checksums" {
  expect Compressor.restarting(unchecked, 3) fails NeedsChecksums {}
}

test "equal blocks on either side of a restart point have the same header and body" {
  block = status_text(20)
  stream = stream_of(Compressor(Settings {}), [block, "|", block])
  size = (stream.size - 9 - 22 - 5) / 2
  expect size < block.size and stream[9..][..size - 4] == stream[9 + size + 22..][..size - 4]
}

test "an ordinary receiver stops at a lost frame, even just before a restart point" {
  without_two = concat([opening, one, point_3, six, point_9, ten, end_mark])
  without_six = concat([opening, one, point_3, two, point_9, ten, end_mark])
  expect ordinary(without_two) == :refused(text("one"), :wrong_checksum)
  expect ordinary(without_six) == :refused(text("onetwo"), :wrong_checksum)
}

test "an ordinary receiver stops at a restart point that's repeated later" {
  stream = concat([opening, one, point_3, two, point_3])
  expect ordinary(stream) == :refused(text("onetwo"), :wrong_checksum)
}

// The bits of the first restart point and of the frame after it, but for their first bytes.
fn each_inner_bit() -> Int {
  if each(false, true) { each(8 * 18..8 * 39) } else { each(8 * 40..8 * 47) }
}

test "an ordinary receiver stops at a flipped bit in a restart point or after one" {
  expect ordinary(flipped(whole, each_inner_bit())) == :refused(text("one"), :wrong_checksum)
}

test "a restart point inside the text is only text" {
  message = concat([one, point_3, two, six])
  stream = stream_of(Compressor(Settings {}), [message])
  expect stream.size == 65 and stream[10..56] == message
  expect ordinary(stream) == :whole(message)
}

test "without checksums, a restart is refused and the stream goes on" {
  var sender = Compressor(unchecked), wire = List<u8>()
  for message in ["one", "two"] {
    expect sender.restart(bytes => wire.extend(bytes)) fails NeedsChecksums {}
    sender.compress(message, bytes => wire.extend(bytes))
  }

  sender.finish(bytes => wire.extend(bytes))
  expect wire == stream_of(Compressor(unchecked), ["one", "two"])
}

test "without checksums, a receiver refuses a restart point" {
  stream = concat([unchecked.to_bytes(), frame.restart_point(unchecked, 0)])
  expect ordinary(stream, unchecked) == :refused([], :bad_header)
}

data LinkDown {}

test "a sender that has failed or finished sends no restart point" {
  var sender = Compressor(Settings {})
  sender.compress(each("", "one"), _ => {})
  match each(0..3) {
    0 => sender.finish(_ => {})
    1 => expect sender.compress("two", _ => fail LinkDown {}) fails LinkDown {}
    else => expect sender.restart(_ => fail LinkDown {}) fails LinkDown {}
  }

  expect sender.restart(_ => fail LinkDown {}) fails OutOfStep {}
  expect sender.compress("two", _ => fail LinkDown {}) fails OutOfStep {}
}
