// Short streams whose every byte is given by the format's version 3.
import ../codec/samples { unchecked }
import ../guessconfirm { Compressor, Damaged, Decompressor, OutOfStep, Settings }
import ./helpers/known_parts { from_hex }

// The opening, the frames of "one" and "two", and the end mark.
const checked_stream = from_hex("47430304020c0a1001 066f6e659cda2bec 0674776f4a6ae9bb 00bf8f5f78")
const unchecked_stream = from_hex("47430304020c0a1000 066f6e65 0674776f 00")

// What a receiver delivers, and what its `decompress` or else its `finish` fails with.
type Outcome = whole(Text) | unfinished(Text, Damaged) | refused(Text, Damaged)

// This tries the stream both all at once and a byte at a time.
fn outcome(settings: Settings, stream: [u8]) -> Outcome {
  var receiver = Decompressor(settings), text = ""
  pieces: List<[u8]> = if each(false, true) { stream.chunks(1).list() } else { [stream] }
  for piece in pieces {
    receiver.decompress(piece, block => text.add(block.utf8_lossy())) catch Damaged(problem) {
      expect receiver.finish() fails OutOfStep {}
      return :refused(text, problem)
    }
  }

  receiver.finish() catch Damaged(problem) { return :unfinished(text, problem) }
  :whole(text)
}

test "a stream is its opening, its frames and its end mark" {
  (settings, stream) = each((Settings {}, checked_stream), (unchecked, unchecked_stream))
  var sender = Compressor(settings), wire = List<u8>()
  sender.compress("", bytes => wire.extend(bytes))
  expect wire.is_empty()
  for message in ["one", "two"] { sender.compress(message, bytes => wire.extend(bytes)) }
  sender.finish(bytes => wire.extend(bytes))
  expect wire == stream
  expect outcome(settings, stream) == :whole("onetwo")
}

test "a cut stream delivers the frames that arrived" {
  size = each(0..30)
  text = if size < 17 { "" } else if size < 25 { "one" } else { "onetwo" }
  expect outcome(Settings {}, checked_stream[..size]) == :unfinished(text, :truncated)
}

test "a stream without checksums needs its last byte" {
  expect outcome(unchecked, unchecked_stream[..17]) == :unfinished("onetwo", :truncated)
}

test "the end mark shows that the last frame was lost" {
  stream = concat([checked_stream[..17], checked_stream[25..]])
  expect outcome(Settings {}, stream) == :refused("one", :wrong_checksum)
}

test "neither a second end mark nor a second stream can follow" {
  stream = concat([checked_stream, each(from_hex("00"), checked_stream)])
  expect outcome(Settings {}, stream) == :refused("onetwo", :after_end)
}

test "a stream with no text still has its opening and its end mark" {
  var sender = Compressor(Settings {}), wire = List<u8>()
  sender.finish(bytes => wire.extend(bytes))
  expect sender.compress("one", bytes => wire.extend(bytes)) fails OutOfStep {}
  expect sender.finish(bytes => wire.extend(bytes)) fails OutOfStep {}
  expect wire == from_hex("47430304020c0a1001 00040dedc7")
  expect outcome(Settings {}, wire) == :whole("")
}

test "a stream is refused by a receiver with other settings" {
  (settings, stream) = each(
    (unchecked, checked_stream),
    (Settings {}, unchecked_stream),
    (Settings { ..unchecked, long_table_bits: 11 }, unchecked_stream),
  )

  expect outcome(settings, stream) == :refused("", :different_settings)
}

test "version 2's streams are refused, even after their settings" {
  (settings, opening, frames) = each(
    (Settings {}, "47430204020c0a1001", "066f6e655d2d5a7b"),
    (unchecked, "47430204020c0a1000", "066f6e65"),
  )

  stream = from_hex(each("", opening) + frames)
  expect outcome(settings, stream) == :refused("", :different_settings)
}

test "a zero that takes two bytes isn't an end mark" {
  stream = concat([unchecked_stream[..17], from_hex("8000 00")])
  expect outcome(unchecked, stream) == :refused("onetwo", :bad_header)
}
