// A sender's bytes are those of the format's version 3.
import crc
import ../codec/samples { status_text, unchecked }
import ../guessconfirm { Compressor, OutOfStep, Settings }
import ./helpers/known_parts { checked_stream, from_hex, unchecked_stream }
import ./helpers/receivers { ordinary, text }
import ./helpers/senders { compressed }

test "a stream is its opening, its frames and its end mark" {
  (settings, stream) = each((Settings {}, checked_stream), (unchecked, unchecked_stream))
  var sender = Compressor(settings), wire = List<u8>()
  sender.compress("", bytes => wire.extend(bytes))
  expect wire.is_empty()
  for message in ["one", "two"] { sender.compress(message, bytes => wire.extend(bytes)) }
  sender.finish(bytes => wire.extend(bytes))
  expect wire == stream
  expect ordinary(stream, settings) == :whole(text("onetwo"))
}

test "a stream with no text still has its opening and its end mark" {
  var sender = Compressor(Settings {}), wire = List<u8>()
  sender.finish(bytes => wire.extend(bytes))
  expect sender.compress("one", bytes => wire.extend(bytes)) fails OutOfStep {}
  expect sender.finish(bytes => wire.extend(bytes)) fails OutOfStep {}
  expect wire == from_hex("47430304020c0a1001 00040dedc7")
  expect ordinary(wire) == :whole([])
}

// The two ends may be different releases. If this has to change, so does the format's version.
test "the format hasn't changed" {
  var sender = Compressor(Settings {})
  frames = copy compressed(edit sender, status_text(15_000))[9..]
  expect (frames.size, crc.crc32(0, frames)) == (96_959, 0x711b565d)
}
