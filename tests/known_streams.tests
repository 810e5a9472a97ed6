// Short streams whose every byte is given by the format's version 3.
import ../codec/samples { unchecked }
import ../guessconfirm { Compressor, OutOfStep, Settings }
import ./helpers/known_parts { checked_stream, from_hex, unchecked_stream }
import ./helpers/receivers { ordinary, text }

test "a stream is its opening, its frames and its end mark" {
  (settings, stream) = each((Settings {}, checked_stream), (unchecked, unchecked_stream))
  var sender = Compressor(settings), wire = List<u8>()
  sender.compress("", bytes => wire.extend(bytes))
  expect wire.is_empty()
  for message in ["one", "two"] { sender.compress(message, bytes => wire.extend(bytes)) }
  sender.finish(bytes => wire.extend(bytes))
  expect wire == stream
  expect ordinary(stream, settings) == :whole(text("onetwo"))
}

test "a cut stream delivers the frames that arrived" {
  size = each(0..30)
  got = if size < 17 { "" } else if size < 25 { "one" } else { "onetwo" }
  expect ordinary(checked_stream[..size]) == :unfinished(text(got), :truncated)
}

test "a stream without checksums needs its last byte" {
  expect ordinary(unchecked_stream[..17], unchecked) == :unfinished(text("onetwo"), :truncated)
}

test "neither a second end mark nor a second stream can follow" {
  stream = concat([checked_stream, each(from_hex("00"), checked_stream)])
  expect ordinary(stream) == :refused(text("onetwo"), :after_end)
}

test "a stream with no text still has its opening and its end mark" {
  var sender = Compressor(Settings {}), wire = List<u8>()
  sender.finish(bytes => wire.extend(bytes))
  expect sender.compress("one", bytes => wire.extend(bytes)) fails OutOfStep {}
  expect sender.finish(bytes => wire.extend(bytes)) fails OutOfStep {}
  expect wire == from_hex("47430304020c0a1001 00040dedc7")
  expect ordinary(wire) == :whole([])
}

test "a zero that takes two bytes isn't an end mark" {
  stream = concat([unchecked_stream[..17], from_hex("8000 00")])
  expect ordinary(stream, unchecked) == :refused(text("onetwo"), :bad_header)
}
