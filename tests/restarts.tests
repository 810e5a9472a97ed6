// Where a sender puts restart points, and how both receivers take them in an undamaged stream.
import ../codec/frame
import ../codec/samples { status_text, unchecked }
import ../guessconfirm { Compressor, NeedsChecksums, RecoveringDecompressor, Settings }
import ./helpers/known_parts { from_hex, one, opening, point_3, six, two, whole }
import ./helpers/receivers { ordinary, recovering, text }
import ./helpers/senders { stream_of }

test "a sender restarts between messages" {
  expect stream_of(Compressor(Settings {}), [
    :compress("one"),
    :restart,
    :compress("two"),
    :compress("six"),
    :restart,
    :compress("ten"),
  ]) == whole
  expect ordinary(whole) == :whole(text("onetwosixten"))
  expect recovering(whole) == :whole(text("onetwosixten"))
}

test "a restart point may come first, last or straight after another" {
  stream = stream_of(Compressor(Settings {}), [:restart, :compress("one"), :restart, :restart])
  expect stream.starts_with(opening + [1] + opening + List.filled(8, u8(0)))
  expect stream[39..83] == point_3 + point_3
  expect ordinary(stream) == :whole(text("one")) and recovering(stream) == :whole(text("one"))
}

test "an interval puts a restart point before a block, and not before an empty message or the end" {
  stream = stream_of(Compressor.restarting(Settings {}, each(1, 3)), [
    :compress("one"),
    :compress(""),
    :compress("two"),
  ])
  expect stream == concat([opening, one, point_3, two, from_hex("0091c6a9ae")])
}

test "an interval counts from the latest restart point, even one that was asked for" {
  sender = Compressor.restarting(Settings {}, each(4, 6))
  expect stream_of(sender, [
    :compress("one"),
    :restart,
    :compress("two"),
    :compress("six"),
    :compress("ten"),
  ]) == whole
}

test "an interval restarts inside a long message" {
  var sender = Compressor.restarting(Settings {}, 20_000), parts = List<List<u8>>()
  message = List.filled(40_000, u8('a'))
  sender.compress(message, bytes => parts.push(bytes))
  expect parts.size == 5 and parts[3].size == 22 and parts[3].load_le64(10) == 32_768
  expect ordinary(parts.flatten()) == :unfinished(message, :truncated)
}

test "an interval and recovering need checksums" {
  expect RecoveringDecompressor(unchecked) fails NeedsChecksums {}
  expect Compressor.restarting(unchecked, 3) fails NeedsChecksums {}
}

test "equal blocks on either side of a restart point have the same header and body" {
  block = status_text(20)
  stream = stream_of(Compressor(Settings {}), [:compress(block), :restart, :compress(block)])
  size = (stream.size - 9 - 22 - 5) / 2
  expect size < block.size and stream[9..][..size - 4] == stream[9 + size + 22..][..size - 4]
}

test "a restart point inside the text is only text" {
  message = concat([one, point_3, two, six])
  stream = stream_of(Compressor(Settings {}), [:compress(message)])
  expect stream.size == 65 and stream[10..56] == message
  expect ordinary(stream) == :whole(message) and recovering(stream) == :whole(message)
}

test "without checksums, a restart is refused and the stream goes on" {
  var sender = Compressor(unchecked), wire = List<u8>()
  for message in ["one", "two"] {
    expect sender.restart(bytes => wire.extend(bytes)) fails NeedsChecksums {}
    sender.compress(message, bytes => wire.extend(bytes))
  }

  sender.finish(bytes => wire.extend(bytes))
  expect wire == stream_of(Compressor(unchecked), [:compress("one"), :compress("two")])
}

test "without checksums, a receiver refuses a restart point" {
  stream = concat([unchecked.to_bytes(), frame.restart_point(unchecked, 0)])
  expect ordinary(stream, unchecked) == :refused([], :bad_header)
}
