// Short streams with restart points, whose every byte is given by the format.
import crc
import ../codec/frame
import ../codec/samples { status_text, unchecked }
import ../guessconfirm {
  Compressor, Damaged, NeedsChecksums, OutOfStep, RecoveringDecompressor, Settings,
}
import ./helpers/known_parts {
  end_mark, from_hex, one, opening, point_3, point_9, six, ten, two, whole,
}
import ./helpers/receivers { flipped, ordinary, pieces_of, recover, recovering, text }
import ./helpers/senders { LinkDown, stream_of }

test "a sender restarts between messages" {
  expect stream_of(Compressor(Settings {}), [
    :compress("one"),
    :restart,
    :compress("two"),
    :compress("six"),
    :restart,
    :compress("ten"),
  ]) == whole
  expect ordinary(whole) == :whole(text("onetwosixten"))
  expect recovering(whole) == :whole(text("onetwosixten"))
}

test "a restart point may come first, last or straight after another" {
  stream = stream_of(Compressor(Settings {}), [:restart, :compress("one"), :restart, :restart])
  expect stream.starts_with(opening + [1] + opening + List.filled(8, u8(0)))
  expect stream[39..83] == point_3 + point_3
  expect ordinary(stream) == :whole(text("one")) and recovering(stream) == :whole(text("one"))
}

test "an interval puts a restart point before a block, and not before an empty message or the end" {
  stream = stream_of(Compressor.restarting(Settings {}, each(1, 3)), [
    :compress("one"),
    :compress(""),
    :compress("two"),
  ])
  expect stream == concat([opening, one, point_3, two, from_hex("0091c6a9ae")])
}

test "an interval counts from the latest restart point, even one that was asked for" {
  sender = Compressor.restarting(Settings {}, each(4, 6))
  expect stream_of(sender, [
    :compress("one"),
    :restart,
    :compress("two"),
    :compress("six"),
    :compress("ten"),
  ]) == whole
}

test "an interval restarts inside a long message" {
  var sender = Compressor.restarting(Settings {}, 20_000), parts = List<List<u8>>()
  message = List.filled(40_000, u8('a'))
  sender.compress(message, bytes => parts.push(bytes))
  expect parts.size == 5 and parts[3].size == 22 and parts[3].load_le64(10) == 32_768
  expect ordinary(parts.flatten()) == :unfinished(message, :truncated)
}

test "an interval and recovering need checksums" {
  expect RecoveringDecompressor(unchecked) fails NeedsChecksums {}
  expect Compressor.restarting(unchecked, 3) fails NeedsChecksums {}
}

test "equal blocks on either side of a restart point have the same header and body" {
  block = status_text(20)
  stream = stream_of(Compressor(Settings {}), [:compress(block), :restart, :compress(block)])
  size = (stream.size - 9 - 22 - 5) / 2
  expect size < block.size and stream[9..][..size - 4] == stream[9 + size + 22..][..size - 4]
}

test "an ordinary receiver stops at a lost frame, even just before a restart point" {
  without_two = concat([opening, one, point_3, six, point_9, ten, end_mark])
  without_six = concat([opening, one, point_3, two, point_9, ten, end_mark])
  expect ordinary(without_two) == :refused(text("one"), :wrong_checksum)
  expect ordinary(without_six) == :refused(text("onetwo"), :wrong_checksum)
}

// The bits of the first restart point and of the frame after it, but for their first bytes.
fn each_inner_bit() -> Int {
  if each(false, true) { each(8 * 18..8 * 39) } else { each(8 * 40..8 * 47) }
}

test "an ordinary receiver stops at a flipped bit in a restart point or after one" {
  expect ordinary(flipped(whole, each_inner_bit())) == :refused(text("one"), :wrong_checksum)
}

test "a restart point inside the text is only text" {
  message = concat([one, point_3, two, six])
  stream = stream_of(Compressor(Settings {}), [:compress(message)])
  expect stream.size == 65 and stream[10..56] == message
  expect ordinary(stream) == :whole(message) and recovering(stream) == :whole(message)
}

test "without checksums, a restart is refused and the stream goes on" {
  var sender = Compressor(unchecked), wire = List<u8>()
  for message in ["one", "two"] {
    expect sender.restart(bytes => wire.extend(bytes)) fails NeedsChecksums {}
    sender.compress(message, bytes => wire.extend(bytes))
  }

  sender.finish(bytes => wire.extend(bytes))
  expect wire == stream_of(Compressor(unchecked), [:compress("one"), :compress("two")])
}

test "without checksums, a receiver refuses a restart point" {
  stream = concat([unchecked.to_bytes(), frame.restart_point(unchecked, 0)])
  expect ordinary(stream, unchecked) == :refused([], :bad_header)
}

test "a sender that has finished sends no restart point" {
  var sender = Compressor(Settings {})
  sender.compress(each("", "one"), _ => {})
  sender.finish(_ => {})
  expect sender.restart(_ => fail LinkDown {}) fails OutOfStep {}
  expect sender.compress("two", _ => fail LinkDown {}) fails OutOfStep {}
}

test "a lost frame costs the text as far as the next restart point" {
  without_two = concat([opening, one, point_3, six, point_9, ten, end_mark])
  without_six = concat([opening, one, point_3, two, point_9, ten, end_mark])
  expect recovering(without_two) == :unfinished(text("one(3+6)ten"), :text_missing)
  expect recovering(without_six) == :unfinished(text("onetwo(6+3)ten"), :text_missing)
}

test "so does a flipped bit, in a restart point or after one" {
  stream = flipped(whole, each_inner_bit())
  expect recovering(stream) == :unfinished(text("one(3+6)ten"), :text_missing)
}

test "a receiver can join a stream that's running" {
  missed = each(1..=55)
  got = if missed <= 17 { "(0+3)twosixten" } else { "(0+9)ten" }
  expect recovering(whole[missed..]) == :unfinished(text(got), :text_missing)
}

test "a restart point is found after the start of anything else" {
  lead =
    each(from_hex("ff"), opening[..4].list(), opening + from_hex(each("", "00", "06", "ffffff")))
  stream = concat([lead, point_3[..each(0, 1, 15, 21)], point_9, ten, end_mark])
  expect recovering(stream) == :unfinished(text("(0+9)ten"), :text_missing)
}

test "a gap is reported at its restart point's last byte" {
  var receiver = RecoveringDecompressor(Settings {}), got = List<u8>()
  recover(edit receiver, concat([opening, from_hex(each("", "ffffff")), point_9[..21]]), edit got)
  expect got == ""
  recover(edit receiver, point_9[21..], edit got)
  expect got == "(0+9)" and not receiver.is_skipping()
}

test "a stray byte costs nothing after the next restart point, though that arrives as its frame" {
  var receiver = RecoveringDecompressor(Settings {}), got = List<u8>()
  for piece in pieces_of(concat([opening, one, point_3, two, [0x34], point_9, ten[..7]])) {
    recover(edit receiver, piece, edit got)
  }

  expect got == "onetwo" and not receiver.is_skipping()
  recover(edit receiver, ten[7..], edit got)
  expect got == "onetwo(6+3)ten" and not receiver.is_skipping()

  stream = concat([opening, one, point_3, two, [0x34], point_9, ten, end_mark])
  expect recovering(stream) == :unfinished(text("onetwo(6+3)ten"), :text_missing)
}

test "nor does another stray byte inside that frame" {
  stream = concat([opening, one, [each(0x60, 0x6c)], point_3, [0x34], point_9, ten, end_mark])
  expect recovering(stream) == :unfinished(text("one(3+6)ten"), :text_missing)
}

test "an end mark or a new stream inside that frame counts as it would outside" {
  ended = concat([opening, one, [0x40], point_9, ten, end_mark, [0]])
  expect recovering(ended) == :refused(text("one(3+6)ten"), :after_end)

  replaced = concat([opening, one, [0x7e], point_3, whole])
  expect recovering(replaced) == :refused(text("one"), :went_back)
}

test "a stream that ends while a damaged header keeps the receiver waiting is cut short" {
  stream = concat([opening, one, point_3, two, [0x7e], point_9, ten, end_mark])
  expect recovering(stream) == :unfinished(text("onetwo"), :truncated)

  var receiver = RecoveringDecompressor(Settings {})
  receiver.decompress(stream, _ => {})
  expect not receiver.is_skipping()
}

test "a stream without a sound end mark is cut short, whether or not it had a gap" {
  expect recovering(whole[..77] + end_mark) == :unfinished(text("onetwosix"), :truncated)
  expect recovering(whole[1..89]) == :unfinished(text("(0+3)twosixten"), :truncated)
}

test "a recovering receiver refuses any byte after a sound end mark" {
  stream = concat([whole, each(end_mark, point_9)])
  expect recovering(stream) == :refused(text("onetwosixten"), :after_end)
}

test "a flipped bit in the opening costs only the first stretch, even if it makes other settings" {
  stream = flipped(whole, each(0..8 * 9))
  expect recovering(stream) == :unfinished(text("(0+3)twosixten"), :text_missing)
}

test "a record that ends in its own CRC isn't a restart point" {
  record = "\u{1}node-12 status=ok"
  stream = concat([record, crc.crc32c(0, record).le_bytes(), whole[17..]])
  expect recovering(stream) == :unfinished(text("(0+3)twosixten"), :text_missing)
}

test "a failure of the caller's own isn't taken for damage" {
  var receiver = RecoveringDecompressor(Settings {})
  expect receiver.decompress(
    whole[each(0, 1)..],
    _ => fail Damaged.bad_block,
  ) fails Damaged.bad_block
  expect receiver.decompress(point_9, _ => {}) fails OutOfStep {}
}
