// How a recovering receiver gets past a loss or damage, on short streams. losses.tests compares it
// with a slow model, on drawn faults.
import crc
import ../guessconfirm { RecoveringDecompressor, Settings }
import ./helpers/known_parts {
  each_inner_bit, end_mark, from_hex, one, opening, point_3, point_9, six, ten, two, whole,
}
import ./helpers/receivers { flipped, pieces_of, recover, recovering, text }

test "a lost frame costs the text as far as the next restart point" {
  without_two = concat([opening, one, point_3, six, point_9, ten, end_mark])
  without_six = concat([opening, one, point_3, two, point_9, ten, end_mark])
  expect recovering(without_two) == :unfinished(text("one(3+6)ten"), :text_missing)
  expect recovering(without_six) == :unfinished(text("onetwo(6+3)ten"), :text_missing)
}

test "a flipped bit in a restart point or after one costs the text as far as the next" {
  stream = flipped(whole, each_inner_bit())
  expect recovering(stream) == :unfinished(text("one(3+6)ten"), :text_missing)
}

test "a flipped bit in the opening costs only the first stretch, even if it makes other settings" {
  stream = flipped(whole, each(0..8 * 9))
  expect recovering(stream) == :unfinished(text("(0+3)twosixten"), :text_missing)
}

test "a receiver can join a stream that's running" {
  missed = each(1..=55)
  got = if missed <= 17 { "(0+3)twosixten" } else { "(0+9)ten" }
  expect recovering(whole[missed..]) == :unfinished(text(got), :text_missing)
}

test "a restart point is found after the start of anything else" {
  lead =
    each(from_hex("ff"), opening[..4].list(), opening + from_hex(each("", "00", "06", "ffffff")))
  stream = concat([lead, point_3[..each(0, 1, 15, 21)], point_9, ten, end_mark])
  expect recovering(stream) == :unfinished(text("(0+9)ten"), :text_missing)
}

test "a record that ends in its own CRC isn't a restart point" {
  record = "\u{1}node-12 status=ok"
  stream = concat([record, crc.crc32c(0, record).le_bytes(), whole[17..]])
  expect recovering(stream) == :unfinished(text("(0+3)twosixten"), :text_missing)
}

test "a gap is reported at its restart point's last byte" {
  var receiver = RecoveringDecompressor(Settings {}), got = List<u8>()
  recover(edit receiver, concat([opening, from_hex(each("", "ffffff")), point_9[..21]]), edit got)
  expect got == ""
  recover(edit receiver, point_9[21..], edit got)
  expect got == "(0+9)" and not receiver.is_skipping()
}

test "a stray byte costs nothing after the next restart point, though that arrives as its frame" {
  var receiver = RecoveringDecompressor(Settings {}), got = List<u8>()
  for piece in pieces_of(concat([opening, one, point_3, two, [0x34], point_9, ten[..7]])) {
    recover(edit receiver, piece, edit got)
  }

  expect got == "onetwo" and not receiver.is_skipping()
  recover(edit receiver, ten[7..], edit got)
  expect got == "onetwo(6+3)ten" and not receiver.is_skipping()

  stream = concat([opening, one, point_3, two, [0x34], point_9, ten, end_mark])
  expect recovering(stream) == :unfinished(text("onetwo(6+3)ten"), :text_missing)
}

test "two stray bytes, one inside the other's frame, cost nothing after the next restart point" {
  stream = concat([opening, one, [each(0x60, 0x6c)], point_3, [0x34], point_9, ten, end_mark])
  expect recovering(stream) == :unfinished(text("one(3+6)ten"), :text_missing)
}

test "an end mark or a new stream inside a stray byte's frame counts as it would outside" {
  ended = concat([opening, one, [0x40], point_9, ten, end_mark, [0]])
  expect recovering(ended) == :refused(text("one(3+6)ten"), :after_end)

  replaced = concat([opening, one, [0x7e], point_3, whole])
  expect recovering(replaced) == :refused(text("one"), :went_back)
}

test "a stream that ends while a damaged header keeps the receiver waiting is cut short" {
  stream = concat([opening, one, point_3, two, [0x7e], point_9, ten, end_mark])
  expect recovering(stream) == :unfinished(text("onetwo"), :truncated)

  var receiver = RecoveringDecompressor(Settings {})
  receiver.decompress(stream, _ => {})
  expect not receiver.is_skipping()
}

test "a frame that has lost a last byte of 01 takes it from the next restart point" {
  cut_abq = from_hex("066162715ae091")
  rest = concat([point_3, two, six, point_9, ten, end_mark])
  expect recovering(concat([opening, cut_abq, [1], rest])) == :whole(text("abqtwosixten"))
  expect recovering(concat([opening, cut_abq, rest]))
    == :unfinished(text("abq(3+6)ten"), :text_missing)
  expect recovering(concat([opening, cut_abq, point_3, two, six]))
    == :unfinished(text("abq"), :truncated)
}

test "an impossible header starts the skipping only when the byte after it arrives" {
  (header, is_possible) = each(("ffffff", false), ("828002", false), ("808002", true))
  var receiver = RecoveringDecompressor(Settings {}), got = List<u8>()
  for piece in pieces_of(concat([opening, one, from_hex(header)])) {
    recover(edit receiver, piece, edit got)
  }

  expect not receiver.is_skipping()
  recover(edit receiver, [0], edit got)
  expect got == "one" and receiver.is_skipping() == not is_possible
}
