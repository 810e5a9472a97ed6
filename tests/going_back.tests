// What each receiver does when a link sends old parts again, or a new sender takes over the link.
import crc
import ../codec/frame
import ../codec/samples { Piece, bytes_of, noise, status_text, tiny }
import ../guessconfirm { Compressor, Damaged, Decompressor, RecoveringDecompressor, Settings }
import ./helpers/accounts { Account, account_for, send_all }
import ./helpers/known_parts { end_mark, from_hex, one, opening, point_3, point_9, two, whole }
import ./helpers/receivers { ordinary, pieces_of, recover, recovering, restored, text }
import ./helpers/senders { compressed, stream_of }

test "an ordinary receiver notices a frame that's repeated or out of turn" {
  var sender = Compressor(tiny), receiver = Decompressor(tiny)
  frames = ["one", "two", "three"].map(word => compressed(edit sender, word))
  expect restored(edit receiver, frames[0]) == "one"
  expect restored(edit receiver, each(frames[0][9..], frames[2][..])) fails Damaged.wrong_checksum
}

test "an ordinary receiver stops at a restart point that's repeated later" {
  stream = concat([opening, one, point_3, two, point_3])
  expect ordinary(stream) == :refused(text("onetwo"), :wrong_checksum)
}

test "a repeated frame is skipped, and costs nothing if a restart point comes next" {
  var receiver = RecoveringDecompressor(Settings {}), got = List<u8>()
  expect not receiver.is_skipping()
  for piece in pieces_of(opening + one + one) { recover(edit receiver, piece, edit got) }
  expect got == "one" and receiver.is_skipping()
  for piece in pieces_of(point_3) { recover(edit receiver, piece, edit got) }
  expect not receiver.is_skipping()
  for piece in pieces_of(whole[39..]) { recover(edit receiver, piece, edit got) }
  expect got == "onetwosixten"
  receiver.finish()
}

test "a repeated frame costs the text as far as the next restart point" {
  expect recovering(whole[..17] + whole[9..]) == :whole(text("onetwosixten"))
  expect recovering(whole[..47] + whole[39..]) == :unfinished(text("onetwo(6+3)ten"), :text_missing)
}

test "a repeated restart point is survived only if nothing has been given beyond it" {
  expect recovering(whole[..39] + whole[17..]) == :whole(text("onetwosixten"))
  expect recovering(whole[..47] + whole[17..]) == :refused(text("onetwo"), :went_back)
  expect recovering(concat([whole[..39], point_9, whole[17..]]))
    == :refused(text("one(3+6)"), :went_back)
}

test "an opening that's repeated before any text is only damage" {
  expect recovering(opening + whole) == :unfinished(text("(0+3)twosixten"), :text_missing)
}

test "a restart point that goes back fails for good" {
  stream = concat([opening, one, point_3, two, two.repeat(each(0, 1)), point_3])
  expect recovering(stream) == :refused(text("onetwo"), :went_back)
}

test "any restart point goes back once a forged count has taken the text past the highest" {
  highest = frame.restart_point(Settings {}, u64.max_value())
  checksum = crc.crc32c(highest.load_le32(18), one[..4])
  stream = concat([highest, one[..4], checksum.le_bytes(), each(point_9[..], highest[..])])
  expect recovering(stream) == :refused(text("(0+{u64.max_value()})one"), :went_back)
}

test "a recovering receiver's own opening, after any text or gap, means that the stream went back" {
  stream = concat([opening, one, point_3.repeat(each(0, 1)), whole])
  expect recovering(stream) == :refused(text("one"), :went_back)
  expect recovering(point_3 + whole) == :refused(text("(0+3)"), :went_back)
}

test "a new stream is noticed by its 40th byte" {
  expect recovering(concat([opening, one, whole[..40]])) == :refused(text("one"), :went_back)
}

test "a new stream that stops at its 39th byte only leaves the old one cut short" {
  expect recovering(concat([opening, one, whole[..39]])) == :unfinished(text("one"), :truncated)
}

test "a sender that's replaced between parts gives just what it would if it had only stopped" (
  drawn: List<List<Piece>>,
  spacings: (u8, u8),
  missed: u8,
  kept: u8,
  piece_size: u8,
) {
  // The two send the same text, so their restart points often have the same counts.
  messages = drawn.first_items(6).map(pieces => bytes_of(pieces.first_items(4))) + [status_text(20)]
  first = send_all(messages, 1 + 3 * Int(spacings.0))
  second = send_all(messages, 1 + 3 * Int(spacings.1))

  // The receiver may join late, and the first sender stops anywhere before its end mark.
  stop = 1 + Int(kept) % (first.parts.size - 1)
  wire = first.parts[Int(missed) % stop..stop].flatten()
  stopped = account_for(first.text, wire, 1 + Int(piece_size))
  if stopped.place > 0 {
    replaced = account_for(first.text, wire + second.parts.flatten(), 1 + Int(piece_size))
    expect replaced == Account { ..stopped, problem: :went_back }
  }
}

test "a restart point that has lost its first byte isn't taken for an opening" {
  expect recovering(whole[..17] + whole[18..]) == :unfinished(text("one(3+6)ten"), :text_missing)
}

test "a sound frame that begins like the opening isn't taken for one" {
  // In the code that the noise leaves, these first bytes are packed as the opening's last eight.
  first = noise(4000)
  second = concat([from_hex("3e368f0291363d0200"), "abcdefghijklmnopqrst", "z".repeat(60)])
  stream = stream_of(Compressor(Settings {}), [:compress(first), :compress(second)])
  expect stream.last_items(40 + end_mark.size).starts_with(opening)
  expect recovering(stream) == :whole(first + second)
}

test "a whole stream inside the text isn't taken for a new one" {
  stream = stream_of(Compressor(Settings {}), [:compress("one"), :compress(whole)])
  expect recovering(stream) == :whole(concat(["one", whole]))
}
