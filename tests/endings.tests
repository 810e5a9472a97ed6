// A stream is whole only once its end mark has arrived, and nothing may follow that.
import ../codec/samples { Piece, bytes_of, noise, status_text, tiny, unchecked }
import ../guessconfirm { Compressor, Damaged, Decompressor, OutOfStep, Settings }
import ./helpers/accounts { account_for, send_all }
import ./helpers/known_parts {
  checked_stream, end_mark, from_hex, point_9, unchecked_stream, whole,
}
import ./helpers/receivers { ordinary, recovering, restored, text }
import ./helpers/senders { Call, LinkDown, compressed, finished, stream_of }

test "a cut stream delivers the frames that arrived" {
  size = each(0..30)
  got = if size < 17 { "" } else if size < 25 { "one" } else { "onetwo" }
  expect ordinary(checked_stream[..size]) == :unfinished(text(got), :truncated)
}

test "a stream without checksums needs its last byte" {
  expect ordinary(unchecked_stream[..17], unchecked) == :unfinished(text("onetwo"), :truncated)
}

test "a stream that stops inside a frame is reported" {
  var sender = Compressor(tiny)
  wire = compressed(edit sender, status_text(3))
  for size in 1..wire.size {
    var receiver = Decompressor(tiny)
    expect restored(edit receiver, wire[..size]).is_empty()
    expect receiver.finish() fails Damaged.truncated
  }
}

test "a stream whose sender dies between two frames of a message is reported" {
  text = status_text(30)
  var sender = Compressor(tiny), receiver = Decompressor(tiny), arrived = List<u8>()
  expect sender.compress(text, frame => {
    if arrived.size > 100 { fail LinkDown {} }
    arrived.extend(frame)
  }) fails LinkDown {}

  expect restored(edit receiver, arrived) == text[..tiny.block_size()]
  expect receiver.finish() fails Damaged.truncated
}

test "wherever a stream is cut, it gives a start of the text and isn't called whole" (
  drawn: List<List<Piece>>,
  has_checksums: Bool,
  cut: u16,
) {
  chosen = Settings { ..tiny, has_checksums }
  messages = drawn.first_items(4).map(pieces => bytes_of(pieces.first_items(4)))
  wire = stream_of(Compressor(chosen), messages.map(message => Call.compress(message)))
  text = messages.flat_map(message => message)

  var receiver = Decompressor(chosen), plain = List<u8>()
  for size, byte in wire {
    expect text.starts_with(plain)
    expect receiver.finish() fails Damaged.truncated

    // It makes no difference if the same bytes arrive all at once.
    if size == Int(cut) % wire.size {
      var other = Decompressor(chosen)
      expect restored(edit other, wire[..size]) == plain
      expect other.finish() fails Damaged.truncated
    }

    plain.append(restored(edit receiver, [byte]))
  }

  expect plain == text
  receiver.finish()
}

test "a recovering receiver finds every cut of a stream with restart points" {
  sent = send_all([status_text(6), noise(20), status_text(1)], 10)
  wire = sent.parts.flatten()
  for size in 0..wire.size {
    account = account_for(sent.text, wire[..size], 7)
    expect account.gaps.is_empty() and account.problem == :truncated
  }
}

test "a stream without a sound end mark is cut short, whether or not it had a gap" {
  expect recovering(whole[..77] + end_mark) == :unfinished(text("onetwosix"), :truncated)
  expect recovering(whole[1..89]) == :unfinished(text("(0+3)twosixten"), :truncated)
}

test "a zero that takes two bytes isn't an end mark" {
  stream = concat([unchecked_stream[..17], from_hex("8000 00")])
  expect ordinary(stream, unchecked) == :refused(text("onetwo"), :bad_header)
}

test "any byte after the end mark is refused" {
  chosen = Settings { ..tiny, has_checksums: each(false, true) }
  wire = stream_of(Compressor(chosen), [:compress("one")])
  for extra in 0..256 {
    expect ordinary(concat([wire, [u8(extra)]]), chosen) == :refused(text("one"), :after_end)
  }
}

test "neither a second end mark nor a second stream can follow" {
  stream = concat([checked_stream, each(from_hex("00"), checked_stream)])
  expect ordinary(stream) == :refused(text("onetwo"), :after_end)
}

test "a recovering receiver refuses any byte after a sound end mark" {
  stream = concat([whole, each(end_mark, point_9)])
  expect recovering(stream) == :refused(text("onetwosixten"), :after_end)
}

test "a sender sends nothing once it has finished, even if the end mark wasn't sent" {
  var sender = Compressor(tiny)
  _ = compressed(edit sender, each("", "one"))
  if each(false, true) {
    _ = finished(edit sender)
  } else {
    expect sender.finish(_ => fail LinkDown {}) fails LinkDown {}
  }

  expect sender.compress(each("", "two"), _ => fail LinkDown {}) fails OutOfStep {}
  expect sender.finish(_ => fail LinkDown {}) fails OutOfStep {}
}

test "a sender that has finished sends no restart point" {
  var sender = Compressor(Settings {})
  sender.compress(each("", "one"), _ => {})
  sender.finish(_ => {})
  expect sender.restart(_ => fail LinkDown {}) fails OutOfStep {}
  expect sender.compress("two", _ => fail LinkDown {}) fails OutOfStep {}
}
