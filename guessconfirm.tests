import crc
import sim
import ./codec/samples { Piece, bytes_of, noise, status_text, tiny, unchecked }
import ./tests/helpers/receivers { ordinary, restored }
import ./tests/helpers/senders { Call, LinkDown, compressed, finished, stream_of }

test "each message is restored as soon as it's sent" (
  messages: List<List<Piece>>,
  has_checksums: Bool,
) {
  chosen = Settings { ..tiny, has_checksums }
  var sender = Compressor(chosen), receiver = Decompressor(chosen)
  for pieces in messages {
    message = bytes_of(pieces)
    expect restored(edit receiver, compressed(edit sender, message)) == message
  }

  expect restored(edit receiver, finished(edit sender)).is_empty()
  receiver.finish()
}

test "the stream may arrive in pieces of any size" {
  text = status_text(30) + noise(600) + status_text(30)
  var sender = Compressor(tiny), receiver = Decompressor(tiny)
  wire = compressed(edit sender, text)
  var plain = List<u8>()
  for piece in wire.chunks(each(1, 2, 7, 300)) { plain.append(restored(edit receiver, piece)) }
  expect plain == text
}

test "an empty message sends nothing" {
  var sender = Compressor(tiny)
  expect compressed(edit sender, "").is_empty()
}

test "status text shrinks to under an eighth" {
  text = status_text(3000)
  var sender = Compressor(Settings {}), receiver = Decompressor(Settings {})
  wire = compressed(edit sender, text)
  expect wire.size < text.size / 8
  expect restored(edit receiver, wire) == text
}

test "a block that would grow is stored plain, and both ends can match it afterward" {
  block = noise(1000)
  var sender = Compressor(Settings {}), receiver = Decompressor(Settings {})
  first = compressed(edit sender, block)
  second = compressed(edit sender, block)
  expect first.size == 9 + 1006 and first[9 + 2..9 + 1002] == block
  expect second.size < 50
  expect restored(edit receiver, first + second) == block + block
}

test "a block that packs to its own size is stored plain, and refused if it comes packed" {
  var sender = Compressor(unchecked), receiver = Decompressor(unchecked)
  expect compressed(edit sender, [0, 0, 0]) == concat([unchecked.to_bytes(), [6, 0, 0, 0]])
  _ = restored(edit receiver, unchecked.to_bytes())
  expect restored(edit receiver, [0x07, 0xff, 0xbf, 0x00]) fails Damaged.bad_block
}

test "a block that packs to one byte less is packed" {
  var sender = Compressor(unchecked), receiver = Decompressor(unchecked)
  wire = compressed(edit sender, "\u{0}\u{0}\u{0}\u{0}a")
  expect wire[9] == 2 * 4 + 1 and restored(edit receiver, wire) == "\u{0}\u{0}\u{0}\u{0}a"
}

test "a stream that stops inside a frame is reported" {
  var sender = Compressor(tiny)
  wire = compressed(edit sender, status_text(3))
  for size in 1..wire.size {
    var receiver = Decompressor(tiny)
    expect restored(edit receiver, wire[..size]).is_empty()
    expect receiver.finish() fails Damaged.truncated
  }
}

test "a stream whose sender dies between two frames of a message is reported" {
  text = status_text(30)
  var sender = Compressor(tiny), receiver = Decompressor(tiny), arrived = List<u8>()
  expect sender.compress(text, frame => {
    if arrived.size > 100 { fail LinkDown {} }
    arrived.extend(frame)
  }) fails LinkDown {}

  expect restored(edit receiver, arrived) == text[..tiny.block_size()]
  expect receiver.finish() fails Damaged.truncated
}

test "wherever a stream is cut, it gives a start of the text and isn't called whole" (
  drawn: List<List<Piece>>,
  has_checksums: Bool,
  cut: u16,
) {
  chosen = Settings { ..tiny, has_checksums }
  messages = drawn.first_items(4).map(pieces => bytes_of(pieces.first_items(4)))
  wire = stream_of(Compressor(chosen), messages.map(message => Call.compress(message)))
  text = messages.flat_map(message => message)

  var receiver = Decompressor(chosen), plain = List<u8>()
  for size, byte in wire {
    expect text.starts_with(plain)
    expect receiver.finish() fails Damaged.truncated

    // It makes no difference if the same bytes arrive all at once.
    if size == Int(cut) % wire.size {
      var other = Decompressor(chosen)
      expect restored(edit other, wire[..size]) == plain
      expect other.finish() fails Damaged.truncated
    }

    plain.append(restored(edit receiver, [byte]))
  }

  expect plain == text
  receiver.finish()
}

test "the receiver doesn't carry on after it has dropped a block" {
  var sender = Compressor(tiny), receiver = Decompressor(tiny)
  wire = compressed(edit sender, "one")
  expect receiver.decompress(wire, _ => fail LinkDown {}) fails LinkDown {}
  expect restored(edit receiver, wire) fails OutOfStep {}
  expect receiver.finish() fails OutOfStep {}
}

test "a sender sends nothing once it has finished, even if the end mark wasn't sent" {
  var sender = Compressor(tiny)
  _ = compressed(edit sender, each("", "one"))
  if each(false, true) {
    _ = finished(edit sender)
  } else {
    expect sender.finish(_ => fail LinkDown {}) fails LinkDown {}
  }

  expect sender.compress(each("", "two"), _ => fail LinkDown {}) fails OutOfStep {}
  expect sender.finish(_ => fail LinkDown {}) fails OutOfStep {}
}

test "any byte after the end mark is refused" {
  chosen = Settings { ..tiny, has_checksums: each(false, true) }
  wire = stream_of(Compressor(chosen), [:compress("one")])
  for extra in 0..256 {
    expect ordinary(concat([wire, [u8(extra)]]), chosen) == :refused(copy "one".bytes, :after_end)
  }
}

test "a running stream allocates nothing" {
  text = status_text(50) + noise(600)
  var sender = Compressor(tiny), receiver = Decompressor(tiny), total = 0
  allocated = sim.bytes_allocated(() => {
    sender.compress(text, bytes => receiver.decompress(bytes, block => { total += block.size }))
    sender.finish(bytes => receiver.decompress(bytes, _ => {}))
    receiver.finish()
  })

  expect allocated == 0 and total == text.size
}

test "each end really allocates what its settings say, less the tables that it does without" {
  chosen = each(tiny, Settings {}, Settings { long_table_bits: 16, history_bits: each(17, 20) })
  slots = (1 << chosen.long_table_bits) + (1 << chosen.short_table_bits)
  narrow_saving = if chosen.history_bits <= 16 { 2 * slots } else { 0 }

  // The sender has no table for decoding, and the receiver none for encoding.
  for (allocated, code_saving) in [
    (sim.bytes_allocated(() => { _ = Compressor(chosen) }), 2 * 4096),
    (sim.bytes_allocated(() => { _ = Decompressor(chosen) }), 4 * 385),
  ] {
    limit = chosen.memory_needed() - narrow_saving - code_saving
    expect limit - 1024 < allocated <= limit
  }
}

// The two ends may be different releases. If this has to change, so does the format's version.
test "the format hasn't changed" {
  var sender = Compressor(Settings {})
  frames = copy compressed(edit sender, status_text(15_000))[9..]
  expect (frames.size, crc.crc32(0, frames)) == (96_959, 0x711b565d)
}
