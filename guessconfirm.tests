import crc
import random
import sim
import ./codec/samples { Piece, bytes_of, noise, status_text, tiny, unchecked }
import ./tests/helpers/receivers { flipped, ordinary, ordinary_in, restored }
import ./tests/helpers/senders { Call, LinkDown, compressed, finished, stream_of }

test "each message is restored as soon as it's sent" (
  messages: List<List<Piece>>,
  has_checksums: Bool,
) {
  chosen = Settings { ..tiny, has_checksums }
  var sender = Compressor(chosen), receiver = Decompressor(chosen)
  for pieces in messages {
    message = bytes_of(pieces)
    expect restored(edit receiver, compressed(edit sender, message)) == message
  }

  expect restored(edit receiver, finished(edit sender)).is_empty()
  receiver.finish()
}

test "the stream may arrive in pieces of any size" {
  text = status_text(30) + noise(600) + status_text(30)
  var sender = Compressor(tiny), receiver = Decompressor(tiny)
  wire = compressed(edit sender, text)
  var plain = List<u8>()
  for piece in wire.chunks(each(1, 2, 7, 300)) { plain.append(restored(edit receiver, piece)) }
  expect plain == text
}

test "an empty message sends nothing" {
  var sender = Compressor(tiny)
  expect compressed(edit sender, "").is_empty()
}

test "status text shrinks to under an eighth" {
  text = status_text(3000)
  var sender = Compressor(Settings {}), receiver = Decompressor(Settings {})
  wire = compressed(edit sender, text)
  expect wire.size < text.size / 8
  expect restored(edit receiver, wire) == text
}

test "a block that would grow is stored plain, and both ends can match it afterward" {
  block = noise(1000)
  var sender = Compressor(Settings {}), receiver = Decompressor(Settings {})
  first = compressed(edit sender, block)
  second = compressed(edit sender, block)
  expect first.size == 9 + 1006 and first[9 + 2..9 + 1002] == block
  expect second.size < 50
  expect restored(edit receiver, first + second) == block + block
}

test "a block that packs to its own size is stored plain, and refused if it comes packed" {
  var sender = Compressor(unchecked), receiver = Decompressor(unchecked)
  expect compressed(edit sender, [0, 0, 0]) == concat([unchecked.to_bytes(), [6, 0, 0, 0]])
  _ = restored(edit receiver, unchecked.to_bytes())
  expect restored(edit receiver, [0x07, 0xff, 0xbf, 0x00]) fails Damaged.bad_block
}

test "a block that packs to one byte less is packed" {
  var sender = Compressor(unchecked), receiver = Decompressor(unchecked)
  wire = compressed(edit sender, "\u{0}\u{0}\u{0}\u{0}a")
  expect wire[9] == 2 * 4 + 1 and restored(edit receiver, wire) == "\u{0}\u{0}\u{0}\u{0}a"
}

test "a stream that stops inside a frame is reported" {
  var sender = Compressor(tiny)
  wire = compressed(edit sender, status_text(3))
  for size in 1..wire.size {
    var receiver = Decompressor(tiny)
    expect restored(edit receiver, wire[..size]).is_empty()
    expect receiver.finish() fails Damaged.truncated
  }
}

test "a stream whose sender dies between two frames of a message is reported" {
  text = status_text(30)
  var sender = Compressor(tiny), receiver = Decompressor(tiny), arrived = List<u8>()
  expect sender.compress(text, frame => {
    if arrived.size > 100 { fail LinkDown {} }
    arrived.extend(frame)
  }) fails LinkDown {}

  expect restored(edit receiver, arrived) == text[..tiny.block_size()]
  expect receiver.finish() fails Damaged.truncated
}

test "wherever a stream is cut, it gives a start of the text and isn't called whole" (
  drawn: List<List<Piece>>,
  has_checksums: Bool,
  cut: u16,
) {
  chosen = Settings { ..tiny, has_checksums }
  messages = drawn.first_items(4).map(pieces => bytes_of(pieces.first_items(4)))
  wire = stream_of(Compressor(chosen), messages.map(message => Call.compress(message)))
  text = messages.flat_map(message => message)

  var receiver = Decompressor(chosen), plain = List<u8>()
  for size, byte in wire {
    expect text.starts_with(plain)
    expect receiver.finish() fails Damaged.truncated

    // It makes no difference if the same bytes arrive all at once.
    if size == Int(cut) % wire.size {
      var other = Decompressor(chosen)
      expect restored(edit other, wire[..size]) == plain
      expect other.finish() fails Damaged.truncated
    }

    plain.append(restored(edit receiver, [byte]))
  }

  expect plain == text
  receiver.finish()
}

test "the receiver doesn't carry on after it has dropped a block" {
  var sender = Compressor(tiny), receiver = Decompressor(tiny)
  wire = compressed(edit sender, "one")
  expect receiver.decompress(wire, _ => fail LinkDown {}) fails LinkDown {}
  expect restored(edit receiver, wire) fails OutOfStep {}
  expect receiver.finish() fails OutOfStep {}
}

test "a sender sends nothing once it has finished, even if the end mark wasn't sent" {
  var sender = Compressor(tiny)
  _ = compressed(edit sender, each("", "one"))
  if each(false, true) {
    _ = finished(edit sender)
  } else {
    expect sender.finish(_ => fail LinkDown {}) fails LinkDown {}
  }

  expect sender.compress(each("", "two"), _ => fail LinkDown {}) fails OutOfStep {}
  expect sender.finish(_ => fail LinkDown {}) fails OutOfStep {}
}

test "any byte after the end mark is refused" {
  chosen = Settings { ..tiny, has_checksums: each(false, true) }
  wire = stream_of(Compressor(chosen), [:compress("one")])
  for extra in 0..256 {
    expect ordinary(concat([wire, [u8(extra)]]), chosen) == :refused(copy "one".bytes, :after_end)
  }
}

test "the receiver doesn't carry on after damage" {
  has_checksums = each(false, true)
  chosen = Settings { ..tiny, has_checksums }
  var receiver = Decompressor(chosen)
  _ = restored(edit receiver, chosen.to_bytes())
  if has_checksums {
    expect restored(edit receiver, [3, 0, 0, 0, 0, 0]) fails Damaged.wrong_checksum
  } else {
    expect restored(edit receiver, [3, 0]) fails Damaged.bad_block
  }

  expect restored(edit receiver, [2, 'a']) fails OutOfStep {}
}

test "a running stream allocates nothing" {
  text = status_text(50) + noise(600)
  var sender = Compressor(tiny), receiver = Decompressor(tiny), total = 0
  allocated = sim.bytes_allocated(() => {
    sender.compress(text, bytes => receiver.decompress(bytes, block => { total += block.size }))
    sender.finish(bytes => receiver.decompress(bytes, _ => {}))
    receiver.finish()
  })

  expect allocated == 0 and total == text.size
}

// Whether it passes on a block, which it mustn't for a frame that was changed on its way.
fn delivers(take receiver: Decompressor, frame: [u8]) -> Bool {
  var has_delivered = false
  receiver.decompress(frame, _ => { has_delivered = true }) catch Damaged(_) {}
  has_delivered
}

type Change = u8 where it > 0

// Damage has to be refused even where it would restore the right bytes. Otherwise whether it's
// caught would depend on what the blocks hold.
test "a frame with any byte changed delivers nothing" (
  messages: List<List<Piece>>,
  changes: [Change; 4],
) {
  var sender = Compressor(tiny), receiver = Decompressor(tiny)
  for pieces in messages.first_items(4) {
    wire = compressed(edit sender, bytes_of(pieces).first_items(tiny.block_size()))
    for at in 0..wire.size {
      var damaged = copy wire
      damaged[at] ^= changes[at % changes.size]
      expect not delivers(receiver, damaged)
    }

    _ = restored(edit receiver, wire)
  }
}

test "a flipped bit stops the stream at its frame" {
  var sender = Compressor(tiny), wire = List<u8>(), text = List<u8>()

  // For each byte of the wire, how much text the frames before its own hold.
  var text_before = List<Size>()
  for block in status_text(6).chunks(tiny.block_size()).map(chunk => copy chunk) + [noise(20)] {
    wire.append(compressed(edit sender, block))
    text_before.grow_to(wire.size, text.size)
    text.extend(block)
  }

  wire.append(finished(edit sender))
  text_before.grow_to(wire.size, text.size)

  for bit in 0..8 * wire.size {
    outcome = ordinary_in([flipped(wire, bit)], tiny)
    expect outcome is not :whole(_) and outcome.delivered() == text[..text_before[bit / 8]]
  }
}

// The CRC-32C of a run of such records is the same whatever they say.
fn record_with_own_crc(text: Str) -> List<u8> { concat([text, crc.crc32c(0, text).le_bytes()]) }

test "a flipped bit doesn't turn a record that ends in its own CRC into another" {
  var rng = random.new(1), sender = Compressor(Settings {}), receiver = Decompressor(Settings {})
  for _ in 0..20 {
    record = record_with_own_crc("node-{rng.below(2)} status={["good", "down"][rng.below(2)]}\n")
    wire = compressed(edit sender, record)
    for bit in 0..8 * wire.size {
      var victim = copy receiver
      delivered = restored(edit victim, flipped(wire, bit)) catch Damaged(_) { continue }
      expect delivered.is_empty() or delivered == record
    }

    expect restored(edit receiver, wire) == record
  }
}

type Body = List<u8> where 1 <= it.size < 64

test "any body restores to at most a block, or is refused" (arbitrary: Body) {
  chosen = Settings { ..tiny, has_checksums: false }
  var sender = Compressor(chosen), receiver = Decompressor(chosen)
  _ = restored(edit receiver, compressed(edit sender, status_text(20)))

  // An arbitrary body is nearly always refused, so this also tries a real one with a byte changed.
  var altered = copy compressed(edit sender, status_text(2))[1..]
  altered[arbitrary.size % altered.size] ^= arbitrary[0]
  body = each(arbitrary[..], altered[..])
  plain = restored(edit receiver, [u8(2 * body.size + 1)] + body) catch Damaged(problem) {
    expect problem == :bad_block
    return
  }

  expect plain.size <= tiny.block_size()
}

test "each end really allocates what its settings say, less the tables that it does without" {
  chosen = each(tiny, Settings {}, Settings { long_table_bits: 16, history_bits: each(17, 20) })
  slots = (1 << chosen.long_table_bits) + (1 << chosen.short_table_bits)
  narrow_saving = if chosen.history_bits <= 16 { 2 * slots } else { 0 }

  // The sender has no table for decoding, and the receiver none for encoding.
  for (allocated, code_saving) in [
    (sim.bytes_allocated(() => { _ = Compressor(chosen) }), 2 * 4096),
    (sim.bytes_allocated(() => { _ = Decompressor(chosen) }), 4 * 385),
  ] {
    limit = chosen.memory_needed() - narrow_saving - code_saving
    expect limit - 1024 < allocated <= limit
  }
}

// The two ends may be different releases. If this has to change, so does the format's version.
test "the format hasn't changed" {
  var sender = Compressor(Settings {})
  frames = copy compressed(edit sender, status_text(15_000))[9..]
  expect (frames.size, crc.crc32(0, frames)) == (96_959, 0x711b565d)
}
