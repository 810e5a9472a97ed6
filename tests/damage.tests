// An ordinary receiver stops at the first loss or damage, and delivers nothing from there on.
import crc
import random
import ../codec/samples { Piece, bytes_of, noise, status_text, tiny }
import ../guessconfirm { Compressor, Damaged, Decompressor, OutOfStep, Settings }
import ./helpers/known_parts {
  checked_stream, each_inner_bit, end_mark, one, opening, point_3, point_9, six, ten, two, whole,
}
import ./helpers/receivers { flipped, ordinary, ordinary_in, restored, text }
import ./helpers/senders { compressed, finished }

test "an ordinary receiver doesn't carry on after damage" {
  has_checksums = each(false, true)
  chosen = Settings { ..tiny, has_checksums }
  var receiver = Decompressor(chosen)
  _ = restored(edit receiver, chosen.to_bytes())
  if has_checksums {
    expect restored(edit receiver, [3, 0, 0, 0, 0, 0]) fails Damaged.wrong_checksum
  } else {
    expect restored(edit receiver, [3, 0]) fails Damaged.bad_block
  }

  expect restored(edit receiver, [2, 'a']) fails OutOfStep {}
}

test "an ordinary receiver stops at a lost frame, even just before a restart point" {
  without_two = concat([opening, one, point_3, six, point_9, ten, end_mark])
  without_six = concat([opening, one, point_3, two, point_9, ten, end_mark])
  expect ordinary(without_two) == :refused(text("one"), :wrong_checksum)
  expect ordinary(without_six) == :refused(text("onetwo"), :wrong_checksum)
}

test "the end mark shows that the last frame was lost" {
  stream = concat([checked_stream[..17], checked_stream[25..]])
  expect ordinary(stream) == :refused(text("one"), :wrong_checksum)
}

test "an ordinary receiver stops at a flipped bit in a restart point or after one" {
  expect ordinary(flipped(whole, each_inner_bit())) == :refused(text("one"), :wrong_checksum)
}

// Whether it passes on a block, which it mustn't for a frame that was changed on its way.
fn delivers(take receiver: Decompressor, frame: [u8]) -> Bool {
  var has_delivered = false
  receiver.decompress(frame, _ => { has_delivered = true }) catch Damaged(_) {}
  has_delivered
}

type Change = u8 where it > 0

// Damage has to be refused even where it would restore the right bytes. Otherwise whether it's
// caught would depend on what the blocks hold.
test "a frame with any byte changed delivers nothing" (
  messages: List<List<Piece>>,
  changes: [Change; 4],
) {
  var sender = Compressor(tiny), receiver = Decompressor(tiny)
  for pieces in messages.first_items(4) {
    wire = compressed(edit sender, bytes_of(pieces).first_items(tiny.block_size()))
    for at in 0..wire.size {
      var damaged = copy wire
      damaged[at] ^= changes[at % changes.size]
      expect not delivers(receiver, damaged)
    }

    _ = restored(edit receiver, wire)
  }
}

test "a flipped bit stops the stream at its frame" {
  var sender = Compressor(tiny), wire = List<u8>(), text = List<u8>()

  // For each byte of the wire, how much text the frames before its own hold.
  var text_before = List<Size>()
  for block in status_text(6).chunks(tiny.block_size()).map(chunk => copy chunk) + [noise(20)] {
    wire.append(compressed(edit sender, block))
    text_before.grow_to(wire.size, text.size)
    text.extend(block)
  }

  wire.append(finished(edit sender))
  text_before.grow_to(wire.size, text.size)

  for bit in 0..8 * wire.size {
    outcome = ordinary_in([flipped(wire, bit)], tiny)
    expect outcome is not :whole(_) and outcome.delivered() == text[..text_before[bit / 8]]
  }
}

// The CRC-32C of a run of such records is the same whatever they say.
fn record_with_own_crc(text: Str) -> List<u8> { concat([text, crc.crc32c(0, text).le_bytes()]) }

test "a flipped bit doesn't turn a record that ends in its own CRC into another" {
  var rng = random.new(1), sender = Compressor(Settings {}), receiver = Decompressor(Settings {})
  for _ in 0..20 {
    record = record_with_own_crc("node-{rng.below(2)} status={["good", "down"][rng.below(2)]}\n")
    wire = compressed(edit sender, record)
    for bit in 0..8 * wire.size {
      var victim = copy receiver
      delivered = restored(edit victim, flipped(wire, bit)) catch Damaged(_) { continue }
      expect delivered.is_empty() or delivered == record
    }

    expect restored(edit receiver, wire) == record
  }
}

type Body = List<u8> where 1 <= it.size < 64

test "any body restores to at most a block, or is refused" (arbitrary: Body) {
  chosen = Settings { ..tiny, has_checksums: false }
  var sender = Compressor(chosen), receiver = Decompressor(chosen)
  _ = restored(edit receiver, compressed(edit sender, status_text(20)))

  // An arbitrary body is nearly always refused, so this also tries a real one with a byte changed.
  var altered = copy compressed(edit sender, status_text(2))[1..]
  altered[arbitrary.size % altered.size] ^= arbitrary[0]
  body = each(arbitrary[..], altered[..])
  plain = restored(edit receiver, [u8(2 * body.size + 1)] + body) catch Damaged(problem) {
    expect problem == :bad_block
    return
  }

  expect plain.size <= tiny.block_size()
}
