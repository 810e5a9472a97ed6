// Runs the built package over far more data than the other tests can: enough to slide the largest
// history several times, and many damaged streams with no checksums to catch them, at each width of
// position.
import crc
import guessconfirm { Compressor, Decompressor, Settings }
import random

const text_size = 48 << 20
const damaged_streams = 20_000

const smallest = Settings {
  long_context: 2,
  short_context: 1,
  long_table_bits: 6,
  short_table_bits: 6,
  history_bits: 10,
}

const largest = Settings {
  long_context: 8,
  short_context: 7,
  long_table_bits: 20,
  short_table_bits: 20,
  history_bits: 24,
}

// The CRC-32 of each stream's frames. If one has to change, so does the format's version.
const recorded_streams: List<(Settings, u32)> = [
  (smallest, 0x7415d887),
  (Settings {}, 0x1644a702),
  (largest, 0x3ef1a71f),
  (Settings { history_bits: 17 }, 0xc8287200),
]

fn main() {
  var rng = random.new(1)
  for (settings, checksum) in recorded_streams { check_round_trip(settings, checksum, edit rng) }
  for history_bits in [10, 16, 17] {
    check_damage(Settings { ..smallest, history_bits, has_checksums: false }, edit rng)
  }
}

// Mostly status lines, with some noise and some long runs.
fn message(edit rng: random.Rng, max_size: Size) -> List<u8> {
  size = rng.below(max_size)
  match rng.below(8) {
    0 => rng.bytes(size)
    1 => rng.bytes(1 + rng.below(40)).repeat(size / 40)
    else => {
      var text = ""
      while text.size < size {
        text.add("node-{rng.below(9)} status=ok cpu={rng.below(100)}%\n")
      }

      text.into_bytes()
    }
  }
}

fn check_round_trip(settings: Settings, recorded_checksum: u32, edit rng: random.Rng) {
  var sender = Compressor(settings), receiver = Decompressor(settings), sent = 0, checksum = u32(0)
  while sent < text_size {
    max_size = 1 << rng.below(20)
    plain = message(edit rng, max_size)
    var restored = List<u8>()
    sender.compress(plain, bytes => {
      is_opening = bytes == settings.to_bytes()[..]
      if not is_opening { checksum = crc.crc32(checksum, bytes) }
      receiver.decompress(bytes, block => restored.extend(block))
    })

    if restored != plain { panic("a message wasn't restored") }
    sent += plain.size
  }

  sender.finish(mark => receiver.decompress(mark, _ => {}))
  receiver.finish()
  if checksum != recorded_checksum { panic("the frames have changed") }
}

// The receiver may fail or give wrong bytes here, but it mustn't panic or hang.
fn check_damage(settings: Settings, edit rng: random.Rng) {
  var sender = Compressor(settings), undamaged = Decompressor(settings), wire = List<u8>()

  // The damaged frames come around the history's first slide.
  lead = max(settings.history_size() - settings.block_size() - 1000, 0)
  sender.compress(rng.bytes(100).repeat(lead / 100), frame => {
    undamaged.decompress(frame, _ => {})
  })

  for _ in 0..20 {
    sender.compress(message(edit rng, 400), frame => wire.extend(frame))
  }

  var refused = 0
  for _ in 0..damaged_streams {
    var damaged = copy wire, receiver = copy undamaged
    damaged[rng.below(damaged.size)] ^= u8(1 + rng.below(255))
    var largest_block = 0
    receiver.decompress(damaged, block => {
      largest_block = max(largest_block, block.size)
    }) catch _ {
      refused += 1
    }

    if largest_block > settings.block_size() { panic("a block is too large") }
  }

  Console.print("{refused} of {damaged_streams} damaged streams were refused")
}
