// Inputs that several modules' tests share.
import random
import ./settings { Settings }

// The smallest tables and history, so that a short input has many collisions and slides.
pub const tiny = Settings {
  long_context: 3,
  short_context: 1,
  long_table_bits: 6,
  short_table_bits: 6,
  history_bits: 10,
}

pub const unchecked = Settings { has_checksums: false }

// Plain generated bytes would seldom match anything, so texts are built from these.
pub type Piece = noise(seed: u8, size: u8) | run(byte: u8, size: u8) | echo(back: u8, size: u8)

pub fn bytes_of(pieces: [Piece]) -> List<u8> {
  var text = List<u8>()
  for piece in pieces {
    match piece {
      :noise(seed, size) => text.extend(noise(size, seed))
      :run(byte, size) => text.grow_by(size, byte)
      :echo(back, size) => if not text.is_empty() {
        distance = 1 + Int(back) % text.size
        for _ in 0..size { text.push(text[text.size - distance]) }
      }
    }
  }

  text
}

pub fn noise(size: Size, seed: Int = 1) -> List<u8> {
  var rng = random.new(seed)
  rng.bytes(size)
}

pub fn status_text(line_count: Size) -> List<u8> {
  var rng = random.new(7), text = ""
  for line in 0..line_count {
    text.add("t={1_000_000 + line} node-{rng.below(4)} ")
    if rng.chance(0.8) {
      text.add("status=ok cpu={rng.below(100)}% queue={rng.below(3)} disk=healthy\n")
    } else {
      text.add("status=degraded reason=upstream-is-slow latency={rng.below(900)}ms\n")
    }
  }

  text.into_bytes()
}

// Status lines with many rare names, so that a slot often goes unused for longer than the history.
pub fn varied_text(size: Size) -> List<u8> {
  var rng = random.new(11), text = ""
  while text.size < size {
    host = rng.below(1 << rng.between(4, 14))
    text.add("host={(host * 40_503).hex(8)} job={host % 97} status=ok cpu={rng.below(100)}%\n")
  }

  text.into_bytes()
}
