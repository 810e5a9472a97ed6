// Sends a long flow with no interval over a link that now and then refuses a frame and leaves stray
// bytes in its place, and checks that every other line arrives.
import guessconfirm { Compressor, RecoveringDecompressor, Settings }
import random

const line_count = 1_000_000

// This keeps the receiver waiting for a whole block, which holds over a thousand lines.
const largest_header: [u8; 3] = [0x80, 0x80, 0x02]

data ShortWrite {}

fn main() {
  var sender = Compressor(Settings {}), rng = random.new(1)
  var wire = List<u8>(), expected = List<u8>(), place = 0
  for number in 0..line_count {
    line = "t={number} node-{rng.below(9)} status=ok cpu={rng.below(100)}%\n"

    // The opening is left alone, and so are the last lines, which outlast any wait.
    is_refused = 0 < number < line_count - 10_000 and rng.chance(0.002)
    sender.compress(line, bytes => {
      is_frame = bytes[0] != 1
      if is_refused and is_frame {
        wire.extend(if rng.chance(0.5) { bytes[..1] } else { largest_header[..] })
        fail ShortWrite {}
      }

      wire.extend(bytes)
    }) catch ShortWrite(_) {}

    expected.extend(if is_refused { "({place}+{line.size})" } else { line })
    place += line.size
  }

  var receiver = RecoveringDecompressor(Settings {}), got = List<u8>()
  for piece in wire.chunks(1500) {
    receiver.decompress(piece, next => match next {
      :text(block) => got.extend(block)
      :gap(gap) => got.extend("({gap.start}+{gap.size})")
    })
  }

  if got != expected { panic("the gaps aren't just the refused lines") }
}
