// Sends a long flow of status lines over a link that loses and damages them, and checks that every
// byte is either right or reported missing, and that each fault costs only a short stretch.
import guessconfirm { Compressor, Damaged, Gap, RecoveringDecompressor, Settings }
import random

const line_count = 1_000_000
const interval = 16 * 1024

fn main() {
  var rng = random.new(1)
  for history_bits in [10, 16, 17] { check_link(Settings { history_bits }, edit rng) }
}

fn check_link(settings: Settings, edit rng: random.Rng) {
  var sender = Compressor.restarting(settings, interval)
  var receiver = RecoveringDecompressor(settings)
  var text = List<u8>(), wire = List<u8>(), place = 0, missing = 0, faults = 0
  for number in 0..=line_count {
    wire.clear()
    if number < line_count {
      line = "t={number} node-{rng.below(9)} status=ok cpu={rng.below(100)}%\n"
      text.extend(line)

      // The link is asked for a restart now and then, as well as having its interval.
      if receiver.is_skipping() and rng.chance(0.002) {
        sender.restart(point => wire.extend(point))
      }

      sender.compress(line, bytes => wire.extend(bytes))
    } else {
      sender.finish(mark => wire.extend(mark))
    }

    // The last lines are left alone, so that the receiver is back in step by the end.
    if number < line_count - 10_000 and rng.chance(0.0002) {
      damage(edit wire, edit rng)
      faults += 1
    }

    var got = List<u8>(), gaps = List<Gap>()
    receiver.decompress(wire, next => match next {
      :text(block) => got.extend(block)
      :gap(gap) => gaps.push(gap)
    })

    // A line is one block, and its restart points go ahead of it.
    for gap in gaps {
      if Int(gap.start) != place { panic("a gap is out of place") }
      place += Int(gap.size)
      missing += Int(gap.size)
    }

    if not text[place..].starts_with(got) { panic("a block is wrong") }
    place += got.size
  }

  Console.print("{faults} faults cost {missing} of {text.size} bytes")
  if place != text.size { panic("some text is unaccounted for") }
  if missing > faults * interval { panic("the faults cost more than an interval each") }
  receiver.finish() catch Damaged.text_missing { return }
  panic("the text was called whole")
}

fn damage(edit wire: List<u8>, edit rng: random.Rng) {
  at = rng.below(wire.size)
  match rng.below(4) {
    0 => wire.clear()
    1 => wire.remove_range(at, wire.size)
    2 => wire.extend(copy wire)
    else => wire[at] ^= u8(1) << rng.below(8)
  }
}
