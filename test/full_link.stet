// Sends a long flow of status lines over a link whose queue is sometimes full, and checks that just
// the refused lines are missing, each reported in its place.
import guessconfirm { Compressor, Damaged, Gap, RecoveringDecompressor, Settings }
import random

const line_count = 1_000_000

data QueueFull {}

fn main() {
  check_link(Compressor(Settings {}))
  check_link(Compressor.restarting(Settings {}, 16 * 1024))
}

fn check_link(take sender: Compressor) {
  var receiver = RecoveringDecompressor(Settings {}), rng = random.new(1)
  var wire = List<u8>(), place: u64 = 0, unreported: u64 = 0, refused = 0

  // The opening is refused. After that the queue fills now and then, often for several lines.
  var is_full = true
  for number in 0..line_count {
    line = "t={number} node-{rng.below(9)} status=ok cpu={rng.below(100)}%\n"
    is_last = number == line_count - 1
    wire.clear()
    sender.compress(line, bytes => {
      if is_full and not is_last { fail QueueFull {} }
      wire.extend(bytes)
    }) catch QueueFull(_) {
      unreported += u64(line.size)
      refused += 1
      is_full = rng.chance(0.7)
      continue
    }

    var got = List<u8>(), gaps = List<Gap>()
    receiver.decompress(wire, next => match next {
      :text(block) => got.extend(block)
      :gap(gap) => gaps.push(gap)
    })

    expected: List<Gap> = if unreported > 0 { [Gap { start: place, size: unreported }] } else { [] }
    if gaps != expected { panic("the gaps aren't just the refused lines") }
    if got != line { panic("a line that was sent didn't arrive") }
    place += unreported + u64(line.size)
    unreported = 0
    is_full = rng.chance(0.001)
  }

  Console.print("{refused} of {line_count} lines were refused")
  sender.finish(mark => receiver.decompress(mark, _ => {}))
  receiver.finish() catch Damaged.text_missing { return }
  panic("the text was called whole")
}
