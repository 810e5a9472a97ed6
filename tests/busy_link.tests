// The link of README.md's example, which stalls once and drains only a little faster than it fills.
import codec
import random
import ../guessconfirm { Compressor, RecoveringDecompressor, Settings }

const capacity = 4096
const drained_per_line = 35

data QueueFull {}

// Once a part doesn't fit, it refuses every part until it holds at most `low_mark` bytes.
type Queue { low_mark: Size, bytes: List<u8> = [], is_refusing: Bool = false }

fn Queue.offer(edit self, part: [u8]) {
  if @bytes.size <= @low_mark { @is_refusing = false }
  if @bytes.size + part.size > capacity { @is_refusing = true }
  if @is_refusing { fail QueueFull {} }
  @bytes.extend(part)
}

// Sends 6,000 lines, and returns how many of the 4,800 after the stall were refused. It checks that
// just the lines that weren't refused arrive, each in its place.
fn refused_after_stall(low_mark: Size) -> Int {
  var sender = Compressor(Settings {}), queue = Queue { low_mark }, rng = random.new(1)
  var wire = List<u8>(), accepted = List<(Int, List<u8>)>(), place = 0, refused = 0
  for number in 1..=6000 {
    line = "t={number} node-{rng.below(40)} status=ok request={codec.hex(rng.bytes(12))}\n"
    {
      sender.compress(line, part => queue.offer(part))
      accepted.push((place, copy line.bytes))
    } catch QueueFull(_) {
      expect number > 1000
      refused += Int(number > 1200)
    }

    place += line.size
    drained = if 1000 < number <= 1200 { 0 } else { min(drained_per_line, queue.bytes.size) }
    wire.extend(queue.bytes[..drained])
    queue.bytes.remove_range(0, drained)

    // A line takes about 25 bytes.
    if number == 1000 { expect 23_000 < wire.size < 27_000 }
  }

  expect placed_blocks(wire + queue.bytes) == accepted
  refused
}

// Each block that a recovering receiver gives, with its place in the text.
fn placed_blocks(wire: [u8]) -> List<(Int, List<u8>)> {
  var receiver = RecoveringDecompressor(Settings {}), blocks = List<(Int, List<u8>)>(), place = 0
  receiver.decompress(wire, next => match next {
    :text(block) => {
      blocks.push((place, copy block))
      place += block.size
    }
    :gap(gap) => place += Int(gap.size)
  })

  blocks
}

test "a link that takes whatever fits goes on refusing most lines after a stall" {
  expect refused_after_stall(capacity) > 2400
}

test "a link that refuses until its queue is half empty catches up" {
  expect refused_after_stall(capacity / 2) < 200
}
