# guessconfirm
A Stet package that shrinks a steady flow of repetitive text, quickly and in little memory.

It sends no match addresses. Both ends hash the last few bytes to guess an earlier position, and the sender only says how many bytes the guess gets right. If it's wrong, a shorter context is tried, and then the byte is sent as a prefix-coded literal.

## Using it
Add the package with `stet add DIR local/guessconfirm`, where DIR is this folder.

```stet
import local/guessconfirm { Compressor, Decompressor }

fn main() {
  sample = "node-1 status=ok cpu=12%\nnode-2 status=ok cpu=40%\n".repeat(1000)
  settings = guessconfirm.choose_settings(sample, allowance: 64 * 1024)

  var sender = Compressor(settings), wire = List<u8>()
  sender.compress("node-1 status=ok cpu=13%\n", frame => wire.extend(frame))
  sender.compress("node-1 status=ok cpu=15%\n", frame => wire.extend(frame))
  sender.finish(mark => wire.extend(mark))

  var receiver = Decompressor(settings), text = List<u8>()
  receiver.decompress(wire, block => text.extend(block))
  receiver.finish()
  Console.print(text.utf8_lossy())
}
```

| Call | What it does |
|-|-|
| `choose_settings(sample, allowance)` | Tries context lengths and table sizes on a sample. The allowance is in bytes for each end, and has to be at least 14,080. |
| `Settings {}` | Settings that need no trial. They take at most 112 KiB, and you can set any field by hand, as long as `short_context` stays below `long_context`. |
| `settings.to_bytes()`, `Settings.from_bytes(bytes)` | Nine bytes to give to the other end. A stream opens with them too, and an ordinary receiver that has other settings fails with `different_settings` by the ninth byte. They name the format's version, which is 3, and any other is refused. |
| `settings.memory_needed()` | The most bytes that one end keeps. Check it if someone else sent the settings. |
| `sender.compress(bytes, send)` | Compresses a message of any size, and passes `send` its frames, after the stream's opening if they're the first. Nothing is held back. |
| `sender.finish(send)` | Ends the stream, and passes `send` an end mark of five bytes, or one without checksums, after the opening if that's still due. The sender's later calls fail with `OutOfStep`, even if `send` fails. |
| `receiver.decompress(bytes, receive)` | Takes the stream in pieces of any size, and passes `receive` each block as soon as its frame has arrived. A byte after the end mark fails with `after_end`. |
| `receiver.finish()` | Call it when the input ends. It fails with `truncated` unless the whole end mark has arrived, and you then have only a start of the text. |

- **Frames have to arrive once each, in order.** A recovering receiver survives losses and damage, but only some repeats (below). A receiver with checksums catches damage or an earlier frame's loss before it delivers a block. After `decompress` fails, even in your `receive`, that end fails with `OutOfStep`, and both have to be made anew. So does a sender without checksums after your `send` fails, while one with checksums carries on (below).
- **A message becomes blocks of up to 16 KiB,** or less with a short history. A block that would grow is stored plain, so it costs at most seven bytes more than itself. Four of those are the checksum, which `Settings { ..settings, has_checksums: false }` saves on a link that you trust. Damage or a lost frame in mid-stream can then go unnoticed, and give wrong bytes.
- **Give the trial a sample several times the allowance,** since it only takes memory that helps on the sample. Of the settings that it tried, it picks the leanest within 1% of the best. Those include the defaults, with their history and both tables halved together until they fit, so on the sample it never sends over 1% more than they do. It measures the sample as one message, so if you send a line at a time, some of that memory may not help. It holds one compressor at a time, and takes from 0.1 s to about 2 s for each megabyte of sample.

demo/main.stet shrinks a pipe. Given a file status.log:

    stet build demo/main.stet -o tmp/demo
    head -c 1000000 status.log | tmp/demo trial 65536 > tmp/link
    tmp/demo compress tmp/link < status.log > tmp/status.gc
    tmp/demo restore tmp/link < tmp/status.gc | cmp - status.log

Given a stream that was cut short, `restore` writes the blocks that arrived, says so, and exits with 1.

The format is described at the top of codec/frame.stet and codec/block_coder.stet.

## Recovering from a loss
At a *restart point* both ends forget all that came before. A recovering receiver that meets damage, or joins a flow that's already running, skips to the next one and says exactly what it missed.

```stet
import local/guessconfirm { Compressor, RecoveringDecompressor, Settings }

fn main() {
  settings = Settings {}
  var sender = Compressor.restarting(settings, interval: 256 * 1024), wire = List<u8>()
  sender.compress("node-1 status=ok cpu=13%\n", _ => {})  // The link loses this.
  sender.restart(point => wire.extend(point))
  sender.compress("node-1 status=ok cpu=15%\n", frame => wire.extend(frame))
  sender.finish(mark => wire.extend(mark))

  var receiver = RecoveringDecompressor(settings)
  receiver.decompress(wire, next => match next {
    :text(block) => Console.print(block.utf8_lossy())
    :gap(gap) => Log.line("{gap.size} bytes missing from place {gap.start}")
  })

  receiver.finish()  // This fails with text_missing.
}
```

| Call | What it does |
|-|-|
| `sender.restart(send)` | Passes `send` a restart point of 22 bytes, after the opening if that's still due. |
| `Compressor.restarting(settings, interval)` | A sender that also restarts just before a block, if at least `interval` bytes of text have gone since its latest restart point or its start. The interval is 1 or more, and the receiver needn't know it. |
| `RecoveringDecompressor(settings)` | A receiver that carries on after damage. An ordinary `Decompressor` restores streams with restart points too, but stops at the first damage. |
| `receiver.decompress(bytes, receive)` | Passes `receive` each block and each gap, in the text's order. A gap is reported as soon as the restart point after it is found, and places count from 0. It fails for good with `different_settings` or `went_back` at a sound restart point that has other settings or a lower count, with `went_back` at a new sender's opening (below), and with `after_end` as before. |
| `receiver.is_skipping()` | Whether it's waiting for a restart point. If you have a way to ask the sender for one, ask now. |
| `receiver.finish()` | Fails with `truncated` unless a sound end mark has arrived, and otherwise with `text_missing` if there was any gap. |

- **All of this needs checksums.** Without them, the first three calls fail with `NeedsChecksums`, and nothing is sent or changed.
- **A link that sends old parts again after reconnecting has to drop them itself.** The receiver survives a repeated frame, or an opening that's repeated before any text or gap, as damage that costs the text up to the next restart point. A repeated restart point is harmless if the receiver has given no text or gap beyond it. Otherwise it looks just like a new sender's, and fails for good with `went_back`. A repeated end mark fails with `after_end`.
- **A new sender needs a new receiver.** Once a receiver has given any text or gap, its own opening where the next part should start fails with `went_back`, by the new stream's 40th byte. A new stream that begins in mid-part, or while the receiver is skipping, can go unnoticed, and text that's missing can then even be called whole.
- **Another stream's restart point, on the link or inside your text, can be mistaken for this one's after a loss.** You may then get that stream's text and wrong gaps, or a failure for good. The same goes for another stream's opening, if your input begins just there.
- **Damage costs the text from there to the next intact restart point.** When the receiver refuses a part, it goes on from the first sound restart point that begins after that part's first byte. If that has already arrived, you get the gap and all the text since in the same call.
- **A damaged header can keep it waiting for up to a block's worth of input,** which may be hundreds of lines. Meanwhile it gives nothing and `is_skipping()` is false, and if the input ends, `finish` fails with `truncated`.
- **It steps over a stream that opens with other settings,** without looking inside its frames. So damage that turns the opening into other settings can cost a restart point or more.
- **A restart point that has lost its first byte is damaged.** An intact one looks just the same if the part before it has lost only its last byte, and that was `01`, as it is for one frame in 256.
- **A loss after the last restart point shows only as `truncated`.** To learn its size too, call `restart` just before `finish`.

The demo does the same. It writes all the text that it gets, reports each gap on standard error, and exits with 1 unless the text is whole:

    tmp/demo compress --restart-every 262144 tmp/link < status.log > tmp/status.gc
    tail -c +1000 tmp/status.gc | tmp/demo restore --recover tmp/link

## When your link refuses a frame
If your `send` fails in `compress` or `restart`, that call fails with your failure, and a sender with checksums carries on. It gives up the rest of that message, and sends a restart point just before its next block.

```stet
import local/guessconfirm { Compressor, RecoveringDecompressor, Settings }

data QueueFull {}

fn main() {
  var sender = Compressor(Settings {}), wire = List<u8>()
  for line in ["one", "two", "six"] {
    sender.compress(line, frame => {
      if line == "two" { fail QueueFull {} }
      wire.extend(frame)
    }) catch QueueFull(_) {
      Log.line("gave up on {line}")
    }
  }

  sender.finish(mark => wire.extend(mark))

  // This gives "one", 3 bytes missing from place 3, and "six".
  var receiver = RecoveringDecompressor(Settings {})
  receiver.decompress(wire, next => match next {
    :text(block) => Console.print(block.utf8_lossy())
    :gap(gap) => Log.line("{gap.size} bytes missing from place {gap.start}")
  })

  receiver.finish()  // This fails with text_missing.
}
```

- **A refused frame is like one that the link lost,** so use a recovering receiver. An ordinary one stops there. The gap runs to the end of that message, which is never tried again.
- **If some of the refused bytes did get out, that's damage like any other.** The later text still comes, within the limits above, but it can be late. So have `send` take all of its bytes or none, if you can.
- **A refused opening is sent again,** before anything else. One restart point does for any number of refusals and for the interval, which counts from it, and a `restart` of your own takes its place. A refused `restart` costs no text.
- **If you finish straight after giving up text, the receiver doesn't call it whole.** A refused last frame shows as `truncated`, like a lost one, unless you call `restart` first. If some text never reached a frame, `finish` itself sends a restart point before the end mark.

### A busy link has to make room
**After one stall, a link that takes whatever fits can go on refusing most lines.** Each refusal adds a restart point, and the line after that hardly compresses. So the queue fills again at once, even if it drains faster than your usual flow. The sender can't see your queue, so have `send` go on refusing until the queue is half empty:

```stet
import codec
import local/guessconfirm { Compressor, Settings }
import random

const capacity = 4096

data QueueFull {}

type Queue { size: Int = 0, is_refusing: Bool = false }

// Once a part doesn't fit, this refuses every part until the queue is half empty.
fn Queue.offer(edit self, part: [u8]) {
  if @size <= capacity / 2 { @is_refusing = false }
  if @size + part.size > capacity { @is_refusing = true }
  if @is_refusing { fail QueueFull {} }
  @size += part.size
}

fn main() {
  var sender = Compressor(Settings {}), queue = Queue {}, rng = random.new(1), refused = 0
  for number in 1..=6000 {
    line = "t={number} node-{rng.below(40)} status=ok request={codec.hex(rng.bytes(12))}\n"
    sender.compress(line, part => queue.offer(part)) catch QueueFull(_) { refused += 1 }

    is_stalled = 1000 < number <= 1200
    if not is_stalled { queue.size = max(queue.size - 35, 0) }
  }

  Console.print("{refused} of 6000 lines were refused")
}
```

These lines take about 25 bytes each, and the link drains 35. Fewer than 200 of the 4,800 lines after the stall are refused. If the queue took whatever fitted, most of them would be.

## Speed
bench/load.stet times 1 GB of generated status lines from 40 machines, and bench/main.stet times a file of yours:

    stet build bench/load.stet -o tmp/load
    tmp/load
    stet build bench/main.stet -o tmp/bench
    tmp/bench status.log --allowance 131072

These are from one core of a shared Xeon server, with that allowance and with checksums. They vary by a fifth or more with its other work.

| Input | Sent | Ratio | Compress, MB/s | Restore, MB/s |
|-|-|-:|-:|-:|
| 1 GB of generated status lines | in pieces of 64 KiB | 5.2 | 270 | 340 |
| | a line at a time | 3.9 | 240 | 270 |
| A package manager's log, 0.35 MB | in bulk | 12 | 530 | 710 |
| Snapshots of kernel counters, 1.1 MB | in bulk | 30 | 1,100 | 1,100 |
| 20 MB of random bytes | in bulk | 0.994 | 190 | 280 |

If you write settings by hand, keep each table's bits at or below the history's. Both tables are rewritten whenever the history fills, so with 20 bits against 10, compressing is some 70 times slower.

For the status lines, the trial takes 0.5 s. The sender then keeps 63 KiB and the receiver 70 KiB, where `memory_needed()` is 92 KiB.

### What an interval costs
A restart point's own 22 bytes matter little. The cost is that the text after it compresses like the start of a new stream, and that both ends clear their tables and rebuild their prefix code several times. These are from `tmp/load --restart-every BYTES`, all in one sitting:

| Interval | Ratio in pieces of 64 KiB | Ratio by line | Compress by line, MB/s | Restore by line, MB/s |
|-|-:|-:|-:|-:|
| None | 5.2 | 3.9 | 290 | 330 |
| 1 MiB | 5.1 | 3.9 | 270 | 310 |
| 256 KiB | 5.0 | 3.9 | 280 | 310 |
| 64 KiB | 4.5 | 3.7 | 230 | 240 |
| 16 KiB | 3.4 | 3.4 | 170 | 150 |
| 4 KiB | 2.6 | 2.6 | 95 | 80 |

Larger tables take longer to clear. Neither restarting nor recovering needs more memory, and a receiver skips about 100 MB of input a second.

## What's proved
These are about the real, tuned code, for all settings, wherever the sender restarts and at any interval. They hold for both kinds of receiver, except where they name one.

If your `send` never fails, and the stream arrives unchanged from its first byte, as far as it goes:

- **You get back exactly what you put in,** for any messages, however the stream is split into pieces on its way, and whatever hashes collide. The text arrives without waiting for the end mark, with no failure or gap. After the end mark, the receiver's `finish` succeeds.
- **Wherever a stream is cut short, you get only a start of your text,** and the receiver's `finish` fails with `truncated`.
- **A receiver whose settings aren't the sender's delivers nothing.** An ordinary one fails with `different_settings` by the ninth byte. A recovering one reports no gap either, whatever restart points the text holds.
- **Both ends agree after every block,** packed or plain, on the history, the guess tables, the prefix code, the checksum and the count of text. After a restart point, their history, tables and code are those of a new stream.
- **The sender's bytes follow the format,** as a slow model of it writes them for the same blocks and restarts.

If your `send` fails in `compress` or `restart`, and you have checksums:

- **The sender stays usable, however often that happens.** A later message goes out whole, as long as `send` takes every part that it's given in that call. That doesn't promise that your link catches up: one that keeps taking the restart point and refusing the frame after it gets no text.
- **A message sent straight after the failure starts with a restart point,** which counts all your text so far, including what was given up.

With any input, even a damaged stream:

- **No call panics or hangs.** That covers the trial too.
- **`compress`, `restart`, `decompress` and the sender's `finish` never allocate.**
- **A gap starts just where the text and the gaps before it stop,** and isn't empty. After a gap, `finish` never succeeds. That each loss is noticed, and that its gap has the right size, is only tested.
- **A block is stored plain unless packing makes it smaller,** and the receiver refuses a packed block that isn't smaller. A frame is at most seven bytes longer than its block, or three without checksums.
- **The trial never picks settings whose `memory_needed()` is over the allowance,** and it fails only if no settings would fit. The tables and buffers that each end starts with fit in `memory_needed()`.
- Restarting, an interval and recovering are refused without checksums, and a `restart` that's refused for that reason leaves the sender unchanged.
- Settings read back from their bytes unchanged.

The main claims are in codec/round_trip.stet, codec/recovery_laws.stet, codec/refusal_laws.stet and proved.stet, and the model is in codec/proofs/. The proofs stop here:

- Nothing proves that the text is right after damage, a loss or a failure of `send`. With checksums that's tested (below). Without them, a stream that's damaged or has lost a frame can give wrong text and pass as whole.
- The function that you pass to `compress`, `restart`, `finish` or `decompress` can still panic, hang or allocate. The claims are proved with functions that collect or drop their bytes, or that refuse a part of a message or a restart.
- A program that says `must not panic` can't be released with this package, since Stet doesn't carry these proofs over to that line. Write `must only panic explicitly`, and put `claim never panics` on the functions that call the package.
- The model shares the real code's constants, its settings' bytes, its block size and its choice of each codeword's size. So it doesn't prove that the format is the same as in an earlier release.
- The claims of Stet's own libraries, such as its sort and its CRC, are assumed. Running out of memory isn't covered, and the stack isn't counted in `memory_needed()`.

## What's only tested
- After a loss or damage, a recovering receiver gives the intact text from the next restart point on, as soon as the limits above allow. Each byte that it delivers is the one that was sent at that place, and each gap has the right size. That rests on the checksums, and on there being no other stream's restart point on the link or in your text.
- After your `send` has failed, a recovering receiver gets all the text but what was refused or given up, and neither receiver calls the text whole if any is missing. That rests on the checksums too.
- When your `send` fails, the call fails with your failure. A refused opening is sent again, a refused `restart` costs no text, and a refusal adds at most one restart point.
- The busy link above catches up after its stall.
- A restart point that goes back or has other settings fails for good, as does a new stream that begins between parts, and `is_skipping` is right.
- An interval puts its restart points in the right places.
- With checksums, an ordinary receiver delivers nothing from the first frame that's damaged, lost or repeated onward. A 32-bit checksum can miss about one in four billion, and it doesn't stop a forger.
- A byte after the end mark is refused, and a sender sends nothing once it has finished, or has failed without checksums.
- The demo ends its stream only when its input ends, and not when it's stopped by a signal.
- Without checksums, a damaged or forged frame is restored or refused just as a slow, plain receiver does it.
- The format hasn't changed, and nor have the bytes of a sender whose `send` never fails. The streams match a plain compressor's, which shares no code with the real one, and their frames match the recorded checksums of four streams of 48 MiB.
- What each end really allocates is within `memory_needed()`, and is the same with an interval or recovering.
- On its sample, the trial's choice sends at most 1% more than the defaults, halved to fit.
- The output is small, and the trial's choice compresses well. Halving either of its tables or its history makes the sample's frames larger. Its search isn't exhaustive, and it gives up on settings once they can't be chosen.
