# guessconfirm
This Stet package shrinks a steady flow of repetitive text, such as status lines, quickly and in little memory. A sender compresses each message as it comes, and a receiver gives it back as soon as its bytes arrive.

It sends no match addresses. Both ends hash the last few bytes to guess an earlier position, and the sender only says how many bytes the guess gets right. If the guess is wrong, a shorter context is tried, and then the byte is sent as a prefix-coded literal.

The next section is all that you need for a link that loses nothing. The others cover [a link that loses or damages bytes](#recovering-from-a-loss), [a link that refuses them](#when-your-link-refuses-a-frame), [the limits](#limits), [speed](#speed), [what's proved](#whats-proved), [what's only tested](#whats-only-tested) and [where the code is](#working-on-the-package).

## Compressing and restoring
In your project, run `stet add DIR local/guessconfirm`, where DIR is this folder. Put this program in src/main.stet, and run it with `stet run src/main.stet`.

```stet
import local/guessconfirm { Compressor, Decompressor }

fn status_line(uptime: Int) -> Text { "node-1 status=ok disk=healthy uptime={uptime}\n" }

fn main() {
  sample = List.filled_by(5000, uptime => status_line(uptime)).join("")
  settings = guessconfirm.choose_settings(sample, allowance: 64 * 1024)

  var sender = Compressor(settings), wire = List<u8>()
  for uptime in 5000..6000 { sender.compress(status_line(uptime), frame => wire.extend(frame)) }
  sender.finish(mark => wire.extend(mark))

  var receiver = Decompressor(settings), text = List<u8>()
  receiver.decompress(wire, block => text.extend(block))
  receiver.finish()
  Console.print("{text.size} bytes were sent as {wire.size}")
}
```

It prints `42000 bytes were sent as 8186`.

A stream is made of *parts*. Its *opening* holds the settings, each *frame* holds one *block* of your text, and its *end mark* shows that nothing was cut off. By default each frame has a checksum, so the receiver stops at a loss or damage before it gives you wrong text.

| Call | What it does |
|-|-|
| `choose_settings(sample, allowance)` | It runs a *trial* of context lengths and table sizes on the sample, and picks the leanest that came within 1% of the best. The allowance is the bytes of memory for each end. |
| `Settings {}` | These are the defaults, which need no trial and take at most 112 KiB. You can set any field by hand. |
| `settings.to_bytes()`, `Settings.from_bytes(bytes)` | These write and read nine bytes, to give to the other end. They name the format's version, which is 3. |
| `settings.memory_needed()` | It returns the most bytes that one end keeps. Check it if someone else sent the settings. |
| `sender.compress(bytes, send)` | It compresses a message of any size, and passes `send` its frames, after the opening if they're the first. Nothing is held back. |
| `sender.finish(send)` | It ends the stream, and passes `send` the end mark, after the opening if that's still due. The mark has five bytes, or one without checksums. |
| `receiver.decompress(bytes, receive)` | It takes the stream in pieces of any size, and passes `receive` each block as soon as its frame has arrived. |
| `receiver.finish()` | Call it when the input ends. It fails with `truncated` unless the whole end mark has arrived, and you then have only a start of the text. |

### From the command line
demo/main.stet shrinks a pipe. Run these commands in this folder:

```sh
stet build demo/main.stet -o tmp/demo
seq 100000 | sed 's/.*/node-1 status=ok disk=healthy uptime=&/' > tmp/status.log
head -c 1000000 tmp/status.log | tmp/demo trial 65536 > tmp/link
tmp/demo compress tmp/link < tmp/status.log > tmp/status.gc
tmp/demo restore tmp/link < tmp/status.gc | cmp - tmp/status.log
wc -c tmp/status.log tmp/status.gc
```

The trial prints `each end will need 61696 bytes`, and `cmp` prints nothing, since the text comes back unchanged. Then `wc` shows that 4,288,895 bytes became about 160,000. Given a stream that was cut short, `restore` writes the blocks that arrived, says so, and exits with 1.

## Recovering from a loss
At a *restart point*, both ends forget all that came before. An ordinary `Decompressor` restores a stream that has them, but still stops at the first damage. A `RecoveringDecompressor` that meets damage, or joins a flow that's already running, skips to the next intact restart point and reports what it missed as a *gap*.

```stet
import local/guessconfirm { Compressor, RecoveringDecompressor, Settings }

fn main() {
  var sender = Compressor(Settings {}), wire = List<u8>()
  sender.compress("node-1 status=ok cpu=13%", _ => {})  // The link loses this.
  sender.restart(point => wire.extend(point))
  sender.compress("node-1 status=ok cpu=15%", frame => wire.extend(frame))
  sender.finish(mark => wire.extend(mark))

  var receiver = RecoveringDecompressor(Settings {})
  receiver.decompress(wire, next => match next {
    :text(block) => Console.print(block.utf8_lossy())
    :gap(gap) => Console.print("{gap.size} bytes missing from place {gap.start}")
  })

  receiver.finish() catch problem { Console.print("{problem}") }
}
```

It prints:

```text
24 bytes missing from place 0
node-1 status=ok cpu=15%
some of the text is missing
```

| Call | What it does |
|-|-|
| `sender.restart(send)` | It passes `send` a restart point of 22 bytes, after the opening if that's still due. |
| `Compressor.restarting(settings, interval)` | It makes a sender that also restarts just before a block, if at least `interval` bytes of text have gone since its latest restart point or its start. The interval is 1 or more, and the receiver needn't know it. |
| `receiver.decompress(bytes, receive)` | It passes `receive` each block and each gap, in the text's order, with places that count from 0. When it refuses a part, it goes on from the first sound restart point that begins after that part's first byte. You get the gap as soon as it finds that point, and any later text that has arrived in the same call. |
| `receiver.is_skipping()` | It says whether the receiver is waiting for a restart point. If you have a way to ask the sender for one, ask now. |
| `receiver.finish()` | It fails with `truncated` unless a sound end mark has arrived, and otherwise with `text_missing` if there was any gap. |

The demo can recover too. It writes all the text that it gets, reports each gap on standard error, and exits with 1 unless the text is whole. After the commands above, these drop the start of a stream:

```sh
tmp/demo compress --restart-every 262144 tmp/link < tmp/status.log > tmp/status.gc
tail -c +1000 tmp/status.gc | tmp/demo restore --recover tmp/link > tmp/rest.log
```

The second prints `262144 bytes missing from place 0`, and then `error: some of the text is missing`. The rest of the text is in tmp/rest.log.

## When your link refuses a frame
If your `send` fails in `compress` or `restart`, that call fails with your failure, and a sender with checksums carries on. It gives up the rest of that message, which is never tried again, and sends a restart point just before its next block. A refused frame is like one that the link lost, so use a recovering receiver.

```stet
import local/guessconfirm { Compressor, RecoveringDecompressor, Settings }

data QueueFull {}

fn main() {
  var sender = Compressor(Settings {}), wire = List<u8>()
  for line in ["one", "two", "six"] {
    sender.compress(line, frame => {
      if line == "two" { fail QueueFull {} }
      wire.extend(frame)
    }) catch QueueFull(_) {
      Console.print("gave up on {line}")
    }
  }

  sender.finish(mark => wire.extend(mark))

  var receiver = RecoveringDecompressor(Settings {})
  receiver.decompress(wire, next => match next {
    :text(block) => Console.print(block.utf8_lossy())
    :gap(gap) => Console.print("{gap.size} bytes missing from place {gap.start}")
  })

  receiver.finish() catch problem { Console.print("{problem}") }
}
```

It prints:

```text
gave up on two
one
3 bytes missing from place 3
six
some of the text is missing
```

- The gap runs from the first block that didn't get out to the end of that message.
- A refused opening is sent again before anything else, and a refused `restart` costs no text.
- One restart point does for any number of refusals, and for the interval too. A `restart` of your own takes its place.
- If you finish straight after giving up text, the receiver doesn't call it whole. If some of that text never reached a frame, `finish` itself sends a restart point before the end mark.

### A busy link has to make room
After one stall, a link that takes whatever fits can go on refusing most lines. Each refusal adds a restart point, and the line after that hardly compresses. So the queue fills again at once, even if it drains faster than your usual flow. The sender can't see your queue, so **have `send` go on refusing until the queue is half empty:**

```stet
import codec
import local/guessconfirm { Compressor, Settings }
import random

const capacity = 4096

data QueueFull {}

type Queue { size: Int = 0, is_refusing: Bool = false }

// Once a part doesn't fit, this refuses every part until the queue is half empty.
fn Queue.offer(edit self, part: [u8]) {
  if @size <= capacity / 2 { @is_refusing = false }
  if @size + part.size > capacity { @is_refusing = true }
  if @is_refusing { fail QueueFull {} }
  @size += part.size
}

fn main() {
  var sender = Compressor(Settings {}), queue = Queue {}, rng = random.new(1), refused = 0
  for number in 1..=6000 {
    line = "t={number} node-{rng.below(40)} status=ok request={codec.hex(rng.bytes(12))}\n"
    sender.compress(line, part => queue.offer(part)) catch QueueFull(_) { refused += 1 }

    is_stalled = 1000 < number <= 1200
    if not is_stalled { queue.size = max(queue.size - 35, 0) }
  }

  Console.print("{refused} of 6000 lines were refused")
}
```

It prints `105 of 6000 lines were refused`. These lines take about 25 bytes each, and the link drains 35. If the queue took whatever fitted, most of the 4,800 lines after the stall would be refused.

## Limits
### Settings and the trial
- The allowance has to be at least 14,080 bytes.
- Give the trial a sample several times the allowance, since it only takes memory that helps on the sample. It measures the sample as one message, so if you send a line at a time, some of that memory may not help.
- The trial's search isn't exhaustive, and it gives up on settings once they can't be chosen. It holds one compressor at a time, and takes from 0.1 s to about 2 s for each megabyte of sample.
- In settings that you write by hand, `short_context` has to stay below `long_context`. Keep each table's bits at or below the history's too. Both tables are rewritten whenever the history fills, so with 20 bits against 10, compressing is some 70 times slower.
- Both ends need the same settings and the same version of the format. Otherwise an ordinary receiver fails with `different_settings` by the ninth byte, and a recovering one does so at a sound restart point. `Settings.from_bytes` refuses another version's bytes.

### Any stream
- A message becomes blocks of up to 16 KiB, or less with a short history. A block that would grow is stored plain, so it costs at most seven bytes more than itself, of which four are the checksum.
- A 32-bit checksum can miss about one damaged frame in four billion, and it doesn't stop a forger.
- On a link that you trust, `Settings { ..settings, has_checksums: false }` saves those four bytes. Damage or a lost frame in mid-stream can then give wrong text, and pass as whole. `restart`, `Compressor.restarting` and `RecoveringDecompressor` then fail with `NeedsChecksums`, and nothing is sent or changed.
- An ordinary receiver needs its frames once each, in order. Either kind fails with `after_end` at any byte after the end mark.
- Some calls are an end's last. Its later ones fail with `OutOfStep`, and both ends have to be made anew. That's so after `decompress` fails, even in your `receive`, and after the sender's `finish`, even if `send` fails. Without checksums, it's also so after any failure of `send`.

### Recovering
- **Damage costs the text from there to the next intact restart point.** With no interval, that may never come.
- **A loss after the last restart point shows only as `truncated`,** and so does a refused last frame. To learn its size too, call `restart` just before `finish`.
- **A damaged header can keep the receiver waiting for up to a block's worth of input,** which may be hundreds of lines. Meanwhile it gives nothing and `is_skipping()` is false, and if the input ends, `finish` fails with `truncated`.
- **Refused bytes that do get out are damage like any other,** so the later text can be late. Have `send` take all of its bytes or none, if you can.
- **A restart point that has lost its first byte is damaged.** An intact one looks just the same if the part before it has lost only its last byte, and that was `01`, as it is for one frame in 256.
- **A link that sends old parts again after reconnecting has to drop them itself.** The receiver takes a repeated frame for damage, and also an opening that's repeated before any text or gap. A repeated restart point is harmless if the receiver has given no text or gap beyond it. Otherwise its count is too low, just like a new sender's, and the receiver fails for good with `went_back`.
- **A new sender needs a new receiver.** Once a receiver has given any text or gap, its own opening where the next part should start fails with `went_back`, by the new stream's 40th byte. A new stream that begins in mid-part, or while the receiver is skipping, can go unnoticed, and text that's missing can then even be called whole.
- **Another stream's restart point, on the link or inside your text, can be mistaken for this one's after a loss.** You may then get that stream's text and wrong gaps, or a failure for good. The same goes for another stream's opening, if your input begins just there.
- **The receiver steps over a stream that opens with other settings,** for as long as its headers make sense, and doesn't look inside its frames. So damage that turns the opening into other settings can cost a restart point or more.

### Your program's `must` lines
A program that says `must not panic` can't be released with this package, since Stet doesn't carry the package's proofs over to that line. Write `must only panic explicitly`, and put `claim never panics` on the functions that call the package. A program that says `must terminate` can make either end's calls and be released.

## Speed
bench/load.stet times 1 GB of generated status lines from 40 machines, and bench/main.stet times a file, such as the one that the demo's commands made:

```sh
stet build bench/load.stet -o tmp/load
tmp/load
stet build bench/main.stet -o tmp/bench
tmp/bench tmp/status.log --allowance 131072
```

Each prints the settings that its trial chose. Then it prints the sizes before and after, and the times or speeds of both ends, for each way of sending the text.

The figures below are from one core of a shared Xeon server, with that allowance and with checksums. They vary by a fifth or more with its other work.

| Input | Sent | Ratio | Compress, MB/s | Restore, MB/s |
|-|-|-:|-:|-:|
| 1 GB of generated status lines | in pieces of 64 KiB | 5.2 | 270 | 340 |
| | a line at a time | 3.9 | 240 | 270 |
| A package manager's log, 0.35 MB | in bulk | 12 | 530 | 710 |
| Snapshots of kernel counters, 1.1 MB | in bulk | 30 | 1,100 | 1,100 |
| 20 MB of random bytes | in bulk | 0.994 | 190 | 280 |

For the status lines, the trial takes 0.5 s. The sender then keeps 63 KiB and the receiver 70 KiB, where `memory_needed()` is 92 KiB.

### What an interval costs
A restart point's own 22 bytes matter little. The cost is that the text after it compresses like the start of a new stream, and that both ends clear their tables and rebuild their prefix code several times. These are from `tmp/load --restart-every BYTES`, all in one sitting:

| Interval | Ratio in pieces of 64 KiB | Ratio by line | Compress by line, MB/s | Restore by line, MB/s |
|-|-:|-:|-:|-:|
| None | 5.2 | 3.9 | 290 | 330 |
| 1 MiB | 5.1 | 3.9 | 270 | 310 |
| 256 KiB | 5.0 | 3.9 | 280 | 310 |
| 64 KiB | 4.5 | 3.7 | 230 | 240 |
| 16 KiB | 3.4 | 3.4 | 170 | 150 |
| 4 KiB | 2.6 | 2.6 | 95 | 80 |

Larger tables take longer to clear. Neither restarting nor recovering needs more memory, and a receiver skips about 100 MB of input a second.

## What's proved
These rules are proved of the real, tuned code, for all settings, wherever the sender restarts and at any interval. They hold for both kinds of receiver, except where they name one.

If your `send` never fails, and the stream arrives unchanged from its first byte, as far as it goes:

- **You get back exactly what you put in,** for any messages, however the stream is split into pieces on its way, and whatever hashes collide. The text arrives without waiting for the end mark, with no failure or gap. After the end mark, the receiver's `finish` succeeds.
- **Wherever a stream is cut short, you get only a start of your text,** and the receiver's `finish` fails with `truncated`.
- **A receiver whose settings aren't the sender's delivers nothing.** An ordinary one fails with `different_settings` by the ninth byte. A recovering one reports no gap either, whatever restart points the text holds.
- **Both ends agree after every block,** packed or plain, on the history, the guess tables, the prefix code, the checksum and the count of text. After a restart point, their history, tables and code are those of a new stream.
- **The sender's bytes follow the format,** as a slow model of it writes them for the same blocks and restarts.

If your `send` fails in `compress` or `restart`, and you have checksums:

- **The sender stays usable, however often that happens.** A later message goes out whole, as long as `send` takes every part that it's given in that call. That doesn't promise that your link catches up: one that keeps taking the restart point and refusing the frame after it gets no text.
- **A message sent straight after the failure starts with a restart point,** which counts all your text so far, including what was given up.

With any input, even a damaged stream:

- **No call panics or hangs.** That covers the trial too.
- **`compress`, `restart`, `decompress` and the sender's `finish` never allocate.**
- **A gap starts just where the text and the gaps before it stop,** and isn't empty. After a gap, `finish` never succeeds.
- **A block is stored plain unless packing makes it smaller,** and the receiver refuses a packed block that isn't smaller. A frame is at most seven bytes longer than its block, or three without checksums.
- **The trial never picks settings whose `memory_needed()` is over the allowance,** and it fails only if no settings would fit. The tables and buffers that each end starts with fit in `memory_needed()`.
- Restarting, an interval and recovering are refused without checksums, and a `restart` that's refused for that reason leaves the sender unchanged.
- Settings read back from their bytes unchanged.

The proofs stop here:

- Nothing proves that the text is right after damage, a loss or a failure of `send`, that each loss is noticed, or that its gap has the right size.
- The function that you pass to `compress`, `restart`, `finish` or `decompress` can still panic, hang or allocate. The claims are proved with functions that collect or drop their bytes, or that refuse a part of a message or a restart.
- The model shares the real code's constants, its settings' bytes, its block size and its choice of each codeword's size. So it doesn't prove that the format is the same as in an earlier release.
- The claims of Stet's own libraries, such as its sort and its CRC, are assumed. Running out of memory isn't covered, and the stack isn't counted in `memory_needed()`.

## What's only tested
These hold within [the limits](#limits), and those about a loss, damage or a refusal need checksums unless they say otherwise.

- An ordinary receiver delivers nothing from the first frame that's damaged, lost or repeated onward.
- After a loss or damage, a recovering receiver gives the intact text from the next restart point on. Each byte that it delivers is the one that was sent at that place, and each gap has the right size.
- A restart point that goes back or has other settings fails for good, as does a new stream that begins between parts, and `is_skipping` is right.
- An interval puts its restart points in the right places.
- After your `send` has failed, a recovering receiver gets all the text but what was refused or given up, and neither receiver calls the text whole if any is missing.
- When your `send` fails, the call fails with your failure. A refused opening is sent again, a refused `restart` costs no text, and a refusal adds at most one restart point.
- The busy link above catches up after its stall.
- A byte after the end mark is refused, and a sender sends nothing once it has finished, or has failed without checksums.
- Without checksums, a damaged or forged frame is restored or refused just as a slow, plain receiver does it.
- The format hasn't changed. The streams match a plain compressor's, which shares no code with the real one, and their frames match the recorded checksums of four streams of 48 MiB.
- What each end really allocates is within `memory_needed()`, and is the same with an interval or recovering.
- On its sample, the trial's choice sends at most 1% more than the defaults do, with their history and both tables halved together until they fit.
- The output is small, and the trial's choice compresses well. Halving either of its tables or its history makes the sample's frames larger.
- The demo ends its stream only when its input ends, and not when it's stopped by a signal.

## Working on the package
A change has to pass `stet prove --thorough`, and then `stet test --thorough --scripts`. NOTES.md has the rules that it has to keep.

| Where | What's there |
|-|-|
| guessconfirm.stet | It has all that a user can import. |
| codec/ | It has the working code, with each module's own tests beside it. The format is described at the top of frame.stet and block_coder.stet. |
| codec/proofs/ | It has the slow model, and the spec functions and lemmas that the code's claims use. |
| proved.stet, codec/proofs/laws/ | They have the main claims, which are about whole calls of the two ends. |
| proofs/found/ | It has the proofs that `stet prove` saved after a long search. |
| guessconfirm.tests, tests/ | They test the package through its public calls, with a file for each rule. `stet test` runs them, and their shared helpers are in tests/helpers/. |
| test/ | It has scripts, which are whole programs. They run very large inputs through optimized code. Only `stet test --scripts` runs them. |
| slow/ | It has a script that releases a program which imports the package. That takes a few minutes, so run it by hand after you change either end. |
