# Reviews
## 2027-01-08, at 34530b9
No bug found: the program did what SPEC.md, README.md, NOTES.md and the ticket say. The first case below follows from the ticket's own rules, but it undoes what the ticket is for.

### For the owner to decide
Worst first. Settings are the defaults unless given.

1. **After one stall, a busy link can go on refusing most lines for good.** I sent 100,000 lines from bench/flow.stet, one to a message, which take 26.5 bytes each on the link. `send` refused a part only if it didn't fit in a queue. The queue stopped draining once, at line 10,000.

   | Queue | Drains, per line | Refused with no stall | Stall | Refused after the stall was over |
   |-|-|-:|-|-:|
   | 64 parts | 1 part | 0 | 100 lines | all 89,900 |
   | 4,096 bytes | 35 bytes | 0 | 200 lines | 73,088 of 89,800 |
   | 4,096 bytes | 45 bytes | 0 | 200 lines | 3,708 of 89,800 |
   | 4,096 bytes | 60 bytes | 0 | 200 lines | 18 of 89,800 |

   Each time, the link took the restart point and then had no room for the frame, so another restart point was due. Every one of those calls failed, so the loss isn't silent, and the ticket's case 6 asks for this order. But rule 10 suggests that the flow comes back. When `send` kept refusing until the queue was half empty, the first two rows lost only 69 and 106 lines in all. Should the sender avoid this, or should README.md tell callers to do that?
2. **A sender that dies and is made anew on the same link can have lost text called whole.** With the demo and `--restart-every 65536`, I compressed N bytes of status lines, dropped the end mark, and added a new stream of 500,000 bytes. `restore --recover` then did this:
   - N = 65,536: it left out the new stream's first 65,536 bytes, reported no gap, and **exited with 0**.
   - N = 10,000: it left out the same 65,536 bytes, reported 55,536, and exited with 1.
   - N = 200,000: it failed for good as having gone back, and gave none of the new stream.

   README.md warns of another stream's restart points, but not that a restarted program is such a stream, or that the result can be a success. Should streams be told apart?
3. **A stream inside a stream gives wrong text after a loss,** as README.md warns. I compressed 1 MB of status lines with `--restart-every 4096`, compressed that with `--restart-every 65536`, and dropped the first 1,000 bytes. `restore --recover` wrote the inner stream's status lines in place of its compressed bytes, reported the wrong gaps, and exited with 1.
4. **Without checksums, damage often passes as whole,** as README.md warns. Of 300 single flipped bits in the stream for 20,000 bytes of status lines, 107 gave wrong text and exit code 0.

I also saw these, which seem less likely to hurt:
- With a restart point before every line, one flipped bit in a header cost up to 34 lines.
- A recovering receiver with other settings says only "cut short" if the stream has no restart point.
- Tables of 20 bits with a history of 10 compress about 75 times slower.
- `demo compress link < f >> f` reads its own output without end, if f is random bytes.

### What I tried
- **100,000 random runs from an importing program,** with drawn settings, intervals, restarts, refusals, refused bytes that got out, lost parts, flipped bits and piece sizes. Messages were empty, at the edges of a block, repeated and random. I checked each restart point's place and count, each byte and gap, and each verdict, against a separate tally. All were right, and a clean refusal never cost more than its own text.
- **The trial,** on nine samples of up to 8 MB at seven allowances from 14,080 to 100 million bytes, and on an empty one. Each choice fitted and restored its sample, and none took over 1 s a megabyte.
- **The demo,** with 5 GB and restart points, piped into itself, given two streams in a row, joined late, and stopped by four signals. Also with a full disk, closed or wrong input, the largest interval, and settings files that were cut, wrong or linked.
- **An importer:** README.md's three examples, one sender or receiver feeding another, and a release with `must only panic explicitly` whose functions fail.

## 2027-01-08, at 9040b91
No bug found. I looked where the review above didn't: at how good the trial's choice is, at links that repeat or reorder, and at other builds. README.md or NOTES.md names each gap below, but not how much it can cost.

### For the owner to decide
Worst first. Status lines are from bench/flow.stet, one to a message, with the default settings.

1. **The trial can choose settings that send over twice as much as no trial at all.** The sample is 1,000,000 bytes of N machines reporting in turn, in lines like `10.0.0.1 c4:ca:42:38:a0:b9 up`. This makes it in Python, and I ran `demo trial` and `demo compress` on it:

       lap = "".join(f"10.0.{k // 256}.{k % 256} {hashlib.md5(str(k).encode()).digest()[:6].hex(':')} up\n" for k in range(N))
       sample = (lap * 100)[:1_000_000]

   | N | Allowance | Bytes sent with the trial's choice | Other settings that fit | Bytes sent with those |
   |-:|-:|-:|-|-:|
   | 1,100 | 120,000 | 377,796 | `Settings {}` | 146,059 |
   | 600 | 65,536 | 378,209 | `Settings { long_context: 6, long_table_bits: 11, history_bits: 15 }` | 130,116 |

   Both times it took only 23,040 bytes, with a history shorter than one round of reports. It did the same at 120,000 for N = 1,200, 1,300 and 1,500, and at 65,536 for N = 550, 700 and 800. At 131,072 it chose well. README.md says that the search isn't exhaustive, so I don't count this as a bug. But it also says that the choice compresses well, and 64 KiB is its own example. Should the trial have to do as well as the defaults wherever they fit, and find a longer history that pays?
2. **With no interval, one refused byte that gets out can cost all the rest of the flow.** I sent 100,000 lines, and `send` passed on just the first byte of line 1,000's frame before it failed, as a short write to a socket would. Every later call succeeded, but a recovering receiver gave only the first 999 lines, and then said that the stream was cut short. With no byte passed on, it gave 99,999. Over 1,000 places for the refusal, the text never came back at 685 with one byte out, and at 155 with ten. README.md says that this "can cost more text", and its example has no interval. Should it say that a link which can take part of a frame needs one?
3. **A link that repeats a restart point can stop a recovering receiver for good.** I sent 100,000 lines with an interval of 16,384, and the link sent the tenth restart point and the frame after it twice. The receiver failed with `went_back` after 164,430 of 9,844,127 bytes, though nothing was lost. Repeating two frames instead cost only one gap. When the link sent its last 64 parts again at a random place, as after a reconnection, 115 of 300 runs failed that way. README.md gives `went_back`, but also says that frames have to arrive once each and in order "unless you use a recovering receiver". Should it skip text that it has had, or should that sentence change?
4. **A receiver can deliver nothing for hundreds of lines while `is_skipping()` is false.** I dropped the first half of one frame, at each of 1,000 places. It took over 100 more lines to start skipping at 183 of them, and 379 at worst. Until then, a caller who asks the sender for a restart point when it's skipping has no reason to ask.

### What I tried
- **The trial,** against every setting that fits, on twelve samples at five allowances up to 200,000. They included a real log, UTF-16, Chinese and padded columns. It came within 8% of the best, except on rounds of reports as in case 1. I also compared 25 allowances on 34 more samples, and timed four of 20 MB, which took under 1 s a megabyte.
- **100,000 random streams whose parts were swapped, repeated, spliced or padded,** some made of one line over and over. No byte or gap was out of place, and none was wrongly called whole.
- **Joining a stream at each of its 17,800 bytes.** No byte was wrong, and at all but 16 places the text began at the next restart point.
- **Other builds.** Plain, `--dev`, `--min` and `--no-avx512` builds sent the same bytes for 27 MB at four settings, and restored them. The 130 tests that can run as JavaScript or Wasm pass as both.
- **The demo on a live pipe,** with 130 s of silence, a reader that stalled as long, non-blocking pipes and sockets, and a connection that was reset. Each line came through at once, and the reset didn't end the stream as whole.
- **An importer** whose failure owns memory, which was passed on with no allocation, and which finished straight after one refusal or two. README.md's ratios for no interval, 64 KiB and 4 KiB also held, to within 0.1.
