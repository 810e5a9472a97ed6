# Reviews
## 2027-01-08, at 34530b9
No bug found: the program did what SPEC.md, README.md, NOTES.md and the ticket say. The first case below follows from the ticket's own rules, but it undoes what the ticket is for.

### For the owner to decide
Worst first. Settings are the defaults unless given.

1. **After one stall, a busy link can go on refusing most lines for good.** I sent 100,000 lines from bench/flow.stet, one to a message, which take 26.5 bytes each on the link. `send` refused a part only if it didn't fit in a queue. The queue stopped draining once, at line 10,000.

   | Queue | Drains, per line | Refused with no stall | Stall | Refused after the stall was over |
   |-|-|-:|-|-:|
   | 64 parts | 1 part | 0 | 100 lines | all 89,900 |
   | 4,096 bytes | 35 bytes | 0 | 200 lines | 73,088 of 89,800 |
   | 4,096 bytes | 45 bytes | 0 | 200 lines | 3,708 of 89,800 |
   | 4,096 bytes | 60 bytes | 0 | 200 lines | 18 of 89,800 |

   Each time, the link took the restart point and then had no room for the frame, so another restart point was due. Every one of those calls failed, so the loss isn't silent, and the ticket's case 6 asks for this order. But rule 10 suggests that the flow comes back. When `send` kept refusing until the queue was half empty, the first two rows lost only 69 and 106 lines in all. Should the sender avoid this, or should README.md tell callers to do that?
2. **A sender that dies and is made anew on the same link can have lost text called whole.** With the demo and `--restart-every 65536`, I compressed N bytes of status lines, dropped the end mark, and added a new stream of 500,000 bytes. `restore --recover` then did this:
   - N = 65,536: it left out the new stream's first 65,536 bytes, reported no gap, and **exited with 0**.
   - N = 10,000: it left out the same 65,536 bytes, reported 55,536, and exited with 1.
   - N = 200,000: it failed for good as having gone back, and gave none of the new stream.

   README.md warns of another stream's restart points, but not that a restarted program is such a stream, or that the result can be a success. Should streams be told apart?
3. **A stream inside a stream gives wrong text after a loss,** as README.md warns. I compressed 1 MB of status lines with `--restart-every 4096`, compressed that with `--restart-every 65536`, and dropped the first 1,000 bytes. `restore --recover` wrote the inner stream's status lines in place of its compressed bytes, reported the wrong gaps, and exited with 1.
4. **Without checksums, damage often passes as whole,** as README.md warns. Of 300 single flipped bits in the stream for 20,000 bytes of status lines, 107 gave wrong text and exit code 0.

I also saw these, which seem less likely to hurt:
- With a restart point before every line, one flipped bit in a header cost up to 34 lines.
- A recovering receiver with other settings says only "cut short" if the stream has no restart point.
- Tables of 20 bits with a history of 10 compress about 75 times slower.
- `demo compress link < f >> f` reads its own output without end, if f is random bytes.

### What I tried
- **100,000 random runs from an importing program,** with drawn settings, intervals, restarts, refusals, refused bytes that got out, lost parts, flipped bits and piece sizes. Messages were empty, at the edges of a block, repeated and random. I checked each restart point's place and count, each byte and gap, and each verdict, against a separate tally. All were right, and a clean refusal never cost more than its own text.
- **The trial,** on nine samples of up to 8 MB at seven allowances from 14,080 to 100 million bytes, and on an empty one. Each choice fitted and restored its sample, and none took over 1 s a megabyte.
- **The demo,** with 5 GB and restart points, piped into itself, given two streams in a row, joined late, and stopped by four signals. Also with a full disk, closed or wrong input, the largest interval, and settings files that were cut, wrong or linked.
- **An importer:** README.md's three examples, one sender or receiver feeding another, and a release with `must only panic explicitly` whose functions fail.
