# Notes
## Rules that must always hold
These hold with restart points too, and for both kinds of receiver. README.md gives the limits of rules 7 and 8.

1. An undamaged stream gives me back exactly the bytes that I put in, and never wrong ones, even if my receiver has other settings. A hash collision may cost space, but never changes them.
2. A block that would grow is stored plain, so it costs no more than its own bytes and its framing.
3. Both ends agree on their tables after every block, including one that was stored plain.
4. Once the two ends are set up, compressing and restoring allocate nothing.
5. Damaged input never crashes or hangs the receiver.
6. Wherever a stream is cut short, I get only a start of my text, and I'm never told that it's whole.
7. Whatever my stream loses or has damaged, each byte that I get is the one that was sent at that place, and every earlier byte that I didn't get has been reported missing, once.
8. Damage before an intact restart point never costs a recovering receiver the intact text after it.
9. With checksums, a failure of my `send` never keeps my later messages from being sent.
10. The trial never picks tables larger than my memory allowance. On my sample, it never does over 1% worse than the defaults, halved to fit. Their history and both tables are halved together, and a table keeps at least six bits.

## Other rules
These are the ones that neither SPEC.md nor README.md gives.

### Guessing
- A guess that gets fewer than two bytes right counts as failed. The short context is only tried if the long one fails, even where it would have matched more.
- Contexts inside a match aren't recorded, since speed comes first. Only the places where a literal or a match began count as a context's occurrences.

### Memory
- The allowance covers an end's guess tables, history, prefix code and frame buffer. The trial goes by `memory_needed()`, and doesn't spend what an end leaves spare of that.
- A receiver has no memory limit of its own. It allocates what its settings need, which is at most about 24 MiB.

### Sending
- An empty message sends nothing, not even the stream's opening.
- Every `restart` sends a restart point, even at the start or straight after another.
- `finish` leaves out a restart point that's owed, unless some text has been given up since the latest one without reaching a frame. So a stream that's finished straight after a refused `restart` is whole.
- A sender without checksums that has failed or finished refuses `restart` with `OutOfStep`, and not `NeedsChecksums`.

### Receiving
- An opening or an end mark is refused at its first wrong byte, an impossible header when the byte after it arrives, and a restart point once all its 22 bytes have arrived. A recovering receiver isn't skipping until then.
- An ordinary receiver refuses input in another format with `different_settings`. It refuses any restart point but the one that's due with `wrong_checksum`, or with `bad_header` if it has no checksums.
- A restart point is sound if it starts with `01` and "GC", and its CRC is right, whatever its version is.
- An opening reads as the start of a frame of 40 bytes, so a recovering receiver only takes it for a new stream once it has refused that frame. If the input ends sooner, the stream is cut short. A restart point that has lost its first byte is never taken for an opening, whatever its count.
- If a damaged header has taken in a restart point, an end mark or a new stream after that point counts as it would anywhere else.
- A count keeps its lowest eight bytes after 2^64 bytes of text. From there on, a recovering receiver takes any count but the one that's due as having gone back.
