# Notes
## Open questions
None.

## Rules that must always hold
1. I get back exactly the bytes that I put in. A hash collision may cost space, but never changes them.
2. A block that would grow is stored plain, so it costs no more than its own bytes and its framing.
3. Both ends agree on their tables after every block, including one that was stored plain.
4. The trial never picks tables larger than my memory allowance.
5. Once the two ends are set up, compressing and restoring allocate nothing.
6. Damaged input never crashes or hangs the receiver.
7. Wherever a stream is cut short, I get only a start of my text, and I'm never told that it's whole.
8. An undamaged stream never gives me wrong bytes, whatever settings my receiver has.

## Other rules
- The link may lose or damage frames, so checksums are on by default.
- Contexts inside a match aren't recorded, since speed comes first. Only the places where a literal or a match began count as a context's occurrences.
- The trial measures its sample as one message, however the flow is cut up later.
- The memory allowance covers all that one end keeps: its guess tables, history, prefix code and frame buffer. A machine that runs both ends needs it twice.
- `memory_needed()` is an upper bound, and the trial doesn't spend what's spare.
- An empty message sends nothing, not even the stream's opening.
- The receiver refuses an opening or an end mark at its first wrong byte. Input that's in another format, or version 2's, is refused as having different settings.
- A sender whose `compress` has failed can't end its stream, so the receiver finds it cut short.
- A guess that gets fewer than two bytes right counts as failed. The short context is only tried if the long one fails, even where it would have matched more.
- A block whose packed form is exactly as long as itself is stored plain, and the receiver refuses it if it comes packed.
- A damaged header can make the receiver wait for up to a block's worth of further bytes before it fails. It delivers nothing meanwhile.
- The receiver has no memory limit of its own. It allocates what its settings need, which is at most about 24 MiB.
