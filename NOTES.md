# Notes
## Open questions
- **Is the link between the two ends reliable?** SPEC.md doesn't say. Each block depends on all those before it, so a lost one would turn the rest into plausible but wrong text. Frames therefore carry a four-byte checksum unless it's turned off, and nothing recovers from a loss but starting both ends again.
- **Should a context inside a match count as an occurrence?** SPEC.md says "where that context last occurred", but only the places where a literal or a match began are recorded. In a trial build that recorded them all, snapshots of counters came out half the size, generated status lines about the same, and a package manager's log 12 to 15% larger. Compressing was from 1.3 to 5.5 times slower. It would change the format.
- **Should the trial know how the flow is cut into messages?** It measures the sample as one message. For one flow it took 1.1 MB of memory where 111 KB, sent a line at a time, did within 0.5% as well. Taking a list of messages would change `choose_settings`.
- **What does the memory allowance cover?** It's taken to cover everything that one end keeps (guess tables, history, prefix code and frame buffer), and not just the guess tables. A machine that runs both ends needs it twice.
- **Should the trial spend the memory that the ends don't use?** `memory_needed()` counts four bytes a slot and both halves of the prefix code. An end keeps one half, and two bytes a slot if its history is at most 64 KiB. Counting that would fit larger tables in an allowance. It mostly saves 3% or less, though one sample came out 42% smaller at 32 KiB. It isn't done, so the allowance has some room to spare.

## Rules that must always hold
1. I get back exactly the bytes that I put in. A hash collision may cost space, but never changes them.
2. A block that would grow is stored plain, so it costs no more than its own bytes and its framing.
3. Both ends agree on their tables after every block, including one that was stored plain.
4. The trial never picks tables larger than my memory allowance.
5. Once the two ends are set up, compressing and restoring allocate nothing.
6. Damaged input never crashes or hangs the receiver.
7. Wherever a stream is cut short, I get only a start of my text, and I'm never told that it's whole.
8. An undamaged stream never gives me wrong bytes, whatever settings my receiver has.

## Other rules
- An empty message sends nothing, not even the stream's opening.
- The receiver refuses an opening or an end mark at its first wrong byte. Input that's in another format, or version 2's, is refused as having different settings.
- A sender whose `compress` has failed can't end its stream, so the receiver finds it cut short.
- A guess that gets fewer than two bytes right counts as failed. The short context is only tried if the long one fails, even where it would have matched more.
- A block whose packed form is exactly as long as itself is stored plain, and the receiver refuses it if it comes packed.
- A damaged header can make the receiver wait for up to a block's worth of further bytes before it fails. It delivers nothing meanwhile.
- The receiver has no memory limit of its own. It allocates what its settings need, which is at most about 24 MiB.
