# Notes
## Rules that must always hold
These hold with restart points too, and for both kinds of receiver.

1. I get back exactly the bytes that I put in. A hash collision may cost space, but never changes them.
2. A block that would grow is stored plain, so it costs no more than its own bytes and its framing.
3. Both ends agree on their tables after every block, including one that was stored plain.
4. The trial never picks tables larger than my memory allowance.
5. Once the two ends are set up, compressing and restoring allocate nothing.
6. Damaged input never crashes or hangs the receiver.
7. Wherever a stream is cut short, I get only a start of my text, and I'm never told that it's whole.
8. An undamaged stream never gives me wrong bytes, whatever settings my receiver has.
9. Whatever my stream loses or has damaged, each byte that I get is the one that was sent at that place, and every earlier byte that I didn't get has been reported missing, once. README.md gives the limits: a 32-bit checksum, and another stream's restart points.
10. With checksums, a failure of my function never keeps my later messages from being sent.
11. Damage before an intact restart point never costs a recovering receiver the intact text after it. README.md gives the limits, such as input that ends while a damaged header keeps it waiting.
12. The trial never does over 1% worse on my sample than the defaults, halved to fit. Their history and both tables are halved together, and a table keeps at least six bits.

## Other rules
- The link may lose or damage frames, so checksums are on by default.
- Contexts inside a match aren't recorded, since speed comes first. Only the places where a literal or a match began count as a context's occurrences.
- The trial measures its sample as one message, however the flow is cut up later.
- The memory allowance covers all that one end keeps: its guess tables, history, prefix code and frame buffer. A machine that runs both ends needs it twice.
- `memory_needed()` is an upper bound, and the trial doesn't spend what's spare.
- An empty message sends nothing, not even the stream's opening.
- An ordinary receiver refuses an opening or an end mark at its first wrong byte, and a recovering one starts skipping there. An ordinary one refuses input that's in another format, or version 2's, as having different settings.
- Without checksums, a sender whose `compress` has failed can't end its stream, so the receiver finds it cut short.
- With checksums, a sender whose function fails gives up the rest of that message, and sends one restart point just before its next block, unless a `restart` gets out first. A refused opening is sent again before anything else.
- All of a message that's given up keeps its place in the text, so the gap runs from the first block that didn't get out to the message's end (rule 9).
- An end mark's checksum only covers text that was put in frames. So if any was given up before that, and no restart point has got out since, `finish` sends one first. Otherwise the receiver could call the text whole (rule 7). In any other case, `finish` leaves out a restart point that's owed.
- A refused `restart` loses no text, so a stream that's finished straight after one is whole.
- A guess that gets fewer than two bytes right counts as failed. The short context is only tried if the long one fails, even where it would have matched more.
- A block whose packed form is exactly as long as itself is stored plain, and the receiver refuses it if it comes packed.
- A damaged header can make the receiver wait for up to a block's worth of further bytes before it fails or starts skipping. It delivers nothing meanwhile. An end mark or a new stream that follows a restart point among those bytes then counts as it would anywhere else.
- The receiver has no memory limit of its own. It allocates what its settings need, which is at most about 24 MiB.
- Every `restart` sends a restart point, even at the start or straight after another, and the interval counts from it.
- A sender without checksums that has failed or finished refuses `restart` as out of step. A receiver without checksums refuses a restart point as a bad header.
- An impossible header is noticed when the byte after it arrives, so a recovering receiver isn't skipping until then.
- A restart point is judged once all 22 bytes have arrived. An ordinary receiver refuses any but the one that's due with `wrong_checksum`.
- A restart point is sound if it starts with `01` and "GC", and its CRC is right. So another version's counts as having other settings.
- An opening reads as the start of a frame of 40 bytes, so a recovering receiver only takes it for a new stream once it has refused that frame. If the input ends sooner, the stream is cut short.
- Its own opening is only damage to a recovering receiver that has given no text or gap. So, at any time, is a restart point that has lost just its first byte, whatever its count.
- If the input begins with the opening of other settings, a recovering receiver steps over that stream's frames for as long as their headers make sense. It doesn't look for restart points inside them, since they may be undamaged and hold any text (rule 8).
- A receiver that's skipping can't check an end mark, so a loss after the last restart point is reported as a cut, and not as a gap.
- A count keeps its lowest eight bytes after 2^64 bytes of text. From there on, a recovering receiver takes any count but the one that's due as having gone back.
