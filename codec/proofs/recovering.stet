// The terms in which a recovering receiver's claims are stated.
part of recovery

// Whether it's either receiving or searching, with room for all that it holds.
spec fn RecoveringDecompressor.is_ready(self) -> Bool {
  (@search is none) == @receiver.is_in_step
    and (@search is none or @receiver.held() == @receiver.backlog_size)
    and @receiver.held() <= frame.buffer_size(@receiver.settings)
}

// Whether `found` is all that has been added to the text since it was `earlier`.
spec fn RecoveringDecompressor.has_added(
  self,
  earlier: RecoveringDecompressor,
  found: Found?,
) -> Bool {
  before = earlier.receiver
  @has_gaps == (earlier.has_gaps or found is some(:gap(_)))
    and if found is some(:block(size)) {
      @receiver.has_latest(size)
        and joined(@receiver.received) == joined(before.received) + @receiver.latest(size)
        and @receiver.count == before.count +% u64(size)
    } else if found is some(:gap(gap)) {
      joined(@receiver.received) == joined(before.received)
        and gap.start == before.count
        and gap.size > 0
        and @receiver.count == gap.start + gap.size
    } else {
      joined(@receiver.received) == joined(before.received) and @receiver.count == before.count
    }
}

// All that it has taken, if it has never got past an opening.
internal spec fn RecoveringDecompressor.passed(self) -> [u8] {
  if @search is some(search) { search.taken } else { @receiver.opening_so_far() }
}

// Whether it's passing over an undamaged stream that has other settings, and `input` comes next.
internal spec fn RecoveringDecompressor.is_passing(self, other: OtherStream, input: [u8]) -> Bool {
  other.settings != @receiver.settings
    and @receiver.held() == 0
    and (@passed() + input).is_prefix_of(other.bytes)
    and if @search is some(search) { search.is_passing(other) } else { @receiver.is_opening(other) }
}
