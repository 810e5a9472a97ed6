// The laws of round_trip.stet, for a recovering receiver, and its own law about gaps. Nothing calls
// these functions, which are only here for their claims.
import ../../decompressor { Decompressor }
import ../../frame { Blocks, Damaged, joined }
import ../../recovery { RecoveringDecompressor }
import ./round_trip as ordinary { Plan, send_all, send_messages }
import ../../search { OtherStream }
import ../../settings { Settings }

// All that a caller's function has been given.
type Delivered { text: List<u8> = [], has_gaps: Bool = false }

// An undamaged stream comes back exactly, with no gap, and is found whole.
pub fn round_trip(settings: Settings, plan: Plan, piece_sizes: [Size]) -> ProofOnly<Bool> {
  claim if settings.has_checksums { succeeds and result }

  (sender, wire) = send_all(settings, plan)
  spec blocks = Blocks { items: sender.blocks }
  var end = RecoveringDecompressor(settings), got = Delivered {}
  prove end.receiver.expects(wire, blocks.items)
  recover_in_pieces(edit end, wire, piece_sizes, edit got)
  proof decompressor.all_is_restored(end.receiver, settings, blocks.items)
  end.finish()
  proof_only(got.text == joined(plan.messages) and not got.has_gaps)
}

// It comes back without waiting for the end mark, and both ends agree after every block.
pub fn running_stream(settings: Settings, plan: Plan, piece_sizes: [Size]) -> ProofOnly<Bool> {
  claim if settings.has_checksums { succeeds and result }

  (sender, wire) = send_messages(settings, plan)
  spec blocks = Blocks { items: sender.blocks }
  var end = RecoveringDecompressor(settings), got = Delivered {}
  prove end.receiver.expects(wire, blocks.items)
  recover_in_pieces(edit end, wire, piece_sizes, edit got)
  proof decompressor.frames_are_restored(end.receiver, settings, blocks.items)
  proof_only(got.text == joined(plan.messages) and end.receiver.model() == sender.model())
}

// A stream that's cut short gives only a start of the text, with no gap, and is reported as cut.
pub fn cut_stream(
  settings: Settings,
  plan: Plan,
  cut: Size,
  piece_sizes: [Size],
) -> ProofOnly<Bool> {
  claim if settings.has_checksums { succeeds and result }

  (sender, wire) = send_all(settings, plan)
  arrived = wire.first_items(min(cut, wire.size - 1))
  spec blocks = Blocks { items: sender.blocks }
  var end = RecoveringDecompressor(settings), got = Delivered {}
  prove end.receiver.expects(arrived, blocks.items)
  recover_in_pieces(edit end, arrived, piece_sizes, edit got)
  proof decompressor.start_is_restored(end.receiver, settings, blocks.items)
  end.finish() catch Damaged(problem) {
    return proof_only(
      problem == :truncated and got.text.is_prefix_of(joined(plan.messages)) and not got.has_gaps
    )
  }

  proof_only(false)
}

// A receiver whose settings aren't the sender's delivers and reports nothing, however much of the
// stream it's given, and whatever restart points the text holds.
pub fn mismatched_ends(
  senders: Settings,
  receivers: Settings,
  plan: Plan,
  cut: Size,
  piece_sizes: [Size],
) -> Bool {
  claim if senders != receivers and receivers.has_checksums { succeeds and result }

  (sender, wire) = send_all(senders, plan)
  arrived = wire.first_items(cut)
  spec other = OtherStream { settings: senders, bytes: wire }
  var end = RecoveringDecompressor(receivers), got = Delivered {}
  proof search.sent_stream_is_undamaged(senders, sender.blocks)
  prove if senders != receivers { end.is_passing(other, arrived) }
  recover_in_pieces(edit end, arrived, piece_sizes, edit got) catch _ {}
  got == Delivered {}
}

// What a caller can work out from the blocks and the gaps alone. A place has eight bytes, like a
// restart point's count.
type GapTally { place: u64 = 0, has_gaps: Bool = false, has_wrong_gap: Bool = false }

// With any input at all, a gap starts just where the text and the gaps before it stop, and isn't
// empty. Once there has been one, the text is never called whole.
pub fn gaps_are_in_place(settings: Settings, pieces: [[u8]]) -> Bool {
  claim if settings.has_checksums { succeeds and result }

  var end = RecoveringDecompressor(settings), tally = GapTally {}
  for piece in pieces {
    // The caller's count agrees with the receiver's, even after a failure.
    invariant tally == GapTally { place: end.receiver.count, has_gaps: end.has_gaps }

    tally_piece(edit end, piece, edit tally) catch _ {}
  }

  end.finish() catch _ { return not tally.has_wrong_gap }
  not tally.has_wrong_gap and not tally.has_gaps
}

fn tally_piece(edit end: RecoveringDecompressor, piece: [u8], edit tally: GapTally) {
  proved require tally == GapTally { place: end.receiver.count, has_gaps: end.has_gaps }
  claim tally == GapTally { place: end.receiver.count, has_gaps: end.has_gaps }

  end.decompress(piece, next => match next {
    :text(block) => tally.place +%= u64(block.size)
    :gap(gap) => {
      if gap.start != tally.place or gap.size == 0 { tally.has_wrong_gap = true }
      tally.place +%= gap.size
      tally.has_gaps = true
    }
  })
}

// Does what one call of `decompress` would, with a call for each piece.
fn recover_in_pieces(
  edit end: RecoveringDecompressor,
  wire: [u8],
  piece_sizes: [Size],
  edit got: Delivered,
) {
  spec start = old end.receiver
  proved require end.is_in_step
    and end.receiver.is_in_step
    and not end.has_gaps
    and got.is_all_from(end)
  claim got.is_all_from(end)
  claim every blocks: Blocks {
    if start.expects(wire, blocks.items) { succeeds and has_kept_up(end, start, wire, blocks) }
  }

  claim every other: OtherStream {
    if (old end).is_passing(other, wire) { got == old got }
  }

  var at: Size = 0
  for piece in 0..piece_sizes.size + 1 {
    invariant at <= wire.size and (piece <= piece_sizes.size or at == wire.size)
    invariant end.is_in_step and got.is_all_from(end)
    invariant every blocks: Blocks {
      if start.expects(wire, blocks.items) { has_kept_up(end, start, wire[..at], blocks) }
    }

    invariant every other: OtherStream {
      if (old end).is_passing(other, wire) {
        got == old got
          and end.is_passing(other, wire[at..])
          and end.passed() == (old end).passed() + wire[..at]
      }
    }

    // The last piece is whatever is left.
    stop = min(at + (piece_sizes.get(piece) else wire.size), wire.size)
    recover_piece(edit end, wire[at..stop], edit got)
    at = stop
  }
}

spec fn has_kept_up(
  end: RecoveringDecompressor,
  start: Decompressor,
  input: [u8],
  blocks: Blocks,
) -> Bool {
  end.is_in_step
    and not end.has_gaps
    and end.receiver.is_in_step
    and end.receiver.has_kept_up(start, input, blocks.items)
}

// This ties what a caller's function is given to the receiver's own record of it.
fn recover_piece(edit end: RecoveringDecompressor, piece: [u8], edit got: Delivered) {
  proved require got.is_all_from(end)
  claim got.is_all_from(end)

  end.decompress(piece, next => match next {
    :text(block) => got.text.extend(block)
    :gap(_) => got.has_gaps = true
  })
}

spec fn Delivered.is_all_from(self, end: RecoveringDecompressor) -> Bool {
  @text == joined(end.receiver.received) and @has_gaps == end.has_gaps
}
