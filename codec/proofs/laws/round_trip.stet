// The laws that involve both ends. Nothing calls these functions, which are only here for their
// claims. They call the real `compress`, `decompress` and `finish`.
import ../../compressor { Compressor, RestartInterval }
import ../../decompressor { Decompressor }
import ../../frame { Blocks, Damaged, NeedsChecksums, are_blocks, first_state, joined, stream_for }
import ../../settings { Settings }

// What a sender is given. An empty message lets it restart twice running, or just before its end.
// Without checksums, the interval is left out and each restart is refused.
pub data Plan { messages: [[u8]], restarts_before: [Bool], interval: RestartInterval? }

// With any settings, any messages come back exactly, wherever the stream is cut into pieces, and
// the receiver then finds it whole.
pub fn round_trip(settings: Settings, plan: Plan, piece_sizes: [Size]) -> ProofOnly<Bool> {
  claim succeeds and result

  (sender, wire) = send_all(settings, plan)
  spec blocks = Blocks { items: sender.blocks }
  var receiver = Decompressor(settings), restored = List<u8>()
  prove receiver.expects(wire, blocks.items)
  restore_in_pieces(edit receiver, wire, piece_sizes, edit restored)
  proof decompressor.all_is_restored(receiver, settings, blocks.items)
  receiver.finish()
  proof_only(restored == joined(plan.messages) and receiver.model() == sender.model())
}

// The messages come back without waiting for the end mark. After them both ends have the same
// history, guess tables, prefix code and checksum. The last message may be any one block, so that's
// true after every block, whether it's packed or plain.
pub fn running_stream(settings: Settings, plan: Plan, piece_sizes: [Size]) -> ProofOnly<Bool> {
  claim succeeds and result

  (sender, wire) = send_messages(settings, plan)
  spec blocks = Blocks { items: sender.blocks }
  var receiver = Decompressor(settings), restored = List<u8>()
  prove receiver.expects(wire, blocks.items)
  restore_in_pieces(edit receiver, wire, piece_sizes, edit restored)
  proof decompressor.frames_are_restored(receiver, settings, blocks.items)
  proof_only(restored == joined(plan.messages) and receiver.model() == sender.model())
}

// Wherever a stream is cut short, the receiver delivers only a start of the text, and then says
// that the stream was cut.
pub fn cut_stream(
  settings: Settings,
  plan: Plan,
  cut: Size,
  piece_sizes: [Size],
) -> ProofOnly<Bool> {
  claim succeeds and result

  (sender, wire) = send_all(settings, plan)
  arrived = wire.first_items(min(cut, wire.size - 1))
  spec blocks = Blocks { items: sender.blocks }
  var receiver = Decompressor(settings), restored = List<u8>()
  prove receiver.expects(arrived, blocks.items)
  restore_in_pieces(edit receiver, arrived, piece_sizes, edit restored)
  proof decompressor.start_is_restored(receiver, settings, blocks.items)
  receiver.finish() catch Damaged(problem) {
    return proof_only(problem == :truncated and restored.is_prefix_of(joined(plan.messages)))
  }

  proof_only(false)
}

// A receiver whose settings aren't the sender's delivers nothing, however much of the stream it's
// given. Once that's nine bytes, it has failed and said why.
pub fn mismatched_ends(
  senders: Settings,
  receivers: Settings,
  plan: Plan,
  cut: Size,
  piece_sizes: [Size],
) -> Bool {
  claim if senders != receivers { succeeds and result }

  (_, wire) = send_all(senders, plan)
  arrived = wire.first_items(cut)
  var receiver = Decompressor(receivers), restored = List<u8>()
  proof frame.openings_differ(senders, receivers)
  prove if senders != receivers { receiver.is_stuck_in_opening(arrived) }
  restore_in_pieces(edit receiver, arrived, piece_sizes, edit restored) catch Damaged(problem) {
    return problem == :different_settings and restored.is_empty()
  }

  cut < 9 and restored.is_empty()
}

// Returns a sender that has sent these messages and finished, and its stream.
internal fn send_all(settings: Settings, plan: Plan) -> (Compressor, List<u8>) {
  claim succeeds
    and are_blocks(result.0.blocks, settings)
    and frame.stays_sound(settings, result.0.blocks)
    and joined(result.0.blocks) == joined(plan.messages)
    and result.0.model() == first_state(settings).after_all(result.0.blocks)
    and result.1 == stream_for(settings, result.0.blocks)

  var (sender, wire) = send_messages(settings, plan)
  send_end_mark(edit sender, edit wire)
  (sender, wire)
}

// The same for a sender that hasn't finished.
internal fn send_messages(settings: Settings, plan: Plan) -> (Compressor, List<u8>) {
  claim succeeds
    and result.0.is_usable
    and result.0.follows_model(settings)
    and joined(result.0.blocks) == joined(plan.messages)
    and result.1 == result.0.sent

  var sender = Compressor(settings), wire = List<u8>()
  if plan.interval is some(interval) and settings.has_checksums {
    sender = Compressor.restarting(settings, interval)
  }

  for sent, message in plan.messages {
    // The wire is the model's for the sender's blocks, and they make up the messages so far.
    invariant sender.is_usable and sender.follows_model(settings) and wire == sender.sent
    invariant joined(sender.blocks) == joined(plan.messages[..sent])

    if plan.restarts_before.get(sent) == true {
      send_restart(edit sender, edit wire) catch NeedsChecksums(_) {}
    }

    send_message(edit sender, message, edit wire)
  }

  (sender, wire)
}

// Does what one call of `decompress` would, with a call for each piece.
fn restore_in_pieces(
  edit receiver: Decompressor,
  wire: [u8],
  piece_sizes: [Size],
  edit restored: List<u8>,
) {
  spec start = old receiver
  proved require receiver.is_in_step and restored == joined(receiver.received)
  claim restored == joined(receiver.received)
  claim every blocks: Blocks {
    if start.expects(wire, blocks.items) {
      succeeds and receiver.is_in_step and receiver.has_kept_up(start, wire, blocks.items)
    }
  }

  claim if start.is_stuck_in_opening(wire) { restored == old restored }
  claim if start.is_stuck_in_opening(wire) {
    if wire.is_prefix_of(start.missing_opening()) {
      succeeds
    } else {
      fails Damaged.different_settings
    }
  }

  var at: Size = 0
  for piece in 0..piece_sizes.size + 1 {
    invariant at <= wire.size and (piece <= piece_sizes.size or at == wire.size)
    invariant receiver.is_in_step and restored == joined(receiver.received)
    invariant every blocks: Blocks {
      if start.expects(wire, blocks.items) { receiver.has_kept_up(start, wire[..at], blocks.items) }
    }

    invariant if start.is_stuck_in_opening(wire) {
      restored == old restored
        and start.missing_opening() == wire[..at] + receiver.missing_opening()
    }

    // The last piece is whatever is left.
    end = min(at + (piece_sizes.get(piece) else wire.size), wire.size)
    restore_piece(edit receiver, wire[at..end], edit restored)
    at = end
  }
}

// These four tie the bytes that a caller's function is given to each end's own record of them.
internal fn send_message(edit sender: Compressor, message: [u8], edit wire: List<u8>) {
  proved require wire == sender.sent
  claim wire == sender.sent

  sender.compress(message, bytes => wire.extend(bytes))
}

fn send_restart(edit sender: Compressor, edit wire: List<u8>) {
  proved require wire == sender.sent
  claim wire == sender.sent

  sender.restart(bytes => wire.extend(bytes))
}

fn send_end_mark(edit sender: Compressor, edit wire: List<u8>) {
  proved require wire == sender.sent
  claim wire == sender.sent

  sender.finish(bytes => wire.extend(bytes))
}

fn restore_piece(edit receiver: Decompressor, piece: [u8], edit restored: List<u8>) {
  proved require restored == joined(receiver.received)
  claim restored == joined(receiver.received)

  receiver.decompress(piece, block => restored.extend(block))
}
