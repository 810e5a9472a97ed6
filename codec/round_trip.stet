// The laws that involve both ends. Nothing calls these functions, which are only here for their
// claims. They call the real `compress` and `decompress`.
import ./compressor { Compressor }
import ./decompressor { Decompressor }
import ./frame { Blocks, first_state, joined }
import ./settings { Settings }

// With any settings, any messages come back exactly, wherever the stream is cut into pieces. After
// them both ends have the same history, guess tables, prefix code and checksum. The last message
// may be any one block, so that's true after every block, whether it's packed or plain.
pub fn round_trip(settings: Settings, messages: [[u8]], piece_sizes: [Size]) -> ProofOnly<Bool> {
  claim succeeds and result

  var sender = Compressor(settings), wire = List<u8>()
  for sent, message in messages {
    invariant sender.is_in_step and sender.follows_model(settings) and wire == sender.sent
    invariant joined(sender.blocks) == joined(messages[..sent])

    sender.compress(message, frame => wire.extend(frame))
  }

  sender.finish(mark => wire.extend(mark))

  spec blocks = Blocks { items: sender.blocks }
  var receiver = Decompressor(settings), restored = List<u8>(), at: Size = 0
  for piece in 0..piece_sizes.size + 1 {
    invariant at <= wire.size and (piece <= piece_sizes.size or at == wire.size)
    invariant receiver.is_in_step and receiver.follows_model(settings, blocks.items)
    invariant receiver.taken() == wire[..at] and restored == joined(receiver.received)

    // The last piece is whatever is left.
    end = min(at + (piece_sizes.get(piece) else wire.size), wire.size)
    prove receiver.expects(wire[at..end], blocks.items)
    receiver.decompress(wire[at..end], block => restored.extend(block))
    at = end
  }

  proof decompressor.all_is_restored(receiver, settings, blocks.items)
  receiver.finish()
  proof_only(restored == joined(messages) and receiver.model() == sender.model())
}
