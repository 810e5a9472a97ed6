part proofs/sending

import crc
import ./block_coder { Packer }
import ./frame {
  Header, NeedsChecksums, OutOfStep, StreamModel, are_blocks, first_state, joined, max_header_size,
  with_restart,
}
import ./settings { Settings }

// A number of bytes of text.
pub type RestartInterval = Int where it >= 1

// When a sender has to send a restart point, because `send` has failed since its latest one.
type OwedRestart =
  | not_owed
  | before_next_block

  // Some text was given up before it was put in a frame, so the end mark wouldn't show its loss.
  | before_next_block_or_end

// The sending end of one stream.
pub type Compressor {
  settings: Settings,
  coder: Packer,
  buffer: List<u8>,
  checksum: u32?,
  has_opened: Bool = false,

  // How much text has gone, in the eight bytes that a restart point has for it.
  count: u64 = 0,
  count_at_restart: u64 = 0,
  interval: RestartInterval? = none,
  owed_restart: OwedRestart = :not_owed,

  // This is false while a call is under way. It stays so after `finish`, even if that succeeds, and
  // after `send` has failed in a stream without checksums. Calls then fail with OutOfStep.
  internal readonly is_usable: Bool = true,

  // For the claims, every block that has been compressed, with an empty one for each restart.
  internal readonly blocks: ProofOnly<List<List<u8>>> = proof_only([]),

  // For the claims, every byte of the stream. A refused frame is part of the stream, like a lost
  // one, but a refused opening or restart point isn't.
  internal readonly sent: ProofOnly<List<u8>> = proof_only([]),
}
  claim @buffer.size == frame.buffer_size(@settings)
    and @coder.model().block_size() == @settings.block_size()
  claim @coder.first_model() == first_state(@settings).coder
  claim (@checksum is not none) == @settings.has_checksums
  claim @interval is none or @settings.has_checksums
  claim @owed_restart is :not_owed or @settings.has_checksums

pub fn Compressor.new(settings: Settings) -> Compressor {
  claim result.coder.heap_size() + result.buffer.size <= settings.memory_needed()
  claim result.is_usable and result.follows_model(settings) and result.blocks == []

  buffer = List.filled(frame.buffer_size(settings), u8(0))
  checksum = frame.first_checksum(settings)
  Compressor { settings, coder: Packer(settings), buffer, checksum }
}

// A sender that also restarts by itself, just before a block, if at least `interval` bytes of text
// have gone since its latest restart point or its start.
pub fn Compressor.restarting(settings: Settings, interval: RestartInterval) -> Compressor
    fails NeedsChecksums {
  claim succeeds == settings.has_checksums
  claim if succeeds {
    result.is_usable and result.follows_model(settings) and result.blocks == []
  }

  if not settings.has_checksums { fail NeedsChecksums {} }

  Compressor { ..Compressor(settings), interval }
}

// Compresses the stream's next bytes, of any size, and calls `send` with each frame. Nothing is
// held back, so the receiver can restore all of `plain` from what has been sent. Just before the
// stream's first frame, `send` is given its opening.
//
// If `send` fails, the rest of `plain` is given up. With checksums the stream goes on, from a
// restart point just before its next block. Without them, later calls fail with OutOfStep.
pub fn Compressor.compress<E>(edit self, plain: [u8], send: fn([u8]) fails E) fails E | OutOfStep {
  spec was_sound = (old self).follows_model(old @settings)
  claim (fails OutOfStep) == not old @is_usable
  claim @is_usable == (old @is_usable and (succeeds or @settings.has_checksums))
  claim @settings == old @settings
  claim if succeeds { joined(@blocks) == joined(old @blocks) + plain }
  claim if succeeds and was_sound { @follows_model(@settings) }

  // Whatever was refused before, the frames are the model's, after any restart point that's owed.
  claim if succeeds and plain.size > 0 { @goes_on_from((old self).here()) }

  // Text that's given up keeps its place.
  claim if @is_usable { @count == old @count +% u64(plain.size) }
  claim if @is_usable and fails { @owes_restart() }

  if not @is_usable { fail OutOfStep {} }
  if plain.is_empty() { return }

  @is_usable = false
  count_at_end = @count +% u64(plain.size)
  {
    @open(send)
    for block in plain.chunks(@settings.block_size()) {
      // The state and the frames keep to the model, and the blocks make up the message.
      invariant @goes_on_from((old self).here()) and if was_sound { @follows_model(@settings) }
      invariant joined(@blocks) + _rest.remaining().flat_map(rest => rest)
        == joined(old @blocks) + plain
      invariant @count +% u64.wrap(_rest.remaining().flat_map(rest => rest).size) == count_at_end

      // No frame goes ahead of the opening.
      invariant @has_opened

      @send_block(block, send)
    }
  } catch failure {
    if @settings.has_checksums { @carry_on_from(count_at_end) }
    fail failure
  }

  @is_usable = true
}

// Calls `send` with a restart point, from which a receiver can go on whatever it has missed. The
// text after it compresses like the start of a new stream.
//
// Without checksums this is refused, and the stream can carry on. It can also carry on if `send`
// fails, and a restart point then goes just before its next block.
pub fn Compressor.restart<E>(edit self, send: fn([u8]) fails E)
    fails E | OutOfStep | NeedsChecksums {
  claim (fails OutOfStep) == not old @is_usable
  claim (fails NeedsChecksums) == (old @is_usable and not @settings.has_checksums)
  claim if (fails OutOfStep) or (fails NeedsChecksums) { identical(self, old self) }
  claim @is_usable == old @is_usable and @count == old @count and @settings == old @settings
  claim if @is_usable and @settings.has_checksums { @owes_restart() == fails }
  claim @blocks == if succeeds { with_restart(old @blocks) } else { old @blocks }
  claim if (old self).follows_model(old @settings) { @follows_model(old @settings) }

  if not @is_usable { fail OutOfStep {} }
  if not @settings.has_checksums { fail NeedsChecksums {} }

  @is_usable = false
  {
    @open(send)
    @send_restart_point(send)
  } catch failure {
    @carry_on_from(@count)
    fail failure
  }

  @is_usable = true
}

// Ends the stream, by calling `send` with its end mark. Without that, the receiver takes the stream
// to have been cut short. If text has been given up that was never put in a frame, a restart point
// goes first, unless one has got out since.
//
// Later calls fail with OutOfStep, even if `send` fails.
pub fn Compressor.finish<E>(edit self, send: fn([u8]) fails E) fails E | OutOfStep {
  spec is_point_owed = old @owed_restart == :before_next_block_or_end
  claim (fails OutOfStep) == not old @is_usable
  claim not @is_usable
  claim if not is_point_owed { @model() == (old self).model() }
  claim if succeeds {
    point = if is_point_owed { frame.restart_bytes(@settings, @count) } else { [] }
    @sent == (old self).here().sent + point + frame.end_mark(@checksum)
  }

  claim if succeeds and (old self).follows_model(@settings) {
    @sent == frame.stream_for(@settings, @blocks)
  }

  if not @is_usable { fail OutOfStep {} }

  @is_usable = false
  @open(send)

  // No checksum covers the unframed text, so without a count the rest could be called whole.
  if @owed_restart is :before_next_block_or_end { @send_restart_point(send) }
  size = @write_end_mark()
  send(@written(0, size))
  @sent = proof_only(@sent + @buffer[..size])
}

// Sends the stream's opening, unless that has got out.
fn Compressor.open<E>(edit self, send: fn([u8]) fails E) fails E {
  claim if succeeds {
    @has_opened and @sent == (old self).here().sent and @goes_on_from((old self).here())
  }

  claim if (old self).follows_model(@settings) { @follows_model(@settings) }

  if @has_opened { return }

  send(@settings.to_bytes())
  @has_opened = true
  @sent = proof_only(@sent + frame.opening(@settings))
}

// Sends a block's frame, after a restart point if one is due.
fn Compressor.send_block<E>(edit self, block: [u8], send: fn([u8]) fails E) fails E {
  proved require @has_opened and 0 < block.size <= @settings.block_size()
  claim if succeeds {
    joined(@blocks) == joined(old @blocks) + block and @count == old @count +% u64(block.size)
  }

  claim if (old self).follows_model(@settings) { @follows_model(@settings) }
  claim every earlier: Start {
    if (old self).goes_on_from(earlier) { @goes_on_from(earlier) }
  }

  if @is_restart_due() { @send_restart_point(send) }
  (start, end) = @write_frame(block)
  send(@written(start, end))
}

// After `send` has failed, this gives up the text as far as `count`. That text keeps its place, so
// the next restart point shows how much is missing.
fn Compressor.carry_on_from(edit self, count: u64) {
  proved require @settings.has_checksums

  if count != @count {
    @owed_restart = :before_next_block_or_end
  } else if @owed_restart is :not_owed {
    @owed_restart = :before_next_block
  }

  @count = count
  @is_usable = true
}

fn Compressor.owes_restart(self) -> Bool { @owed_restart is not :not_owed }

fn Compressor.is_restart_due(self) -> Bool {
  @owes_restart() or (@interval is some(interval) and @count -% @count_at_restart >= u64(interval))
}

// Nothing is forgotten unless the restart point gets out.
fn Compressor.send_restart_point<E>(edit self, send: fn([u8]) fails E) fails E {
  proved require @settings.has_checksums and @has_opened

  send(frame.restart_point(@settings, @count))
  @start_afresh()
}

// Forgets the stream so far, once a restart point has said so.
fn Compressor.start_afresh(edit self) {
  proved require @settings.has_checksums and @has_opened
  claim @blocks == with_restart(old @blocks)
    and joined(@blocks) == joined(old @blocks)
    and @sent == old @sent + frame.restart_bytes(@settings, @count)
  claim if (old self).follows_model(@settings) { @follows_model(@settings) }
  claim every start: Start {
    if (old self).goes_on_from(start) { @goes_on_from(start) }
  }

  @coder.forget()
  @checksum = frame.restart_checksum(@settings, @count)
  @count_at_restart = @count
  @owed_restart = :not_owed
  @blocks = proof_only(with_restart(@blocks))
  @sent = proof_only(@sent + frame.restart_bytes(@settings, @count))
}

// Writes the end mark at the start of the buffer, and returns its size.
fn Compressor.write_end_mark(edit self) -> Size {
  claim result <= @buffer.size and @buffer[..result] == frame.end_mark(@checksum)

  frame.write_end_mark(@checksum, edit @buffer)
  frame.end_mark_size(@checksum)
}

// Writes a block's frame in the buffer, and returns where it starts and ends.
internal fn Compressor.write_frame(edit self, block: [u8]) -> (Int, Int) {
  spec before = (old self).model()
  proved require 0 < block.size <= @settings.block_size()
  claim 0 <= result.0 <= result.1 <= @buffer.size
  claim @buffer[result.0..result.1] == before.frame_for(block) and @model() == before.after(block)
  claim result.1 - result.0 <= block.size + if old @checksum is none { 3 } else { 7 }
  claim joined(@blocks) == joined(old @blocks) + block
    and @sent == old @sent + @buffer[result.0..result.1]
  claim if @has_opened and (old self).follows_model(@settings) { @follows_model(@settings) }
  claim every start: Start {
    if not @owes_restart() and (old self).goes_on_from(start) { @goes_on_from(start) }
  }

  claim never allocates

  packed_size = @coder.pack(block, edit @buffer[max_header_size..])
  header = Header { body_size: packed_size else block.size, is_packed: packed_size is not none }
  start = header.write(edit @buffer)
  var end = max_header_size + header.body_size
  if not header.is_packed { @buffer[max_header_size..end].copy_from(block) }
  if edit @checksum is some(checksum) {
    checksum = crc.crc32c(checksum, @buffer[start..end])
    @buffer.store_le32(end, checksum)
    end += frame.checksum_size
  }

  @count +%= u64(block.size)
  @blocks = proof_only(@blocks + [block])
  @sent = proof_only(@sent + @buffer[start..end])
  (start, end)
}

// This is outside the generic methods, so that its range is proved once for every importer.
fn Compressor.written(self, start: Int, end: Int) -> [u8] {
  proved require 0 <= start <= end <= @buffer.size

  @buffer[start..end]
}
