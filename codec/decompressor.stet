part proofs/receiving

import crc
import ./block_coder { Unpacker }
import ./frame {
  Blocks, Damaged, Header, OutOfStep, StreamModel, are_blocks, first_state, header_in, joined,
  with_restart,
}
import ./search { OtherStream, Search }
import ./settings { BlockSize, Settings }

// A number of bytes that have been taken from the input.
internal type Progress = Size where it > 0

// What some input led to.
internal type Answer = needs_more | block(BlockSize) | refused(Damaged)

// The receiving end of one stream.
pub type Decompressor {
  internal readonly settings: Settings,
  coder: Unpacker,
  checksum: u32?,
  opening_taken: Size = 0,

  // The buffer has two jobs. Its first `filled` bytes are what has arrived of the latest frame,
  // restart point or end mark. Its last `backlog_size` bytes are refused input that a recovering
  // receiver has put back, to take again. An ordinary receiver never has a backlog.
  buffer: List<u8>,
  filled: Size = 0,
  internal readonly backlog_size: Size = 0,

  // How much text has come, in the eight bytes that a restart point has for it.
  internal readonly count: u64 = 0,
  internal readonly is_in_step: Bool = true,

  // For the claims, every block that has been restored, with an empty one for each restart point
  // that came in its turn.
  internal readonly received: ProofOnly<List<List<u8>>> = proof_only([]),
}
  // As a claim, this would leave a guard on each read of the buffer.
  where filled <= buffer.size, buffer.size > 0
  claim @buffer.size == frame.buffer_size(@settings)
  claim @coder.first_model() == first_state(@settings).coder
  claim @backlog_size <= @buffer.size
  claim if @is_in_step { @is_ready() }

// It refuses a stream unless these are the sender's settings too.
pub fn Decompressor.new(settings: Settings) -> Decompressor {
  claim result.coder.heap_size() + result.buffer.size <= settings.memory_needed()
  claim result.is_in_step and result.received == [] and result.taken() == []
  claim result.held() == 0
  claim result.missing_opening() == frame.opening(settings) and result.opening_so_far() == []
  claim every blocks: Blocks { result.follows_model(settings, blocks.items) }

  buffer = List.filled(frame.buffer_size(settings), u8(0))
  checksum = frame.first_checksum(settings)
  Decompressor { settings, coder: Unpacker(settings), buffer, checksum }
}

// Takes the stream's next bytes, which may be cut anywhere, and calls `receive` with each block
// that they complete.
//
// After any failure, including one of `receive`, later calls fail with OutOfStep.
pub fn Decompressor.decompress<E>(edit self, input: [u8], receive: fn([u8]) fails E)
    fails E | Damaged | OutOfStep {
  spec stream = (old self).taken() + input
  claim (fails OutOfStep) == not old @is_in_step
  claim @is_in_step == succeeds and @settings == old @settings
  claim every blocks: Blocks {
    if (old self).expects(input, blocks.items) {
      not (fails Damaged)
        and if succeeds {
          @follows_model(@settings, blocks.items) and @taken() == stream
        }
    }
  }

  // Nothing is delivered, from any input, unless it opens with this end's own settings.
  claim if old @is_in_step and (old self).is_stuck_in_opening(input) {
    @received == old @received
      and if input.is_prefix_of((old self).missing_opening()) {
        succeeds and (old self).missing_opening() == input + @missing_opening()
      } else {
        fails Damaged.different_settings
      }
  }

  if not @is_in_step { fail OutOfStep {} }

  // As a Size, this would leave a guard that an importer's release can't prove.
  var at: Int = 0
  while at < input.size {
    // It's in step between steps, and keeps up with an undamaged stream.
    invariant 0 <= at <= input.size and @is_in_step and @settings == old @settings
    invariant every blocks: Blocks {
      if (old self).expects(input, blocks.items) {
        @follows_model(@settings, blocks.items) and @taken() + input[at..] == stream
      }
    }

    // Input that's stuck in the opening is taken in one step.
    invariant if (old self).is_stuck_in_opening(input) {
      @received == old @received
        and (at == 0 or at == input.size)
        and (old self).missing_opening() == input[..at] + @missing_opening()
    }

    (taken, block_size) = @step(input[at..])
    at += taken
    if block_size is some(size) {
      @is_in_step = false
      receive(@latest(size))
      @is_in_step = true
    }
  }
}

// Call this when the input ends. It fails unless all of the stream has arrived.
pub fn Decompressor.finish(self) fails Damaged | OutOfStep {
  claim succeeds == (@is_in_step and @has_ended())
  claim if @is_in_step and fails { fails Damaged.truncated }

  if not @is_in_step { fail OutOfStep {} }
  has_whole_mark = @filled == frame.end_mark_size(@checksum) and @buffer[0] == frame.end_byte
  if not has_whole_mark { fail Damaged.truncated }
}

// Takes some of the input, from just one part of the stream. Returns how many bytes it took, and
// the size of the block if they complete one.
internal fn Decompressor.step(edit self, input: [u8]) -> (Progress, BlockSize?) fails Damaged {
  proved require @is_in_step and input.size > 0
  claim @is_in_step == succeeds and @settings == old @settings
  claim if succeeds { result.0 <= input.size } else { 0 <= @filled - old @filled <= input.size }
  claim if succeeds { @filled <= old @filled + result.0 }

  claim if succeeds and result.1 is some(size) {
    @has_latest(size)
      and joined(@received) == joined(old @received) + @latest(size)
      and @count == old @count +% u64(size)
  } else {
    joined(@received) == joined(old @received) and @count == old @count
  }

  claim every blocks: Blocks {
    if (old self).expects(input, blocks.items) {
      succeeds and @has_kept_up(old self, input[..result.0], blocks.items)
    }
  }

  claim if (old self).is_stuck_in_opening(input) {
    @received == old @received
      and if input.is_prefix_of((old self).missing_opening()) {
        succeeds
          and result == (input.size, none)
          and (old self).missing_opening() == input + @missing_opening()
      } else {
        fails Damaged.different_settings
      }
  }

  claim every other: OtherStream {
    if (old self).is_opening(other)
        and ((old self).opening_so_far() + input).is_prefix_of(other.bytes) {
      @is_opening(other)
        and if succeeds {
          result == (input.size, none) and @opening_so_far() == (old self).opening_so_far() + input
        } else {
          (fails Damaged.different_settings)
            and @filled == old @filled
            and @opening_so_far() == (old self).opening_so_far()
        }
    }
  } by {
    is_stuck_in_other(old self, other, input)
  }

  @is_in_step = false
  (taken, block_size) = if @opening_taken < frame.opening_size {
    (@take_opening(input), none)
  } else if @is_in_end_mark(input[0]) {
    (@take_end_mark(input), none)
  } else if @is_in_restart_point(input[0]) {
    (@take_restart_point(input), none)
  } else {
    @take_frame(input)
  }

  @is_in_step = true
  (taken, block_size)
}

// The block that the latest step completed, given its size.
internal fn Decompressor.latest(self, size: BlockSize) -> [u8] {
  proved require @has_latest(size)
  claim result.size == size

  @coder.latest(size)
}

// Takes a step for a recovering receiver, which has to know how many bytes were taken, even if
// refused. A frame or a restart point is refused once it has been taken, and anything else before.
internal inline fn Decompressor.offer(edit self, input: [u8]) -> (Size, Answer) {
  proved require @is_in_step and input.size > 0

  filled = @filled
  (taken, block_size) = @step(input) catch problem { return (@filled - filled, :refused(problem)) }
  size = block_size else return (taken, :needs_more)
  (taken, :block(size))
}

// How many bytes of input are in the buffer, at both of its ends.
internal fn Decompressor.held(self) -> Int { @filled + @backlog_size }

// What it has taken of the frame, restart point or end mark that it's in, or has just refused.
internal fn Decompressor.part_so_far(self) -> [u8] { @buffer[..@filled] }

// After a step has failed, this starts a search just before `part_so_far`.
internal fn Decompressor.search_from_here(self) -> Search {
  claim every other: OtherStream {
    if @is_opening(other) {
      result.is_passing(other) and result.taken == @opening_so_far()
    }
  }

  if @opening_taken < frame.opening_size {
    return Search.in_opening(@settings.to_bytes()[..@opening_taken])
  }

  Search()
}

// Moves the part that was refused to the start of the backlog. It can safely be taken again from
// there, since parts fill the buffer from the front, and only as fast as their bytes are taken.
internal fn Decompressor.put_back(edit self) {
  proved require not @is_in_step and @held() <= frame.buffer_size(@settings)
  claim @filled == 0 and @backlog_size == (old self).held()
  claim @backlog() == (old self).part_so_far() + (old self).backlog()

  @buffer.copy_items(0, @buffer.size - @held(), @filled)
  @backlog_size += @filled
  @filled = 0
}

internal fn Decompressor.backlog(self) -> [u8] {
  claim result.size == @backlog_size

  @buffer[@buffer.size - @backlog_size..]
}

// Drops the backlog's first bytes, once they've been taken again.
internal fn Decompressor.drop_from_backlog(edit self, size: Size) {
  proved require size <= @backlog_size
  claim @backlog_size == old @backlog_size - size

  @backlog_size -= size
}

// Goes on from just after the restart point that has this count, whatever came before.
internal fn Decompressor.resume(edit self, count: u64) {
  proved require not @is_in_step and @settings.has_checksums
  claim @is_in_step and @count == count and @part_so_far() == []

  // It's now in the state that any sender is in after that restart point.
  claim every sender: StreamModel {
    if sender.settings == @settings and sender.count == count { @model() == sender.after([]) }
  }

  @count = count
  @opening_taken = frame.opening_size
  @restart()
  @is_in_step = true
}

// Takes as much of the opening as is missing from the start of the input, and returns its size.
fn Decompressor.take_opening(edit self, input: [u8]) -> Progress fails Damaged {
  proved require not @is_in_step and @is_ready() and not @is_open() and input.size > 0
  claim if succeeds {
    result <= input.size and @is_ready() and (@is_open() or result == input.size)
  }

  claim if (old self).is_stuck_in_opening(input) {
    if input.is_prefix_of((old self).missing_opening()) {
      succeeds
        and result == input.size
        and (old self).missing_opening() == input + @missing_opening()
    } else {
      fails Damaged.different_settings
    }
  }

  claim every blocks: Blocks {
    if (old self).expects(input, blocks.items) {
      succeeds and @has_kept_up(old self, input[..result], blocks.items)
    }
  }

  claim @opening_taken == old @opening_taken + if succeeds { result } else { 0 }

  arrived = input.first_items(frame.opening_size - @opening_taken)
  if not @settings.to_bytes()[@opening_taken..].starts_with(arrived) { fail :different_settings }
  @opening_taken += arrived.size
  arrived.size
}

// The first byte of the part that the stream's next byte belongs to.
fn Decompressor.first_of_part(self, next: u8) -> u8 {
  if @filled == 0 { next } else { @buffer[0] }
}

// Whether the stream's next byte comes after the last of its frames.
fn Decompressor.is_in_end_mark(self, byte: u8) -> Bool { @first_of_part(byte) == frame.end_byte }

// Takes all of the input, which has to go on with the end mark that the sender would have written,
// and returns its size.
fn Decompressor.take_end_mark(edit self, input: [u8]) -> Progress fails Damaged {
  proved require not @is_in_step and @is_ready() and @is_open()
  proved require input.size > 0 and @is_in_end_mark(input[0])
  claim succeeds == input.is_prefix_of(frame.end_mark(@checksum)[old @filled..])
  claim if succeeds { @is_ready() and result == input.size }
  claim @filled == old @filled + if succeeds { result } else { 0 }

  claim every blocks: Blocks {
    if (old self).expects(input, blocks.items) {
      succeeds and @has_kept_up(old self, input, blocks.items)
    }
  } by {
    next_part_is_arriving(old self, blocks.items, input)
  }

  var mark = [u8(0); 1 + frame.checksum_size]
  frame.write_end_mark(@checksum, edit mark)
  missing = mark[@filled..frame.end_mark_size(@checksum)]
  if not missing.starts_with(input.first_items(missing.size)) { fail :wrong_checksum }
  if input.size > missing.size { fail :after_end }
  @keep(input)
}

// Whether the stream's next byte belongs to a restart point.
fn Decompressor.is_in_restart_point(self, byte: u8) -> Bool {
  @first_of_part(byte) == frame.restart_byte and @settings.has_checksums
}

// Takes as much of a restart point as there is, and returns its size. It has to be the one that the
// sender would have written here.
fn Decompressor.take_restart_point(edit self, input: [u8]) -> Progress fails Damaged {
  proved require not @is_in_step and @is_ready() and @is_open() and input.size > 0
  proved require not @is_in_end_mark(input[0]) and @is_in_restart_point(input[0])
  claim if succeeds {
    result <= input.size and @is_ready()
  } else {
    0 <= @filled - old @filled <= input.size
  }

  claim if succeeds { @filled <= old @filled + result }
  claim joined(@received) == joined(old @received)
  claim every blocks: Blocks {
    if (old self).expects(input, blocks.items) {
      succeeds and @has_kept_up(old self, input[..result], blocks.items)
    }
  } by {
    next_part_is_arriving(old self, blocks.items, input)
  }

  taken = @keep(input.first_items(frame.restart_point_size - @filled))
  if @filled < frame.restart_point_size { return taken }
  if @buffer[..@filled] != frame.restart_point(@settings, @count)[..] { fail :wrong_checksum }

  @restart()
  @received = proof_only(with_restart(@received))
  taken
}

fn Decompressor.restart(edit self) {
  proved require not @is_in_step and @settings.has_checksums and @is_open()
  claim @filled == 0
  claim @is_ready() and @model() == (old self).model().after([])

  @coder.forget()
  @checksum = frame.restart_checksum(@settings, @count)
  @filled = 0
}

// Takes some of a frame, and records its block for the claims.
fn Decompressor.take_frame(edit self, input: [u8]) -> (Progress, BlockSize?) fails Damaged {
  proved require not @is_in_step and @is_ready() and @is_open() and input.size > 0
  proved require not @is_in_end_mark(input[0]) and not @is_in_restart_point(input[0])
  claim if succeeds {
    result.0 <= input.size and @is_ready()
  } else {
    0 <= @filled - old @filled <= input.size
  }

  claim if succeeds { @filled <= old @filled + result.0 }
  claim @count
    == if succeeds and result.1 is some(size) { old @count +% u64(size) } else { old @count }
  claim if succeeds and result.1 is some(size) {
    @has_latest(size) and @received == old @received + [@latest(size)]
  } else {
    @received == old @received
  }

  claim every blocks: Blocks {
    if (old self).expects(input, blocks.items) {
      succeeds and @has_kept_up(old self, input[..result.0], blocks.items)
    }
  }

  prove every blocks: Blocks {
    if @expects(input, blocks.items) {
      @received.size < blocks.items.size and @awaits(blocks.items[@received.size], input)
    }
  } by {
    next_part_is_arriving(self, blocks.items, input)
  }

  (taken, block_size) = @advance(input)
  if block_size is some(size) { @received = proof_only(@received + [@latest(size)]) }
  (taken, block_size)
}

// Takes one byte of a header, or as much of the rest of a frame as there is. Returns how many bytes
// it took, and the size of the block if they complete one.
fn Decompressor.advance(edit self, input: [u8]) -> (Progress, BlockSize?) fails Damaged {
  spec before = (old self).model()
  proved require not @is_in_step and @is_ready() and input.size > 0
  proved require not @is_in_end_mark(input[0]) and not @is_in_restart_point(input[0])
  claim if succeeds {
    result.0 <= input.size and @is_ready()
  } else {
    0 <= @filled - old @filled <= input.size
  }

  claim if succeeds { @filled <= old @filled + result.0 }
  claim @count
    == if succeeds and result.1 is some(size) { old @count +% u64(size) } else { old @count }
  claim if succeeds and result.1 is some(size) { @has_latest(size) }
  claim every block: List<u8> {
    if (old self).awaits(block, input) {
      succeeds
        and if result.1 is some(size) {
          (old self).pending() + input[..result.0] == before.frame_for(block)
            and @filled == 0
            and size == block.size
            and @model() == before.after(block)
            and @model().coder.ends_with(block)
        } else {
          @pending() == (old self).pending() + input[..result.0]
            and @filled < before.frame_for(block).size
            and @model() == before
        }
    }
  } by {
    frame.frame_is_read(before, block, (old self).pending())
  }

  claim never allocates

  (header, body_start) = frame.read_header(@buffer[..@filled], @settings.block_size())
    else return (@keep(input[..1]), none)
  body_end = body_start + header.body_size
  frame_size = body_end + if @checksum is none { 0 } else { frame.checksum_size }
  taken = @keep(input.first_items(frame_size - @filled))
  if @filled < frame_size { return (taken, none) }

  prove every block: List<u8> {
    if (old self).awaits(block, input) {
      @pending() == before.frame_for(block)
        and header.is_packed == before.is_packed(block)
        and @buffer[body_start..body_end] == before.body_for(block)
        and @buffer[body_end..frame_size] == frame.checksum_bytes(before.after(block).checksum)
    }
  }

  if edit @checksum is some(checksum) {
    checksum = crc.crc32c(checksum, @buffer[..body_end])
    if checksum != @buffer.load_le32(body_end) { fail :wrong_checksum }
  }

  size = @restore(header, body_start)
  @filled = 0
  @count +%= u64(size)
  (taken, size)
}

fn Decompressor.keep(edit self, bytes: [u8]) -> Progress {
  // A whole frame never stays in the buffer, so there's always more to take.
  require bytes.size > 0
  proved require not @is_in_step and @filled + bytes.size <= @buffer.size
  claim result == bytes.size and @filled == old @filled + result
  claim @pending() == (old self).pending() + bytes

  @buffer[@filled..@filled + bytes.size].copy_from(bytes)
  @filled += bytes.size
  bytes.size
}

// Restores the frame that's in the buffer.
fn Decompressor.restore(edit self, header: Header, body_start: Size) -> BlockSize fails Damaged {
  spec before = (old self).model()
  proved require not @is_in_step and @coder.is_sound() and body_start <= frame.max_header_size
  proved require 0 < header.body_size <= @settings.block_size() == @coder.model().block_size()
  claim if succeeds {
    @coder.is_sound()
      and @coder.model().block_size() == @settings.block_size()
      and result <= @coder.model().guesses.history.size
  }

  claim every block: List<u8> {
    if block.size <= @settings.block_size()
        and header.is_packed == before.is_packed(block)
        and @buffer[body_start..body_start + header.body_size] == before.body_for(block) {
      succeeds
        and result == block.size
        and @coder.model() == before.coder.after(block)
        and @coder.model().ends_with(block)
    }
  }

  body = @buffer[body_start..]
  if header.is_packed {
    return @coder.unpack(body, header.body_size) else fail :bad_block
  }

  proof block_coder.block_is_kept(before.coder, body[..header.body_size])
  @coder.learn(body[..header.body_size])
  header.body_size
}
