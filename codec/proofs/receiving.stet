// How a receiver that's given an undamaged stream, in pieces of any size, keeps up with the model.
part of decompressor

internal spec fn Decompressor.model(self) -> StreamModel {
  StreamModel { settings: @settings, coder: @coder.model(), checksum: @checksum, count: @count }
}

spec fn Decompressor.pending(self) -> [u8] { @buffer[..@filled] }

// Whether it can take any more input, damaged or not.
spec fn Decompressor.is_ready(self) -> Bool {
  @coder.is_sound()
    and @coder.model().block_size() == @settings.block_size()
    and is_unfinished(@pending(), frame.checksum_bytes(@checksum).size)
    and (@checksum is not none) == @settings.has_checksums
    and (@filled < frame.restart_point_size or not @is_in_restart_point(0))
    and @opening_taken <= frame.opening_size
    and (@pending().is_prefix_of(frame.end_mark(@checksum)) or not @is_in_end_mark(0))
}

internal spec fn Decompressor.has_latest(self, size: Int) -> Bool {
  size <= @coder.model().guesses.history.size
}

// Whether some bytes stop short of a whole frame, or have a header that will be refused.
spec fn is_unfinished(bytes: [u8], checksum_size: Int) -> Bool {
  (number, size) = header_in(bytes) else return true
  number < 2 or bytes.size < size + number / 2 + checksum_size
}

// Whether the start of a frame is in the buffer, and the input goes on with it.
spec fn is_arriving(whole: [u8], pending: [u8], input: [u8]) -> Bool {
  pending.size < whole.size
    and pending.is_prefix_of(whole)
    and (input.is_prefix_of(whole[pending.size..]) or whole[pending.size..].is_prefix_of(input))
}

// The bytes that it has taken, if they were all undamaged.
internal spec fn Decompressor.taken(self) -> [u8] {
  frame.opening(@settings).first_items(@opening_taken)
    + first_state(@settings).frames_for(@received)
    + @pending()
}

// Whether it has restored a stream's first blocks, and has taken only a part of what comes next.
internal spec fn Decompressor.follows_model(self, settings: Settings, blocks: [[u8]]) -> Bool {
  @settings == settings
    and is_following(first_state(settings), blocks, @received, @model(), @pending())
    and (@is_open() or (@received == [] and @filled == 0))
}

spec fn Decompressor.is_open(self) -> Bool { @opening_taken == frame.opening_size }

internal spec fn Decompressor.missing_opening(self) -> [u8] {
  frame.opening(@settings)[min(@opening_taken, frame.opening_size)..]
}

internal spec fn Decompressor.opening_so_far(self) -> [u8] {
  frame.opening(@settings).first_items(@opening_taken)
}

// Whether it has taken only a start of the opening of a stream that has other settings.
internal spec fn Decompressor.is_opening(self, other: OtherStream) -> Bool {
  other.is_undamaged()
    and other.settings != @settings
    and @opening_taken < frame.opening_size
    and @opening_so_far().is_prefix_of(other.bytes)
}

proof fn is_stuck_in_other(receiver: Decompressor, other: OtherStream, input: [u8]) {
  require receiver.is_opening(other), (receiver.opening_so_far() + input).is_prefix_of(other.bytes)
  claim receiver.is_stuck_in_opening(input) and not receiver.missing_opening().is_prefix_of(input)

  frame.openings_differ(receiver.settings, other.settings)
}

// Whether `input` doesn't get past the opening, since it's either too short or different.
internal spec fn Decompressor.is_stuck_in_opening(self, input: [u8]) -> Bool {
  opaque

  input.is_prefix_of(@missing_opening()) or not @missing_opening().is_prefix_of(input)
}

spec fn is_following(
  first: StreamModel,
  blocks: [[u8]],
  done: [[u8]],
  now: StreamModel,
  pending: [u8],
) -> Bool {
  done.is_prefix_of(blocks)
    and now == first.after_all(done)
    and if pending.size > 0 and done.size < blocks.size {
      pending[0] != frame.end_byte and pending.size < now.frame_for(blocks[done.size]).size
    }
}

proof fn frames_are_in_order(first: StreamModel, blocks: [[u8]], done: Int) {
  require 0 <= done <= blocks.size
  decreases blocks.size
  claim first.frames_for(blocks[..done]).is_prefix_of(first.frames_for(blocks))

  if done < blocks.size { frames_are_in_order(first, blocks[..blocks.size - 1], done) }
}

proof fn next_frame_is_arriving(
  first: StreamModel,
  blocks: [[u8]],
  done: [[u8]],
  now: StreamModel,
  pending: [u8],
  input: [u8],
  ending: [u8],
) {
  require is_following(first, blocks, done, now, pending), input.size > 0, done.size < blocks.size
  require (first.frames_for(done) + pending + input).is_prefix_of(first.frames_for(blocks) + ending)
  claim is_arriving(now.frame_for(blocks[done.size]), pending, input)
}

// In an undamaged stream, the receiver never takes one kind of part for another.
proof fn next_part_is_arriving(receiver: Decompressor, blocks: [[u8]], input: [u8]) {
  spec done = receiver.received.size
  spec mark = frame.end_mark(receiver.checksum)

  require receiver.is_ready(), receiver.is_open(), input.size > 0, receiver.expects(input, blocks)

  claim if receiver.is_in_end_mark(input[0]) {
    receiver.received == blocks and input.is_prefix_of(mark[receiver.filled..])
  } else if receiver.is_in_restart_point(input[0]) {
    done < blocks.size
      and blocks[done] == []
      and is_arriving(
        frame.restart_bytes(receiver.settings, receiver.count),
        receiver.pending(),
        input,
      )
  } else {
    done < blocks.size and receiver.awaits(blocks[done], input)
  }

  first = first_state(receiver.settings)
  if done < blocks.size {
    next_frame_is_arriving(
      first,
      blocks,
      receiver.received,
      receiver.model(),
      receiver.pending(),
      input,
      frame.end_mark(first.after_all(blocks).checksum),
    )
    if blocks[done].size > 0 {
      frame.frame_is_read(receiver.model(), blocks[done], receiver.pending())
    }
  }
}

// A receiver that has taken all of a stream's frames has restored all of its blocks.
internal proof fn frames_are_restored(receiver: Decompressor, settings: Settings, blocks: [[u8]]) {
  spec first = first_state(settings)

  require receiver.follows_model(settings, blocks)
  require blocks == [] or receiver.taken() == frame.opening(settings) + first.frames_for(blocks)

  claim receiver.received == blocks and receiver.model() == first.after_all(blocks)

  done = receiver.received.size
  if done < blocks.size { frames_are_in_order(first, blocks, done + 1) }
}

// One that has taken all of the stream has seen it end too.
internal proof fn all_is_restored(receiver: Decompressor, settings: Settings, blocks: [[u8]]) {
  spec first = first_state(settings)

  require receiver.is_in_step, receiver.follows_model(settings, blocks)
  require receiver.taken() == frame.stream_for(settings, blocks)

  claim receiver.received == blocks
    and receiver.model() == first.after_all(blocks)
    and receiver.has_ended()

  done = receiver.received.size
  if done < blocks.size { frames_are_in_order(first, blocks, done + 1) }
}

// One that has taken less than all has restored a start of its text, and hasn't seen it end.
internal proof fn start_is_restored(receiver: Decompressor, settings: Settings, blocks: [[u8]]) {
  require receiver.is_in_step, receiver.follows_model(settings, blocks)
  require receiver.taken().size < frame.stream_for(settings, blocks).size

  claim frame.joined(receiver.received).is_prefix_of(frame.joined(blocks))
  claim not receiver.has_ended()

  blocks_are_in_order(blocks, receiver.received.size)
}

proof fn blocks_are_in_order(blocks: [[u8]], done: Int) {
  require 0 <= done <= blocks.size
  decreases blocks.size
  claim frame.joined(blocks[..done]).is_prefix_of(frame.joined(blocks))

  if done < blocks.size { blocks_are_in_order(blocks[..blocks.size - 1], done) }
}

internal spec fn Decompressor.has_ended(self) -> Bool { @pending() == frame.end_mark(@checksum) }

// Whether it has kept up with a stream of these blocks so far, and `input` goes on with it.
internal spec fn Decompressor.expects(self, input: [u8], blocks: [[u8]]) -> Bool {
  are_blocks(blocks, @settings)
    and @follows_model(@settings, blocks)
    and (@taken() + input).is_prefix_of(frame.stream_for(@settings, blocks))
}

// Whether it has taken `input` since it was `earlier`, and still follows a stream of these blocks.
internal spec fn Decompressor.has_kept_up(
  self,
  earlier: Decompressor,
  input: [u8],
  blocks: [[u8]],
) -> Bool {
  @follows_model(earlier.settings, blocks) and @taken() == earlier.taken() + input
}

// Whether `input` goes on with this block's frame.
spec fn Decompressor.awaits(self, block: [u8], input: [u8]) -> Bool {
  0 < block.size <= @settings.block_size()
    and is_arriving(@model().frame_for(block), @pending(), input)
}
