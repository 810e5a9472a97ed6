// How a search passes over an undamaged stream that has other settings, whatever its text is.
part of search

// All of a stream, from its opening to its end mark.
pub spec data OtherStream { settings: Settings, bytes: [u8] }

pub spec fn OtherStream.is_undamaged(self) -> Bool {
  frame.opening(@settings).is_prefix_of(@bytes) and is_framed(@bytes[opening_size..], @settings)
}

// Whether some bytes are whole frames, as far as an end mark or a restart point with these
// settings.
spec fn is_framed(bytes: [u8], settings: Settings) -> Bool {
  decreases bytes.size

  (number, header_size) = frame.header_in(bytes) else return false
  if number < 2 { return header_size == 1 and is_stop(bytes, settings) }

  size = header_size + number / 2 + if settings.has_checksums { frame.checksum_size } else { 0 }
  number / 2 <= settings.block_size() and size <= bytes.size and is_framed(bytes[size..], settings)
}

spec fn is_stop(bytes: [u8], settings: Settings) -> Bool {
  if bytes.first() == frame.end_byte { return bytes.size < restart_point_size }
  bytes.size >= restart_point_size and frame.is_sound_point(bytes[..restart_point_size], settings)
}

// Whether it has taken a start of that stream, and knows where it is in it.
pub spec fn Search.is_passing(self, other: OtherStream) -> Bool {
  opaque

  if not @taken.is_prefix_of(other.bytes) { return false }

  rest = other.bytes[@taken.size..]
  match @place {
    :opening(size) =>
      size == @searchable.size < opening_size and @searchable == @taken and other.is_undamaged()
    :header(settings, size) => settings == other.settings
      and size == @searchable.size < frame.max_header_size
      and frame.header_in(@searchable) is none
      and is_framed(@searchable + rest, settings)
    :body(settings, left) => settings == other.settings
      and @searchable == []
      and 0 < left <= rest.size
      and is_framed(rest[left..], settings)
    :anywhere =>
      0 < @searchable.size < restart_point_size and is_stop(@searchable + rest, other.settings)
  }
}

// Whether it's still passing over that stream, or has stopped at one of the stream's own points.
pub spec fn Search.is_not_misled(self, other: OtherStream) -> Bool {
  if @found() is none {
    @is_passing(other)
  } else {
    @latest[1..1 + opening_size] == frame.opening(other.settings)
  }
}

// Whether `latest` is the end of `all`, after as many zeros as it takes.
spec fn is_window(latest: [u8], all: [u8]) -> Bool {
  every at in 0..latest.size {
    latest[at] == if at + all.size < latest.size { 0 } else { all[at + all.size - latest.size] }
  }
}

pub proof fn sent_stream_is_undamaged(settings: Settings, blocks: [[u8]]) {
  require frame.are_blocks(blocks, settings), frame.stays_sound(settings, blocks)
  claim OtherStream { settings, bytes: frame.stream_for(settings, blocks) }.is_undamaged()

  frames_are_framed(
    settings,
    blocks,
    frame.end_mark(frame.first_state(settings).after_all(blocks).checksum),
  )
}

proof fn frames_are_framed(settings: Settings, blocks: [[u8]], rest: [u8]) {
  spec first = frame.first_state(settings)

  require frame.are_blocks(blocks, settings),
    frame.stays_sound(settings, blocks),
    is_framed(rest, settings)
  decreases blocks.size

  claim is_framed(first.frames_for(blocks) + rest, settings)

  if blocks.last() is some(last) {
    earlier = blocks[..blocks.size - 1]
    frame_is_framed(first.after_all(earlier), last, rest)
    frames_are_framed(settings, earlier, first.after_all(earlier).frame_for(last) + rest)
  }
}

proof fn frame_is_framed(model: StreamModel, block: [u8], rest: [u8]) {
  require model.is_sound(),
    block.size <= model.settings.block_size(),
    is_framed(rest, model.settings)
  claim is_framed(model.frame_for(block) + rest, model.settings)

  // A frame's header gives its true size, and a restart point is sound.
  if block.size > 0 {
    frame.frame_is_read(model, block, model.frame_for(block))
  } else {
    frame.sent_point_is_sound(model.settings, model.count)
  }
}
