// What both ends of a stream are proved to follow: the frames that stand for a series of blocks.
// No real block is empty, so here an empty one stands for a restart, and its frame is the restart
// point.
part of frame

pub spec data StreamModel { settings: Settings, coder: CoderModel, checksum: u32?, count: u64 }

// A stream's blocks, however many there are.
pub spec data Blocks { items: [[u8]] }

// Some blocks and then a restart.
pub spec fn with_restart(blocks: [[u8]]) -> [[u8]] { blocks + [[]] }

pub spec fn first_state(settings: Settings) -> StreamModel {
  coder = block_coder.first_coder(settings)
  StreamModel { settings, coder, checksum: first_checksum(settings), count: 0 }
}

pub spec fn StreamModel.after(self, block: [u8]) -> StreamModel {
  if block.size == 0 {
    checksum = crc.crc32c_of(0, restart_head(@settings, @count))
    return StreamModel { ..self, coder: block_coder.first_coder(@settings), checksum }
  }

  checksum = if @checksum is some(sum) { crc.crc32c_of(sum, @checked_bytes(block)) } else { none }
  StreamModel {
    ..self,
    coder: @coder.after(block),
    checksum,
    count: @count +% u64.wrap(block.size),
  }
}

pub spec fn StreamModel.is_packed(self, block: [u8]) -> Bool {
  @coder.packed(block).size < block.size
}

pub spec fn StreamModel.body_for(self, block: [u8]) -> [u8] {
  if @is_packed(block) { @coder.packed(block) } else { block }
}

pub spec fn StreamModel.number_for(self, block: [u8]) -> Int {
  2 * @body_for(block).size + Int(@is_packed(block))
}

// All of a block's frame but its checksum.
pub spec fn StreamModel.checked_bytes(self, block: [u8]) -> [u8] {
  header_bytes(@number_for(block)) + @body_for(block)
}

pub spec fn StreamModel.frame_for(self, block: [u8]) -> [u8] {
  opaque

  claim result.size > 0

  if block.size == 0 { return restart_bytes(@settings, @count) }
  @checked_bytes(block) + checksum_bytes(@after(block).checksum)
}

// All of a restart point but its checksum.
pub spec fn restart_head(settings: Settings, count: u64) -> [u8] {
  [1] + opening(settings) + count.le_bytes()
}

pub spec fn restart_bytes(settings: Settings, count: u64) -> [u8] {
  opaque

  claim result.size == 22 and result[0] == 1

  head = restart_head(settings, count)
  head + checksum_bytes(crc.crc32c_of(0, head))
}

// Whether some bytes are a restart point with these settings, for any count.
pub spec fn is_sound_point(point: [u8], settings: Settings) -> Bool {
  point.size == 22
    and point[0] == 1
    and point[1..10] == opening(settings)
    and point.load_le32(18) == crc.crc32c_of(0, point[..18])
}

pub proof fn sent_point_is_sound(settings: Settings, count: u64) {
  claim is_sound_point(restart_bytes(settings, count), settings)
}

pub spec fn StreamModel.is_sound(self) -> Bool {
  @coder.is_sound()
    and @coder.block_size() == @settings.block_size()
    and (@checksum is not none) == @settings.has_checksums
}

// Whether a stream's state is sound before each of these blocks.
pub spec fn stays_sound(settings: Settings, blocks: [[u8]]) -> Bool {
  if blocks.size == 0 { return true }

  earlier = blocks[..blocks.size - 1]
  state = first_state(settings).after_all(earlier)
  stays_sound(settings, earlier) and state.is_sound() and state.settings == settings
}

pub spec fn header_bytes(number: Int) -> [u8] {
  if number < 128 {
    [u8.wrap(number)]
  } else if number < 128 * 128 {
    [u8(128 + number % 128), u8(number / 128)]
  } else {
    [u8(128 + number % 128), u8(128 + number / 128 % 128), u8.wrap(number / (128 * 128))]
  }
}

pub spec fn checksum_bytes(checksum: u32?) -> [u8] {
  claim result.size == if checksum is none { 0 } else { checksum_size }

  sum = checksum else return []
  sum.le_bytes()
}

pub spec fn StreamModel.after_all(self, blocks: [[u8]]) -> StreamModel {
  last = blocks.last() else return self
  @after_all(blocks[..blocks.size - 1]).after(last)
}

pub spec fn StreamModel.frames_for(self, blocks: [[u8]]) -> [u8] {
  last = blocks.last() else return []
  earlier = blocks[..blocks.size - 1]
  @frames_for(earlier) + @after_all(earlier).frame_for(last)
}

pub spec fn opening(settings: Settings) -> [u8] {
  opaque

  claim result.size == opening_size

  settings.to_bytes()
}

pub proof fn openings_differ(one: Settings, other: Settings) {
  claim (opening(one) == opening(other)) == (one == other)
}

pub spec fn end_mark(checksum: u32?) -> [u8] {
  claim result.size == end_mark_size(checksum) and result[0] == 0

  sum = checksum else return [0]
  [0] + checksum_bytes(crc.crc32c_of(sum, [0]))
}

// All of a stream, from its start to its end.
pub spec fn stream_for(settings: Settings, blocks: [[u8]]) -> [u8] {
  opaque

  claim result.size > opening_size and result[..opening_size] == opening(settings)

  first = first_state(settings)
  opening(settings) + first.frames_for(blocks) + end_mark(first.after_all(blocks).checksum)
}

pub spec fn are_blocks(blocks: [[u8]], settings: Settings) -> Bool {
  every block in blocks {
    block.size <= settings.block_size() and (block.size > 0 or settings.has_checksums)
  }
}

// The bytes that some blocks stand for.
pub spec fn joined(blocks: [[u8]]) -> [u8] {
  last = blocks.last() else return []
  joined(blocks[..blocks.size - 1]) + last
}

// The number in the header that `bytes` starts with, and the header's size, if it's all there.
pub spec fn header_in(bytes: [u8]) -> (Int, Int)? {
  low = try bytes.get(0)
  if low < 128 { return (low, 1) }
  middle = try bytes.get(1)
  if middle < 128 { return (low - 128 + 128 * middle, 2) }
  high = try bytes.get(2)
  if high < 128 { (low - 128 + 128 * (middle - 128) + 128 * 128 * high, 3) } else { none }
}

// What a frame's parts say, once enough of it has arrived.
pub proof fn frame_is_read(model: StreamModel, block: [u8], arrived: [u8]) {
  spec whole = model.frame_for(block)
  spec number = model.number_for(block)
  spec body_start = header_bytes(number).size
  spec body_end = body_start + number / 2

  require model.coder.is_sound(),
    0 < block.size <= settings.max_block_size,
    arrived.is_prefix_of(whole)

  claim 1 <= number / 2 <= block.size and whole[0] != end_byte and whole[0] != restart_byte
  claim if header_in(arrived) is some(header) {
    header == (number, body_start)
  } else {
    arrived.size < body_start
  }

  claim whole.size == body_end + checksum_bytes(model.checksum).size
  claim whole[body_start..body_end] == model.body_for(block)
  claim whole[body_end..] == checksum_bytes(model.after(block).checksum)
}
