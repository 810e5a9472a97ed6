import crc
import ./block_coder { Packer }
import ./frame { Header, OutOfStep, max_header_size }
import ./settings { Settings }

// The sending end of one stream.
pub type Compressor {
  settings: Settings,
  coder: Packer,
  buffer: List<u8>,
  checksum: u32?,
  is_in_step: Bool = true,
}

pub fn Compressor.new(settings: Settings) -> Compressor {
  claim result.coder.heap_size() + result.buffer.size <= settings.memory_needed()

  buffer = List.filled(frame.buffer_size(settings), u8(0))
  checksum = frame.first_checksum(settings)
  Compressor { settings, coder: Packer(settings), buffer, checksum }
}

// Compresses the stream's next bytes, of any size, and calls `send` with each frame. Nothing is
// held back, so the receiver can restore all of `plain` from what has been sent.
//
// If `send` fails, the receiver has missed a frame, so later calls fail with OutOfStep.
pub fn Compressor.compress<E>(edit self, plain: [u8], send: fn([u8]) fails E) fails E | OutOfStep {
  if not @is_in_step { fail OutOfStep {} }

  @is_in_step = false
  for block in plain.chunks(@settings.block_size()) {
    (start, end) = @write_frame(block)
    send(@buffer[start..end])
  }

  @is_in_step = true
}

// Writes a block's frame in the buffer, and returns where it starts and ends.
fn Compressor.write_frame(edit self, block: [u8]) -> (Int, Int) {
  claim result.1 - result.0 <= block.size + if old @checksum is none { 3 } else { 7 }
  claim never allocates

  packed_size = @coder.pack(block, edit @buffer[max_header_size..])
  header = Header { body_size: packed_size else block.size, is_packed: packed_size is not none }
  var end = max_header_size + header.body_size
  if not header.is_packed { @buffer[max_header_size..end].copy_from(block) }
  if edit @checksum is some(checksum) {
    checksum = crc.crc32c(checksum, block)
    @buffer.store_le32(end, checksum)
    end += frame.checksum_size
  }

  (header.write(edit @buffer), end)
}
