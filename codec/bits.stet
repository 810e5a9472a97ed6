// Writes and reads fields of bits, highest bit first. Both sides move a whole word at a time, so
// their buffers need some padding after the last real byte.

part proofs/bit_lists

pub const padding = 16

pub type FieldSize = Int where 1 <= it <= 16

// A writer holds fewer bits than this between fields, so that the next always fits in its word.
const max_pending = 64 - 16

// The lowest `count` bits of `pending` belong at `at`.
pub type BitWriter {
  pending: u64 = 0,
  count: Int = 0,
  at: Size = 0,
  pub readonly written: ProofOnly<List<Bool>> = proof_only([]),
} where 0 <= count < max_pending

pub fn BitWriter.new() -> BitWriter {
  claim result.written == []
  claim every buffer: List<u8> {
    if buffer.size >= 8 { result.has_written(buffer) }
  }

  BitWriter {}
}

// Writes a field, and any that were held. Bits that don't fit in the buffer are lost, and `size`
// then ends inside its padding.
pub inline fn BitWriter.put(edit self, edit buffer: [u8], bits: u16, size: FieldSize) {
  require @at + 8 <= buffer.size
  spec was_sound = (old self).has_written(old buffer) and bits < 1 << size
  claim @written == old @written + bits_of(bits, size)
  claim if was_sound { @has_written(buffer) and @has_stored(buffer) }

  @written = proof_only(@written + bits_of(bits, size))
  @pending = (@pending <<% size) | bits
  count = @count + size
  buffer.store_be64(@at, @pending <<% (64 - count))
  proof if was_sound and @at < buffer.size - 8 {
    pending_grows(old @pending, old @count, old @written, bits, size)
    pending_is_stored(old buffer, buffer, @at, @pending, count, @written)
  }

  @at = min(@at + (count >> 3), buffer.size - 8)
  @count = count & 7
}

// Holds a field back if there's room for it, which is cheaper. The last field has to be `put`.
pub inline fn BitWriter.hold(edit self, edit buffer: [u8], bits: u16, size: FieldSize) {
  require @at + 8 <= buffer.size
  spec was_sound = (old self).has_written(old buffer) and bits < 1 << size
  claim @written == old @written + bits_of(bits, size)
  claim if was_sound { @has_written(buffer) }

  if @count + size < max_pending {
    proof if was_sound and @at < buffer.size - 8 {
      pending_grows(@pending, @count, @written, bits, size)
    }

    @written = proof_only(@written + bits_of(bits, size))
    @pending = (@pending <<% size) | bits
    @count += size
  } else {
    @put(edit buffer, bits, size)
  }
}

// How many bytes have been written. The last is filled out with zeros.
pub fn BitWriter.size(self) -> Int { @at + Int(@count > 0) }

// A reader always has at least this many bits in its window, and can read a field of that size.
const min_ready = 12

pub type ReadSize = Int where 1 <= it <= min_ready

// The highest `count` bits of `window` come next, and then the byte at `at`.
pub type BitReader { window: u64, count: Int, at: Size } where min_ready <= count < 64

pub inline fn BitReader.new(buffer: [u8]) -> BitReader {
  proved require buffer.size >= 8
  claim result.is_on(buffer) and result.position() == 0

  BitReader { window: buffer.load_be64(0), count: 56, at: 7 }
}

// Drops a field and tops up the window. Returns false if even the padding has run out.
pub inline fn BitReader.skip(edit self, buffer: [u8], size: ReadSize) -> Bool {
  claim if result and (old self).is_on(buffer) { @is_on(buffer) }
  claim if result { @position() == (old self).position() + size }
  claim if (old self).position() <= 8 * (buffer.size - padding) { result }

  if @at > buffer.size - 8 { return false }

  left = @count - size
  proof word_has_bits(buffer, @at)
  proof window_is_topped_up(@window, size, buffer.load_be64(@at), left)
  prove left | 56 == left + 8 * ((63 - left) >> 3) by bits
  @window = (@window <<% size) | (buffer.load_be64(@at) >> left)
  @at += (63 - left) >> 3
  @count = left | 56
  true
}

// Drops `size` bits if the window wouldn't need topping up, and returns whether it did.
pub inline fn BitReader.try_skip(edit self, size: u8) -> Bool {
  claim if result {
    size < 64 and @position() == (old self).position() + size
  } else {
    self == old self
  }

  claim every buffer: List<u8> {
    if (old self).is_on(buffer) { @is_on(buffer) }
  }

  if @count - size < min_ready { return false }

  proof window_is_topped_up(@window, size, 0, 0)
  @window = @window <<% size
  @count -= size
  true
}

pub inline fn BitReader.peek(self, size: ReadSize) -> Int { Int(@window >> (64 - size)) }

// How many bytes have had any of their bits taken.
pub fn BitReader.size(self) -> Int {
  claim 8 * result - 8 < @position() <= 8 * result

  @at - @count / 8
}
