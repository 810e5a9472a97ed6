// Bytes and fields as lists of bits, in which the writer's and the reader's claims are stated.
part of bits

// The lowest `size` bits of a value, highest first.
pub spec fn bits_of(value: u16, size: Int) -> [Bool] {
  opaque

  claim result.size == max(size, 0)
  claim every k in 0..size { result[k] == has_bit(value, size - 1 - k) }

  range_list(0, size).map(k => has_bit(value, size - 1 - k))
}

// Bits past the end count as zeros, here and in `bit_of`.
pub spec fn bit_at(bytes: [u8], at: Int) -> Bool {
  opaque

  0 <= at < 8 * bytes.size and has_bit(bytes[at / 8], 7 - at % 8)
}

spec fn bit_of(bits: [Bool], at: Int) -> Bool { 0 <= at < bits.size and bits[at] }

pub spec fn has_bits(bytes: [u8], start: Int, bits: [Bool]) -> Bool {
  every k in 0..bits.size { bit_at(bytes, start + k) == bits[k] }
}

// The bytes that hold some bits. The last is filled out with zeros.
pub spec fn bytes_holding(bits: [Bool]) -> [u8] {
  opaque

  claim result.size == (bits.size + 7) / 8
  claim every at in 0..result.size { result[at] == byte_from(bits, 8 * at) }

  range_list(0, (bits.size + 7) / 8).map(at => byte_from(bits, 8 * at))
}

spec fn byte_from(bits: [Bool], at: Int) -> u8 {
  opaque

  claim every k in 0..8 { has_bit(result, 7 - k) == bit_of(bits, at + k) } by { cases k }

  u8(
    128 * Int(bit_of(bits, at))
      + 64 * Int(bit_of(bits, at + 1))
      + 32 * Int(bit_of(bits, at + 2))
      + 16 * Int(bit_of(bits, at + 3))
      + 8 * Int(bit_of(bits, at + 4))
      + 4 * Int(bit_of(bits, at + 5))
      + 2 * Int(bit_of(bits, at + 6))
      + Int(bit_of(bits, at + 7))
  )
}

pub proof fn bytes_have_bits(bytes: [u8], bits: [Bool]) {
  require bytes_holding(bits).is_prefix_of(bytes)
  claim has_bits(bytes, 0, bits)
}

proof fn bits_make_bytes(bytes: [u8], bits: [Bool]) {
  spec size = (bits.size + 7) / 8

  require size <= bytes.size, every at in 0..8 * size { bit_at(bytes, at) == bit_of(bits, at) }

  claim bytes[..size] == bytes_holding(bits)
}

proof fn same_bits(a: u64, b: u64, size: Int) {
  require 0 <= size <= 16, a >> size == 0, b >> size == 0
  require every k in 0..16 {
    if k < size { has_bit(a, k) == has_bit(b, k) }
  }

  claim a == b by bits
}

proof fn field_is_appended(word: u64, value: u16, size: Int, k: Int) {
  require 1 <= size <= 16, value < 1 << size, 0 <= k < 64
  claim has_bit((word <<% size) | value, k)
    == if k < size { has_bit(value, k) } else { has_bit(word, k - size) } by bits
}

proof fn byte_has_bit(word: u64, byte: Int, k: Int) {
  require 0 <= byte < 8, 0 <= k < 8
  claim has_bit(byte_of(word, byte), k) == has_bit(word.swap_bytes(), 8 * (7 - byte) + k) by bits
}

proof fn word_has_bits(bytes: [u8], at: Int) {
  require 0 <= at, at + 8 <= bytes.size
  claim every k in 0..64 {
    has_bit(bytes.load_be64(at), 63 - k) == bit_at(bytes, 8 * at + k)
  } by {
    loaded_word_has_bytes(bytes, at)
    byte_has_bit(bytes.load_le64(at), k / 8, 7 - k % 8)
  }
}

// Whether the writer has all of `written`, in the buffer or pending, unless the buffer is full.
pub spec fn BitWriter.has_written(self, buffer: [u8]) -> Bool {
  opaque

  claim if result { @at <= buffer.size - 8 }

  if @at >= buffer.size - 8 { return @at == buffer.size - 8 and 8 * @at <= @written.size }
  @written.size == 8 * @at + @count
    and (every i in 0..8 * @at { bit_at(buffer, i) == @written[i] })
    and ends_with_pending(@written, @pending, @count)
}

// Whether `written` is all in the buffer and `size` says how long it is, unless the buffer is full.
pub spec fn BitWriter.has_stored(self, buffer: [u8]) -> Bool {
  bytes = bytes_holding(@written)
  if @at >= buffer.size - 8 { return bytes.size >= buffer.size - 8 }
  @size() == bytes.size and bytes.is_prefix_of(buffer)
}

spec fn ends_with_pending(written: [Bool], pending: u64, count: Int) -> Bool {
  count <= written.size
    and every k in 0..count { has_bit(pending, k) == written[written.size - 1 - k] }
}

proof fn pending_grows(pending: u64, count: Int, written: [Bool], value: u16, size: FieldSize) {
  require 0 <= count < max_pending, value < 1 << size, ends_with_pending(written, pending, count)

  spec grown = written + bits_of(value, size)
  claim ends_with_pending(grown, (pending <<% size) | value, count + size)

  prove every k in 0..count + size {
    has_bit((pending <<% size) | value, k) == grown[grown.size - 1 - k]
  } by {
    field_is_appended(pending, value, size, k)
  }
}

proof fn pending_is_stored(
  before: [u8],
  after: [u8],
  at: Int,
  pending: u64,
  count: Int,
  written: [Bool],
) {
  require 0 <= at, at + 8 <= before.size, after.size == before.size, 0 < count < 64
  require after[..at] == before[..at], after.load_be64(at) == pending <<% (64 - count)
  require written.size == 8 * at + count, ends_with_pending(written, pending, count)
  require every i in 0..8 * at { bit_at(before, i) == written[i] }
  claim every i in 0..written.size { bit_at(after, i) == written[i] }
  claim bytes_holding(written).is_prefix_of(after)

  word_has_bits(after, at)

  bits_make_bytes(after, written)
}

proof fn window_is_topped_up(window: u64, size: Int, word: u64, left: Int) {
  require 0 <= size < 64, 0 <= left < 64
  claim every k in 0..64 {
    has_bit((window <<% size) | (word >> left), 63 - k)
      == (has_bit(window, 63 - (k + size)) or has_bit(word, 63 - (k - left)))
  }
}

pub spec fn BitReader.position(self) -> Int { 8 * @at - @count }

// Whether the window has the buffer's bits. Beyond `count` it has more of them, or zeros.
pub spec fn BitReader.is_on(self, buffer: [u8]) -> Bool {
  opaque

  every k in 0..64 {
    if k < @count or has_bit(@window, 63 - k) {
      has_bit(@window, 63 - k) == bit_at(buffer, @position() + k)
    }
  }
}

// If a field comes next, it's at the top of the window.
pub proof fn field_is_next(reader: BitReader, buffer: [u8], value: u16, size: ReadSize) {
  require reader.is_on(buffer), value < 1 << size
  require has_bits(buffer, reader.position(), bits_of(value, size))
  claim reader.peek(size) == value and reader.peek(min_ready) >> (min_ready - size) == value

  top = reader.window >> (64 - size)

  same_bits(top, value, size)
}
