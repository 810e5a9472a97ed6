// Writes and reads fields of bits, highest bit first. Both sides move a whole word at a time with
// no branch on how full it is, so their buffers need some padding after the last real byte.
import hint

pub const padding = 16

pub type FieldSize = Int where 1 <= it <= 16

// A writer holds fewer bits than this between fields, so that the next always fits in its word.
const max_pending = 64 - 16

// The lowest `count` bits of `pending` belong at `at`.
pub type BitWriter { pending: u64 = 0, count: Int = 0, at: Size = 0 } where 0 <= count < max_pending

pub fn BitWriter.new() -> BitWriter { BitWriter {} }

// Writes a field, and any that were held. Bits that don't fit in the buffer are lost, and `size`
// then ends inside its padding.
pub inline fn BitWriter.put(edit self, edit buffer: [u8], bits: u16, size: FieldSize) {
  @pending = (@pending <<% size) | bits
  count = @count + size
  buffer.store_be64(@at, @pending <<% (64 - count))
  @at = min(@at + (count >> 3), buffer.size - 8)
  @count = count & 7
}

// Holds a field back if there's room for it, which is cheaper. The last field has to be `put`.
pub inline fn BitWriter.hold(edit self, edit buffer: [u8], bits: u16, size: FieldSize) {
  if @count + size < max_pending {
    @pending = (@pending <<% size) | bits
    @count += size
  } else {
    hint.cold_path()
    @put(edit buffer, bits, size)
  }
}

// How many bytes have been written. The last is filled out with zeros.
pub fn BitWriter.size(self) -> Int { @at + Int(@count > 0) }

// The highest `count` bits of `window` come next, and then the byte at `at`.
pub type BitReader { pub readonly window: u64 = 0, count: Int = 0, at: Size = 0 }
  where 0 <= count < 64

pub fn BitReader.new() -> BitReader { BitReader {} }

// Tops the window up to at least 56 bits. Returns false if even the padding has run out.
pub inline fn BitReader.refill(edit self, buffer: [u8]) -> Bool {
  word = buffer.be64(@at) else return false
  @window |= word >> @count
  @at += (63 - @count) >> 3
  @count |= 56
  true
}

pub inline fn BitReader.skip(edit self, size: FieldSize) {
  @window = @window <<% size
  @count -= size
}

pub inline fn BitReader.next(edit self, size: FieldSize) -> u16 {
  bits = u16(@window >> (64 - size))
  @skip(size)
  bits
}

// How many bytes have had any of their bits taken.
pub fn BitReader.size(self) -> Int { @at - @count / 8 }
