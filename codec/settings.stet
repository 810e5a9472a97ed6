// What the two ends of a stream have to agree on before it starts.

const format_version = 3

// A context is kept in one 64-bit word.
pub const max_context = 8

pub const min_table_bits = 6
pub const max_table_bits = 20
pub const min_history_bits = 10
pub const max_history_bits = 24

// The prefix code only adapts between blocks, so they're kept fairly short.
pub const max_block_size = 16_384

// This covers an end's prefix code, its buffers' padding and the record that holds them.
const fixed_memory = 12 * 1024

pub type ContextSize = Int where 1 <= it <= max_context
pub type TableBits = Int where min_table_bits <= it <= max_table_bits
pub type HistoryBits = Int where min_history_bits <= it <= max_history_bits
pub type BlockSize = Int where 0 <= it <= max_block_size

pub data Settings {
  long_context: ContextSize = 4,    // The first guess goes by this many of the latest bytes.
  short_context: ContextSize = 2,   // If that guess fails, the second goes by this many.
  long_table_bits: TableBits = 12,  // A table has 2^bits slots, of up to four bytes each.
  short_table_bits: TableBits = 10,
  history_bits: HistoryBits = 16,  // Each end keeps up to 2^bits of the latest bytes.

  // This costs four bytes a frame. Without it, a lost or damaged frame can give wrong bytes.
  has_checksums: Bool = true,
} where short_context < long_context

pub fn Settings.history_size(self) -> Size { 1 << @history_bits }

// The most bytes that go in one block. Longer input is split.
pub fn Settings.block_size(self) -> BlockSize { min(@history_size() / 4, max_block_size) }

// The most bytes of memory that one end of a stream keeps, from its start to its finish.
pub fn Settings.memory_needed(self) -> Size {
  slots = (1 << @long_table_bits) + (1 << @short_table_bits)
  4 * slots + @history_size() + @block_size() + fixed_memory
}

// The settings as bytes, to save or to send to the other end.
pub fn Settings.to_bytes(self) -> [u8; 9] {
  [
    'G',
    'C',
    format_version,
    u8(@long_context),
    u8(@short_context),
    u8(@long_table_bits),
    u8(@short_table_bits),
    u8(@history_bits),
    u8(Int(@has_checksums)),
  ]
}

// Undoes `to_bytes`. Returns none for any other bytes, including another version's.
pub fn Settings.from_bytes(bytes: [u8]) -> Settings? {
  ['G', 'C', version, long, short, long_bits, short_bits, history_bits, checksums] =
    bytes else return none
  if version != format_version or short >= long or checksums > 1 { return none }

  Settings {
    long_context: try ContextSize.of(long),
    short_context: try ContextSize.of(short),
    long_table_bits: try TableBits.of(long_bits),
    short_table_bits: try TableBits.of(short_bits),
    history_bits: try HistoryBits.of(history_bits),
    has_checksums: checksums == 1,
  }
}

claim every settings: Settings { Settings.from_bytes(settings.to_bytes()) == settings }
