// What the two ends of a stream have to agree on before it starts.

// A context is kept in one 64-bit word.
pub const max_context = 8

pub const min_table_bits = 6
pub const max_table_bits = 20
pub const min_history_bits = 10
pub const max_history_bits = 24

// The prefix code only adapts between blocks, so they're kept fairly short.
pub const max_block_size = 16_384

pub type ContextSize = Int where 1 <= it <= max_context
pub type TableBits = Int where min_table_bits <= it <= max_table_bits
pub type HistoryBits = Int where min_history_bits <= it <= max_history_bits
pub type BlockSize = Int where 0 <= it <= max_block_size

pub data Settings {
  long_context: ContextSize = 4,    // The first guess goes by this many of the latest bytes.
  short_context: ContextSize = 2,   // If that guess fails, the second goes by this many.
  long_table_bits: TableBits = 12,  // A table has 2^bits slots, of four bytes each.
  short_table_bits: TableBits = 10,
  history_bits: HistoryBits = 16,  // Each end keeps up to 2^bits of the latest bytes.
} where short_context < long_context

pub fn Settings.history_size(self) -> Size { 1 << @history_bits }

// The most bytes that go in one block. Longer input is split.
pub fn Settings.block_size(self) -> BlockSize { min(@history_size() / 4, max_block_size) }
