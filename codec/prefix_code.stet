// A canonical Huffman code that follows the stream. Both ends count the same symbols and rebuild
// the code at the same moments, so it's never sent.
import sorted

pub const symbol_count = 385
pub const max_code_bits = 12

const lookup_size = 1 << max_code_bits

// These count plain bytes. A new stream's code is rebuilt often, and then less and less.
const first_interval = 256
const longest_interval = 262_144

pub type Symbol = Int where 0 <= it < symbol_count
pub type CodeSize = u16 where 1 <= it <= max_code_bits
pub data Codeword { bits: u16, size: CodeSize }

// What a codeword stands for, laid out so that a symbol under 256 needs no unpacking. For any other
// symbol, `marked_size` is the codeword's size plus 64.
pub data Entry { low_byte: u8, marked_size: u8 }
  where 1 <= marked_size & 63 <= max_code_bits, 256 * (marked_size >> 6) + low_byte < symbol_count

pub inline fn Entry.symbol(self) -> Symbol { 256 * Int(@marked_size >> 6) + @low_byte }
pub inline fn Entry.size(self) -> CodeSize { @marked_size & 63 }

pub type PrefixCode {
  counts: [u32; symbol_count],
  codewords: [Codeword; symbol_count],

  lookup: [Entry; lookup_size],
  interval: Size = first_interval,
  bytes_since_rebuild: Size = 0,
}

pub fn PrefixCode.new() -> PrefixCode {
  var code = PrefixCode {
    counts: [0; symbol_count],
    codewords: [Codeword { bits: 0, size: 1 }; symbol_count],
    lookup: [Entry { low_byte: 0, marked_size: 1 }; lookup_size],
  }

  code.rebuild()
  code
}

pub spec fn PrefixCode.table_size(self) -> Int {
  4 * @counts.size + 4 * @codewords.size + 2 * @lookup.size
}

pub inline fn PrefixCode.count(edit self, symbol: Symbol) { @counts[symbol] += 1 }

pub inline fn PrefixCode.codeword(self, symbol: Symbol) -> Codeword { @codewords[symbol] }

// Returns the entry for the codeword that the next 12 bits start with.
pub inline fn PrefixCode.decode(self, bits: Int) -> read Entry {
  require 0 <= bits < lookup_size

  @lookup[bits]
}

// Rebuilds the code if that's due. The counts are then halved, so that old text fades.
pub fn PrefixCode.end_block(edit self, block_size: Size) {
  @bytes_since_rebuild += block_size
  if @bytes_since_rebuild < @interval { return }

  @rebuild()
  for edit count in @counts { count /= 2 }
  @bytes_since_rebuild = 0
  @interval = min(2 * @interval, longest_interval)
}

// Shorter codewords come first, and those of one size are in the order of their symbols.
fn PrefixCode.rebuild(edit self) {
  sizes = code_sizes(@counts)
  var starts = [0; max_code_bits + 2]
  for size in sizes { starts[size + 1] += span_of(size) }
  for size in 1..=max_code_bits { starts[size] += starts[size - 1] }

  for symbol, size in sizes {
    start = starts[size]
    starts[size] += span_of(size)
    @codewords[symbol] = Codeword { bits: u16(start >> (max_code_bits - size)), size }
    @lookup[start..starts[size]].fill(Entry {
      low_byte: u8(symbol % 256),
      marked_size: u8(symbol / 256 * 64 + size),
    })
  }
}

// How many entries of the lookup table start with a codeword of this size.
fn span_of(size: Int) -> Int { lookup_size >> size }

// Gives every symbol a size, even one that hasn't been seen, such that together they exactly fill
// the lookup table.
fn code_sizes(counts: [u32]) -> [u8; symbol_count] {
  // A key is a count and then its symbol, so there are no ties for the sort to settle.
  var keys = [0; symbol_count], total = 0
  for symbol, count in counts {
    keys[symbol] = Int(count) * symbol_count + symbol
    total += count
  }

  sorted.sort_unstable(edit keys, (a, b) => a < b)

  // Each symbol takes at least one entry of the lookup table. Weighting it accordingly keeps the
  // tree close to the limit on its depth.
  var weights = [0; symbol_count]
  for rank, key in keys { weights[rank] = key / symbol_count * lookup_size + total + 1 }

  var per_size = leaves_per_depth(weights)
  fit_to_lookup(edit per_size)

  var sizes = [u8(0); symbol_count], size = max_code_bits
  for key in keys {
    while per_size[size] == 0 { size -= 1 }
    per_size[size] -= 1
    sizes[key % symbol_count] = u8(size)
  }

  sizes
}

// Builds a Huffman tree from rising weights, and counts its leaves at each depth. Those that are
// too deep are counted at the limit.
fn leaves_per_depth(leaf_weights: [Int; symbol_count]) -> [Int; max_code_bits + 1] {
  // The leaves come first, and then each branch as it's made. Both parts are in rising order.
  var weights = [0; 2 * symbol_count - 1], parents = [u16(0); 2 * symbol_count - 1]
  weights[..symbol_count].copy_from(leaf_weights)
  var leaf = 0, branch = symbol_count
  for parent in symbol_count..weights.size {
    for _ in 0..2 {
      is_leaf = leaf < symbol_count and (branch == parent or weights[leaf] <= weights[branch])
      edit lightest = if is_leaf { leaf } else { branch }
      weights[parent] += weights[lightest]
      parents[lightest] = u16(parent)
      lightest += 1
    }
  }

  var depths = [u16(0); 2 * symbol_count - 1], leaves = [0; max_code_bits + 1]
  for node in reverse 0..depths.size - 1 { depths[node] = depths[parents[node]] + 1 }
  for depth in depths[..symbol_count] { leaves[min(depth, max_code_bits)] += 1 }
  leaves
}

// Raising the deepest leaves to the limit overfills the lookup table. Each pass frees one entry, by
// pairing a longest codeword with the longest of the shorter ones.
fn fit_to_lookup(edit per_size: [Int; max_code_bits + 1]) {
  var entries = 0
  for size, count in per_size { entries += count * span_of(size) }

  for _ in lookup_size..entries {
    var size = max_code_bits - 1
    while per_size[size] == 0 { size -= 1 }
    per_size[max_code_bits] -= 1
    per_size[size] -= 1
    per_size[size + 1] += 2
  }
}
