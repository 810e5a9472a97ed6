// A canonical Huffman code that follows the stream. Both ends count the same symbols and rebuild
// the code at the same moments, so it's never sent.
part proofs/code_model, proofs/code_sizes

import sorted
import ./settings { max_block_size }

pub const symbol_count = 385
pub const max_code_bits = 12

const symbol_bits = 9
const lookup_size = 1 << max_code_bits

// These count plain bytes. A new stream's code is rebuilt often, and then less and less.
const first_interval = 256
const longest_interval = 262_144

pub type Symbol = Int where 0 <= it < symbol_count
pub type CodeSize = u16 where 1 <= it <= max_code_bits
pub data Codeword { bits: u16, size: CodeSize }

// What a codeword stands for, laid out so that a symbol under 256 needs no unpacking. For any other
// symbol, `marked_size` is the codeword's size plus 64.
pub data Entry { low_byte: u8, marked_size: u8 }
  where 1 <= marked_size & 63 <= max_code_bits, 256 * (marked_size >> 6) + low_byte < symbol_count

fn Entry.new(symbol: Symbol, size: CodeSize) -> Entry {
  Entry { low_byte: u8(symbol % 256), marked_size: u8(symbol / 256 * 64 + size) }
}

pub inline fn Entry.symbol(self) -> Symbol { 256 * Int(@marked_size >> 6) + @low_byte }
pub inline fn Entry.size(self) -> CodeSize { @marked_size & 63 }

// The sender's half of the code.
pub type Encoder {
  tally: Tally,
  codewords: [Codeword; symbol_count],
  sizes: ProofOnly<List<u8>> = proof_only([]),
}

pub fn Encoder.new() -> Encoder {
  claim result.model() == first_code() and result.model().is_sound(0) and result.is_built()

  var code = Encoder { tally: Tally {}, codewords: [Codeword { bits: 0, size: 1 }; symbol_count] }
  code.rebuild()
  code
}

pub fn Encoder.forget(edit self) {
  claim @model() == first_code() and @model().is_sound(0) and @is_built()

  @tally = Tally {}
  @rebuild()
}

pub inline fn Encoder.count(edit self, symbol: Symbol) {
  claim if (old self).model().is_sound(max_block_size) {
    @model() == (old self).model().counting(symbol)
  }

  claim if (old self).is_built() { @is_built() }

  @tally.count(symbol)
}

pub inline fn Encoder.codeword(self, symbol: Symbol) -> Codeword {
  claim if @is_built() {
    @sizes.get(symbol) == result.size and result.bits == word_of(@sizes, symbol)
  }

  @codewords[symbol]
}

pub inline fn Encoder.end_block(edit self, block_size: Size) {
  proved require block_size <= max_block_size and @model().is_sound(2 * block_size) and @is_built()
  claim @model() == (old self).model().after_block(block_size)
  claim @model().is_sound(0) and @is_built()

  if @tally.is_due_after(block_size) {
    @rebuild()
    @tally.start_interval()
  }
}

fn Encoder.rebuild(edit self) {
  claim @model() == CodeModel { ..(old self).model(), sizes: code_sizes(old @tally.counts) }
  claim is_prefix_code(@sizes) and @is_built()
  claim never panics

  sizes = code_sizes(@tally.counts)
  @sizes = proof_only(sizes)
  assign_codewords(sizes, (symbol, size, start) => {
    invariant has_codewords(@codewords, sizes, symbol)

    @codewords[symbol] = Codeword { bits: u16(start >> (max_code_bits - size)), size }
  })
}

// The receiver's half of the code.
pub type Decoder {
  tally: Tally,
  lookup: [Entry; lookup_size],
  sizes: ProofOnly<List<u8>> = proof_only([]),
}

pub fn Decoder.new() -> Decoder {
  claim result.model() == first_code() and result.model().is_sound(0) and result.is_built()

  var code = Decoder { tally: Tally {}, lookup: [Entry(0, 1); lookup_size] }
  code.rebuild()
  code
}

pub fn Decoder.forget(edit self) {
  claim @model() == first_code() and @model().is_sound(0) and @is_built()

  @tally = Tally {}
  @rebuild()
}

pub inline fn Decoder.count(edit self, symbol: Symbol) {
  claim if (old self).model().is_sound(max_block_size) {
    @model() == (old self).model().counting(symbol)
  }

  claim if (old self).is_built() { @is_built() }

  @tally.count(symbol)
}

// Returns the entry for the codeword that the next 12 bits start with.
pub inline fn Decoder.decode(self, bits: Int) -> read Entry {
  require 0 <= bits < lookup_size
  claim every symbol in 0..symbol_count {
    if @is_built() and is_prefix_code(@sizes) and starts_with_word(bits, @sizes, symbol) {
      result.symbol() == symbol and result.size() == @sizes[symbol]
    }
  } by {
    word_picks_entry(@sizes, symbol, bits)
  }

  @lookup[bits]
}

pub inline fn Decoder.end_block(edit self, block_size: Size) {
  proved require block_size <= max_block_size and @model().is_sound(2 * block_size) and @is_built()
  claim @model() == (old self).model().after_block(block_size)
  claim @model().is_sound(0) and @is_built()

  if @tally.is_due_after(block_size) {
    @rebuild()
    @tally.start_interval()
  }
}

simd fn Decoder.rebuild(edit self) {
  claim @model() == CodeModel { ..(old self).model(), sizes: code_sizes(old @tally.counts) }
  claim is_prefix_code(@sizes) and @is_built()
  claim never panics

  sizes = code_sizes(@tally.counts)
  @sizes = proof_only(sizes)
  assign_codewords(sizes, (symbol, size, start) => {
    invariant has_entries(@lookup, sizes, symbol)

    prove every earlier in 0..symbol {
      start_of(sizes, earlier) + span(sizes[earlier]) <= start
        or start + span(size) <= start_of(sizes, earlier)
    } by {
      entries_are_apart(sizes, earlier, symbol)
    }

    @lookup[start..start + span_of(size)].fill(Entry(symbol, size))
  })
}

// How often each symbol has come lately, and when the code is next rebuilt from that.
type Tally {
  counts: [u32; symbol_count] = [0; symbol_count],
  interval: Size = first_interval,
  bytes_since_rebuild: Size = 0,
}

// A count never wraps, since both ends are proved to follow CodeModel, whose counts don't. A guard
// here couldn't use that proof, which is in the functions that pass the guesser their closures.
inline fn Tally.count(edit self, symbol: Symbol) { @counts[symbol] +%= 1 }

inline fn Tally.is_due_after(edit self, block_size: Size) -> Bool {
  @bytes_since_rebuild += block_size
  @bytes_since_rebuild >= @interval
}

// The counts are halved, so that old text fades.
fn Tally.start_interval(edit self) {
  for edit count in @counts { count /= 2 }
  @bytes_since_rebuild = 0
  @interval = min(2 * @interval, longest_interval)
}

// Calls `assign` with each symbol, its codeword's size, and its first entry in the lookup table.
// Shorter codewords come first, and those of one size are in the order of their symbols.
inline fn assign_codewords(sizes: [u8; symbol_count], assign: fn(Int, CodeSize, Int)) {
  proved require is_prefix_code(sizes)

  var starts = first_entries(sizes)
  for symbol, size in sizes {
    invariant every each in 1..max_code_bits + 1 {
      starts[each] == entries_below(sizes, each) + entries_at(sizes[..symbol], each)
    }

    proof entries_fit(sizes, symbol)
    assign(symbol, size, starts[size])
    starts[size] += span_of(size)
  }
}

// Where the entries start for codewords of each size.
inline fn first_entries(sizes: [u8; symbol_count]) -> [Int; max_code_bits + 2] {
  proved require is_prefix_code(sizes)
  claim every size in 1..max_code_bits + 1 { result[size] == entries_below(sizes, size) }
  claim never panics

  var starts = [0; max_code_bits + 2]
  for symbol, size in sizes {
    invariant starts[0] == 0 and starts[1] == 0
    invariant every each in 2..max_code_bits + 2 {
      starts[each] == entries_at(sizes[..symbol], each - 1)
    }

    starts[size + 1] += span_of(size)
  }

  proof none_are_empty(sizes)
  for size in 2..max_code_bits + 1 {
    invariant every each in 1..size { starts[each] == entries_below(sizes, each) }
    invariant every each in size..max_code_bits + 2 { starts[each] == entries_at(sizes, each - 1) }

    proof entries_add_up(sizes, size - 1)
    proof entries_rise(sizes, size, size)
    starts[size] += starts[size - 1]
  }

  starts
}

// How many entries of the lookup table start with a codeword of this size.
fn span_of(size: Int) -> Int {
  proved require 0 <= size <= max_code_bits

  lookup_size >> size
}

// Gives every symbol a size, even one that hasn't been seen, such that together they exactly fill
// the lookup table.
fn code_sizes(counts: [u32; symbol_count]) -> [u8; symbol_count] {
  claim is_prefix_code(result)
  claim never panics
  claim terminates

  // A key is a count and then its symbol, so there are no ties for the sort to settle. Text leaves
  // most symbols unseen. Those come first, and are in order already.
  var keys = [0; symbol_count], unseen = 0, first_seen = symbol_count, total = 0
  for symbol, count in counts {
    invariant 0 <= unseen
      and first_seen <= symbol_count
      and first_seen - unseen == symbol_count - symbol
    invariant 0 <= total <= symbol * (1 << 32)
    invariant every key in keys { is_key(key) }

    // Every symbol gets a key, and so it will get a size.
    invariant every done in 0..symbol {
      any at in 0..symbol_count {
        (at < unseen or at >= first_seen) and keys[at] == key_of(counts, done)
      }
    }

    if count == 0 {
      keys[unseen] = symbol
      unseen += 1
    } else {
      first_seen -= 1
      keys[first_seen] = (Int(count) << symbol_bits) + symbol
      total += count
    }
  }

  spec unsorted = keys
  sorted.sort_unstable(edit keys[first_seen..], (a, b) => a < b)
  prove is_permutation(keys, unsorted)
  prove every key in keys { is_key(key) }

  // Each symbol takes at least one entry of the lookup table. Weighting it accordingly keeps the
  // tree close to the limit on its depth.
  var weights = [0; symbol_count]
  for rank, key in keys {
    weights[rank] = (key >> symbol_bits) * lookup_size + total + 1
  }

  var per_size = leaves_per_depth(weights)
  fit_to_lookup(edit per_size)

  var sizes = [u8(0); symbol_count], size = max_code_bits
  for rank, key in keys {
    invariant 1 <= size <= max_code_bits and is_histogram(per_size, symbol_count - rank)
    invariant every longer in size + 1..max_code_bits + 1 { per_size[longer] == 0 }
    invariant sizes.sum(each => span(each)) + short_entries(per_size) + per_size[max_code_bits]
      <= lookup_size
    invariant every each in sizes { each <= max_code_bits }
    invariant every done in 0..rank { sizes[keys[done] % (1 << symbol_bits)] > 0 }

    while per_size[size] == 0 {
      invariant 1 <= size <= max_code_bits

      size -= 1
    }

    per_size[size] -= 1
    sizes[key & ((1 << symbol_bits) - 1)] = u8(size)
  }

  prove every symbol in 0..symbol_count { sizes[symbol] > 0 }

  sizes
}

// Builds a Huffman tree from rising weights, and counts its leaves at each depth. Those that are
// too deep are counted at the limit.
fn leaves_per_depth(leaf_weights: [Int; symbol_count]) -> [Int; max_code_bits + 1] {
  proved require every weight in leaf_weights { 0 <= weight <= max_weight }
  claim is_histogram(result, symbol_count) and short_entries(result) <= lookup_size
  claim never panics
  claim terminates

  // Branches are made in rising order too. One that isn't made yet is too heavy to be picked.
  var weights = [Int.max_value(); symbol_count - 1], branches_before = [u16(0); symbol_count - 1]
  var leaf = 0, branch = 0
  for parent in 0..weights.size {
    // Each branch so far has taken two children, and has a real weight.
    invariant 0 <= leaf <= symbol_count
      and 0 <= branch <= max(parent - 1, 0)
      and leaf + branch == 2 * parent
    invariant every made in 0..parent { weights[made] >= 0 }

    // The branches that have no parent yet weigh no more than the leaves under them.
    invariant weights[branch..parent].sum() <= leaf * max_weight

    // Each parent takes at most two branches, and only ones that were made before it.
    invariant every made in 0..parent { branches_before[made] <= max(made - 1, 0) }
    invariant every made in 0..parent { 0 <= branch - branches_before[made] <= 2 * (parent - made) }
    invariant every high in 0..parent {
      every low in 0..high {
        0 <= branches_before[high] - branches_before[low] <= 2 * (high - low)
      }
    }

    branches_before[parent] = u16(branch)
    var weight = 0
    for child in 0..2 {
      invariant 0 <= leaf <= symbol_count
        and branch <= parent
        and leaf + branch == 2 * parent + child
      invariant 0 <= weight and weight + weights[branch..parent].sum() <= leaf * max_weight

      if leaf < symbol_count and leaf_weights[leaf] <= weights[branch] {
        weight += leaf_weights[leaf]
        leaf += 1
      } else {
        weight += weights[branch]
        branch += 1
      }
    }

    weights[parent] = weight
  }

  // The branches at one depth are first..end, starting with the root. Their children are the
  // branches just before those, and leaves.
  var leaves = [0; max_code_bits + 1], first = weights.size - 1, end = weights.size
  for depth in 1..symbol_count {
    // Each branch has two children, and those at this depth share what's left of the lookup table.
    invariant 0 <= first < end <= weights.size and first + depth < symbol_count
    invariant first == if end == weights.size { end - 1 } else { branches_before[end] }
    invariant is_histogram(leaves, 2 * (weights.size - end) - (weights.size - 1 - first))
    invariant short_entries(leaves) + 2 * (end - first) * span(depth) <= lookup_size

    first_child = Int(branches_before[first])
    leaves[min(depth, max_code_bits)] += 2 * (end - first) - (first - first_child)
    if first == 0 { break }
    (first, end) = (first_child, first)
  }

  leaves
}

// Raising the deepest leaves to the limit overfills the lookup table. Each pass frees one entry, by
// pairing a longest codeword with the longest of the shorter ones.
fn fit_to_lookup(edit per_size: [Int; max_code_bits + 1]) {
  proved require is_histogram(per_size, symbol_count) and short_entries(per_size) <= lookup_size
  claim is_histogram(per_size, symbol_count)
  claim short_entries(per_size) + per_size[max_code_bits] <= lookup_size
  claim never panics
  claim terminates

  var entries = 0
  for size, count in per_size { entries += count * span_of(size) }

  for pass in lookup_size..entries {
    invariant is_histogram(per_size, symbol_count) and short_entries(per_size) <= lookup_size
    invariant short_entries(per_size) + per_size[max_code_bits] == entries - (pass - lookup_size)

    var size = max_code_bits - 1
    while per_size[size] == 0 {
      // This finds the longest size in use that's short of the limit.
      invariant 1 <= size < max_code_bits
      invariant every longer in size + 1..max_code_bits { per_size[longer] == 0 }

      size -= 1
    }

    per_size[max_code_bits] -= 1
    per_size[size] -= 1
    per_size[size + 1] += 2
  }
}
