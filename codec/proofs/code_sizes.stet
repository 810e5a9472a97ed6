// The terms in which `code_sizes` is proved to leave room for every codeword.
part of prefix_code

// No leaf is heavier than this, so a whole tree's weight fits in an Int.
const max_weight = 1 << 45

// How many entries a symbol takes. One that has no size yet takes none.
spec fn span(size: Int) -> Int {
  claim result >= 0

  if 1 <= size <= max_code_bits { lookup_size >> size } else { 0 }
}

// Whether there's room in the lookup table for codewords of these sizes.
pub spec fn is_prefix_code(sizes: [u8]) -> Bool {
  sizes.size == symbol_count
    and (every size in sizes { 1 <= size <= max_code_bits })
    and sizes.sum(size => span(size)) <= lookup_size
}

// These say how many codewords there are of each size, from 0 to 12. They add up the codewords, and
// the entries that those of less than 12 bits take.
spec fn word_count(n: [Int; max_code_bits + 1]) -> Int {
  n[1] + n[2] + n[3] + n[4] + n[5] + n[6] + n[7] + n[8] + n[9] + n[10] + n[11] + n[12]
}

spec fn short_entries(n: [Int; max_code_bits + 1]) -> Int {
  2048 * n[1]
    + 1024 * n[2]
    + 512 * n[3]
    + 256 * n[4]
    + 128 * n[5]
    + 64 * n[6]
    + 32 * n[7]
    + 16 * n[8]
    + 8 * n[9]
    + 4 * n[10]
    + 2 * n[11]
}

// Whether this counts `total` codewords by their sizes.
spec fn is_histogram(per_size: [Int; max_code_bits + 1], total: Int) -> Bool {
  per_size[0] == 0
    and (every count in per_size { 0 <= count <= total })
    and word_count(per_size) == total
}

// What `code_sizes` sorts a symbol by.
spec fn key_of(counts: [u32], symbol: Int) -> Int {
  require 0 <= symbol < counts.size

  counts[symbol] * (1 << symbol_bits) + symbol
}

spec fn is_key(key: Int) -> Bool {
  0 <= key < 1 << 41 and key % (1 << symbol_bits) < symbol_count
}
