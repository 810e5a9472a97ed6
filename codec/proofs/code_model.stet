// What both halves of the prefix code are proved to follow.
part of prefix_code

// The sizes of the codewords in use, and the Tally from which the next ones will come.
pub spec data CodeModel { sizes: [u8], counts: [u32], interval: Int, bytes_since_rebuild: Int }

pub spec fn first_code() -> CodeModel {
  counts = [u32(0); symbol_count]
  CodeModel { sizes: code_sizes(counts), counts, interval: first_interval, bytes_since_rebuild: 0 }
}

pub spec fn CodeModel.counting(self, symbol: Int) -> CodeModel {
  count = @counts.get(symbol) else return self
  if count == u32.max_value() { return self }
  CodeModel { ..self, counts: @counts.with_item_at(symbol, count + 1) }
}

pub spec fn CodeModel.after_block(self, block_size: Int) -> CodeModel {
  bytes_since_rebuild = @bytes_since_rebuild + block_size
  if bytes_since_rebuild < @interval or @counts.size != symbol_count {
    return CodeModel { ..self, bytes_since_rebuild }
  }

  CodeModel {
    sizes: code_sizes(@counts),
    counts: @counts.map(count => u32(count / 2)),
    interval: min(2 * @interval, longest_interval),
    bytes_since_rebuild: 0,
  }
}

// Whether the counts are far from overflowing, with `pending` symbols counted since the last block
// ended. A block has at most two symbols for each byte, and halving brings a count back to 2^20.
pub spec fn CodeModel.is_sound(self, pending: Int) -> Bool {
  opaque

  claim if result { is_prefix_code(@sizes) and @counts.size == symbol_count }

  is_prefix_code(@sizes)
    and @counts.size == symbol_count
    and 0 <= @bytes_since_rebuild < @interval <= longest_interval
    and every count in @counts { count <= (1 << 20) + 2 * @bytes_since_rebuild + pending }
}

// A symbol's codeword, as a number.
pub spec fn word_of(sizes: [u8], symbol: Int) -> Int {
  opaque

  size = sizes.get(symbol) else return 0
  if size > max_code_bits { 0 } else { start_of(sizes, symbol) >> (max_code_bits - size) }
}

// A symbol's entries come after those of all shorter codewords, and of earlier ones of its size.
spec fn start_of(sizes: [u8], symbol: Int) -> Int {
  require 0 <= symbol < sizes.size

  entries_below(sizes, sizes[symbol]) + entries_at(sizes[..symbol], sizes[symbol])
}

// How many entries go to codewords of this size.
spec fn entries_at(sizes: [u8], size: Int) -> Int {
  claim result >= 0

  last = sizes.last() else return 0
  entries_at(sizes[..sizes.size - 1], size) + if last == size { span(size) } else { 0 }
}

// How many entries go to shorter codewords.
spec fn entries_below(sizes: [u8], size: Int) -> Int {
  claim result >= 0

  last = sizes.last() else return 0
  entries_below(sizes[..sizes.size - 1], size) + if last < size { span(last) } else { 0 }
}

proof fn entries_add_up(sizes: [u8], size: Int) {
  claim entries_below(sizes, size + 1) == entries_below(sizes, size) + entries_at(sizes, size)
}

proof fn entries_rise(sizes: [u8], low: Int, high: Int) {
  require low <= high
  claim entries_below(sizes, low) <= entries_below(sizes, high) <= sizes.sum(size => span(size))
}

proof fn none_are_empty(sizes: [u8]) { claim entries_below(sizes, 1) == 0 }

proof fn entries_so_far(sizes: [u8], done: Int, size: Int) {
  require 0 <= done <= sizes.size
  decreases sizes.size
  claim entries_at(sizes[..done], size) <= entries_at(sizes, size)

  if done < sizes.size { entries_so_far(sizes[..sizes.size - 1], done, size) }
}

proof fn entries_are_aligned(sizes: [u8], size: Int) {
  require 1 <= size <= max_code_bits
  decreases sizes.size
  claim entries_below(sizes, size) % span(size) == 0
  claim entries_at(sizes, size) % span(size) == 0

  if sizes.size > 0 { entries_are_aligned(sizes[..sizes.size - 1], size) }
}

// A symbol's entries lie among those of its size, which are inside the table.
proof fn entries_fit(sizes: [u8], symbol: Int) {
  require is_prefix_code(sizes), 0 <= symbol < symbol_count

  spec size = sizes[symbol]
  claim start_of(sizes, symbol) + span(size) <= entries_below(sizes, size + 1) <= lookup_size

  entries_so_far(sizes, symbol + 1, size)
  entries_rise(sizes, size + 1, size + 1)
}

proof fn entries_are_apart(sizes: [u8], earlier: Int, later: Int) {
  require is_prefix_code(sizes), 0 <= earlier < later < symbol_count
  claim start_of(sizes, earlier) + span(sizes[earlier]) <= start_of(sizes, later)
    or start_of(sizes, later) + span(sizes[later]) <= start_of(sizes, earlier)

  entries_fit(sizes, later)
  if sizes[earlier] < sizes[later] { entries_rise(sizes, sizes[earlier] + 1, sizes[later]) }
  entries_so_far(sizes[..later], earlier + 1, sizes[later])
}

pub proof fn word_fits(sizes: [u8], symbol: Int) {
  require is_prefix_code(sizes), 0 <= symbol < symbol_count
  claim 0 <= word_of(sizes, symbol) < 1 << sizes[symbol]

  entries_fit(sizes, symbol)
}

pub spec fn starts_with_word(bits: Int, sizes: [u8], symbol: Int) -> Bool {
  size = sizes.get(symbol) else return false
  size <= max_code_bits and bits >> (max_code_bits - size) == word_of(sizes, symbol)
}

// Any 12 bits that start with a symbol's codeword pick one of its entries.
proof fn word_picks_entry(sizes: [u8], symbol: Int, bits: Int) {
  require is_prefix_code(sizes), 0 <= symbol < symbol_count, 0 <= bits < lookup_size
  require starts_with_word(bits, sizes, symbol)
  claim start_of(sizes, symbol) <= bits < start_of(sizes, symbol) + span(sizes[symbol]) by {
    cases sizes[symbol]
  }

  entries_are_aligned(sizes, sizes[symbol])
  entries_are_aligned(sizes[..symbol], sizes[symbol])
}

// Whether the first `done` symbols have their codewords.
spec fn has_codewords(codewords: [Codeword], sizes: [u8], done: Int) -> Bool {
  done <= sizes.size == codewords.size and every symbol in 0..done {
    codewords[symbol].size == sizes[symbol] and codewords[symbol].bits == word_of(sizes, symbol)
  }
}

// Whether the first `done` symbols have their entries.
spec fn has_entries(lookup: [Entry], sizes: [u8], done: Int) -> Bool {
  done <= sizes.size and every symbol in 0..done {
    every at in 0..lookup.size {
      if start_of(sizes, symbol) <= at < start_of(sizes, symbol) + span(sizes[symbol]) {
        lookup[at].symbol() == symbol and lookup[at].size() == sizes[symbol]
      }
    }
  }
}

pub spec fn Encoder.model(self) -> CodeModel { @tally.model(@sizes) }

pub spec fn Encoder.is_built(self) -> Bool {
  opaque

  has_codewords(@codewords, @sizes, symbol_count)
}

pub spec fn Encoder.table_size(self) -> Int { 4 * @tally.counts.size + 4 * @codewords.size }

pub spec fn Decoder.model(self) -> CodeModel { @tally.model(@sizes) }

pub spec fn Decoder.is_built(self) -> Bool {
  opaque

  has_entries(@lookup, @sizes, symbol_count)
}

pub spec fn Decoder.table_size(self) -> Int { 4 * @tally.counts.size + 2 * @lookup.size }

spec fn Tally.model(self, sizes: [u8]) -> CodeModel {
  CodeModel {
    sizes,
    counts: @counts,
    interval: @interval,
    bytes_since_rebuild: @bytes_since_rebuild,
  }
}
