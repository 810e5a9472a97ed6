// A slow and obvious version of the prefix code. It shares nothing with the real one, not even a
// constant, so that comparing the two shows a slip in either.

pub type PlainCode {
  counts: List<Int>,
  interval: Int = 256,
  bytes_seen: Int = 0,
  pub readonly codewords: List<Text>,
}

pub fn PlainCode.new() -> PlainCode {
  counts = List.filled(385, 0)
  PlainCode { codewords: plain_codewords(counts), counts }
}

pub fn PlainCode.count(edit self, symbol: Int) { @counts[symbol] += 1 }

pub fn PlainCode.end_block(edit self, block_size: Int) {
  @bytes_seen += block_size
  if @bytes_seen < @interval { return }

  @codewords = plain_codewords(@counts)
  @counts = @counts.map(count => count / 2)
  @interval = min(2 * @interval, 262_144)
  @bytes_seen = 0
}

// Each symbol's codeword, as a text of zeros and ones. They count up from zero, shortest first.
pub fn plain_codewords(counts: [Int]) -> List<Text> {
  sizes = plain_sizes(counts)
  var codewords = List<Text>.filled(counts.size, ""), next = 0
  for size in 1..=12 {
    next *= 2
    for symbol in 0..counts.size {
      if sizes[symbol] == size {
        codewords[symbol] = next.to_radix(2, size)
        next += 1
      }
    }
  }

  codewords
}

// The rarest symbols get the longest codewords.
fn plain_sizes(counts: [Int]) -> List<Int> {
  total = counts.sum()
  symbols = List.filled_by(counts.size, symbol => symbol).sorted_by(symbol => counts[symbol])
  depths = leaf_depths(symbols.map(symbol => counts[symbol] * 4096 + total + 1))
  var sizes = List.filled(counts.size, 0)
  for rank, size in limited(depths).sorted().reversed() { sizes[symbols[rank]] = size }
  sizes
}

// Builds the whole Huffman tree, and finds each leaf's depth from its parent's.
fn leaf_depths(leaves: [Int]) -> List<Int> {
  var weights = copy leaves, parents = List.filled(2 * leaves.size - 1, 0)
  var leaf = 0, branch = leaves.size
  for parent in leaves.size..parents.size {
    weights.push(0)
    for _ in 0..2 {
      is_leaf = leaf < leaves.size and (branch == parent or weights[leaf] <= weights[branch])
      edit lightest = if is_leaf { leaf } else { branch }
      weights[parent] += weights[lightest]
      parents[lightest] = parent
      lightest += 1
    }
  }

  var depths = List.filled(parents.size, 0)
  for node in reverse 0..depths.size - 1 { depths[node] = depths[parents[node]] + 1 }
  copy depths[..leaves.size]
}

// Raises leaves to a depth of 12. While they don't fit, one of those moves next to the deepest leaf
// above it.
fn limited(depths: [Int]) -> List<Int> {
  var sizes = depths.map(depth => min(depth, 12)).sorted()
  while sizes.sum(size => 2.pow(12 - size)) > 4096 {
    above = sizes.count(size => size < 12) - 1
    sizes[above] += 1
    sizes[above + 1] = sizes[above]
  }

  sizes
}
