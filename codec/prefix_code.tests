fn code_for(counts: [(Symbol, u32)]) -> Encoder {
  var code = Encoder()
  for (symbol, count) in counts { code.tally.counts[symbol] = count }
  code.rebuild()
  code
}

// Every symbol reads back whatever follows it, and no pattern of bits is left without a symbol.
fn expect_complete(code: Encoder) {
  expect code.codewords.sum(word => 4096 >> word.size) == 4096
  var decoder = Decoder()
  decoder.tally = code.tally
  decoder.rebuild()
  for symbol, word in code.codewords {
    bits = Int(word.bits) << (12 - word.size)
    for entry in [decoder.decode(bits), decoder.decode(bits | (4095 >> word.size))] {
      expect entry.symbol() == symbol and entry.size() == word.size
    }
  }
}

test "any counts give a complete prefix code" (counts: List<(Symbol, u32)>) {
  expect_complete(code_for(counts))
}

test "counts that would make a deep tree still give codewords of at most 12 bits" {
  steep = List.filled_by(each(1..32), i => (Symbol(i), u32(1) << i))
  expect_complete(code_for(steep))
}

test "a new code is nearly flat" { expect Encoder().codewords.all(word => word.size is 8 | 9) }

test "commoner symbols get shorter codewords" {
  code = code_for([(1, 8000), (2, 4000), (3, 2000)])
  expect [1, 2, 3, 4].map(symbol => code.codeword(symbol).size) == [1, 2, 3, 12]
}

test "the code follows a change in the text" {
  var code = Encoder()
  for symbol in [1, 2] {
    for _ in 0..12 {
      for _ in 0..1000 { code.count(symbol) }
      code.end_block(longest_interval)
    }

    expect code.codeword(symbol).size == 1
  }

  expect code.codeword(1).size > 8
}

// Sorts every symbol, builds the whole tree, and finds each leaf's depth from its parent's.
fn plain_code_sizes(counts: [u32]) -> List<u8> {
  total = counts.sum(count => Int(count))
  symbols = List.filled_by(symbol_count, symbol => symbol).sorted_by(symbol => counts[symbol])
  var weights = symbols.map(symbol => Int(counts[symbol]) * 4096 + total + 1)
  var parents = List.filled(2 * symbol_count - 1, 0), leaf = 0, branch = symbol_count
  for parent in symbol_count..parents.size {
    weights.push(0)
    for _ in 0..2 {
      is_leaf = leaf < symbol_count and (branch == parent or weights[leaf] <= weights[branch])
      edit lightest = if is_leaf { leaf } else { branch }
      weights[parent] += weights[lightest]
      parents[lightest] = parent
      lightest += 1
    }
  }

  var depths = List.filled(parents.size, 0), per_size = [0; 13]
  for node in reverse 0..depths.size - 1 { depths[node] = depths[parents[node]] + 1 }
  for depth in depths[..symbol_count] { per_size[min(depth, 12)] += 1 }
  fit_to_lookup(edit per_size)

  var sizes = List.filled(symbol_count, u8(0)), size = 12
  for symbol in symbols {
    while per_size[size] == 0 { size -= 1 }
    per_size[size] -= 1
    sizes[symbol] = u8(size)
  }

  sizes
}

test "the sizes match the plain version's" (changes: List<(Symbol, u32)>, period: u8) {
  // The background has many ties, and anything from no unseen symbols to all of them.
  var counts = [u32(0); symbol_count]
  least = each(0, 1)
  for symbol, edit count in counts { count = u32(least + symbol % (1 + Int(period))) }
  for (symbol, count) in changes { counts[symbol] = count }
  expect code_sizes(counts)[..] == plain_code_sizes(counts)
}
