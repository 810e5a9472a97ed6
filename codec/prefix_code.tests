fn code_for(counts: [(Symbol, u32)]) -> Encoder {
  var code = Encoder()
  for (symbol, count) in counts { code.tally.counts[symbol] = count }
  code.rebuild()
  code
}

// Every symbol reads back whatever follows it, and no pattern of bits is left without a symbol.
fn expect_complete(code: Encoder) {
  expect code.codewords.sum(word => 4096 >> word.size) == 4096
  var decoder = Decoder()
  decoder.tally = code.tally
  decoder.rebuild()
  for symbol, word in code.codewords {
    bits = Int(word.bits) << (12 - word.size)
    for entry in [decoder.decode(bits), decoder.decode(bits | (4095 >> word.size))] {
      expect entry.symbol() == symbol and entry.size() == word.size
    }
  }
}

test "any counts give a complete prefix code" (counts: List<(Symbol, u32)>) {
  expect_complete(code_for(counts))
}

test "counts that would make a deep tree still give codewords of at most 12 bits" {
  steep = List.filled_by(each(1..32), i => (Symbol(i), u32(1) << i))
  expect_complete(code_for(steep))
}

test "a new code is nearly flat" { expect Encoder().codewords.all(word => word.size is 8 | 9) }

test "commoner symbols get shorter codewords" {
  code = code_for([(1, 8000), (2, 4000), (3, 2000)])
  expect [1, 2, 3, 4].map(symbol => code.codeword(symbol).size) == [1, 2, 3, 12]
}

test "the code follows a change in the text" {
  var code = Encoder()
  for symbol in [1, 2] {
    for _ in 0..12 {
      for _ in 0..1000 { code.count(symbol) }
      code.end_block(longest_interval)
    }

    expect code.codeword(symbol).size == 1
  }

  expect code.codeword(1).size > 8
}
