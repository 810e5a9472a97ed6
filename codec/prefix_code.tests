import ./plain_code { PlainCode, plain_codewords }

fn code_for(counts: [(Symbol, u32)]) -> Encoder {
  var code = Encoder()
  for (symbol, count) in counts { code.tally.counts[symbol] = count }
  code.rebuild()
  code
}

// Whether the receiver reads what the sender writes, and will go on doing so.
pub fn codes_agree(receiver: Decoder, sender: Encoder) -> Bool {
  for symbol, word in sender.codewords {
    start = Int(word.bits) * span_of(word.size)
    entries = receiver.lookup.slice(start, start + span_of(word.size)) else return false
    if entries.any(entry => entry != Entry(symbol, word.size)) { return false }
  }

  receiver.tally == sender.tally
}

// Every symbol reads back whatever follows it, and no pattern of bits is left without a symbol.
fn expect_complete(code: Encoder) {
  expect code.codewords.sum(word => 4096 >> word.size) == 4096
  var decoder = Decoder()
  decoder.tally = code.tally
  decoder.rebuild()
  for symbol, word in code.codewords {
    bits = Int(word.bits) << (12 - word.size)
    for entry in [decoder.decode(bits), decoder.decode(bits | (4095 >> word.size))] {
      expect entry.symbol() == symbol and entry.size() == word.size
    }
  }
}

test "any counts give a complete prefix code" (counts: List<(Symbol, u32)>) {
  expect_complete(code_for(counts))
}

test "counts that would make a deep tree still give codewords of at most 12 bits" {
  steep = List.filled_by(each(1..32), i => (Symbol(i), u32(1) << i))
  expect_complete(code_for(steep))
}

test "a new code is nearly flat" { expect Encoder().codewords.all(word => word.size is 8 | 9) }

test "commoner symbols get shorter codewords" {
  code = code_for([(1, 8000), (2, 4000), (3, 2000)])
  expect [1, 2, 3, 4].map(symbol => code.codeword(symbol).size) == [1, 2, 3, 12]
}

test "the code follows a change in the text" {
  var code = Encoder()
  for symbol in [1, 2] {
    for _ in 0..12 {
      for _ in 0..1000 { code.count(symbol) }
      code.end_block(longest_interval)
    }

    expect code.codeword(symbol).size == 1
  }

  expect code.codeword(1).size > 8
}

fn Encoder.codewords_as_text(self) -> List<Text> {
  @codewords.map(word => Int(word.bits).to_radix(2, word.size))
}

fn expect_plain_codewords(counts: [u32; symbol_count]) {
  var code = Encoder()
  code.tally.counts = counts
  code.rebuild()
  expect code.codewords_as_text() == plain_codewords(counts.map(count => Int(count)))
}

test "the codewords match the plain version's" (changes: List<(Symbol, u32)>, period: u8) {
  // The background has many ties, and anything from no unseen symbols to all of them.
  var counts = [u32(0); symbol_count]
  least = each(0, 1)
  for symbol, edit count in counts { count = u32(least + symbol % (1 + Int(period))) }
  for (symbol, count) in changes { counts[symbol] = count }
  expect_plain_codewords(counts)
}

test "the codewords match the plain version's when the tree is too deep" {
  var counts = [u32(0); symbol_count]
  for symbol in 0..each(1..32) { counts[symbol] = u32(1) << symbol }
  expect_plain_codewords(counts)
}

test "the code is rebuilt just when the plain version's is, even after the intervals stop growing" {
  var code = Encoder(), plain = PlainCode()
  for block in 0..200 {
    for _ in 0..100 {
      code.count(block)
      plain.count(block)
    }

    size = if block < 20 { 128 } else { 16_384 - block % 2 }
    code.end_block(size)
    plain.end_block(size)
    expect code.codewords_as_text() == plain.codewords
  }
}
