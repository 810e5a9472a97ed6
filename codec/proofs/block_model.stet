// What a Packer and an Unpacker are proved to follow.
part of block_coder

// All that the two ends have to agree on between blocks.
pub spec data CoderModel { guesses: GuessModel, code: CodeModel }

pub spec fn first_coder(settings: Settings) -> CoderModel {
  CoderModel { guesses: guesser.first_guesses(settings), code: prefix_code.first_code() }
}

pub spec fn CoderModel.is_sound(self) -> Bool { @guesses.is_sound() and @code.is_sound(0) }

pub spec fn CoderModel.block_size(self) -> Int { @guesses.block_size }

spec fn CoderModel.tokens_for(self, block: [u8]) -> [Token] {
  @guesses.with_room().tokens_for(block)
}

pub spec fn CoderModel.packed(self, block: [u8]) -> [u8] {
  opaque

  bytes_holding(bits_for(@code.sizes, @tokens_for(block)))
}

// The state after a block, whether it's sent packed or plain.
pub spec fn CoderModel.after(self, block: [u8]) -> CoderModel {
  opaque

  tokens = @tokens_for(block)
  CoderModel {
    guesses: @guesses.with_room().after_all(tokens),
    code: counting_all(@code, tokens).after_block(block.size),
  }
}

// Whether the history ends with a block.
pub spec fn CoderModel.ends_with(self, block: [u8]) -> Bool {
  history = @guesses.history
  block.size <= history.size and history[history.size - block.size..] == block
}

pub proof fn block_is_kept(model: CoderModel, block: [u8]) {
  require model.is_sound(), block.size <= model.block_size()
  claim model.after(block).ends_with(block)

  guesser.tokens_restore_block(model.guesses.with_room(), block)
}

spec fn symbol_for(token: Token) -> Int {
  claim 0 <= result < symbol_count

  match token {
    :literal(byte) => byte
    :guessed(by, size) => (if by is :long { 256 } else { 320 }) + min(size, 65) - 2
    :end => 384
  }
}

spec fn counting_all(code: CodeModel, tokens: [Token]) -> CodeModel {
  claim result.sizes == code.sizes
  claim if code.is_sound(0) and tokens.size <= 1 << 20 { result.is_sound(tokens.size) }

  last = tokens.last() else return code
  counting_all(code, tokens[..tokens.size - 1]).counting(symbol_for(last))
}

spec fn codeword_bits(sizes: [u8], token: Token) -> [Bool] {
  symbol = symbol_for(token)
  bits_of(u16.wrap(word_of(sizes, symbol)), sizes.get(symbol) else 0)
}

spec fn extra_bits(token: Token) -> [Bool] {
  if token is :guessed(_, size) and size >= 65 { bits_of(u16(size - 65), 10) } else { [] }
}

spec fn token_bits(sizes: [u8], token: Token) -> [Bool] {
  opaque

  codeword_bits(sizes, token) + extra_bits(token)
}

spec fn bits_for(sizes: [u8], tokens: [Token]) -> [Bool] {
  last = tokens.last() else return []
  bits_for(sizes, tokens[..tokens.size - 1]) + token_bits(sizes, last)
}
