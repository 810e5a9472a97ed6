// What a Packer and an Unpacker are proved to follow.
part of block_coder

// All that the two ends have to agree on between blocks.
pub spec data CoderModel { guesses: GuessModel, code: CodeModel }

pub spec fn first_coder(settings: Settings) -> CoderModel {
  CoderModel { guesses: guesser.first_guesses(settings), code: prefix_code.first_code() }
}

pub spec fn CoderModel.is_sound(self) -> Bool { @guesses.is_sound() and @code.is_sound(0) }

pub spec fn CoderModel.block_size(self) -> Int { @guesses.block_size }

spec fn CoderModel.tokens_for(self, block: [u8]) -> [Token] {
  @guesses.with_room().tokens_for(block)
}

pub spec fn CoderModel.packed(self, block: [u8]) -> [u8] {
  opaque

  claim if @is_sound() { result.size > 0 }

  bytes_holding(bits_for(@code.sizes, @tokens_for(block)))
}

// The state after a block, whether it's sent packed or plain.
pub spec fn CoderModel.after(self, block: [u8]) -> CoderModel {
  opaque

  tokens = @tokens_for(block)
  CoderModel {
    guesses: @guesses.with_room().after_all(tokens),
    code: counting_all(@code, tokens).after_block(block.size),
  }
}

// Whether the history ends with a block.
pub spec fn CoderModel.ends_with(self, block: [u8]) -> Bool {
  history = @guesses.history
  block.size <= history.size and history[history.size - block.size..] == block
}

pub proof fn block_is_kept(model: CoderModel, block: [u8]) {
  require model.is_sound(), block.size <= model.block_size()
  claim model.after(block).ends_with(block)

  guesser.tokens_restore_block(model.guesses.with_room(), block)
}

spec fn symbol_for(token: Token) -> Int {
  claim 0 <= result < symbol_count

  match token {
    :literal(byte) => byte
    :guessed(by, size) => (if by is :long { 256 } else { 320 }) + min(size, 65) - 2
    :end => 384
  }
}

spec fn counting_all(code: CodeModel, tokens: [Token]) -> CodeModel {
  claim result.sizes == code.sizes

  last = tokens.last() else return code
  counting_all(code, tokens[..tokens.size - 1]).counting(symbol_for(last))
}

// Each token adds one to one count.
proof fn counts_are_sound(code: CodeModel, tokens: [Token], most: Int) {
  require code.is_sound(0), tokens.size <= most <= 2 * max_block_size
  decreases tokens.size
  claim counting_all(code, tokens).is_sound(most)

  if tokens.size > 0 { counts_are_sound(code, tokens[..tokens.size - 1], most - 1) }
}

spec fn codeword_bits(sizes: [u8], token: Token) -> [Bool] {
  symbol = symbol_for(token)
  bits_of(u16.wrap(word_of(sizes, symbol)), sizes.get(symbol) else 0)
}

spec fn extra_bits(token: Token) -> [Bool] {
  if token is :guessed(_, size) and size >= 65 { bits_of(u16(size - 65), 10) } else { [] }
}

spec fn token_bits(sizes: [u8], token: Token) -> [Bool] {
  opaque

  claim if is_prefix_code(sizes) { result.size > 0 }

  codeword_bits(sizes, token) + extra_bits(token)
}

spec fn bits_for(sizes: [u8], tokens: [Token]) -> [Bool] {
  last = tokens.last() else return []
  bits_for(sizes, tokens[..tokens.size - 1]) + token_bits(sizes, last)
}

// Whether a sender in this state would have packed `block` as `body`.
pub spec fn CoderModel.packs(self, block: [u8], body: [u8]) -> Bool {
  body.size < block.size <= @block_size() and body == @packed(block)
}

// Whether a token's bits come next, and end before the buffer's padding.
spec fn is_next(token: Token, sizes: [u8], buffer: [u8], position: Int) -> Bool {
  has_bits(buffer, position, token_bits(sizes, token))
    and position + token_bits(sizes, token).size <= 8 * (buffer.size - bits.padding)
}

proof fn bits_are_in_order(sizes: [u8], tokens: [Token], done: Int) {
  require 0 <= done <= tokens.size
  decreases tokens.size
  claim bits_for(sizes, tokens[..done]).is_prefix_of(bits_for(sizes, tokens))

  if done < tokens.size { bits_are_in_order(sizes, tokens[..tokens.size - 1], done) }
}

// Whether `done` are a block's first tokens, short of its end, and their bits stop at `position`.
spec fn has_read(model: CoderModel, block: [u8], done: [Token], position: Int) -> Bool {
  tokens = model.tokens_for(block)
  done.size < tokens.size
    and done.is_prefix_of(tokens)
    and position == bits_for(model.code.sizes, done).size
}

// Whether the block's next token comes next in the buffer, and doesn't overfill the block.
spec fn is_reading(
  model: CoderModel,
  block: [u8],
  done: [Token],
  buffer: [u8],
  position: Int,
) -> Bool {
  tokens = model.tokens_for(block)
  token = tokens.get(done.size) else return false
  is_next(token, model.code.sizes, buffer, position)
    and done.sum(each => size_of(each)) + size_of(token) <= block.size
    and if token is :end {
      done + [token] == tokens
    } else {
      has_read(model, block, done + [token], position + token_bits(model.code.sizes, token).size)
    }
}

proof fn sent_token_is_next(
  model: CoderModel,
  block: [u8],
  buffer: [u8],
  size: Int,
  done: [Token],
  position: Int,
) {
  require model.is_sound(),
    0 <= size <= buffer.size - bits.padding,
    model.packs(block, buffer[..size])
  require has_read(model, block, done, position)
  claim is_reading(model, block, done, buffer, position)

  tokens = model.tokens_for(block)
  sizes = model.code.sizes
  guesser.tokens_restore_block(model.guesses.with_room(), block)
  bits.bytes_have_bits(buffer, bits_for(sizes, tokens))
  bits_are_in_order(sizes, tokens, done.size + 1)
  prove tokens[..done.size + 1].sum(token => size_of(token)) <= block.size
}

proof fn sent_block_is_read(model: CoderModel, block: [u8], body: [u8]) {
  require model.is_sound(), model.packs(block, body)

  spec start = model.guesses.with_room()
  spec tokens = model.tokens_for(block)
  claim start.after_all(tokens).history.size == start.history.size + block.size
  claim body.size == (bits_for(model.code.sizes, tokens).size + 7) / 8

  guesser.tokens_restore_block(start, block)
}

// A token's bits are its codeword's, and then any extra ones.
proof fn fields_are_next(token: Token, sizes: [u8], buffer: [u8], position: Int) {
  require is_prefix_code(sizes), is_next(token, sizes, buffer, position)

  spec size = sizes[symbol_for(token)]
  claim has_bits(buffer, position, codeword_bits(sizes, token))
  claim has_bits(buffer, position + size, extra_bits(token))
  claim token_bits(sizes, token).size == size + extra_bits(token).size
}

pub spec fn Packer.model(self) -> CoderModel {
  CoderModel { guesses: @guesser.model(), code: @code.model() }
}

pub spec fn Packer.first_model(self) -> CoderModel {
  CoderModel { guesses: @guesser.first_model(), code: prefix_code.first_code() }
}

pub spec fn Packer.heap_size(self) -> Int { @guesser.heap_size() + @code.table_size() }

pub spec fn Unpacker.model(self) -> CoderModel {
  CoderModel { guesses: @guesser.model(), code: @code.model() }
}

// This holds until `unpack` refuses a block.
pub spec fn Unpacker.is_sound(self) -> Bool { @model().is_sound() and @code.is_built() }

pub spec fn Unpacker.first_model(self) -> CoderModel {
  CoderModel { guesses: @guesser.first_model(), code: prefix_code.first_code() }
}

pub spec fn Unpacker.heap_size(self) -> Int { @guesser.heap_size() + @code.table_size() }
