// What the guesser is proved to follow at both ends. It has one width of position, no padding, and
// takes a byte at a time.
part of guesser

pub spec data TableModel { multiplier: u64, shift: Shift, positions: [Int] }

pub spec data GuessModel {
  history: [u8],
  history_size: Int,
  block_size: Int,
  long: TableModel,
  short: TableModel,
}

pub spec fn first_guesses(settings: Settings) -> GuessModel {
  GuessModel {
    history: repeated_byte(0, max_context),
    history_size: settings.history_size(),
    block_size: settings.block_size(),
    long: first_table(settings.long_context, settings.long_table_bits),
    short: first_table(settings.short_context, settings.short_table_bits),
  }
}

spec fn first_table(context_size: ContextSize, bits: TableBits) -> TableModel {
  unused_bits = 64 - 8 * context_size
  multiplier = ((u64(0x9e37_79b9_7f4a_7c15) >> unused_bits) | 1) <<% unused_bits
  TableModel { multiplier, shift: 64 - bits, positions: range_list(0, 1 << bits).map(_ => 0) }
}

// This is all that restoring needs of the tables. A slot may hold any earlier position, so it
// doesn't matter which contexts collide.
pub spec fn GuessModel.is_sound(self) -> Bool {
  max_context <= @history.size <= @history_size
    and 2 * max(@block_size, max_context) <= @history_size
    and @long.is_before(@history.size)
    and @short.is_before(@history.size)
}

spec fn TableModel.is_before(self, end: Int) -> Bool {
  every position in @positions { 0 <= position < end }
}

spec fn TableModel.slot(self, context: u64) -> Int { Int((context *% @multiplier) >> @shift) }

spec fn TableModel.guess(self, context: u64) -> Int { @positions.get(@slot(context)) else 0 }

spec fn TableModel.noting(self, context: u64, at: Int) -> TableModel {
  slot = @slot(context)
  if slot >= @positions.size { return self }
  TableModel { ..self, positions: @positions.with_item_at(slot, at) }
}

spec fn TableModel.slid(self, distance: Int) -> TableModel {
  TableModel { ..self, positions: @positions.map(position => max(position - distance, 0)) }
}

// The state in which the next block starts.
pub spec fn GuessModel.with_room(self) -> GuessModel {
  opaque

  claim if @is_sound() {
    result.is_sound() and result.history.size + @block_size <= @history_size
  }

  claim result.block_size == @block_size and result.history_size == @history_size

  distance = @history.size - @history_size / 2
  if @history.size + @block_size <= @history_size or not (0 <= distance <= @history.size) {
    return self
  }

  GuessModel {
    ..self,
    history: @history[distance..],
    long: @long.slid(distance),
    short: @short.slid(distance),
  }
}

spec fn context_of(history: [u8]) -> u64 {
  opaque

  if history.size < max_context { 0 } else { history[history.size - max_context..].load_be64(0) }
}

spec fn GuessModel.guess(self, by: Context) -> Int {
  table = if by is :long { @long } else { @short }
  table.guess(context_of(@history))
}

// How many bytes a token stands for.
pub spec fn size_of(token: Token) -> Int {
  claim result >= 0 and (result == 0) == (token is :end)

  match token {
    :literal(_) => 1
    :guessed(_, size) => size
    :end => 0
  }
}

// The receiver's rule: what a token does to the history and the tables.
spec fn GuessModel.after(self, token: Token) -> GuessModel {
  opaque

  claim result.history.size == @history.size + size_of(token)
  claim result.block_size == @block_size and result.history_size == @history_size
  claim if @is_sound() and result.history.size <= @history_size { result.is_sound() }

  match token {
    :literal(byte) => @moved_to(@history + [byte])
    :guessed(by, size) => @moved_to(repeating(@history, @guess(by), size))
    :end => self
  }
}

spec fn GuessModel.moved_to(self, history: [u8]) -> GuessModel {
  context = context_of(@history)
  GuessModel {
    ..self,
    history,
    long: @long.noting(context, @history.size),
    short: @short.noting(context, @history.size),
  }
}

// Adds the bytes that start at `from`, which may run on into those that it adds.
spec fn repeating(history: [u8], from: Int, size: Int) -> [u8] {
  decreases size
  claim result.size == history.size + max(size, 0)

  if size <= 0 { return history }
  before = repeating(history, from, size - 1)
  before + [before.get(from + size - 1) else 0]
}

pub spec fn GuessModel.after_all(self, tokens: [Token]) -> GuessModel {
  last = tokens.last() else return self
  @after_all(tokens[..tokens.size - 1]).after(last)
}

// The sender's rule: which token comes next, when the rest of the block is `rest`.
spec fn GuessModel.next_token(self, rest: [u8]) -> Token {
  opaque

  claim size_of(result) <= rest.size and (result is :end) == (rest.size == 0)

  first = rest.first() else return :end
  limit = min(rest.size, max_match)
  long = right_bytes(@history + rest, @guess(:long), @history.size, limit)
  short = right_bytes(@history + rest, @guess(:short), @history.size, limit)
  if long >= min_match {
    :guessed(:long, long)
  } else if short >= min_match {
    :guessed(:short, short)
  } else {
    :literal(first)
  }
}

// How many of the `limit` bytes at `at` a guess gets right, before its first wrong one.
spec fn right_bytes(text: [u8], guess: Int, at: Int, limit: Int) -> Int {
  decreases limit
  claim 0 <= result <= max(limit, 0)
  claim if 0 <= guess < at and 0 <= limit <= text.size - at {
    is_match(text, guess, at, limit, result)
  }

  if limit <= 0 { return 0 }
  before = right_bytes(text, guess, at, limit - 1)
  if before == limit - 1 and text.get(guess + before) == text.get(at + before) {
    limit
  } else {
    before
  }
}

spec fn repeats(text: [u8], guess: Int, at: Int, size: Int) -> Bool {
  0 <= guess < at
    and 0 <= size <= text.size - at
    and every k in at..at + size { text[k] == text[k - at + guess] }
}

spec fn is_match(text: [u8], guess: Int, at: Int, limit: Int, size: Int) -> Bool {
  size <= limit <= text.size - at
    and repeats(text, guess, at, size)
    and (size == limit or text[guess + size] != text[at + size])
}

pub spec fn GuessModel.tokens_for(self, block: [u8]) -> [Token] {
  decreases block.size
  claim result.size > 0

  token = @next_token(block)
  if token is :end { [token] } else { [token] + @after(token).tokens_for(block[size_of(token)..]) }
}

// The tokens that the sender chooses restore its block, whatever earlier positions the tables hold.
pub proof fn tokens_restore_block(model: GuessModel, block: [u8]) {
  require model.is_sound(), model.history.size + block.size <= model.history_size
  decreases block.size

  spec tokens = model.tokens_for(block)
  claim model.after_all(tokens).history == model.history + block
  claim tokens.sum(token => size_of(token)) == block.size
  claim tokens.size > 0 and every i, token in tokens { (token is :end) == (i == tokens.size - 1) }

  token = model.next_token(block)
  token_restores_bytes(model, block)
  if token is not :end {
    rest = block[size_of(token)..]
    tokens_restore_block(model.after(token), rest)
    first_token_first(model, token, model.after(token).tokens_for(rest))
  }
}

proof fn token_restores_bytes(model: GuessModel, rest: [u8]) {
  require model.is_sound()

  spec token = model.next_token(rest)
  claim model.after(token).history == model.history + rest[..size_of(token)]

  if token is :guessed(by, size) {
    repeats_are_restored(model.history + rest, model.guess(by), model.history.size, size)
  }
}

proof fn repeats_are_restored(text: [u8], guess: Int, at: Int, size: Int) {
  require repeats(text, guess, at, size)
  decreases size
  claim repeating(text[..at], guess, size) == text[..at + size]

  if size > 0 { repeats_are_restored(text, guess, at, size - 1) }
}

proof fn first_token_first(model: GuessModel, first: Token, rest: [Token]) {
  decreases rest.size
  claim model.after_all([first] + rest) == model.after(first).after_all(rest)

  if rest.size > 0 { first_token_first(model, first, rest[..rest.size - 1]) }
}
