// Ties a Guesser, and its Window's padded history and tables, to the model.
part of guesser

spec fn GuessTable.model(self) -> TableModel {
  TableModel {
    multiplier: @multiplier,
    shift: @shift,
    positions: @positions.map(position => position.index()),
  }
}

spec fn GuessTable.first_model(self) -> TableModel {
  TableModel {
    multiplier: @multiplier,
    shift: @shift,
    positions: range_list(0, 1 << (64 - @shift)).map(_ => 0),
  }
}

spec fn Window.first_model(self) -> GuessModel {
  GuessModel {
    history: repeated_byte(0, max_context),
    history_size: @history.size - padding,
    block_size: @block_size,
    long: @long.first_model(),
    short: @short.first_model(),
  }
}

// The model partway through a block, when the history has got as far as `at`.
spec fn Window.model_at(self, at: Int) -> GuessModel {
  require 0 <= at <= @history.size

  GuessModel {
    history: @history[..at],
    history_size: @history.size - padding,
    block_size: @block_size,
    long: @long.model(),
    short: @short.model(),
  }
}

spec fn Window.model(self) -> GuessModel { @model_at(@size) }

proof fn context_is_loaded(history: [u8], at: Int) {
  require max_context <= at <= history.size
  claim context_of(history[..at]) == history.load_be64(at - max_context)
}

// Whether `done` are the first tokens for a block, and lead to `now` with `rest` still to scan.
spec fn is_scanning(
  start: GuessModel,
  block: [u8],
  done: [Token],
  now: GuessModel,
  rest: [u8],
) -> Bool {
  opaque

  now == start.after_all(done) and done + now.tokens_for(rest) == start.tokens_for(block)
}

// Says what the sender's choice is, in the terms of its loop.
spec fn is_choice(token: Token, history: [u8], long: Int, short: Int, at: Int, end: Int) -> Bool {
  require 0 <= long < at, 0 <= short < at, at < end <= history.size

  limit = min(end - at, max_match)
  has_long = at + 1 < end and history[long] == history[at] and history[long + 1] == history[at + 1]
  has_short =
    at + 1 < end and history[short] == history[at] and history[short + 1] == history[at + 1]
  match token {
    :guessed(:long, size) => is_match(history, long, at, limit, size)
    :guessed(:short, size) => not has_long and is_match(history, short, at, limit, size)
    :literal(byte) => not has_long and not has_short and byte == history[at]
    :end => false
  }
}

proof fn match_is_unique(history: [u8], guess: Int, at: Int, end: Int, size: Int) {
  require 0 <= guess < at < end <= history.size

  spec limit = min(end - at, max_match)
  spec right = right_bytes(history[..end], guess, at, limit)
  claim if is_match(history, guess, at, limit, size) { right == size }
  claim (right >= 2)
    == (at + 1 < end and history[guess] == history[at] and history[guess + 1] == history[at + 1])
}

proof fn choice_is_next(now: GuessModel, history: [u8], end: Int, token: Token) {
  spec at = now.history.size

  require now.is_sound(), at < end <= history.size, now.history == history[..at]
  require is_choice(token, history, now.guess(:long), now.guess(:short), at, end)

  claim now.next_token(history[at..end]) == token
  claim now.after(token) == now.moved_to(history[..at + size_of(token)])

  match_is_unique(history, now.guess(:long), at, end, size_of(token))
  match_is_unique(history, now.guess(:short), at, end, size_of(token))
  token_restores_bytes(now, history[at..end])
}

proof fn scan_goes_on(start: GuessModel, block: [u8], done: [Token], now: GuessModel, rest: [u8]) {
  require is_scanning(start, block, done, now, rest)

  spec token = now.next_token(rest)
  claim if rest.size > 0 {
    is_scanning(start, block, done + [token], now.after(token), rest[size_of(token)..])
  }

  claim if rest.size == 0 {
    done + [:end] == start.tokens_for(block) and now == start.after_all(done + [:end])
  }
}

// A token has been restored if the bytes that it added are the ones that it names.
proof fn token_is_restored(now: GuessModel, history: [u8], token: Token) {
  spec at = now.history.size

  require token is not :end, at + size_of(token) <= history.size, now.history == history[..at]
  require if token is :literal(byte) { history[at] == byte }
  require if token is :guessed(by, size) { repeats(history, now.guess(by), at, size) }

  claim now.after(token) == now.moved_to(history[..at + size_of(token)])

  if token is :guessed(by, size) { repeats_are_restored(history, now.guess(by), at, size) }
}

proof fn context_has_bytes(history: [u8], at: Int) {
  require 0 <= at, at + 8 <= history.size
  claim every k in 0..8 { byte_of(history.load_be64(at), k) == history[at + 7 - k] }
}

// The context after `size` more bytes has the lowest bytes of `newest`, under the old ones.
spec fn shifted_in(context: u64, newest: u64, size: Int) -> u64 {
  opaque

  require size > 0
  claim every k in 0..8 {
    byte_of(result, k) == if k < size { byte_of(newest, k) } else { byte_of(context, k - size) }
  } by {
    cases min(size, 8)
    cases k
  }

  if size >= 8 {
    newest
  } else {
    (context <<% (8 * size)) | (newest & ((u64(1) << (8 * size)) - 1))
  }
}

proof fn context_moves_on(before: [u8], after: [u8], at: Int, size: Int, newest: u64) {
  require max_context <= at,
    size > 0,
    at + size <= after.size == before.size,
    after[..at] == before[..at]
  require every k in 0..min(size, 8) { byte_of(newest, k) == after[at + size - 1 - k] }

  spec moved = shifted_in(before.load_be64(at - max_context), newest, size)
  claim after.load_be64(at + size - max_context) == moved

  context_has_bytes(before, at - max_context)
  prove every k in 0..8 { byte_of(moved, k) == after[at + size - 1 - k] }
}

proof fn step_shifts_in(context: u64, newest: u64, size: Int) {
  require 0 < size <= 2 * stride

  spec step = context_steps[size]
  claim shifted_in(context, newest, size) == (context *% step.factor) | (newest & step.new_bytes)
}

pub spec fn Guesser.heap_size(self) -> Int {
  match self {
    :narrow(window) => window.history.size + 2 * window.slot_count()
    :wide(window) => window.history.size + 4 * window.slot_count()
  }
}

pub spec fn Guesser.model(self) -> GuessModel {
  match self {
    :narrow(window) => window.model()
    :wide(window) => window.model()
  }
}

// The model that it began with. This goes only by what never changes.
pub spec fn Guesser.first_model(self) -> GuessModel {
  match self {
    :narrow(window) => window.first_model()
    :wide(window) => window.first_model()
  }
}

spec fn Window.slot_count(self) -> Int { @long.positions.size + @short.positions.size }
