// Ties a Window's padded history and its tables to the model.
part of guesser

spec fn GuessTable.model(self) -> TableModel {
  TableModel {
    multiplier: @multiplier,
    shift: @shift,
    positions: @positions.map(position => position.index()),
  }
}

// The model partway through a block, when the history has got as far as `at`.
spec fn Window.model_at(self, at: Int) -> GuessModel {
  require 0 <= at <= @history.size

  GuessModel {
    history: @history[..at],
    history_size: @history.size - padding,
    block_size: @block_size,
    long: @long.model(),
    short: @short.model(),
  }
}

spec fn Window.model(self) -> GuessModel { @model_at(@size) }

proof fn context_is_loaded(history: [u8], at: Int) {
  require max_context <= at <= history.size
  claim context_of(history[..at]) == history.load_be64(at - max_context)

  loads_same(history, at - max_context, history[..at][at - max_context..], 0)
}

// Whether `done` are the first tokens for a block, and lead to `now` with `rest` still to scan.
spec fn is_scanning(
  start: GuessModel,
  block: [u8],
  done: [Token],
  now: GuessModel,
  rest: [u8],
) -> Bool {
  opaque

  now == start.after_all(done) and done + now.tokens_for(rest) == start.tokens_for(block)
}

// Says what the sender's choice is, in the terms of its loop.
spec fn is_choice(token: Token, history: [u8], long: Int, short: Int, at: Int, end: Int) -> Bool {
  require 0 <= long < at, 0 <= short < at, at < end <= history.size

  limit = min(end - at, max_match)
  has_long = at + 1 < end and history[long] == history[at] and history[long + 1] == history[at + 1]
  has_short =
    at + 1 < end and history[short] == history[at] and history[short + 1] == history[at + 1]
  match token {
    :guessed(:long, size) => is_match(history, long, at, limit, size)
    :guessed(:short, size) => not has_long and is_match(history, short, at, limit, size)
    :literal(byte) => not has_long and not has_short and byte == history[at]
    :end => false
  }
}

proof fn match_is_unique(history: [u8], guess: Int, at: Int, end: Int, size: Int) {
  require 0 <= guess < at < end <= history.size

  spec limit = min(end - at, max_match)
  spec right = right_bytes(history[..end], guess, at, limit)
  claim if is_match(history, guess, at, limit, size) { right == size }
  claim (right >= 2)
    == (at + 1 < end and history[guess] == history[at] and history[guess + 1] == history[at + 1])

  prove is_match(history, guess, at, limit, right)
  prove if right > 0 { history[at] == history[guess] }
  prove if right > 1 { history[at + 1] == history[guess + 1] }
  prove if 0 <= size < right { history[at + size] == history[guess + size] }
  prove if is_match(history, guess, at, limit, size) and right < size {
    history[at + right] == history[guess + right]
  }
}

proof fn choice_is_next(now: GuessModel, history: [u8], end: Int, token: Token) {
  spec at = now.history.size

  require now.is_sound(), at < end <= history.size, now.history == history[..at]
  require is_choice(token, history, now.guess(:long), now.guess(:short), at, end)

  claim now.next_token(history[at..end]) == token
  claim now.after(token) == now.moved_to(history[..at + size_of(token)])

  prove now.history + history[at..end] == history[..end]
  match_is_unique(history, now.guess(:long), at, end, size_of(token))
  match_is_unique(history, now.guess(:short), at, end, size_of(token))
  unfold now.next_token(history[at..end])
  prove now.next_token(history[at..end]) == token
  token_restores_bytes(now, history[at..end])
  unfold now.after(token)
}

proof fn scan_goes_on(start: GuessModel, block: [u8], done: [Token], now: GuessModel, rest: [u8]) {
  require is_scanning(start, block, done, now, rest)

  spec token = now.next_token(rest)
  claim if rest.size > 0 {
    is_scanning(start, block, done + [token], now.after(token), rest[size_of(token)..])
  }

  claim if rest.size == 0 {
    done + [:end] == start.tokens_for(block) and now == start.after_all(done + [:end])
  }
}
