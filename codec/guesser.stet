// The state from which both ends make the same guesses: the latest bytes of the stream, and two
// tables that say where each context last occurred.
//
// The sender compares each guess with the real bytes and sends only how many matched, so a hash
// collision or a stale slot can only shorten a match.
part guess_table, proofs/guess_model, proofs/window

import ./settings { BlockSize, ContextSize, Settings, TableBits, max_context, max_table_bits }

// A match of one byte would cost about as much as the literal, and is slower to restore.
pub const min_match = 2
pub const max_match = 1088

// Bytes are compared and copied this many at a time.
const stride = 32

// A match of up to two strides is copied whole, so the history has as many spare bytes at its end.
const padding = 2 * stride

pub type MatchSize = Int where min_match <= it <= max_match

pub type Context = long | short

// A match says which context's guess was right, and for how many bytes. It has no address.
pub type Token = literal(u8) | guessed(Context, MatchSize) | end

// The tokens stand for more bytes than a block can hold, or they have no end.
pub data Overlong {}

// Most histories are short enough for 16-bit positions, which halve the tables.
pub type Guesser = narrow(Window<u16>) | wide(Window<u32>)

pub fn Guesser.new(settings: Settings) -> Guesser {
  claim result.model() == first_guesses(settings) and result.model().is_sound()
  claim result.first_model() == first_guesses(settings)
  claim result.heap_size()
    <= settings.history_size()
      + padding
      + 4 * (1 << settings.long_table_bits)
      + 4 * (1 << settings.short_table_bits)

  if settings.history_bits <= 16 {
    :narrow(Window.new(settings))
  } else {
    :wide(Window.new(settings))
  }
}

// The tokens that have passed through a call's function so far, for that function's invariants.
pub type TokenLog = ProofOnly<List<Token>>

// Adds a block to the history, and calls `emit` with each of the tokens that stand for it.
pub inline fn Guesser.scan(edit self, block: [u8], edit log: TokenLog, emit: fn(Token)) {
  require block.size <= @block_size()
  spec start = (old self).model().with_room()
  proved require @model().is_sound() and log == []
  claim log == start.tokens_for(block) and @model() == start.after_all(log) and @model().is_sound()
  claim log.size <= block.size + 1 and @model().block_size == start.block_size
  claim @first_model() == (old self).first_model()

  @make_room()
  match edit self {
    :narrow(window) => window.scan(block, edit log, emit)
    :wide(window) => window.scan(block, edit log, emit)
  }
}

// Undoes `scan`. It takes tokens from `next` until the block ends, and returns the block's size.
pub inline fn Guesser.restore(
  edit self,
  edit log: TokenLog,
  next: fn() -> Token fails Overlong,
) -> BlockSize fails Overlong {
  spec start = (old self).model().with_room()
  proved require @model().is_sound() and log == []
  claim if succeeds { @model() == start.after_all(log) and @model().is_sound() }
  claim if succeeds {
    log.size <= result + 1
      and result == @model().history.size - start.history.size <= start.block_size
  }

  claim @model().block_size == start.block_size and @first_model() == (old self).first_model()

  @make_room()
  match edit self {
    :narrow(window) => window.restore(edit log, next)
    :wide(window) => window.restore(edit log, next)
  }
}

// Goes back to the state of a new guesser, in the same memory.
pub fn Guesser.forget(edit self) {
  claim @model() == @first_model() == (old self).first_model() and @model().is_sound()

  match edit self {
    :narrow(window) => window.forget()
    :wide(window) => window.forget()
  }
}

// The last `count` bytes that were scanned or restored.
pub fn Guesser.latest(self, count: BlockSize) -> [u8] {
  proved require count <= @model().history.size

  match self {
    :narrow(window) => window.history[window.size - count..window.size]
    :wide(window) => window.history[window.size - count..window.size]
  }
}

pub fn Guesser.block_size(self) -> BlockSize {
  match self {
    :narrow(window) => window.block_size
    :wide(window) => window.block_size
  }
}

inline fn Guesser.make_room(edit self) {
  claim @model() == (old self).model().with_room()

  has_room = match self {
    :narrow(window) => window.has_room()
    :wide(window) => window.has_room()
  }

  if not has_room { @slide() }
}

simd fn Guesser.slide(edit self) {
  proved require @model().history.size + @model().block_size > @model().history_size
  claim @model() == (old self).model().with_room()

  match edit self {
    :narrow(window) => window.slide()
    :wide(window) => window.slide()
  }
}

// Only history[..size] is the same at both ends. What lies beyond it never affects a token.
type Window<P: Position + Plain + Equal> {
  history: List<u8>,
  size: Size,
  block_size: BlockSize,
  long: GuessTable<P>,
  short: GuessTable<P>,
}
  // This lets the inner loops check nothing but that a guess is an earlier position.
  where max_context <= size <= history.size - padding <= P.max_history,
    2 * max(block_size, max_context) <= history.size - padding

// The history starts with zeros, so that the first byte has a context too.
inline fn Window.new(settings: Settings) -> Window<P> {
  Window {
    history: List.filled(settings.history_size() + padding, u8(0)),
    size: max_context,
    block_size: settings.block_size(),
    long: GuessTable.new(settings.long_context, settings.long_table_bits),
    short: GuessTable.new(settings.short_context, settings.short_table_bits),
  }
}

inline fn Window.forget(edit self) {
  @history[..max_context].fill(0)
  @size = max_context
  @long.forget()
  @short.forget()
}

inline fn Window.scan(edit self, block: [u8], edit log: TokenLog, emit: fn(Token)) {
  require block.size <= @block_size, @has_room()
  spec start = (old self).model()
  proved require @model().is_sound() and log == []
  claim log == start.tokens_for(block) and @model() == start.after_all(log) and @model().is_sound()
  claim log.size <= block.size + 1

  var at = @size
  end = at + block.size
  @history[at..end].copy_from(block)
  history = @history[..]
  prove @model_at(at) == start and history[at..end] == block

  // A match is at least two bytes, so none starts at the block's last one.
  while at < end - 1 {
    // The tokens so far are the model's first ones for this block, and have led to its state.
    invariant @size <= at <= end and log.size <= at - @size and @model_at(at).is_sound()
    invariant is_scanning(start, block, log, @model_at(at), history[at..end])

    spec before = @model_at(at)
    spec from = at
    spec var token = Token.literal(history[at])
    proof context_is_loaded(history, at)
    proof scan_goes_on(start, block, log, before, history[at..end])
    context = history.load_be64(at - max_context)
    long_guess = @long.exchange(context, at)
    short_guess = @short.exchange(context, at)
    prove long_guess == before.guess(:long) and short_guess == before.guess(:short)
    prove 0 <= long_guess < at and 0 <= short_guess < at
    pair = history.load_le16(at)
    if guessed_pair(history, long_guess, at) == pair {
      at = follow_match(history, long_guess, at, end, size => emit(:guessed(:long, size)))
      spec token = :guessed(:long, at - from)
    } else if guessed_pair(history, short_guess, at) == pair {
      at = follow_match(history, short_guess, at, end, size => emit(:guessed(:short, size)))
      spec token = :guessed(:short, at - from)
    } else {
      prove pair & 0xff == history[at]
      emit(:literal(u8(pair & 0xff)))
      at += 1
    }

    prove size_of(token) == at - from
      and is_choice(token, history, long_guess, short_guess, from, end)
    log = proof_only(log + [token])
    proof choice_is_next(before, history, end, token)
    prove @model_at(at) == before.after(token)
  }

  if at < end {
    spec before = @model_at(at)
    proof context_is_loaded(history, at)
    proof scan_goes_on(start, block, log, before, history[at..end])
    proof choice_is_next(before, history, end, :literal(history[at]))
    context = history.load_be64(at - max_context)
    _ = @long.exchange(context, at)
    _ = @short.exchange(context, at)
    emit(:literal(history[at]))
    log = proof_only(log + [:literal(history[at])])
    prove @model_at(end) == before.after(:literal(history[at]))
  }

  prove @model_at(end).is_sound()
  proof scan_goes_on(start, block, log, @model_at(end), history[end..end])
  emit(:end)
  log = proof_only(log + [:end])
  @size = end
}

inline fn Window.restore(
  edit self,
  edit log: TokenLog,
  next: fn() -> Token fails Overlong,
) -> BlockSize fails Overlong {
  require @has_room()
  proved require @model().is_sound() and log == []
  claim if succeeds {
    @model() == (old self).model().after_all(log) and @model().is_sound()
  }

  claim if succeeds {
    log.size <= result + 1 and result == @size - old @size <= @block_size
  }

  start = @size
  limit = start + @block_size

  // The context stays in a register, since reading back bytes that were just written would stall.
  var at = start, context = @history.load_be64(start - max_context)
  edit history = @history[..]
  loop {
    // The state is the model's after the tokens so far, and `context` has the latest bytes.
    invariant start <= at <= limit and log.size <= at - start == log.sum(token => size_of(token))
    invariant @model_at(at) == (old self).model().after_all(log) and @model_at(at).is_sound()
    invariant context == history.load_be64(at - max_context)

    spec before = @model_at(at)
    spec old_history = history
    proof context_is_loaded(history, at)
    token = next()
    log = proof_only(log + [token])
    match token {
      :literal(byte) => {
        if at >= limit { fail Overlong {} }
        _ = @long.exchange(context, at)
        _ = @short.exchange(context, at)
        history[at] = byte
        proof context_moves_on(old_history, history, at, 1, byte)
        context = (context <<% 8) | byte
        at += 1
      }
      :guessed(by, size) => {
        if at + size > limit { fail Overlong {} }
        long_guess = @long.exchange(context, at)
        short_guess = @short.exchange(context, at)
        guess = if by is :long { long_guess } else { short_guess }
        context = copy_match(edit history, guess, at, size, context)
        at += size
      }
      :end => break
    }

    proof token_is_restored(before, history, token)
  }

  @size = at
  at - start
}

// Whether a full block would fit. It can't go by the next block's real size, which the receiver
// doesn't know yet.
inline fn Window.has_room(self) -> Bool { @size + @block_size <= @history.size - padding }

// Forgets all but the latest half of a history's worth.
inline fn Window.slide(edit self) {
  kept = (@history.size - padding) / 2
  distance = @size - kept
  @history.copy_items(distance, 0, kept)
  @size = kept
  @long.slide(distance)
  @short.slide(distance)
}

// The first two bytes of a guess for `at`. It's a match if they're right.
inline fn guessed_pair(history: [u8], guess: Int, at: Int) -> u16 {
  require guess < at
  claim if at + 2 <= history.size {
    (result == history.load_le16(at))
      == (history[guess] == history[at] and history[guess + 1] == history[at + 1])
  }

  history.load_le16(guess)
}

// Tells `emit` how many bytes a guess gets right, given that its first two are. Returns where the
// match stops, which is by `end`.
inline fn follow_match(history: [u8], guess: Int, at: Int, end: Int, emit: fn(MatchSize)) -> Int {
  equal = equal_in_stride(history, guess, at)

  // The usual match is short and has more tokens after it. It has its own `emit`, so that the code
  // there is compiled for a small size.
  if equal < stride and at + equal < end - 1 {
    emit(equal)
    return at + equal
  }

  limit = min(end - at, max_match)
  size = min(if equal < stride { equal } else { extend_match(history, guess, at, limit) }, limit)
  emit(size)
  at + size
}

// Goes on with a match whose first stride is equal. The result may pass `limit`.
inline fn extend_match(history: [u8], guess: Int, at: Int, limit: Int) -> Int {
  proved require repeats(history, guess, at, stride) and at + limit <= history.size - padding
  claim repeats(history, guess, at, result)
  claim result >= limit or history[guess + result] != history[at + result]

  var size = stride
  while size < limit {
    more = equal_in_stride(history, guess + size, at + size)
    if more < stride { return size + more }
    size += stride
  }

  size
}

// Compares a stride of bytes at once, and returns how many are equal before the first that isn't.
inline fn equal_in_stride(history: [u8], guess: Int, at: Int) -> Int {
  claim 0 <= result <= stride
  claim every k in at..at + result { history[k] == history[k - at + guess] }
  claim result == stride or history[guess + result] != history[at + result]

  guessed = history[guess..guess + stride]
  actual = history[at..at + stride]
  var differences: u32 = 0
  for k in 0..stride {
    invariant every j in 0..stride {
      has_bit32(differences, j) == (j < k and guessed[j] != actual[j])
    }

    differences |= if guessed[k] != actual[k] { u32(1) << k } else { 0 }
  }

  differences.trailing_zeros()  // With no differences this is 32, a whole stride.
}

// Copies a match, and returns the context that follows it. It may write past the match's end.
inline fn copy_match(
  edit history: [u8],
  guess: Int,
  at: Int,
  size: MatchSize,
  context: u64,
) -> u64 {
  proved require 0 <= guess < at and max_context <= at and at + size <= history.size - padding
  proved require context == history.load_be64(at - max_context)
  claim history[..at] == (old history)[..at] and repeats(history, guess, at, size)
  claim result == history.load_be64(at + size - max_context)

  if size > 2 * stride or guess + size > at or guess < max_context {
    copy_in_steps(edit history, guess, at, size)
    return history.load_be64(at + size - max_context)
  }

  step = context_steps[size]
  newest = history.load_be64(guess + size - max_context) & step.new_bytes
  history.copy32(guess, at)
  history.copy32(guess + stride, at + stride)
  spec last_bytes = (old history).load_be64(guess + size - max_context)
  proof context_moves_on(old history, history, at, size, last_bytes)
  proof step_shifts_in(context, last_bytes, size)
  (context *% step.factor) | newest
}

// How a match of each size changes the context. The factor shifts the old bytes up, or right out,
// and the mask covers the gap that it leaves.
data ContextStep { factor: u64, new_bytes: u64 }

const context_steps = List.filled_by(2 * stride + 1, size => {
  factor = if size < max_context { u64(1) << (8 * size) } else { 0 }
  ContextStep { factor, new_bytes: factor -% 1 }
})

// Copies a match that's long or overlaps itself.
inline fn copy_in_steps(edit history: [u8], guess: Int, at: Int, size: MatchSize) {
  require 0 <= guess < at
  proved require at + size <= history.size - padding
  claim history[..at] == (old history)[..at] and repeats(history, guess, at, size)

  if at - guess >= stride {
    for offset in 0..size by stride { history.copy32(guess + offset, at + offset) }
  } else {
    // The match repeats bytes that it has only just produced, so each pass can copy twice as many.
    var done = 0
    while done < size {
      // What's done is a whole number of periods, so starting again from `guess` keeps the pattern.
      invariant done == size or every k in guess..at { history[k + done] == history[k] }

      count = min(at - guess + done, size - done)
      history.copy_items(guess, at + done, count)
      done += count
    }
  }
}
