// The state from which both ends make the same guesses: the latest bytes of the stream, and two
// tables that say where each context last occurred.
//
// The sender compares each guess with the real bytes and sends only how many matched, so a hash
// collision or a stale slot can only shorten a match.
part guess_table

import hint
import ./settings { BlockSize, ContextSize, Settings, TableBits, max_context, max_table_bits }

// A match of one byte would cost about as much as the literal, and is slower to restore.
pub const min_match = 2
pub const max_match = 1088

// Bytes are compared and copied this many at a time, so the history has as many spare at its end.
pub const stride = 32

pub type MatchSize = Int where min_match <= it <= max_match

// A match says which context's guess was right, and for how many bytes. It has no address.
pub type Token = literal(u8) | long_match(MatchSize) | short_match(MatchSize) | end

// The tokens stand for more bytes than a block can hold.
pub data Overlong {}

// Most histories are short enough for 16-bit positions, which halve the tables.
pub type Guesser = narrow(Window<u16>) | wide(Window<u32>)

pub fn Guesser.new(settings: Settings) -> Guesser {
  tested claim result.heap_size()
    <= settings.history_size()
      + stride
      + 4 * (1 << settings.long_table_bits)
      + 4 * (1 << settings.short_table_bits)

  if settings.history_bits <= 16 {
    :narrow(Window.new(settings))
  } else {
    :wide(Window.new(settings))
  }
}

pub spec fn Guesser.heap_size(self) -> Int {
  match self {
    :narrow(window) => window.history.size + 2 * window.slot_count()
    :wide(window) => window.history.size + 4 * window.slot_count()
  }
}

// Adds a block to the history, and calls `emit` with each of the tokens that stand for it.
pub inline fn Guesser.scan(edit self, block: [u8], emit: fn(Token)) {
  @make_room()
  match edit self {
    :narrow(window) => window.scan(block, emit)
    :wide(window) => window.scan(block, emit)
  }
}

// Undoes `scan`. It takes tokens from `next` until the block ends, and returns the block's size.
pub inline fn Guesser.restore(edit self, next: fn() -> Token) -> BlockSize fails Overlong {
  @make_room()
  match edit self {
    :narrow(window) => window.restore(next)
    :wide(window) => window.restore(next)
  }
}

// The last `count` bytes that were scanned or restored.
pub fn Guesser.latest(self, count: BlockSize) -> [u8] {
  match self {
    :narrow(window) => window.history[window.size - count..window.size]
    :wide(window) => window.history[window.size - count..window.size]
  }
}

// Whether two ends will make the same guesses from here on.
pub fn Guesser.agrees_with(self, other: Guesser) -> Bool {
  match (self, other) {
    (:narrow(ours), :narrow(theirs)) => ours.agrees_with(theirs)
    (:wide(ours), :wide(theirs)) => ours.agrees_with(theirs)
    else => false
  }
}

inline fn Guesser.make_room(edit self) {
  has_room = match self {
    :narrow(window) => window.has_room()
    :wide(window) => window.has_room()
  }

  if not has_room { @slide() }
}

simd fn Guesser.slide(edit self) {
  hint.no_inline()
  match edit self {
    :narrow(window) => window.slide()
    :wide(window) => window.slide()
  }
}

// Only history[..size] is the same at both ends. What lies beyond it never affects a token.
type Window<P: Position + Plain + Equal> {
  history: List<u8>,
  size: Size,
  block_size: BlockSize,
  long: GuessTable<P>,
  short: GuessTable<P>,
}
  // This lets the inner loops check nothing but that a guess is an earlier position.
  where max_context <= size <= history.size - stride <= P.max_history,
    2 * max(block_size, max_context) <= history.size - stride

// The history starts with zeros, so that the first byte has a context too.
inline fn Window.new(settings: Settings) -> Window<P> {
  Window {
    history: List.filled(settings.history_size() + stride, u8(0)),
    size: max_context,
    block_size: settings.block_size(),
    long: GuessTable.new(settings.long_context, settings.long_table_bits),
    short: GuessTable.new(settings.short_context, settings.short_table_bits),
  }
}

spec fn Window.slot_count(self) -> Int { @long.positions.size + @short.positions.size }

inline fn Window.scan(edit self, block: [u8], emit: fn(Token)) {
  require block.size <= @block_size, @has_room()

  var at = @size
  end = at + block.size
  @history[at..end].copy_from(block)
  history = @history[..]

  // A match is at least two bytes, so none starts at the block's last one.
  while at < end - 1 {
    context = history.load_be64(at - max_context)
    long_guess = @long.exchange(context, at)
    short_guess = @short.exchange(context, at)
    if starts_right(history, long_guess, at) {
      at = follow_match(history, long_guess, at, end, size => emit(:long_match(size)))
    } else if starts_right(history, short_guess, at) {
      at = follow_match(history, short_guess, at, end, size => emit(:short_match(size)))
    } else {
      emit(:literal(history[at]))
      at += 1
    }
  }

  if at < end {
    context = history.load_be64(at - max_context)
    _ = @long.exchange(context, at)
    _ = @short.exchange(context, at)
    emit(:literal(history[at]))
  }

  emit(:end)
  @size = end
}

inline fn Window.restore(edit self, next: fn() -> Token) -> BlockSize fails Overlong {
  require @has_room()

  start = @size
  limit = start + @block_size

  // The context stays in a register, since reading back bytes that were just written would stall.
  var at = start, context = @history.load_be64(start - max_context)
  loop {
    token = next()
    if token is :end { break }
    if at >= limit { fail Overlong {} }
    long_guess = @long.exchange(context, at)
    short_guess = @short.exchange(context, at)
    match token {
      :literal(byte) => {
        @history[at] = byte
        context = (context <<% 8) | byte
        at += 1
      }
      :long_match(size) | :short_match(size) => {
        if size > limit - at { fail Overlong {} }
        guess = if token is :long_match(_) { long_guess } else { short_guess }
        copy_match(edit @history, guess, at, size)
        context = context_after_match(context, @history, guess, size)
        at += size
      }
      :end => never
    }
  }

  @size = at
  at - start
}

fn Window.agrees_with(self, other: Window<P>) -> Bool {
  @long == other.long and @short == other.short and @history[..@size] == other.history[..other.size]
}

// Whether a full block would fit. It can't go by the next block's real size, which the receiver
// doesn't know yet.
inline fn Window.has_room(self) -> Bool { @size + @block_size <= @history.size - stride }

// Forgets all but the latest half of a history's worth.
inline fn Window.slide(edit self) {
  kept = (@history.size - stride) / 2
  distance = @size - kept
  @history.copy_items(distance, 0, kept)
  @size = kept
  @long.slide(distance)
  @short.slide(distance)
}

// Whether a guess gets enough bytes right to be a match.
inline fn starts_right(history: [u8], guess: Int, at: Int) -> Bool {
  require guess < at

  history.load_le16(guess) == history.load_le16(at)
}

// Tells `emit` how many bytes a guess gets right, given that its first two are. Returns where the
// match stops, which is by `end`.
inline fn follow_match(history: [u8], guess: Int, at: Int, end: Int, emit: fn(MatchSize)) -> Int {
  equal = equal_in_stride(history, guess, at)

  // The usual match is short and has more tokens after it. It has its own `emit`, so that the code
  // there is compiled for a small size.
  if equal < stride and at + equal < end - 1 {
    emit(equal)
    return at + equal
  }

  hint.cold_path()
  limit = min(end - at, max_match)
  size = min(if equal < stride { equal } else { extend_match(history, guess, at, limit) }, limit)
  emit(size)
  at + size
}

// Goes on with a match whose first stride is equal. The result may pass `limit`.
inline fn extend_match(history: [u8], guess: Int, at: Int, limit: Int) -> Int {
  var size = stride
  while size < limit {
    more = equal_in_stride(history, guess + size, at + size)
    if more < stride { return size + more }
    size += stride
  }

  size
}

// Compares a stride of bytes at once, and returns how many are equal before the first that isn't.
inline fn equal_in_stride(history: [u8], guess: Int, at: Int) -> Int {
  guessed = history[guess..guess + stride]
  actual = history[at..at + stride]
  var differences: u32 = 0
  for k in 0..stride {
    differences |= if guessed[k] != actual[k] { u32(1) << k } else { 0 }
  }

  differences.trailing_zeros()  // With no differences this is 32, a whole stride.
}

// It may write up to a stride past the match's end.
inline fn copy_match(edit history: [u8], guess: Int, at: Int, size: MatchSize) {
  if size <= min(at - guess, stride) {
    history.copy32(guess, at)
  } else {
    copy_in_steps(edit history, guess, at, size)
  }
}

// Copies a match that's long or overlaps itself.
inline fn copy_in_steps(edit history: [u8], guess: Int, at: Int, size: MatchSize) {
  require 0 <= guess < at

  if at - guess >= stride {
    for offset in 0..size by stride { history.copy32(guess + offset, at + offset) }
  } else {
    // The match repeats bytes that it has only just produced, so each pass can copy twice as many.
    var done = 0
    while done < size {
      count = min(at - guess + done, size - done)
      history.copy_items(guess, at + done, count)
      done += count
    }
  }
}

// Shifts the last bytes of a match, which has been copied already, into the context.
inline fn context_after_match(context: u64, history: [u8], guess: Int, size: MatchSize) -> u64 {
  count = min(size, max_context)
  newest = history.load_be64(guess + size - count) >> (64 - 8 * count)
  ((context <<% 8) <<% (8 * count - 8)) | newest
}
