// Chooses settings by compressing a sample with many of them. There are too many to try all, so it
// varies the contexts and the sizes in turn, each time starting from the best so far. That can
// lead it away from what works, so it also tries what a caller would use with no trial.
import ./compressor { Compressor }
import ./settings {
  HistoryBits, Settings, TableBits, max_context, max_history_bits, max_table_bits, min_history_bits,
  min_table_bits,
}

const smallest = Settings {
  long_table_bits: min_table_bits,
  short_table_bits: min_table_bits,
  history_bits: min_history_bits,
}

// Even the smallest tables need `needed` bytes.
pub data AllowanceTooSmall { allowance: Int, needed: Size }

AllowanceTooSmall is Shown {
  fn text(self) -> Text {
    "the memory allowance is {@allowance} bytes, but the smallest tables need {@needed}"
  }
}

// An attempt that's given up has the size that it had reached, which is already too large to
// choose.
data Attempt { settings: Settings, compressed_size: Size }

type Trial { sample: [u8], allowance: Int, attempts: List<Attempt> }
  claim @attempts.size > 0
  claim every attempt in @attempts { attempt.settings.memory_needed() <= @allowance }

pub fn choose_settings(sample: [u8], allowance: Int) -> Settings fails AllowanceTooSmall {
  claim if succeeds { result.memory_needed() <= allowance }
  claim fails == (allowance < smallest.memory_needed())

  needed = smallest.memory_needed()
  if allowance < needed { fail AllowanceTooSmall { allowance, needed } }

  var trial = Trial { sample, allowance, attempts: [measure(smallest, sample)] }
  trial.vary_scale()
  trial.vary_contexts()
  trial.vary_tables()
  trial.vary_history()
  trial.attempt(defaults_within(allowance))
  trial.vary_contexts()
  trial.trim()
}

// The defaults, with their history and both tables halved together until they fit.
fn defaults_within(allowance: Int) -> Settings {
  var halved = Settings {}
  while halved.memory_needed() > allowance and halved.history_bits > min_history_bits {
    decreases halved.history_bits

    halved.long_table_bits = max(halved.long_table_bits - 1, min_table_bits)
    halved.short_table_bits = max(halved.short_table_bits - 1, min_table_bits)
    halved.history_bits -= 1
  }

  halved
}

// Grows the tables and the history together, to find a fair place to start.
fn Trial.vary_scale(edit self) {
  for history_bits in min_history_bits..=@most_history_bits() {
    bits = history_bits - (min_history_bits - min_table_bits)
    @attempt(Settings { long_table_bits: bits, short_table_bits: bits, history_bits })
  }
}

fn Trial.vary_contexts(edit self) {
  base = @best().settings
  for long_context in 2..=max_context {
    for short_context in 1..long_context {
      @attempt(Settings { ..base, long_context, short_context })
    }
  }
}

// Tries each pair of table sizes, with the longest history that the rest of the allowance buys.
fn Trial.vary_tables(edit self) {
  base = @best().settings
  for long_table_bits in min_table_bits..=@most_table_bits(base.long_context) {
    for short_table_bits in min_table_bits..=@most_table_bits(base.short_context) {
      for history_bits in reverse min_history_bits..=@most_history_bits() {
        candidate = Settings { ..base, long_table_bits, short_table_bits, history_bits }
        if candidate.memory_needed() <= @allowance {
          @attempt(candidate)
          break
        }
      }
    }
  }
}

fn Trial.vary_history(edit self) {
  base = @best().settings
  for history_bits in min_history_bits..=@most_history_bits() {
    @attempt(Settings { ..base, history_bits })
  }
}

// Halves the leanest choice's tables and history for as long as it stays within 1% of the best. The
// steps above try few of these, so it may have come with memory that it has no use for.
fn Trial.trim(edit self) -> Settings {
  claim result.memory_needed() <= @allowance

  var chosen = @most_frugal()
  loop {
    decreases chosen.memory_needed()

    if TableBits.of(chosen.long_table_bits - 1) is some(long_table_bits) {
      @attempt(Settings { ..chosen, long_table_bits })
    }

    if TableBits.of(chosen.short_table_bits - 1) is some(short_table_bits) {
      @attempt(Settings { ..chosen, short_table_bits })
    }

    if HistoryBits.of(chosen.history_bits - 1) is some(history_bits) {
      @attempt(Settings { ..chosen, history_bits })
    }

    leanest = @most_frugal()
    if leanest.memory_needed() >= chosen.memory_needed() { return chosen }
    chosen = leanest
  }
}

// The sample can't show the worth of a history that's much longer than itself.
fn Trial.most_history_bits(self) -> HistoryBits {
  u64(@sample.size).bit_width().clamp(min_history_bits, max_history_bits)
}

// A table has no use for more slots than there are contexts, or positions to put in them.
fn Trial.most_table_bits(self, context_size: settings.ContextSize) -> TableBits {
  min(min(8 * context_size, @most_history_bits()), max_table_bits)
}

fn Trial.attempt(edit self, candidate: Settings) {
  if candidate.memory_needed() > @allowance { return }
  if @attempts.any(attempt => attempt.settings == candidate) { return }
  @attempts.push(measure(candidate, @sample, @size_limit()))
}

fn Trial.best(self) -> Attempt {
  @attempts.min_by(attempt => (attempt.compressed_size, attempt.settings.memory_needed()))
    else never
}

// The largest size that's within 1% of the best so far. It can only fall as the trial goes on.
fn Trial.size_limit(self) -> Int {
  best_size = @best().compressed_size
  best_size + best_size / 100
}

// Of the attempts within 1% of the best, returns the one that needs the least memory. Smaller
// tables leave more of a busy machine's cache to its other work.
fn Trial.most_frugal(self) -> Settings {
  claim result.memory_needed() <= @allowance

  var chosen = @best()
  size_limit = @size_limit()
  for attempt in @attempts {
    is_leaner = attempt.settings.memory_needed() < chosen.settings.memory_needed()
    if is_leaner and attempt.compressed_size <= size_limit { chosen = attempt }
  }

  chosen.settings
}

// Gives up once the frames come to more than `size_limit`.
fn measure(candidate: Settings, sample: [u8], size_limit: Int = Int.max_value()) -> Attempt {
  var sender = Compressor(candidate), compressed_size = 0
  for block in sample.chunks(candidate.block_size()) {
    // No frame is more than eight times its block, so the sum can't overflow.
    invariant compressed_size <= 8 * (sample.size - _rest.remaining().flat_map(r => r).size)

    (start, end) = sender.write_frame(block)
    compressed_size += end - start
    if compressed_size > size_limit { break }
  }

  Attempt { settings: candidate, compressed_size }
}
