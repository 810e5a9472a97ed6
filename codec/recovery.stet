// A receiver that carries on after damage. It runs an ordinary one until that refuses its input,
// then searches for a restart point, and starts the ordinary one again from there.
import ./decompressor { Decompressor, Progress }
import ./frame { Damaged, NeedsChecksums, OutOfStep }
import ./search { Search }
import ./settings { BlockSize, Settings }

// Text that was sent and won't arrive. The stream's first byte of text is at 0.
pub data Gap { start: u64, size: u64 }

// What comes next in the text.
pub type Recovered = text([u8]) | gap(Gap)

// The same, before a block's bytes are borrowed from the history.
type Found = block(BlockSize) | gap(Gap)

pub type RecoveringDecompressor {
  receiver: Decompressor,
  search: Search? = none,
  has_gaps: Bool = false,

  // A forged count can bring the text to 2^64 bytes, after which every count is too low.
  is_past_all_counts: Bool = false,
  internal readonly is_in_step: Bool = true,
}

pub fn RecoveringDecompressor.new(settings: Settings) -> RecoveringDecompressor
    fails NeedsChecksums {
  if not settings.has_checksums { fail NeedsChecksums {} }

  RecoveringDecompressor { receiver: Decompressor(settings) }
}

// Takes the stream's next bytes, which may be cut anywhere, and calls `receive` with each block
// that they complete and each gap that they show, in the text's order.
//
// It fails only at a restart point that has other settings or goes back, or at a byte after the end
// mark. After any failure, including one of `receive`, later calls fail with OutOfStep.
pub fn RecoveringDecompressor.decompress<E>(edit self, input: [u8], receive: fn(Recovered) fails E)
    fails E | Damaged | OutOfStep {
  if not @is_in_step { fail OutOfStep {} }

  @is_in_step = false
  var at: Int = 0
  while at < input.size {
    (taken, found) = @step(input[at..])
    at += taken
    match found {
      some(:block(size)) => receive(:text(@receiver.latest(size)))
      some(:gap(gap)) => receive(:gap(gap))
      none => {}
    }
  }

  @is_in_step = true
}

// Whether it's waiting for a restart point, and will deliver nothing until one comes.
pub fn RecoveringDecompressor.is_skipping(self) -> Bool { @is_in_step and @search is not none }

// Call this when the input ends. It fails unless the stream has ended and had no gaps.
pub fn RecoveringDecompressor.finish(self) fails Damaged | OutOfStep {
  if not @is_in_step { fail OutOfStep {} }
  if @is_skipping() { fail Damaged.truncated }

  @receiver.finish()
  if @has_gaps { fail Damaged.text_missing }
}

// Takes some of the input. Returns how many bytes it took, and what they lead to.
fn RecoveringDecompressor.step(edit self, input: [u8]) -> (Progress, Found?) fails Damaged {
  if @search is not none { return @skip(input) }

  held = @receiver.filled
  (taken, block_size) = @receiver.step(input) catch problem {
    if problem is :after_end { fail problem }
    @search = @receiver.search_from_here()

    // A frame or a restart point is refused once it has been taken, and anything else before.
    refused = @receiver.filled - held
    return if refused > 0 { (refused, @resume_if_found()) } else { @skip(input) }
  }

  size = block_size else return (taken, none)
  if @receiver.count < u64(size) { @is_past_all_counts = true }
  (taken, :block(size))
}

fn RecoveringDecompressor.skip(edit self, input: [u8]) -> (Progress, Found?) fails Damaged {
  edit search = @search else never
  taken = search.scan(input)
  (taken, @resume_if_found())
}

// Goes on from the restart point that the search has just taken, if any, and returns its gap.
fn RecoveringDecompressor.resume_if_found(edit self) -> Found? fails Damaged {
  search = try @search
  count = try search.found()
  if search.latest != frame.restart_point(@receiver.settings, count) { fail :different_settings }

  start = @receiver.count
  if count < start or (count > start and @is_past_all_counts) { fail :went_back }

  @search = none
  @receiver.resume(count)
  if count == start { return none }

  @has_gaps = true
  :gap(Gap { start, size: count - start })
}
