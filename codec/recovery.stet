// A receiver that carries on after damage. It runs an ordinary one until that refuses its input,
// then searches for a restart point, and starts the ordinary one again from there. The search
// begins with the part that was refused, since a damaged header can take many others for its frame.
part proofs/recovering

import ./decompressor { Decompressor, Progress }
import ./frame { Blocks, Damaged, NeedsChecksums, OutOfStep, joined }
import ./search { OtherStream, Search }
import ./settings { BlockSize, Settings }

// The backlog is taken through a copy of at most this many bytes, on the stack.
const piece_size = 256

// Text that was sent and won't arrive. The stream's first byte of text is at 0.
pub data Gap { start: u64, size: u64 }

// What comes next in the text.
pub type Recovered = text([u8]) | gap(Gap)

// The same, before a block's bytes are borrowed from the history.
type Found = block(BlockSize) | gap(Gap)

pub type RecoveringDecompressor {
  internal readonly receiver: Decompressor,
  search: Search? = none,
  internal readonly has_gaps: Bool = false,

  // A forged count can bring the text to 2^64 bytes, after which every count is too low.
  is_past_all_counts: Bool = false,
  internal readonly is_in_step: Bool = true,
}
  claim @receiver.settings.has_checksums
  claim if @is_in_step { @is_ready() and @receiver.backlog_size == 0 }

pub fn RecoveringDecompressor.new(settings: Settings) -> RecoveringDecompressor
    fails NeedsChecksums {
  claim succeeds == settings.has_checksums
  claim if succeeds {
    result.is_in_step
      and result.passed() == []
      and result.receiver.held() == 0
      and not result.has_gaps
      and result.receiver.is_in_step
      and result.receiver.count == 0
      and result.receiver.received == []
      and result.receiver.taken() == []
      and every blocks: Blocks { result.receiver.follows_model(settings, blocks.items) }
  }

  if not settings.has_checksums { fail NeedsChecksums {} }

  RecoveringDecompressor { receiver: Decompressor(settings) }
}

// Takes the stream's next bytes, which may be cut anywhere, and calls `receive` with each block
// that they complete and each gap that they show, in the text's order.
//
// It fails only at a restart point that has other settings or goes back, at a new stream's opening,
// or at a byte after the end mark. After any failure, including one of `receive`, later calls fail
// with OutOfStep.
pub fn RecoveringDecompressor.decompress<E>(edit self, input: [u8], receive: fn(Recovered) fails E)
    fails E | Damaged | OutOfStep {
  spec start = old @receiver
  claim (fails OutOfStep) == not old @is_in_step
  claim @is_in_step == succeeds

  // It takes an undamaged stream just as an ordinary receiver does.
  claim every blocks: Blocks {
    if start.is_in_step and start.expects(input, blocks.items) {
      not (fails Damaged)
        and if succeeds {
          @receiver.is_in_step
            and @receiver.has_kept_up(start, input, blocks.items)
            and @has_gaps == old @has_gaps
        }
    }
  }

  // It delivers and reports nothing from an undamaged stream that has other settings.
  claim every other: OtherStream {
    if old @is_in_step and (old self).is_passing(other, input) {
      @has_added(old self, none)
        and if succeeds {
          @is_passing(other, []) and @passed() == (old self).passed() + input
        }
    }
  }

  if not @is_in_step { fail OutOfStep {} }

  @is_in_step = false
  var at: Int = 0

  // What a refusal puts back is taken again in the same call, even once the input has run out. The
  // `==` is always true there, but `stet add` needs it to prove that `input[at..]` is in range.
  while at < input.size or (at == input.size and @receiver.backlog_size > 0) {
    // A step needn't take any input, but it lowers one of these without raising those before it:
    //   1. the bytes that are unread or held, of which a search drops at least one for good
    //   2. whether it's receiving, which a refusal ends, though it puts bytes back
    //   3. the bytes that are still to be taken, while it goes on receiving
    //
    // An importer that says `must terminate` only sees short claims that name no spec function. So
    // `step` and what it calls either state their sizes in such a claim, or are inline. Only
    // slow/importer.sh notices if one is lost.
    decreases (
      input.size - at + @receiver.held(),
      Int(@search is none),
      input.size - at + @receiver.backlog_size,
    )
    invariant 0 <= at <= input.size and not @is_in_step and @is_ready()
    invariant every blocks: Blocks {
      if start.is_in_step and start.expects(input, blocks.items) {
        @receiver.is_in_step
          and @receiver.backlog_size == 0
          and @receiver.has_kept_up(start, input[..at], blocks.items)
          and @has_gaps == old @has_gaps
      }
    }

    invariant every other: OtherStream {
      if (old self).is_passing(other, input) {
        @has_added(old self, none)
          and @is_passing(other, input[at..])
          and @passed() == (old self).passed() + input[..at]
      }
    }

    (taken, found) = @step(input[at..])
    at += taken
    match found {
      some(:block(size)) => receive(:text(@receiver.latest(size)))
      some(:gap(gap)) => receive(:gap(gap))
      none => {}
    }
  }

  @is_in_step = true
}

// Whether it's waiting for a restart point, and will deliver nothing until one comes.
pub fn RecoveringDecompressor.is_skipping(self) -> Bool { @is_in_step and @search is not none }

// Call this when the input ends. It fails unless the stream has ended and had no gaps.
pub fn RecoveringDecompressor.finish(self) fails Damaged | OutOfStep {
  claim if not @is_in_step {
    fails OutOfStep
  } else if not (@receiver.is_in_step and @receiver.has_ended()) {
    fails Damaged.truncated
  } else if @has_gaps {
    fails Damaged.text_missing
  } else {
    succeeds
  }

  if not @is_in_step { fail OutOfStep {} }
  if @is_skipping() { fail Damaged.truncated }

  @receiver.finish()
  if @has_gaps { fail Damaged.text_missing }
}

// Takes some of the backlog, or else of the input. Returns how many bytes of the input it took, and
// what it found.
fn RecoveringDecompressor.step(edit self, input: [u8]) -> (Size, Found?) fails Damaged {
  proved require not @is_in_step and @is_ready() and (input.size > 0 or @receiver.backlog_size > 0)
  claim if succeeds { result.0 <= input.size }

  // It gets further, by the measure of the loop in `decompress`.
  claim if succeeds and old @search is not none {
    @receiver.held() < old @receiver.held() + result.0
  }

  claim if succeeds and old @search is none {
    @receiver.held() <= old @receiver.held() + result.0
      and (@search is not none or @receiver.backlog_size < old @receiver.backlog_size + result.0)
  }

  claim if succeeds { @is_ready() }
  claim @has_added(old self, if succeeds { result.1 } else { none })
  claim every blocks: Blocks {
    if old @receiver.backlog_size == 0
        and old @receiver.is_in_step
        and (old @receiver).expects(input, blocks.items) {
      succeeds
        and @receiver.is_in_step
        and @receiver.backlog_size == 0
        and @receiver.has_kept_up(old @receiver, input[..result.0], blocks.items)
        and @has_gaps == old @has_gaps
    }
  }

  claim every other: OtherStream {
    if (old self).is_passing(other, input) {
      if succeeds {
        result.1 is none
          and @is_passing(other, [])
          and @passed() == (old self).passed() + input[..result.0]
      } else {
        fails Damaged.different_settings
      }
    }
  }

  (taken, found) = if @receiver.backlog_size > 0 { (0, @take_backlog()) } else { @take_from(input) }
  if @has_refused() { @start_search() }
  (taken, found)
}

inline fn RecoveringDecompressor.take_backlog(edit self) -> Found? fails Damaged {
  proved require not @is_in_step and @is_ready() and @receiver.backlog_size > 0

  var piece = [u8(0); piece_size]
  size = min(@receiver.backlog_size, piece_size)
  piece[..size].copy_from(@receiver.backlog()[..size])
  (taken, found) = @take_from(piece[..size])
  @receiver.drop_from_backlog(taken)
  found
}

// Gives the start of these bytes to the search or the receiver. Returns how many it took, and what
// they lead to.
inline fn RecoveringDecompressor.take_from(edit self, bytes: [u8]) -> (Size, Found?) fails Damaged {
  proved require not @is_in_step and @is_ready() and bytes.size > 0

  if @search is not none { return @skip(bytes) }

  (taken, answer) = @receiver.offer(bytes)
  if answer is :refused(:after_end) { fail :after_end }

  :block(size) = answer else return (taken, none)
  if @receiver.count < u64(size) { @is_past_all_counts = true }
  (taken, :block(size))
}

// Whether the receiver has just refused a part.
fn RecoveringDecompressor.has_refused(self) -> Bool { not @receiver.is_in_step and @search is none }

inline fn RecoveringDecompressor.start_search(edit self) fails Damaged {
  proved require not @is_in_step and @has_refused()
  proved require @receiver.held() <= frame.buffer_size(@receiver.settings)

  // An opening also reads as the start of a frame, so it's only known for one once that's refused.
  refused = @receiver.part_so_far()
  is_past_start = @receiver.count > 0 or @is_past_all_counts
  if is_past_start and frame.opens_stream(refused, @receiver.settings) { fail :went_back }

  @search = @receiver.search_from_here()
  @receiver.put_back()
}

fn RecoveringDecompressor.skip(edit self, input: [u8]) -> (Progress, Found?) fails Damaged {
  require @search is not none, input.size > 0
  proved require not @is_in_step and @is_ready()
  claim if succeeds { result.0 <= input.size and @is_ready() }
  claim @receiver.held() <= old @receiver.held()
  claim @has_added(old self, if succeeds { result.1 } else { none })

  claim every other: OtherStream {
    if (old self).is_passing(other, input) {
      if succeeds {
        result.1 is none
          and @is_passing(other, [])
          and @passed() == (old self).passed() + input[..result.0]
      } else {
        fails Damaged.different_settings
      }
    }
  }

  edit search = @search else never
  taken = search.scan(input)
  (taken, @resume_if_found())
}

// Goes on from the restart point that the search has just taken, if any, and returns its gap.
fn RecoveringDecompressor.resume_if_found(edit self) -> Found? fails Damaged {
  proved require not @is_in_step and @is_ready()
  claim @is_ready() and @has_added(old self, if succeeds { result } else { none })
  claim @receiver.held() <= old @receiver.held()
  claim every other: OtherStream {
    if old @search is some(search)
        and search.is_not_misled(other)
        and other.settings != @receiver.settings {
      if search.found() is none {
        succeeds and result is none and identical(self, old self)
      } else {
        fails Damaged.different_settings
      }
    }
  } by {
    frame.openings_differ(@receiver.settings, other.settings)
  }

  search = try @search
  count = try search.found()
  if search.latest != frame.restart_point(@receiver.settings, count) { fail :different_settings }

  start = @receiver.count
  if count < start or (count > start and @is_past_all_counts) { fail :went_back }

  @search = none
  @receiver.resume(count)
  if count == start { return none }

  @has_gaps = true
  :gap(Gap { start, size: count - start })
}
