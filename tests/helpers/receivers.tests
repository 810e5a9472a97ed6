// Ways for a test to give a stream to a receiver, and to see what comes of it.
import /guessconfirm { Damaged, Decompressor, OutOfStep, RecoveringDecompressor, Settings }
import ./known_parts { whole }

// What a receiver delivers, and what its `decompress` or else its `finish` fails with. A gap of 6
// bytes from place 3 shows in the text as "(3+6)".
pub type Outcome = whole(List<u8>) | unfinished(List<u8>, Damaged) | refused(List<u8>, Damaged)

pub fn Outcome.delivered(self) -> [u8] {
  match self {
    :whole(got) | :unfinished(got, _) | :refused(got, _) => got
  }
}

pub fn text(words: Str) -> List<u8> { copy words.bytes }

// What a new ordinary receiver makes of a stream, which mustn't depend on how that's split.
pub fn ordinary(stream: [u8], settings: Settings = Settings {}) -> Outcome {
  outcome = ordinary_in([stream], settings)
  expect ordinary_in(stream.chunks(1).list(), settings) == outcome
  outcome
}

// The same, for just one way to split it.
pub fn ordinary_in(pieces: [[u8]], settings: Settings) -> Outcome {
  var receiver = Decompressor(settings), got = List<u8>()
  for piece in pieces {
    receiver.decompress(piece, block => got.extend(block)) catch Damaged(problem) {
      expect receiver.finish() fails OutOfStep {}
      return :refused(got, problem)
    }
  }

  receiver.finish() catch Damaged(problem) { return :unfinished(got, problem) }
  :whole(got)
}

// What a new recovering receiver makes of a stream, which mustn't depend on how that's split.
pub fn recovering(stream: [u8], settings: Settings = Settings {}) -> Outcome {
  outcome = recovering_in([stream], settings)
  for size in [1, 7] {
    expect recovering_in(stream.chunks(size).list(), settings) == outcome
  }

  outcome
}

fn recovering_in(pieces: [[u8]], settings: Settings) -> Outcome {
  var receiver = RecoveringDecompressor(settings), got = List<u8>()
  for piece in pieces {
    recover(edit receiver, piece, edit got) catch Damaged(problem) {
      expect recover(edit receiver, whole, edit got) fails OutOfStep {}
      expect receiver.finish() fails OutOfStep {}
      expect not receiver.is_skipping()
      return :refused(got, problem)
    }
  }

  receiver.finish() catch Damaged(problem) { return :unfinished(got, problem) }
  :whole(got)
}

// What an ordinary receiver delivers in one call.
pub fn restored(edit receiver: Decompressor, input: [u8]) -> List<u8> {
  var got = List<u8>()
  receiver.decompress(input, block => got.extend(block))
  got
}

// Adds to `got` what a recovering receiver delivers in one call, even if that then fails.
pub fn recover(edit receiver: RecoveringDecompressor, input: [u8], edit got: List<u8>) {
  receiver.decompress(input, next => match next {
    :text(block) => got.extend(block)
    :gap(gap) => got.extend("({gap.start}+{gap.size})")
  })
}

// The test runs once with the input all at once, and once with it a byte at a time.
pub fn pieces_of(input: [u8]) -> List<[u8]> {
  if each(false, true) { input.chunks(1).list() } else { [input] }
}

pub fn flipped(stream: [u8], bit: Int) -> List<u8> {
  var damaged = copy stream
  damaged[bit / 8] ^= u8(1) << (bit % 8)
  damaged
}
