// A slow and obvious compressor, which the real one has to match byte for byte. A round trip alone
// would pass if both ends shared a mistake. It borrows only the prefix code and the settings'
// bytes.
import crc
import leb128
import ../codec/prefix_code { PrefixCode }
import ../codec/samples { Piece, bytes_of, noise, status_text, tiny }
import ../guessconfirm { Compressor, ContextSize, Decompressor, Settings }

// It keeps the whole stream, and its positions count from the start. Nothing slides, but a guess
// can't be before `oldest`.
type PlainCompressor {
  settings: Settings,
  stream: List<u8> = List.filled(8, u8(0)),
  oldest: Int = 0,
  last_seen: Map<(Int, u64), Int> = Map(),
  code: PrefixCode = PrefixCode(),
}

fn PlainCompressor.compress(edit self, plain: [u8]) -> List<u8> {
  history_size = 2.pow(@settings.history_bits)
  block_size = min(history_size / 4, 16_384)
  var wire = List<u8>()
  for block in plain.chunks(block_size) {
    if @stream.size - @oldest + block_size > history_size {
      @oldest = @stream.size - history_size / 2
    }

    packed = bytes_from(@bits_for(block))
    @code.end_block(block.size)
    is_packed = packed.size < block.size
    body = if is_packed { packed[..] } else { block }
    leb128.put(edit wire, u64(2 * body.size + Int(is_packed)))
    wire.extend(body)
    if @settings.has_checksums {
      wire.put_le32(crc.crc32c(0, concat([@settings.to_bytes(), @stream[8..]])))
    }
  }

  wire
}

// Returns a block's tokens as a text of zeros and ones.
fn PlainCompressor.bits_for(edit self, block: [u8]) -> Text {
  var bits = "", at = @stream.size
  @stream.extend(block)
  while at < @stream.size {
    long = @bytes_guessed(at, @settings.long_context, @settings.long_table_bits)
    short = @bytes_guessed(at, @settings.short_context, @settings.short_table_bits)
    (size, first_symbol) = if long >= 2 { (long, 256) } else { (short, 320) }
    if size < 2 {
      bits.add(@bits_for_symbol(@stream[at]))
      at += 1
    } else {
      bits.add(@bits_for_symbol(first_symbol + min(size, 65) - 2))
      if size >= 65 { bits.add((size - 65).to_radix(2, 10)) }
      at += size
    }
  }

  bits + @bits_for_symbol(384)
}

fn PlainCompressor.bytes_guessed(edit self, at: Int, context_size: Int, table_bits: Int) -> Int {
  key = (context_size, hash(@stream[at - context_size..at], table_bits))
  guess = max(@last_seen.get(key) else 0, @oldest)
  @last_seen[key] = at
  @stream[at..].first_items(1088).common_prefix(@stream[guess..]).size
}

fn PlainCompressor.bits_for_symbol(edit self, symbol: Int) -> Text {
  @code.count(symbol)
  codeword = @code.codeword(symbol)
  Int(codeword.bits).to_radix(2, codeword.size)
}

// Multiplies by the golden ratio in a word as wide as the context, and takes the highest bits.
fn hash(context: [u8], table_bits: Int) -> u64 {
  var number: u64 = 0
  for byte in context { number = number * 256 + byte }
  unused_bits = 64 - 8 * context.size
  product = number *% ((u64(0x9e37_79b9_7f4a_7c15) >> unused_bits) | 1)
  (product <<% unused_bits) >> (64 - table_bits)
}

fn bytes_from(bits: Str) -> List<u8> {
  var bytes = List.filled(bits.size.ceil_div(8), u8(0))
  for i, bit in bits.bytes {
    if bit == '1' { bytes[i / 8] += u8(128) >> (i % 8) }
  }

  bytes
}

fn expect_same_frames(settings: Settings, messages: [List<u8>]) {
  var plain = PlainCompressor { settings }
  var sender = Compressor(settings), receiver = Decompressor(settings)
  for message in messages {
    var wire = List<u8>(), restored = List<u8>()
    sender.compress(message, frame => wire.extend(frame))
    expect wire == plain.compress(message)
    receiver.decompress(wire, block => restored.extend(block))
    expect restored == message
  }
}

data Contexts { long: ContextSize, short: ContextSize } where short < long

test "the frames match, for any messages and contexts" (
  messages: List<List<Piece>>,
  contexts: Contexts,
  has_checksums: Bool,
) {
  settings = Settings {
    ..tiny,
    long_context: contexts.long,
    short_context: contexts.short,
    has_checksums,
  }

  expect_same_frames(settings, messages.map(pieces => bytes_of(pieces)))
}

test "the frames match through plain blocks, long runs and slides, at each size of history" {
  settings = Settings { history_bits: each(10, 13, 16, 17, 24) }
  expect_same_frames(settings, [
    status_text(1500),
    noise(33_000),
    noise(40).repeat(200),
    status_text(300),
  ])
}

test "the frames match when each line is a message" {
  lines = status_text(300).split_inclusive('\n').map(line => copy line)
  expect_same_frames(each(tiny, Settings { long_table_bits: 20, short_table_bits: 20 }), lines)
}
