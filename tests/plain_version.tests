// A slow and obvious version of both ends, which the real ones have to match byte for byte. A round
// trip alone would pass if both ends shared a mistake. It borrows none of their code.
import crc
import leb128
import random
import ../codec/plain_code { PlainCode }
import ../codec/samples { Piece, bytes_of, noise, status_text, tiny, varied_text }
import ../guessconfirm {
  Compressor, ContextSize, Damaged, Decompressor, NeedsChecksums, OutOfStep, Settings,
}
import ./helpers/senders { LinkDown, sender_for }

// It keeps the whole stream, and its positions count from the start. Nothing slides, but a guess
// can't be before `oldest`.
type PlainEnd {
  settings: Settings,
  interval: Int? = none,
  stream: List<u8> = List.filled(8, u8(0)),
  oldest: Int = 0,
  last_seen: Map<(Int, u64), Int> = Map(),
  code: PlainCode = PlainCode(),
  checked: List<u8> = [],
  has_opened: Bool = false,

  // How much text there was before the latest restart point, and how much there has been since.
  earlier_text: Int = 0,
  recent_text: Int = 0,
}

fn PlainEnd.compress(edit self, plain: [u8]) -> List<u8> {
  var wire = List<u8>()
  for block in plain.chunks(@block_size()) {
    wire.append(@opening_if_due())
    if @is_interval_over() { wire.append(@restart()) }
    @forget_if_full()
    packed = bytes_from(@bits_for(block))
    @code.end_block(block.size)
    is_packed = packed.size < block.size
    body = if is_packed { packed[..] } else { block }
    start = wire.size
    leb128.put(edit wire, u64(2 * body.size + Int(is_packed)))
    wire.extend(body)
    wire.append(@checksum_after(wire[start..]))
    @recent_text += block.size
  }

  wire
}

fn PlainEnd.is_interval_over(self) -> Bool {
  @interval is some(interval) and @recent_text >= interval
}

fn PlainEnd.restart(edit self) -> List<u8> {
  opening = @opening_if_due()
  count = @earlier_text + @recent_text
  self = PlainEnd {
    settings: @settings,
    interval: @interval,
    has_opened: true,
    earlier_text: count,
  }

  start = concat([[1], settings_bytes(@settings), u64(count).le_bytes()])
  concat([opening, start, @checksum_after(start)])
}

fn PlainEnd.finish(edit self) -> List<u8> {
  opening = @opening_if_due()
  concat([opening, [0], @checksum_after([0])])
}

fn PlainEnd.opening_if_due(edit self) -> List<u8> {
  if @has_opened { return [] }
  @has_opened = true
  @checked = settings_bytes(@settings)
  @checked
}

fn PlainEnd.checksum_after(edit self, bytes: [u8]) -> List<u8> {
  if not @settings.has_checksums { return [] }
  @checked.extend(bytes)
  copy crc.crc32c(0, @checked).le_bytes()[..]
}

fn PlainEnd.block_size(self) -> Int { min(2.pow(@settings.history_bits) / 4, 16_384) }

fn PlainEnd.forget_if_full(edit self) {
  history_size = 2.pow(@settings.history_bits)
  if @stream.size - @oldest + @block_size() > history_size {
    @oldest = @stream.size - history_size / 2
  }
}

// Returns the block that a packed body stands for, or none if it should be refused.
fn PlainEnd.unpack(edit self, body: [u8]) -> List<u8>? {
  @forget_if_full()
  start = @stream.size
  bits = body.map(byte => Int(byte).to_radix(2, 8)).join("")
  symbols = Map.of_pairs(List.filled_by(385, symbol => (@code.codewords[symbol], symbol)))
  var used = 0
  loop {
    var codeword = ""
    while not symbols.has(codeword) { codeword = try bits.slice(used, used + codeword.size + 1) }
    used += codeword.size
    symbol = try symbols.get(codeword)
    @code.count(symbol)
    if symbol == 384 { break }

    long = @guess(@stream.size, @settings.long_context, @settings.long_table_bits)
    short = @guess(@stream.size, @settings.short_context, @settings.short_table_bits)
    if symbol < 256 {
      @stream.push(u8(symbol))
    } else {
      var size = symbol % 64 + 2
      if size == 65 {
        size += try (try bits.slice(used, used + 10)).parse_digits(2)
        used += 10
      }

      from = if symbol < 320 { long } else { short }
      for at in from..from + size { @stream.push(@stream[at]) }
    }
  }

  block = copy @stream[start..]
  if used.ceil_div(8) != body.size or not (body.size < block.size <= @block_size()) { return none }
  @code.end_block(block.size)
  block
}

// Returns a block's tokens as a text of zeros and ones.
fn PlainEnd.bits_for(edit self, block: [u8]) -> Text {
  var bits = "", at = @stream.size
  @stream.extend(block)
  while at < @stream.size {
    long = @bytes_guessed(at, @settings.long_context, @settings.long_table_bits)
    short = @bytes_guessed(at, @settings.short_context, @settings.short_table_bits)
    (size, first_symbol) = if long >= 2 { (long, 256) } else { (short, 320) }
    if size < 2 {
      bits.add(@bits_for_symbol(@stream[at]))
      at += 1
    } else {
      bits.add(@bits_for_symbol(first_symbol + min(size, 65) - 2))
      if size >= 65 { bits.add((size - 65).to_radix(2, 10)) }
      at += size
    }
  }

  bits + @bits_for_symbol(384)
}

fn PlainEnd.bytes_guessed(edit self, at: Int, context_size: Int, table_bits: Int) -> Int {
  guess = @guess(at, context_size, table_bits)
  @stream[at..].first_items(1088).common_prefix(@stream[guess..]).size
}

fn PlainEnd.guess(edit self, at: Int, context_size: Int, table_bits: Int) -> Int {
  key = (context_size, hash(@stream[at - context_size..at], table_bits))
  guess = max(@last_seen.get(key) else 0, @oldest)
  @last_seen[key] = at
  guess
}

fn PlainEnd.bits_for_symbol(edit self, symbol: Int) -> Text {
  @code.count(symbol)
  @code.codewords[symbol]
}

fn settings_bytes(settings: Settings) -> List<u8> {
  contexts = [u8(settings.long_context), u8(settings.short_context)]
  bits = [u8(settings.long_table_bits), u8(settings.short_table_bits), u8(settings.history_bits)]
  concat(["GC", [3], contexts, bits, [u8(Int(settings.has_checksums))]])
}

// Multiplies by the golden ratio in a word as wide as the context, and takes the highest bits.
fn hash(context: [u8], table_bits: Int) -> u64 {
  var number: u64 = 0
  for byte in context { number = number * 256 + byte }
  unused_bits = 64 - 8 * context.size
  product = number *% ((u64(0x9e37_79b9_7f4a_7c15) >> unused_bits) | 1)
  (product <<% unused_bits) >> (64 - table_bits)
}

fn bytes_from(bits: Str) -> List<u8> {
  var bytes = List.filled(bits.size.ceil_div(8), u8(0))
  for i, bit in bits.bytes {
    if bit == '1' { bytes[i / 8] += u8(128) >> (i % 8) }
  }

  bytes
}

// The sender restarts before each message whose index is in `restarts`.
fn expect_same_frames(
  settings: Settings,
  messages: [List<u8>],
  restarts: [Int] = [],
  interval: Int? = none,
) {
  var plain = PlainEnd { settings, interval }, receiver = Decompressor(settings)
  var sender = sender_for(settings, interval)
  for index, message in messages {
    var wire = List<u8>(), expected = List<u8>(), restored = List<u8>()
    if restarts.has(index) {
      sender.restart(bytes => wire.extend(bytes))
      expected = plain.restart()
    }

    sender.compress(message, frame => wire.extend(frame))
    expect wire == expected + plain.compress(message)
    receiver.decompress(wire, block => restored.extend(block))
    expect restored == message
  }

  var ending = List<u8>()
  sender.finish(bytes => ending.extend(bytes))
  expect ending == plain.finish()
}

data Contexts { long: ContextSize, short: ContextSize } where short < long

test "the frames match, for any messages and contexts" (
  messages: List<List<Piece>>,
  contexts: Contexts,
  has_checksums: Bool,
) {
  settings = Settings {
    ..tiny,
    long_context: contexts.long,
    short_context: contexts.short,
    has_checksums,
  }

  expect_same_frames(settings, messages.map(pieces => bytes_of(pieces)))
}

test "the frames match, wherever the sender restarts" (
  steps: List<(Bool, List<Piece>)>,
  spacing: u8?,
) {
  restarts = List.filled_by(steps.size, index => index).filter(index => steps[index].0)
  interval = spacing.map(size => 1 + 3 * Int(size))
  expect_same_frames(tiny, steps.map(step => bytes_of(step.1)), restarts, interval)
}

test "the frames match after a restart that follows a slide, at each width of position" {
  settings = Settings { history_bits: each(16, 17) }
  expect_same_frames(settings, [status_text(2500), status_text(300)], restarts: [1])
}

test "the frames match through plain blocks, long runs and slides, at each size of history" {
  settings = Settings { history_bits: each(10, 13, 16, 17, 24) }
  expect_same_frames(settings, [
    status_text(1500),
    noise(33_000),
    noise(40).repeat(200),
    status_text(300),
  ])
}

test "the frames match after slots have slid out of the history, at each width of position" {
  settings = Settings { long_table_bits: 16, history_bits: each(16, 17) }
  expect_same_frames(settings, [varied_text(400_000)])
}

test "the frames match when each line is a message" {
  lines = status_text(300).split_inclusive('\n').map(line => copy line)
  expect_same_frames(each(tiny, Settings { long_table_bits: 20, short_table_bits: 20 }), lines)
}

// It refuses the parts that `refusals` marks, in the order in which they're offered.
type Link { refusals: List<Bool>, offered: List<List<u8>> = [] }

fn Link.offer(edit self, part: [u8]) {
  @offered.push(part)
  if @refusals.get(@offered.size - 1) == true { fail LinkDown {} }
}

// A plain sender with checksums, whose link may refuse any part.
type PlainSender { end: PlainEnd, link: Link, owes_restart: Bool = false, unframed: Int = 0 }

fn PlainSender.compress(edit self, plain: [u8]) {
  var left = plain.size
  for block in plain.chunks(@end.block_size()) {
    {
      @open()
      if @owes_restart or @end.is_interval_over() { @restart() }
      left -= block.size
      @link.offer(@end.compress(block))
    } catch full {
      @owes_restart = true
      @end.recent_text += left
      @unframed += left
      fail full
    }
  }
}

fn PlainSender.restart(edit self) {
  @owes_restart = true
  @open()
  var restarted = copy @end
  @link.offer(restarted.restart())
  self = PlainSender { end: restarted, link: @link }
}

fn PlainSender.finish(edit self) {
  @open()
  if @unframed > 0 { @restart() }
  @link.offer(@end.finish())
}

fn PlainSender.open(edit self) {
  if @end.has_opened { return }
  @link.offer(settings_bytes(@end.settings))
  _ = @end.opening_if_due()
}

fn is_refused(call: fn() fails LinkDown | OutOfStep | NeedsChecksums) -> Bool {
  call() catch LinkDown(_) { return true }
  false
}

test "the same parts are offered, and the same calls fail, whichever parts are refused" (
  steps: List<(Bool, List<Piece>)>,
  spacing: u8?,
  refusals: List<Bool>,
) {
  interval = spacing.map(size => 1 + 3 * Int(size))
  var link = Link { refusals }
  var plain = PlainSender { end: PlainEnd { settings: tiny, interval }, link }
  var sender = sender_for(tiny, interval)
  for (restarts, pieces) in steps {
    if restarts {
      expect is_refused(() => sender.restart(part => link.offer(part)))
        == is_refused(() => plain.restart())
    }

    message = bytes_of(pieces)
    expect is_refused(() => sender.compress(message, part => link.offer(part)))
      == is_refused(() => plain.compress(message))
    expect link.offered == plain.link.offered
  }

  expect is_refused(() => sender.finish(part => link.offer(part)))
    == is_refused(() => plain.finish())
  expect link.offered == plain.link.offered
}

// Gives the real receiver a packed body, and returns its block, or none if it's refused.
fn unpacked(edit receiver: Decompressor, body: [u8]) -> List<u8>? {
  var frame = List<u8>(), restored: List<u8>? = none
  leb128.put(edit frame, u64(2 * body.size + 1))
  frame.extend(body)
  receiver.decompress(frame, block => { restored = copy block }) catch Damaged(problem) {
    expect problem == :bad_block
  }

  restored
}

// With no checksum, an altered body may stand for tokens that no sender would choose.
test "a body with any one bit flipped is restored or refused as the plain version does it" {
  settings = Settings { ..tiny, long_context: each(2, 8), has_checksums: false }
  var plain = PlainEnd { settings }, receiver = Decompressor(settings)
  receiver.decompress(plain.opening_if_due(), _ => {})
  receiver.decompress(plain.compress(status_text(each(0, 20))), _ => {})

  var sender = copy plain
  body =
    copy sender.compress(concat([List.filled(70, u8('-')), status_text(1)]).first_items(100))[1..]
  var accepted = 0
  for bit in 0..8 * body.size {
    var altered = copy body, plain_receiver = copy plain, real_receiver = copy receiver
    altered[bit / 8] ^= u8(1) << (bit % 8)
    restored = unpacked(edit real_receiver, altered)
    expect restored == plain_receiver.unpack(altered)
    accepted += Int(restored is not none)
  }

  expect 0 < accepted < 8 * body.size
}

// A well-formed body for `size` bytes, whose tokens are chosen at random and not from any text. Its
// matches follow wrong guesses, unused slots and themselves.
fn forged_body(code: PlainCode, size: Int, edit rng: random.Rng) -> List<u8> {
  var bits = "", left = size
  while left > 0 {
    match_size = min(left, rng.between(1, [2, 9, 70, 1088][rng.below(4)]))
    if match_size == 1 {
      bits.add(code.codewords[rng.below(256)])
    } else {
      bits.add(code.codewords[256 + 64 * rng.below(2) + min(match_size, 65) - 2])
      if match_size >= 65 { bits.add((match_size - 65).to_radix(2, 10)) }
    }

    left -= match_size
  }

  bytes_from(bits + code.codewords[384])
}

test "forged tokens are restored as the plain version does it, up to the history's last byte" {
  settings = Settings { ..tiny, history_bits: each(10, 16, 17), has_checksums: false }
  var plain = PlainEnd { settings }, receiver = Decompressor(settings), rng = random.new(each(0..4))
  receiver.decompress(plain.opening_if_due(), _ => {})
  block_size = plain.block_size()

  // After the history's eight zeros and this first block, full blocks fill it exactly.
  var size = block_size - 8
  while plain.stream.size < 2 * settings.history_size() {
    var overfilled = copy receiver
    expect unpacked(edit overfilled, forged_body(plain.code, block_size + 1, edit rng)) is none

    body = forged_body(plain.code, size, edit rng)
    restored = try unpacked(edit receiver, body)
    expect restored.size == size and restored == plain.unpack(body)
    size = block_size
  }
}
