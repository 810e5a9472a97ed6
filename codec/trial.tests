import random
import ../tests/helpers/senders { stream_of }
import ./samples { Piece, bytes_of, noise, status_text }

test "the choice fits any allowance that's accepted" (sample: List<u8>, allowance: Int) {
  if allowance < 14_080 {
    expect choose_settings(sample, allowance) fails AllowanceTooSmall { needed: 14_080, .. }
  } else {
    expect choose_settings(sample, allowance).memory_needed() <= allowance
  }
}

test "the smallest allowance gets the smallest tables, and a byte less is refused" {
  expect choose_settings(status_text(50), 14_080).memory_needed() == 14_080
  expect choose_settings(status_text(50), 14_079) fails AllowanceTooSmall { allowance: 14_079, .. }
}

test "memory that helps is used, unless it is a byte over the allowance" {
  sample = noise(2000).repeat(4)
  roomy = choose_settings(sample, 1 << 20)
  expect measure(roomy, sample).compressed_size < sample.size / 3
  expect choose_settings(sample, roomy.memory_needed() - 1).memory_needed() < roomy.memory_needed()
}

test "memory that doesn't help is left alone" {
  expect choose_settings("", Int.max_value()) == smallest
  expect choose_settings(status_text(200), Int.max_value()).memory_needed() < 40_000
}

test "a line that repeats doesn't get large tables where small ones do as well" {
  sample = "node-1 status=ok cpu=12%\n".repeat(8000)
  chosen = choose_settings(sample, 1 << 20)
  lean = Settings { ..chosen, long_table_bits: 9, short_table_bits: 6 }
  expect measure(lean, sample).compressed_size <= measure(chosen, sample).compressed_size
  expect chosen.memory_needed() <= lean.memory_needed()
}

fn expect_all_memory_helps(sample: [u8], allowance: Int) {
  chosen = choose_settings(sample, allowance)
  size = measure(chosen, sample).compressed_size

  // These bytes are the bits of the two tables and the history.
  for at in 5..8 {
    var bytes = chosen.to_bytes()
    bytes[at] -= 1
    leaner = Settings.from_bytes(bytes) else continue
    expect measure(leaner, sample).compressed_size > size
  }
}

test "halving a chosen table or history always costs space" (
  pieces: List<Piece>,
  repeats: u8,
  spare_memory: u16,
) {
  sample = bytes_of(pieces).repeat(1 + Int(repeats)).first_items(6000)
  expect_all_memory_helps(sample, 14_080 + Int(spare_memory))
}

test "halving a chosen table or history costs space on long samples" {
  sample = each(status_text(400), keyed_lines(6), noise(20_000), List.filled(70_000, u8(0)))
  expect_all_memory_helps(sample, each(20_000, 1 << 20))
}

// The bits of the defaults' two tables and history, and of each halving of them.
const halvings = [
  (12, 10, 16),
  (11, 9, 15),
  (10, 8, 14),
  (9, 7, 13),
  (8, 6, 12),
  (7, 6, 11),
  (6, 6, 10),
]

fn untried_choice(allowance: Int) -> Settings {
  for (long_table_bits, short_table_bits, history_bits) in halvings {
    halved = Settings { long_table_bits, short_table_bits, history_bits }
    if halved.memory_needed() <= allowance { return halved }
  }

  panic("the allowance is too small")
}

test "the defaults are halved just until they fit" {
  for allowance in 14_080..120_000 by 16 {
    expect defaults_within(allowance) == untried_choice(allowance)
    expect defaults_within(allowance + 15) == untried_choice(allowance + 15)
  }
}

test "the choice never sends over 1% more than the defaults, halved to fit" (
  pieces: List<Piece>,
  noise_size: u8,
  repeats: u8,
  spare_memory: u16,
) {
  round = bytes_of(pieces) + noise(8 * Int(noise_size))
  sample = round.repeat(1 + Int(repeats)).first_items(6000)
  allowance = 14_080 + 2 * Int(spare_memory)
  tried = stream_of(Compressor(choose_settings(sample, allowance)), [:compress(sample)])
  untried = stream_of(Compressor(untried_choice(allowance)), [:compress(sample)])
  expect 100 * tried.size <= 101 * untried.size
}

test "a short sample gets a history whose block holds all of it, where that helps" {
  sample = noise(8).repeat(33)
  expect choose_settings(sample, 1 << 20).block_size() == 512
}

// Each line is a random key of a's and b's, and then a text that depends on the whole key.
fn keyed_lines(key_size: Int) -> List<u8> {
  var rng = random.new(3), sample = List<u8>()
  for _ in 0..600 {
    key = rng.below(1 << key_size)
    for bit in 0..key_size { sample.push(u8('a' + ((key >> bit) & 1))) }
    sample.extend(concat([noise(12, key), "\n"]))
  }

  sample
}

test "longer keys get a longer context" {
  for_short_keys = choose_settings(keyed_lines(1), 1 << 16)
  for_long_keys = choose_settings(keyed_lines(6), 1 << 16)
  expect for_short_keys.long_context < for_long_keys.long_context
}

test "no other pair of contexts does much better than the chosen one" {
  sample = each(keyed_lines(6), status_text(200))
  chosen = choose_settings(sample, 1 << 16)
  size = measure(chosen, sample).compressed_size
  for long_context in 2..=8 {
    for short_context in 1..long_context {
      other = measure(Settings { ..chosen, long_context, short_context }, sample)
      expect 100 * size <= 102 * other.compressed_size
    }
  }
}

test "an attempt is given up only once it's over the limit" {
  sample = status_text(200)
  whole = measure(smallest, sample).compressed_size
  expect measure(smallest, sample, whole).compressed_size == whole
  expect whole / 2 < measure(smallest, sample, whole / 2).compressed_size < whole
}

// The sizes of the contexts, and then the bits of the tables and the history.
fn choice(sample: [u8], allowance: Int) -> List<u8> {
  copy choose_settings(sample, allowance).to_bytes()[3..8]
}

// These are what the trial chose when it compressed the whole sample with every candidate.
test "giving up early doesn't change the choice" {
  expect choice(status_text(200), 1 << 16) == [4, 1, 11, 7, 13]
  expect choice(status_text(300), 16_000) == [3, 1, 7, 7, 11]
  expect choice(keyed_lines(6), 1 << 16) == [6, 3, 13, 10, 13]
  expect choice(noise(2000).repeat(4), 1 << 20) == [7, 4, 9, 9, 13]
}
