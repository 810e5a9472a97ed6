import random
import ./samples { noise, status_text }

test "the choice fits any allowance that's accepted" (sample: List<u8>, allowance: Int) {
  if allowance < 14_080 {
    expect choose_settings(sample, allowance) fails AllowanceTooSmall { needed: 14_080, .. }
  } else {
    expect choose_settings(sample, allowance).memory_needed() <= allowance
  }
}

test "the smallest allowance gets the smallest tables, and a byte less is refused" {
  expect choose_settings(status_text(50), 14_080).memory_needed() == 14_080
  expect choose_settings(status_text(50), 14_079) fails AllowanceTooSmall { allowance: 14_079, .. }
}

test "memory that helps is used, unless it is a byte over the allowance" {
  sample = noise(2000).repeat(4)
  roomy = choose_settings(sample, 1 << 20)
  expect measure(roomy, sample).compressed_size < sample.size / 3
  expect choose_settings(sample, roomy.memory_needed() - 1).memory_needed() < roomy.memory_needed()
}

test "memory that doesn't help is left alone" {
  expect choose_settings("", Int.max_value()) == smallest
  expect choose_settings(status_text(200), Int.max_value()).memory_needed() < 40_000
}

// Each line is a random key of a's and b's, and then a text that depends on the whole key.
fn keyed_lines(key_size: Int) -> List<u8> {
  var rng = random.new(3), sample = List<u8>()
  for _ in 0..600 {
    key = rng.below(1 << key_size)
    for bit in 0..key_size { sample.push(u8('a' + ((key >> bit) & 1))) }
    sample.extend(concat([noise(12, key), "\n"]))
  }

  sample
}

test "longer keys get a longer context" {
  for_short_keys = choose_settings(keyed_lines(1), 1 << 16)
  for_long_keys = choose_settings(keyed_lines(6), 1 << 16)
  expect for_short_keys.long_context < for_long_keys.long_context
}

test "no other pair of contexts does much better than the chosen one" {
  sample = each(keyed_lines(6), status_text(200))
  chosen = choose_settings(sample, 1 << 16)
  size = measure(chosen, sample).compressed_size
  for long_context in 2..=8 {
    for short_context in 1..long_context {
      other = measure(Settings { ..chosen, long_context, short_context }, sample)
      expect 100 * size <= 102 * other.compressed_size
    }
  }
}
