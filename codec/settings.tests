test "settings read back" (settings: Settings) {
  expect Settings.from_bytes(settings.to_bytes()) == settings
}

test "bytes that aren't settings are refused" {
  good = Settings {}.to_bytes()
  expect good == ['G', 'C', 3, 4, 2, 12, 10, 16, 1]
  expect Settings.from_bytes(good[..8]) is none
  wrong = [(0, 0), (2, 1), (2, 2), (2, 4), (3, 9), (4, 0), (4, 4), (5, 21), (6, 5), (7, 25), (8, 2)]
  for (at, value) in wrong {
    var bad = copy good
    bad[at] = u8(value)
    expect Settings.from_bytes(bad) is none
  }
}
