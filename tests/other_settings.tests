// Neither receiver gives any text from a stream whose settings or version aren't its own.
import ../codec/frame
import ../codec/samples { Piece, bytes_of, noise, status_text, tiny, unchecked }
import ../guessconfirm { Compressor, Damaged, Decompressor, Settings }
import ./helpers/known_parts {
  checked_stream, from_hex, one, opening, point_3, six, two, unchecked_stream, whole,
}
import ./helpers/receivers { ordinary, ordinary_in, recovering, restored, text }
import ./helpers/senders { compressed, stream_of }

test "ends with different settings are noticed at the opening" {
  var sender = Compressor(tiny), receiver = Decompressor(Settings { ..tiny, long_context: 4 })
  expect restored(edit receiver, compressed(edit sender, "one")) fails Damaged.different_settings
}

test "a stream is refused by a receiver with other settings" {
  (settings, stream) = each(
    (unchecked, checked_stream),
    (Settings {}, unchecked_stream),
    (Settings { ..unchecked, long_table_bits: 11 }, unchecked_stream),
  )

  expect ordinary(stream, settings) == :refused([], :different_settings)
}

test "version 2's streams are refused, even after their settings" {
  (settings, old_opening, frames) = each(
    (Settings {}, "47430204020c0a1001", "066f6e655d2d5a7b"),
    (unchecked, "47430204020c0a1000", "066f6e65"),
  )

  stream = from_hex(each("", old_opening) + frames)
  expect ordinary(stream, settings) == :refused([], :different_settings)
}

test "a receiver with a smaller table delivers nothing, even without checksums" {
  wire = stream_of(Compressor(unchecked), [:compress(status_text(100))])
  smaller = Settings { ..unchecked, long_table_bits: 11 }
  expect ordinary(wire, smaller) == :refused([], :different_settings)
}

test "a receiver without checksums delivers nothing from a sender that has them" {
  for number in 0..200 {
    wire = stream_of(Compressor(Settings {}), [:compress("node-{number} status=ok\n")])
    expect ordinary(wire, unchecked) == :refused([], :different_settings)
  }
}

test "a receiver whose settings differ in any way refuses a stream by its ninth byte" (
  senders: Settings,
  other: Settings,
  pieces: List<Piece>,
) {
  wire = stream_of(Compressor(senders), [:compress(bytes_of(pieces))])

  // Drawn settings differ in most fields, so this also changes each field alone.
  var differing: List<Settings> = [other]
  for at, byte in other.to_bytes() {
    var bytes = senders.to_bytes()
    bytes[at] = byte
    if Settings.from_bytes(bytes) is some(close) { differing.push(close) }
  }

  for receivers in differing.filter(candidate => candidate != senders) {
    expect ordinary_in([wire], receivers) == :refused([], :different_settings)
    expect ordinary_in(wire[..9].chunks(1).list(), receivers) == :refused([], :different_settings)
  }
}

test "a sound restart point with other settings fails for good" {
  other = Settings { long_table_bits: 11 }
  expect recovering(opening + one + point_3, other) == :refused([], :different_settings)

  stream = concat([opening, one, frame.restart_point(other, 3)])
  expect recovering(stream) == :refused(text("one"), :different_settings)
}

test "a new sender that has other settings fails for good at its first restart point" {
  sender = Compressor(Settings { long_table_bits: 11 })
  second = stream_of(sender, [:compress("one"), :compress("two"), :restart, :compress("six")])
  expect second.size == 60
  expect recovering(concat([opening, one, second])) == :refused(text("one"), :different_settings)
}

test "a sound restart point of another version has other settings, to a recovering receiver" {
  version_4 = from_hex("01 47430404020c0a1001 0300000000000000 8e7bd268")
  stream = concat([opening, one, version_4, two])
  expect recovering(stream) == :refused(text("one"), :different_settings)
  expect ordinary(stream) == :refused(text("one"), :wrong_checksum)
}

test "an undamaged stream with other settings gives nothing, even if its text has a restart point" {
  other = each(unchecked, Settings { long_table_bits: 11 })
  message = concat([one, point_3, two, six])
  stream = stream_of(Compressor(other), [
    :compress(status_text(each(0, 20))),
    :compress(noise(300) + message + noise(300, seed: 2)),
  ])
  expect stream.contains(message)
  expect recovering(stream) == :unfinished([], :truncated)

  // A stream that follows it is found.
  expect recovering(stream + whole[17..]) == :unfinished(text("(0+3)twosixten"), :text_missing)
}
