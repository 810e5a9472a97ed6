// The package's main job, which is to shrink text and to give it back exactly. Each of its other
// rules has a file in tests/.
import ./codec/samples { Piece, bytes_of, noise, status_text, tiny, unchecked }
import ./tests/helpers/receivers { restored }
import ./tests/helpers/senders { compressed, finished }

test "each message is restored as soon as it's sent" (
  messages: List<List<Piece>>,
  has_checksums: Bool,
) {
  chosen = Settings { ..tiny, has_checksums }
  var sender = Compressor(chosen), receiver = Decompressor(chosen)
  for pieces in messages {
    message = bytes_of(pieces)
    expect restored(edit receiver, compressed(edit sender, message)) == message
  }

  expect restored(edit receiver, finished(edit sender)).is_empty()
  receiver.finish()
}

test "the stream may arrive in pieces of any size" {
  text = status_text(30) + noise(600) + status_text(30)
  var sender = Compressor(tiny), receiver = Decompressor(tiny)
  wire = compressed(edit sender, text)
  var plain = List<u8>()
  for piece in wire.chunks(each(1, 2, 7, 300)) { plain.append(restored(edit receiver, piece)) }
  expect plain == text
}

test "an empty message sends nothing" {
  var sender = Compressor(tiny)
  expect compressed(edit sender, "").is_empty()
}

test "status text shrinks to under an eighth" {
  text = status_text(3000)
  var sender = Compressor(Settings {}), receiver = Decompressor(Settings {})
  wire = compressed(edit sender, text)
  expect wire.size < text.size / 8
  expect restored(edit receiver, wire) == text
}

test "a block that would grow is stored plain, and both ends can match it afterward" {
  block = noise(1000)
  var sender = Compressor(Settings {}), receiver = Decompressor(Settings {})
  first = compressed(edit sender, block)
  second = compressed(edit sender, block)
  expect first.size == 9 + 1006 and first[9 + 2..9 + 1002] == block
  expect second.size < 50
  expect restored(edit receiver, first + second) == block + block
}

test "a block that packs to its own size is stored plain, and refused if it comes packed" {
  var sender = Compressor(unchecked), receiver = Decompressor(unchecked)
  expect compressed(edit sender, [0, 0, 0]) == concat([unchecked.to_bytes(), [6, 0, 0, 0]])
  _ = restored(edit receiver, unchecked.to_bytes())
  expect restored(edit receiver, [0x07, 0xff, 0xbf, 0x00]) fails Damaged.bad_block
}

test "a block that packs to one byte less is packed" {
  var sender = Compressor(unchecked), receiver = Decompressor(unchecked)
  wire = compressed(edit sender, "\u{0}\u{0}\u{0}\u{0}a")
  expect wire[9] == 2 * 4 + 1 and restored(edit receiver, wire) == "\u{0}\u{0}\u{0}\u{0}a"
}
