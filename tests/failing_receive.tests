// A receiver whose caller's own function fails passes that failure on, and can't be used again.
import ../codec/samples { tiny }
import ../guessconfirm {
  Compressor, Damaged, Decompressor, OutOfStep, RecoveringDecompressor, Settings,
}
import ./helpers/known_parts { point_9, whole }
import ./helpers/receivers { restored }
import ./helpers/senders { LinkDown, compressed }

test "an ordinary receiver doesn't carry on after it has dropped a block" {
  var sender = Compressor(tiny), receiver = Decompressor(tiny)
  wire = compressed(edit sender, "one")
  expect receiver.decompress(wire, _ => fail LinkDown {}) fails LinkDown {}
  expect restored(edit receiver, wire) fails OutOfStep {}
  expect receiver.finish() fails OutOfStep {}
}

test "a failure of the caller's own isn't taken for damage" {
  var receiver = RecoveringDecompressor(Settings {})
  expect receiver.decompress(
    whole[each(0, 1)..],
    _ => fail Damaged.bad_block,
  ) fails Damaged.bad_block
  expect receiver.decompress(point_9, _ => {}) fails OutOfStep {}
}
