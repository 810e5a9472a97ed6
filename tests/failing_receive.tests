// A receiver whose caller's own function fails passes that failure on, and can't be used again.
import ../codec/samples { tiny }
import ../guessconfirm {
  Compressor, Damaged, Decompressor, OutOfStep, RecoveringDecompressor, Settings,
}
import ./helpers/known_parts { end_mark, one, opening, point_3, point_9, ten, two, whole }
import ./helpers/receivers { pieces_of, recover, restored }
import ./helpers/senders { LinkDown, compressed }

test "an ordinary receiver doesn't carry on after it has dropped a block" {
  var sender = Compressor(tiny), receiver = Decompressor(tiny)
  wire = compressed(edit sender, "one")
  expect receiver.decompress(wire, _ => fail LinkDown {}) fails LinkDown {}
  expect restored(edit receiver, wire) fails OutOfStep {}
  expect receiver.finish() fails OutOfStep {}
}

test "a failure of the caller's own isn't taken for damage" {
  var receiver = RecoveringDecompressor(Settings {})
  expect receiver.decompress(
    whole[each(0, 1)..],
    _ => fail Damaged.bad_block,
  ) fails Damaged.bad_block
  expect receiver.decompress(point_9, _ => {}) fails OutOfStep {}
}

test "a failure of the caller's ends a recovering receiver, even in text that it takes again" {
  // The stray byte's frame takes in the restart point and "ten", which are given once it's refused.
  var receiver = RecoveringDecompressor(Settings {}), got = List<u8>()
  for piece in pieces_of(concat([opening, one, point_3, two, [0x34], point_9])) {
    recover(edit receiver, piece, edit got)
  }

  arrived = each(0, 7)
  recover(edit receiver, ten[..arrived], edit got)
  expect got == "onetwo"

  fails_at_gap = each(true, false)
  var offered = ""
  expect receiver.decompress(ten[arrived..], next => {
    offered += match next {
      :text(block) => block.utf8_lossy()
      :gap(gap) => "({gap.start}+{gap.size})"
    }

    if fails_at_gap or next is :text(_) { fail LinkDown {} }
  }) fails LinkDown {}

  expect offered == if fails_at_gap { "(6+3)" } else { "(6+3)ten" }
  expect not receiver.is_skipping()
  expect recover(edit receiver, end_mark, edit got) fails OutOfStep {}
  expect receiver.finish() fails OutOfStep {}
}
