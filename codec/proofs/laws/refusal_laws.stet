// The laws of a sender whose function fails. Nothing calls these functions, which are only here for
// their claims.
import ../../compressor { Compressor, RestartInterval }
import ../../frame { joined }
import ./round_trip { send_message }
import ../../settings { Settings }

data LinkFull {}

// What a sender is given, and how many parts its link takes in that call before it refuses one. A
// call with no message is a restart.
pub data Call { message: [u8]?, room: Size }

// What a caller knows: the size of all its messages so far, and whether its latest call failed.
pub data CallsSoFar { place: u64 = 0, has_just_failed: Bool = false }

// Whatever is refused, a sender with checksums stays usable, and counts all the text that it was
// given, whether or not that got out. After a failure it owes a restart point.
pub fn sender_carries_on(
  settings: Settings,
  interval: RestartInterval?,
  calls: [Call],
) -> (Compressor, CallsSoFar) {
  claim if settings.has_checksums { succeeds and agrees(result.0, settings, result.1) }

  var sender = Compressor(settings), so_far = CallsSoFar {}
  if interval is some(size) { sender = Compressor.restarting(settings, size) }
  for call in calls {
    invariant if settings.has_checksums { agrees(sender, settings, so_far) }

    so_far.has_just_failed = false
    attempt(edit sender, call) catch LinkFull(_) { so_far.has_just_failed = true }
    if call.message is some(text) { so_far.place +%= u64(text.size) }
  }

  (sender, so_far)
}

// Such a sender gives a link that has room all of its next message: the opening if that hasn't got
// out, any restart point that it owes, and the model's frames.
pub fn next_message_is_sent(edit sender: Compressor, message: [u8], edit wire: List<u8>) {
  proved require wire == sender.sent
  claim if old sender.is_usable and message.size > 0 {
    succeeds
      and wire == sender.sent
      and sender.goes_on_from((old sender).here())
      and joined(sender.blocks) == joined(old sender.blocks) + message
  }

  send_message(edit sender, message, edit wire)
}

spec fn agrees(sender: Compressor, settings: Settings, so_far: CallsSoFar) -> Bool {
  sender.is_usable
    and sender.model().settings == settings
    and sender.model().count == so_far.place
    and if so_far.has_just_failed { sender.here().owes_restart }
}

fn attempt(edit sender: Compressor, call: Call) {
  claim never allocates
  claim terminates

  var room = call.room
  match call.message {
    some(message) => sender.compress(message, _ => take_part(edit room))
    none => sender.restart(_ => take_part(edit room))
  }
}

fn take_part(edit room: Size) {
  if room == 0 { fail LinkFull {} }
  room -= 1
}
