// What a sender does when its link refuses a part, by failing in `send`. plain_version.tests also
// compares that with a slow model, and busy_link.tests has README.md's example.
import ../codec/samples { Piece, bytes_of, status_text, tiny, unchecked }
import ../guessconfirm { Compressor, Gap, OutOfStep, Settings }
import ./helpers/accounts { account_for }
import ./helpers/known_parts { from_hex, one, opening, whole }
import ./helpers/receivers { ordinary, ordinary_in, recovering, text }
import ./helpers/senders {
  Call, LinkDown, compressed, finished, make_call, sender_for, sent_by, stream_of,
}

const point_0 = from_hex("01 47430304020c0a1001 0000000000000000 1179d280")
const point_6 = from_hex("01 47430304020c0a1001 0600000000000000 3201b733")
const six_after_6 = from_hex("06736978b962d003")
const ten_after_6 = from_hex("0674656e9fb99a52")
const end_after_6 = from_hex("00db09949e")

// What gets out in a call whose link takes only so many parts. It isn't offered any after that.
fn refusing(edit sender: Compressor, call: Call, taken: Int = 0) -> List<u8> {
  var wire = List<u8>(), offered = 0
  expect make_call(edit sender, call, bytes => {
    offered += 1
    if offered > taken { fail LinkDown {} }
    wire.extend(bytes)
  }) fails LinkDown {}

  expect offered == taken + 1
  wire
}

test "after a refused frame, one restart point goes before the next block" {
  var sender = each(Compressor(Settings {}), Compressor.restarting(Settings {}, each(6, 9)))
  expect compressed(edit sender, "one") == opening + one
  expect refusing(edit sender, :compress("two")) == []
  expect compressed(edit sender, "") == []
  if each(false, true) {
    expect sent_by(edit sender, [:restart]) == point_6
    expect compressed(edit sender, "six") == six_after_6
  } else {
    expect compressed(edit sender, "six") == point_6 + six_after_6
  }

  expect compressed(edit sender, "ten") == ten_after_6
  expect finished(edit sender) == end_after_6
}

test "a refused frame is like a lost one to either receiver" {
  stream = concat([opening, one, point_6, six_after_6, ten_after_6, end_after_6])
  expect recovering(stream) == :unfinished(text("one(3+3)sixten"), :text_missing)
  expect ordinary(stream) == :refused(text("one"), :wrong_checksum)
}

test "a refused restart point is sent before the next block, and costs no text" {
  var sender = Compressor(Settings {}), wire = compressed(edit sender, "one")
  for _ in 0..each(1, 3) { wire.append(refusing(edit sender, :restart)) }
  wire.append(sent_by(edit sender, [
    :compress("two"),
    :compress("six"),
    :restart,
    :compress("ten"),
    :finish,
  ]))
  expect wire == whole and wire.size == 90
}

test "a refused opening is sent again" {
  var sender = Compressor(Settings {})
  expect refusing(edit sender, :restart) == []
  expect compressed(edit sender, "") == []
  first = compressed(edit sender, "one")
  expect first == concat([opening, point_0, from_hex("066f6e65b53fc2a7")])
  last = finished(edit sender)
  expect last == from_hex("00bbf73ed5")
  expect ordinary(first + last) == :whole(text("one"))
  expect recovering(first + last) == :whole(text("one"))
}

test "each refused line is one gap, in its place" {
  var sender = Compressor(Settings {}), wire = List<u8>(), expected = List<u8>(), place = 0
  for index, line in status_text(1000).split_inclusive('\n') {
    number = index + 1
    if number is 100 | 500 | 501 {
      // The frame of line 501 comes after the restart point for line 500.
      wire.append(refusing(edit sender, :compress(line), taken: Int(number == 501)))
      expected.extend("({place}+{line.size})")
    } else {
      wire.append(compressed(edit sender, line))
      expected.extend(line)
    }

    place += line.size
  }

  wire.append(finished(edit sender))
  expect recovering(wire) == :unfinished(expected, :text_missing)
}

test "a message keeps its place if the opening or the restart point before it is refused" {
  var sender = Compressor(Settings {})
  expect refusing(edit sender, :compress("one")) == []
  expect refusing(edit sender, :compress("two"), taken: 1) == opening
  expect compressed(edit sender, "six") == point_6 + six_after_6
}

test "the gap covers all the rest of a long message" {
  message = List.filled(40_000, u8('a'))
  var sender = Compressor(Settings {}), wire = refusing(edit sender, :compress(message), taken: 2)
  next = each("", "one")
  wire.append(sent_by(edit sender, [:compress(next), :finish]))
  expected = concat([message[..16_384], "(16384+23616)", next])
  expect recovering(wire) == :unfinished(expected, :text_missing)
}

test "a stream that's finished straight after a refused frame is cut short, as after a lost one" {
  var sender = Compressor(Settings {}), wire = compressed(edit sender, "one")
  wire.append(refusing(edit sender, :compress("two")) + finished(edit sender))
  lossless = stream_of(Compressor(Settings {}), [:compress("one"), :compress("two")])
  expect wire == concat([opening, one, lossless.last_items(5)])
  expect ordinary(wire) == :refused(text("one"), :wrong_checksum)
  expect recovering(wire) == :unfinished(text("one"), :truncated)
}

test "a stream isn't called whole if its last message was given up before its frame" {
  var sender = Compressor.restarting(Settings {}, 3)
  var wire = compressed(edit sender, each("", "one"))
  (got, with_gap) = if wire.is_empty() { ("", "(0+3)") } else { ("one", "one(3+3)") }
  wire.append(refusing(edit sender, :compress("two")) + finished(edit sender))
  expect ordinary(wire) == :refused(text(got), :wrong_checksum)
  expect recovering(wire) == :unfinished(text(with_gap), :text_missing)
}

test "a stream isn't called whole if a refused frame got out, but not the rest of its message" {
  message = List.filled(20_000, u8('a'))
  var sender = Compressor(Settings {}), wire = List<u8>()
  expect sender.compress(message, bytes => {
    wire.extend(bytes)
    if wire != opening { fail LinkDown {} }
  }) fails LinkDown {}

  wire.append(finished(edit sender))
  got = copy message[..16_384]
  expect ordinary(wire) == :refused(got, :wrong_checksum)
  expect recovering(wire) == :unfinished(concat([got, "(16384+3616)"]), :text_missing)
}

test "a stream that's finished straight after a refused restart is whole" {
  message = each("", "one")
  var sender = Compressor(Settings {}), wire = compressed(edit sender, message)
  wire.append(refusing(edit sender, :restart) + finished(edit sender))
  expect wire == stream_of(Compressor(Settings {}), [:compress(message)])
}

test "a sender is finished even if the restart point before its end mark is refused" {
  var sender = Compressor(Settings {})
  _ = refusing(edit sender, :compress("one"))
  expect refusing(edit sender, :finish, taken: 1) == opening
  call = each(Call.compress("two"), :restart, :finish)
  expect make_call(edit sender, call, _ => fail LinkDown {}) fails OutOfStep {}
}

test "a sender stays out of step without checksums, or once it has been told to finish" {
  (settings, refused) = each((unchecked, Call.compress("two")), (Settings {}, Call.finish))
  var sender = Compressor(settings)
  _ = compressed(edit sender, "one")
  _ = refusing(edit sender, refused)
  for call in [Call.compress("six"), :compress(""), :restart, :finish] {
    expect make_call(edit sender, call, _ => fail LinkDown {}) fails OutOfStep {}
  }
}

test "a sender without checksums doesn't carry on after it has dropped a block" {
  var sender = Compressor(Settings { ..tiny, has_checksums: false })
  _ = compressed(edit sender, "one")
  expect sender.compress("two", _ => fail LinkDown {}) fails LinkDown {}
  expect compressed(edit sender, "two") fails OutOfStep {}
  expect sender.finish(_ => fail LinkDown {}) fails OutOfStep {}
}

test "a sender without checksums doesn't carry on if its opening wasn't sent" {
  var sender = Compressor(Settings { ..tiny, has_checksums: false })
  expect sender.compress("one", _ => fail LinkDown {}) fails LinkDown {}
  expect compressed(edit sender, "one") fails OutOfStep {}
  expect finished(edit sender) fails OutOfStep {}
}

// The link takes so many of a call's parts. It refuses the next, of which so many bytes get out.
data Refusal { after: PartCount, leaked: u8 }
type PartCount = Int where 0 <= it <= 3

// One call of the sender, which is a restart if it has no message.
data Step { message: List<Piece>?, refusal: Refusal? }

// What got out in some calls and the sender's `finish`. `lost` has the text that each failed call
// didn't get out in a frame that the link took, and `unsent` has the rest of each refused part.
type Attempt {
  wire: List<u8> = [],
  text: List<u8> = [],
  lost: List<Gap> = [],
  unsent: List<List<u8>> = [],
}

fn attempt(steps: [Step], spacing: u8?, may_leak: Bool) -> Attempt {
  var sender = sender_for(tiny, spacing.map(size => 1 + 3 * Int(size))), done = Attempt {}
  for step in steps {
    message = bytes_of((step.message else []).first_items(4))
    call: Call = if step.message is none { :restart } else { :compress(message) }
    var parts = 0, frames = 0
    make_call(edit sender, call, bytes => {
      if step.refusal is some(refusal) and refusal.after == parts {
        leaked = bytes.first_items(if may_leak { refusal.leaked } else { 0 })
        done.wire.extend(leaked)
        done.unsent.push(bytes[leaked.size..])
        fail LinkDown {}
      }

      parts += 1
      frames += Int(bytes != tiny.to_bytes()[..] and bytes[0] != 1)
      done.wire.extend(bytes)
    }) catch LinkDown(_) {
      kept = frames * tiny.block_size()
      if kept < message.size {
        done.lost.push(Gap { start: u64(done.text.size + kept), size: u64(message.size - kept) })
      }
    }

    done.text.extend(message)
  }

  sender.finish(bytes => done.wire.extend(bytes))
  done
}

// Each place that's in one of these gaps.
fn places_in(gaps: [Gap]) -> List<u64> {
  gaps.flat_map(gap => List.filled_by(Int(gap.size), at => gap.start + u64(at)))
}

// An ordinary receiver gives a start of the text, and only calls it whole if it is.
fn expect_only_a_start(tried: Attempt) {
  outcome = ordinary_in([tried.wire], tiny)
  expect tried.text.starts_with(outcome.delivered())
  if outcome is :whole(got) { expect got == tried.text }
}

test "refusals cost only the text that was refused or given up" (steps: List<Step>, spacing: u8?) {
  tried = attempt(steps, spacing, may_leak: false)
  account = account_for(tried.text, tried.wire, 50)
  expect (account.problem is none) == tried.lost.is_empty()

  // Only a refused frame at the very end goes unreported, as a cut.
  var missing = copy account.gaps
  if account.problem == :truncated {
    expect 0 < tried.text.size - account.place <= tiny.block_size()
    missing.push(Gap { start: u64(account.place), size: u64(tried.text.size - account.place) })
  }

  expect places_in(missing) == places_in(tried.lost)
  expect_only_a_start(tried)
}

test "each byte is right or reported missing once, even if refused bytes get out" (
  steps: List<Step>,
  spacing: u8?,
) {
  tried = attempt(steps, spacing, may_leak: true)
  _ = account_for(tried.text, tried.wire, 50)
  expect_only_a_start(tried)
}

test "refused bytes that get out never cost the text after them" (steps: List<Step>, spacing: u8?) {
  // The last message outlasts any wait on a damaged header.
  last = Step { message: [:noise(1, 255), :noise(2, 255)], refusal: none }
  tried = attempt(steps + [last], spacing, may_leak: true)

  // If a part lacks only what a restart point starts with, it's that point which looks damaged.
  point_start = concat([[1], tiny.to_bytes()])
  if tried.unsent.any(rest => rest.size > 0 and point_start.starts_with(rest)) { return }

  account = account_for(tried.text, tried.wire, 50)
  expect account.place == tried.text.size
  expect Set.of(places_in(tried.lost)).has_all(Set.of(places_in(account.gaps)))
}
