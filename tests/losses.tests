// Whatever a link does to a stream, a recovering receiver accounts for every byte in its place.
import ../codec/samples { Piece, bytes_of, noise, status_text, tiny }
import ../guessconfirm { Decompressor, Gap, Settings }
import ./helpers/accounts { Account, Sent, account_for, send_all }
import ./helpers/receivers { ordinary_in }

// How much text there has been by the end of each part.
fn Sent.places(self) -> List<Int> {
  var receiver = Decompressor(tiny), place = 0, places = List<Int>()
  for part in @parts {
    receiver.decompress(part, block => { place += block.size })
    places.push(place)
  }

  places
}

type Fault =
  | lose_part(index: u8)
  | repeat_part(from: u8, to: u8)
  | lose_bytes(at: u16, size: u8)
  | insert_bytes(at: u16, bytes: List<u8>)
  | flip(at: u16, bits: u8)

fn after_faults(take parts: List<List<u8>>, faults: [Fault]) -> List<u8> {
  for fault in faults {
    match fault {
      :lose_part(index) => parts[Int(index) % parts.size].clear()
      :repeat_part(from, to) => parts.insert(Int(to) % parts.size, parts[Int(from) % parts.size])
      else => {}
    }
  }

  var wire = parts.flatten()
  for fault in faults {
    if wire.is_empty() { break }
    match fault {
      :lose_bytes(at, size) => {
        start = Int(at) % wire.size
        wire.remove_range(start, min(start + size, wire.size))
      }
      :insert_bytes(at, bytes) => {
        start = Int(at) % wire.size
        wire = concat([wire[..start], bytes, wire[start..]])
      }
      :flip(at, bits) => wire[Int(at) % wire.size] ^= bits
      else => {}
    }
  }

  wire
}

test "each byte is right or reported missing once, however the damaged stream is cut up" (
  drawn: List<List<Piece>>,
  spacing: u8,
  faults: List<Fault>,
  piece_size: u8,
) {
  messages = drawn.first_items(6).map(pieces => bytes_of(pieces.first_items(4)))
  sent = send_all(messages + [status_text(40)], 1 + 3 * Int(spacing))
  wire = after_faults(sent.parts, faults)
  account = account_for(sent.text, wire, 1 + Int(piece_size))
  expect account == account_for(sent.text, wire, 1 << 20)
  if wire == sent.parts.flatten() { expect account.problem is none }

  // An ordinary receiver gives the text as far as the first damage.
  outcome = ordinary_in([wire], tiny)
  got = outcome.delivered()
  expect sent.text.starts_with(got)
  if account.gaps.first() is some(gap) { expect got.size <= Int(gap.start) }
}

// What a recovering receiver should make of some input. This has all of it at once, and knows what
// was sent, so it needs no buffer and no checksum.
fn plain_account(sent: Sent, wire: [u8]) -> Account {
  places = sent.places()
  var account = Account { problem: :truncated }, at = 0
  var due: Int? = 0  // This is the next part's index, or none while it's skipping.
  while at < wire.size {
    rest = wire[at..]
    if sent.parts.find_where(part => part[0] == 1 and rest.starts_with(part)) is some(point) {
      missing = places[point] - account.place
      if missing < 0 { return Account { ..account, problem: :went_back } }
      if missing > 0 {
        account.gaps.push(Gap { start: u64(account.place), size: u64(missing) })
      }

      due = point
    }

    if due is some(index) and rest.starts_with(sent.parts[index]) {
      account.place = places[index]
      at += sent.parts[index].size
      due = index + 1
      if due != sent.parts.size { continue }
      if at < wire.size { return Account { ..account, problem: :after_end } }
      return Account {
        ..account,
        problem: if account.gaps.is_empty() { none } else { :text_missing },
      }
    }

    if due is some(index) and index > 0 {
      if rest.size < awaited_size(rest) { break }
      has_lost_a_byte = sent.parts.any(part => part[0] == 1 and rest.starts_with(part[1..]))
      if account.place > 0 and rest.starts_with(sent.parts[0]) and not has_lost_a_byte {
        return Account { ..account, problem: :went_back }
      }
    }

    due = none
    at += 1
  }

  account
}

// The size of the frame that these bytes seem to begin, or 0 if they have no possible header.
fn awaited_size(bytes: [u8]) -> Int {
  var number = 0
  for at, byte in bytes.first_items(3) {
    number += Int(byte % 128) << (7 * at)
    if byte < 128 {
      return if 1 <= number / 2 <= tiny.block_size() { at + 1 + number / 2 + 4 } else { 0 }
    }
  }

  0
}

test "by each byte of a damaged stream, it has given just what a plain receiver would" (
  message_size: u8,
  spacing: u8,
  faults: List<Fault>,
  piece_size: u8,
  cuts: List<u16>,
) {
  text = status_text(12) + noise(300)
  messages = text.chunks(8 + Int(message_size)).map(message => copy message)
  sent = send_all(messages, 1 + Int(spacing))
  wire = after_faults(sent.parts, faults)

  // A stream that opens with other settings is stepped over, which the plain receiver leaves out.
  if Settings.from_bytes(wire.first_items(9)) is some(other) and other != tiny { return }

  for size in cuts.map(cut => Int(cut) % (wire.size + 1)) + [wire.size] {
    arrived = wire[..size]
    expect account_for(text, arrived, 1 + Int(piece_size)) == plain_account(sent, arrived)
  }
}

test "any one lost part costs only the text from there to the next restart point" {
  // Each message is one block, and there's a restart point after every fourth.
  text = status_text(40).first_items(1000) + noise(400) + status_text(40).first_items(600)
  sent = send_all(text.chunks(100).map(line => copy line), 400)
  for lost in 0..sent.parts.size {
    account = account_for(text, after_faults(sent.parts, [:lose_part(u8(lost))]), 50)
    start = 100 * (lost - lost.ceil_div(5))
    end = 400 * (lost / 5 + 1)
    if end < text.size {
      gap = Gap { start: u64(start), size: u64(end - start) }
      expect account == Account { place: text.size, gaps: [gap], problem: :text_missing }
    } else {
      expect account == Account { place: start, problem: :truncated }
    }
  }
}
