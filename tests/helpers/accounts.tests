// Checks each block and gap that a recovering receiver gives against the text that was sent. Both
// ends have the `tiny` settings.
import /codec/samples { tiny }
import /guessconfirm { Compressor, Damaged, Gap, RecoveringDecompressor }

// A stream's opening, frames, restart points and end mark, and the text that they stand for.
pub data Sent { parts: List<List<u8>> = [], text: List<u8> = [] }

pub fn send_all(messages: [List<u8>], interval: Int) -> Sent {
  var sender = Compressor.restarting(tiny, interval), sent = Sent {}
  for message in messages {
    sender.compress(message, bytes => sent.parts.push(bytes))
    sent.text.extend(message)
  }

  sender.finish(bytes => sent.parts.push(bytes))
  sent
}

// How far into the text a receiver got, what it missed on the way, and why it didn't succeed.
pub data Account { place: Int = 0, gaps: List<Gap> = [], problem: Damaged? = none }

// This checks each block and each gap as it comes.
pub fn account_for(text: [u8], wire: [u8], piece_size: Int) -> Account {
  var receiver = RecoveringDecompressor(tiny), account = Account {}
  {
    for piece in wire.chunks(piece_size) {
      receiver.decompress(piece, next => match next {
        :text(block) => {
          expect text[account.place..].starts_with(block)
          account.place += block.size
        }
        :gap(gap) => {
          expect Int(gap.start) == account.place and 0 < Int(gap.size) <= text.size - account.place
          account.place += Int(gap.size)
          account.gaps.push(gap)
        }
      })
    }

    receiver.finish()
  } catch Damaged(problem) {
    account.problem = problem
  }

  if account.problem is none {
    expect account.place == text.size and account.gaps.is_empty()
  }

  if account.problem == :text_missing {
    expect account.place == text.size and account.gaps.size > 0
  }

  account
}
