// Ways for a test to make calls of a sender, and to collect what it sends.
import /guessconfirm { Compressor, NeedsChecksums, OutOfStep, Settings }

// The failure of a test's own `send` or `receive`.
pub data LinkDown {}

pub type Call = compress([u8]) | restart | finish

pub fn sender_for(settings: Settings, interval: Int?) -> Compressor {
  if interval is some(size) { Compressor.restarting(settings, size) } else { Compressor(settings) }
}

pub fn make_call<E>(edit sender: Compressor, call: Call, send: fn([u8]) fails E)
    fails E | OutOfStep | NeedsChecksums {
  match call {
    :compress(message) => sender.compress(message, send)
    :restart => sender.restart(send)
    :finish => sender.finish(send)
  }
}

// What gets out in these calls, if nothing is refused.
pub fn sent_by(edit sender: Compressor, calls: [Call]) -> List<u8> {
  var wire = List<u8>()
  for call in calls { make_call(edit sender, call, bytes => wire.extend(bytes)) }
  wire
}

pub fn compressed(edit sender: Compressor, message: [u8]) -> List<u8> {
  sent_by(edit sender, [:compress(message)])
}

pub fn finished(edit sender: Compressor) -> List<u8> { sent_by(edit sender, [:finish]) }

// All that a sender sends in these calls and then its `finish`.
pub fn stream_of(take sender: Compressor, calls: [Call]) -> List<u8> {
  wire = sent_by(edit sender, calls)
  wire + finished(edit sender)
}
