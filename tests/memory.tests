// Each end allocates no more than its settings say, and nothing once it has been made.
import sim
import ../codec/samples { noise, status_text, tiny }
import ../guessconfirm { Compressor, Decompressor, RecoveringDecompressor, Settings }
import ./helpers/senders { LinkDown }

test "each end really allocates what its settings say, less the tables that it does without" {
  chosen = each(tiny, Settings {}, Settings { long_table_bits: 16, history_bits: each(17, 20) })
  slots = (1 << chosen.long_table_bits) + (1 << chosen.short_table_bits)
  narrow_saving = if chosen.history_bits <= 16 { 2 * slots } else { 0 }

  // The sender has no table for decoding, and the receiver none for encoding.
  for (allocated, code_saving) in [
    (sim.bytes_allocated(() => { _ = Compressor(chosen) }), 2 * 4096),
    (sim.bytes_allocated(() => { _ = Decompressor(chosen) }), 4 * 385),
  ] {
    limit = chosen.memory_needed() - narrow_saving - code_saving
    expect limit - 1024 < allocated <= limit
  }
}

test "an interval and recovering take no more memory" {
  expect sim.bytes_allocated(() => { _ = Compressor.restarting(tiny, 1) })
    == sim.bytes_allocated(() => { _ = Compressor(tiny) })
  expect sim.bytes_allocated(() => { _ = RecoveringDecompressor(tiny) })
    == sim.bytes_allocated(() => { _ = Decompressor(tiny) })
}

test "a running stream allocates nothing" {
  text = status_text(50) + noise(600)
  var sender = Compressor(tiny), receiver = Decompressor(tiny), total = 0
  allocated = sim.bytes_allocated(() => {
    sender.compress(text, bytes => receiver.decompress(bytes, block => { total += block.size }))
    sender.finish(bytes => receiver.decompress(bytes, _ => {}))
    receiver.finish()
  })

  expect allocated == 0 and total == text.size
}

test "restarting and recovering allocate nothing" {
  text = status_text(50) + noise(600)
  var sender = Compressor.restarting(tiny, 500), receiver = RecoveringDecompressor(tiny)
  var parts = 0, gaps = 0
  allocated = sim.bytes_allocated(() => {
    sender.compress(text, bytes => {
      parts += 1
      if parts % 7 != 0 {
        receiver.decompress(bytes, next => { gaps += Int(next is :gap(_)) })
      }
    })

    sender.restart(bytes => receiver.decompress(bytes, _ => {}))
  })

  expect allocated == 0 and gaps > 0
}

test "carrying on after a refusal allocates nothing" {
  text = status_text(50)
  var sender = Compressor(tiny), parts = 0, failures = 0
  allocated = sim.bytes_allocated(() => {
    for _ in 0..10 {
      sender.compress(text, _ => {
        parts += 1
        if parts % 4 == 1 { fail LinkDown {} }
      }) catch LinkDown(_) {
        failures += 1
      }
    }

    sender.finish(_ => {})
  })

  expect allocated == 0 and failures == 10
}
