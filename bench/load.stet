// Times the package on a steady flow of status lines, with settings from one trial on its start.
// The flow is made a batch at a time, off the clock, and every byte is checked when it's restored.
import cli
import crc
import guessconfirm { Compressor, Decompressor, RestartInterval, Settings }
import ./flow { Flow }

const sample_size = 1_000_000
const allowance = 128 * 1024
const piece_size = 64 * 1024
const batch_size = 16 * piece_size

// Compresses and restores a flow of status lines, by line and in pieces of 64 KiB.
data Options {
  megabytes: Size = 1000,           // the size of the flow
  restart_every: RestartInterval?,  // bytes of text between restart points
}

Options is cli.Cli

// Both ends of a stream, and what has passed between them.
type Link {
  sender: Compressor,
  receiver: Decompressor,
  wire: List<u8> = [],
  message_ends: List<Size> = [],
  restored: List<u8> = [],
  wire_size: Size = 0,
  wire_checksum: u32 = 0,
  compress_time: Duration = 0s,
  restore_time: Duration = 0s,
}

fn main() -> u8 {
  options = cli.read<Options>("load") catch e { return cli.report(e) }
  var flow = Flow()
  var batch = flow.next_lines(batch_size), total = 0

  start = Clock.monotonic()
  settings = guessconfirm.choose_settings(batch[..sample_size], allowance)
  Console.print("trial: {(Clock.monotonic() - start).ms()} ms, {settings}")

  var by_line = Link(settings, options.restart_every)
  var in_pieces = Link(settings, options.restart_every)
  while total < options.megabytes * 1_000_000 {
    by_line.transfer(batch, batch.split_inclusive('\n'))
    in_pieces.transfer(batch, batch.chunks(piece_size).list())
    total += batch.size
    batch = flow.next_lines(batch_size)
  }

  by_line.finish()
  in_pieces.finish()
  Console.print("by line: {by_line.summary(total)}")
  Console.print("in pieces: {in_pieces.summary(total)}")
  0
}

fn Link.new(settings: Settings, restart_every: RestartInterval?) -> Link {
  sender = match restart_every {
    some(interval) => Compressor.restarting(settings, interval)
    none => Compressor(settings)
  }

  Link { sender, receiver: Decompressor(settings) }
}

// Sends the messages, which together are `text`. The receiver is given each one's frames at once.
fn Link.transfer(edit self, text: [u8], messages: [[u8]]) {
  @wire.clear()
  @message_ends.clear()
  @restored.clear()

  start = Clock.monotonic()
  for message in messages {
    @sender.compress(message, frame => @wire.extend(frame))
    @message_ends.push(@wire.size)
  }

  middle = Clock.monotonic()
  var at = 0
  for end in @message_ends {
    @receiver.decompress(@wire[at..end], block => @restored.extend(block))
    at = end
  }

  @restore_time += Clock.monotonic() - middle
  @compress_time += middle - start

  if @restored != text { panic("the restored bytes differ") }
  @wire_size += @wire.size
  @wire_checksum = crc.crc32(@wire_checksum, @wire)
}

fn Link.finish(edit self) {
  @sender.finish(mark => @receiver.decompress(mark, _ => {}))
  @receiver.finish()
}

// The checksum shows whether two builds sent the same frames.
fn Link.summary(self, plain_size: Size) -> Text {
  times = "compress {@compress_time.ms()} ms, restore {@restore_time.ms()} ms"
  "{times}, {plain_size} -> {@wire_size} bytes, checksum {@wire_checksum.hex(8)}"
}
