// Times the package on a file, and checks that every byte is restored.
import cli
import guessconfirm { Compressor, Decompressor, Settings }
import io

const sample_size = 1 << 20
const rounds = 5

// Reports how well and how fast a file is compressed.
data Options {
  file: cli.File,
  allowance: Size = 131_072,  // bytes of memory for each end
}

Options is cli.Cli { file as "FILE" }

fn main() -> u8 {
  options = cli.read<Options>("bench") catch e { return cli.report(e) }
  text = io.read(options.file.path())
  start = Clock.monotonic()
  settings = guessconfirm.choose_settings(text.first_items(sample_size), options.allowance)
  Console.print("{settings}")
  Console.print("{settings.memory_needed()} bytes, chosen in {(Clock.monotonic() - start).ms()} ms")

  lines = text.split_inclusive('\n')
  report("in bulk", settings, text, [text[..]])
  report("by line", settings, text, lines)
  report("by line, no checksums", Settings { ..settings, has_checksums: false }, text, lines)
  0
}

// Prints the best speeds of several rounds.
fn report(title: Str, settings: Settings, text: [u8], messages: [[u8]]) {
  var wire = List<u8>(), restored = List<u8>(), compress_speed = 0, restore_speed = 0
  for _ in 0..rounds {
    var sender = Compressor(settings), receiver = Decompressor(settings)
    wire.clear()
    restored.clear()

    start = Clock.monotonic()
    for message in messages { sender.compress(message, frame => wire.extend(frame)) }
    sender.finish(mark => wire.extend(mark))
    middle = Clock.monotonic()
    receiver.decompress(wire, block => restored.extend(block))
    end = Clock.monotonic()

    receiver.finish()
    if restored != text { panic("the restored bytes differ") }
    compress_speed = max(compress_speed, megabytes_per_second(text.size, middle - start))
    restore_speed = max(restore_speed, megabytes_per_second(text.size, end - middle))
  }

  speeds = "compress {compress_speed} MB/s, restore {restore_speed} MB/s"
  Console.print("{title}: {text.size} -> {wire.size} bytes, {speeds}")
}

fn megabytes_per_second(size: Size, time: Duration) -> Int { size / max(time.micros(), 1) }
