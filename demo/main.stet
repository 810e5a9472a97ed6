// A program that uses the package to shrink a pipe. Each end passes on what it has as it arrives.
import cli
import error
import guessconfirm { Compressor, Decompressor, RecoveringDecompressor, RestartInterval, Settings }
import io

// Shrinks a flow of text. Each command reads standard input and writes standard output.
type Command =
  | trial(allowance: Size)  // choose settings for a sample, within this many bytes of memory
  | compress(settings: cli.File, Sending)  // compress, with the settings that a trial wrote
  | restore(settings: cli.File, Receiving)  // restore, with the same settings

data Sending {
  restart_every: RestartInterval?,  // send a restart point after each so many bytes of text
}

data Receiving {
  recover: Bool,  // after a loss, report the gap and go on from the next restart point
}

Sending is cli.Cli { restart_every as "--restart-every BYTES" }
Receiving is cli.Cli
Command is cli.Cli

fn main() -> u8 {
  command = cli.read<Command>("demo") catch e { return cli.report(e) }
  match command {
    :trial(allowance) => run_trial(allowance)
    :compress(file, options) => compress(read_settings(file), options.restart_every)
    :restore(file, options) if options.recover => recover(read_settings(file))
    :restore(file, _) => restore(read_settings(file))
  }

  0
}

fn run_trial(allowance: Size) {
  settings = guessconfirm.choose_settings(io.read_stdin(), allowance)
  io.print_error("each end will need {settings.memory_needed()} bytes")
  io.write_stdout(settings.to_bytes())
}

fn read_settings(file: cli.File) -> Settings {
  Settings.from_bytes(io.read(file.path())) else fail error.other("that isn't a settings file")
}

fn compress(settings: Settings, restart_every: RestartInterval?) {
  var sender = match restart_every {
    some(interval) => Compressor.restarting(settings, interval)
    none => Compressor(settings)
  }

  while io.read_stdin_chunk() is some(chunk) {
    sender.compress(chunk, frame => io.write_stdout(frame))
  }

  sender.finish(mark => io.write_stdout(mark))
}

fn restore(settings: Settings) {
  var receiver = Decompressor(settings)
  while io.read_stdin_chunk() is some(chunk) {
    receiver.decompress(chunk, block => io.write_stdout(block))
  }

  receiver.finish()
}

fn recover(settings: Settings) {
  var receiver = RecoveringDecompressor(settings)
  while io.read_stdin_chunk() is some(chunk) {
    receiver.decompress(chunk, next => match next {
      :text(block) => io.write_stdout(block)
      :gap(gap) => io.print_error("{gap.size} bytes missing from place {gap.start}")
    })
  }

  receiver.finish()
}
