import unix { SignalKind }
import server/scenarios { CommandResult, becomes_true, run_command, start_command, write_file }

const unchecked = Settings { has_checksums: false }
const cut_short = "error: the stream was cut short\n"

test "a trial prints its settings" with scenarios {
  scenarios.run(main, autostart: false, () => {
    result = run_command("trial 20000", input: "ok")
    expect Settings.from_bytes(result.stdout) is some(chosen) and chosen.memory_needed() == 14_080
    expect result.exit_code == 0 and result.stderr == "each end will need 14080 bytes\n"
  })
}

test "text goes through both ends, and a stream that's cut short is an error" with scenarios {
  scenarios.run(main, autostart: false, () => {
    write_file("link", unchecked.to_bytes())
    stream = "{unchecked.to_bytes().utf8_lossy()}\u{4}ok\u{0}"
    expect run_command("compress link", input: "ok") == CommandResult { stdout: stream }
    expect run_command("restore link", input: stream) == CommandResult { stdout: "ok" }
    expect run_command("restore link", input: stream[..11])
      == CommandResult { exit_code: 1, stderr: cut_short }
  })
}

test "only a stream that has its end mark is restored with success" with scenarios {
  scenarios.run(main, autostart: false, () => {
    write_file("link", Settings {}.to_bytes())
    sender = start_command("compress link", piped_input: "one".bytes)
    expect sender.wait_for_exit(1s) == 0
    stream = sender.stdout_bytes()
    expect stream.size == 22
    expect run_command("restore link", input: stream) == CommandResult { stdout: "one" }
    expect run_command("restore link", input: stream[..17])
      == CommandResult { exit_code: 1, stdout: "one", stderr: cut_short }
    expect run_command("restore link") == CommandResult { exit_code: 1, stderr: cut_short }
  })
}

test "a sender that's stopped before its input ends doesn't end its stream" with scenarios {
  signal = each(SignalKind.kill, :term)
  scenarios.run(main, autostart: false, () => {
    write_file("link", Settings {}.to_bytes())
    sender = start_command("compress link")
    sender.type_text("one")
    expect becomes_true(1s, () => sender.stdout_bytes().size == 17)
    sender.signal(signal)
    expect sender.wait_for_exit(10s) is some(code) and code != 0
    expect run_command("restore link", input: sender.stdout_bytes())
      == CommandResult { exit_code: 1, stdout: "one", stderr: cut_short }
  })
}
