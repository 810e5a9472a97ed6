import server/scenarios { CommandResult, run_command, write_file }

const unchecked = Settings { has_checksums: false }

test "a trial prints its settings" with scenarios {
  scenarios.run(main, autostart: false, () => {
    result = run_command("trial 20000", input: "ok")
    expect Settings.from_bytes(result.stdout) is some(chosen) and chosen.memory_needed() == 14_080
    expect result.exit_code == 0 and result.stderr == "each end will need 14080 bytes\n"
  })
}

test "text goes through both ends, and a stream that's cut short is an error" with scenarios {
  scenarios.run(main, autostart: false, () => {
    write_file("link", unchecked.to_bytes())
    stream = "{unchecked.to_bytes().utf8_lossy()}\u{4}ok\u{0}"
    expect run_command("compress link", input: "ok") == CommandResult { stdout: stream }
    expect run_command("restore link", input: stream) == CommandResult { stdout: "ok" }
    expect run_command("restore link", input: stream[..11])
      == CommandResult { exit_code: 1, stderr: "error: the stream was cut short\n" }
  })
}
