import unix { SignalKind }
import server/scenarios { CommandResult, becomes_true, run_command, start_command, write_file }
import ../codec/samples { unchecked }
import ../tests/helpers/known_parts {
  end_mark, one, opening, point_3, point_9, six, ten, two, whole,
}

const cut_short = "error: the stream was cut short\n"

test "a trial prints its settings" with scenarios {
  scenarios.run(main, autostart: false, () => {
    result = run_command("trial 20000", input: "ok")
    expect Settings.from_bytes(result.stdout) is some(chosen) and chosen.memory_needed() == 14_080
    expect result.exit_code == 0 and result.stderr == "each end will need 14080 bytes\n"
  })
}

test "a trial with too small an allowance says what's needed" with scenarios {
  scenarios.run(main, autostart: false, () => {
    stderr = "error: the memory allowance is 14079 bytes, but the smallest tables need 14080\n"
    expect run_command("trial 14079", input: "ok") == CommandResult { exit_code: 1, stderr }
  })
}

test "a settings file with a byte too few or too many is refused" with scenarios {
  contents = each(copy opening[..8], concat([opening, "\n"]))
  scenarios.run(main, autostart: false, () => {
    write_file("link", contents)
    refusal = CommandResult { exit_code: 1, stderr: "error: that isn't a settings file\n" }
    expect run_command("compress link", input: "one") == refusal
    expect run_command("restore link", input: whole) == refusal
  })
}

test "text goes through both ends, and a stream that's cut short is an error" with scenarios {
  scenarios.run(main, autostart: false, () => {
    write_file("link", unchecked.to_bytes())
    stream = "{unchecked.to_bytes().utf8_lossy()}\u{4}ok\u{0}"
    expect run_command("compress link", input: "ok") == CommandResult { stdout: stream }
    expect run_command("restore link", input: stream) == CommandResult { stdout: "ok" }
    expect run_command("restore link", input: stream[..11])
      == CommandResult { exit_code: 1, stderr: cut_short }
  })
}

test "only a stream that has its end mark is restored with success" with scenarios {
  scenarios.run(main, autostart: false, () => {
    write_file("link", Settings {}.to_bytes())
    sender = start_command("compress link", piped_input: "one".bytes)
    expect sender.wait_for_exit(1s) == 0
    stream = sender.stdout_bytes()
    expect stream.size == 22
    expect run_command("restore link", input: stream) == CommandResult { stdout: "one" }
    expect run_command("restore link", input: stream[..17])
      == CommandResult { exit_code: 1, stdout: "one", stderr: cut_short }
    expect run_command("restore link") == CommandResult { exit_code: 1, stderr: cut_short }
  })
}

test "a sender that's stopped before its input ends doesn't end its stream" with scenarios {
  signal = each(SignalKind.kill, :term)
  scenarios.run(main, autostart: false, () => {
    write_file("link", Settings {}.to_bytes())
    sender = start_command("compress link")
    sender.type_text("one")
    expect becomes_true(1s, () => sender.stdout_bytes().size == 17)
    sender.signal(signal)
    expect sender.wait_for_exit(10s) is some(code) and code != 0
    expect run_command("restore link", input: sender.stdout_bytes())
      == CommandResult { exit_code: 1, stdout: "one", stderr: cut_short }
  })
}

test "recovering writes all the text that it gets, and succeeds only if that's whole"
    with scenarios {
  without_two = concat([opening, one, point_3, six, point_9, ten, end_mark])
  scenarios.run(main, autostart: false, () => {
    write_file("link", Settings {}.to_bytes())
    expect run_command("restore --recover link", input: whole)
      == CommandResult { stdout: "onetwosixten" }
    expect run_command("restore --recover link", input: without_two) == CommandResult {
      exit_code: 1,
      stdout: "oneten",
      stderr: "6 bytes missing from place 3\nerror: some of the text is missing\n",
    }

    expect run_command("restore --recover link", input: whole[..77])
      == CommandResult { exit_code: 1, stdout: "onetwosix", stderr: cut_short }
  })
}

test "recovering stops where the sender was replaced" with scenarios {
  first = "node-1 state=ok\n".repeat(4096)
  second = "node-2 state=ok\n".repeat(31_250)
  expect (first.size, second.size) == (65_536, 500_000)

  var sender = Compressor.restarting(Settings {}, 65_536), wire = List<u8>()
  sender.compress(first, bytes => wire.extend(bytes))
  sender = Compressor.restarting(Settings {}, 65_536)
  sender.compress(second, bytes => wire.extend(bytes))
  sender.finish(bytes => wire.extend(bytes))

  scenarios.run(main, autostart: false, () => {
    write_file("link", Settings {}.to_bytes())
    result = run_command("restore --recover link", input: wire)
    expect result.exit_code == 1
    expect result.stderr == "error: the stream went back to an earlier place in its text\n"
    expect result.stdout == first
  })
}

test "a gap is reported before the input ends" with scenarios {
  scenarios.run(main, autostart: false, () => {
    write_file("link", Settings {}.to_bytes())
    receiver = start_command("restore link --recover")
    receiver.type_bytes(point_3)
    expect becomes_true(1s, () => receiver.stderr() == "3 bytes missing from place 0\n")
  })
}

test "the sender restarts at its interval" with scenarios {
  scenarios.run(main, autostart: false, () => {
    write_file("link", Settings {}.to_bytes())
    sender = start_command("compress --restart-every 3 link")
    sender.type_text("one")
    expect becomes_true(1s, () => sender.stdout_bytes() == opening + one)
    sender.type_text("two")
    expect becomes_true(1s, () => sender.stdout_bytes() == concat([opening, one, point_3, two]))
  })
}

test "an interval of 0 is refused, and so is either option without checksums" with scenarios {
  scenarios.run(main, autostart: false, () => {
    write_file("link", Settings {}.to_bytes())
    result = run_command("compress --restart-every 0 link", input: "one")
    expect result.exit_code == 2
      and result.stdout == ""
      and result.stderr.contains("--restart-every")

    write_file("link", unchecked.to_bytes())
    stderr = "error: restarting and recovering need settings that have checksums\n"
    for command in ["compress --restart-every 3 link", "restore --recover link"] {
      expect run_command(command, input: "one") == CommandResult { exit_code: 1, stderr }
    }
  })
}
