// These tests run the real main on a simulated machine.
import extra/tui
import server/scenarios {
  HostProcess, becomes_true, read_file, run_command, start_command, write_file,
}

fn with_program(scene: fn()) { scenarios.run(main, autostart: false, scene) }

fn screen(process: HostProcess) -> Text {
  var pane = tui.Pane.new(80, 24, 0)
  _ = pane.push(process.terminal_output().bytes)
  pane.frame(0).text()
}

fn press(process: HostProcess, keys: Str, expected: Str) {
  process.type_text(keys)
  expect becomes_true(5s, () => screen(process).contains(expected))
}

fn start(arguments: Str = "lot.json") -> HostProcess {
  process = start_command(arguments, has_terminal: true)
  press(process, "", "stalls")
  process
}

test "q quits, and Ctrl-C isn't a success" with scenarios {
  with_program(() => {
    for (key, code) in [("q", 0), ("\x03", 130)] {
      process = start()
      process.type_text(key)
      expect process.wait_for_exit(5s) == code and read_file("lot.json") is none
    }
  })
}

test "a file that isn't a project is left alone" with scenarios {
  with_program(() => {
    write_file("lot.json", "lunch menu")
    outcome = run_command("lot.json")
    expect outcome.exit_code == 1 and outcome.stderr.contains("can't open the project")
    expect read_file("lot.json") == "lunch menu"
  })
}

test "it says so if there's no terminal" with scenarios {
  with_program(() => {
    expect run_command("lot.json").stderr.contains("can't use the terminal")
  })
}
