// These tests run the real main on a simulated machine.
import json
import sockets { FakeSignals }
import system { FakeDisk, FakeEnv, FakeLog, FakeStdin, FakeStdout }
import tasks
import unix { FakeTerminal }
import extra/tui
import server/scenarios {
  CommandResult, HostProcess, becomes_true, read_file, run_command, start_command,
}
import ./register
import ./samples { columns, merged_in_version_1 }

fn screen(program: HostProcess) -> Text {
  var pane = tui.Pane.new(80, 24, 0)
  _ = pane.push(program.terminal_output().bytes)
  pane.frame(0).text()
}

fn shows(program: HostProcess, text: Str) -> Bool {
  becomes_true(10s, () => screen(program).contains(text))
}

fn open_form() -> HostProcess {
  program = start_command("t.json", has_terminal: true)
  expect shows(program, "New encounter")
  program
}

// Fills in the form for a green turtle with this tag, and saves it.
fn entry(tag: Str) -> Text { "g\r{tag}\r\r\r\r\r\r\ry\x13" }

fn saved_tags() -> List<Text> {
  saved = json.decode_saved<register.Saved>(read_file("t.json") else return []) catch e {
    panic("the file is damaged: {e}")
  }

  saved.encounters.flat_map(each => each.sighting.readings.map(reading => "{reading.tag}"))
}

test "a turtle is recognized after the program was killed" with scenarios {
  scenarios.run(main, autostart: false, () => {
    first = open_form()
    first.type_text(entry("a1"))
    expect shows(first, "Saved under Turtle 1.")
    first.signal(:kill)

    second = open_form()
    second.type_text("g\ra1")
    expect shows(second, "Turtle 1, seen 1 time")
    second.type_text("\x03")
    expect second.wait_for_exit(1s) == 130
  })
}

test "whatever fails, an encounter that's said to be saved is in the file" with scenarios {
  scenarios.run(main, autostart: false, () => {
    program = open_form()
    program.type_text(entry("a1"))
    expect shows(program, "Saved under Turtle 1.")
    simulate(() => {
      program.type_text(entry("b2"))
      _ = shows(program, "Saved under Turtle 2.")
    })

    is_acknowledged = screen(program).contains("Saved under Turtle 2.")
    program.signal(:kill)
    scenarios.power_loss()
    expect saved_tags() == ["A1", "B2"] or (saved_tags() == ["A1"] and not is_acknowledged)
  })
}

test "of two copies that save at once, one is told to save again" with scenarios {
  scenarios.run(main, autostart: false, () => {
    copies = [open_form(), open_form()]
    copies[0].type_text(entry("a1"))
    copies[1].type_text(entry("b2"))
    late = copies.filter(program => not shows(program, "Saved under Turtle 1."))
    expect late.size == 1 and shows(late[0], "changed elsewhere")
    late[0].type_text("\x13")
    expect shows(late[0], "Saved under Turtle 2.")
    expect saved_tags().sorted() == ["A1", "B2"]
  })
}

test "a list that's left open says that she's overdue once her nights have passed" with scenarios {
  scenarios.run(main, autostart: false, () => {
    program = open_form()
    program.type_text("g\ra1\r\r\r\r\r\r\rn\x13\x1bt")
    expect shows(program, "Tags, newest first") and not screen(program).contains("overdue")
    _ = tasks.sleep(97h)
    expect shows(program, "overdue since")
  })
}

test "it doesn't start on a damaged file, or with no terminal" with scenarios {
  scenarios.run(main, autostart: false, files: [("bad.json", "[")], () => {
    damaged = run_command("bad.json")
    expect damaged.exit_code == 1 and damaged.stderr.contains("can't read the records")
    piped = run_command("t.json")
    expect piped.exit_code == 1 and piped.stderr.contains("can't use the terminal")
  })
}

test "the terminal is put back after a quit or a SIGTERM"
    with Env = FakeEnv { vars: Map(), arguments: ["t.json"] },
      Fs, Disk, FileInfo, FileControl = FakeDisk.new(),
      Log = FakeLog.new(),
      Signals = FakeSignals.new(),
      Stdin = FakeStdin { input: [], stays_open: true },
      Stdout, Console = FakeStdout.new(),
      Terminal = FakeTerminal.new() {
  run_as_written()  // If the key or the signal were lost, the program would rightly keep running.
  Stdin.after(1s, "\x11")
  expect main() == 0 and Terminal.mode is :normal
  Signals.after(1s, :term)
  _ = main()
  expect Terminal.mode is :normal and Signals.exit_signal == :term
}

test "records are exported with no terminal, and left as they are" with scenarios {
  scenarios.run(main, autostart: false, files: [("t.json", merged_in_version_1)], () => {
    expect run_command("t.json --export") == CommandResult {
      stdout: """
        turtle,{columns}
        1,2026-07-01,green,A1,,no,,,no,,no
        1,2026-07-13,hawksbill,B2,,no,,,no,,no
        1,2026-07-25,green,"A1, B2",,no,,,no,,no

        """,
    }

    expect read_file("t.json") == merged_in_version_1
  })
}

test "records that are missing or damaged aren't exported" with scenarios {
  scenarios.run(main, autostart: false, files: [("bad.json", "[")], () => {
    for (name, reason) in [("t.json", "no such records"), ("bad.json", "can't read the records")] {
      refused = run_command("{name} --export")
      expect refused.exit_code == 1 and refused.stdout == "" and refused.stderr.contains(reason)
    }

    expect read_file("t.json") is none
  })
}
