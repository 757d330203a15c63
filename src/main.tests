// Starting and stopping the real program, and saving from its form. Each main_*.tests runs it too.
import sockets { FakeSignals }
import system { FakeDisk, FakeEnv, FakeLog, FakeStdin, FakeStdout }
import tasks
import time
import unix { FakeTerminal }
import server/scenarios { read_file, run_command }
import ./keys { ctrl_c, ctrl_q, entry, entry_of, escape, go_to, save }
import ./machine { exported, import_rows, open_form, press, saved_tags, screen, shows, write_sheet }
import ./samples { seen }

// Runs the scene once the season of 2026 is over, on a machine that has these files.
pub fn after_the_season(files: [(Str, [u8])] = [], scene: fn()) {
  scenarios.run(main, autostart: false, files: files, () => {
    scenarios.move_clock((time.parse("2027-01-07T18:00:00Z") else panic("a time")) - Clock.now())
    scene()
  })
}

test "the program doesn't start on a damaged file, or with no terminal" with scenarios {
  scenarios.run(main, autostart: false, files: [("bad.json", "[")], () => {
    damaged = run_command("bad.json")
    expect damaged.exit_code == 1 and damaged.stderr.contains("can't read the records")
    piped = run_command("t.json")
    expect piped.exit_code == 1 and piped.stderr.contains("can't use the terminal")
  })
}

test "options that make no sense together are refused" with scenarios {
  after_the_season(() => {
    write_sheet("a.csv", "2026-07-01,green,,,,,,,,no")
    for options in ["--dry-run", "--export --dry-run", "--import a.csv --export", "--import"] {
      expect run_command("t.json {options}").exit_code == 2 and read_file("t.json") is none
    }
  })
}

test "the terminal is put back after a quit or a SIGTERM"
    with Env = FakeEnv { vars: Map(), arguments: ["t.json"] },
      Fs, Disk, FileInfo, FileControl = FakeDisk.new(),
      Log = FakeLog.new(),
      Signals = FakeSignals.new(),
      Stdin = FakeStdin { input: [], stays_open: true },
      Stdout, Console = FakeStdout.new(),
      Terminal = FakeTerminal.new() {
  run_as_written()  // If the key or the signal were lost, the program would rightly keep running.
  Stdin.after(1s, ctrl_q)
  expect main() == 0 and Terminal.mode is :normal
  Signals.after(1s, :term)
  _ = main()
  expect Terminal.mode is :normal and Signals.exit_signal == :term
}

test "a turtle is recognized after the program was killed" with scenarios {
  scenarios.run(main, autostart: false, () => {
    first = open_form()
    first.type_text(entry("a1", nested: "y"))
    expect shows(first, "Saved under Turtle 1.")
    first.signal(:kill)

    second = open_form()
    second.type_text("g{go_to(:left_found)}a1")
    expect shows(second, "Turtle 1, seen 1 time")
    second.type_text(ctrl_c)
    expect second.wait_for_exit(1s) == 130
  })
}

test "whatever fails, an encounter that's said to be saved is in the file" with scenarios {
  scenarios.run(main, autostart: false, () => {
    program = open_form()
    program.type_text(entry("a1", nested: "y"))
    expect shows(program, "Saved under Turtle 1.")
    simulate(() => {
      program.type_text(entry("b2", nested: "y"))
      _ = shows(program, "Saved under Turtle 2.")
    })

    is_acknowledged = screen(program).contains("Saved under Turtle 2.")
    program.signal(:kill)
    scenarios.power_loss()
    expect saved_tags() == ["A1", "B2"] or (saved_tags() == ["A1"] and not is_acknowledged)
  })
}

test "of two copies that save at once, one is told to save again" with scenarios {
  scenarios.run(main, autostart: false, () => {
    copies = [open_form(), open_form()]
    copies[0].type_text(entry("a1", nested: "y"))
    copies[1].type_text(entry("b2", nested: "y"))
    late = copies.filter(program => not shows(program, "Saved under Turtle 1."))
    expect late.size == 1 and shows(late[0], "changed elsewhere")
    late[0].type_text(save)
    expect shows(late[0], "Saved under Turtle 2.")
    expect saved_tags().sorted() == ["A1", "B2"]
  })
}

test "a form that was left open finds what was imported meanwhile" with scenarios {
  after_the_season(() => {
    program = open_form()
    press(program, entry_of(seen(0, "+AA1", nested: :yes)), "Saved under Turtle 1.")
    _ = import_rows("2026-07-02,green,,BB2,,,,,,yes")
    press(program, entry_of(seen(13, "BB2", nested: :yes)), "the file was changed elsewhere")
    press(program, save, "Saved under Turtle 2.")
    expect exported().lines()[1..] == [
      "1,2026-07-01,green,,AA1,no,,,no,,yes",
      "2,2026-07-02,green,,BB2,no,,,no,,yes",
      "2,2026-07-14,green,BB2,,no,,,no,,yes",
    ]
  })
}

test "a list that's left open says that she's overdue once her nights have passed" with scenarios {
  scenarios.run(main, autostart: false, () => {
    program = open_form()
    program.type_text("{entry("a1")}{escape}t")
    expect shows(program, "Tags, newest first") and not screen(program).contains("overdue")
    _ = tasks.sleep(97h)
    expect shows(program, "overdue since")
  })
}
