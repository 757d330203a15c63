// These tests run the real main on a simulated machine.
import json
import sockets { FakeSignals }
import system { FakeDisk, FakeEnv, FakeLog, FakeStdin, FakeStdout }
import tasks
import time
import unix { FakeTerminal }
import extra/tui
import server/scenarios {
  CommandResult, HostProcess, becomes_true, read_file, run_command, start_command, write_file,
}
import ./keys { ctrl_c, ctrl_q, down, enter, entry, entry_of, escape, go_to, retype, save }
import ./register
import ./samples { columns, merged_in_version_1, seen }

fn screen(program: HostProcess) -> Text {
  var pane = tui.Pane.new(80, 24, 0)
  _ = pane.push(program.terminal_output().bytes)
  pane.frame(0).text()
}

fn shows(program: HostProcess, text: Str) -> Bool {
  becomes_true(10s, () => screen(program).contains(text))
}

fn open_form() -> HostProcess {
  program = start_command("t.json", has_terminal: true)
  expect shows(program, "New encounter")
  program
}

fn saved_tags() -> List<Text> {
  saved = json.decode_saved<register.Saved>(read_file("t.json") else return []) catch e {
    panic("the file is damaged: {e}")
  }

  saved.encounters.flat_map(each => each.sighting.readings.map(reading => "{reading.tag}"))
}

test "a turtle is recognized after the program was killed" with scenarios {
  scenarios.run(main, autostart: false, () => {
    first = open_form()
    first.type_text(entry("a1", nested: "y"))
    expect shows(first, "Saved under Turtle 1.")
    first.signal(:kill)

    second = open_form()
    second.type_text("g{go_to(:left_found)}a1")
    expect shows(second, "Turtle 1, seen 1 time")
    second.type_text(ctrl_c)
    expect second.wait_for_exit(1s) == 130
  })
}

test "whatever fails, an encounter that's said to be saved is in the file" with scenarios {
  scenarios.run(main, autostart: false, () => {
    program = open_form()
    program.type_text(entry("a1", nested: "y"))
    expect shows(program, "Saved under Turtle 1.")
    simulate(() => {
      program.type_text(entry("b2", nested: "y"))
      _ = shows(program, "Saved under Turtle 2.")
    })

    is_acknowledged = screen(program).contains("Saved under Turtle 2.")
    program.signal(:kill)
    scenarios.power_loss()
    expect saved_tags() == ["A1", "B2"] or (saved_tags() == ["A1"] and not is_acknowledged)
  })
}

test "of two copies that save at once, one is told to save again" with scenarios {
  scenarios.run(main, autostart: false, () => {
    copies = [open_form(), open_form()]
    copies[0].type_text(entry("a1", nested: "y"))
    copies[1].type_text(entry("b2", nested: "y"))
    late = copies.filter(program => not shows(program, "Saved under Turtle 1."))
    expect late.size == 1 and shows(late[0], "changed elsewhere")
    late[0].type_text(save)
    expect shows(late[0], "Saved under Turtle 2.")
    expect saved_tags().sorted() == ["A1", "B2"]
  })
}

test "a list that's left open says that she's overdue once her nights have passed" with scenarios {
  scenarios.run(main, autostart: false, () => {
    program = open_form()
    program.type_text("{entry("a1")}{escape}t")
    expect shows(program, "Tags, newest first") and not screen(program).contains("overdue")
    _ = tasks.sleep(97h)
    expect shows(program, "overdue since")
  })
}

test "it doesn't start on a damaged file, or with no terminal" with scenarios {
  scenarios.run(main, autostart: false, files: [("bad.json", "[")], () => {
    damaged = run_command("bad.json")
    expect damaged.exit_code == 1 and damaged.stderr.contains("can't read the records")
    piped = run_command("t.json")
    expect piped.exit_code == 1 and piped.stderr.contains("can't use the terminal")
  })
}

test "the terminal is put back after a quit or a SIGTERM"
    with Env = FakeEnv { vars: Map(), arguments: ["t.json"] },
      Fs, Disk, FileInfo, FileControl = FakeDisk.new(),
      Log = FakeLog.new(),
      Signals = FakeSignals.new(),
      Stdin = FakeStdin { input: [], stays_open: true },
      Stdout, Console = FakeStdout.new(),
      Terminal = FakeTerminal.new() {
  run_as_written()  // If the key or the signal were lost, the program would rightly keep running.
  Stdin.after(1s, ctrl_q)
  expect main() == 0 and Terminal.mode is :normal
  Signals.after(1s, :term)
  _ = main()
  expect Terminal.mode is :normal and Signals.exit_signal == :term
}

test "records are exported with no terminal, and left as they are" with scenarios {
  scenarios.run(main, autostart: false, files: [("t.json", merged_in_version_1)], () => {
    expect run_command("t.json --export") == CommandResult {
      stdout: """
        turtle,{columns}
        1,2026-07-01,green,A1,,no,,,no,,no
        1,2026-07-13,hawksbill,B2,,no,,,no,,no
        1,2026-07-25,green,"A1, B2",,no,,,no,,no

        """,
    }

    expect read_file("t.json") == merged_in_version_1
  })
}

test "records that are missing or damaged aren't exported" with scenarios {
  scenarios.run(main, autostart: false, files: [("bad.json", "[")], () => {
    for (name, reason) in [("t.json", "no such records"), ("bad.json", "can't read the records")] {
      refused = run_command("{name} --export")
      expect refused.exit_code == 1 and refused.stdout == "" and refused.stderr.contains(reason)
    }

    expect read_file("t.json") is none
  })
}

fn write_sheet(path: Str, rows: Str) { write_file(path, "{columns}\n{rows}\n") }

// Returns the report.
fn import_sheet(path: Str, options: Str = "") -> Text {
  done = run_command("t.json --import {path}{options}")
  expect done.exit_code == 0 and done.stderr == ""
  done.stdout
}

// Returns what's said on standard error.
fn refused_import(path: Str) -> Text {
  before = read_file("t.json")
  refused = run_command("t.json --import {path}")
  expect refused.exit_code == 1 and refused.stdout == "" and read_file("t.json") == before
  refused.stderr
}

// Runs the scene once the season of 2026 is over.
fn after_the_season(scene: fn()) {
  scenarios.run(main, autostart: false, () => {
    scenarios.move_clock((time.parse("2027-01-07T18:00:00Z") else panic("a time")) - Clock.now())
    scene()
  })
}

test "a dry run prints the same report as an import, and saves nothing" with scenarios {
  after_the_season(() => {
    write_file("a.csv", "{columns},Notes,\"\x1b[2J\nx\"\n2026-07-01,green,,,,,,,140,no,,")
    report = """
      ignored columns: Notes, \u{fffd}[2J\u{fffd}x
      row 2: Is 140.0 cm right? Nesting greens are 65 to 130 cm.
      filed 0, for review 1, repeats 0, new turtles 0

      """

    expect import_sheet("a.csv", " --dry-run")
      == "This is a dry run, so nothing is saved.\n{report}"
    expect read_file("t.json") is none
    expect import_sheet("a.csv") == report
  })
}

test "a sheet is known by its file name, whatever folder it's in" with scenarios {
  after_the_season(() => {
    for path in ["a.csv", "old/a.csv"] { write_sheet(path, "2026-07-01,green,,,,,,,,no") }
    expect import_sheet("a.csv") == "filed 1, for review 0, repeats 0, new turtles 1\n"
    expect import_sheet("./old/a.csv") == "filed 0, for review 0, repeats 1, new turtles 0\n"
  })
}

test "an unreadable sheet, a night to come or damaged records save nothing" with scenarios {
  after_the_season(() => {
    write_sheet("old/a.csv", "2027-01-06,green,,,,,,,,no")
    write_sheet("early.csv", "2027-01-07,green,,,,,,,,no")
    for path in ["missing.csv", "old", "."] {
      expect refused_import(path).contains("can't read the sheet")
    }

    expect refused_import("early.csv").contains("row 2, night: The night of 2027-01-07 hasn't")
    write_file("t.json", "[")
    expect refused_import("old/a.csv").contains("can't read the records")
  })
}

test "options that make no sense together are refused" with scenarios {
  after_the_season(() => {
    write_sheet("a.csv", "2026-07-01,green,,,,,,,,no")
    for options in ["--dry-run", "--export --dry-run", "--import a.csv --export", "--import"] {
      expect run_command("t.json {options}").exit_code == 2 and read_file("t.json") is none
    }
  })
}

fn summary(path: Str, options: Str = "") -> Text {
  import_sheet(path, options).lines().last() else panic("a report has a last line")
}

fn exported() -> Text { run_command("t.json --export").stdout }

// Types the keys, and waits for the screen to show the text.
fn press(program: HostProcess, keys: Str, text: Str) {
  program.type_text(keys)
  expect shows(program, text)
}

fn quit(program: HostProcess) {
  program.type_text(ctrl_q)
  expect program.wait_for_exit(1s) == 0
}

test "a chain of tags is followed through a sheet that's out of order" with scenarios {
  after_the_season(() => {
    write_sheet(
      "a.csv",
      """
        2026-07-25,green,,,yes,VA2004,,,104,yes
        2026-07-13,Green,va-1003,,,,VA2004,,,yes
        2026-07-01,green,,VA1003,,,,,104.5,yes
        """,
    )

    expect summary("a.csv", " --dry-run") == "filed 3, for review 0, repeats 0, new turtles 1"
    expect read_file("t.json") is none
    expect summary("a.csv") == "filed 3, for review 0, repeats 0, new turtles 1"
    expect exported() == """
      turtle,night,species,left_found,left_new,left_scar,right_found,right_new,right_scar,shell,nested
      1,2026-07-01,green,,VA1003,no,,,no,104.5,yes
      1,2026-07-13,green,VA1003,,no,,VA2004,no,,yes
      1,2026-07-25,green,,,yes,VA2004,,no,104.0,yes

      """
  })
}

const doubtful_rows = """
  2026-07-01,green,,VA1003,,,,,100.0,yes
  2026-07-01,green,,,,,BB2,,,yes
  2026-07-04,green,VA1003,,,,,,,yes
  2026-07-13,hawksbill,,,,BB2,,,,yes
  2026-07-25,green,VA1003,,,BB2,,,,yes
  2026-07-26,green,VA1003,,,,,,96.0,no
  2026-08-07,green,VA1008,,,,,,,yes
  """

test "doubtful rows are reported, and wait on the Review screen" with scenarios {
  after_the_season(() => {
    write_sheet("a.csv", doubtful_rows)
    expect import_sheet("a.csv").lines() == [
      "row 4: Nests 3 days apart, on 2026-07-01 and 2026-07-04. She needs 9 or more.",
      "row 5: Species changed: green on 2026-07-01, hawksbill on 2026-07-13.",
      "row 6: Her tags belong to different turtles.",
      "row 7: Shell shrank: 100.0 cm on 2026-07-01, 96.0 cm on 2026-07-26. 96.0 cm may be 99.0 cm, which fits her history.",
      "row 8: VA1008 may be VA1003 of Turtle 1: the characters look alike.",
      "filed 2, for review 5, repeats 0, new turtles 2",
    ]

    program = open_form()
    press(program, "{escape}r", "Waiting for review")
    for text in ["Review (5)", "07-04", "07-13", "07-25", "07-26", "08-07"] {
      expect screen(program).contains(text)
    }

    press(program, "m", "No turtles have been merged")
  })
}

test "no row comes in again after a discard, a merge, a correction or an undo" with scenarios {
  after_the_season(() => {
    write_sheet("a.csv", doubtful_rows)
    _ = import_sheet("a.csv")
    first = open_form()
    press(first, "{escape}rx", "Discard the encounter of 2026-07-04?")
    press(first, "y{down}ay", "Merged into Turtle 1.")
    press(first, "t{enter}{down}c", "Correcting an encounter")
    press(first, "{retype(:shell, "90.0")}{save}", "Check before saving")
    press(first, "s", "Saved under Turtle 1.")
    quit(first)
    expect exported().contains("\n1,2026-07-01,green,,,no,,BB2,no,90.0,yes\n")
    expect summary("a.csv") == "filed 0, for review 0, repeats 7, new turtles 0"

    second = open_form()
    press(second, "{escape}muy", "The histories are restored.")
    quit(second)
    expect summary("a.csv") == "filed 0, for review 0, repeats 7, new turtles 0"
    write_sheet("a.csv", "2026-08-09,olive ridley,,CC7,,,,,65.0,yes\n{doubtful_rows}")
    expect summary("a.csv") == "filed 1, for review 0, repeats 7, new turtles 1"
  })
}

test "identical untagged rows are counted for each sheet" with scenarios {
  after_the_season(() => {
    row = "2026-07-01,green,,,,,,,,no\n"
    write_sheet("north.csv", row.repeat(2))
    expect summary("north.csv") == "filed 2, for review 0, repeats 0, new turtles 2"
    write_sheet("north.csv", row.repeat(3))
    expect summary("north.csv") == "filed 1, for review 0, repeats 2, new turtles 1"
    write_sheet("south.csv", row)
    expect summary("south.csv") == "filed 0, for review 1, repeats 0, new turtles 0"
    expect summary("south.csv") == "filed 0, for review 0, repeats 1, new turtles 0"
    press(open_form(), "{escape}r", "An identical untagged encounter came from north.csv.")
  })
}

test "a row that was typed is a repeat, and so are the rows of an export" with scenarios {
  after_the_season(() => {
    program = open_form()
    press(program, entry_of(seen(0, "+AA1 +AA2", nested: :yes)), "Saved under Turtle 1.")
    quit(program)
    write_sheet(
      "a.csv",
      """
        2026-07-01,green,,"aa2, AA1",no,,,no,,yes
        2026-07-13,green,"AA1,AA2",,,,,,,no
        2026-07-13,green,"AA1,AA2",,,,,,,no
        """,
    )

    expect import_sheet("a.csv").lines() == [
      "row 4: She's already entered for 2026-07-13. Did she come ashore twice?",
      "filed 1, for review 1, repeats 1, new turtles 0",
    ]

    expect exported().ends_with("\nreview,2026-07-13,green,\"AA1, AA2\",,no,,,no,,no\n")
    write_file("out.csv", exported())
    expect import_sheet("out.csv").lines()
      == ["ignored columns: turtle", "filed 0, for review 0, repeats 3, new turtles 0"]
  })
}

test "a sheet is read as a Spanish spreadsheet writes it" with scenarios {
  after_the_season(() => {
    lines = """
      \u{feff}Notes;Nested;Night;Species;Left_Found;Left_New;Left_Scar;Right_Found;Right_New;Right_Scar;Shell
      "near the ""boca""; rain
      all night";UNSURE;2026-07-01;Olive Ridley;;aa 1;;;;Yes;65,5
      ;;;;;;;;;;

      """

    write_file("a.csv", lines.replace("\n", "\r\n"))
    expect import_sheet("a.csv").lines()
      == ["ignored columns: Notes", "filed 1, for review 0, repeats 0, new turtles 1"]
    expect exported() == "turtle,{columns}\n1,2026-07-01,olive ridley,,AA1,no,,,yes,65.5,unsure\n"
  })
}

test "a sheet with bad rows or a missing column makes no records" with scenarios {
  after_the_season(() => {
    write_sheet(
      "a.csv",
      """
        2026-07-01,green,,AA1,,,,,,yes
        2026-02-30,green,,BB2,,,,,,yes

        2026-07-02,green,none,,,,,,,yes
        2026-07-03,green,,CC3,,,,,104,5,yes
        2026-07-04,,,DD4,,,,,,yes
        """,
    )

    expect refused_import("a.csv").lines() == [
      "turtles: nothing is saved, since a.csv needs mending:",
      "row 3, night: Write the night as a date, like 2027-01-06.",
      `row 5, left_found: "none" isn't a tag number. Leave it out if there was none, or it was unreadable.`,
      "row 6: 11 cells, not 10",
      "row 7, species: Write one of green, leatherback, olive ridley, hawksbill, loggerhead.",
    ]

    write_file("a.csv", "{columns.replace("right_new,", "")}\n2026-07-01,green,,AA1,,,,,yes\n")
    expect refused_import("a.csv").contains("row 1 has no column right_new")
    expect read_file("t.json") is none
  })
}

test "a form that was left open finds what was imported meanwhile" with scenarios {
  after_the_season(() => {
    program = open_form()
    press(program, entry_of(seen(0, "+AA1", nested: :yes)), "Saved under Turtle 1.")
    write_sheet("a.csv", "2026-07-02,green,,BB2,,,,,,yes")
    _ = import_sheet("a.csv")
    press(program, entry_of(seen(13, "BB2", nested: :yes)), "the file was changed elsewhere")
    press(program, save, "Saved under Turtle 2.")
    expect exported().lines()[1..] == [
      "1,2026-07-01,green,,AA1,no,,,no,,yes",
      "2,2026-07-02,green,,BB2,no,,,no,,yes",
      "2,2026-07-14,green,BB2,,no,,,no,,yes",
    ]
  })
}

const two_rows = "2026-07-02,green,,BB2,,,,,,yes\n2026-07-02,green,,,,,,,,no"

test "whatever fails, an import is saved whole or not at all" with scenarios {
  after_the_season(() => {
    write_file("t.json", merged_in_version_1)
    write_sheet("a.csv", two_rows)
    scenarios.check_all_or_nothing("t.json --import a.csv", reads: ["t.json --export"])
  })
}

test "of two imports at once, one gives way and saves nothing" with scenarios {
  after_the_season(() => {
    write_sheet("a.csv", two_rows)
    write_sheet("b.csv", "{two_rows}\n2026-07-03,green,,CC3,,,,,,yes")
    scenarios.check_concurrent(
      "t.json --import a.csv",
      "t.json --import {each("a.csv", "b.csv")}",
      reads: ["t.json --export"],
      // One that's paused in the middle of its save outlasts the other's wait for a turn.
      busy: ["changed elsewhere", "it's busy"],
    )
  })
}

test "an import that can't be saved says so, and reports nothing as filed" with scenarios {
  after_the_season(() => {
    write_sheet("a.csv", two_rows)
    scenarios.set_disk_fault(:full)
    expect refused_import("a.csv").contains("can't save the records")
    scenarios.set_disk_fault(:ok)
    expect summary("a.csv") == "filed 2, for review 0, repeats 0, new turtles 2"
  })
}

test "an import whose report is lost says that it's saved" with scenarios {
  after_the_season(() => {
    write_sheet("a.csv", two_rows)
    program = start_command("t.json --import a.csv", has_piped_output: true)
    program.close_output()
    expect program.wait_for_exit(10s) == 1 and program.stderr().contains("the import is saved")
    expect saved_tags() == ["BB2"]
  })
}

const shrunk_rows = """
  2026-07-01,green,,AA1,,,,,100.0,yes
  2026-07-01,green,,BB2,,,,,110.0,yes
  2026-07-01,green,,CC3,,,,,105.0,yes
  2026-07-13,green,AA1,,,,,,96.0,yes
  2026-07-14,green,BB2,,,,,,105.0,yes
  2026-07-15,green,CC3,,,,,,99.9,yes
  """

// Imports the rows into new records, and opens Review.
fn review_of(rows: Str, expected: Str) -> HostProcess {
  write_sheet("a.csv", rows)
  expect summary("a.csv") == expected
  program = open_form()
  press(program, "{escape}r", "Waiting for review")
  program
}

test "small shrinks are filed with one key, and their rows don't come in again" with scenarios {
  after_the_season(() => {
    program = review_of(shrunk_rows, "filed 3, for review 3, repeats 0, new turtles 3")
    press(program, "{down}{down}", "Turtle 3: green")
    press(program, "s", "File 2 encounters with a small shrink?")
    for line in ["2026-07-13  Turtle 1       96.0 cm", "2026-07-14  Turtle 2      105.0 cm"] {
      expect screen(program).contains(line)
    }

    press(program, escape, "s small shrinks")
    expect screen(program).contains("Review (3)") and exported().count("\nreview,") == 3
    press(program, "sy", "Filed 2 encounters.")
    expect exported().lines()[4..] == [
      "1,2026-07-13,green,AA1,,no,,,no,96.0,yes",
      "2,2026-07-14,green,BB2,,no,,,no,105.0,yes",
      "review,2026-07-15,green,CC3,,no,,,no,99.9,yes",
    ]

    press(program, "s", "No small shrinks to file.")
    press(program, "xy", "The encounter is discarded.")
    press(program, "s", "No small shrinks to file.")
    expect screen(program).contains("Nothing needs review.")
    expect summary("a.csv") == "filed 0, for review 0, repeats 6, new turtles 0"
  })
}

test "a small shrink with another question goes on waiting" with scenarios {
  after_the_season(() => {
    rows = """
      2026-07-01,green,,AA1,,,,,100.0,yes
      2026-07-01,green,,BB2,,,CC3,,110.0,yes
      2026-07-13,green,AA1,,,ZZ9,,,97.0,yes
      2026-07-14,green,BB2,,,,,,107.0,yes
      """

    program = review_of(rows, "filed 2, for review 2, repeats 0, new turtles 2")
    press(program, "s", "No small shrinks to file.")
  })
}

test "so does one that's small only beside her last length" with scenarios {
  after_the_season(() => {
    rows = """
      2026-07-01,green,,AA1,,,,,104.0,yes
      2026-07-13,green,AA1,,,,,,102.0,yes
      2026-07-25,green,AA1,,,,,,98.5,yes
      """

    program = review_of(rows, "filed 2, for review 1, repeats 0, new turtles 1")
    press(program, "s", "No small shrinks to file.")
  })
}

test "a typed shrink is filed, and an encounter with no question isn't" with scenarios {
  after_the_season(() => {
    rows = """
      2026-07-01,green,,AA1,,,,,,yes
      2026-07-01,green,,BB2,,,,,,yes
      2026-07-25,green,AA1,,,,,,100.0,yes
      """

    program = review_of(rows, "filed 3, for review 0, repeats 0, new turtles 2")
    press(program, "t/BB2{enter}{enter}xy", "is now in review.")
    press(program, "n" + entry_of(seen(12, "AA1", 104.0, :yes)), "Check before saving")
    expect screen(program).contains("Shell shrank")
    press(program, "r", "Saved for review.")
    press(program, "{escape}rs", "File 1 encounter with a small shrink?")
    press(program, "y", "Filed 1 encounter.")
    expect exported().lines()[1..] == [
      "1,2026-07-01,green,,AA1,no,,,no,,yes",
      "review,2026-07-01,green,,BB2,no,,,no,,yes",
      "1,2026-07-13,green,AA1,,no,,,no,104.0,yes",
      "1,2026-07-25,green,AA1,,no,,,no,100.0,yes",
    ]
  })
}

test "a list of small shrinks isn't filed over what was imported meanwhile" with scenarios {
  after_the_season(() => {
    program = review_of(shrunk_rows, "filed 3, for review 3, repeats 0, new turtles 3")
    press(program, "s", "File 2 encounters with a small shrink?")
    write_sheet("b.csv", "2026-07-02,green,,DD4,,,,,,yes")
    _ = import_sheet("b.csv")
    press(program, "y", "the file was changed elsewhere")
    expect screen(program).contains("Review (3)") and exported().count("\nreview,") == 3
    press(program, "sy", "Filed 2 encounters.")
    expect exported().lines()[1..].map(line => line.cut(',').0)
      == ["1", "2", "3", "4", "1", "2", "review"]
  })
}

test "of two copies that file small shrinks at once, one finds them filed" with scenarios {
  after_the_season(() => {
    copies = [
      review_of(shrunk_rows, "filed 3, for review 3, repeats 0, new turtles 3"),
      open_form(),
    ]
    for program in copies {
      press(program, "{escape}rs", "File 2 encounters with a small shrink?")
    }

    for program in copies { program.type_text("y") }
    late = copies.filter(program => not shows(program, "Filed 2 encounters."))
    expect late.size == 1 and shows(late[0], "changed elsewhere")
    press(late[0], "s", "No small shrinks to file.")
    expect exported().count("\nreview,") == 1
  })
}

test "whatever fails, the small shrinks are all filed or none is" with scenarios {
  after_the_season(() => {
    program = review_of(shrunk_rows, "filed 3, for review 3, repeats 0, new turtles 3")
    press(program, "s", "File 2 encounters with a small shrink?")
    before = exported()
    simulate(() => {
      program.type_text("y")
      _ = shows(program, "Filed 2 encounters.")
    })

    is_acknowledged = screen(program).contains("Filed 2 encounters.")
    program.signal(:kill)
    scenarios.power_loss()
    filed = before
      .replace("review,2026-07-13", "1,2026-07-13")
      .replace("review,2026-07-14", "2,2026-07-14")
    expect exported() == filed or (exported() == before and not is_acknowledged)
  })
}

test "a sheet whose quotes may have swallowed rows is refused, and makes no records"
    with scenarios {
  after_the_season(() => {
    (notes, number) = each((["rain", `"`, `"`], 3), ([`"big one`, "", `track 30"`], 2))
    rows = """
      {columns},notes
      2026-07-01,green,,AA1,,,,,100.0,yes,{notes[0]}
      2026-07-02,green,,AA2,,,,,100.0,yes,{notes[1]}
      2026-07-03,green,,AA3,,,,,100.0,yes,{notes[2]}

      """

    for separator in [",", ";"] {
      write_file("a.csv", rows.replace(",", separator))
      for options in ["", " --dry-run"] {
        [_, mistake] = refused_import("a.csv{options}").lines() else panic("one row is bad")
        expect mistake.starts_with("row {number}: a quote may have swallowed rows")
      }
    }

    expect read_file("t.json") is none
  })
}

test "a note of two lines, or with a quote in it, is still read" with scenarios {
  after_the_season(() => {
    rows = [
      "{columns},notes",
      `2026-07-01,green,,AA1,,,,,100.0,yes,"rain, wind`,
      `and a high tide"`,
      `2026-07-02,green,,AA2,,,,,100.0,yes,""""`,
      `2026-07-03,green,,AA3,,,,,100.0,yes,track 30"`,
    ]

    write_file("a.csv", rows.join("\n"))
    expect summary("a.csv") == "filed 3, for review 0, repeats 0, new turtles 3"
  })
}

test "a misread tag is suggested despite a small shrink, and isn't filed by s" with scenarios {
  after_the_season(() => {
    rows = """
      2026-07-01,green,,VA1003,,,,,100.0,yes
      2026-07-13,green,VA1OO3,,,,,,{each("97.9", "95.0")},yes
      """

    write_sheet("a.csv", rows)
    expect import_sheet("a.csv").lines() == [
      "row 3: VA1OO3 may be VA1003 of Turtle 1: the characters look alike.",
      "filed 1, for review 1, repeats 0, new turtles 1",
    ]

    program = open_form()
    press(program, "{escape}r", "VA1OO3 may be VA1003 of Turtle 1")
    press(program, "s", "No small shrinks to file.")
  })
}

test "after a larger shrink, she's a new turtle" with scenarios {
  after_the_season(() => {
    rows = "2026-07-01,green,,VA1003,,,,,100.0,yes\n2026-07-13,green,VA1OO3,,,,,,94.9,yes"
    write_sheet("a.csv", rows)
    expect summary("a.csv") == "filed 2, for review 0, repeats 0, new turtles 2"
  })
}

// Imports the rows into new records, and returns the report's lines.
fn report_on(rows: Str) -> List<Text> {
  write_sheet("a.csv", rows)
  import_sheet("a.csv").lines().map(line => "{line}")
}

test "a turtle who has another's right tag on her left flipper is held" with scenarios {
  after_the_season(() => {
    rows = """
      2026-07-04,green,VA10325,,,VA11022,,,104.4,no
      2026-07-11,green,VA11022,,,,VA11396,yes,109.0,yes
      """

    expect report_on(rows) == [
      "row 3: Her left flipper had VA10325 on 2026-07-04. Is a tag gone, with no scar? VA11022 changed flippers: right on 2026-07-04, left on 2026-07-11.",
      "filed 1, for review 1, repeats 0, new turtles 1",
    ]
  })
}

test "a scar doesn't explain a tag that changed flippers" with scenarios {
  after_the_season(() => {
    rows = "2026-07-01,green,,,,,AA1,,100.0,yes\n2026-07-13,green,AA1,,,,,yes,100.0,yes"
    expect report_on(rows) == [
      "row 3: AA1 changed flippers: right on 2026-07-01, left on 2026-07-13.",
      "filed 1, for review 1, repeats 0, new turtles 1",
    ]

    press(open_form(), "{escape}r", "? AA1 changed flippers")
  })
}

test "a lost tag that's back in place of another is held, unless there's a scar" with scenarios {
  after_the_season(() => {
    scar = each("", "yes")
    rows = """
      2022-07-01,green,,AA1,,,BB2,,100.0,yes
      2024-07-01,green,,CC3,yes,BB2,,,100.0,yes
      2026-07-01,green,AA1,,{scar},BB2,,,100.0,yes
      """

    expect report_on(rows).join("\n")
      == if scar == "yes" {
        "filed 3, for review 0, repeats 0, new turtles 1"
      } else {
        """
          row 4: Her left flipper had CC3 on 2024-07-01. Is a tag gone, with no scar?
          filed 2, for review 1, repeats 0, new turtles 1
          """
      }
  })
}

test "a shell that leaps is held, and the right length after it is filed" with scenarios {
  after_the_season(() => {
    rows = """
      2026-07-01,green,,AA1,,,,,102.0,yes
      2026-07-13,green,AA1,,,,,,120.0,yes
      2026-07-25,green,AA1,,,,,,102.0,yes
      """

    expect report_on(rows) == [
      "row 3: Shell grew: 102.0 cm on 2026-07-01, 120.0 cm on 2026-07-13. 120.0 cm may be 102.0 cm, which fits her history.",
      "filed 2, for review 1, repeats 0, new turtles 1",
    ]

    press(open_form(), "{escape}r", "? Shell grew: 102.0 cm on 2026-07-01, 120.0 cm on 2026-07-13.")
  })
}

test "a leap is over 8.0 cm within 365 days, whichever row is imported first" with scenarios {
  after_the_season(() => {
    (night, shell, is_held) =
      each(("07-01", "108.1", true), ("07-01", "108.0", false), ("07-02", "108.1", false))
    var rows = ["2025-07-01,green,AA1,,,,,,100.0,yes", "2026-{night},green,AA1,,,,,,{shell},yes"]
    (is_reversed, advice) =
      each((false, "108.1 cm may be 100.1 cm"), (true, "100.0 cm may be 108.0 cm"))
    if is_reversed { rows.reverse() }
    _ = report_on(rows[0])
    expect report_on(rows.join("\n")).join("\n")
      == if is_held {
        """
          row 3: Shell grew: 100.0 cm on 2025-07-01, 108.1 cm on 2026-07-01. {advice}, which fits her history.
          filed 0, for review 1, repeats 1, new turtles 0
          """
      } else {
        "filed 1, for review 0, repeats 1, new turtles 0"
      }
  })
}

const first_visits = "2026-07-01,green,,AA1,,,,,100.0,yes\n2026-07-13,green,AA1,,,,,,100.0,yes"
const third_visit = "2026-07-25,green,AA1,,,,,,100.0,yes"

test "doing it again after an import sends the same encounter to review" with scenarios {
  after_the_season(() => {
    _ = report_on(first_visits)
    program = open_form()
    press(program, "{escape}{enter}x", "Send the encounter of 2026-07-13 to review?")
    _ = report_on(third_visit)
    press(program, "y", "the file was changed elsewhere")
    press(program, "xy", "The encounter of 2026-07-13 is now in review.")
    expect exported().lines()[1..].map(line => line.cut(',').0) == ["1", "review", "1"]
  })
}

test "a corrected encounter is still selected in her history, whatever its night" with scenarios {
  after_the_season(() => {
    _ = report_on("{first_visits}\n{third_visit}")
    program = open_form()
    press(program, "{escape}{enter}{down}c{retype(:shell, "100.5")}{save}", "Saved under Turtle 1.")
    press(program, "x", "Send the encounter of 2026-07-13 to review?")
    press(program, "{escape}c{retype(:night, "2026-06-15")}{save}", "Check before saving")
    press(program, "s", "Saved under Turtle 1.")
    press(program, "x", "Send the encounter of 2026-06-15 to review?")
  })
}
