// Filing small shrinks with the real program.
import server/scenarios
import ./keys { down, enter, entry_of, escape }
import ./machine {
  exported, import_file, import_rows, open_form, open_review, press, screen, shows,
}
import ./main { after_the_season }
import ./samples { seen }

const shrunk_rows = """
  2026-07-01,green,,AA1,,,,,100.0,yes
  2026-07-01,green,,BB2,,,,,110.0,yes
  2026-07-01,green,,CC3,,,,,105.0,yes
  2026-07-13,green,AA1,,,,,,96.0,yes
  2026-07-14,green,BB2,,,,,,105.0,yes
  2026-07-15,green,CC3,,,,,,99.9,yes
  """

fn import_shrunk_rows() {
  expect import_rows(shrunk_rows).last() == "filed 3, for review 3, repeats 0, new turtles 3"
}

// Which are filed

test "small shrinks are filed with one key, and their rows don't come in again" with scenarios {
  after_the_season(() => {
    import_shrunk_rows()
    program = open_review()
    press(program, "{down}{down}", "Turtle 3: green")
    press(program, "s", "File 2 encounters with a small shrink?")
    for line in ["2026-07-13  Turtle 1       96.0 cm", "2026-07-14  Turtle 2      105.0 cm"] {
      expect screen(program).contains(line)
    }

    press(program, escape, "s small shrinks")
    expect screen(program).contains("Review (3)") and exported().count("\nreview,") == 3
    press(program, "sy", "Filed 2 encounters.")
    expect exported().lines()[4..] == [
      "1,2026-07-13,green,AA1,,no,,,no,96.0,yes",
      "2,2026-07-14,green,BB2,,no,,,no,105.0,yes",
      "review,2026-07-15,green,CC3,,no,,,no,99.9,yes",
    ]

    press(program, "s", "No small shrinks to file.")
    press(program, "xy", "The encounter is discarded.")
    press(program, "s", "No small shrinks to file.")
    expect screen(program).contains("Nothing needs review.")
    expect import_file("a.csv").last() == "filed 0, for review 0, repeats 6, new turtles 0"
  })
}

test "a typed shrink is filed, and an encounter with no question isn't" with scenarios {
  after_the_season(() => {
    rows = """
      2026-07-01,green,,AA1,,,,,,yes
      2026-07-01,green,,BB2,,,,,,yes
      2026-07-25,green,AA1,,,,,,100.0,yes
      """

    expect import_rows(rows).last() == "filed 3, for review 0, repeats 0, new turtles 2"
    program = open_review()
    press(program, "t/BB2{enter}{enter}xy", "is now in review.")
    press(program, "n" + entry_of(seen(12, "AA1", 104.0, :yes)), "Check before saving")
    expect screen(program).contains("Shell shrank")
    press(program, "r", "Saved for review.")
    press(program, "{escape}rs", "File 1 encounter with a small shrink?")
    press(program, "y", "Filed 1 encounter.")
    expect exported().lines()[1..] == [
      "1,2026-07-01,green,,AA1,no,,,no,,yes",
      "review,2026-07-01,green,,BB2,no,,,no,,yes",
      "1,2026-07-13,green,AA1,,no,,,no,104.0,yes",
      "1,2026-07-25,green,AA1,,no,,,no,100.0,yes",
    ]
  })
}

test "a small shrink with another question goes on waiting" with scenarios {
  after_the_season(() => {
    rows = """
      2026-07-01,green,,AA1,,,,,100.0,yes
      2026-07-01,green,,BB2,,,CC3,,110.0,yes
      2026-07-13,green,AA1,,,ZZ9,,,97.0,yes
      2026-07-14,green,BB2,,,,,,107.0,yes
      """

    expect import_rows(rows).last() == "filed 2, for review 2, repeats 0, new turtles 2"
    program = open_review()
    press(program, "s", "No small shrinks to file.")
  })
}

test "a shrink that's small only beside her last length goes on waiting" with scenarios {
  after_the_season(() => {
    rows = """
      2026-07-01,green,,AA1,,,,,104.0,yes
      2026-07-13,green,AA1,,,,,,102.0,yes
      2026-07-25,green,AA1,,,,,,98.5,yes
      """

    expect import_rows(rows).last() == "filed 2, for review 1, repeats 0, new turtles 1"
    program = open_review()
    press(program, "s", "No small shrinks to file.")
  })
}

// Saving them

test "a list of small shrinks isn't filed over what was imported meanwhile" with scenarios {
  after_the_season(() => {
    import_shrunk_rows()
    program = open_review()
    press(program, "s", "File 2 encounters with a small shrink?")
    _ = import_rows("2026-07-02,green,,DD4,,,,,,yes", "b.csv")
    press(program, "y", "the file was changed elsewhere")
    expect screen(program).contains("Review (3)") and exported().count("\nreview,") == 3
    press(program, "sy", "Filed 2 encounters.")
    expect exported().lines()[1..].map(line => line.cut(',').0)
      == ["1", "2", "3", "4", "1", "2", "review"]
  })
}

test "of two copies that file small shrinks at once, one finds them filed" with scenarios {
  after_the_season(() => {
    import_shrunk_rows()
    copies = [open_review(), open_form()]
    for program in copies {
      press(program, "{escape}rs", "File 2 encounters with a small shrink?")
    }

    for program in copies { program.type_text("y") }
    late = copies.filter(program => not shows(program, "Filed 2 encounters."))
    expect late.size == 1 and shows(late[0], "changed elsewhere")
    press(late[0], "s", "No small shrinks to file.")
    expect exported().count("\nreview,") == 1
  })
}

test "whatever fails, the small shrinks are all filed or none is" with scenarios {
  after_the_season(() => {
    import_shrunk_rows()
    program = open_review()
    press(program, "s", "File 2 encounters with a small shrink?")
    before = exported()
    simulate(() => {
      program.type_text("y")
      _ = shows(program, "Filed 2 encounters.")
    })

    is_acknowledged = screen(program).contains("Filed 2 encounters.")
    program.signal(:kill)
    scenarios.power_loss()
    filed = before
      .replace("review,2026-07-13", "1,2026-07-13")
      .replace("review,2026-07-14", "2,2026-07-14")
    expect exported() == filed or (exported() == before and not is_acknowledged)
  })
}
