// The rows that the real program skips, since the records already have them.
import server/scenarios { write_file }
import ./keys { down, enter, entry_of, escape, retype, save }
import ./machine { exported, import_file, import_rows, open_form, press, quit, write_sheet }
import ./main { after_the_season }
import ./samples { doubtful_rows, seen }

test "no row comes in again after a discard, a merge, a correction or an undo" with scenarios {
  after_the_season(() => {
    _ = import_rows(doubtful_rows)
    first = open_form()
    press(first, "{escape}rx", "Discard the encounter of 2026-07-04?")
    press(first, "y{down}ay", "Merged into Turtle 1.")
    press(first, "t{enter}{down}c", "Correcting an encounter")
    press(first, "{retype(:shell, "90.0")}{save}", "Check before saving")
    press(first, "s", "Saved under Turtle 1.")
    quit(first)
    expect exported().contains("\n1,2026-07-01,green,,,no,,BB2,no,90.0,yes\n")
    expect import_file("a.csv").last() == "filed 0, for review 0, repeats 7, new turtles 0"

    second = open_form()
    press(second, "{escape}muy", "The histories are restored.")
    quit(second)
    expect import_file("a.csv").last() == "filed 0, for review 0, repeats 7, new turtles 0"
    expect import_rows("2026-08-09,olive ridley,,CC7,,,,,65.0,yes\n{doubtful_rows}").last()
      == "filed 1, for review 0, repeats 7, new turtles 1"
  })
}

test "a row that was typed is a repeat, and so are the rows of an export" with scenarios {
  after_the_season(() => {
    program = open_form()
    press(program, entry_of(seen(0, "+AA1 +AA2", nested: :yes)), "Saved under Turtle 1.")
    quit(program)
    write_sheet(
      "a.csv",
      """
        2026-07-01,green,,"aa2, AA1",no,,,no,,yes
        2026-07-13,green,"AA1,AA2",,,,,,,no
        2026-07-13,green,"AA1,AA2",,,,,,,no
        """,
    )

    expect import_file("a.csv") == [
      "row 4: She's already entered for 2026-07-13. Did she come ashore twice?",
      "filed 1, for review 1, repeats 1, new turtles 0",
    ]

    expect exported().ends_with("\nreview,2026-07-13,green,\"AA1, AA2\",,no,,,no,,no\n")
    write_file("out.csv", exported())
    expect import_file("out.csv")
      == ["ignored columns: turtle", "filed 0, for review 0, repeats 3, new turtles 0"]
  })
}

test "identical untagged rows are counted for each sheet" with scenarios {
  after_the_season(() => {
    row = "2026-07-01,green,,,,,,,,no\n"
    expect import_rows(row.repeat(2), "north.csv").last()
      == "filed 2, for review 0, repeats 0, new turtles 2"
    expect import_rows(row.repeat(3), "north.csv").last()
      == "filed 1, for review 0, repeats 2, new turtles 1"
    expect import_rows(row, "south.csv").last() == "filed 0, for review 1, repeats 0, new turtles 0"
    expect import_file("south.csv").last() == "filed 0, for review 0, repeats 1, new turtles 0"
    press(open_form(), "{escape}r", "An identical untagged encounter came from north.csv.")
  })
}

test "a sheet is known by its file name, whatever folder it's in" with scenarios {
  after_the_season(() => {
    for path in ["a.csv", "old/a.csv"] { write_sheet(path, "2026-07-01,green,,,,,,,,no") }
    expect import_file("a.csv") == ["filed 1, for review 0, repeats 0, new turtles 1"]
    expect import_file("./old/a.csv") == ["filed 0, for review 0, repeats 1, new turtles 0"]
  })
}
