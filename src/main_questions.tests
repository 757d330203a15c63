// The rows that the real program holds for review, and why.
import server/scenarios
import ./keys { escape }
import ./machine { import_rows, open_form, open_review, press, screen }
import ./main { after_the_season }
import ./samples { doubtful_rows }

test "doubtful rows are reported, and wait on the Review screen" with scenarios {
  after_the_season(() => {
    expect import_rows(doubtful_rows) == [
      "row 4: Nests 3 days apart, on 2026-07-01 and 2026-07-04. She needs 9 or more.",
      "row 5: Species changed: green on 2026-07-01, hawksbill on 2026-07-13.",
      "row 6: Her tags belong to different turtles.",
      "row 7: Shell shrank: 100.0 cm on 2026-07-01, 96.0 cm on 2026-07-26. 96.0 cm may be 99.0 cm, which fits her history.",
      "row 8: VA1008 may be VA1003 of Turtle 1: the characters look alike.",
      "filed 2, for review 5, repeats 0, new turtles 2",
    ]

    program = open_review()
    for text in ["Review (5)", "07-04", "07-13", "07-25", "07-26", "08-07"] {
      expect screen(program).contains(text)
    }

    press(program, "m", "No turtles have been merged")
  })
}

// Tags that are gone or have moved

test "a turtle who has another's right tag on her left flipper is held" with scenarios {
  after_the_season(() => {
    rows = """
      2026-07-04,green,VA10325,,,VA11022,,,104.4,no
      2026-07-11,green,VA11022,,,,VA11396,yes,109.0,yes
      """

    expect import_rows(rows) == [
      "row 3: Her left flipper had VA10325 on 2026-07-04. Is a tag gone, with no scar? VA11022 changed flippers: right on 2026-07-04, left on 2026-07-11.",
      "filed 1, for review 1, repeats 0, new turtles 1",
    ]
  })
}

test "a scar doesn't explain a tag that changed flippers" with scenarios {
  after_the_season(() => {
    rows = "2026-07-01,green,,,,,AA1,,100.0,yes\n2026-07-13,green,AA1,,,,,yes,100.0,yes"
    expect import_rows(rows) == [
      "row 3: AA1 changed flippers: right on 2026-07-01, left on 2026-07-13.",
      "filed 1, for review 1, repeats 0, new turtles 1",
    ]

    press(open_form(), "{escape}r", "? AA1 changed flippers")
  })
}

test "a lost tag that's back in place of another is held, unless there's a scar" with scenarios {
  after_the_season(() => {
    scar = each("", "yes")
    rows = """
      2022-07-01,green,,AA1,,,BB2,,100.0,yes
      2024-07-01,green,,CC3,yes,BB2,,,100.0,yes
      2026-07-01,green,AA1,,{scar},BB2,,,100.0,yes
      """

    expect import_rows(rows).join("\n")
      == if scar == "yes" {
        "filed 3, for review 0, repeats 0, new turtles 1"
      } else {
        """
          row 4: Her left flipper had CC3 on 2024-07-01. Is a tag gone, with no scar?
          filed 2, for review 1, repeats 0, new turtles 1
          """
      }
  })
}

// Shells that leap

test "a shell that leaps is held, and the right length after it is filed" with scenarios {
  after_the_season(() => {
    rows = """
      2026-07-01,green,,AA1,,,,,102.0,yes
      2026-07-13,green,AA1,,,,,,120.0,yes
      2026-07-25,green,AA1,,,,,,102.0,yes
      """

    expect import_rows(rows) == [
      "row 3: Shell grew: 102.0 cm on 2026-07-01, 120.0 cm on 2026-07-13. 120.0 cm may be 102.0 cm, which fits her history.",
      "filed 2, for review 1, repeats 0, new turtles 1",
    ]

    press(open_form(), "{escape}r", "? Shell grew: 102.0 cm on 2026-07-01, 120.0 cm on 2026-07-13.")
  })
}

test "a leap is over 8.0 cm within 365 days, whichever row is imported first" with scenarios {
  after_the_season(() => {
    (night, shell, is_held) =
      each(("07-01", "108.1", true), ("07-01", "108.0", false), ("07-02", "108.1", false))
    var rows = ["2025-07-01,green,AA1,,,,,,100.0,yes", "2026-{night},green,AA1,,,,,,{shell},yes"]
    (is_reversed, advice) =
      each((false, "108.1 cm may be 100.1 cm"), (true, "100.0 cm may be 108.0 cm"))
    if is_reversed { rows.reverse() }
    _ = import_rows(rows[0])
    expect import_rows(rows.join("\n")).join("\n")
      == if is_held {
        """
          row 3: Shell grew: 100.0 cm on 2025-07-01, 108.1 cm on 2026-07-01. {advice}, which fits her history.
          filed 0, for review 1, repeats 1, new turtles 0
          """
      } else {
        "filed 1, for review 0, repeats 1, new turtles 0"
      }
  })
}

test "a late row that both leaps and makes the next shrink gets both questions" with scenarios {
  after_the_season(() => {
    _ = import_rows("2026-07-01,green,,AA1,,,,,100.0,yes\n2026-07-25,green,AA1,,,,,,100.0,yes")
    expect import_rows("2026-07-13,green,AA1,,,,,,110.0,yes") == [
      "row 2: Shell shrank: 110.0 cm on 2026-07-13, 100.0 cm on 2026-07-25. Shell grew: 100.0 cm on 2026-07-01, 110.0 cm on 2026-07-13. 110.0 cm may be 101.0 cm, which fits her history.",
      "filed 0, for review 1, repeats 0, new turtles 0",
    ]
  })
}

// Misread tags

test "a misread tag is suggested despite a small shrink, and isn't filed by s" with scenarios {
  after_the_season(() => {
    rows = """
      2026-07-01,green,,VA1003,,,,,100.0,yes
      2026-07-13,green,VA1OO3,,,,,,{each("97.9", "95.0")},yes
      """

    expect import_rows(rows) == [
      "row 3: VA1OO3 may be VA1003 of Turtle 1: the characters look alike.",
      "filed 1, for review 1, repeats 0, new turtles 1",
    ]

    program = open_form()
    press(program, "{escape}r", "VA1OO3 may be VA1003 of Turtle 1")
    press(program, "s", "No small shrinks to file.")
  })
}

test "Review shows the questions on a misread second tag, and then the suggestions" with scenarios {
  after_the_season(() => {
    rows = """
      2026-07-01,green,,VA1003,,,VB2004,,100.0,yes
      2026-07-13,green,VA1003,,,VB2005,,,96.0,yes
      """

    expect import_rows(rows).last() == "filed 1, for review 1, repeats 0, new turtles 1"
    program = open_review()
    press(program, "s", "No small shrinks to file.")
    lines = screen(program).replace("│", "").lines().map(line => "{line.trim()}")
    expect lines.filter(line => line.starts_with("? ") or line.starts_with("~ ")) == [
      "? Shell shrank: 100.0 cm on 2026-07-01, 96.0 cm on 2026-07-13.",
      "? Her right flipper had VB2004 on 2026-07-01. Is a tag gone, with no scar?",
      "? VB2005 isn't in her history. Was it put on elsewhere, or misread?",
      "~ VB2005 may be VB2004 of Turtle 1: one character differs.",
      "~ 96.0 cm may be 99.0 cm, which fits her history.",
    ]
  })
}

test "a misread tag with a shrink of over 5.0 cm makes a new turtle" with scenarios {
  after_the_season(() => {
    rows = "2026-07-01,green,,VA1003,,,,,100.0,yes\n2026-07-13,green,VA1OO3,,,,,,94.9,yes"
    expect import_rows(rows).last() == "filed 2, for review 0, repeats 0, new turtles 2"
  })
}
