// What the real program's screens list and select as things change, and what a click does.
import server/scenarios { HostProcess }
import ./keys { backspace, click, down, enter, escape, retype, save }
import ./machine { exported, import_rows, open_form, open_review, press, screen, shows }
import ./main { after_the_season }

const first_visits = "2026-07-01,green,,AA1,,,,,100.0,yes\n2026-07-13,green,AA1,,,,,,100.0,yes"
const third_visit = "2026-07-25,green,AA1,,,,,,100.0,yes"

// The number, and the times seen, of each green turtle on the Turtles screen.
fn listed_turtles(program: HostProcess) -> List<(Text, Text)> {
  screen(program).lines().filter_map(line => {
    words = line.replace("│", " ").words().map(word => "{word}")
    [number, "green", ..] = words else return none
    _ = try number.to_int()
    (number, try words[2..].first_where(word => word.to_int() is not none))
  })
}

// Clicks where the screen first shows this text.
fn click_on(program: HostProcess, text: Str) {
  for row, line in screen(program).lines() {
    if line.cut_text(text) is (before, some(_)) {
      return program.type_text(click(before.char_count(), row))
    }
  }

  panic("{text} isn't on the screen")
}

test "an encounter is still selected after an import has stopped its move to review"
    with scenarios {
  after_the_season(() => {
    _ = import_rows(first_visits)
    program = open_form()
    press(program, "{escape}{enter}x", "Send the encounter of 2026-07-13 to review?")
    _ = import_rows(third_visit)
    press(program, "y", "the file was changed elsewhere")
    press(program, "xy", "The encounter of 2026-07-13 is now in review.")
    expect exported().lines()[1..].map(line => line.cut(',').0) == ["1", "review", "1"]
  })
}

test "a corrected encounter is still selected in her history, whatever its night" with scenarios {
  after_the_season(() => {
    _ = import_rows("{first_visits}\n{third_visit}")
    program = open_form()
    press(program, "{escape}{enter}{down}c{retype(:shell, "100.5")}{save}", "Saved under Turtle 1.")
    press(program, "x", "Send the encounter of 2026-07-13 to review?")
    press(program, "{escape}c{retype(:night, "2026-06-15")}{save}", "Check before saving")
    press(program, "s", "Saved under Turtle 1.")
    press(program, "x", "Send the encounter of 2026-06-15 to review?")
  })
}

test "the selection follows an encounter that's corrected into another history" with scenarios {
  after_the_season(() => {
    _ = import_rows("""
      2026-07-01,green,,AA1,,,,,100.0,yes
      2026-07-13,green,ZZ7,,,,,,100.0,yes
      2026-07-25,green,AA1,,,,,,100.0,yes
      """)

    program = open_form()
    press(program, "{escape}{down}", "Left:  ZZ7")
    press(program, "{enter}c{retype(:left_found, "AA1")}{save}", "Saved under Turtle 1.")
    expect exported().lines()[1..].map(line => line.cut(',').0) == ["1", "1", "1"]
    press(program, "x", "Send the encounter of 2026-07-13 to review?")
  })
}

test "after a discard the next encounter is selected, or else the last" with scenarios {
  after_the_season(() => {
    rows = ["01", "02", "03"].map(day => "2026-07-{day},green,,,,,,,140.0,no")
    expect import_rows(rows.join("\n")).last() == "filed 0, for review 3, repeats 0, new turtles 0"
    program = open_review()
    press(program, "{down}x", "Discard the encounter of 2026-07-02?")
    press(program, "yx", "Discard the encounter of 2026-07-03?")
    press(program, "yx", "Discard the encounter of 2026-07-01?")
  })
}

test "a search is kept through an undo, and finds whoever has the tag now" with scenarios {
  after_the_season(() => {
    _ = import_rows("""
      2026-07-01,green,,AA1,,,,,,yes
      2026-07-13,green,,,yes,,BB2,,,yes
      2026-07-25,green,AA1,,,BB2,,,,yes
      """)

    program = open_review()
    press(program, "ay", "Merged into Turtle 1.")
    press(program, "t/#2", "Search #2")
    expect listed_turtles(program).is_empty()
    press(program, "{backspace}{backspace}bb2{enter}", "Search bb2")
    expect listed_turtles(program) == [("1", "3")]
    press(program, "muy", "The histories are restored.")
    press(program, "t", "Search bb2")
    expect listed_turtles(program) == [("2", "1")]
  })
}

test "a click chooses a species or opens a screen, but doesn't leave a correction" with scenarios {
  after_the_season(() => {
    _ = import_rows("2026-07-01,green,,AA1,,,,,100.0,yes")
    program = open_form()
    click_on(program, "hawksbill")
    expect shows(program, "(hawksbill)")
    click_on(program, "Review")
    expect shows(program, "Waiting for review")
    click_on(program, "Encounter")
    expect shows(program, "(hawksbill)")

    press(program, "{escape}{enter}c", "Correcting an encounter")
    click_on(program, "Review")
    expect not shows(program, "Waiting for review")
    expect screen(program).contains("Correcting an encounter")
  })
}
