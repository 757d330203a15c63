// What the real program's screens list and select, as things change.
import server/scenarios
import ./keys { down, enter, escape, retype, save }
import ./machine { exported, import_rows, open_form, press }
import ./main { after_the_season }

const first_visits = "2026-07-01,green,,AA1,,,,,100.0,yes\n2026-07-13,green,AA1,,,,,,100.0,yes"
const third_visit = "2026-07-25,green,AA1,,,,,,100.0,yes"

test "an encounter is still selected after an import has stopped its move to review"
    with scenarios {
  after_the_season(() => {
    _ = import_rows(first_visits)
    program = open_form()
    press(program, "{escape}{enter}x", "Send the encounter of 2026-07-13 to review?")
    _ = import_rows(third_visit)
    press(program, "y", "the file was changed elsewhere")
    press(program, "xy", "The encounter of 2026-07-13 is now in review.")
    expect exported().lines()[1..].map(line => line.cut(',').0) == ["1", "review", "1"]
  })
}

test "a corrected encounter is still selected in her history, whatever its night" with scenarios {
  after_the_season(() => {
    _ = import_rows("{first_visits}\n{third_visit}")
    program = open_form()
    press(program, "{escape}{enter}{down}c{retype(:shell, "100.5")}{save}", "Saved under Turtle 1.")
    press(program, "x", "Send the encounter of 2026-07-13 to review?")
    press(program, "{escape}c{retype(:night, "2026-06-15")}{save}", "Check before saving")
    press(program, "s", "Saved under Turtle 1.")
    press(program, "x", "Send the encounter of 2026-06-15 to review?")
  })
}
