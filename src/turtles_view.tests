import system { FakeDisk }
import ./driver { Driver }
import ./keys { backspace, ctrl_q, down, enter, entry, escape, go_to, retype, save, up }
import ./samples { night, seen, turtle }
import ./sighting { Sighting }

with Fs, Disk, FileInfo, FileControl = FakeDisk.new()

fn with_two_turtles() -> Driver {
  Driver.new([seen(0, "A1"), seen(80, "+B2/+C3", 101.0), seen(95, "B2 +D4/C3", 101.5, :yes)])
}

// The list and her history

test "the turtle who's due is at the top, with her history" {
  var user = with_two_turtles()
  screen = user.press(escape)
  expect ui.highlighted_text(user.frame()).contains("2026-10-13 to 2026-10-20")
  expect screen.contains("Left:  B2 → D4") and screen.contains("B2 +D4")
  expect user.press(down).contains("Left:  A1")
}

test "a saved encounter is in her history" {
  var user = with_two_turtles()
  expect user.press("{escape}n" + entry("a1", "99") + escape).contains("99.0 cm")
}

test "a search narrows the list, and its letters aren't commands" {
  var user = with_two_turtles()
  expect not user.press("{escape}/a1").contains("B2")
  expect not user.press("qn").contains("A1") and not user.session.has_quit()
  expect user.press("{backspace}{backspace}{enter}").contains("Left:  A1")
  expect user.press("n").contains("New encounter")
}

test "a search that still shows her history keeps the place in it" {
  var user = Driver.new([seen(0, "A1"), seen(12, "A1"), seen(95, "B2", nested: :yes)])
  screen = user.press("{escape}{down}{enter}{down}/a1{enter}{enter}x")
  expect screen.contains("Send the encounter of 2026-07-01 to review?")
}

test "a half-filled form survives a look at the turtles, and quitting asks first" {
  var user = with_two_turtles()
  expect user.press("g{go_to(:left_found)}z9{escape}q").contains("The form isn't saved")
    and not user.session.has_quit()
  expect user.press(escape).contains("[z9")
  _ = user.press("{ctrl_q}y")
  expect user.session.has_quit()
}

// Correcting an encounter

test "a correction isn't compared with itself, and the half-filled form comes back after it" {
  var user = with_two_turtles()
  screen = user.press("h{escape}{enter}c")
  expect screen.contains("Correcting an encounter") and screen.contains("[101.5")
  expect user.press("{retype(:shell, "102")}{save}").contains("Saved under Turtle 2.")
  expect user.sightings().size == 3 and user.sightings()[2] == seen(95, "B2 +D4/C3", 102.0, :yes)
  expect user.press("n").contains("(hawksbill)")
}

test "her history has the keys after a correction, unless the encounter has left it" {
  var user = with_two_turtles()
  expect user.press("{escape}{enter}{down}c{escape}x")
    .contains("Send the encounter of 2026-09-19 to review?")
  expect user.press("{escape}{escape}{down}").contains("Left:  A1")
  _ = user.press("{up}{enter}cl{save}rx")
  expect user.app.dialog is none and user.session.focused_name() == "turtles"
}

test "her history gets the keys after each correction, and doesn't take them back later" {
  var user = with_two_turtles()
  _ = user.press("{escape}{enter}c{escape}c{escape}")
  expect user.session.focused_name() == "history"

  _ = user.press(escape)
  user.app.set_latest_night(night(200))
  for keys in ["", up, down, up] {
    _ = user.press(keys)
    expect user.session.focused_name() == "turtles"
  }
}

test "a correction is questioned like any other sighting, and can be canceled" {
  var user = with_two_turtles()
  before = user.sightings()
  expect user.press("{escape}{enter}cl{save}").contains("Species changed")
  expect user.press("{escape}{escape}").contains("Tags, newest first")
  expect user.sightings() == before and user.app.draft.is_blank()
}

test "a turtle's only encounter can be corrected without losing her number" {
  var user = with_two_turtles()
  expect user.press("{escape}{down}{enter}ch").contains("Turtle 1, seen only this once.")
  expect user.press(save).contains("Saved under Turtle 1.")
}

test "a correction that can't be saved stays on the form" {
  var user = with_two_turtles()
  Fs.free_bytes = 0
  screen = user.press("{escape}{enter}c{retype(:shell, "102")}{save}")
  expect screen.contains("Not saved: ") and screen.contains("Correcting an encounter")
  Fs.free_bytes = 1 << 20
  expect user.press(save).contains("Tags, newest first")
  expect user.sightings().size == 3 and user.sightings()[2] == seen(95, "B2 +D4/C3", 102.0, :yes)
}

test "a correction to another turtle's tag is compared with her history" {
  var user = Driver.new([seen(0, "A1", species: :hawksbill), seen(95, "B2")])
  expect user.press("{escape}{enter}c{retype(:left_found, "a1")}{save}").contains("Species changed")
  expect user.statuses() == [:filed(turtle(1)), :filed(turtle(2))]
}

test "a correction that gives an encounter the tags of two turtles waits for review" {
  var user = Driver.new([seen(0, "+A1"), Sighting { ..seen(95, "/+B2"), scars: [:left] }])
  screen = user.press("{escape}{enter}c{retype(:left_found, "a1")}{save}")
  expect user.statuses() == [:filed(turtle(1)), :filed(turtle(2))]
  expect screen.contains("Her tags belong to different turtles.")
  expect screen.contains("A1: Turtle 1   B2: Turtle 2")

  expect user.press("sr").contains("Saved for review.")
  expect user.statuses() == [:filed(turtle(1)), :in_review]
  expect user.press("ray").contains("Filed under Turtle 1.")
}

test "a correction that says she arrived untagged doesn't leave her in the history unreviewed" {
  var user = Driver.new([seen(0, "+A1"), Sighting { ..seen(95, "A1"), scars: [:left] }])
  screen = user.press("{escape}{enter}c{retype(:left_found, "")}{retype(:left_new, "a1")}{save}")
  expect user.sightings()[1].readings == seen(95, "A1").readings
  expect screen.contains("A tag that's entered as new already belongs to a turtle.")

  expect user.press("sr").contains("Saved for review.")
  expect user.statuses() == [:filed(turtle(1)), :in_review]
}

test "a correction that puts a tag on her after it was found is questioned" {
  var user = Driver.new([seen(0, "+A1"), seen(12, "A1")])
  screen = user.press("{escape}{enter}{down}c{retype(:night, "2026-07-25")}{save}")
  expect screen.contains("Check before saving") and user.sightings()[0] == seen(0, "+A1")
  expect screen.contains("A1 was on her on 2026-07-13, but was put on later, on 2026-07-25.")
}

// Sending one to review

test "a double entry is sent to review, and discarded there" {
  var user = Driver.new([seen(90, "A1"), seen(90, "A1")])
  expect not user.press("{escape}{enter}x{escape}").contains("Review (1)")
  expect user.press("xy").contains("Review (1)")
  expect user.press("rx{escape}").contains("Review (1)")
  expect user.press("xy").contains("Nothing needs review.")
  expect user.statuses() == [:filed(turtle(1)), :discarded]
}

test "taking away the link in a chain of tags is pointed out" {
  var user = Driver.new([seen(60, "A1"), seen(72, "A1/+B2"), seen(84, "/B2")])
  screen = user.press("{escape}{enter}{down}xy")
  expect screen.contains("no tag now links 2026-09-23 to Turtle 1")
  expect screen.contains("No tag links 2026-09-23 to her first encounter.")
  expect not user.press("rayt").contains("No tag links")
}
