import system { FakeDisk }
import ./driver { Driver, entry }
import ./samples { seen }

with Fs, Disk, FileInfo, FileControl = FakeDisk.new()

fn with_two_turtles() -> Driver {
  Driver.new([seen(0, "A1"), seen(80, "+B2/+C3", 101.0), seen(95, "B2 +D4/C3", 101.5, :yes)])
}

test "the turtle who's due is at the top, with her history" {
  var user = with_two_turtles()
  screen = user.press("\x1b")
  expect ui.highlighted_text(user.frame()).contains("2026-10-13 to 2026-10-20")
  expect screen.contains("Left:  B2 → D4") and screen.contains("B2 +D4")
  expect user.press("\x1b[B").contains("Left:  A1")
}

test "a search narrows the list, and its letters aren't commands" {
  var user = with_two_turtles()
  expect not user.press("\x1b/a1").contains("B2")
  expect not user.press("qn").contains("A1") and not user.session.has_quit()
  expect user.press("\x7f\x7f\r").contains("Left:  A1")
  expect user.press("n").contains("New encounter")
}

test "a saved encounter is in her history" {
  var user = with_two_turtles()
  expect user.press("\x1bn" + entry("a1", "99") + "\x1b").contains("99.0 cm")
}

test "a half-filled form survives a look at the turtles, and quitting asks first" {
  var user = with_two_turtles()
  expect user.press("g\rz9\x1bq").contains("The form isn't saved") and not user.session.has_quit()
  expect user.press("\x1b").contains("[z9")
  _ = user.press("\x11y")
  expect user.session.has_quit()
}
