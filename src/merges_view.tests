import system { FakeDisk }
import ./driver { Driver, entry }
import ./samples { seen }

with Fs, Disk, FileInfo, FileControl = FakeDisk.new()

test "a merge is undone after a yes, and a later encounter waits for review" {
  var user = Driver.new([seen(0, "A1"), seen(1, "B2"), seen(20, "A1 B2")])
  before = user.statuses()
  expect user.press("\x1bmu").contains("No turtles have been merged.")
  expect user.press("rayn" + entry("b2")).contains("Saved under Turtle 1.")

  screen = user.press("\x1bmu\x1b")
  expect screen.contains("Turtle 2 into Turtle 1") and screen.contains("2026-07-21 A1 B2")
  expect not screen.contains("undone")
  expect user.press("uy").contains("2 encounters went back to review.")
  expect user.statuses() == before + [:in_review]
  expect not user.press("u").contains("Undo merge")
  expect user.press("r\x1b[Ba").contains("File under Turtle 2?")
}

test "it says which merge has to be undone first" {
  var user = Driver.new(["A1", "B2", "C3", "A1/B2", "B2/C3"].map(tags => seen(0, tags)))
  before = user.statuses()
  expect user.press("\x1brayaym\x1b[Bu").contains("Undo merge 2 first")
  _ = user.press("\x1b[Auy\x1b[Buy")
  expect user.statuses() == before
}

test "an encounter that was sent to review and filed again still goes back to her" {
  var user = Driver.new([seen(0, "+AA11"), seen(12, "+BB77"), seen(24, "AA11 BB77")])
  before = user.statuses()
  expect user.press("\x1brayt\r\x1b[Bxy").contains("2026-07-13 is now in review")

  // Going through the form, and holding it again there, changes nothing either.
  expect user.press(each("ray", "rc\x13ray")).contains("Filed under Turtle 1.")
  expect user.press("muy").contains("The histories are restored. 1 encounter went back to review.")
  expect user.statuses() == before
}
