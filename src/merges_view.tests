import io
import system { FakeDisk }
import ./driver { Driver, dialog_lines }
import ./keys { down, enter, entry, entry_of, escape, retype, save, up }
import ./records { Records }
import ./register { Status }
import ./samples { merged_in_version_1, seen, turtle }
import ./sighting { Sighting }

with Fs, Disk, FileInfo, FileControl = FakeDisk.new()

// What an undo gives back

test "a merge is undone after a yes, and a later encounter waits for review" {
  var user = Driver.new([seen(0, "A1"), seen(1, "B2"), seen(20, "A1 B2")])
  before = user.statuses()
  expect user.press("{escape}mu").contains("No turtles have been merged.")
  expect user.press("rayn" + entry("b2") + "s").contains("Saved under Turtle 1.")

  screen = user.press("{escape}mu{escape}")
  expect screen.contains("Turtle 2 into Turtle 1") and screen.contains("2026-07-21 A1 B2")
  expect not screen.contains("undone")
  expect user.press("uy").contains("2 encounters went back to review.")
  expect user.statuses() == before + [:in_review]
  expect not user.press("u").contains("Undo merge")
  expect user.press("r{down}a").contains("File under Turtle 2?")
}

test "an encounter that was sent to review and filed again still goes back to her" {
  var user = Driver.new([seen(0, "+AA11"), seen(12, "+BB77"), seen(24, "AA11 BB77")])
  before = user.statuses()
  expect user.press("{escape}rayt{enter}{down}xy").contains("2026-07-13 is now in review")

  // Going through the form, and holding it again there, changes nothing either.
  expect user.press(each("ray", "rc{save}ray")).contains("Filed under Turtle 1.")
  expect user.press("muy").contains("The histories are restored. 1 encounter went back to review.")
  expect user.statuses() == before
}

test "an undo reverses a correction that was made to fit the merge, after a restart" {
  hawksbill = seen(12, "/+BB2", none, :yes, :hawksbill)
  var user = Driver.new([seen(0, "+AA1", none, :yes), hawksbill, seen(24, "AA1/BB2", none, :yes)])
  before = user.sightings()
  expect user.press("{escape}rayt{enter}{down}cg{save}s").contains("Saved under Turtle 1.")
  expect user.sightings()[1].species == :green

  user = Driver.start()
  screen = user.press("{escape}mu")
  expect screen.contains("1 encounter will change back.")
  expect screen.contains("2026-07-13 of Turtle 2: species from green back to hawksbill.")
  expect user.press("y").contains("The histories are restored.")
  expect user.sightings() == before
  expect user.statuses() == [:filed(turtle(1)), :filed(turtle(2)), :in_review]
}

test "an undo gives back an encounter that was left in review, or discarded as a duplicate" {
  var user = Driver.new([seen(0, "+AA1"), seen(0, "/+BB2"), seen(24, "AA1/BB2")])
  (keys, status, change) = each(
    ("xy", Status.in_review, "comes back from review"),
    ("xyrxy", :discarded, "was discarded, and comes back"),
  )

  _ = user.press("{escape}rayt{enter}{down}{keys}")
  expect user.statuses()[1] == status

  expect user.press("mu").contains("2026-07-01 of Turtle 2: {change}.")
  screen = user.press("y")
  expect user.statuses() == [:filed(turtle(1)), :filed(turtle(2)), :in_review]
  expect screen.contains("The histories are restored. 1 encounter went back to review.")
}

// What it says first

test "an undo lists each value that changes back, and no encounter that only changes turtle" {
  original = Sighting { ..seen(12, "+B2/C3", 101.5, :yes, :olive_ridley), scars: [:left] }
  var user = Driver.new([seen(0, "A1"), original, seen(24, "A1 B2")])
  expect not user.press("{escape}raymu").contains("change back")

  var records = Records.open("t.json")
  _ = records.change((edit register) => register.correct(1, seen(13, "A1")))
  user = Driver.start()
  screen = user.press("{escape}mu")
  expect screen.contains("1 encounter will change back.")
  expect dialog_lines(screen, "Undo merge 1?")
    .join(" ")
    .contains(
      [
        "2026-07-13 of Turtle 2: night from 2026-07-14 back to 2026-07-13",
        "species from green back to olive ridley",
        "left from A1 back to scar +B2",
        "right from none back to C3",
        "shell from none back to 101.5 cm",
        "nested from no back to yes.",
      ].join("; ")
    )
}

test "all of a long list can be read before the undo, and the dialog still fits" {
  visits = List.filled_by(30, day => seen(day, "A1"))
  var user = Driver.new(visits + [seen(42, "B2"), seen(54, "A1 B2")])
  _ = user.press("{escape}ray")
  is_exact = each(true, false)
  io.save("t.json", io.read_text("t.json").replace(`"is_exact":true`, "\"is_exact\":{is_exact}"))
  user = Driver.start()
  for index in 0..30 { user.app.send_to_review(index) }

  var screen = user.press("{escape}mu")
  expect screen.contains(if is_exact { "30 encounters will change" } else { "30 encounters won't" })
  for visit in visits {
    expect screen.contains("{visit.night}") and screen.contains("escape go back")
    screen = user.press(down)
  }

  expect user.press("y").contains("went back to review.")
}

// When it's refused

test "an undo is refused until a merge that builds on it is undone, and names that one" {
  var user = Driver.new(["A1", "B2", "C3", "A1/B2", "B2/C3"].map(tags => seen(0, tags)))
  before = user.statuses()
  expect user.press("{escape}rayaym{down}u").contains("Undo merge 2 first")
  _ = user.press("{up}uy{down}uy")
  expect user.statuses() == before
}

test "an undo is refused while one of the encounters is another turtle's" {
  var user = Driver.new([seen(0, "A1"), seen(12, "B2"), seen(24, "A1 B2"), seen(-2000, "C3")])
  before = user.statuses()
  (keys, ending) = each(("", "."), (retype(:night, "2026-07-14"), ", dated 2026-07-14."))
  expect user.press("{escape}rayt{enter}{down}c{keys}{retype(:left_found, "c3")}{save}")
    .contains("Saved under Turtle 3.")
  _ = user.press("mu")
  expect user.app.notice?.text
    == "Can't undo merge 1: the encounter of 2026-07-13 is now Turtle 3's{ending}"
  expect user.app.dialog is none

  expect user.press("t/c3{enter}{enter}xymuy").contains("The histories are restored.")
  expect user.statuses() == before
}

test "an undo is refused while one of the old tags is another turtle's" {
  var user = Driver.new([seen(0, "+AA1"), seen(12, "/+BB2 +BB3"), seen(24, "AA1/BB2")])
  expect user.press("{escape}rayt{enter}{down}c{retype(:right_new, "bb2")}{save}rray")
    .contains("Filed under Turtle 1.")
  expect user.press("n" + entry_of(seen(31, "+BB3"))).contains("Saved under Turtle 3.")

  file = io.read_text("t.json")
  expect user.press("{escape}mu").contains("Can't undo merge 1: BB3 is now Turtle 3's.")
  _ = user.press("y")
  expect io.read_text("t.json") == file

  expect user.press("t/bb3{enter}{enter}c{retype(:left_new, "cc7")}{save}")
    .contains("Saved under Turtle 4.")
  expect user.press("mu").contains("2026-07-13 of Turtle 2: right from +BB2 back to +BB2 +BB3.")
  expect user.press("y").contains("The histories are restored.")
  expect user.app.register().history(turtle(2)) == [seen(12, "/+BB2 +BB3")]
  expect user.app.register().history(turtle(4)) == [seen(31, "+CC7")]
}

test "an undo takes no tag that another copy gave out while its question was open" {
  var user = Driver.new([seen(0, "A1"), seen(12, "B2 B3"), seen(24, "A1 B2")])
  expect user.press("{escape}rayt{enter}{down}c{retype(:left_found, "b2")}{save}rraymu")
    .contains("Undo merge 1?")

  var other = Driver.start()
  expect other.press(entry("b3")).contains("Saved under Turtle 3.")
  file = io.read_text("t.json")
  expect user.press("y").contains("changed elsewhere")
  expect user.press("u").contains("B3 is now Turtle 3's.") and io.read_text("t.json") == file
}

test "an undo that can't be saved isn't said to be done" {
  var user = Driver.new([seen(0, "A1"), seen(12, "B2"), seen(24, "A1 B2")])
  _ = user.press("{escape}ray")
  Fs.free_bytes = 0
  screen = user.press("muy")
  expect screen.contains("Not saved: ") and not screen.contains("restored")
  expect user.statuses().all(status => status == :filed(turtle(1)))
}

// A merge from the file's first version

test "the undo of an earlier version's merge says what it leaves out, before and after" {
  io.save("t.json", merged_in_version_1)
  var user = Driver.start()
  _ = user.press(entry_of(seen(-2000, "C3")))
  (keys, reason, status) = each(
    ("xy", "is in review, and stays there", Status.in_review),
    ("xyrxy", "was discarded", :discarded),
    ("cg{retype(:left_new, "d4")}{save}s", "was given other tags, and goes to review", :in_review),
    ("cg{retype(:left_found, "c3")}{save}", "stays under Turtle 3", :filed(turtle(3))),
  )

  _ = user.press("{escape}t{enter}{down}{keys}")
  expect user.press("mu").contains("The encounter of 2026-07-13 {reason}.")
  screen = user.press("y")
  expect screen.contains("the histories lack 1 encounter.") and not screen.contains("restored")
  expect user.statuses() == [:filed(turtle(1)), status, :in_review, :filed(turtle(3))]
}

test "the undo of an earlier version's merge lists an encounter that the version discarded" {
  discarded = `"discarded","before_merge":[]`
  io.save("t.json", merged_in_version_1.replace(`{"filed":1},"before_merge":[[0,2]]`, discarded))
  var user = Driver.start()
  expect user.press("{escape}mu").contains("The encounter of 2026-07-13 was discarded.")
}

test "the undo of an earlier version's merge keeps a correction, and doesn't say restored" {
  io.save("t.json", merged_in_version_1)
  var user = Driver.start()
  expect user.press("{escape}t{enter}{down}cg{save}")
    .contains("Her left flipper had A1 on 2026-07-01.")
  expect user.press("s").contains("Saved under Turtle 1.")

  user = Driver.start()
  expect user.press("{escape}mu").contains("any correction made since is kept.")
  screen = user.press("y")
  expect screen.contains("Undone, with any corrections kept.") and not screen.contains("restored")
  expect user.statuses() == [:filed(turtle(1)), :filed(turtle(2)), :in_review]
  expect user.app.register().history(turtle(2)) == [seen(12, "B2", species: :green)]
}

test "the undo of an earlier version's merge gives back what a later undo has brought back" {
  io.save("t.json", merged_in_version_1)
  var user = Driver.start()
  _ = user.press(entry_of(seen(36, "C3")) + entry_of(seen(48, "A1 C3")) + "r{escape}ray")
  user.app.discard(1)
  expect user.press("muy").contains("The histories are restored.")
  _ = user.press("{down}uy")
  expect user.app.register().history(turtle(2)) == [seen(12, "B2", species: :hawksbill)]
}
