import io
import json
import system { FakeDisk }
import ./driver { Driver, dialog_in, dialog_lines }
import ./keys { down, end, enter, entry, escape, page_down, save }
import ./samples { seen, turtle }
import ./sighting { Side, Sighting }

with Fs, Disk, FileInfo, FileControl = FakeDisk.new()

fn with_a_tangle() -> Driver {
  Driver.new([
    seen(0, "A13/B40", 100.0, :yes),
    seen(3, "A18", 90.0, :yes),
    seen(20, "A18/B40 +C7", 100.0),
    seen(32, "/C7"),
  ])
}

// Two small shrinks, with a large one between them.
fn with_shrinks() -> Driver {
  Driver.new([seen(0, "A1", 100.0), seen(0, "B2", 110.0), seen(0, "C3", 105.0)], held: [
    seen(13, "B2", 105.0),
    seen(14, "C3", 99.9),
    seen(12, "A1", 96.0),
  ])
}

// Filing, merging, correcting and discarding

test "turtles are merged only after a yes, and then what waited on that can be filed" {
  var user = with_a_tangle()
  before = user.statuses()
  expect user.press("{escape}ra{enter}").contains("Merge Turtle 1 and Turtle 2?")
  _ = user.press("{escape}y")
  expect user.statuses() == before

  expect user.press("ay").contains("Merged into Turtle 1.")
  expect user.press("a").contains("File under Turtle 1?")
  expect user.press("y").contains("Nothing needs review.")
  expect user.statuses().all(status => status == :filed(turtle(1)))
}

test "the evidence follows the selection" {
  var user = with_a_tangle()
  expect user.press("{escape}r{down}a").contains("File as a new turtle?")
  expect user.press("y").contains("Filed under Turtle 3.")
  expect user.press("a").contains("Merge Turtle 1 and Turtle 2 and Turtle 3?")
}

test "a misread tag is corrected from review, with no merge" {
  var user = with_a_tangle()
  expect user.press("{escape}rc{save}").contains("1 A18 may be A13 of Turtle 1")
  expect user.press("1{save}").contains("Saved under Turtle 1.")
  expect user.press("a").contains("File under Turtle 1?") and user.app.register().merges.is_empty()
}

test "a correction is dropped if another copy has changed the file meanwhile" {
  var user = with_a_tangle()
  _ = user.press("{escape}rc{save}1")
  _ = Driver.new([seen(0, "Z9")])
  expect user.press(save).contains("changed elsewhere")
  expect user.sightings() == [seen(0, "Z9")] and user.app.correction is none
}

test "after a look at an encounter on the form, it's still the one that's discarded" {
  var user = with_a_tangle()
  _ = user.press("{escape}r{down}c{escape}")
  _ = user.press("xy")
  expect user.statuses()[2..] == [:in_review, :discarded]
}

// Questions about an encounter

test "a held sighting is questioned again before it's filed" {
  var user = Driver.new([seen(97, "A1", 104.0, :yes, :hawksbill)])
  screen = user.press(entry("a1", "96", "y") + "r{escape}ra")
  dialog = dialog_in(screen, "File under Turtle 1?")
  for question in ["Species changed", "Shell shrank", "Nests 3 days apart"] {
    expect dialog.contains(question)
  }
}

test "the reviewer is told when only a tag that was entered as new points to a turtle" {
  (tags, proposal) = each(("+A1", "File under Turtle 1?"), ("+A1/B2", "and Turtle 2?"))
  sighting = Sighting { ..seen(24, tags), scars: [:left, :right] }
  var user = Driver.new([seen(0, "+A1"), seen(12, "/+B2"), sighting])
  dialog = dialog_in(user.press("{escape}ra"), proposal)
  expect dialog.contains("? Only a tag entered as new points to Turtle 1.")
  expect not dialog.contains("points to Turtle 2")
}

test "the reviewer is told of a tag that was on her before it was put on" {
  var user = Driver.new([seen(0, "A1"), seen(12, "+A1")])
  dialog = dialog_in(user.press("{escape}ra"), "File under Turtle 1?")
  expect dialog.contains("A1 was on her on 2026-07-01, but was put on later, on 2026-07-13.")
}

test "the reviewer is told of one of two tags that's gone with no scar" {
  var user = Driver.new([seen(0, "+A1 +A2")])
  screen = user.press(entry("a1") + "r{escape}ra")
  dialog = dialog_in(screen, "File under Turtle 1?")
  expect dialog.contains("Her left flipper had A1 and A2 on 2026-07-01.")
}

test "the reviewer is told why an untagged row was held, and can file it as another turtle" {
  var register = samples.register_of([seen(0, "")])
  _ = register.import_row("north.csv", seen(0, ""), is_held: true)
  io.save("t.json", json.encode(register.to_saved()))
  var user = Driver.start()
  question = "? An identical untagged encounter was typed."
  expect user.press("{escape}r").contains(question)
  dialog = dialog_in(user.press("a"), "File as a new turtle?")
  expect dialog.contains(question) and user.press("y").contains("Filed under Turtle 2.")
}

// Questions before a merge

test "the reviewer sees both turtles, what speaks against a merge, and a likely misreading" {
  var user = with_a_tangle()
  screen = user.press("{escape}r")
  expect screen.contains("Review (2)")
  expect screen.contains("Turtle 2: green, 90.0 cm, seen 1 time, last on 2026-07-04")
  expect screen.contains("Shell shrank: 100.0 cm on 2026-07-01, 90.0 cm on 2026-07-04.")
  expect screen.contains("Nests 3 days apart") and screen.contains("A18 may be A13 of Turtle 1")
}

test "a merge of three is questioned about any two of them" {
  odd = each(0..3)
  known = List.filled_by(3, at => {
    seen(at * 20, "A{at + 1}", none, :no, if at == odd { :hawksbill } else { :green })
  })

  var user = Driver.new(known + [seen(60, "A1 A2/A3")])
  screen = user.press("{escape}ra")
  dialog = dialog_in(screen, "Merge Turtle 1 and Turtle 2 and Turtle 3?")
  expect dialog.lines().any(line => line.contains("Species changed") and not line.contains("08-30"))
}

test "when everything speaks against a merge, the dialog still shows each conflict" {
  var user = Driver.new([
    seen(0, "VA1113/VB1", 110.0, :yes, :leatherback),
    seen(0, "VA1118/VB2", 100.0, :yes, :loggerhead),
    seen(0, "VC3/VC4", 90.0, :yes, :hawksbill),
    seen(1, "VA1113 VA1118 VC3 VD5 VD6 VD7", 40.0, :yes, :olive_ridley),
  ])

  dialog = dialog_in(user.press("{escape}ra"), "and Turtle 3?")
  for question in ["Species changed", "Shell shrank", "Nests 0 days", "Nests 1 day", "go back"] {
    expect dialog.contains(question)
  }
}

test "a merge is questioned if a tag would be gone from one turtle's visit to the other's" {
  (day, scars, is_asked) =
    each<(Int, List<Side>, Bool)>((24, [], true), (24, [:left], false), (6, [], false))
  var user =
    Driver.new([seen(0, "+A1"), Sighting { ..seen(12, "/+B2"), scars }, seen(day, "A1/B2")])
  dialog = dialog_in(user.press("{escape}ra"), "and Turtle 2?")
  expect dialog.contains("had A1 on 2026-07-01, but fewer tags and no scar on") == is_asked
}

test "a merge is questioned if another tag would have taken the place of one that's gone" {
  (scars, is_asked) = each<(List<Side>, Bool)>(([], true), ([:left], false))
  var user = Driver.new([seen(0, "+A1"), Sighting { ..seen(12, "B2"), scars }, seen(24, "A1 B2")])
  dialog = dialog_in(user.press("{escape}ra"), "and Turtle 2?")
  expect dialog.contains("had A1 on 2026-07-01, but other tags and no scar on") == is_asked
}

test "a merge is questioned if its evidence has a tag on the other flipper" {
  var user = Driver.new([seen(0, "A1"), seen(12, "B2"), seen(24, "A1/B2")])
  dialog = dialog_in(user.press("{escape}ra"), "and Turtle 2?")
  expect dialog.contains("B2 changed flippers: left on 2026-07-13, right on 2026-07-25.")
}

test "a merge is questioned if a shell would leap from one turtle's visit to the other's" {
  (first, second) = (seen(0, "A1", 100.0), seen(12, "B2", 108.1))
  var user = Driver.new(each([first, second], [second, first]) + [seen(24, "A1 B2")])
  dialog = dialog_in(user.press("{escape}ra"), "and Turtle 2?")
  expect dialog.contains("Shell grew: 100.0 cm on 2026-07-01, 108.1 cm on 2026-07-13.")
}

// Small shrinks

test "small shrinks are listed whichever is selected, and filed as they are after a yes" {
  var user = with_shrinks()
  (sightings, statuses) = (user.sightings(), user.statuses())
  expect user.press("{escape}r" + down.repeat(each(0..3))).contains("s small shrinks")
  expect dialog_lines(user.press("s"), "File 2 encounters with a small shrink?").first_items(3)
    == ["2026-07-13 Turtle 1 96.0 cm", "2026-07-14 Turtle 2 105.0 cm", ""]

  // No other key answers it.
  expect not user.press("{enter}axc{escape}y").contains("with a small shrink?")
  expect user.statuses() == statuses

  expect user.press("sy").contains("Filed 2 encounters.")
  expect user.statuses() == statuses[..3] + [:filed(turtle(2)), :in_review, :filed(turtle(1))]
  expect user.sightings() == sightings and Driver.start().statuses() == user.statuses()
}

test "with no small shrink to list, s only says so" {
  var user = Driver.new([seen(0, "A1", 100.0)], each<List<Sighting>>([], [seen(12, "A1", 99.0)]))
  statuses = user.statuses()
  expect user.press("{escape}rs").contains("No small shrinks to file.") and user.app.dialog is none
  _ = user.press("y")
  expect user.statuses() == statuses
}

test "a long list of small shrinks scrolls, below its question and above its keys" {
  var user = Driver.new(
    List.filled_by(40, at => seen(0, "A{at + 1}", 100.0)),
    held: List.filled_by(40, at => seen(12, "A{at + 1}", 97.0)),
  )

  title = "File 40 encounters with a small shrink?"
  expect dialog_lines(user.press("{escape}rs"), title)[0].contains("Turtle 1 ")
  scrolled = user.press(each(end, page_down.repeat(4), down.repeat(40)))
  expect dialog_lines(scrolled, title).any(line => line.contains("Turtle 40 "))
  expect scrolled.contains("y file") and scrolled.contains("go back")
  expect user.press("y").contains("Nothing needs review.")
}

test "if the save fails, no small shrink is filed, and trying again files them all" {
  var user = with_shrinks()
  statuses = user.statuses()
  filed = statuses[..3] + [:filed(turtle(2)), :in_review, :filed(turtle(1))]
  Fs.failing_changes = [each(0..12)]
  screen = user.press("{escape}rsy")
  Fs.failing_changes = []
  if not screen.contains("Filed 2 encounters.") {
    expect screen.contains("Not saved: ") and user.statuses() == statuses
    expect [statuses, filed].has(Driver.start().statuses())
    expect user.press("sy").contains("Filed 2 encounters.")
  }

  expect Driver.start().statuses() == filed
}
