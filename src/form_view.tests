import system { FakeDisk }
import ./column { Column }
import ./driver { Driver, dialog_in }
import ./keys {
  down, enter, entry, entry_of, escape, go_to, left_arrow, retype, right_arrow, save, up,
}
import ./register
import ./samples { night, seen, turtle }
import ./sighting { Sighting }

with Fs, Disk, FileInfo, FileControl = FakeDisk.new()

// Typing and saving

test "Enter goes through the form, and the night is kept for the next turtle" {
  var user = Driver.new()
  _ = user.press("g{go_to(:left_found)}va1{go_to(:right_new, from: :left_found)}vb2")
  _ = user.press("{go_to(:right_scar, from: :right_new)} {go_to(:shell, from: :right_scar)}104.5")
  screen = user.press("{go_to(:nested, from: :shell)}y")
  expect screen.contains("(green)") and screen.contains("(yes)")
  expect user.press("{enter}{enter}")
    .contains("Saved under Turtle 1. Next expected: 2026-10-18 to 2026-10-25.")
  expect user.sightings() == [Sighting { ..seen(100, "VA1/+VB2", 104.5, :yes), scars: [:right] }]
  expect user.app.draft == Draft { night: "2026-10-09" }
  expect user.session.focused_name() == "species"
}

test "the arrows move between fields, and choose an option" {
  var user = Driver.new()
  expect user.press("{right_arrow}{right_arrow}").contains("(leatherback)")
  expect user.press("{left_arrow}{left_arrow}").contains("(loggerhead)")
  _ = user.press("{down}{up}{up}")
  expect user.session.focused_name() == "night"
}

test "saving goes to the first mistake, and keeps what was typed" {
  var user = Driver.new()
  expect user.press("g{retype(:left_found, "va1")}{retype(:right_found, "va1")}{save}")
    .contains("VA1 is entered twice.")
  expect user.session.focused_name() == "right found" and user.sightings().is_empty()
  expect not user.press("2").contains("twice")
  expect user.app.draft.right.found == "va12"
}

test "two tags with only a space between them are refused, in each tag field" {
  var user = Driver.new([seen(0, "+VA1003 +VA1004")])
  typed = each("VA1003 VA1004", "VA 1003 VA 1004", "1003 1004")
  (field, control) = each(
    (Column.left_found, "left found"),
    (:left_new, "left new"),
    (:right_found, "right found"),
    (:right_new, "right new"),
  )

  screen = user.press("g{retype(field, typed)}{go_to(:nested)}n{save}")
  expect user.sightings().size == 1 and user.session.focused_name() == control
  expect screen.contains("Put a comma between two tags, or leave the space out.")
}

test "a space that isn't between digits makes no difference to a tag" {
  var user = Driver.new([seen(0, "+VA1003 +VA1004")])
  expect user.press(entry("va 10-03, VA 1004 ")).contains("Saved under Turtle 1.")
}

test "a full disk keeps the form, so that it can be saved later" {
  var user = Driver.new()
  Fs.free_bytes = 0
  expect user.press(entry("a1")).contains("Not saved: ")
  expect user.sightings().is_empty()
  Fs.free_bytes = 1 << 20
  expect user.press(save).contains("Saved under Turtle 1.")
}

test "a form that's left open says that its night is no longer the latest" {
  var user = Driver.new()
  expect not user.press("").contains(" back")
  user.app.set_latest_night(night(102))
  screen = user.press("")
  expect screen.contains("2026-10-09") and screen.contains("2 nights back")
}

// Who she is

test "she's recognized as her tag is typed" {
  var user = Driver.new([seen(0, "+A1"), seen(12, "A1/+B12"), seen(0, "C3")])
  expect user.press("g{go_to(:left_found)}").contains("With no tag found, she'll be a new turtle.")
  expect user.press("b1").contains("No record has her tags")
  expect user.press("2").contains("Turtle 1, seen 2 times, last on 2026-07-13.")
  screen = user.press(",c3")
  expect screen.contains("This needs review.") and screen.contains("B12: Turtle 1   C3: Turtle 2")
}

test "two untagged turtles who look alike are two turtles" {
  var user = Driver.new()
  expect user.press(entry("", "101", "y")).contains("Saved under Turtle 1.")
  expect user.press(entry("", "101", "y")).contains("Saved under Turtle 2.")
}

test "tags of two turtles can only be saved for review" {
  var user = Driver.new([seen(0, "A1"), seen(0, "B2")])
  expect user.press(entry("a1,b2") + "s").contains("Check before saving")
  expect user.press("r").contains("Saved for review.")
  expect user.statuses() == [:filed(turtle(1)), :filed(turtle(2)), :in_review]
}

test "a tag that's in review, or that's put on twice, can only be saved for review" {
  var user = Driver.new([seen(0, "A1"), seen(0, "B2"), seen(12, "A1 B2/+C3")])
  (keys, reason) = each(
    (entry("c3"), "Her tag is on an encounter that's in review."),
    (entry_of(seen(100, "+A1")), "A tag that's entered as new already belongs to a turtle."),
  )

  expect user.press(keys + "s").contains(reason) and user.sightings().size == 3
  expect user.press("r").contains("Saved for review.") and user.statuses().last() == :in_review
}

// Questions

test "a questioned sighting isn't saved until the patroller answers" {
  var user = Driver.new([seen(97, "A1", 104.0, :yes)])
  screen = user.press(entry("a1", "96", "y") + "{enter}{enter}{save}")
  expect screen.contains("Check before saving") and user.sightings().size == 1
  expect screen.contains("Shell shrank") and screen.contains("Nests 3 days apart")
  expect not user.press(escape).contains("Check before saving") and user.app.draft.shell == "96"

  (key, status) = each(("s", register.Status.filed(turtle(1))), ("r", :in_review))
  _ = user.press("{save}{key}")
  expect user.statuses() == [:filed(turtle(1)), status] and user.app.draft.is_blank()
  expect user.session.focused_name() == "species"
}

test "a tag that's on her before it was put on is questioned, whichever is entered first" {
  (first, second, code) = each(
    (seen(12, "+VA1003"), seen(0, "VA1003"), "VA1003"),
    (
      seen(0, "VA1003/VA2004"),
      Sighting { ..seen(12, "VA1003/+VA2004"), scars: [:right] },
      "VA2004",
    ),
  )

  var user = Driver.new([first])
  screen = user.press(entry_of(second))
  expect screen.contains("Check before saving") and user.sightings() == [first]
  expect screen.contains("{code} was on her on 2026-07-01, but was put on later, on 2026-07-13.")
  expect user.press("s").contains("Saved under Turtle 1.") and user.sightings() == [first, second]
}

test "one of two tags that's gone is questioned, unless it left a scar" {
  var user = Driver.new([seen(0, "+VA1003 +VA1004")])
  screen = user.press(entry_of(seen(12, "VA1003")))
  expect screen.contains("Check before saving") and user.sightings().size == 1
  expect screen.contains("Her left flipper had VA1003 and VA1004 on 2026-07-01.")

  user = Driver.new([seen(0, "+VA1003 +VA1004")])
  scarred = Sighting { ..seen(12, "VA1003"), scars: [:left] }
  expect user.press(entry_of(scarred)).contains("Saved under Turtle 1.")
}

test "two tags that changed places are questioned, on a new encounter or a corrected one" {
  is_correction = each(false, true)
  var user = Driver.new([seen(0, "A1/B2"), seen(12, "A1/B2")][..if is_correction { 2 } else { 1 }])
  before = user.sightings()
  correction = "{escape}{enter}c{retype(:left_found, "b2")}{retype(:right_found, "a1")}{save}"
  screen = user.press(if is_correction { correction } else { entry_of(seen(12, "B2/A1")) })
  dialog = dialog_in(screen, "Check before saving")
  expect dialog.contains("A1 changed flippers: left on 2026-07-01, right on 2026-07-13.")
  expect dialog.contains("B2 changed flippers: right on 2026-07-01, left on 2026-07-13.")
  expect user.sightings() == before and user.press("s").contains("Saved under Turtle 1.")
}

test "a shell that leaps is questioned, and a likely length is offered" {
  var user = Driver.new([seen(0, "+A1", 102.0)])
  screen = user.press(entry_of(seen(12, "A1", 120.0)))
  expect screen.contains("Shell grew: 102.0 cm on 2026-07-01, 120.0 cm on 2026-07-13.")
  expect user.press("1{save}").contains("Saved under Turtle 1.")
  expect user.sightings().last() == seen(12, "A1", 102.0)
}

// Suggestions

test "a likely misreading is offered before a new turtle is made" {
  var user = Driver.new([seen(0, "VA1003")])
  expect user.press(entry("va1008")).contains("1 VA1008 may be VA1003 of Turtle 1")
  expect user.press("1").contains("Turtle 1, seen 1 time") and user.sightings().size == 1
  expect user.press(save).contains("Saved under Turtle 1.")
  expect user.sightings().last() == seen(100, "VA1003")
}

test "a suggestion can be turned down" {
  var user = Driver.new([seen(0, "VA1003")])
  expect user.press(entry("va1008") + "s").contains("Saved under Turtle 2.")
}

test "a new tag, a second tag and a length are each suggested from her history" {
  measured = [seen(-1096, "VA1003", 100.0, :yes), seen(0, "VA1003", 108.0, :yes)]
  (earlier, typed, suggestion) = each<(List<Sighting>, Sighting, Str)>(
    (
      [seen(0, "+VA1003", none, :yes)],
      seen(12, "VA1008", none, :yes),
      "VA1008 may be VA1003 of Turtle 1: the characters look alike.",
    ),
    (
      [seen(0, "VA1003/VA2004", none, :yes)],
      seen(12, "VA1003/VA2040", none, :yes),
      "VA2040 may be VA2004 of Turtle 1: two characters swapped.",
    ),
    (
      measured,
      seen(12, "VA1003", 103.4, :yes),
      "103.4 cm may be 108.4 cm, which fits her history.",
    ),
  )

  var user = Driver.new(earlier)
  expect user.press(entry_of(typed)).contains("1 {suggestion}") and user.sightings() == earlier
}

test "taking a suggested tag doesn't answer the question about a small shrink" {
  var user = Driver.new([seen(0, "+VA1003", 100.0, :yes)])
  expect user.press(entry_of(seen(12, "VA1OO3", 97.9, :yes)))
    .contains("1 VA1OO3 may be VA1003 of Turtle 1")

  screen = user.press("1{save}")
  expect screen.contains("Check before saving") and user.sightings().size == 1
  expect screen.contains("Shell shrank: 100.0 cm on 2026-07-01, 97.9 cm on 2026-07-13.")
  expect user.press("s").contains("Saved under Turtle 1.")
}
