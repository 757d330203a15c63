import system { FakeDisk }
import ./driver { Driver }
import ./keys { down, enter, entry, escape, retype, save }
import ./listing { Listing }
import ./records { Records }
import ./register { Register }
import ./samples { night, seen }
import ./sighting { Sighting }

with Fs, Disk, FileInfo, FileControl = FakeDisk.new()

// Single keys seldom get as far as a change, so most moves are several.
table Move    | keys: Str {
  escape      | escape
  enter       | enter
  tab         | "\t"
  down        | down
  form        | "{escape}n"
  history     | "{escape}t{enter}"
  search      | "{escape}t/1"
  review      | "{escape}r"
  merges      | "{escape}m"
  accept      | "ay"
  shrinks     | "s"
  file_all    | "sy"
  undo        | "uy"
  remove      | "xy"
  correct     | "c"
  retag       | "{retype(:left_found, "a13")}{save}"
  save        | save
  save_anyway | "{save}s"
  hold        | "{save}r"
  suggestion  | "{save}1"
}

type Step = press(Move) | enter_tag(Bool) | resize(u8, u8) | other_copy_saves

test "whatever is pressed, nothing crashes and the file has what the screen has" (
  steps: List<Step>,
) {
  set_time_limit(120s)
  tangle = ["A13", "A18", "B2", "A13/B2", "A18/B2"].map(tags => seen(0, tags))
  var user = Driver.new(tangle + [seen(0, "C7", 100.0)], held: [seen(12, "C7", 97.0)])
  var is_stale = false
  for step in steps.first_items(30) {
    match step {
      :press(move) => _ = user.press(move.keys)
      :enter_tag(is_known) => _ = user.press(entry(if is_known { "a18" } else { "a81" }, "99", "y"))
      :resize(columns, rows) => user.session.resize((columns % 100, rows % 30))
      :other_copy_saves => {
        _ = Driver.new([seen(0, "Z9")])
        is_stale = true
      }
    }

    is_current = Records.open("t.json").register.to_saved() == user.app.register().to_saved()
    expect is_current or is_stale
    if is_current { is_stale = false }
  }
}

// Names the turtle, the encounter or the merge in each row of the open screen, and in the one
// that's selected.
fn rows(user: Driver) -> (List<Int>, Int?) {
  place = user.app.place
  match place.screen {
    :form => ([], none)
    :turtles => named(place.turtles, profile => Int(profile.turtle))
    :review => named(place.queue, index => Int(index))
    :merges => named(place.merges, position => Int(position))
  }
}

fn named<T: Owned>(listing: Listing<T>, name: fn(T) -> Int) -> (List<Int>, Int?) {
  names = listing.items.map(name)
  (names, names.get(listing.row))
}

test "whatever reorders a list, the selection stays with what was selected" {
  turtles = [seen(0, "A1"), seen(99, "A1"), seen(10, "B2"), seen(90, "B2"), seen(70, "C3")]
  others = ["D4", "E5", "F6", "G7", "H8", "D4/E5", "F6/G7", "G7/H8", "A1/B2", "B2/C3", "A1/C3"]
  var user = Driver.new(turtles + others.map(tags => seen(-900, tags)))
  _ = user.press("{escape}rayay")
  (screen, keys) = each(
    ("t", "{enter}c{escape}"),
    ("t", "{enter}c{retype(:night, "2025-01-01")}{save}"),
    ("t", "{enter}xy"),
    ("r", "c{escape}"),
    ("r", "c{save}r"),
    ("r", "xy"),
    ("m", "uy"),
  )

  _ = user.press(screen + down.repeat(each(0..3)))
  chosen = rows(user).1 else panic("one is selected")
  other_copy_merges = each(false, true)
  if other_copy_merges {
    var records = Records.open("t.json")
    _ = records.change((edit register) => register.merge(12))
  }

  _ = user.press(keys)
  expect user.app.place.screen.key == Char(screen[0])
  (listed, selected) = rows(user)
  expect selected == chosen or (selected is not none and not listed.has(chosen))
}

type Day = Int where 0 <= it < 100
type Position = Int where 0 <= it < 6

// What may happen while an encounter is selected. Another copy does the first four.
type Change =
  | added(Day, is_hers: Bool)
  | redated(Position, Day)
  | reopened(Position)
  | merged
  | corrected(Day)
  | canceled
  | new_night(Day)

fn change_elsewhere(edit register: Register, change: Change) {
  match change {
    :added(day, is_hers) => {
      _ = register.record(seen(day, if is_hers { "B2" } else { "A1" }))
      register.hold(seen(day, "Z9"))
    }
    :redated(at, day) => {
      sighting = Sighting { ..register.encounters[at].sighting, night: night(day) }
      _ = register.correct(at, sighting)
    }
    :reopened(at) => register.reopen(at, register.encounters[at].sighting)
    else => {
      register.hold(seen(0, "A1/B2"))
      readings = register.encounters[register.encounters.size - 1].sighting.readings
      if register.has_several_owners(readings) { _ = register.merge(register.encounters.size - 1) }
    }
  }
}

// Presses x, as a user would to see what's selected, and goes back.
fn asked_about(edit user: Driver) -> Size? {
  _ = user.press("x")
  index: Size = match try user.app.dialog {
    :confirm_reopen(index) => index
    else => try user.app.review?.index
  }

  _ = user.press(escape)
  index
}

test "whatever changes, the same keys act on the same encounter while it's listed" (
  is_in_review: Bool,
  row: Position,
  changes: [Change; 3],
) {
  set_time_limit(120s)
  hers = [seen(20, "B2"), seen(50, "B2"), seen(80, "B2")]
  others = [seen(10, "A1"), seen(60, "A1"), seen(5, "C3")]
  var user = Driver.new(others[..] + hers, held: [seen(30, "Z9"), seen(40, "Z9")])
  _ = user.press(
    (if is_in_review { "{escape}r" } else { "{escape}{enter}" }) + down.repeat(row % 3)
  )
  chosen = asked_about(edit user) else panic("one is selected")
  for change in changes {
    match change {
      :corrected(day) => {
        _ = user.press("c{retype(:night, "{night(day)}")}{save}")
        if user.app.dialog is not none {
          _ = user.press(if is_in_review { "r" } else { "s" })
        }
      }
      :canceled => _ = user.press("c{escape}")
      :new_night(day) => user.app.set_latest_night(night(100 + day))
      else => {
        var records = Records.open("t.json")
        records.change((edit register) => change_elsewhere(edit register, change))
        is_changed = records.register.to_saved() != user.app.register().to_saved()
        if is_changed { expect user.press("xy").contains("changed elsewhere") }
      }
    }

    if user.app.register().is_in_review(chosen) != is_in_review { return }
    expect asked_about(edit user) == chosen
  }
}
