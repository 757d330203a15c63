import ./assessment { assess }
import ./draft { Draft }
import ./review
import ./samples { register_of, seen, turtle }
import ./sighting { Sighting }

// The sightings are rows 2 and on. Returns the report's lines.
fn report_on(edit register: Register, sightings: [Sighting], name: Str = "a.csv") -> List<Text> {
  rows = List.filled_by(sightings.size, at => Row { number: at + 2, sighting: sightings[at] })
  import_rows(edit register, name, rows).lines()
}

fn summary(edit register: Register, sightings: [Sighting], name: Str = "a.csv") -> Text {
  report_on(edit register, sightings, name).last() else panic("a report has a last line")
}

test "rows are taken in order of night, and in the sheet's order within a night" {
  rows = [seen(12, "A1"), seen(0, "+Z9"), seen(0, "+A1")]
  var register = Register.new()
  expect report_on(edit register, rows) == ["filed 3, for review 0, repeats 0, new turtles 2"]
  expect register.encounters == register_of([rows[1], rows[2], rows[0]]).encounters
}

test "whatever the form would ask about is held as it was written, and the report says why" {
  (row, reason) = each(
    (seen(12, "A13/B2"), "Her tags belong to different turtles."),
    (seen(12, "+A13"), "A tag that's entered as new already belongs to a turtle."),
    (seen(12, "W7"), "Her tag is on an encounter that's in review."),
    (seen(12, "A18"), "A18 may be A13 of Turtle 1: the characters look alike."),
    (seen(12, "", 140.0), "Is 140.0 cm right? Nesting greens are 65 to 130 cm."),
    (seen(12, "A13 K55"), "K55 isn't in her history. Was it put on elsewhere, or misread?"),
  )

  var register = register_of([seen(0, "A13"), seen(0, "/B2")])
  register.hold(seen(0, "W7"))
  var expected = copy register
  expected.hold(row)
  expect report_on(edit register, [row])
    == ["row 2: {reason}", "filed 0, for review 1, repeats 0, new turtles 0"]
  expect register.encounters == expected.encounters and register.merges.is_empty()
}

test "held rows are reported in the sheet's order, each with all of its reasons" {
  var register = register_of([seen(0, "A1", 100.0)])
  lines = report_on(edit register, [seen(9, "A1", 90.0, species: :hawksbill), seen(0, "A1")])
  expect lines[0].starts_with("row 2: Species changed") and lines[0].contains(". Shell shrank")
  expect lines[1].starts_with("row 3: She's already entered")
  expect register.history(turtle(1)).size == 1
}

test "a tagged row repeats a typed encounter, even one in review or discarded" {
  var register = register_of([seen(0, "+A1 +A2")])
  match each(0..3) {
    0 => register.reopen(0, seen(0, "+A1 +A2"))
    1 => register.discard(0)
    else => {}
  }

  before = register.to_saved()
  expect summary(edit register, [seen(0, "+A2 +A1")])
    == "filed 0, for review 0, repeats 1, new turtles 0"
  expect register.to_saved() == before
}

test "a corrected encounter is repeated by its old row and by its new values, from any sheet" {
  var register = Register.new()
  _ = report_on(edit register, [seen(0, "A1")])
  _ = register.correct(0, seen(1, "B2"))
  expect summary(edit register, [seen(0, "A1"), seen(1, "B2")], each("a.csv", "b.csv"))
    == "filed 0, for review 0, repeats 2, new turtles 0"
}

test "identical rows add only as many as they exceed the encounters that they repeat" {
  row = seen(0, "A1")
  var register = Register.new()
  _ = report_on(edit register, [row])
  register.hold(row)
  expect report_on(edit register, [row, row, row]) == [
    "row 4: She's already entered for 2026-07-01. Did she come ashore twice?",
    "filed 0, for review 1, repeats 2, new turtles 0",
  ]
}

test "an untagged row repeats what its own sheet brought in, whatever became of that" {
  var register = Register.new()
  _ = report_on(edit register, [seen(0, "")])
  if each(false, true) { register.discard(0) } else { _ = register.correct(0, seen(1, "")) }
  expect summary(edit register, [seen(0, ""), seen(1, "")])
    == "filed 1, for review 0, repeats 1, new turtles 1"
  expect summary(edit register, [seen(0, "")], "b.csv")
    == "filed 1, for review 0, repeats 0, new turtles 1"
}

test "an untagged row is held if it's identical to one that was typed or is from another sheet" {
  (is_typed, whence) = each((true, "was typed"), (false, "came from b.csv"))
  var register = register_of(if is_typed { [seen(0, "")] } else { List<Sighting>() })
  if not is_typed { _ = report_on(edit register, [seen(0, "")], "b.csv") }
  if each(false, true) { register.reopen(0, seen(0, "")) }
  expect report_on(edit register, [seen(0, ""), seen(0, "", 100.0)]) == [
    "row 2: An identical untagged encounter {whence}. Is this a copy, or another turtle?",
    "filed 1, for review 1, repeats 0, new turtles 1",
  ]
}

test "an untagged row isn't held for an identical encounter that's discarded" {
  var register = register_of([seen(0, "")])
  register.discard(0)
  expect summary(edit register, [seen(0, "")]) == "filed 1, for review 0, repeats 0, new turtles 1"
}

// There are so few sightings that rows are often identical, or about the same turtle.
const drawn_tags = ["", "", "+A13", "A13", "A18", "A13 B2", "B2 A13", "B2"]

type TagChoice = Int where 0 <= it < 8
type Position = Int where 0 <= it < 12

data Drawn { is_later: Bool, tags: TagChoice }

fn Drawn.sighting(self) -> Sighting {
  seen(if @is_later { 12 } else { 0 }, drawn_tags[@tags])
}

type Step =
  // Adds the rows to one of two sheets, and imports all of it.
  | extend(is_north: Bool, [Drawn?; 4])
  | enter(Drawn)
  | correct(Position, Drawn)
  | discard(Position)
  | accept(Position)
  | undo

// README.md's rules for an import, done slowly. `sources` has the sheet and row of each imported
// encounter.
data Model { register: Register, sources: Map<Size, (Text, Sighting)> }

fn is_identical(a: Sighting, b: Sighting) -> Bool {
  Sighting { ..a, readings: b.readings } == b and Set.of(a.readings) == Set.of(b.readings)
}

fn Model.import_sheet(edit self, name: Str, rows: [Sighting]) -> Text {
  var filed = 0, held = 0, skipped = 0, new_turtles = 0, taken = List<Sighting>()
  for row in rows.sorted_by(each => each.night) {
    is_tagged = not row.readings.is_empty()
    var matches = 0, has_lookalike = false
    for index, encounter in @register.encounters {
      source = @sources.get(index)
      is_now = is_identical(encounter.sighting, row)
      was = source is some((_, original)) and is_identical(original, row)
      is_from_here = source is some((sheet, _)) and sheet == name
      if if is_tagged { is_now or was } else { was and is_from_here } { matches += 1 }
      if not is_tagged and is_now and encounter.status is not :discarded and not is_from_here {
        has_lookalike = true
      }
    }

    taken.push(row)
    if taken.count(each => is_identical(each, row)) <= matches {
      skipped += 1
      continue
    }

    @sources[@register.encounters.size] = (name, row)
    if has_lookalike or assess(@register, Draft.of(row), row.night).needs_confirming() {
      @register.hold(row)
      held += 1
    } else {
      if @register.owners(row.readings).is_empty() { new_turtles += 1 }
      _ = @register.record(row)
      filed += 1
    }
  }

  "filed {filed}, for review {held}, repeats {skipped}, new turtles {new_turtles}"
}

fn work_on_screen(edit register: Register, step: Step) {
  size = register.encounters.size
  match step {
    :enter(drawn) => _ = register.record(drawn.sighting())
    :correct(at, drawn) if size > 0 => _ = register.correct(at % size, drawn.sighting())
    :discard(at) if size > 0 => register.discard(at % size)
    :accept(at) => {
      waiting = review.queue(register)
      if waiting.is_empty() { return }
      index = waiting[at % waiting.size]
      is_merge = register.has_several_owners(register.encounters[index].sighting.readings)
      _ = if is_merge { register.merge(index) } else { register.accept(index) }
    }
    :undo => for merge in reverse 0..register.merges.size {
      if register.can_undo(merge) { return register.undo_merge(merge) }
    }
    else => {}
  }
}

test "imports agree with a plain model, whatever is done between them" (steps: List<Step>) {
  var register = register_of([seen(-12, "A13"), seen(-12, "B2")])
  var model = Model { register, sources: Map() }, sheets = Map<Text, List<Sighting>>()
  for step in steps.first_items(30) {
    :extend(is_north, added) = step else {
      work_on_screen(edit register, step)
      work_on_screen(edit model.register, step)
      continue
    }

    name = if is_north { "north.csv" } else { "south.csv" }
    edit rows = sheets.get_or_insert(name, [])
    rows.append(added.filter_map(drawn => drawn?.sighting()))
    expect summary(edit register, rows, name) == model.import_sheet(name, rows)
    expect register.encounters == model.register.encounters

    // However often it's imported, a sheet has brought in no more copies of a row than it has.
    brought_in = model.sources.values().filter(source => source.0 == name)
    for row in rows {
      expect brought_in.count(source => is_identical(source.1, row))
        <= rows.count(each => is_identical(each, row))
    }
  }
}
