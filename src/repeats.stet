// Tells a row that the records already have from one that's new to them.
import ./register { Origin, Register }
import ./sighting { Values }

spec fn came_from(register: Register, index: Int, sheet: Str, values: Values) -> Bool {
  register.origins.get(index) is some(origin) and origin.sheet == sheet and origin.row == values
}

// A row of this sheet, with these values, repeats the encounter at that position.
spec fn is_repeat(register: Register, index: Int, sheet: Str, values: Values) -> Bool {
  if values.has_tags() {
    (register.encounters.get(index) is some(encounter) and encounter.sighting.values() == values)
      or (register.origins.get(index) is some(origin) and origin.row == values)
  } else {
    came_from(register, index, sheet, values)
  }
}

pub spec fn repeated(register: Register, sheet: Str, values: Values) -> Int {
  range_list(0, register.encounters.size).count(i => is_repeat(register, i, sheet, values))
}

// How many encounters were ever imported from such a row of this sheet.
pub spec fn imported(register: Register, sheet: Str, values: Values) -> Int {
  range_list(0, register.encounters.size).count(i => came_from(register, i, sheet, values))
}

pub proof fn one_more_imported(before: Register, after: Register, sheet: Str, values: Values) {
  spec size = before.encounters.size

  require after.encounters.size == size + 1
  require every i in 0..size { after.origins.get(i) == before.origins.get(i) }

  claim imported(after, sheet, values)
    == imported(before, sheet, values) + Int(came_from(after, size, sheet, values))

  count_same(
    range_list(0, size),
    i => came_from(after, i, sheet, values),
    i => came_from(before, i, sheet, values),
  )
}

// How many encounters a row of this sheet repeats, by the row's values. Identical untagged rows may
// be different turtles, so those only repeat what came from the same sheet.
pub fn counts(register: Register, sheet: Str) -> Map<Values, Int> {
  claim every values: Values {
    (result.get(values) else 0) == repeated(register, sheet, values)
  }

  var found = Map<Values, Int>()
  for index, encounter in register.encounters {
    invariant every values: Values {
      (found.get(values) else 0)
        == range_list(0, index).count(i => is_repeat(register, i, sheet, values))
    }

    origin = register.origins.get(index)
    if origin is some(from) and (from.row.has_tags() or from.sheet == sheet) {
      found.increment(from.row)
    }

    // One that's still as it was imported counts once.
    now = encounter.sighting.values()
    if now.has_tags() and origin?.row != now { found.increment(now) }
  }

  found
}

// The untagged encounters that a row of this sheet may be a second copy of, by their values. Each
// was typed, which is none, or came from the other sheet that's named.
pub type Lookalikes = Map<Values, Text?>

pub spec fn has_lookalike(register: Register, sheet: Str, values: Values) -> Bool {
  any index, encounter in register.encounters {
    encounter.status is not :discarded
      and encounter.sighting.readings.is_empty()
      and encounter.sighting.values() == values
      and not (register.origins.get(index) is some(origin) and origin.sheet == sheet)
  }
}

pub fn lookalikes(register: Register, sheet: Str) -> Lookalikes {
  claim every values: Values { result.has(values) == has_lookalike(register, sheet, values) }

  var found: Lookalikes = Map()
  for index, encounter in register.encounters {
    if encounter.status is :discarded or not encounter.sighting.readings.is_empty() { continue }
    source = register.origins.get(index)?.sheet
    if source != sheet { found[encounter.sighting.values()] = source }
  }

  found
}

// What to ask about a sighting that's identical to one of those.
pub fn question(others: Lookalikes, values: Values) -> Text? {
  source = try others.get(values)
  whence = if source is some(sheet) { "came from {sheet}" } else { "was typed" }
  "An identical untagged encounter {whence}. Is this a copy, or another turtle?"
}

// The same, about an encounter that was imported.
pub fn question_about(register: Register, index: Size) -> Text? {
  require index < register.encounters.size

  origin = try register.origins.get(index)
  question(lookalikes(register, origin.sheet), register.encounters[index].sighting.values())
}
