// Tells a row that the records already have from one that's new to them.
import ./register { Register }
import ./sighting { Values }

// How many encounters a row of this sheet repeats, by the row's values. Identical untagged rows may
// be different turtles, so those only repeat what came from the same sheet.
pub fn counts(register: Register, sheet: Str) -> Map<Values, Int> {
  var repeated = Map<Values, Int>()
  for index, encounter in register.encounters {
    origin = register.origins.get(index)
    if origin is some(imported) and (imported.row.has_tags() or imported.sheet == sheet) {
      repeated.increment(imported.row)
    }

    // One that's still as it was imported counts once.
    now = encounter.sighting.values()
    if now.has_tags() and origin?.row != now { repeated.increment(now) }
  }

  repeated
}

// The untagged encounters that a row of this sheet may be a second copy of, by their values. Each
// was typed, which is none, or came from the other sheet that's named.
pub type Lookalikes = Map<Values, Text?>

pub fn lookalikes(register: Register, sheet: Str) -> Lookalikes {
  var found: Lookalikes = Map()
  for index, encounter in register.encounters {
    if encounter.status is :discarded or not encounter.sighting.readings.is_empty() { continue }
    source = register.origins.get(index)?.sheet
    if source != sheet { found[encounter.sighting.values()] = source }
  }

  found
}

// What to ask about a sighting that's identical to one of those.
pub fn question(others: Lookalikes, values: Values) -> Text? {
  source = try others.get(values)
  whence = if source is some(sheet) { "came from {sheet}" } else { "was typed" }
  "An identical untagged encounter {whence}. Is this a copy, or another turtle?"
}

// The same, about an encounter that was imported.
pub fn question_about(register: Register, index: Size) -> Text? {
  require index < register.encounters.size

  origin = try register.origins.get(index)
  question(lookalikes(register, origin.sheet), register.encounters[index].sighting.values())
}
