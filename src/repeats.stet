// Tells a row that the records already have from one that's new to them.
import ./register { Register }
import ./sighting { Values }

// How many encounters a row of this sheet repeats, by the row's values. Identical untagged rows may
// be different turtles, so those only repeat what came from the same sheet.
pub fn counts(register: Register, sheet: Str) -> Map<Values, Int> {
  var repeated = Map<Values, Int>()
  for index, encounter in register.encounters {
    origin = register.origins.get(index)
    if origin is some(imported) and (imported.row.has_tags() or imported.sheet == sheet) {
      repeated.increment(imported.row)
    }

    // One that's still as it was imported counts once.
    now = encounter.sighting.values()
    if now.has_tags() and origin?.row != now { repeated.increment(now) }
  }

  repeated
}
