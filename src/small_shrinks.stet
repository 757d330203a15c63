// Finds the encounters in review whose only question is a shell that shrank a little.
import ./misreadings
import ./questions { questions, shrinks_by_over }
import ./register { Filings, Owners, Register, TurtleId, promise_tags }
import ./review
import ./sighting { Centimeters, Sighting }

const largest_shrink: Centimeters = 5.0

// They're in order of night. Review only compares an encounter with those that are filed, so each
// is asked about again here, as if those before it were.
pub fn find(register: Register) -> Filings {
  var found: Filings = Map(), promised: Owners = Map()

  // The histories that filing them would change, as they'd then be.
  var histories = Map<TurtleId, List<Sighting>>()
  for index in review.queue(register).sorted_by(at => register.encounters[at].sighting.night) {
    sighting = register.encounters[index].sighting
    turtle = turtle_if_small_shrink(register, sighting) else continue
    edit history = histories.get_or_insert_by(turtle, () => register.history(turtle))
    if is_small_shrink(history, sighting)
        and promise_tags(edit promised, sighting.readings, turtle) {
      history.insert(history.partition_point(other => other.night <= sighting.night), sighting)
      found[index] = turtle
    }
  }

  found
}

// A suggested tag asks whether she's another turtle, so that's left for the reviewer.
fn turtle_if_small_shrink(register: Register, sighting: Sighting) -> TurtleId? {
  :known(turtle) = register.identify(sighting.readings) else return none
  history = register.history(turtle)
  if not is_small_shrink(history, sighting) { return none }
  if misreadings.likely_tags(register, history, sighting).is_empty() { turtle } else { none }
}

// The question only names the nearest night, but the shell may have shrunk more since another.
fn is_small_shrink(history: [Sighting], sighting: Sighting) -> Bool {
  questions(history, sighting) is [:conflict(:shell_shrank, _)]
    and not history.any(other => shrinks_by_over(largest_shrink, other, sighting))
}
