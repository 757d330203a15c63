// Finds the encounters in review whose only question is a shell that shrank a little.
import ./conflicts { is_conflict, largest_small_shrink, shrinks_by_over }
import ./misreadings
import ./questions { questions }
import ./register {
  Encounter, Filings, Owners, Register, TurtleId, can_be_filed, is_noted, is_surely, promise_tags,
}
import ./review
import ./sighting { Sighting }
import ./tag { Tag }

// The two conflict in nothing but a shrink, and that's 5.0 cm at most.
spec fn nearly_agree(a: Sighting, b: Sighting) -> Bool {
  days = b.night.day_number() - a.night.day_number()
  not is_conflict(:species_changed, a, b)
    and not is_conflict(:shell_grew, a, b)
    and not is_conflict(:nested_too_soon, a, b)
    and not is_conflict(:same_night, a, b)
    and (every tag: Tag { not is_conflict(:worn_too_early(tag), a, b) })
    and if a.shell is some(x) and b.shell is some(y) {
      if days > 0 { x - y <= 5.0 } else { y - x <= 5.0 }
    }
}

spec fn shrank_a_little(encounters: [Encounter], turtle: TurtleId, sighting: Sighting) -> Bool {
  (any other in encounters {
    other.status == :filed(turtle) and is_conflict(:shell_shrank, other.sighting, sighting)
  })
    and every other in encounters {
      if other.status == :filed(turtle) { nearly_agree(other.sighting, sighting) }
    }
}

spec fn has_only_shrunk(register: Register, turtle: TurtleId, sighting: Sighting) -> Bool {
  every question in questions(register.history(turtle), sighting) {
    question is :conflict(:shell_shrank, _)
  }
}

// Filing them together brings no other conflict into a history.
spec fn fit_each_other(encounters: [Encounter], filings: Filings) -> Bool {
  every i, turtle in filings {
    every j, other in filings {
      if i != j
          and other == turtle
          and encounters.get(i) is some(a)
          and encounters.get(j) is some(b) {
        nearly_agree(a.sighting, b.sighting)
      }
    }
  }
}

// They're in order of night. Review only compares an encounter with those that are filed, so each
// is asked about again here, as if those before it were.
pub fn find(register: Register) -> Filings {
  claim can_be_filed(register.encounters, result)
  claim every index, turtle in result {
    shrank_a_little(register.encounters, turtle, register.encounters[index].sighting)
  }

  claim fit_each_other(register.encounters, result)

  // Nor is there a question about her tags, or an unusual length.
  claim every index, turtle in result {
    has_only_shrunk(register, turtle, register.encounters[index].sighting)
  }

  var found: Filings = Map(), promised: Owners = Map()

  // The histories that filing them would change, as they'd then be.
  var histories = Map<TurtleId, List<Sighting>>()
  for index in review.queue(register).sorted_by(at => register.encounters[at].sighting.night) {
    invariant every done, turtle in found {
      register.encounters.get(done) is some(listed)
        and listed.status is :in_review
        and is_surely(register.encounters, listed.sighting.readings, turtle)
        and shrank_a_little(register.encounters, turtle, listed.sighting)
        and has_only_shrunk(register, turtle, listed.sighting)
        and is_noted(promised, listed.sighting.readings, turtle)
        and histories.get(turtle) is some(history)
        and history.has(listed.sighting)
    }

    invariant fit_each_other(register.encounters, found)

    sighting = register.encounters[index].sighting
    turtle = turtle_if_small_shrink(register, sighting) else continue
    edit history = histories.get_or_insert_by(turtle, () => register.history(turtle))
    if is_small_shrink(history, sighting)
        and promise_tags(edit promised, sighting.readings, turtle) {
      history.insert(history.partition_point(other => other.night <= sighting.night), sighting)
      found[index] = turtle
    }
  }

  found
}

// A suggested tag asks whether she's another turtle, so that's left for the reviewer.
fn turtle_if_small_shrink(register: Register, sighting: Sighting) -> TurtleId? {
  claim if result is some(turtle) {
    is_surely(register.encounters, sighting.readings, turtle)
      and shrank_a_little(register.encounters, turtle, sighting)
      and has_only_shrunk(register, turtle, sighting)
  }

  :known(turtle) = register.identify(sighting.readings) else return none
  history = register.history(turtle)
  if not is_small_shrink(history, sighting) { return none }
  if misreadings.likely_tags(register, history, sighting).is_empty() { turtle } else { none }
}

// The question only names the nearest night, but the shell may have shrunk more since another.
fn is_small_shrink(history: [Sighting], sighting: Sighting) -> Bool {
  claim if result {
    (any other in history { is_conflict(:shell_shrank, other, sighting) })
      and every other in history {
        nearly_agree(other, sighting) and nearly_agree(sighting, other)
      }
  }

  questions(history, sighting) is [:conflict(:shell_shrank, _)]
    and not history.any(other => shrinks_by_over(largest_small_shrink, other, sighting))
}
