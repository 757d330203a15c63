// A map from tags to their turtles. The index keeps one, and the checks of a file and of a list to
// be filed each build their own.
part of register

pub type Owners = Map<Tag, TurtleId>

pub spec fn is_noted(owners: Owners, readings: [Reading], turtle: TurtleId) -> Bool {
  every reading in readings { owners.get(reading.tag) == turtle }
}

fn set_owner(edit owners: Owners, readings: [Reading], turtle: TurtleId) {
  claim every tag: Tag {
    if any reading in readings { reading.tag == tag } {
      owners.get(tag) == turtle
    } else {
      owners.get(tag) == (old owners).get(tag)
    }
  }

  for reading in readings { owners[reading.tag] = turtle }
}

// Notes that these tags will be hers. If one is already promised to another turtle, it notes
// nothing and returns false.
pub fn promise_tags(edit promised: Owners, readings: [Reading], turtle: TurtleId) -> Bool {
  claim result == every reading in readings {
    if (old promised).get(reading.tag) is some(other) { other == turtle }
  }

  claim every tag: Tag {
    if result and any reading in readings { reading.tag == tag } {
      promised.get(tag) == turtle
    } else {
      promised.get(tag) == (old promised).get(tag)
    }
  }

  if readings.any(reading => promised.get(reading.tag) is some(other) and other != turtle) {
    return false
  }

  set_owner(edit promised, readings, turtle)
  true
}

// Fails if one of the tags has another owner already.
fn note_owner(edit owners: Owners, readings: [Reading], turtle: TurtleId) {
  claim every tag, owner in old owners { owners.get(tag) == owner }
  claim if succeeds { is_noted(owners, readings, turtle) }
  claim every tag, owner in owners {
    (old owners).get(tag) == owner
      or (owner == turtle and any reading in readings { reading.tag == tag })
  }

  claim if fails {
    any reading in readings { owners.get(reading.tag) is some(owner) and owner != turtle }
  }

  for reading in readings {
    if owners.get_or_insert(reading.tag, turtle) != turtle { fail Damage.shared_tag(reading.tag) }
  }
}
