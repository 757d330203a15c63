// The register's saved form, and the checks that a file has to pass to become a Register again.
part of register

// The register as it's written in a file, where it may have been edited by hand.
pub data Saved { last_turtle: Size, encounters: List<Encounter>, merges: List<Merge> = [] }
pub Saved is Json { is_saved = true }

pub type Damage = shared_tag(Tag) | unknown_number

pub Damage is Shown {
  fn text(self) -> Text {
    match self {
      :shared_tag(tag) => "{tag} belongs to two turtles"
      :unknown_number => "it refers to a turtle or a merge that it doesn't have"
    }
  }
}

pub fn Register.to_saved(self) -> Saved {
  claim result.encounters == @encounters
    and result.merges == @merges
    and result.last_turtle == @last_turtle
  claim is_sound(result)

  Saved { last_turtle: @last_turtle, encounters: @encounters, merges: @merges }
}

spec fn is_sound(saved: Saved) -> Bool {
  all_agree(saved.encounters) and every encounter in saved.encounters {
    is_numbered_within(encounter, saved.last_turtle, saved.merges.size)
  }
}

spec fn all_agree(encounters: [Encounter]) -> Bool {
  every a in encounters {
    every b in encounters { agree(a, b) }
  }
}

pub fn Register.restore(take saved: Saved) -> Register {
  claim if succeeds {
    result.encounters == saved.encounters
      and result.merges == saved.merges
      and result.last_turtle == saved.last_turtle
  }

  // So whatever the program saves is accepted again.
  claim succeeds == is_sound(saved)

  Saved { last_turtle, encounters, merges } = take saved
  if not encounters.all(encounter => encounter.has_known_numbers(last_turtle, merges.size)) {
    fail Damage.unknown_number
  }

  check_tags(encounters)
  Register { encounters, merges, last_turtle }
}

fn Encounter.has_known_numbers(self, last_turtle: Int, merges: Int) -> Bool {
  claim result == is_numbered_within(self, last_turtle, merges)

  if @status is :filed(turtle) and Int(turtle) > last_turtle { return false }
  @before_merge.all((merge, turtle) => merge < merges and Int(turtle) <= last_turtle)
}

// Whose each tag was before each merge, and whose it is now, for which the merge is none.
type Owners = Map<(Tag, Size?), TurtleId>

spec fn is_noted(owners: Owners, readings: [Reading], merge: Size?, turtle: TurtleId) -> Bool {
  every reading in readings { owners.get((reading.tag, merge)) == turtle }
}

spec fn is_fully_noted(owners: Owners, encounter: Encounter) -> Bool {
  readings = encounter.sighting.readings
  (if encounter.status is :filed(turtle) { is_noted(owners, readings, none, turtle) })
    and every merge, turtle in encounter.before_merge { is_noted(owners, readings, merge, turtle) }
}

// This encounter is a reason to note that owner.
spec fn gives(encounter: Encounter, tag: Tag, merge: Size?, owner: TurtleId) -> Bool {
  (any reading in encounter.sighting.readings { reading.tag == tag }) and match merge {
    some(position) => encounter.before_merge.get(position) == owner
    none => encounter.status == :filed(owner)
  }
}

spec fn has_no_rival(owners: Owners, encounter: Encounter) -> Bool {
  every (tag, merge), owner in owners {
    every turtle: TurtleId { turtle == owner or not gives(encounter, tag, merge, turtle) }
  }
}

fn check_tags(encounters: [Encounter]) {
  claim succeeds == all_agree(encounters)

  var owners: Owners = Map()
  for at, encounter in encounters {
    invariant every done in encounters[..at] { is_fully_noted(owners, done) }
    invariant every (tag, merge), owner in owners {
      any source in encounters { gives(source, tag, merge, owner) }
    }

    note_encounter(edit owners, encounter)
  }
}

fn note_encounter(edit owners: Owners, encounter: Encounter) {
  claim every key, owner in old owners { owners.get(key) == owner }
  claim if succeeds { is_fully_noted(owners, encounter) }
  claim every (tag, merge), owner in owners {
    (old owners).get((tag, merge)) == owner or gives(encounter, tag, merge, owner)
  }

  claim if has_no_rival(old owners, encounter) { succeeds }

  readings = encounter.sighting.readings
  for merge, turtle in encounter.before_merge {
    invariant every done, was in encounter.before_merge {
      _rest.has(done) or is_noted(owners, readings, done, was)
    }

    prove every reading in readings { gives(encounter, reading.tag, merge, turtle) }
    note_owner(edit owners, readings, merge, turtle)
  }

  if encounter.status is :filed(turtle) {
    prove every reading in readings { gives(encounter, reading.tag, none, turtle) }
    note_owner(edit owners, readings, none, turtle)
  }
}

// Fails if one of the tags has another owner already.
fn note_owner(edit owners: Owners, readings: [Reading], merge: Size?, turtle: TurtleId) {
  claim every key, owner in old owners { owners.get(key) == owner }
  claim if succeeds { is_noted(owners, readings, merge, turtle) }
  claim every key, owner in owners {
    (old owners).get(key) == owner
      or (owner == turtle and key.1 == merge and any reading in readings { reading.tag == key.0 })
  }

  claim if fails {
    any reading in readings {
      owners.get((reading.tag, merge)) is some(owner) and owner != turtle
    }
  }

  for reading in readings {
    if owners.get_or_insert((reading.tag, merge), turtle) != turtle {
      fail Damage.shared_tag(reading.tag)
    }
  }
}
