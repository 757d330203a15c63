// Which turtle a sighting's tags say that she is.
part of register

pub spec fn has_worn(encounters: [Encounter], turtle: TurtleId, tag: Tag) -> Bool {
  any encounter in encounters {
    encounter.status == :filed(turtle) and any x in encounter.sighting.readings { x.tag == tag }
  }
}

pub spec fn points_to(encounters: [Encounter], readings: [Reading], turtle: TurtleId) -> Bool {
  any reading in readings { has_worn(encounters, turtle, reading.tag) }
}

pub spec fn points_to_several(encounters: [Encounter], readings: [Reading]) -> Bool {
  any first: TurtleId {
    points_to(encounters, readings, first)
      and any second: TurtleId { second != first and points_to(encounters, readings, second) }
  }
}

// None of these tags is another turtle's.
spec fn can_join(encounters: [Encounter], readings: [Reading], turtle: TurtleId) -> Bool {
  every encounter in encounters {
    if encounter.status is :filed(other) and share_a_tag(encounter.sighting.readings, readings) {
      other == turtle
    }
  }
}

pub spec fn arrived_with_tag_of(
  encounters: [Encounter],
  readings: [Reading],
  turtle: TurtleId,
) -> Bool {
  any reading in readings {
    not reading.is_new and has_worn(encounters, turtle, reading.tag)
  }
}

// She arrived with one of that turtle's tags, and has none of another's.
pub spec fn is_surely(encounters: [Encounter], readings: [Reading], turtle: TurtleId) -> Bool {
  can_join(encounters, readings, turtle) and arrived_with_tag_of(encounters, readings, turtle)
}

pub spec fn is_stranger(encounters: [Encounter], readings: [Reading]) -> Bool {
  every encounter in encounters {
    encounter.status is :discarded or not share_a_tag(encounter.sighting.readings, readings)
  }
}

pub fn Register.owner(self, tag: Tag) -> TurtleId? {
  claim every turtle: TurtleId { (result == turtle) == has_worn(@encounters, turtle, tag) }

  @index.owners.get(tag)
}

// Every tag that has an owner, in the order that they first appear among the filed encounters.
pub fn Register.known_tags(self) -> read Owners { @index.owners }

// The turtles that these tags belong to, each once.
pub fn Register.owners(self, readings: [Reading]) -> List<TurtleId> {
  claim every turtle: TurtleId {
    result.has(turtle) == points_to(@encounters, readings, turtle)
  }

  claim every i in 0..result.size {
    every j in 0..i { result[i] != result[j] }
  }

  claim every encounter in @encounters {
    if encounter.status is :filed(turtle) and share_a_tag(encounter.sighting.readings, readings) {
      points_to(@encounters, readings, turtle) and result.has(turtle)
    }
  }

  var turtles = List<TurtleId>()
  for reading in readings {
    if @owner(reading.tag) is some(turtle) { turtles.push_unique(turtle) }
  }

  turtles
}

pub fn Register.has_several_owners(self, readings: [Reading]) -> Bool {
  claim result == points_to_several(@encounters, readings)

  @owners(readings).size > 1
}

pub fn Register.has_found_tag_of(self, readings: [Reading], turtle: TurtleId) -> Bool {
  claim result == arrived_with_tag_of(@encounters, readings, turtle)

  readings.any(reading => not reading.is_new and @owner(reading.tag) == turtle)
}

// Why tags alone can't say who she is.
pub type Doubt =
  | several_turtles
  // Only a tag that was just put on is known. Tags come in numbered strips, so a slip there is
  // likely to name the turtle who was tagged before her.
  | new_tag_in_use
  // Only an encounter that's still in review has her tag.
  | tag_in_review

pub type Identity = new | known(TurtleId) | doubtful(Doubt)

pub fn Register.identify(self, readings: [Reading]) -> Identity {
  claim every turtle: TurtleId {
    (result == :known(turtle)) == is_surely(@encounters, readings, turtle)
  }

  claim (result is :new) == is_stranger(@encounters, readings)

  turtles = @owners(readings)
  if turtles.size > 1 { return :doubtful(:several_turtles) }
  if turtles.first() is some(turtle) {
    arrived_tagged = @has_found_tag_of(readings, turtle)
    return if arrived_tagged { :known(turtle) } else { :doubtful(:new_tag_in_use) }
  }

  is_in_review = readings.any(reading => @index.waiting.has(reading.tag))
  if is_in_review { :doubtful(:tag_in_review) } else { :new }
}
