// Adding an encounter, and filing one from review.
part of register

// Adds an encounter, and files it unless her tags leave a doubt.
pub fn Register.record(edit self, sighting: Sighting) -> Status {
  // No other encounter is moved, so no turtles are merged.
  claim @encounters == old @encounters + [Encounter { sighting, status: result }]
  claim is_filed_by_tags(old @encounters, sighting.readings, result) and @merges == old @merges
  claim if result is :filed(turtle) { is_known_or_next(old self, sighting.readings, turtle) }

  status = @status_for(sighting.readings)
  @encounters.push(Encounter { sighting, status })
  @index.add_last(@encounters)
  status
}

// Adds an encounter that the patroller has doubts about, and leaves it for review.
pub fn Register.hold(edit self, sighting: Sighting) {
  claim @encounters == old @encounters + [Encounter { sighting, status: :in_review }]
  claim @merges == old @merges

  @encounters.push(Encounter { sighting })
  @index.add_last(@encounters)
}

// Adds an encounter from a sheet, as `record` does, or as `hold` does if `is_held`.
pub fn Register.import_row(edit self, sheet: Str, sighting: Sighting, is_held: Bool) -> Status {
  claim @encounters == old @encounters + [Encounter { sighting, status: result }]
  claim @origins.get(old @encounters.size) == Origin { sheet, row: sighting.values() }
  claim @merges == old @merges
  claim if is_held {
    result is :in_review
  } else {
    is_filed_by_tags(old @encounters, sighting.readings, result)
  }

  index = @encounters.size
  if is_held { @hold(sighting) } else { _ = @record(sighting) }
  @origins[index] = Origin { sheet, row: sighting.values() }
  @encounters[index].status
}

spec fn is_unused(encounters: [Encounter], turtle: TurtleId) -> Bool {
  every encounter in encounters { encounter.status != :filed(turtle) }
}

pub spec fn is_filed_by_tags(others: [Encounter], readings: [Reading], status: Status) -> Bool {
  if is_stranger(others, readings) {
    status is :filed(turtle) and is_unused(others, turtle)
  } else {
    status is not :discarded and every turtle: TurtleId {
      (status == :filed(turtle)) == is_surely(others, readings, turtle)
    }
  }
}

// A turtle that these tags don't point to gets a number that has never been given out.
spec fn is_known_or_next(before: Register, readings: [Reading], turtle: TurtleId) -> Bool {
  points_to(before.encounters, readings, turtle) or Int(turtle) > before.last_turtle
}

fn Register.status_for(edit self, readings: [Reading]) -> Status {
  claim @encounters == old @encounters and @last_turtle >= old @last_turtle
  claim is_filed_by_tags(@encounters, readings, result)
  claim if result is :filed(turtle) {
    Int(turtle) <= @last_turtle
      and can_join(@encounters, readings, turtle)
      and is_known_or_next(old self, readings, turtle)
  }

  match @identify(readings) {
    :new => :filed(@new_turtle())
    :known(turtle) => :filed(turtle)
    :doubtful(_) => :in_review
  }
}

// A number is never used again, so one that's been written down can't come to mean another turtle.
fn Register.new_turtle(edit self) -> TurtleId {
  @last_turtle += 1
  TurtleId(@last_turtle)
}

// Files a reviewed encounter under the one turtle that its tags point to, or else as a new one.
pub fn Register.accept(edit self, index: Size) -> TurtleId {
  require @is_in_review(index)

  claim is_same_except(old @encounters, @encounters, index) and @merges == old @merges
  claim identical(@encounters[index], Encounter {
    ..(old @encounters)[index],
    status: :filed(result),
  })

  claim points_to(old @encounters, (old @encounters)[index].sighting.readings, result)
    or is_unused(old @encounters, result)
  claim is_known_or_next(old self, (old @encounters)[index].sighting.readings, result)

  turtles = @owners(@encounters[index].sighting.readings)
  if turtles.size > 1 { panic("only a merge can file the tags of several turtles") }
  turtle = turtles.first() else @new_turtle()
  @encounters[index].status = :filed(turtle)
  @index = Index.of(@encounters)
  turtle
}
