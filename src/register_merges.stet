// Making one turtle of several, and keeping a copy of what each had.
part of register

// Makes one turtle of all those that a reviewed encounter's tags point to, and files it under her.
// She keeps the earliest of their numbers.
pub fn Register.merge(edit self, index: Size) -> TurtleId {
  require @is_in_review(index)

  claim has_same_sightings(old @encounters, @encounters)
  claim is_record_of(@merges[old @merges.size], old @encounters)
  claim @merges.size == old @merges.size + 1 and @merges[old @merges.size].kept == result
  claim @merges[..old @merges.size] == old @merges and @can_undo(old @merges.size)
  claim identical(@encounters[index], Encounter {
    ..(old @encounters)[index],
    status: :filed(result),
  })

  claim every turtle: TurtleId {
    is_joined = points_to(old @encounters, (old @encounters)[index].sighting.readings, turtle)
    is_joined == involves(@merges[old @merges.size], turtle)
      and if is_joined { Int(result) <= Int(turtle) }
  }

  claim every i, was in old @encounters {
    readings = (old @encounters)[index].sighting.readings
    if was.status is :filed(turtle) and points_to(old @encounters, readings, turtle) {
      @encounters[i].status == :filed(result)
    } else {
      i == index or identical(@encounters[i], was)
    }
  }

  evidence = @encounters[index].sighting
  turtles = @owners(evidence.readings)
  kept = turtles.min_by(turtle => Int(turtle)) else panic("a merge needs turtles")
  absorbed = turtles.filter(turtle => turtle != kept)
  @merges.push(Merge { kept, absorbed, evidence, originals: @encounters_under(turtles) })
  @encounters = @encounters.map(encounter => encounter.merged(turtles, kept))
  @index = Index.of(@encounters)
  @accept(index)
}

fn Register.encounters_under(self, turtles: [TurtleId]) -> Map<Size, Encounter> {
  claim every i, encounter in @encounters {
    result.has(i) == (encounter.status is :filed(turtle) and turtles.has(turtle))
  }

  claim every i, encounter in result { @encounters.get(i) == encounter }

  var found = Map<Size, Encounter>()
  for index, encounter in @encounters {
    if encounter.status is :filed(turtle) and turtles.has(turtle) { found[index] = encounter }
  }

  found
}

// Its originals are all that its turtles had among these encounters, and nothing else.
spec fn is_record_of(merge: Merge, encounters: [Encounter]) -> Bool {
  merge.is_exact
    and (every i, encounter in encounters {
      merge.originals.has(i) == is_involved(merge, encounter)
    })
    and every i, original in merge.originals { encounters.get(i) == original }
}

fn Encounter.merged(self, turtles: [TurtleId], kept: TurtleId) -> Encounter {
  var moved = copy self
  if @status is :filed(turtle) and turtles.has(turtle) { moved.status = :filed(kept) }
  moved
}

fn Merge.involves(self, turtle: TurtleId) -> Bool { @kept == turtle or @absorbed.has(turtle) }

// The encounter is filed under one of its turtles.
fn Merge.is_about(self, encounter: Encounter) -> Bool {
  encounter.status is :filed(turtle) and @involves(turtle)
}

spec fn involves(merge: Merge, turtle: TurtleId) -> Bool {
  merge.kept == turtle or merge.absorbed.has(turtle)
}

spec fn is_involved(merge: Merge, encounter: Encounter) -> Bool {
  encounter.status is :filed(turtle) and involves(merge, turtle)
}
