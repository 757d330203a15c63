// The file's first version, in which a merge kept no copy of the histories that it joined. This
// reads such a file, and has all that's different about undoing one of its merges.
part of register

data SavedV1 { last_turtle: Size, encounters: List<EncounterV1>, merges: List<MergeV1> = [] }
  where encounters.all(each => each.before_merge.all((merge, _) => merge < merges.size)),
    "an encounter refers to a merge that the file doesn't have"

pub SavedV1 is Json

data EncounterV1 {
  sighting: Sighting,
  status: Status = :in_review,
  // For each merge that it has been through, by position, the turtle that it was under before. This
  // was cleared if it was discarded or given other tags.
  before_merge: Map<Size, TurtleId> = Map(),
}

data MergeV1 {
  kept: TurtleId,
  absorbed: List<TurtleId>,
  evidence: Sighting,
  // The positions of the encounters that they had. The oldest files don't say.
  joined: List<Size> = [],
  is_undone: Bool = false,
}

fn SavedV1.upgraded(self) -> Saved {
  var originals = List.filled(@merges.size, Map<Size, Encounter>())
  for index, encounter in @encounters {
    for merge, turtle in encounter.before_merge {
      originals[merge][index] = Encounter { sighting: encounter.sighting, status: :filed(turtle) }
    }
  }

  Saved {
    last_turtle: @last_turtle,
    encounters: @encounters.map(each => Encounter { sighting: each.sighting, status: each.status }),
    merges: List.filled_by(@merges.size, at => @merges[at].upgraded(originals[at])),
  }
}

fn MergeV1.upgraded(self, originals: Map<Size, Encounter>) -> Merge {
  Merge {
    kept: @kept,
    absorbed: @absorbed,
    evidence: @evidence,
    originals,
    is_exact: false,
    forgotten: @joined.filter(index => not originals.has(index)),
    is_undone: @is_undone,
  }
}

// What undoing such a merge gives back. The values at the merge aren't known, so the encounter
// keeps its own, and only goes back if it's still with the merged turtle and has the same tags.
fn Merge.recovered(self, index: Size, now: Encounter) -> Encounter? {
  original = try @originals.get(index)
  if now.status != :filed(@kept) or not now.has_same_tags(original.sighting.readings) {
    return none
  }

  Encounter { ..now, status: original.status }
}

// The encounters that a merge joined, but that undoing it wouldn't give back. Only a merge from
// the first version has any.
pub fn Register.left_out_of_undo(self, merge: Size) -> List<Size> {
  require merge < @merges.size

  claim every i, encounter in @encounters {
    made = @merges[merge]
    was_joined = made.originals.has(i) or made.forgotten.has(i)
    result.has(i) == (was_joined and made.given_back(i, encounter) is none)
  }

  made = @merges[merge]
  var left_out = List<Size>()
  for index, encounter in @encounters {
    was_joined = made.originals.has(index) or made.forgotten.has(index)
    if was_joined and made.given_back(index, encounter) is none { left_out.push(index) }
  }

  left_out
}
