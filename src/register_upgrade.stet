// The file's first version, in which a merge kept no copy of the histories that it joined.
part of register

data SavedV1 { last_turtle: Size, encounters: List<EncounterV1>, merges: List<MergeV1> = [] }
  where encounters.all(each => each.before_merge.all((merge, _) => merge < merges.size)),
    "an encounter refers to a merge that the file doesn't have"

pub SavedV1 is Json

data EncounterV1 {
  sighting: Sighting,
  status: Status = :in_review,
  // For each merge that it has been through, by position, the turtle that it was under before. This
  // was cleared if it was discarded or given other tags.
  before_merge: Map<Size, TurtleId> = Map(),
}

data MergeV1 {
  kept: TurtleId,
  absorbed: List<TurtleId>,
  evidence: Sighting,
  // The positions of the encounters that they had. The oldest files don't say.
  joined: List<Size> = [],
  is_undone: Bool = false,
}

fn SavedV1.upgraded(self) -> Saved {
  var originals = List.filled(@merges.size, Map<Size, Encounter>())
  for index, encounter in @encounters {
    for merge, turtle in encounter.before_merge {
      originals[merge][index] = Encounter { sighting: encounter.sighting, status: :filed(turtle) }
    }
  }

  Saved {
    last_turtle: @last_turtle,
    encounters: @encounters.map(each => Encounter { sighting: each.sighting, status: each.status }),
    merges: List.filled_by(@merges.size, at => @merges[at].upgraded(originals[at])),
  }
}

fn MergeV1.upgraded(self, originals: Map<Size, Encounter>) -> Merge {
  Merge {
    kept: @kept,
    absorbed: @absorbed,
    evidence: @evidence,
    originals,
    is_exact: false,
    forgotten: @joined.filter(index => not originals.has(index)),
    is_undone: @is_undone,
  }
}
