// Finds a tag or a turtle without a search of every encounter, which an import can't afford for
// each of its rows. It's worked out from the encounters, and is never saved.
part of register

pub type Owners = Map<Tag, TurtleId>

type Index {
  // In the order that they first appear among the filed encounters.
  owners: Owners = Map(),
  // The tags on the encounters that are in review.
  waiting: Set<Tag> = Set(),
  // The positions of each turtle's encounters.
  visits: Map<TurtleId, List<Size>> = Map(),
}

spec fn is_waiting(encounters: [Encounter], tag: Tag) -> Bool {
  any encounter in encounters {
    encounter.status is :in_review and any x in encounter.sighting.readings { x.tag == tag }
  }
}

// Each tag that a turtle has worn is listed, under a turtle who has worn it.
spec fn lists_owners(owners: Owners, encounters: [Encounter]) -> Bool {
  (every tag, owner in owners { has_worn(encounters, owner, tag) })
    and every encounter in encounters {
      if encounter.status is :filed(_) {
        every reading in encounter.sighting.readings { owners.has(reading.tag) }
      }
    }
}

spec fn lists_waiting(waiting: Set<Tag>, encounters: [Encounter]) -> Bool {
  every tag: Tag { waiting.has(tag) == is_waiting(encounters, tag) }
}

spec fn is_index_of(index: Index, encounters: [Encounter]) -> Bool {
  lists_owners(index.owners, encounters) and lists_waiting(index.waiting, encounters)
}

fn Index.of(encounters: [Encounter]) -> Index {
  claim is_index_of(result, encounters)

  var index = Index {}
  for at, encounter in encounters {
    invariant is_index_of(index, encounters[..at])

    index.add(at, encounter)
  }

  index
}

// `at` comes after every position that's been added.
fn Index.add(edit self, at: Size, encounter: Encounter) {
  match encounter.status {
    :filed(turtle) => {
      for reading in encounter.sighting.readings { @owners[reading.tag] = turtle }
      @visits.get_or_insert(turtle, []).push(at)
    }
    :in_review => for reading in encounter.sighting.readings { @waiting.add(reading.tag) }
    :discarded => {}
  }
}
