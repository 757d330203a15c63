// Finds a tag or a turtle without a search of every encounter, which an import can't afford for
// each of its rows. It's worked out from the encounters, and is never saved.
part of register

type Index {
  // In the order that they first appear among the filed encounters.
  owners: Owners = Map(),
  // The tags on the encounters that are in review.
  waiting: Set<Tag> = Set(),
  // The positions of each turtle's encounters.
  visits: Map<TurtleId, List<Size>> = Map(),
}

spec fn is_waiting(encounters: [Encounter], tag: Tag) -> Bool {
  any encounter in encounters {
    encounter.status is :in_review and any x in encounter.sighting.readings { x.tag == tag }
  }
}

// Each tag that a turtle has worn is listed, under a turtle who has worn it.
spec fn lists_owners(owners: Owners, encounters: [Encounter]) -> Bool {
  (every tag, owner in owners { has_worn(encounters, owner, tag) })
    and every encounter in encounters {
      if encounter.status is :filed(_) {
        every reading in encounter.sighting.readings { owners.has(reading.tag) }
      }
    }
}

spec fn lists_waiting(waiting: Set<Tag>, encounters: [Encounter]) -> Bool {
  every tag: Tag { waiting.has(tag) == is_waiting(encounters, tag) }
}

spec fn positions_of(encounters: [Encounter], turtle: TurtleId) -> [Int] {
  claim every at in result { 0 <= at < encounters.size }

  last = encounters.last() else return []
  earlier = positions_of(encounters[..encounters.size - 1], turtle)
  if last.status == :filed(turtle) { earlier + [encounters.size - 1] } else { earlier }
}

spec fn lists_visits(visits: Map<TurtleId, List<Size>>, encounters: [Encounter]) -> Bool {
  every turtle: TurtleId {
    if visits.get(turtle) is some(positions) {
      positions == positions_of(encounters, turtle)
    } else {
      positions_of(encounters, turtle).size == 0
    }
  }
}

spec fn is_index_of(index: Index, encounters: [Encounter]) -> Bool {
  lists_owners(index.owners, encounters)
    and lists_waiting(index.waiting, encounters)
    and lists_visits(index.visits, encounters)
}

fn Index.of(encounters: [Encounter]) -> Index {
  claim is_index_of(result, encounters)

  var index = Index {}
  for at in 0..encounters.size { index.add_last(encounters[..at + 1]) }

  index
}

fn Index.add_last(edit self, encounters: [Encounter]) {
  require encounters.size > 0
  proved require is_index_of(self, encounters[..encounters.size - 1])

  claim is_index_of(self, encounters)

  at = encounters.size - 1
  Encounter { sighting, status } = encounters[at]
  match status {
    :filed(turtle) => {
      set_owner(edit @owners, sighting.readings, turtle)
      @visits.get_or_insert(turtle, []).push(at)
    }
    :in_review => add_tags(edit @waiting, sighting.readings)
    :discarded => {}
  }
}

fn add_tags(edit tags: Set<Tag>, readings: [Reading]) {
  claim every tag: Tag {
    tags.has(tag) == ((old tags).has(tag) or any reading in readings { reading.tag == tag })
  }

  for reading in readings { tags.add(reading.tag) }
}
