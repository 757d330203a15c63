// Every encounter, and which turtle it's filed under. A turtle is nothing but her encounters, and a
// tag is hers if it's on one of them. So a chain of old and replacement tags needs no links of its
// own: the encounter that has both tags is the link.
//
// This file has the records and the rules that they always keep. Each part does one job with them.
part register_identity, register_history
part register_filing, register_lists, register_corrections, register_merges, register_undo
part register_owners, register_index, register_file, register_upgrade

import json { Json }
import ./sighting { Reading, Sighting, Values, is_in_order_of_night }
import ./tag { Tag }

pub type TurtleId = distinct Int

pub TurtleId is Shown {
  fn text(self) -> Text { "Turtle {Int(self)}" }
}

// An encounter in review is saved, but isn't in any turtle's history. One that's discarded stays
// in the file, and counts for nothing.
pub type Status = filed(TurtleId) | in_review | discarded

pub data Encounter { sighting: Sighting, status: Status = :in_review }

// `evidence` is the sighting whose tags pointed to all of these turtles.
pub data Merge {
  kept: TurtleId,
  absorbed: List<TurtleId>,
  evidence: Sighting,
  // The encounters that they had, by position, as they were just before the merge.
  originals: Map<Size, Encounter>,
  // False for a merge from the file's first version, which only saved whose each encounter was. Its
  // originals have the values from when the file was upgraded.
  is_exact: Bool = true,
  // The positions of the encounters for which that version no longer knew even that.
  forgotten: List<Size> = [],
  is_undone: Bool = false,
}

// The row that an encounter was imported from, and the file name of its sheet.
pub data Origin { sheet: Text, row: Values }

pub type Register {
  pub readonly encounters: List<Encounter> = [],
  pub readonly merges: List<Merge> = [],
  // By the encounter's position. One that was typed has none.
  pub readonly origins: Map<Size, Origin> = Map(),
  last_turtle: Size = 0,
  index: Index = Index {},
}
  // A tag belongs to one turtle only.
  claim all_agree(@encounters)
  claim every encounter in @encounters { is_numbered_within(encounter, @last_turtle) }
  claim every merge in @merges { has_sound_originals(merge, @encounters.size, @last_turtle) }
  claim is_index_of(@index, @encounters)
  claim every index, _ in @origins { index < @encounters.size }
  // Whatever becomes of an encounter, it's known which row it came from.
  claim every method {
    every index in 0..old @encounters.size { @origins.get(index) == (old @origins).get(index) }
  }
  // No encounter is ever removed, and a number that was given out stays taken.
  claim every method {
    @encounters.size >= old @encounters.size and @last_turtle >= old @last_turtle
  }
  // Whatever is done after a merge, its record of the histories stays as it was made.
  claim every method {
    @merges.size >= old @merges.size and every at, was in old @merges {
      identical(@merges[at], Merge { ..was, is_undone: @merges[at].is_undone })
    }
  }

spec fn share_a_tag(a: [Reading], b: [Reading]) -> Bool {
  any x in a {
    any y in b { x.tag == y.tag }
  }
}

spec fn agree(a: Encounter, b: Encounter) -> Bool {
  if share_a_tag(a.sighting.readings, b.sighting.readings) {
    if a.status is :filed(first) and b.status is :filed(second) { first == second }
  }
}

spec fn all_agree(encounters: [Encounter]) -> Bool {
  every a in encounters {
    every b in encounters { agree(a, b) }
  }
}

spec fn is_numbered_within(encounter: Encounter, last: Int) -> Bool {
  if encounter.status is :filed(turtle) { Int(turtle) <= last }
}

// Putting them back would give no tag two owners, and no encounter to a turtle who wasn't merged.
spec fn has_sound_originals(merge: Merge, encounters: Int, last: Int) -> Bool {
  every index, original in merge.originals {
    index < encounters
      and is_involved(merge, original)
      and is_numbered_within(original, last)
      and every _, other in merge.originals { agree(original, other) }
  }
}

pub fn Register.new() -> Register { Register {} }

pub fn Register.is_in_review(self, index: Size) -> Bool {
  index < @encounters.size and @encounters[index].status is :in_review
}

// The claims of several parts use these two, to say what a change leaves alone.
spec fn is_same_except(before: [Encounter], after: [Encounter], index: Int) -> Bool {
  after.size == before.size
    and every i in 0..before.size { i == index or identical(after[i], before[i]) }
}

spec fn has_same_sightings(before: [Encounter], after: [Encounter]) -> Bool {
  after.size == before.size
    and every i in 0..before.size { after[i].sighting == before[i].sighting }
}
