// Whether a merge can be undone, what that would change, and undoing it.
part of register

// What undoing this merge gives back in place of the encounter that's now at that position. All of
// an undo goes by this, so no other code here asks which version of the file a merge is from.
fn Merge.given_back(self, index: Size, now: Encounter) -> Encounter? {
  if @is_exact { @originals.get(index) } else { @recovered(index, now) }
}

spec fn builds_on(later: Merge, earlier: Merge) -> Bool {
  not later.is_undone and involves(later, earlier.kept)
}

// The latest merge that builds on this one, and so has to be undone first.
pub fn Register.merge_in_the_way(self, merge: Size) -> Size? {
  kept = @merges[merge].kept
  latest = try @merges.find_last_where(other => not other.is_undone and other.involves(kept))
  if latest > merge { latest } else { none }
}

// One of a merge's originals, by position, or a tag that was on one, and who has it now.
pub type Taken = encounter(Size, TurtleId) | tag(Tag, TurtleId)

// Undoing the merge would take this from a turtle who had no part in it. One from the first version
// never would, since it only gives back what the merged turtle still has.
spec fn would_take(merge: Merge, encounters: [Encounter], taken: Taken) -> Bool {
  merge.is_exact and match taken {
    :encounter(index, turtle) => not involves(merge, turtle)
      and merge.originals.has(index)
      and encounters.get(index)?.status == :filed(turtle)
    :tag(tag, turtle) => not involves(merge, turtle)
      and has_worn(encounters, turtle, tag)
      and any _, original in merge.originals { original.sighting.has_tag(tag) }
  }
}

spec fn takes_nothing(merge: Merge, encounters: [Encounter]) -> Bool {
  if merge.is_exact {
    every i, encounter in encounters {
      if encounter.status is :filed(turtle) and not involves(merge, turtle) {
        not merge.originals.has(i) and every _, original in merge.originals {
          not share_a_tag(original.sighting.readings, encounter.sighting.readings)
        }
      }
    }
  }
}

// The first thing that undoing a merge would take from another turtle.
pub fn Register.taken_since(self, merge: Size) -> Taken? {
  require merge < @merges.size

  claim (result is none) == takes_nothing(@merges[merge], @encounters)
  claim if result is some(taken) { would_take(@merges[merge], @encounters, taken) }

  made = @merges[merge]
  for index, _ in made.originals {
    original = made.given_back(index, @encounters[index]) else continue
    if @encounters[index].status is :filed(turtle) and not made.involves(turtle) {
      return :encounter(index, turtle)
    }

    if @tag_taken(made, original.sighting.readings) is some(taken) { return taken }
  }

  none
}

// The first of these tags that belongs to a turtle who had no part in the merge.
fn Register.tag_taken(self, merge: Merge, readings: [Reading]) -> Taken? {
  claim (result is none) == every encounter in @encounters {
    if encounter.status is :filed(turtle) and not involves(merge, turtle) {
      not share_a_tag(readings, encounter.sighting.readings)
    }
  }

  for reading in readings {
    if @owner(reading.tag) is some(turtle) and not merge.involves(turtle) {
      return :tag(reading.tag, turtle)
    }
  }

  none
}

pub fn Register.can_undo(self, merge: Size) -> Bool {
  claim result
    == (merge < @merges.size
      and not @merges[merge].is_undone
      and takes_nothing(@merges[merge], @encounters)
      and every later in merge + 1..@merges.size { not builds_on(@merges[later], @merges[merge]) })

  merge < @merges.size
    and not @merges[merge].is_undone
    and @merge_in_the_way(merge) is none
    and @taken_since(merge) is none
}

// An encounter that an undo would change back, and what it would become.
pub data Reversal { now: Encounter, original: Encounter }

// There's one for each encounter that would lose a correction, leave review or stop being
// discarded.
pub fn Register.reversals(self, merge: Size) -> List<Reversal> {
  require merge < @merges.size

  claim every i, now in @encounters {
    if @merges[merge].given_back(i, now) is some(original) {
      result.has(Reversal { now, original })
        or (now.status is :filed(_) and now.sighting == original.sighting)
    }
  }

  claim every reversal in result {
    any i, now in @encounters {
      now == reversal.now and @merges[merge].given_back(i, now) == reversal.original
    }
  }

  var reversals = List<Reversal>()
  for index, now in @encounters {
    original = @merges[merge].given_back(index, now) else continue
    if now.status is not :filed(_) or now.sighting != original.sighting {
      reversals.push(Reversal { now, original })
    }
  }

  reversals
}

// She has the same encounters in both, with the same values and tags.
spec fn has_same_history(a: [Encounter], b: [Encounter], turtle: TurtleId) -> Bool {
  (every i, encounter in a { encounter.status != :filed(turtle) or b.get(i) == encounter })
    and every i, encounter in b { encounter.status != :filed(turtle) or a.get(i) == encounter }
}

// Gives each turtle back the history that she had. What was filed under the merged turtle since,
// including the evidence, can't be shared out without guessing, so it goes back to review.
pub fn Register.undo_merge(edit self, merge: Size) {
  require @can_undo(merge)

  spec made = (old @merges)[merge]
  claim @merges == (old @merges).with_item_at(merge, Merge { ..made, is_undone: true })
  claim @encounters.size == old @encounters.size

  // Each of its turtles has exactly the history that she had just before the merge.
  claim every before: List<Encounter> {
    every turtle: TurtleId {
      if is_record_of(made, before) and involves(made, turtle) {
        has_same_history(before, @encounters, turtle)
      }
    }
  }

  claim every turtle: TurtleId {
    involves(made, turtle) or has_same_history(old @encounters, @encounters, turtle)
  }

  claim every i, was in old @encounters {
    if made.given_back(i, was) is some(original) {
      @encounters[i] == original
    } else if is_involved(made, was) {
      @encounters[i] == Encounter { ..was, status: :in_review }
    } else {
      @encounters[i] == was
    }
  }

  undone = @merges[merge]
  @encounters =
    List.filled_by(@encounters.size, index => undone.unmerged(index, @encounters[index]))
  @merges[merge].is_undone = true
  @index = Index.of(@encounters)
}

fn Merge.unmerged(self, index: Size, now: Encounter) -> Encounter {
  if @given_back(index, now) is some(original) { return original }
  if @is_about(now) { Encounter { ..now, status: :in_review } } else { now }
}

// Undoing a merge leaves every encounter exactly as it was before.
pub fn merge_is_reversible(before: Register, index: Size) -> Bool {
  require before.is_in_review(index)

  claim result

  var register = copy before
  _ = register.merge(index)
  register.undo_merge(before.merges.size)
  register.encounters == before.encounters
}
