// What the claims mean by a question that's called for. The code never uses these, so that one slip
// can't change both.
part of questions

// One of the questions is about this kind of conflict.
pub spec fn raises(asked: [Question], conflict: Conflict) -> Bool {
  any question in asked { question is :conflict(kind, _) and kind == conflict }
}

// What the question says is true of this history and this sighting.
spec fn is_warranted(question: Question, history: [Sighting], sighting: Sighting) -> Bool {
  match question {
    :conflict(conflict, other) => history.has(other) and is_conflict(conflict, other, sighting)
    :tag_gone(side, previous) =>
      has_previous_visit(history, previous, sighting) and lacks_a_tag(sighting, side, previous)
    :tag_moved(found, previous) => has_previous_visit(history, previous, sighting)
      and sighting.readings.has(found)
      and was_on_other_side(found, previous)
    :unrecorded_tag(found) => sighting.readings.has(found) and is_unrecorded(history, found)
    :unusual_length(length) => sighting.shell == length and is_out_of_range(sighting)
  }
}

spec fn is_previous_visit(history: [Sighting], at: Int, sighting: Sighting) -> Bool {
  0 <= at < history.size
    and history[at].night < sighting.night
    and every later in at + 1..history.size { history[later].night >= sighting.night }
}

spec fn has_previous_visit(history: [Sighting], previous: Sighting, sighting: Sighting) -> Bool {
  any at, visit in history {
    visit == previous and is_previous_visit(history, at, sighting)
  }
}

// She arrived with no scar on that side, and without a tag that she left with there.
spec fn lacks_a_tag(sighting: Sighting, side: Side, previous: Sighting) -> Bool {
  not sighting.scars.has(side) and any worn in previous.readings {
    worn.side == side and every found in sighting.readings {
      found.is_new or found.side != side or found.tag != worn.tag
    }
  }
}

spec fn was_on_other_side(found: Reading, previous: Sighting) -> Bool {
  not found.is_new
    and any worn in previous.readings { worn.tag == found.tag and worn.side != found.side }
}

spec fn is_unrecorded(history: [Sighting], found: Reading) -> Bool {
  not found.is_new and history.size > 0 and every other in history {
    every reading in other.readings { reading.tag != found.tag }
  }
}

spec fn is_out_of_range(sighting: Sighting) -> Bool {
  (shortest, longest) = sighting.species.lengths
  sighting.shell is some(length) and (length.units < shortest * 10 or length.units > longest * 10)
}

// There's a question for each side that lacks a tag, and for each tag that changed sides.
spec fn asks_of_each_side(asked: [Question], history: [Sighting], sighting: Sighting) -> Bool {
  every at, previous in history {
    if is_previous_visit(history, at, sighting) {
      (every side: Side {
        if lacks_a_tag(sighting, side, previous) { asked.has(:tag_gone(side, previous)) }
      })
        and every found in sighting.readings {
          if was_on_other_side(found, previous) { asked.has(:tag_moved(found, previous)) }
        }
    }
  }
}

// Each tag that she left with on her previous visit is where it was, or has left a scar there and
// is nowhere else.
pub spec fn accounts_for_her_tags(history: [Sighting], sighting: Sighting) -> Bool {
  every at, previous in history {
    every worn in previous.readings {
      if is_previous_visit(history, at, sighting) {
        (sighting.scars.has(worn.side)
            or any found in sighting.readings { not found.is_new and found.tag == worn.tag })
          and every found in sighting.readings {
            if not found.is_new and found.tag == worn.tag { found.side == worn.side }
          }
      }
    }
  }
}

// An ordinary return, or an ordinary first sighting.
pub spec fn is_ordinary(history: [Sighting], sighting: Sighting) -> Bool {
  not is_out_of_range(sighting)
    and (every found in sighting.readings { not is_unrecorded(history, found) })
    and accounts_for_her_tags(history, sighting)
    and every other in history { not is_implausible(other, sighting) }
}

// One of these lines asks about this kind of conflict with the sighting.
pub spec fn is_worded(lines: [Text], conflict: Conflict, sighting: Sighting) -> Bool {
  any other: Sighting {
    is_conflict(conflict, other, sighting)
      and lines.has(Question.conflict(conflict, other).wording(sighting))
  }
}
