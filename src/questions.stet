// What to ask about a sighting that doesn't fit a turtle's history. A question never refuses a
// sighting, since it may be the history that's wrong.
part questions_spec

import ./conflicts {
  Conflict, is_conflict, is_implausible, nearest_in_conflict, possible_conflicts,
}
import ./sighting { Reading, ShellLength, Side, Sighting }
import ./species { Species }

pub type Question =
  // Holds the other sighting.
  | conflict(Conflict, Sighting)
  // That side has no scar, and lacks a tag that she left with there on this previous visit.
  | tag_gone(Side, Sighting)
  // She left with this tag on her other flipper on this previous visit.
  | tag_moved(Reading, Sighting)
  // She arrived with a tag that her history doesn't have. Saving it makes the tag hers.
  | unrecorded_tag(Reading)
  // One wrong length in a first record would put every later one in doubt.
  | unusual_length(ShellLength)

// `history` is in order of night.
pub fn questions(history: [Sighting], sighting: Sighting) -> List<Question> {
  // No question hides another.
  claim every conflict: Conflict {
    every other in history {
      if is_conflict(conflict, other, sighting) { raises(result, conflict) }
    }
  }

  claim every found in sighting.readings {
    if is_unrecorded(history, found) { result.has(:unrecorded_tag(found)) }
  }

  claim asks_of_each_side(result, history, sighting)
  claim if sighting.shell is some(length) and is_out_of_range(sighting) {
    result.has(:unusual_length(length))
  }

  // A tag that can't be where it's found may be another animal's.
  claim if result.is_empty() { accounts_for_her_tags(history, sighting) }

  // A patroller who's questioned for nothing learns to save anyway.
  claim every question in result { is_warranted(question, history, sighting) }
  claim if is_ordinary(history, sighting) { result.is_empty() }

  var asked = conflict_questions(history, sighting) + gone_or_moved_tags(history, sighting)
  for reading in sighting.readings {
    if not reading.is_new
        and not history.is_empty()
        and not history.any(other => other.has_tag(reading.tag)) {
      asked.push(:unrecorded_tag(reading))
    }
  }

  if sighting.shell is some(length) and not is_usual(length, sighting.species) {
    asked.push(:unusual_length(length))
  }

  asked
}

fn conflict_questions(history: [Sighting], sighting: Sighting) -> List<Question> {
  claim every conflict: Conflict {
    every other in history {
      if is_conflict(conflict, other, sighting) { raises(result, conflict) }
    }
  }

  claim every question in result { is_warranted(question, history, sighting) }

  var asked = List<Question>()
  possible = possible_conflicts(sighting)
  for at, conflict in possible {
    invariant every done in possible[..at] {
      every other in history {
        if is_conflict(done, other, sighting) { raises(asked, done) }
      }
    }

    if nearest_in_conflict(conflict, history, sighting) is some(other) {
      asked.push(:conflict(conflict, other))
    }
  }

  asked
}

fn gone_or_moved_tags(history: [Sighting], sighting: Sighting) -> List<Question> {
  claim asks_of_each_side(result, history, sighting)
  claim every question in result { is_warranted(question, history, sighting) }

  previous = previous_visit(history, sighting) else return []
  gone = Side.all
    .filter(side => is_tag_gone(side, previous, sighting))
    .map(side => Question.tag_gone(side, previous))
  moved = sighting.readings
    .filter(reading => has_changed_flippers(reading, previous))
    .map(reading => Question.tag_moved(reading, previous))

  gone + moved
}

// `history` is in order of night.
pub fn previous_visit(history: [Sighting], sighting: Sighting) -> read Sighting? {
  history.last_where(other => other.night < sighting.night)
}

pub fn is_tag_gone(side: Side, previous: Sighting, sighting: Sighting) -> Bool {
  not sighting.scars.has(side) and previous.readings.any(worn => {
    worn.side == side and not sighting.readings.has(Reading { ..worn, is_new: false })
  })
}

fn has_changed_flippers(reading: Reading, previous: Sighting) -> Bool {
  not reading.is_new
    and previous.readings.any(worn => worn.tag == reading.tag and worn.side != reading.side)
}

pub fn is_usual(length: ShellLength, kind: Species) -> Bool {
  (shortest, longest) = kind.lengths
  shortest * 10 <= length.units <= longest * 10
}

// Wording

pub fn Question.wording(self, sighting: Sighting) -> Text {
  match self {
    :conflict(conflict, other) => conflict.wording(other, sighting)
    :tag_gone(side, previous) => if sighting.tags_on(side, is_new: false).is_empty() {
      "{tags_left_with(side, previous)}. Is there no tag or scar now?"
    } else {
      "{tags_left_with(side, previous)}. Is a tag gone, with no scar?"
    }
    :tag_moved(found, previous) => {
      was = if found.side is :left { Side.right } else { Side.left }
      "{found.tag} changed flippers: {was.name} on {previous.night}, {found.side.name} on {sighting.night}."
    }
    :unrecorded_tag(found) =>
      "{found.tag} isn't in her history. Was it put on elsewhere, or misread?"
    :unusual_length(length) => {
      (shortest, longest) = sighting.species.lengths
      "Is {length} cm right? Nesting {sighting.species.title}s are {shortest} to {longest} cm."
    }
  }
}

pub fn tags_left_with(side: Side, visit: Sighting) -> Text {
  tags = visit.tags_on(side, is_new: false) + visit.tags_on(side, is_new: true)
  "Her {side.name} flipper had {tags.join(" and ")} on {visit.night}"
}
