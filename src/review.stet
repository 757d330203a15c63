// What a reviewer needs to know about an encounter that isn't filed yet.
import ./conflicts { Conflict, is_conflict }
import ./merge_questions { merge_questions }
import ./misreadings { Suggestion }
import ./questions { is_worded, questions, raises }
import ./register { Register, TurtleId, arrived_with_tag_of, is_history_of, points_to }
import ./repeats
import ./sighting { Sighting }

pub data Candidate { turtle: TurtleId, history: List<Sighting> }

pub data Review {
  // The encounter's position in the register.
  index: Size,
  // The turtles that its tags point to, the earliest first. Accepting it merges them.
  candidates: List<Candidate>,
  questions: List<Text>,
  suggestions: List<Suggestion>,
}

pub fn Review.of(register: Register, index: Size) -> Review {
  require index < register.encounters.size

  spec reviewed = register.encounters[index].sighting
  claim result.index == index
  claim result.is_merge() == (register.owners(reviewed.readings).size > 1)

  // The reviewer is shown each turtle that accepting it would affect, with her history.
  claim every turtle: TurtleId {
    points_to(register.encounters, reviewed.readings, turtle)
      == any candidate in result.candidates { candidate.turtle == turtle }
  }

  claim every candidate in result.candidates {
    is_history_of(candidate.history, register.encounters, candidate.turtle)
  }

  claim every candidate in result.candidates {
    every other in candidate.history {
      every conflict: Conflict {
        if is_conflict(conflict, other, reviewed) {
          is_worded(result.questions, conflict, reviewed)
        }
      }
    }
  }

  // A turtle whose tag she didn't arrive with is never proposed as though she had.
  claim every candidate in result.candidates {
    arrived_with_tag_of(register.encounters, reviewed.readings, candidate.turtle)
      or result.questions.has(new_tag_question(candidate.turtle))
  }

  sighting = register.encounters[index].sighting
  candidates = register.owners(sighting.readings)
    .sorted_by(turtle => Int(turtle))
    .map(turtle => Candidate { turtle, history: register.history(turtle) })

  // Sorting loses no turtle. Without this step the proof takes a long search.
  prove every turtle in register.owners(sighting.readings) {
    any candidate in candidates { candidate.turtle == turtle }
  }

  histories = candidates.map(candidate => candidate.history)
  together = histories.flat_map(history => history).sorted_by(each => each.night)

  var asked = candidates
    .filter(candidate => not register.has_found_tag_of(sighting.readings, candidate.turtle))
    .map(candidate => new_tag_question(candidate.turtle))

  spec about_new_tags = asked
  asked.append(merge_questions(histories, sighting).map(question => question.wording()))
  if repeats.question_about(register, index) is some(line) { asked.push(line) }
  raised = questions(together, sighting)
  for at, question in raised {
    // No line that's already there is lost. Without these steps the proof takes a long search.
    invariant every line in about_new_tags { asked.has(line) }

    // Each question so far has its line.
    invariant every done in raised[..at] { asked.has(done.wording(sighting)) }

    asked.push_unique(question.wording(sighting))
  }

  prove every history in histories {
    every other in history { together.has(other) }
  }

  // Without this step, the next takes a long search.
  prove every question in raised {
    if question is :conflict(kind, _) { is_worded(asked, kind, sighting) }
  }

  // Each question that was raised is among the lines, which makes the last claim quick to prove.
  prove every conflict: Conflict {
    if raises(raised, conflict) { is_worded(asked, conflict, sighting) }
  }

  Review {
    index,
    candidates,
    questions: asked,
    suggestions: misreadings.suggest(register, together, sighting),
  }
}

fn new_tag_question(turtle: TurtleId) -> Text {
  "Only a tag entered as new points to {turtle}. Is it her, or a slip?"
}

pub fn Review.is_merge(self) -> Bool { @candidates.size > 1 }

// What accepting it would do.
pub fn Review.proposal(self) -> Text {
  match @candidates {
    [] => "File as a new turtle"
    [only] => "File under {only.turtle}"
    else => "Merge {names(@candidates.map(candidate => candidate.turtle))}"
  }
}

pub fn names(turtles: [TurtleId]) -> Text { turtles.map(turtle => "{turtle}").join(" and ") }

// The positions of the encounters that are in review, in the order that they were entered.
pub fn queue(register: Register) -> List<Size> {
  claim every i, encounter in register.encounters {
    result.has(i) == (encounter.status is :in_review)
  }

  var indexes = List<Size>()
  for index, encounter in register.encounters {
    if encounter.status is :in_review { indexes.push(index) }
  }

  indexes
}
