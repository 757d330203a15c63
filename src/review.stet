// What a reviewer needs to know about an encounter that isn't filed yet.
import ./misreadings { Suggestion }
import ./questions { conflicts_among, questions }
import ./register { Register, TurtleId }
import ./sighting { Sighting }

pub data Candidate { turtle: TurtleId, history: List<Sighting> }

pub data Review {
  // The encounter's position in the register.
  index: Size,
  // The turtles that its tags point to, the earliest first. Accepting it merges them.
  candidates: List<Candidate>,
  questions: List<Text>,
  suggestions: List<Suggestion>,
}

pub fn Review.of(register: Register, index: Size) -> Review {
  sighting = register.encounters[index].sighting
  candidates = register.owners(sighting.readings)
    .sorted_by(turtle => Int(turtle))
    .map(turtle => Candidate { turtle, history: register.history(turtle) })
  histories = candidates.map(candidate => candidate.history)
  together = histories.flat_map(history => history).sorted_by(each => each.night)

  var asked = conflicts_among(histories)
  for question in questions(together, sighting) { asked.push_unique(question.wording(sighting)) }
  Review {
    index,
    candidates,
    questions: asked,
    suggestions: misreadings.suggest(register, together, sighting),
  }
}

pub fn Review.is_merge(self) -> Bool { @candidates.size > 1 }

// What accepting it would do.
pub fn Review.proposal(self) -> Text {
  match @candidates {
    [] => "File as a new turtle"
    [only] => "File under {only.turtle}"
    else => "Merge {names(@candidates.map(candidate => candidate.turtle))}"
  }
}

pub fn names(turtles: [TurtleId]) -> Text { turtles.map(turtle => "{turtle}").join(" and ") }

// The positions of the encounters that are in review, in the order that they were entered.
pub fn queue(register: Register) -> List<Size> {
  var indexes = List<Size>()
  for index, encounter in register.encounters {
    if encounter.status is :in_review { indexes.push(index) }
  }

  indexes
}
