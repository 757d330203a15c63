// What the records have to say about the form, as it's typed.
import time { Date }
import ./draft { Draft }
import ./misreadings { Suggestion }
import ./questions { questions }
import ./register { Identity, Register, TurtleId }
import ./sighting { Reading, Sighting }

pub data Assessment {
  // Each tag on the form, and the turtle that it belongs to.
  tags: List<(Reading, TurtleId?)>,
  identity: Identity,
  // Her other sightings, if she's known.
  history: List<Sighting>,
  // These are only worked out once the form is complete.
  questions: List<Text> = [],
  suggestions: List<Suggestion> = [],
}

pub fn Assessment.needs_confirming(self) -> Bool {
  @identity is :doubtful(_) or not @questions.is_empty() or not @suggestions.is_empty()
}

// `kept` is the turtle that a corrected encounter stays with. Fails if a tag is mistyped, but the
// rest of the form may still be blank.
pub fn assess(
  register: Register,
  draft: Draft,
  latest_night: Date,
  kept: TurtleId? = none,
) -> Assessment {
  readings = draft.readings()
  identity: Identity = if kept is some(turtle) {
    :known(turtle)
  } else {
    register.identify(readings)
  }

  var assessment = Assessment {
    tags: readings.map(reading => (reading, kept else register.owner(reading.tag))),
    identity,
    history: if identity is :known(turtle) { register.history(turtle) } else { [] },
  }

  sighting = draft.sighting(latest_night) catch _ { return assessment }
  assessment.questions = questions(assessment.history, sighting).map(each => each.wording(sighting))
  assessment.suggestions = misreadings.suggest(register, assessment.history, sighting)
  assessment
}
