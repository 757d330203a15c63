// What the records have to say about the form, as it's typed.
import time { Date }
import ./conflicts { is_implausible }
import ./draft { Draft }
import ./misreadings { Suggestion, has_only_known_tags }
import ./questions { accounts_for_her_tags, is_ordinary, questions }
import ./register {
  Doubt, Encounter, Identity, Register, TurtleId, is_history_of, is_stranger, is_surely,
}
import ./sighting { Reading, Sighting, is_in_order_of_night }

pub data Assessment {
  // Each tag on the form, and the turtle that it belongs to.
  tags: List<(Reading, TurtleId?)>,
  identity: Identity,
  // Her other sightings, if she's known.
  history: List<Sighting>,
  // These are only worked out once the form is complete.
  questions: List<Text> = [],
  suggestions: List<Suggestion> = [],
}

pub fn Assessment.needs_confirming(self) -> Bool {
  @identity is :doubtful(_) or not @questions.is_empty() or not @suggestions.is_empty()
}

pub table explanation(doubt: Doubt) -> Str {
  :several_turtles => "Her tags belong to different turtles."
  :new_tag_in_use  => "A tag that's entered as new already belongs to a turtle."
  :tag_in_review   => "Her tag is on an encounter that's in review."
}

// A line for each thing that the form would ask about.
pub fn Assessment.reasons(self) -> List<Text> {
  claim result.is_empty() == not @needs_confirming()

  doubts: List<Text> = if @identity is :doubtful(doubt) { [explanation(doubt)] } else { [] }
  doubts + @questions + @suggestions.map(suggestion => suggestion.wording)
}

// Nothing that's filed under this turtle speaks against the sighting.
pub spec fn suits(encounters: [Encounter], turtle: TurtleId, sighting: Sighting) -> Bool {
  every other in encounters {
    if other.status == :filed(turtle) { not is_implausible(other.sighting, sighting) }
  }
}

spec fn is_hers(register: Register, sighting: Sighting, kept: TurtleId?, turtle: TurtleId) -> Bool {
  if kept is none {
    is_surely(register.encounters, sighting.readings, turtle)
  } else {
    kept == turtle
  }
}

// `kept` is the turtle that a corrected encounter stays with. Fails if a tag is mistyped, but the
// rest of the form may still be blank.
pub fn assess(
  register: Register,
  draft: Draft,
  latest_night: Date,
  kept: TurtleId? = none,
) -> Assessment {
  claim if draft.sighting(latest_night) returns _ { succeeds }

  // She's compared with the right history, and every question about that is passed on.
  claim if succeeds and draft.sighting(latest_night) returns sighting {
    every turtle: TurtleId {
      if is_hers(register, sighting, kept, turtle) {
        result.identity == :known(turtle)
          and is_history_of(result.history, register.encounters, turtle)
          and is_in_order_of_night(result.history)
      }
    }
  }

  claim if succeeds and draft.sighting(latest_night) returns sighting {
    if kept is none and is_stranger(register.encounters, sighting.readings) {
      result.identity is :new and result.history.is_empty()
    }
  }

  claim if succeeds and draft.sighting(latest_night) returns sighting {
    result.questions == questions(result.history, sighting).map(each => each.wording(sighting))
  }

  // Only a stranger, or a turtle whose history it suits, is saved without asking.
  claim if succeeds and draft.sighting(latest_night) returns sighting {
    result.needs_confirming()
      or if result.identity is :known(turtle) {
        is_hers(register, sighting, kept, turtle) and suits(register.encounters, turtle, sighting)
      } else {
        kept is none and is_stranger(register.encounters, sighting.readings)
      }
  }

  // An ordinary sighting always is, unless she arrived with a tag that could be a misreading.
  claim if succeeds and draft.sighting(latest_night) returns sighting {
    if is_ordinary(result.history, sighting) and has_only_known_tags(register, sighting) {
      result.needs_confirming() == (result.identity is :doubtful(_))
    }
  }

  // A complete form is judged just as a row of a sheet is.
  claim if succeeds and draft.sighting(latest_night) returns sighting {
    result == assess_sighting(register, sighting, kept)
  }

  sighting = draft.sighting(latest_night) catch _ {
    return assess_tags(register, draft.readings(), kept)
  }

  assess_sighting(register, sighting, kept)
}

pub fn assess_sighting(
  register: Register,
  sighting: Sighting,
  kept: TurtleId? = none,
) -> Assessment {
  claim result.needs_confirming()
    or (kept is none and is_stranger(register.encounters, sighting.readings))
    or (result.identity is :known(turtle)
      and is_hers(register, sighting, kept, turtle)
      and suits(register.encounters, turtle, sighting)
      and accounts_for_her_tags(register.history(turtle), sighting))

  var assessment = assess_tags(register, sighting.readings, kept)
  assessment.questions = questions(assessment.history, sighting).map(each => each.wording(sighting))
  assessment.suggestions = misreadings.suggest(register, assessment.history, sighting)
  assessment
}

fn assess_tags(register: Register, readings: [Reading], kept: TurtleId?) -> Assessment {
  identity: Identity = if kept is some(turtle) {
    :known(turtle)
  } else {
    register.identify(readings)
  }

  Assessment {
    tags: readings.map(reading => (reading, kept else register.owner(reading.tag))),
    identity,
    history: if identity is :known(turtle) { register.history(turtle) } else { [] },
  }
}
