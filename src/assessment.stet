// What the records have to say about the form, as it's typed.
import ./draft { Draft }
import ./register { Identity, Register, TurtleId }
import ./sighting { Reading, Sighting }

pub data Assessment {
  // Each tag on the form, and the turtle that it belongs to.
  tags: List<(Reading, TurtleId?)>,
  identity: Identity,
  // Her other sightings, if she's known.
  history: List<Sighting>,
}

// Fails if a tag is mistyped. The rest of the form may still be blank.
pub fn assess(register: Register, draft: Draft) -> Assessment {
  readings = draft.readings()
  identity = register.identify(readings)
  Assessment {
    tags: readings.map(reading => (reading, register.owner(reading.tag))),
    identity,
    history: if identity is :known(turtle) { register.history(turtle) } else { [] },
  }
}
