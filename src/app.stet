// The state of the interface, and what the user can do to it.
import time { Date }
import ./draft { Draft }
import ./sighting { Sighting }

// A line about the last thing that the user did.
pub data Notice { text: Text, is_problem: Bool = false }

pub data App {
  latest_night: Date,
  draft: Draft,
  sightings: List<Sighting> = [],
  notice: Notice? = none,
}

pub fn App.new(latest_night: Date) -> App {
  App { latest_night, draft: Draft { night: "{latest_night}" } }
}

// Fails if the form has a mistake.
pub fn App.submit(edit self) {
  @sightings.push(@draft.sighting(@latest_night))
  @notice = Notice { text: "Entered encounter {@sightings.size}." }
  @draft = Draft { night: @draft.night }
}
