// A turtle's sightings, in order.
part of register

// It has all of her sightings, and only hers.
pub spec fn is_history_of(history: [Sighting], encounters: [Encounter], turtle: TurtleId) -> Bool {
  (every encounter in encounters {
    if encounter.status == :filed(turtle) { history.has(encounter.sighting) }
  })
    and every sighting in history {
      any encounter in encounters {
        encounter.status == :filed(turtle) and encounter.sighting == sighting
      }
    }
}

// Her sightings, from the earliest night to the latest.
pub fn Register.history(self, turtle: TurtleId) -> List<Sighting> {
  claim is_history_of(result, @encounters, turtle)

  // A night that was entered twice is there twice.
  claim every sighting: Sighting {
    result.count(each => each == sighting)
      == @encounters.count(each => each.status == :filed(turtle) and each.sighting == sighting)
  }

  claim is_in_order_of_night(result)

  var history = List<Sighting>()
  if @index.visits.get(turtle) is some(positions) {
    history = positions.map(at => @encounters[at].sighting)
  }

  // The index gives what a search of every encounter would.
  spec hers = @encounters.filter(each => each.status == :filed(turtle))
  prove identical(history, hers.map(each => each.sighting)) by {
    positions_are_hers(@encounters, turtle)
  }

  history.sort_by(sighting => sighting.night)
  history
}

// Going by her positions finds just what a search would.
proof fn positions_are_hers(encounters: [Encounter], turtle: TurtleId) {
  claim positions_of(encounters, turtle).map(at => encounters[at].sighting)
    == encounters.filter(each => each.status == :filed(turtle)).map(each => each.sighting)

  if encounters.size > 0 {
    positions_are_hers(encounters[..encounters.size - 1], turtle)
  }
}
