// Filing a whole list of reviewed encounters at once.
part of register

// Encounters in review, by position, and the turtle that each is to be filed under.
pub type Filings = Map<Size, TurtleId>

// Each is surely that turtle's, and no two of them would give one tag to different turtles.
pub spec fn can_be_filed(encounters: [Encounter], filings: Filings) -> Bool {
  every index, turtle in filings {
    encounters.get(index) is some(waiting)
      and waiting.status is :in_review
      and is_surely(encounters, waiting.sighting.readings, turtle)
      and every at, owner in filings {
        if encounters.get(at) is some(other)
            and share_a_tag(waiting.sighting.readings, other.sighting.readings) {
          owner == turtle
        }
      }
  }
}

pub fn Register.can_accept_all(self, filings: Filings) -> Bool {
  claim result == can_be_filed(@encounters, filings)

  var promised: Owners = Map()
  for index, turtle in filings {
    invariant every done, owner in filings {
      _rest.has(done)
        or (@is_in_review(done) and is_noted(promised, @encounters[done].sighting.readings, owner))
    }

    invariant every tag, owner in promised {
      any done, hers in filings {
        hers == owner and @is_in_review(done) and @encounters[done].sighting.has_tag(tag)
      }
    }

    if not @is_in_review(index) { return false }
    readings = @encounters[index].sighting.readings
    if @identify(readings) != :known(turtle) { return false }
    if not promise_tags(edit promised, readings, turtle) { return false }
  }

  true
}

// Files many reviewed encounters. Calling `accept` for each would build the index each time.
pub fn Register.accept_all(edit self, filings: Filings) {
  require @can_accept_all(filings)

  // Exactly those are filed, and no value is changed.
  claim has_same_sightings(old @encounters, @encounters) and @merges == old @merges
  claim every i, was in old @encounters {
    if filings.get(i) is some(turtle) {
      @encounters[i].status == :filed(turtle)
    } else {
      @encounters[i].status == was.status
    }
  }

  for index, turtle in filings { @encounters[index].status = :filed(turtle) }
  @index = Index.of(@encounters)
}
