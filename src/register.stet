// Every encounter, and which turtle it's filed under. A turtle is nothing but her encounters, and a
// tag is hers if it's on one of them. So a chain of old and replacement tags needs no links of its
// own: the encounter that has both tags is the link.
import json { Json }
import ./sighting { Reading, Sighting }
import ./tag { Tag }

pub type TurtleId = distinct Int

pub TurtleId is Shown {
  fn text(self) -> Text { "Turtle {Int(self)}" }
}

// An encounter in review is saved, but isn't in any turtle's history.
pub type Status = filed(TurtleId) | in_review

pub data Encounter { sighting: Sighting, status: Status = :in_review }

pub type Register { pub readonly encounters: List<Encounter> = [], last_turtle: Size = 0 }
  // A tag belongs to one turtle only.
  claim every a in @encounters {
    every b in @encounters { agree(a, b) }
  }
  claim every encounter in @encounters { is_numbered_within(encounter, @last_turtle) }

spec fn share_a_tag(a: [Reading], b: [Reading]) -> Bool {
  any x in a {
    any y in b { x.tag == y.tag }
  }
}

spec fn agree(a: Encounter, b: Encounter) -> Bool {
  if share_a_tag(a.sighting.readings, b.sighting.readings) {
    if a.status is :filed(first) and b.status is :filed(second) { first == second }
  }
}

spec fn is_numbered_within(encounter: Encounter, last: Int) -> Bool {
  if encounter.status is :filed(turtle) { Int(turtle) <= last }
}

spec fn has_worn(encounters: [Encounter], turtle: TurtleId, tag: Tag) -> Bool {
  any encounter in encounters {
    encounter.status == :filed(turtle) and any x in encounter.sighting.readings { x.tag == tag }
  }
}

spec fn points_to(encounters: [Encounter], readings: [Reading], turtle: TurtleId) -> Bool {
  any reading in readings { has_worn(encounters, turtle, reading.tag) }
}

// None of these tags is another turtle's.
spec fn can_join(encounters: [Encounter], readings: [Reading], turtle: TurtleId) -> Bool {
  every encounter in encounters {
    if encounter.status is :filed(other) and share_a_tag(encounter.sighting.readings, readings) {
      other == turtle
    }
  }
}

// She arrived with one of that turtle's tags, and has none of another's.
spec fn is_surely(encounters: [Encounter], readings: [Reading], turtle: TurtleId) -> Bool {
  can_join(encounters, readings, turtle) and any reading in readings {
    not reading.is_new and has_worn(encounters, turtle, reading.tag)
  }
}

spec fn is_stranger(encounters: [Encounter], readings: [Reading]) -> Bool {
  every encounter in encounters { not share_a_tag(encounter.sighting.readings, readings) }
}

pub fn Register.new() -> Register { Register {} }

pub fn Register.owner(self, tag: Tag) -> TurtleId? {
  claim every turtle: TurtleId { (result == turtle) == has_worn(@encounters, turtle, tag) }

  for encounter in @encounters {
    if encounter.status is :filed(turtle) and encounter.sighting.has_tag(tag) { return turtle }
  }

  none
}

// The turtles that these tags belong to, each once.
pub fn Register.owners(self, readings: [Reading]) -> List<TurtleId> {
  claim every turtle: TurtleId {
    result.has(turtle) == points_to(@encounters, readings, turtle)
  }

  claim every i in 0..result.size {
    every j in 0..i { result[i] != result[j] }
  }

  var turtles = List<TurtleId>()
  for reading in readings {
    if @owner(reading.tag) is some(turtle) { turtles.push_unique(turtle) }
  }

  turtles
}

// Why tags alone can't say who she is.
pub type Doubt =
  | several_turtles
  // Only a tag that was just put on is known. Tags come in numbered strips, so a slip there is
  // likely to name the turtle who was tagged before her.
  | new_tag_in_use
  // Only an encounter that's still in review has her tag.
  | tag_in_review

pub type Identity = new | known(TurtleId) | doubtful(Doubt)

pub fn Register.identify(self, readings: [Reading]) -> Identity {
  claim every turtle: TurtleId {
    (result == :known(turtle)) == is_surely(@encounters, readings, turtle)
  }

  claim (result is :new) == is_stranger(@encounters, readings)

  turtles = @owners(readings)
  prove every encounter in @encounters {
    if encounter.status is :filed(other) and share_a_tag(encounter.sighting.readings, readings) {
      points_to(@encounters, readings, other) and turtles.has(other)
    }
  }

  if turtles.size > 1 { return :doubtful(:several_turtles) }
  if turtles.first() is some(turtle) {
    arrived_tagged = readings.any(reading => not reading.is_new and @owner(reading.tag) == turtle)
    return if arrived_tagged { :known(turtle) } else { :doubtful(:new_tag_in_use) }
  }

  is_waiting = @encounters.any(encounter => {
    readings.any(reading => encounter.sighting.has_tag(reading.tag))
  })

  if is_waiting { :doubtful(:tag_in_review) } else { :new }
}

// Adds an encounter, and files it unless her tags leave a doubt.
pub fn Register.record(edit self, sighting: Sighting) -> Status {
  // No other encounter is moved, so no turtles are merged.
  claim @encounters == old @encounters + [Encounter { sighting, status: result }]
  claim is_filed_by_tags(old @encounters, sighting.readings, result)

  status = @status_for(sighting.readings)
  @encounters.push(Encounter { sighting, status })
  status
}

// Adds an encounter that the patroller has doubts about, and leaves it for review.
pub fn Register.hold(edit self, sighting: Sighting) {
  claim @encounters == old @encounters + [Encounter { sighting, status: :in_review }]

  @encounters.push(Encounter { sighting })
}

spec fn is_filed_by_tags(others: [Encounter], readings: [Reading], status: Status) -> Bool {
  if is_stranger(others, readings) {
    status is :filed(_) and every other in others { other.status != status }
  } else {
    every turtle: TurtleId {
      (status == :filed(turtle)) == is_surely(others, readings, turtle)
    }
  }
}

fn Register.status_for(edit self, readings: [Reading]) -> Status {
  claim @encounters == old @encounters and @last_turtle >= old @last_turtle
  claim is_filed_by_tags(@encounters, readings, result)
  claim if result is :filed(turtle) {
    Int(turtle) <= @last_turtle and can_join(@encounters, readings, turtle)
  }

  match @identify(readings) {
    :new => :filed(@new_turtle())
    :known(turtle) => :filed(turtle)
    :doubtful(_) => :in_review
  }
}

// A number is never used again, so one that's been written down can't come to mean another turtle.
fn Register.new_turtle(edit self) -> TurtleId {
  @last_turtle += 1
  TurtleId(@last_turtle)
}

// Her sightings, from the earliest night to the latest.
pub fn Register.history(self, turtle: TurtleId) -> List<Sighting> {
  @encounters
    .filter(encounter => encounter.status == :filed(turtle))
    .map(encounter => encounter.sighting)
    .sorted_by(sighting => sighting.night)
}

// The register as it's written in a file, where it may have been edited by hand.
pub data Saved { last_turtle: Size, encounters: List<Encounter> }
pub Saved is Json { is_saved = true }

pub type Damage = shared_tag(Tag) | number_not_issued

pub Damage is Shown {
  fn text(self) -> Text {
    match self {
      :shared_tag(tag) => "{tag} belongs to two turtles"
      :number_not_issued => "a turtle's number is above last_turtle"
    }
  }
}

pub fn Register.to_saved(self) -> Saved {
  Saved { last_turtle: @last_turtle, encounters: @encounters }
}

pub fn Register.restore(take saved: Saved) -> Register {
  claim if succeeds { result.encounters == saved.encounters }

  check_encounters(saved.encounters, saved.last_turtle)
  Register { encounters: saved.encounters, last_turtle: saved.last_turtle }
}

fn check_encounters(encounters: [Encounter], last_turtle: Int) {
  claim if succeeds {
    every a in encounters {
      is_numbered_within(a, last_turtle) and every b in encounters { agree(a, b) }
    }
  }

  var owners = Map<Tag, TurtleId>()
  for at, encounter in encounters {
    invariant every done in encounters[..at] {
      is_numbered_within(done, last_turtle)
        and if done.status is :filed(turtle) {
          every reading in done.sighting.readings { owners.get(reading.tag) == turtle }
        }
    }

    :filed(turtle) = encounter.status else continue
    if Int(turtle) > last_turtle { fail Damage.number_not_issued }
    note_owner(edit owners, encounter.sighting.readings, turtle)
  }
}

// Fails if one of the tags has another owner already.
fn note_owner(edit owners: Map<Tag, TurtleId>, readings: [Reading], turtle: TurtleId) {
  claim every tag, owner in old owners { owners.get(tag) == owner }
  claim if succeeds {
    every reading in readings { owners.get(reading.tag) == turtle }
  }

  for reading in readings {
    if owners.get_or_insert(reading.tag, turtle) != turtle { fail Damage.shared_tag(reading.tag) }
  }
}
