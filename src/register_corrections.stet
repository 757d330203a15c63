// Correcting an encounter, sending it to review and discarding it.
part of register

spec fn have_same_tags(a: [Reading], b: [Reading]) -> Bool {
  (every x in a {
    any y in b { x.tag == y.tag }
  })
    and every y in b {
      any x in a { x.tag == y.tag }
    }
}

fn Encounter.has_same_tags(self, readings: [Reading]) -> Bool {
  claim result == have_same_tags(@sighting.readings, readings)

  readings.all(reading => @sighting.has_tag(reading.tag))
    and @sighting.readings.all(was => readings.any(reading => reading.tag == was.tag))
}

// Each tag that she was said to arrive with is still one that she arrived with.
spec fn keeps_found_tags(before: [Reading], after: [Reading]) -> Bool {
  every x in before {
    x.is_new or any y in after { y.tag == x.tag and not y.is_new }
  }
}

pub spec fn keeps_turtle(encounters: [Encounter], index: Int, readings: [Reading]) -> Bool {
  encounters.get(index) is some(was)
    and was.status is :filed(_)
    and have_same_tags(was.sighting.readings, readings)
    and (keeps_found_tags(was.sighting.readings, readings)
      or every i in 0..encounters.size { i == index or encounters[i].status != was.status })
}

// The turtle that an encounter stays with when it's corrected, because its tags are the same.
pub fn Register.turtle_kept(self, index: Size, readings: [Reading]) -> TurtleId? {
  require index < @encounters.size

  claim (result is not none) == keeps_turtle(@encounters, index, readings)
  claim if result is some(turtle) { @encounters[index].status == :filed(turtle) }

  encounter = @encounters[index]
  :filed(turtle) = encounter.status else return none
  if not encounter.has_same_tags(readings) { return none }

  // A tag that turns out to have been put on that night no longer links her to other encounters.
  has_same_links = encounter.sighting.readings.all(was => {
    was.is_new or readings.any(reading => reading.tag == was.tag and not reading.is_new)
  })

  is_alone = every at in 0..@encounters.size {
    at == index or @encounters[at].status != :filed(turtle)
  }

  if has_same_links or is_alone { turtle } else { none }
}

// Replaces a sighting that was entered wrongly. Unless it keeps its turtle, it's filed afresh.
pub fn Register.correct(edit self, index: Size, sighting: Sighting) -> Status {
  require index < @encounters.size

  claim is_same_except(old @encounters, @encounters, index) and @merges == old @merges
  claim @encounters[index].sighting == sighting and @encounters[index].status == result
  claim if result is :filed(turtle) and result != (old @encounters)[index].status {
    is_known_or_next(old self, sighting.readings, turtle)
  }

  claim if points_to_several(old @encounters, sighting.readings) {
    result is :in_review
  } else if keeps_turtle(old @encounters, index, sighting.readings) {
    result == (old @encounters)[index].status
  } else {
    is_filed_by_tags(with_discarded(old @encounters, index), sighting.readings, result)
  }

  // A tag that she keeps counts even if it's on no other encounter, or this would be a merge.
  if @has_several_owners(sighting.readings) {
    @reopen(index, sighting)
    return :in_review
  }

  if @turtle_kept(index, sighting.readings) is some(turtle) {
    @encounters[index].sighting = sighting
    @index = Index.of(@encounters)
    return :filed(turtle)
  }

  @discard(index)
  status = @status_for(sighting.readings)
  @encounters[index] = Encounter { sighting, status }
  @index = Index.of(@encounters)
  status
}

// Takes an encounter out of any history that it's in, and leaves this sighting for review instead.
pub fn Register.reopen(edit self, index: Size, sighting: Sighting) {
  require index < @encounters.size

  claim is_same_except(old @encounters, @encounters, index) and @merges == old @merges
  claim @encounters[index].sighting == sighting and @encounters[index].status is :in_review

  @encounters[index] = Encounter { sighting }
  @index = Index.of(@encounters)
}

pub spec fn with_discarded(encounters: [Encounter], index: Int) -> [Encounter] {
  was = encounters.get(index) else return encounters
  encounters.with_item_at(index, Encounter { sighting: was.sighting, status: :discarded })
}

pub fn Register.discard(edit self, index: Size) {
  require index < @encounters.size

  claim identical(@encounters[..], with_discarded(old @encounters, index))
  claim is_same_except(old @encounters, @encounters, index) and @merges == old @merges
  claim @encounters[index].status is :discarded

  @encounters[index].status = :discarded
  @index = Index.of(@encounters)
}
