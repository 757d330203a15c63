// Every encounter, and which turtle it's filed under. A turtle is nothing but her encounters, and a
// tag is hers if it's on one of them. So a chain of old and replacement tags needs no links of its
// own: the encounter that has both tags is the link.
part register_file, register_index, register_upgrade

import json { Json }
import ./sighting { Reading, Sighting, Values, is_in_order_of_night }
import ./tag { Tag }

pub type TurtleId = distinct Int

pub TurtleId is Shown {
  fn text(self) -> Text { "Turtle {Int(self)}" }
}

// An encounter in review is saved, but isn't in any turtle's history. One that's discarded stays
// in the file, and counts for nothing.
pub type Status = filed(TurtleId) | in_review | discarded

pub data Encounter { sighting: Sighting, status: Status = :in_review }

// `evidence` is the sighting whose tags pointed to all of these turtles.
pub data Merge {
  kept: TurtleId,
  absorbed: List<TurtleId>,
  evidence: Sighting,
  // The encounters that they had, by position, as they were just before the merge.
  originals: Map<Size, Encounter>,
  // False for a merge from the file's first version, which only saved whose each encounter was. Its
  // originals have the values from when the file was upgraded.
  is_exact: Bool = true,
  // The positions of the encounters for which that version no longer knew even that.
  forgotten: List<Size> = [],
  is_undone: Bool = false,
}

// The row that an encounter was imported from, and the file name of its sheet.
pub data Origin { sheet: Text, row: Values }

pub type Register {
  pub readonly encounters: List<Encounter> = [],
  pub readonly merges: List<Merge> = [],
  // By the encounter's position. One that was typed has none.
  pub readonly origins: Map<Size, Origin> = Map(),
  last_turtle: Size = 0,
  index: Index = Index {},
}
  // A tag belongs to one turtle only.
  claim all_agree(@encounters)
  claim every encounter in @encounters { is_numbered_within(encounter, @last_turtle) }
  claim every merge in @merges { has_sound_originals(merge, @encounters.size, @last_turtle) }
  claim is_index_of(@index, @encounters)
  claim every index, _ in @origins { index < @encounters.size }
  // Whatever becomes of an encounter, it's known which row it came from.
  claim every method {
    every index in 0..old @encounters.size { @origins.get(index) == (old @origins).get(index) }
  }
  // No encounter is ever removed, and a number that was given out stays taken.
  claim every method {
    @encounters.size >= old @encounters.size and @last_turtle >= old @last_turtle
  }
  // Whatever is done after a merge, its record of the histories stays as it was made.
  claim every method {
    @merges.size >= old @merges.size and every at, was in old @merges {
      identical(@merges[at], Merge { ..was, is_undone: @merges[at].is_undone })
    }
  }

spec fn share_a_tag(a: [Reading], b: [Reading]) -> Bool {
  any x in a {
    any y in b { x.tag == y.tag }
  }
}

spec fn agree(a: Encounter, b: Encounter) -> Bool {
  if share_a_tag(a.sighting.readings, b.sighting.readings) {
    if a.status is :filed(first) and b.status is :filed(second) { first == second }
  }
}

spec fn all_agree(encounters: [Encounter]) -> Bool {
  every a in encounters {
    every b in encounters { agree(a, b) }
  }
}

spec fn is_numbered_within(encounter: Encounter, last: Int) -> Bool {
  if encounter.status is :filed(turtle) { Int(turtle) <= last }
}

// Putting them back would give no tag two owners, and no encounter to a turtle who wasn't merged.
spec fn has_sound_originals(merge: Merge, encounters: Int, last: Int) -> Bool {
  every index, original in merge.originals {
    index < encounters
      and is_involved(merge, original)
      and is_numbered_within(original, last)
      and every _, other in merge.originals { agree(original, other) }
  }
}

pub spec fn has_worn(encounters: [Encounter], turtle: TurtleId, tag: Tag) -> Bool {
  any encounter in encounters {
    encounter.status == :filed(turtle) and any x in encounter.sighting.readings { x.tag == tag }
  }
}

pub spec fn points_to(encounters: [Encounter], readings: [Reading], turtle: TurtleId) -> Bool {
  any reading in readings { has_worn(encounters, turtle, reading.tag) }
}

pub spec fn points_to_several(encounters: [Encounter], readings: [Reading]) -> Bool {
  any first: TurtleId {
    points_to(encounters, readings, first)
      and any second: TurtleId { second != first and points_to(encounters, readings, second) }
  }
}

// None of these tags is another turtle's.
spec fn can_join(encounters: [Encounter], readings: [Reading], turtle: TurtleId) -> Bool {
  every encounter in encounters {
    if encounter.status is :filed(other) and share_a_tag(encounter.sighting.readings, readings) {
      other == turtle
    }
  }
}

pub spec fn arrived_with_tag_of(
  encounters: [Encounter],
  readings: [Reading],
  turtle: TurtleId,
) -> Bool {
  any reading in readings {
    not reading.is_new and has_worn(encounters, turtle, reading.tag)
  }
}

// She arrived with one of that turtle's tags, and has none of another's.
pub spec fn is_surely(encounters: [Encounter], readings: [Reading], turtle: TurtleId) -> Bool {
  can_join(encounters, readings, turtle) and arrived_with_tag_of(encounters, readings, turtle)
}

pub spec fn is_stranger(encounters: [Encounter], readings: [Reading]) -> Bool {
  every encounter in encounters {
    encounter.status is :discarded or not share_a_tag(encounter.sighting.readings, readings)
  }
}

spec fn is_unused(encounters: [Encounter], turtle: TurtleId) -> Bool {
  every encounter in encounters { encounter.status != :filed(turtle) }
}

pub fn Register.new() -> Register { Register {} }

pub fn Register.owner(self, tag: Tag) -> TurtleId? {
  claim every turtle: TurtleId { (result == turtle) == has_worn(@encounters, turtle, tag) }

  @index.owners.get(tag)
}

// Every tag that has an owner, in the order that they first appear among the filed encounters.
pub fn Register.known_tags(self) -> read Owners { @index.owners }

// The turtles that these tags belong to, each once.
pub fn Register.owners(self, readings: [Reading]) -> List<TurtleId> {
  claim every turtle: TurtleId {
    result.has(turtle) == points_to(@encounters, readings, turtle)
  }

  claim every i in 0..result.size {
    every j in 0..i { result[i] != result[j] }
  }

  claim every encounter in @encounters {
    if encounter.status is :filed(turtle) and share_a_tag(encounter.sighting.readings, readings) {
      points_to(@encounters, readings, turtle) and result.has(turtle)
    }
  }

  var turtles = List<TurtleId>()
  for reading in readings {
    if @owner(reading.tag) is some(turtle) { turtles.push_unique(turtle) }
  }

  turtles
}

pub fn Register.has_several_owners(self, readings: [Reading]) -> Bool {
  claim result == points_to_several(@encounters, readings)

  @owners(readings).size > 1
}

pub fn Register.has_found_tag_of(self, readings: [Reading], turtle: TurtleId) -> Bool {
  claim result == arrived_with_tag_of(@encounters, readings, turtle)

  readings.any(reading => not reading.is_new and @owner(reading.tag) == turtle)
}

// Why tags alone can't say who she is.
pub type Doubt =
  | several_turtles
  // Only a tag that was just put on is known. Tags come in numbered strips, so a slip there is
  // likely to name the turtle who was tagged before her.
  | new_tag_in_use
  // Only an encounter that's still in review has her tag.
  | tag_in_review

pub type Identity = new | known(TurtleId) | doubtful(Doubt)

pub fn Register.identify(self, readings: [Reading]) -> Identity {
  claim every turtle: TurtleId {
    (result == :known(turtle)) == is_surely(@encounters, readings, turtle)
  }

  claim (result is :new) == is_stranger(@encounters, readings)

  turtles = @owners(readings)
  if turtles.size > 1 { return :doubtful(:several_turtles) }
  if turtles.first() is some(turtle) {
    arrived_tagged = @has_found_tag_of(readings, turtle)
    return if arrived_tagged { :known(turtle) } else { :doubtful(:new_tag_in_use) }
  }

  is_in_review = readings.any(reading => @index.waiting.has(reading.tag))
  if is_in_review { :doubtful(:tag_in_review) } else { :new }
}

// Adds an encounter, and files it unless her tags leave a doubt.
pub fn Register.record(edit self, sighting: Sighting) -> Status {
  // No other encounter is moved, so no turtles are merged.
  claim @encounters == old @encounters + [Encounter { sighting, status: result }]
  claim is_filed_by_tags(old @encounters, sighting.readings, result) and @merges == old @merges
  claim if result is :filed(turtle) { is_known_or_next(old self, sighting.readings, turtle) }

  status = @status_for(sighting.readings)
  @encounters.push(Encounter { sighting, status })
  @index.add_last(@encounters)
  status
}

// Adds an encounter that the patroller has doubts about, and leaves it for review.
pub fn Register.hold(edit self, sighting: Sighting) {
  claim @encounters == old @encounters + [Encounter { sighting, status: :in_review }]
  claim @merges == old @merges

  @encounters.push(Encounter { sighting })
  @index.add_last(@encounters)
}

// Adds an encounter from a sheet, as `record` does, or as `hold` does if `is_held`.
pub fn Register.import_row(edit self, sheet: Str, sighting: Sighting, is_held: Bool) -> Status {
  claim @encounters == old @encounters + [Encounter { sighting, status: result }]
  claim @origins.get(old @encounters.size) == Origin { sheet, row: sighting.values() }
  claim @merges == old @merges
  claim if is_held {
    result is :in_review
  } else {
    is_filed_by_tags(old @encounters, sighting.readings, result)
  }

  index = @encounters.size
  if is_held { @hold(sighting) } else { _ = @record(sighting) }
  @origins[index] = Origin { sheet, row: sighting.values() }
  @encounters[index].status
}

pub spec fn is_filed_by_tags(others: [Encounter], readings: [Reading], status: Status) -> Bool {
  if is_stranger(others, readings) {
    status is :filed(turtle) and is_unused(others, turtle)
  } else {
    status is not :discarded and every turtle: TurtleId {
      (status == :filed(turtle)) == is_surely(others, readings, turtle)
    }
  }
}

// A turtle that these tags don't point to gets a number that has never been given out.
spec fn is_known_or_next(before: Register, readings: [Reading], turtle: TurtleId) -> Bool {
  points_to(before.encounters, readings, turtle) or Int(turtle) > before.last_turtle
}

fn Register.status_for(edit self, readings: [Reading]) -> Status {
  claim @encounters == old @encounters and @last_turtle >= old @last_turtle
  claim is_filed_by_tags(@encounters, readings, result)
  claim if result is :filed(turtle) {
    Int(turtle) <= @last_turtle
      and can_join(@encounters, readings, turtle)
      and is_known_or_next(old self, readings, turtle)
  }

  match @identify(readings) {
    :new => :filed(@new_turtle())
    :known(turtle) => :filed(turtle)
    :doubtful(_) => :in_review
  }
}

// A number is never used again, so one that's been written down can't come to mean another turtle.
fn Register.new_turtle(edit self) -> TurtleId {
  @last_turtle += 1
  TurtleId(@last_turtle)
}

pub fn Register.is_in_review(self, index: Size) -> Bool {
  index < @encounters.size and @encounters[index].status is :in_review
}

// Files a reviewed encounter under the one turtle that its tags point to, or else as a new one.
pub fn Register.accept(edit self, index: Size) -> TurtleId {
  require @is_in_review(index)

  claim is_same_except(old @encounters, @encounters, index) and @merges == old @merges
  claim identical(@encounters[index], Encounter {
    ..(old @encounters)[index],
    status: :filed(result),
  })

  claim points_to(old @encounters, (old @encounters)[index].sighting.readings, result)
    or is_unused(old @encounters, result)
  claim is_known_or_next(old self, (old @encounters)[index].sighting.readings, result)

  turtles = @owners(@encounters[index].sighting.readings)
  if turtles.size > 1 { panic("only a merge can file the tags of several turtles") }
  turtle = turtles.first() else @new_turtle()
  @encounters[index].status = :filed(turtle)
  @index = Index.of(@encounters)
  turtle
}

// Encounters in review, by position, and the turtle that each is to be filed under.
pub type Filings = Map<Size, TurtleId>

// Notes that these tags will be hers. If one is already promised to another turtle, it notes
// nothing and returns false.
pub fn promise_tags(edit promised: Owners, readings: [Reading], turtle: TurtleId) -> Bool {
  claim result == every reading in readings {
    if (old promised).get(reading.tag) is some(other) { other == turtle }
  }

  claim every tag: Tag {
    if result and any reading in readings { reading.tag == tag } {
      promised.get(tag) == turtle
    } else {
      promised.get(tag) == (old promised).get(tag)
    }
  }

  if readings.any(reading => promised.get(reading.tag) is some(other) and other != turtle) {
    return false
  }

  set_owner(edit promised, readings, turtle)
  true
}

// Each is surely that turtle's, and no two of them would give one tag to different turtles.
pub spec fn can_be_filed(encounters: [Encounter], filings: Filings) -> Bool {
  every index, turtle in filings {
    encounters.get(index) is some(waiting)
      and waiting.status is :in_review
      and is_surely(encounters, waiting.sighting.readings, turtle)
      and every at, owner in filings {
        if encounters.get(at) is some(other)
            and share_a_tag(waiting.sighting.readings, other.sighting.readings) {
          owner == turtle
        }
      }
  }
}

pub fn Register.can_accept_all(self, filings: Filings) -> Bool {
  claim result == can_be_filed(@encounters, filings)

  var promised: Owners = Map()
  for index, turtle in filings {
    invariant every done, owner in filings {
      _rest.has(done)
        or (@is_in_review(done) and is_noted(promised, @encounters[done].sighting.readings, owner))
    }

    invariant every tag, owner in promised {
      any done, hers in filings {
        hers == owner and @is_in_review(done) and @encounters[done].sighting.has_tag(tag)
      }
    }

    if not @is_in_review(index) { return false }
    readings = @encounters[index].sighting.readings
    if @identify(readings) != :known(turtle) { return false }
    if not promise_tags(edit promised, readings, turtle) { return false }
  }

  true
}

// Files many reviewed encounters. Calling `accept` for each would build the index each time.
pub fn Register.accept_all(edit self, filings: Filings) {
  require @can_accept_all(filings)

  // Exactly those are filed, and no value is changed.
  claim has_same_sightings(old @encounters, @encounters) and @merges == old @merges
  claim every i, was in old @encounters {
    if filings.get(i) is some(turtle) {
      @encounters[i].status == :filed(turtle)
    } else {
      @encounters[i].status == was.status
    }
  }

  for index, turtle in filings { @encounters[index].status = :filed(turtle) }
  @index = Index.of(@encounters)
}

spec fn is_same_except(before: [Encounter], after: [Encounter], index: Int) -> Bool {
  after.size == before.size
    and every i in 0..before.size { i == index or identical(after[i], before[i]) }
}

spec fn have_same_tags(a: [Reading], b: [Reading]) -> Bool {
  (every x in a {
    any y in b { x.tag == y.tag }
  })
    and every y in b {
      any x in a { x.tag == y.tag }
    }
}

fn Encounter.has_same_tags(self, readings: [Reading]) -> Bool {
  claim result == have_same_tags(@sighting.readings, readings)

  readings.all(reading => @sighting.has_tag(reading.tag))
    and @sighting.readings.all(was => readings.any(reading => reading.tag == was.tag))
}

// Each tag that she was said to arrive with is still one that she arrived with.
spec fn keeps_found_tags(before: [Reading], after: [Reading]) -> Bool {
  every x in before {
    x.is_new or any y in after { y.tag == x.tag and not y.is_new }
  }
}

pub spec fn keeps_turtle(encounters: [Encounter], index: Int, readings: [Reading]) -> Bool {
  encounters.get(index) is some(was)
    and was.status is :filed(_)
    and have_same_tags(was.sighting.readings, readings)
    and (keeps_found_tags(was.sighting.readings, readings)
      or every i in 0..encounters.size { i == index or encounters[i].status != was.status })
}

// The turtle that an encounter stays with when it's corrected, because its tags are the same.
pub fn Register.turtle_kept(self, index: Size, readings: [Reading]) -> TurtleId? {
  require index < @encounters.size

  claim (result is not none) == keeps_turtle(@encounters, index, readings)
  claim if result is some(turtle) { @encounters[index].status == :filed(turtle) }

  encounter = @encounters[index]
  :filed(turtle) = encounter.status else return none
  if not encounter.has_same_tags(readings) { return none }

  // A tag that turns out to have been put on that night no longer links her to other encounters.
  has_same_links = encounter.sighting.readings.all(was => {
    was.is_new or readings.any(reading => reading.tag == was.tag and not reading.is_new)
  })

  is_alone = every at in 0..@encounters.size {
    at == index or @encounters[at].status != :filed(turtle)
  }

  if has_same_links or is_alone { turtle } else { none }
}

// Replaces a sighting that was entered wrongly. Unless it keeps its turtle, it's filed afresh.
pub fn Register.correct(edit self, index: Size, sighting: Sighting) -> Status {
  require index < @encounters.size

  claim is_same_except(old @encounters, @encounters, index) and @merges == old @merges
  claim @encounters[index].sighting == sighting and @encounters[index].status == result
  claim if result is :filed(turtle) and result != (old @encounters)[index].status {
    is_known_or_next(old self, sighting.readings, turtle)
  }

  claim if points_to_several(old @encounters, sighting.readings) {
    result is :in_review
  } else if keeps_turtle(old @encounters, index, sighting.readings) {
    result == (old @encounters)[index].status
  } else {
    is_filed_by_tags(with_discarded(old @encounters, index), sighting.readings, result)
  }

  // A tag that she keeps counts even if it's on no other encounter, or this would be a merge.
  if @has_several_owners(sighting.readings) {
    @reopen(index, sighting)
    return :in_review
  }

  if @turtle_kept(index, sighting.readings) is some(turtle) {
    @encounters[index].sighting = sighting
    @index = Index.of(@encounters)
    return :filed(turtle)
  }

  @discard(index)
  status = @status_for(sighting.readings)
  @encounters[index] = Encounter { sighting, status }
  @index = Index.of(@encounters)
  status
}

// Takes an encounter out of any history that it's in, and leaves this sighting for review instead.
pub fn Register.reopen(edit self, index: Size, sighting: Sighting) {
  require index < @encounters.size

  claim is_same_except(old @encounters, @encounters, index) and @merges == old @merges
  claim @encounters[index].sighting == sighting and @encounters[index].status is :in_review

  @encounters[index] = Encounter { sighting }
  @index = Index.of(@encounters)
}

pub spec fn with_discarded(encounters: [Encounter], index: Int) -> [Encounter] {
  was = encounters.get(index) else return encounters
  encounters.with_item_at(index, Encounter { sighting: was.sighting, status: :discarded })
}

pub fn Register.discard(edit self, index: Size) {
  require index < @encounters.size

  claim identical(@encounters[..], with_discarded(old @encounters, index))
  claim is_same_except(old @encounters, @encounters, index) and @merges == old @merges
  claim @encounters[index].status is :discarded

  @encounters[index].status = :discarded
  @index = Index.of(@encounters)
}

// Makes one turtle of all those that a reviewed encounter's tags point to, and files it under her.
// She keeps the earliest of their numbers.
pub fn Register.merge(edit self, index: Size) -> TurtleId {
  require @is_in_review(index)

  claim has_same_sightings(old @encounters, @encounters)
  claim is_record_of(@merges[old @merges.size], old @encounters)
  claim @merges.size == old @merges.size + 1 and @merges[old @merges.size].kept == result
  claim @merges[..old @merges.size] == old @merges and @can_undo(old @merges.size)
  claim identical(@encounters[index], Encounter {
    ..(old @encounters)[index],
    status: :filed(result),
  })

  claim every turtle: TurtleId {
    is_joined = points_to(old @encounters, (old @encounters)[index].sighting.readings, turtle)
    is_joined == involves(@merges[old @merges.size], turtle)
      and if is_joined { Int(result) <= Int(turtle) }
  }

  claim every i, was in old @encounters {
    readings = (old @encounters)[index].sighting.readings
    if was.status is :filed(turtle) and points_to(old @encounters, readings, turtle) {
      @encounters[i].status == :filed(result)
    } else {
      i == index or identical(@encounters[i], was)
    }
  }

  evidence = @encounters[index].sighting
  turtles = @owners(evidence.readings)
  kept = turtles.min_by(turtle => Int(turtle)) else panic("a merge needs turtles")
  absorbed = turtles.filter(turtle => turtle != kept)
  @merges.push(Merge { kept, absorbed, evidence, originals: @encounters_under(turtles) })
  @encounters = @encounters.map(encounter => encounter.merged(turtles, kept))
  @index = Index.of(@encounters)
  @accept(index)
}

fn Register.encounters_under(self, turtles: [TurtleId]) -> Map<Size, Encounter> {
  claim every i, encounter in @encounters {
    result.has(i) == (encounter.status is :filed(turtle) and turtles.has(turtle))
  }

  claim every i, encounter in result { @encounters.get(i) == encounter }

  var found = Map<Size, Encounter>()
  for index, encounter in @encounters {
    if encounter.status is :filed(turtle) and turtles.has(turtle) { found[index] = encounter }
  }

  found
}

// Its originals are all that its turtles had among these encounters, and nothing else.
spec fn is_record_of(merge: Merge, encounters: [Encounter]) -> Bool {
  merge.is_exact
    and (every i, encounter in encounters {
      merge.originals.has(i) == is_involved(merge, encounter)
    })
    and every i, original in merge.originals { encounters.get(i) == original }
}

spec fn has_same_sightings(before: [Encounter], after: [Encounter]) -> Bool {
  after.size == before.size
    and every i in 0..before.size { after[i].sighting == before[i].sighting }
}

fn Encounter.merged(self, turtles: [TurtleId], kept: TurtleId) -> Encounter {
  var moved = copy self
  if @status is :filed(turtle) and turtles.has(turtle) { moved.status = :filed(kept) }
  moved
}

fn Merge.involves(self, turtle: TurtleId) -> Bool { @kept == turtle or @absorbed.has(turtle) }

// The encounter is filed under one of its turtles.
fn Merge.is_about(self, encounter: Encounter) -> Bool {
  encounter.status is :filed(turtle) and @involves(turtle)
}

spec fn involves(merge: Merge, turtle: TurtleId) -> Bool {
  merge.kept == turtle or merge.absorbed.has(turtle)
}

spec fn is_involved(merge: Merge, encounter: Encounter) -> Bool {
  encounter.status is :filed(turtle) and involves(merge, turtle)
}

spec fn builds_on(later: Merge, earlier: Merge) -> Bool {
  not later.is_undone and involves(later, earlier.kept)
}

// The latest merge that builds on this one, and so has to be undone first.
pub fn Register.merge_in_the_way(self, merge: Size) -> Size? {
  kept = @merges[merge].kept
  latest = try @merges.find_last_where(other => not other.is_undone and other.involves(kept))
  if latest > merge { latest } else { none }
}

// One of a merge's originals, by position, or a tag that was on one, and who has it now.
pub type Taken = encounter(Size, TurtleId) | tag(Tag, TurtleId)

// Undoing the merge would take this from a turtle who had no part in it.
spec fn would_take(merge: Merge, encounters: [Encounter], taken: Taken) -> Bool {
  merge.is_exact and match taken {
    :encounter(index, turtle) => not involves(merge, turtle)
      and merge.originals.has(index)
      and encounters.get(index)?.status == :filed(turtle)
    :tag(tag, turtle) => not involves(merge, turtle)
      and has_worn(encounters, turtle, tag)
      and any _, original in merge.originals { original.sighting.has_tag(tag) }
  }
}

spec fn takes_nothing(merge: Merge, encounters: [Encounter]) -> Bool {
  if merge.is_exact {
    every i, encounter in encounters {
      if encounter.status is :filed(turtle) and not involves(merge, turtle) {
        not merge.originals.has(i) and every _, original in merge.originals {
          not share_a_tag(original.sighting.readings, encounter.sighting.readings)
        }
      }
    }
  }
}

// The first thing that undoing a merge would take from another turtle.
pub fn Register.taken_since(self, merge: Size) -> Taken? {
  require merge < @merges.size

  claim (result is none) == takes_nothing(@merges[merge], @encounters)
  claim if result is some(taken) { would_take(@merges[merge], @encounters, taken) }

  made = @merges[merge]
  if not made.is_exact { return none }  // It only gives back what the merged turtle still has.
  for index, original in made.originals {
    if @encounters[index].status is :filed(turtle) and not made.involves(turtle) {
      return :encounter(index, turtle)
    }

    if @tag_taken(made, original.sighting.readings) is some(taken) { return taken }
  }

  none
}

// The first of these tags that belongs to a turtle who had no part in the merge.
fn Register.tag_taken(self, merge: Merge, readings: [Reading]) -> Taken? {
  claim (result is none) == every encounter in @encounters {
    if encounter.status is :filed(turtle) and not involves(merge, turtle) {
      not share_a_tag(readings, encounter.sighting.readings)
    }
  }

  for reading in readings {
    if @owner(reading.tag) is some(turtle) and not merge.involves(turtle) {
      return :tag(reading.tag, turtle)
    }
  }

  none
}

pub fn Register.can_undo(self, merge: Size) -> Bool {
  claim result
    == (merge < @merges.size
      and not @merges[merge].is_undone
      and takes_nothing(@merges[merge], @encounters)
      and every later in merge + 1..@merges.size { not builds_on(@merges[later], @merges[merge]) })

  merge < @merges.size
    and not @merges[merge].is_undone
    and @merge_in_the_way(merge) is none
    and @taken_since(merge) is none
}

// What undoing this merge gives back in place of the encounter that's now at that position. If the
// values at the merge aren't known, the encounter keeps its own, and only goes back if it's still
// with the merged turtle and has the same tags.
fn Merge.given_back(self, index: Size, now: Encounter) -> Encounter? {
  original = try @originals.get(index)
  if @is_exact { return original }
  if now.status != :filed(@kept) or not now.has_same_tags(original.sighting.readings) {
    return none
  }

  Encounter { ..now, status: original.status }
}

// The encounters that a merge joined, but that undoing it wouldn't give back.
pub fn Register.left_out_of_undo(self, merge: Size) -> List<Size> {
  require merge < @merges.size

  claim every i, encounter in @encounters {
    made = @merges[merge]
    was_joined = made.originals.has(i) or made.forgotten.has(i)
    result.has(i) == (was_joined and made.given_back(i, encounter) is none)
  }

  made = @merges[merge]
  var left_out = List<Size>()
  for index, encounter in @encounters {
    was_joined = made.originals.has(index) or made.forgotten.has(index)
    if was_joined and made.given_back(index, encounter) is none { left_out.push(index) }
  }

  left_out
}

// An encounter that an undo would change back, and what it would become.
pub data Reversal { now: Encounter, original: Encounter }

// There's one for each encounter that would lose a correction, leave review or stop being
// discarded.
pub fn Register.reversals(self, merge: Size) -> List<Reversal> {
  require merge < @merges.size

  claim every i, now in @encounters {
    if @merges[merge].given_back(i, now) is some(original) {
      result.has(Reversal { now, original })
        or (now.status is :filed(_) and now.sighting == original.sighting)
    }
  }

  claim every reversal in result {
    any i, now in @encounters {
      now == reversal.now and @merges[merge].given_back(i, now) == reversal.original
    }
  }

  var reversals = List<Reversal>()
  for index, now in @encounters {
    original = @merges[merge].given_back(index, now) else continue
    if now.status is not :filed(_) or now.sighting != original.sighting {
      reversals.push(Reversal { now, original })
    }
  }

  reversals
}

// She has the same encounters in both, with the same values and tags.
spec fn has_same_history(a: [Encounter], b: [Encounter], turtle: TurtleId) -> Bool {
  (every i, encounter in a { encounter.status != :filed(turtle) or b.get(i) == encounter })
    and every i, encounter in b { encounter.status != :filed(turtle) or a.get(i) == encounter }
}

// Gives each turtle back the history that she had. What was filed under the merged turtle since,
// including the evidence, can't be shared out without guessing, so it goes back to review.
pub fn Register.undo_merge(edit self, merge: Size) {
  require @can_undo(merge)

  spec made = (old @merges)[merge]
  claim @merges == (old @merges).with_item_at(merge, Merge { ..made, is_undone: true })
  claim @encounters.size == old @encounters.size

  // Each of its turtles has exactly the history that she had just before the merge.
  claim every before: List<Encounter> {
    every turtle: TurtleId {
      if is_record_of(made, before) and involves(made, turtle) {
        has_same_history(before, @encounters, turtle)
      }
    }
  }

  claim every turtle: TurtleId {
    involves(made, turtle) or has_same_history(old @encounters, @encounters, turtle)
  }

  claim every i, was in old @encounters {
    if made.given_back(i, was) is some(original) {
      @encounters[i] == original
    } else if is_involved(made, was) {
      @encounters[i] == Encounter { ..was, status: :in_review }
    } else {
      @encounters[i] == was
    }
  }

  undone = @merges[merge]
  @encounters =
    List.filled_by(@encounters.size, index => undone.unmerged(index, @encounters[index]))
  @merges[merge].is_undone = true
  @index = Index.of(@encounters)
}

fn Merge.unmerged(self, index: Size, now: Encounter) -> Encounter {
  if @given_back(index, now) is some(original) { return original }
  if @is_about(now) { Encounter { ..now, status: :in_review } } else { now }
}

// Undoing a merge leaves every encounter exactly as it was before.
pub fn merge_is_reversible(before: Register, index: Size) -> Bool {
  require before.is_in_review(index)

  claim result

  var register = copy before
  _ = register.merge(index)
  register.undo_merge(before.merges.size)
  register.encounters == before.encounters
}

// It has all of her sightings, and only hers.
pub spec fn is_history_of(history: [Sighting], encounters: [Encounter], turtle: TurtleId) -> Bool {
  (every encounter in encounters {
    if encounter.status == :filed(turtle) { history.has(encounter.sighting) }
  })
    and every sighting in history {
      any encounter in encounters {
        encounter.status == :filed(turtle) and encounter.sighting == sighting
      }
    }
}

// Her sightings, from the earliest night to the latest.
pub fn Register.history(self, turtle: TurtleId) -> List<Sighting> {
  claim is_history_of(result, @encounters, turtle)

  // A night that was entered twice is there twice.
  claim every sighting: Sighting {
    result.count(each => each == sighting)
      == @encounters.count(each => each.status == :filed(turtle) and each.sighting == sighting)
  }

  claim is_in_order_of_night(result)

  var history = List<Sighting>()
  if @index.visits.get(turtle) is some(positions) {
    history = positions.map(at => @encounters[at].sighting)
  }

  // The index gives what a search of every encounter would.
  spec hers = @encounters.filter(each => each.status == :filed(turtle))
  prove identical(history, hers.map(each => each.sighting)) by {
    positions_are_hers(@encounters, turtle)
  }

  history.sort_by(sighting => sighting.night)
  history
}
