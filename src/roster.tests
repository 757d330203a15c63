import ./samples { night, register_of, seen }
import ./sighting { Nesting }

fn numbers(sightings: [Sighting], search: Str) -> List<Int> {
  profiles(register_of(sightings), search, night(100)).map(each => Int(each.turtle))
}

test "turtles who are due come first, the soonest at the top" {
  sightings = [
    seen(-2000, ""),
    seen(0, ""),
    seen(70, ""),
    seen(99, "", nested: :yes),
    seen(100, ""),
  ]
  expect numbers(sightings, "") == [5, 4, 3, 2, 1]
}

test "a search finds part of any tag that she has had, or her number" {
  sightings = [seen(0, "VA123"), seen(12, "VA123/+VB7"), seen(12, "VC12")]
  expect numbers(sightings, "12") == [1, 2]
  expect numbers(sightings, each("va 1", "b-7", "#1")) == [1]
  expect numbers(sightings, each("z", "#3")).is_empty()
}

test "a chain shows each flipper's tags in order" {
  history = [
    seen(0, "A1 A2"),
    seen(12, "A2 +B1/+C1"),
    Sighting { ..seen(24, "B1"), scars: [:right] },
  ]
  expect tag_chain(history, :left) == "A1, A2 → B1"
  expect tag_chain(history, :right) == "C1 → scar"
  expect tag_chain(history[..1], :right) == "never tagged"
}

test "a flipper keeps its scar, even if the next patrol didn't note it" {
  history = [Sighting { ..seen(0, "+A1"), scars: [:right] }, seen(12, "A1")]
  expect tag_chain(history, :right) == "scar"
}

test "a flipper is called never tagged only if no encounter has a tag or a scar there" (
  history: List<Sighting>,
  side: Side,
) {
  was_tagged = history.any(each => {
    each.scars.has(side) or each.readings.any(reading => reading.side == side)
  })

  expect (tag_chain(history, side) == "never tagged") != was_tagged
}

test "a history hangs together by its tags, in whatever order they were seen" {
  expect first_unlinked([seen(0, "")]) is none
  expect first_unlinked([seen(0, "A1"), seen(12, "B1"), seen(24, "A1/B1")]) is none
  expect first_unlinked([seen(0, "A1"), seen(12, "B1"), seen(24, "B1")]) == seen(12, "B1")
}

test "turtles with the same outlook are in order of date" {
  days = [-3000, -2000, 0, -10, 60, 70, 100, 99]
  expect numbers(days.map(day => seen(day, "")), "") == [8, 7, 6, 5, 4, 3, 2, 1]
}

// The list gathers every history in one pass, and not by the proved Register.history.
test "each turtle is listed once, with the history and dates that the register gives her" (
  visits: List<(u8, u8, Nesting, Species)>,
) {
  wearing = ["", "A1", "B1", "A1/+A2", "A2", "A1/B1"]
  known = register_of(visits.map(((day, tags, nested, kind)) => {
    seen(day % 101, wearing[tags % 6], none, nested, kind)
  }))

  listed = profiles(known, "", night(100))
  filed = known.encounters.filter_map(each => if each.status is :filed(hers) { hers } else { none })
  expect listed.size == Set.of(filed).size
  expect Set.of(listed.map(each => each.turtle)) == Set.of(filed)
  for each in listed {
    history = known.history(each.turtle)
    expect each.encounters.map(index => known.encounters[index].sighting) == history
    expect each.outlook == outlook(history, night(100)) and each.species == species_of(history)
  }
}
