import ./samples { night, register_of, seen }

fn numbers(sightings: [Sighting], search: Str) -> List<Int> {
  profiles(register_of(sightings), search, night(100)).map(each => Int(each.turtle))
}

test "turtles who are due come first, the soonest at the top" {
  sightings = [
    seen(-2000, ""),
    seen(0, ""),
    seen(70, ""),
    seen(99, "", nested: :yes),
    seen(100, ""),
  ]
  expect numbers(sightings, "") == [5, 4, 3, 2, 1]
}

test "a search finds part of any tag that she has had, or her number" {
  sightings = [seen(0, "VA123"), seen(12, "VA123/+VB7"), seen(12, "VC12")]
  expect numbers(sightings, "12") == [1, 2]
  expect numbers(sightings, each("va 1", "b-7", "#1")) == [1]
  expect numbers(sightings, each("z", "#3")).is_empty()
}

test "a chain shows each flipper's tags in order" {
  history = [
    seen(0, "A1 A2"),
    seen(12, "A2 +B1/+C1"),
    Sighting { ..seen(24, "B1"), scars: [:right] },
  ]
  expect tag_chain(history, :left) == "A1, A2 → B1"
  expect tag_chain(history, :right) == "C1 → scar"
  expect tag_chain(history[..1], :right) == "never tagged"
}

test "a history hangs together by its tags, in whatever order they were seen" {
  expect first_unlinked([seen(0, "")]) is none
  expect first_unlinked([seen(0, "A1"), seen(12, "B1"), seen(24, "A1/B1")]) is none
  expect first_unlinked([seen(0, "A1"), seen(12, "B1"), seen(24, "B1")]) == seen(12, "B1")
}
