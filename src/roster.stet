// The list of known turtles, with those who are due first.
import time { Date }
import ./outlook { Outlook, outlook, species_of }
import ./register { Register, TurtleId }
import ./sighting { Side, Sighting }
import ./species { Species }
import ./tag { Tag }

pub data Profile {
  turtle: TurtleId,
  species: Species,
  // Positions in the register, in order of night.
  encounters: List<Size>,
  // The newest comes first.
  tags: List<Tag>,
  outlook: Outlook,
}

// `search` is part of a tag, or # and a turtle's number. A blank one finds every turtle.
pub fn profiles(register: Register, search: Str, latest_night: Date) -> List<Profile> {
  var by_turtle = Map<TurtleId, List<Size>>()
  for index, encounter in register.encounters {
    if encounter.status is :filed(turtle) { by_turtle.get_or_insert(turtle, []).push(index) }
  }

  wanted = tag.normalize(search)
  var found = List<Profile>()
  for turtle, indexes in by_turtle {
    is_wanted = wanted.is_empty() or wanted == "#{Int(turtle)}" or indexes.any(index => {
      register.encounters[index].sighting.readings.any(reading => reading.tag.contains(wanted))
    })

    if is_wanted { found.push(profile(register, turtle, indexes, latest_night)) }
  }

  found.sort_by(each => (each.outlook.rank(), Int(each.turtle)))
  found
}

fn profile(register: Register, turtle: TurtleId, indexes: [Size], latest_night: Date) -> Profile {
  encounters = indexes.sorted_by(index => register.encounters[index].sighting.night)
  history = encounters.map(index => register.encounters[index].sighting)
  var tags = List<Tag>()
  for sighting in reverse history {
    for reading in reverse sighting.readings { tags.push_unique(reading.tag) }
  }

  Profile {
    turtle,
    species: species_of(history),
    encounters,
    tags,
    outlook: outlook(history, latest_night),
  }
}

// The tags that one flipper has had, in the order that they appeared, as in "A1 → B2 → scar".
pub fn tag_chain(history: [Sighting], side: Side) -> Text {
  var links = List<Text>(), listed = Set<Tag>()
  for sighting in history {
    for is_new in [false, true] {
      tags = sighting.tags_on(side, is_new).filter(code => not listed.has(code))
      listed.extend(tags)
      if not tags.is_empty() { links.push(tags.join(", ")) }
    }
  }

  if history.last() is some(last)
      and last.scars.has(side)
      and not last.readings.any(reading => reading.side == side) {
    links.push("scar")
  }

  if not links.is_empty() { return links.join(" → ") }
  if history.any(sighting => sighting.scars.has(side)) { "scar" } else { "never tagged" }
}

// The earliest sighting that no chain of tags joins to her first one. There's only such a sighting
// if the encounter that linked them was corrected or taken away, so it may be of another turtle.
pub fn first_unlinked(history: [Sighting]) -> Sighting? {
  var linked = Set.of((try history.first()).readings.map(reading => reading.tag))
  var rest = copy history[1..]
  while rest.find_where(each => each.readings.any(reading => linked.has(reading.tag))) is some(at) {
    linked.extend(rest.remove(at).readings.map(reading => reading.tag))
  }

  rest.first()
}
