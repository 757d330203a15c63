import ./samples { seen }
import ./sighting { Centimeters, Nesting }
import ./tag { Tag }

fn asked(history: [Sighting], sighting: Sighting) -> List<Text> {
  questions(history, sighting).map(question => question.wording(sighting))
}

test "an ordinary return raises no question" {
  history = [seen(0, "+A1", 100.0, :yes), seen(11, "A1")]
  expect asked(history, seen(12, "A1", each(98.0, 100.0, 104.0), :yes)).is_empty()
  expect asked([], seen(0, "")).is_empty()
}

test "a changed species is questioned" {
  expect asked([seen(0, "A1"), seen(12, "A1")], seen(24, "A1", species: :hawksbill))
    == ["Species changed: green on 2026-07-13, hawksbill on 2026-07-25."]
}

test "a shell that shrinks is questioned, even by small steps or past a night with no length" {
  history = [seen(0, "A1", 100.0), seen(12, "A1", 98.5), seen(24, "A1")]
  expect asked(history, seen(36, "A1", 97.9))
    == ["Shell shrank: 100.0 cm on 2026-07-01, 97.9 cm on 2026-08-06."]
}

test "a shell that leaps is questioned, even by small steps or past a night with no length" {
  history = [seen(0, "A1", 100.0), seen(12, "A1", 105.0), seen(24, "A1")]
  expect asked(history, seen(36, "A1", 108.1))
    == ["Shell grew: 100.0 cm on 2026-07-01, 108.1 cm on 2026-08-06."]
  expect asked(history, seen(-1, "A1", 96.9))
    == ["Shell grew: 96.9 cm on 2026-06-30, 105.0 cm on 2026-07-13."]
}

test "only nights that are 1 to 365 days apart can show a leap" {
  days = each(0, 1, 365, 366)
  (short, long) = (seen(0, "A1", 100.0), seen(days, "A1", 108.1))
  lines = if each(false, true) { asked([short], long) } else { asked([long], short) }
  expect lines.any(line => line.starts_with("Shell grew")) == (days is 1 | 365)
}

test "a night that's entered late is compared with later ones" {
  history = [seen(12, "A1", 100.0, :yes)]
  expect asked(history, seen(0, "A1", 92.0, :yes)).is_empty()
  expect asked(history, seen(11, "A1", 102.1, :yes)) == [
    "Shell shrank: 102.1 cm on 2026-07-12, 100.0 cm on 2026-07-13.",
    "Nests 1 day apart, on 2026-07-12 and 2026-07-13. She needs 9 or more.",
  ]
}

test "each species needs its own time between nests" {
  for (kind, days) in [
    (Species.green, 9),
    (:leatherback, 7),
    (:olive_ridley, 12),
    (:hawksbill, 11),
    (:loggerhead, 10),
  ] {
    history = [seen(0, "A1", none, :yes, kind)]
    expect asked(history, seen(days, "A1", none, :yes, kind)).is_empty()
    expect asked(history, seen(days - 1, "A1", none, :yes, kind)).size == 1
  }
}

test "only two certain nests are too close" {
  other = each(Nesting.no, :unsure)
  expect asked([seen(0, "A1", nested: other)], seen(1, "A1", nested: :yes)).is_empty()
  expect asked([seen(0, "A1", nested: :yes)], seen(1, "A1", nested: other)).is_empty()
}

test "a second entry for one night is questioned" {
  expect asked([seen(0, "A1")], seen(0, "A1"))
    == ["She's already entered for 2026-07-01. Did she come ashore twice?"]
}

test "a lost tag should leave a scar" {
  history = [seen(0, "+A1/+B1")]
  retagged = seen(12, "A1/+B2")
  expect asked(history, retagged)
    == ["Her right flipper had B1 on 2026-07-01. Is there no tag or scar now?"]
  expect asked(history, Sighting { ..retagged, scars: [:right] }).is_empty()
}

test "a length that's unusual for the species is questioned, even the first time" {
  expect asked([], seen(0, "", 10.4)) == ["Is 10.4 cm right? Nesting greens are 65 to 130 cm."]
  expect asked([], seen(0, "", each(65.0, 130.0))).is_empty()
  expect asked([], seen(0, "", each(64.9, 130.1))).size == 1
}

test "a tag that nobody recorded putting on her is questioned" {
  history = [seen(0, "+A1")]
  expect asked(history, seen(12, "A1/Z9"))
    == ["Z9 isn't in her history. Was it put on elsewhere, or misread?"]
  expect asked(history, seen(12, "A1/+Z9")).is_empty() and asked([], seen(12, "Z9")).is_empty()
}

test "each tag that's on her before it's put on is named, with both nights" {
  expect asked([seen(12, "+A1"), seen(24, "A1/+B2")], seen(0, "A1/B2")) == [
    "A1 was on her on 2026-07-01, but was put on later, on 2026-07-13.",
    "B2 was on her on 2026-07-01, but was put on later, on 2026-07-25.",
  ]
}

test "a tag can't be put on twice, but can be found on the night that it's put on" {
  expect asked([seen(0, "A1/+B2")], seen(12, "A1 +B2/C3"))
    .has("B2 was on her on 2026-07-01, but was put on later, on 2026-07-13.")
  expect asked([seen(0, "+A1")], seen(0, "A1"))
    == ["She's already entered for 2026-07-01. Did she come ashore twice?"]
}

test "no question hides another" {
  history = [seen(0, "A1/B1", 100.0, :yes)]
  expect asked(history, seen(0, "A1/Z9", 59.0, :yes, :hawksbill)) == [
    "Species changed: green on 2026-07-01, hawksbill on 2026-07-01.",
    "Shell shrank: 100.0 cm on 2026-07-01, 59.0 cm on 2026-07-01.",
    "Nests 0 days apart, on 2026-07-01 and 2026-07-01. She needs 11 or more.",
    "She's already entered for 2026-07-01. Did she come ashore twice?",
    "Z9 isn't in her history. Was it put on elsewhere, or misread?",
    "Is 59.0 cm right? Nesting hawksbills are 60 to 105 cm.",
  ]
}

test "a lost tag is asked about on either side, but only on her next visit" {
  history = [seen(0, "A1/B1"), Sighting { ..seen(12, "/B1"), scars: [:left] }]
  expect asked(history, seen(6, "/B1"))
    == ["Her left flipper had A1 on 2026-07-01. Is there no tag or scar now?"]
  expect asked(history, seen(each(-12, 24), "/B1")).is_empty()
}

test "each species has the range of lengths that the README gives" {
  (kind, shortest, longest) = each(
    (Species.green, 650, 1300),
    (:leatherback, 1100, 1900),
    (:olive_ridley, 500, 800),
    (:hawksbill, 600, 1050),
    (:loggerhead, 700, 1250),
  )

  for millimeters in [shortest - 1, shortest, longest, longest + 1] {
    length = ShellLength.of(Centimeters.units(millimeters))
    is_in_range = shortest <= millimeters <= longest
    expect asked([], seen(0, "", length, :no, kind)).is_empty() == is_in_range
  }
}

// Where each of three tags is, if it's on her, and whether it was put on that night.
data Flippers { places: [(Side, Bool)?; 3], has_left_scar: Bool, has_right_scar: Bool }

fn Flippers.has_scar(self, side: Side) -> Bool {
  if side is :left { @has_left_scar } else { @has_right_scar }
}

fn visit(day: Int, flippers: Flippers) -> Sighting {
  var sighting = Sighting {
    ..seen(day, ""),
    scars: Side.all.filter(side => flippers.has_scar(side)),
  }

  for at, place in flippers.places {
    (side, is_new) = place else continue
    tag = Tag.of("A{at + 1}") else panic("that's a tag")
    sighting.readings.push(Reading { tag, side, is_new })
  }

  sighting
}

test "a tag is questioned just when it's moved, or gone with no scar, since her previous visit" (
  earlier: Flippers,
  previous: Flippers,
  now: Flippers,
  later: Flippers,
) {
  lines = asked([visit(0, earlier), visit(12, previous), visit(36, later)], visit(24, now))
  var bare = List<Side>(), moves = List<Text>()
  for at, place in previous.places {
    (was, _) = place else continue
    found: Side? = if now.places[at] is some((side, false)) { side } else { none }
    if found != was and not now.has_scar(was) { bare.push(was) }
    if found is some(side) and side != was {
      moves.push("A{at + 1} changed flippers: {was.name} on 2026-07-13, {side.name} on 2026-07-25.")
    }
  }

  expect lines.filter(line => line.contains("changed flippers")) == moves
  for side in Side.all {
    about_side = lines.filter(line => line.starts_with("Her {side.name} flipper had"))
    expect about_side.size == if bare.has(side) { 1 } else { 0 }
    expect about_side.all(line => line.contains("on 2026-07-13"))
  }
}
