import ./samples { seen }

test "the night changes at 6 p.m. in Costa Rica" {
  for (now, night) in [
    ("2027-01-07T03:00:00-06:00", "2027-01-06"),
    ("2027-01-07T17:59:59-06:00", "2027-01-06"),
    ("2027-01-07T18:00:00-06:00", "2027-01-07"),
  ] {
    expect latest_night(time.parse(now) else panic("that's a time")) == Date.parse(night)
  }
}

test "only the order of a field's tags, or of the scars, makes no difference to the values" {
  one = Sighting { ..seen(0, "A1 A2 +B1/C1", 100.0), scars: [:left, :right] }
  same = Sighting { ..seen(0, "+B1 A2 A1/C1", 100.0), scars: [:right, :left] }
  other = each(
    Sighting { ..one, readings: samples.readings("A1 A2 B1/C1") },
    Sighting { ..one, readings: samples.readings("A1 +B1/A2 C1") },
    Sighting { ..one, night: samples.night(1) },
    Sighting { ..one, species: :hawksbill },
    Sighting { ..one, scars: [:left] },
    Sighting { ..one, shell: none },
    Sighting { ..one, nested: :unsure },
  )

  expect one.values() == same.values() and one.values() != other.values()
}
