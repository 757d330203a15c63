import ./conflicts { Conflict }
import ./samples { night, seen }
import ./sighting { Nesting }

fn expected(history: [Sighting], day: Int) -> Text { "{outlook(history, night(day))}" }

test "after a nest she's due again, then overdue, then away for years" {
  history = [seen(0, "A1", nested: :yes)]
  expect expected(history, each(0, 16)) == "2026-07-10 to 2026-07-17"
  expect expected(history, each(17, 60)) == "overdue since 2026-07-17"
  expect expected(history, each(61, 1491)) == "season 2028-07 to 2030-07"
  expect expected(history, 1492) == "overdue since 2030-07"
}

test "after turning back she's due within nights" {
  expect expected([seen(0, "A1", nested: :yes), seen(11, "A1")], 11) == "2026-07-13 to 2026-07-15"
}

test "a visit soon after a nest doesn't move the next one" {
  history = [seen(0, "A1", nested: :yes), seen(each(0, 8), "A1")]
  expect expected(history, 8) == "2026-07-10 to 2026-07-17"
}

test "if nobody knows whether she nested, the window covers both" {
  expect expected([seen(0, "A1", nested: :unsure)], 0) == "2026-07-02 to 2026-07-17"
}

test "one wrong species doesn't change hers" {
  wrong = seen(12, "A1", species: :hawksbill)
  expect species_of([seen(0, "A1"), wrong]) == :green
  expect species_of([wrong, seen(24, "A1"), seen(36, "A1")]) == :green
}

test "the last night that a file can hold has an outlook" {
  far = Night.of(Date.of(9000, 12, 31) else panic("a date")) else panic("a night")
  expect expected([Sighting { ..seen(0, ""), night: far }], 0) == "9001-01-01 to 9001-01-03"
}

test "a nest on an expected night is never questioned as too soon" (
  kind: Species,
  visits: List<(u8, Nesting)>,
) {
  history = visits
    .map(((day, nested)) => seen(day % 40, "", none, nested, kind))
    .sorted_by(sighting => sighting.night)
  last = history.last() else return
  :this_season(window) = outlook(history, last.night) else panic("she was just seen")
  expect last.night < window.first <= window.last
  nest = seen(time.days_between(night(0), window.first), "", none, :yes, kind)
  expect not history.any(other => Conflict.nested_too_soon.is_between(other, nest))
}

// The claims read these figures from the same table as the code does.
test "each species is due when the README says" {
  (kind, nights, seasons) = each(
    (Species.green, "2026-07-10 to 2026-07-17", "season 2028-07 to 2030-07"),
    (:leatherback, "2026-07-08 to 2026-07-14", "season 2028-07 to 2030-07"),
    (:olive_ridley, "2026-07-13 to 2026-07-31", "season 2027-07 to 2028-07"),
    (:hawksbill, "2026-07-12 to 2026-07-21", "season 2028-07 to 2030-07"),
    (:loggerhead, "2026-07-11 to 2026-07-18", "season 2028-07 to 2029-07"),
  )

  history = [seen(0, "A1", none, :yes, kind)]
  expect expected(history, 0) == nights and expected(history, 61) == seasons
}
