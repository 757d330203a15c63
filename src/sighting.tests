test "the night changes at 6 p.m. in Costa Rica" {
  for (now, night) in [
    ("2027-01-07T03:00:00-06:00", "2027-01-06"),
    ("2027-01-07T17:59:59-06:00", "2027-01-06"),
    ("2027-01-07T18:00:00-06:00", "2027-01-07"),
  ] {
    expect latest_night(time.parse(now) else panic("that's a time")) == Date.parse(night)
  }
}
