// When a turtle may next be expected.
import time { Date, YearMonth }
import ./sighting { Night, Sighting, is_in_order_of_night }
import ./species { Species }

// A turtle who turns back without nesting tries again within this many nights.
const retry_nights = 3

// Patrols miss some nests, so her season isn't taken to be over until this long after a sighting.
const season_days = 60

pub data Window { first: Date, last: Date }

pub type Outlook =
  | this_season(Window)
  // Her window has passed with no sighting, but she may still be about.
  | missed(Window)
  | later_season(YearMonth, YearMonth)
  // She was expected in a season up to this month.
  | long_absent(YearMonth)

spec fn times_seen(history: [Sighting], kind: Species) -> Int {
  history.count(sighting => sighting.species == kind)
}

// The one that she was most often recorded as, so that one mistake doesn't change it. A tie goes to
// the earliest.
pub fn species_of(history: [Sighting]) -> Species {
  require history.size > 0

  claim never panics
  claim any at in 0..history.size {
    history[at].species == result and every i, other in history {
      lead = times_seen(history, result) - times_seen(history, other.species)
      lead > 0 or (lead == 0 and at <= i)
    }
  }

  usual = history.min_by(sighting => -history.count(other => other.species == sighting.species))
  usual?.species else panic("a turtle has at least one sighting")
}

spec fn days_from(from: Date, to: Date) -> Int { to.day_number() - from.day_number() }

spec fn spans(window: Window, from: Night, first: Int, last: Int) -> Bool {
  days_from(from, window.first) == first and days_from(from, window.last) == last
}

spec fn is_latest_nest(history: [Sighting], nest: Sighting) -> Bool {
  nest.nested is :yes
    and every other in history { other.nested is not :yes or other.night <= nest.night }
}

// The nights on which she's due, in the words of README.md and NOTES.md.
spec fn is_due_in(window: Window, history: [Sighting], last: Sighting, kind: Species) -> Bool {
  if any nest in history {
    nest.nested is :yes and days_from(nest.night, last.night) < kind.min_gap
  } {
    every nest in history {
      if is_latest_nest(history, nest) { spans(window, nest.night, kind.min_gap, kind.max_gap) }
    }
  } else {
    spans(window, last.night, 1, if last.nested is :no { 3 } else { kind.max_gap })
  }
}

// A patrol isn't sent for no nights, for nights that are past, or before she could nest again.
spec fn is_worth_patrolling(window: Window, history: [Sighting], kind: Species) -> Bool {
  window.first <= window.last and every seen in history {
    days_from(seen.night, window.first) >= if seen.nested is :yes { kind.min_gap } else { 1 }
  }
}

spec fn is_years_after(month: YearMonth, night: Night, years: Int) -> Bool {
  month.year == night.year + years and month.month == night.month
}

// `history` is in order of night.
pub fn outlook(history: [Sighting], latest_night: Date) -> Outlook {
  require history.size > 0

  spec final = history[history.size - 1]
  spec hers = species_of(history)
  spec days_away = days_from(final.night, latest_night)
  claim never panics
  claim if is_in_order_of_night(history) and result is :this_season(window) | :missed(window) {
    is_due_in(window, history, final, hers) and is_worth_patrolling(window, history, hers)
  }

  claim match result {
    :this_season(window) => latest_night <= window.last
    :missed(window) => latest_night > window.last and days_away <= 60
    :later_season(first, until) => days_away > 60
      and is_years_after(first, final.night, hers.years_away.0)
      and is_years_after(until, final.night, hers.years_away.1)
      and (latest_night.year, latest_night.month) <= (until.year, until.month)
    :long_absent(until) => is_years_after(until, final.night, hers.years_away.1)
      and (latest_night.year, latest_night.month) > (until.year, until.month)
  }

  last = history[history.size - 1]
  kind = species_of(history)
  window = next_visit(history, last, kind)
  if latest_night <= window.last { return :this_season(window) }
  if latest_night <= days_after(last.night, season_days) { return :missed(window) }

  (soonest, latest) = kind.years_away
  until = years_after(last.night, latest)
  if latest_night > until.last_day() { return :long_absent(until) }
  :later_season(years_after(last.night, soonest), until)
}

fn next_visit(history: [Sighting], last: Sighting, kind: Species) -> Window {
  claim if is_in_order_of_night(history) and history.last() == last {
    is_due_in(result, history, last, kind) and is_worth_patrolling(result, history, kind)
  }

  // A visit before her next clutch could be ready doesn't change when that's due.
  if history.last_where(sighting => sighting.nested is :yes) is some(nest)
      and last.night < days_after(nest.night, kind.min_gap) {
    return Window {
      first: days_after(nest.night, kind.min_gap),
      last: days_after(nest.night, kind.max_gap),
    }
  }

  wait = if last.nested is :no { retry_nights } else { kind.max_gap }
  Window { first: days_after(last.night, 1), last: days_after(last.night, wait) }
}

fn days_after(night: Night, days: Int) -> Date {
  claim days_from(night, result) == days

  night.plus_days(days) else panic("a Night is centuries before the last date")
}

fn years_after(night: Night, years: Int) -> YearMonth {
  claim is_years_after(result, night, years)

  night.year_month().plus_months(years * 12) else panic("a Night is centuries before the last date")
}

pub Outlook is Shown {
  fn text(self) -> Text {
    match self {
      :this_season(window) => "{window.first} to {window.last}"
      :missed(window) => "overdue since {window.last}"
      :later_season(first, last) => "season {first} to {last}"
      :long_absent(month) => "overdue since {month}"
    }
  }
}

// Sorts those that a patrol is likeliest to meet first.
pub fn Outlook.rank(self) -> (Int, Int) {
  match self {
    :this_season(window) => (0, window.first.day_number())
    :missed(window) => (1, -window.last.day_number())
    :later_season(first, _) => (2, first.first_day().day_number())
    :long_absent(month) => (3, -month.first_day().day_number())
  }
}
