// When a turtle may next be expected.
import time { Date, YearMonth }
import ./sighting { Night, Sighting }
import ./species { Species }

// A turtle who turns back without nesting tries again within this many nights.
const retry_nights = 3

// Patrols miss some nests, so her season isn't taken to be over until this long after a sighting.
const season_days = 60

pub data Window { first: Date, last: Date }

pub type Outlook =
  | this_season(Window)
  // Her window has passed with no sighting, but she may still be about.
  | missed(Window)
  | later_season(YearMonth, YearMonth)
  // She was expected in a season up to this month.
  | long_absent(YearMonth)

// The one that she was most often recorded as, so that one mistake doesn't change it. A tie goes to
// the earliest.
pub fn species_of(history: [Sighting]) -> Species {
  usual = history.min_by(sighting => -history.count(other => other.species == sighting.species))
  usual?.species else panic("a turtle has at least one sighting")
}

// `history` is in order of night.
pub fn outlook(history: [Sighting], latest_night: Date) -> Outlook {
  last = history.last() else panic("a turtle has at least one sighting")
  kind = species_of(history)
  window = next_visit(history, last, kind)
  if latest_night <= window.last { return :this_season(window) }
  if latest_night <= days_after(last.night, season_days) { return :missed(window) }

  (soonest, latest) = kind.years_away
  until = years_after(last.night, latest)
  if latest_night > until.last_day() { return :long_absent(until) }
  :later_season(years_after(last.night, soonest), until)
}

fn next_visit(history: [Sighting], last: Sighting, kind: Species) -> Window {
  // A visit before her next clutch could be ready doesn't change when that's due.
  if history.last_where(sighting => sighting.nested is :yes) is some(nest)
      and last.night < days_after(nest.night, kind.min_gap) {
    return Window {
      first: days_after(nest.night, kind.min_gap),
      last: days_after(nest.night, kind.max_gap),
    }
  }

  wait = if last.nested is :no { retry_nights } else { kind.max_gap }
  Window { first: days_after(last.night, 1), last: days_after(last.night, wait) }
}

fn days_after(night: Night, days: Int) -> Date {
  night.plus_days(days) else panic("a Night is centuries before the last date")
}

fn years_after(night: Night, years: Int) -> YearMonth {
  night.year_month().plus_months(years * 12) else panic("a Night is centuries before the last date")
}

pub Outlook is Shown {
  fn text(self) -> Text {
    match self {
      :this_season(window) => "{window.first} to {window.last}"
      :missed(window) => "overdue since {window.last}"
      :later_season(first, last) => "season {first} to {last}"
      :long_absent(month) => "overdue since {month}"
    }
  }
}

// Sorts those that a patrol is likeliest to meet first.
pub fn Outlook.rank(self) -> (Int, Int) {
  match self {
    :this_season(window) => (0, window.first.day_number())
    :missed(window) => (1, -window.last.day_number())
    :later_season(first, _) => (2, first.first_day().day_number())
    :long_absent(month) => (3, -month.first_day().day_number())
  }
}
