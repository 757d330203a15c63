// The ways in which two sightings can't both be right, and of one animal.
part conflicts_spec

import time
import ./sighting { Centimeters, Sighting }
import ./tag { Tag }

// Two tapes over one shell can differ by this much.
pub const measuring_error: Centimeters = 2.0

// A shrink of up to this much is questioned, but is likelier a slack tape than another turtle.
pub const largest_small_shrink: Centimeters = 5.0

// The most that a shell may grow within this many days.
const most_growth: Centimeters = 8.0
const days_to_grow = 365

// A reason to doubt that two sightings are both right, and of one animal.
pub type Conflict =
  | species_changed
  | shell_shrank
  | shell_grew
  | nested_too_soon
  | same_night
  // This tag is on her on a night before the one when it's said to be put on.
  | worn_too_early(Tag)

pub const conflicts_besides_tags: List<Conflict> = [
  :species_changed,
  :shell_shrank,
  :shell_grew,
  :nested_too_soon,
  :same_night,
]

// Each conflict that some other sighting could have with this one.
pub fn possible_conflicts(sighting: Sighting) -> List<Conflict> {
  conflicts_besides_tags + sighting.readings.map(reading => Conflict.worn_too_early(reading.tag))
}

// The two may be in either order, since an old night's sheet can be entered late.
pub fn Conflict.is_between(self, a: Sighting, b: Sighting) -> Bool {
  claim result == is_conflict(self, a, b)

  match self {
    :species_changed => a.species != b.species
    :shell_shrank => shrinks_by_over(measuring_error, a, b)
    :shell_grew => has_leapt(a, b) or has_leapt(b, a)
    :nested_too_soon => a.nested is :yes
      and b.nested is :yes
      and days_apart(a, b) < max(a.species.min_gap, b.species.min_gap)
    :same_night => a.night == b.night
    :worn_too_early(tag) => is_put_on_later(tag, a, b) or is_put_on_later(tag, b, a)
  }
}

fn is_put_on_later(tag: Tag, earlier: Sighting, later: Sighting) -> Bool {
  earlier.night < later.night
    and later.readings.any(reading => reading.is_new and reading.tag == tag)
    and earlier.has_tag(tag)
}

// The two may be in either order.
pub fn shrinks_by_over(limit: Centimeters, a: Sighting, b: Sighting) -> Bool {
  has_shrunk(limit, a, b) or has_shrunk(limit, b, a)
}

fn has_shrunk(limit: Centimeters, earlier: Sighting, later: Sighting) -> Bool {
  earlier.night <= later.night
    and earlier.shell is some(before)
    and later.shell is some(after)
    and before - after > limit
}

fn has_leapt(earlier: Sighting, later: Sighting) -> Bool {
  earlier.shell is some(before)
    and later.shell is some(after)
    and after - before > most_growth
    and 1 <= time.days_between(earlier.night, later.night) <= days_to_grow
}

pub fn days_apart(a: Sighting, b: Sighting) -> Int { time.days_between(a.night, b.night).abs() }

// Every sighting is compared, and not just the last, so that a shell can't shrink by small steps.
pub fn nearest_in_conflict(
  conflict: Conflict,
  history: [Sighting],
  sighting: Sighting,
) -> Sighting? {
  claim (result is none) == every other in history { not is_conflict(conflict, other, sighting) }
  claim if result is some(other) {
    history.has(other) and is_conflict(conflict, other, sighting)
  }

  history
    .filter(other => conflict.is_between(other, sighting))
    .min_by(other => days_apart(other, sighting))
}

// Wording

pub fn Conflict.wording(self, a: Sighting, b: Sighting) -> Text {
  (first, second) = if a.night <= b.night { (a, b) } else { (b, a) }
  match self {
    :species_changed => "Species changed: {first.species.title} on {first.night}, {second.species.title} on {second.night}."
    :shell_shrank => "Shell shrank: {first.shell_text()} on {first.night}, {second.shell_text()} on {second.night}."
    :shell_grew =>
      "Shell grew: {first.shell_text()} on {first.night}, {second.shell_text()} on {second.night}."
    :nested_too_soon => {
      gap = days_apart(a, b).with_noun("day", "days")
      needed = max(a.species.min_gap, b.species.min_gap)
      "Nests {gap} apart, on {first.night} and {second.night}. She needs {needed} or more."
    }
    :same_night => "She's already entered for {a.night}. Did she come ashore twice?"
    :worn_too_early(tag) =>
      "{tag} was on her on {first.night}, but was put on later, on {second.night}."
  }
}
