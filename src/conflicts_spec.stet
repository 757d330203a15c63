// What the claims mean by a conflict. The code never uses these, so that one slip can't change
// both.
part of conflicts

// What must never get into a history unasked, in the README's words.
pub spec fn is_conflict(conflict: Conflict, a: Sighting, b: Sighting) -> Bool {
  days = b.night.day_number() - a.night.day_number()
  match conflict {
    :species_changed => a.species != b.species
    :shell_shrank => a.shell is some(x)
      and b.shell is some(y)
      and ((days >= 0 and x - y > 2.0) or (days <= 0 and y - x > 2.0))
    :shell_grew => a.shell is some(x)
      and b.shell is some(y)
      and ((1 <= days <= 365 and y - x > 8.0) or (1 <= -days <= 365 and x - y > 8.0))
    :nested_too_soon => a.nested is :yes
      and b.nested is :yes
      and (days.abs() < a.species.min_gap or days.abs() < b.species.min_gap)
    :same_night => days == 0
    :worn_too_early(tag) => (any x in a.readings {
      any y in b.readings {
        x.tag == tag and y.tag == tag and ((days > 0 and y.is_new) or (days < 0 and x.is_new))
      }
    })
  }
}

pub spec fn is_implausible(a: Sighting, b: Sighting) -> Bool {
  is_conflict(:species_changed, a, b)
    or is_conflict(:shell_shrank, a, b)
    or is_conflict(:shell_grew, a, b)
    or is_conflict(:nested_too_soon, a, b)
    or is_conflict(:same_night, a, b)
    or any reading in b.readings { is_conflict(:worn_too_early(reading.tag), a, b) }
}
