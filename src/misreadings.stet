// Suggests what a patroller may really have seen. Nothing here changes a sighting by itself.
import ./conflicts {
  Conflict, days_apart, is_conflict, is_implausible, largest_small_shrink, measuring_error,
  possible_conflicts, shrinks_by_over,
}
import ./questions { is_ordinary, is_usual }
import ./register { Owners, Register, TurtleId }
import ./sighting { Centimeters, ShellLength, Sighting }
import ./slips { Slip }
import ./tag { Tag }

// More than a few would be no help.
const most_tags_suggested = 3

pub data Suggestion { wording: Text, corrected: Sighting }

// Every tag that she arrived with is on record, and none of her tags are two turtles'.
pub spec fn has_only_known_tags(register: Register, sighting: Sighting) -> Bool {
  (every reading in sighting.readings { reading.is_new or register.owner(reading.tag) is not none })
    and register.owners(sighting.readings).size <= 1
}

spec fn is_known_with_no_leap(register: Register, sighting: Sighting) -> Bool {
  register.identify(sighting.readings) is :known(turtle)
    and every other in register.history(turtle) { not is_conflict(:shell_grew, other, sighting) }
}

// `history` is that of the turtle that the sighting would be filed under as it is.
pub fn suggest(register: Register, history: [Sighting], sighting: Sighting) -> List<Suggestion> {
  claim if is_ordinary(history, sighting) and has_only_known_tags(register, sighting) {
    result.is_empty()
  }

  var suggestions = likely_tags(register, history, sighting)
  if likely_length(history, sighting) is some(length) {
    suggestions.push(Suggestion {
      wording: "{sighting.shell_text()} may be {length} cm, which fits her history.",
      corrected: Sighting { ..sighting, shell: length },
    })
  }

  suggestions
}

// How closely a sighting has to fit her history. A tag that's gone or has moved never counts.
table Fit              | most_shrink: Centimeters {
  fully                | measuring_error
  but_for_small_shrink | largest_small_shrink
  in_length            | measuring_error
}

fn fits(history: [Sighting], sighting: Sighting, fit: Fit) -> Bool {
  claim if fit is :fully {
    result == every other in history { not is_implausible(other, sighting) }
  }

  claim if fit is :in_length {
    result == every other in history {
      not is_conflict(:shell_shrank, other, sighting)
        and not is_conflict(:shell_grew, other, sighting)
    }
  }

  claim if result {
    every other in history { not is_conflict(:shell_grew, other, sighting) }
  }

  var besides_length: List<Conflict> = if fit is :in_length {
    []
  } else {
    possible_conflicts(sighting)
  }

  besides_length.retain(conflict => conflict is not :shell_shrank | :shell_grew)
  not history.any(other => {
    shrinks_by_over(fit.most_shrink, other, sighting)
      or Conflict.shell_grew.is_between(other, sighting)
      or besides_length.any(conflict => conflict.is_between(other, sighting))
  })
}

// Tags

// A tag on record that the reading at `index` could be a slip for.
data NearTag { index: Size, tag: Tag, turtle: TurtleId, slip: Slip }

// The likeliest few ways to mend one tag, so that the sighting is one turtle's and could be hers.
pub fn likely_tags(
  register: Register,
  history: [Sighting],
  sighting: Sighting,
) -> List<Suggestion> {
  claim if is_ordinary(history, sighting) and has_only_known_tags(register, sighting) {
    result.is_empty()
  }

  claim every suggestion in result { is_known_with_no_leap(register, suggestion.corrected) }

  owners = register.owners(sighting.readings)
  candidates = doubted_tags(register, history, sighting, owners)
    .flat_map(index => near_tags(register, sighting, index))

  var suggestions = List<Suggestion>()
  for near in likeliest_first(candidates, owners) {
    if suggestions.size == most_tags_suggested { break }
    if with_near_tag(register, sighting, near) is some(corrected) {
      suggestions.push(Suggestion { wording: near.wording(sighting), corrected })
    }
  }

  suggestions
}

// The positions of the found tags that may be misread. One that a turtle has is only doubted if the
// sighting has another's too, or doesn't fit her history. `owners` are those of all its tags.
fn doubted_tags(
  register: Register,
  history: [Sighting],
  sighting: Sighting,
  owners: [TurtleId],
) -> List<Size> {
  is_in_doubt = owners.size > 1 or not fits(history, sighting, :fully)
  var doubted = List<Size>()
  for index, reading in sighting.readings {
    if not reading.is_new and (is_in_doubt or register.owner(reading.tag) is none) {
      doubted.push(index)
    }
  }

  doubted
}

fn near_tags(register: Register, sighting: Sighting, index: Size) -> List<NearTag> {
  typed = sighting.readings[index].tag
  owners = register.known_tags()
  var found = List<NearTag>()
  for at in worth_comparing(owners, typed) {
    known = owners.key_at(at)
    if slips.between(typed, known) is some(slip) and not sighting.has_tag(known) {
      found.push(NearTag { index, tag: known, turtle: owners.value_at(at), slip })
    }
  }

  found
}

// The positions, in order, of the known tags that may be one slip from this one. They're looked up,
// unless it's so long or they're so few that it's quicker to compare them all.
fn worth_comparing(owners: Owners, typed: Tag) -> List<Int> {
  var positions = List<Int>()
  is_looked_up = slips.each_near(typed, owners.size, code => {
    if code.utf8() is some(text) and owners.position(text) is some(at) { positions.push_unique(at) }
  })

  if is_looked_up { positions.sorted() } else { List.filled_by(owners.size, at => at) }
}

// `owners` are the turtles that the sighting's tags already point to.
fn likeliest_first(take candidates: List<NearTag>, owners: [TurtleId]) -> List<NearTag> {
  // Tags are numbered in series, so most differ from dozens of others by some one character. That's
  // only worth saying if another of her tags points to the same turtle.
  candidates.retain(near => near.slip is not :one_wrong or owners.has(near.turtle))
  candidates.sort_by(near => (not owners.has(near.turtle), Int(near.slip)))
  candidates
}

// The sighting with that tag, if it would then be that turtle's and fit her history. In place of a
// tag that no turtle has, a small shrink is let by, or the slip could make a second turtle unasked.
fn with_near_tag(register: Register, sighting: Sighting, near: NearTag) -> Sighting? {
  var corrected = copy sighting
  typed = replace(edit corrected.readings[near.index].tag, near.tag)
  if register.identify(corrected.readings) != :known(near.turtle) { return none }

  fit: Fit = if register.owner(typed) is none { :but_for_small_shrink } else { :fully }
  if fits(register.history(near.turtle), corrected, fit) { corrected } else { none }
}

fn NearTag.wording(self, sighting: Sighting) -> Text {
  "{sighting.readings[@index].tag} may be {@tag} of {@turtle}: {@slip.wording}."
}

// Lengths

// A length that's one telling slip from a doubtful one, and agrees with her nearest measurement.
fn likely_length(history: [Sighting], sighting: Sighting) -> ShellLength? {
  claim if is_ordinary(history, sighting) { result is none }

  // Advice that's taken mustn't spread another night's slip.
  claim if result is some(length) {
    mended = Sighting { ..sighting, shell: length }
    every other in history {
      not is_conflict(:shell_shrank, other, mended) and not is_conflict(:shell_grew, other, mended)
    }
  }

  typed = try sighting.shell
  if is_usual(typed, sighting.species) and fits(history, sighting, :in_length) { return none }

  measured = history.filter(other => other.shell is not none)
  expected = try measured.min_by(other => days_apart(other, sighting))?.shell

  var candidates = List<ShellLength>(), corrected = copy sighting
  for offset in -measuring_error.units..=measuring_error.units {
    length = ShellLength.of(Centimeters.units(expected.units + offset)) else continue

    // A small change would only nudge the length past the question.
    if (length.units - typed.units).abs() <= measuring_error.units { continue }
    corrected.shell = length
    if slips.between("{typed.units}", "{length.units}") is some(slip)
        and slip is not :one_wrong
        and fits(history, corrected, :in_length) {
      candidates.push(length)
    }
  }

  candidates.min_by(length => (length.units - expected.units).abs())
}
