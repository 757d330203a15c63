// What to ask about a sighting that doesn't fit a turtle's history. A question never refuses a
// sighting, since it may be the history that's wrong.
import time
import ./sighting { Centimeters, Night, Reading, ShellLength, Side, Sighting }
import ./species { Species }
import ./tag { Tag }

// Two tapes over one shell can differ by this much.
pub const measuring_error: Centimeters = 2.0

// A shrink of up to this much is questioned, but is likelier a slack tape than another turtle.
pub const largest_small_shrink: Centimeters = 5.0

// The most that a shell may grow within this many days.
const most_growth: Centimeters = 8.0
const days_to_grow = 365

// A reason to doubt that two sightings are both right, and of one animal.
pub type Conflict =
  | species_changed
  | shell_shrank
  | shell_grew
  | nested_too_soon
  | same_night
  // This tag is on her on a night before the one when it's said to be put on.
  | worn_too_early(Tag)

const conflicts_besides_tags: List<Conflict> = [
  :species_changed,
  :shell_shrank,
  :shell_grew,
  :nested_too_soon,
  :same_night,
]

// Each conflict that some other sighting could have with this one.
pub fn possible_conflicts(sighting: Sighting) -> List<Conflict> {
  conflicts_besides_tags + sighting.readings.map(reading => Conflict.worn_too_early(reading.tag))
}

// The two may be in either order, since an old night's sheet can be entered late.
pub fn Conflict.is_between(self, a: Sighting, b: Sighting) -> Bool {
  claim result == is_conflict(self, a, b)

  match self {
    :species_changed => a.species != b.species
    :shell_shrank => shrinks_by_over(measuring_error, a, b)
    :shell_grew => has_leapt(a, b) or has_leapt(b, a)
    :nested_too_soon => a.nested is :yes
      and b.nested is :yes
      and days_apart(a, b) < max(a.species.min_gap, b.species.min_gap)
    :same_night => a.night == b.night
    :worn_too_early(tag) => is_put_on_later(tag, a, b) or is_put_on_later(tag, b, a)
  }
}

fn is_put_on_later(tag: Tag, earlier: Sighting, later: Sighting) -> Bool {
  earlier.night < later.night
    and later.readings.any(reading => reading.is_new and reading.tag == tag)
    and earlier.has_tag(tag)
}

// The two may be in either order.
pub fn shrinks_by_over(limit: Centimeters, a: Sighting, b: Sighting) -> Bool {
  has_shrunk(limit, a, b) or has_shrunk(limit, b, a)
}

fn has_shrunk(limit: Centimeters, earlier: Sighting, later: Sighting) -> Bool {
  earlier.night <= later.night
    and earlier.shell is some(before)
    and later.shell is some(after)
    and before - after > limit
}

fn has_leapt(earlier: Sighting, later: Sighting) -> Bool {
  earlier.shell is some(before)
    and later.shell is some(after)
    and after - before > most_growth
    and 1 <= time.days_between(earlier.night, later.night) <= days_to_grow
}

pub fn days_apart(a: Sighting, b: Sighting) -> Int { time.days_between(a.night, b.night).abs() }

pub type Question =
  // Holds the other sighting.
  | conflict(Conflict, Sighting)
  // That side has no scar, and lacks a tag that she left with there on this previous visit.
  | tag_gone(Side, Sighting)
  // She left with this tag on her other flipper on this previous visit.
  | tag_moved(Reading, Sighting)
  // She arrived with a tag that her history doesn't have. Saving it makes the tag hers.
  | unrecorded_tag(Reading)
  // One wrong length in a first record would put every later one in doubt.
  | unusual_length(ShellLength)

// What must never get into a history unasked, in the README's words.
pub spec fn is_conflict(conflict: Conflict, a: Sighting, b: Sighting) -> Bool {
  days = b.night.day_number() - a.night.day_number()
  match conflict {
    :species_changed => a.species != b.species
    :shell_shrank => a.shell is some(x)
      and b.shell is some(y)
      and ((days >= 0 and x - y > 2.0) or (days <= 0 and y - x > 2.0))
    :shell_grew => a.shell is some(x)
      and b.shell is some(y)
      and ((1 <= days <= 365 and y - x > 8.0) or (1 <= -days <= 365 and x - y > 8.0))
    :nested_too_soon => a.nested is :yes
      and b.nested is :yes
      and (days.abs() < a.species.min_gap or days.abs() < b.species.min_gap)
    :same_night => days == 0
    :worn_too_early(tag) => (any x in a.readings {
      any y in b.readings {
        x.tag == tag and y.tag == tag and ((days > 0 and y.is_new) or (days < 0 and x.is_new))
      }
    })
  }
}

pub spec fn is_implausible(a: Sighting, b: Sighting) -> Bool {
  is_conflict(:species_changed, a, b)
    or is_conflict(:shell_shrank, a, b)
    or is_conflict(:shell_grew, a, b)
    or is_conflict(:nested_too_soon, a, b)
    or is_conflict(:same_night, a, b)
    or any reading in b.readings { is_conflict(:worn_too_early(reading.tag), a, b) }
}

// One of the questions is about this kind of conflict.
pub spec fn raises(asked: [Question], conflict: Conflict) -> Bool {
  any question in asked { question is :conflict(kind, _) and kind == conflict }
}

// What the question says is true of this history and this sighting.
spec fn is_warranted(question: Question, history: [Sighting], sighting: Sighting) -> Bool {
  match question {
    :conflict(conflict, other) => history.has(other) and is_conflict(conflict, other, sighting)
    :tag_gone(side, previous) =>
      has_previous_visit(history, previous, sighting) and lacks_a_tag(sighting, side, previous)
    :tag_moved(found, previous) => has_previous_visit(history, previous, sighting)
      and sighting.readings.has(found)
      and was_on_other_side(found, previous)
    :unrecorded_tag(found) => sighting.readings.has(found) and is_unrecorded(history, found)
    :unusual_length(length) => sighting.shell == length and is_out_of_range(sighting)
  }
}

spec fn is_previous_visit(history: [Sighting], at: Int, sighting: Sighting) -> Bool {
  0 <= at < history.size
    and history[at].night < sighting.night
    and every later in at + 1..history.size { history[later].night >= sighting.night }
}

spec fn has_previous_visit(history: [Sighting], previous: Sighting, sighting: Sighting) -> Bool {
  any at, visit in history {
    visit == previous and is_previous_visit(history, at, sighting)
  }
}

// She arrived with no scar on that side, and without a tag that she left with there.
spec fn lacks_a_tag(sighting: Sighting, side: Side, previous: Sighting) -> Bool {
  not sighting.scars.has(side) and any worn in previous.readings {
    worn.side == side and every found in sighting.readings {
      found.is_new or found.side != side or found.tag != worn.tag
    }
  }
}

spec fn was_on_other_side(found: Reading, previous: Sighting) -> Bool {
  not found.is_new
    and any worn in previous.readings { worn.tag == found.tag and worn.side != found.side }
}

spec fn is_unrecorded(history: [Sighting], found: Reading) -> Bool {
  not found.is_new and history.size > 0 and every other in history {
    every reading in other.readings { reading.tag != found.tag }
  }
}

spec fn is_out_of_range(sighting: Sighting) -> Bool {
  (shortest, longest) = sighting.species.lengths
  sighting.shell is some(length) and (length.units < shortest * 10 or length.units > longest * 10)
}

// There's a question for each side that lacks a tag, and for each tag that changed sides.
spec fn asks_of_each_side(asked: [Question], history: [Sighting], sighting: Sighting) -> Bool {
  every at, previous in history {
    if is_previous_visit(history, at, sighting) {
      (every side: Side {
        if lacks_a_tag(sighting, side, previous) { asked.has(:tag_gone(side, previous)) }
      })
        and every found in sighting.readings {
          if was_on_other_side(found, previous) { asked.has(:tag_moved(found, previous)) }
        }
    }
  }
}

// Each tag that she left with on her previous visit is where it was, or has left a scar there and
// is nowhere else.
pub spec fn accounts_for_her_tags(history: [Sighting], sighting: Sighting) -> Bool {
  every at, previous in history {
    every worn in previous.readings {
      if is_previous_visit(history, at, sighting) {
        (sighting.scars.has(worn.side)
            or any found in sighting.readings { not found.is_new and found.tag == worn.tag })
          and every found in sighting.readings {
            if not found.is_new and found.tag == worn.tag { found.side == worn.side }
          }
      }
    }
  }
}

// An ordinary return, or an ordinary first sighting.
pub spec fn is_ordinary(history: [Sighting], sighting: Sighting) -> Bool {
  not is_out_of_range(sighting)
    and (every found in sighting.readings { not is_unrecorded(history, found) })
    and accounts_for_her_tags(history, sighting)
    and every other in history { not is_implausible(other, sighting) }
}

// `history` is in order of night.
pub fn questions(history: [Sighting], sighting: Sighting) -> List<Question> {
  // No question hides another.
  claim every conflict: Conflict {
    every other in history {
      if is_conflict(conflict, other, sighting) { raises(result, conflict) }
    }
  }

  claim every found in sighting.readings {
    if is_unrecorded(history, found) { result.has(:unrecorded_tag(found)) }
  }

  claim asks_of_each_side(result, history, sighting)
  claim if sighting.shell is some(length) and is_out_of_range(sighting) {
    result.has(:unusual_length(length))
  }

  // A tag that can't be where it's found may be another animal's.
  claim if result.is_empty() { accounts_for_her_tags(history, sighting) }

  // A patroller who's questioned for nothing learns to save anyway.
  claim every question in result { is_warranted(question, history, sighting) }
  claim if is_ordinary(history, sighting) { result.is_empty() }

  var asked = conflicts(history, sighting) + gone_or_moved_tags(history, sighting)
  for reading in sighting.readings {
    if not reading.is_new
        and not history.is_empty()
        and not history.any(other => other.has_tag(reading.tag)) {
      asked.push(:unrecorded_tag(reading))
    }
  }

  if sighting.shell is some(length) and not is_usual(length, sighting.species) {
    asked.push(:unusual_length(length))
  }

  asked
}

fn conflicts(history: [Sighting], sighting: Sighting) -> List<Question> {
  claim every conflict: Conflict {
    every other in history {
      if is_conflict(conflict, other, sighting) { raises(result, conflict) }
    }
  }

  claim every question in result { is_warranted(question, history, sighting) }

  var asked = List<Question>()
  possible = possible_conflicts(sighting)
  for at, conflict in possible {
    invariant every done in possible[..at] {
      every other in history {
        if is_conflict(done, other, sighting) { raises(asked, done) }
      }
    }

    if nearest_in_conflict(conflict, history, sighting) is some(other) {
      asked.push(:conflict(conflict, other))
    }
  }

  asked
}

// Every sighting is compared, and not just the last, so that a shell can't shrink by small steps.
fn nearest_in_conflict(conflict: Conflict, history: [Sighting], sighting: Sighting) -> Sighting? {
  claim (result is none) == every other in history { not is_conflict(conflict, other, sighting) }
  claim if result is some(other) {
    history.has(other) and is_conflict(conflict, other, sighting)
  }

  history
    .filter(other => conflict.is_between(other, sighting))
    .min_by(other => days_apart(other, sighting))
}

// An example of each way in which these histories couldn't be one animal's. They share no tags.
pub fn conflicts_among(histories: [List<Sighting>]) -> List<Text> {
  conflicts_besides_tags.filter_map(conflict => {
    for index, history in histories {
      earlier = histories[..index].flat_map(each => each)
      for sighting in history {
        if nearest_in_conflict(conflict, earlier, sighting) is some(other) {
          return conflict.wording(other, sighting)
        }
      }
    }

    none
  })
}

fn gone_or_moved_tags(history: [Sighting], sighting: Sighting) -> List<Question> {
  claim asks_of_each_side(result, history, sighting)
  claim every question in result { is_warranted(question, history, sighting) }

  previous = previous_visit(history, sighting) else return []
  gone = Side.all
    .filter(side => is_tag_gone(side, previous, sighting))
    .map(side => Question.tag_gone(side, previous))
  moved = sighting.readings
    .filter(reading => has_changed_flippers(reading, previous))
    .map(reading => Question.tag_moved(reading, previous))

  gone + moved
}

// An example of a tag that would be gone from one visit to the next, if these histories were one
// animal's. They share no tags, so none can have moved. `reviewed` is the sighting that joins them.
pub fn tag_gone_among(histories: [List<Sighting>], reviewed: Sighting) -> Text? {
  visits = (histories.flat_map(each => each) + [reviewed]).sorted_by(each => each.night)
  for history in histories {
    for visit in history {
      previous = previous_visit(visits, visit) else continue
      if previous == reviewed or history.has(previous) { continue }
      if Side.all.first_where(side => is_tag_gone(side, previous, visit)) is some(side) {
        had = previous.readings.count(reading => reading.side == side)
        found = if visit.tags_on(side, is_new: false).size < had { "fewer" } else { "other" }
        return "{tags_left_with(side, previous)}, but {found} tags and no scar on {visit.night}."
      }
    }
  }

  none
}

// `history` is in order of night.
fn previous_visit(history: [Sighting], sighting: Sighting) -> read Sighting? {
  history.last_where(other => other.night < sighting.night)
}

fn is_tag_gone(side: Side, previous: Sighting, sighting: Sighting) -> Bool {
  not sighting.scars.has(side) and previous.readings.any(worn => {
    worn.side == side and not sighting.readings.has(Reading { ..worn, is_new: false })
  })
}

fn has_changed_flippers(reading: Reading, previous: Sighting) -> Bool {
  not reading.is_new
    and previous.readings.any(worn => worn.tag == reading.tag and worn.side != reading.side)
}

fn tags_left_with(side: Side, visit: Sighting) -> Text {
  tags = visit.tags_on(side, is_new: false) + visit.tags_on(side, is_new: true)
  "Her {side.name} flipper had {tags.join(" and ")} on {visit.night}"
}

pub fn is_usual(length: ShellLength, kind: Species) -> Bool {
  (shortest, longest) = kind.lengths
  shortest * 10 <= length.units <= longest * 10
}

// One of these lines asks about this kind of conflict with the sighting.
pub spec fn is_worded(lines: [Text], conflict: Conflict, sighting: Sighting) -> Bool {
  any other: Sighting {
    is_conflict(conflict, other, sighting)
      and lines.has(Question.conflict(conflict, other).wording(sighting))
  }
}

pub fn Question.wording(self, sighting: Sighting) -> Text {
  match self {
    :conflict(conflict, other) => conflict.wording(other, sighting)
    :tag_gone(side, previous) => if sighting.tags_on(side, is_new: false).is_empty() {
      "{tags_left_with(side, previous)}. Is there no tag or scar now?"
    } else {
      "{tags_left_with(side, previous)}. Is a tag gone, with no scar?"
    }
    :tag_moved(found, previous) => {
      was = if found.side is :left { Side.right } else { Side.left }
      "{found.tag} changed flippers: {was.name} on {previous.night}, {found.side.name} on {sighting.night}."
    }
    :unrecorded_tag(found) =>
      "{found.tag} isn't in her history. Was it put on elsewhere, or misread?"
    :unusual_length(length) => {
      (shortest, longest) = sighting.species.lengths
      "Is {length} cm right? Nesting {sighting.species.title}s are {shortest} to {longest} cm."
    }
  }
}

fn Conflict.wording(self, a: Sighting, b: Sighting) -> Text {
  (first, second) = if a.night <= b.night { (a, b) } else { (b, a) }
  match self {
    :species_changed => "Species changed: {first.species.title} on {first.night}, {second.species.title} on {second.night}."
    :shell_shrank => "Shell shrank: {first.shell_text()} on {first.night}, {second.shell_text()} on {second.night}."
    :shell_grew =>
      "Shell grew: {first.shell_text()} on {first.night}, {second.shell_text()} on {second.night}."
    :nested_too_soon => {
      gap = days_apart(a, b).with_noun("day", "days")
      needed = max(a.species.min_gap, b.species.min_gap)
      "Nests {gap} apart, on {first.night} and {second.night}. She needs {needed} or more."
    }
    :same_night => "She's already entered for {a.night}. Did she come ashore twice?"
    :worn_too_early(tag) =>
      "{tag} was on her on {first.night}, but was put on later, on {second.night}."
  }
}
