// What to ask before a merge, about histories that couldn't be one animal's. They share no tags, so
// none can have moved or been worn too early.
import ./conflicts { Conflict, conflicts_besides_tags, nearest_in_conflict }
import ./questions { is_tag_gone, previous_visit, tags_left_with }
import ./sighting { Side, Sighting }

// Each holds sightings of two of the turtles.
pub type MergeQuestion =
  | conflict(Conflict, Sighting, Sighting)
  // On that side, `visit` would have no scar, and lack a tag that she left `previous` with.
  | tag_gone(Side, previous: Sighting, visit: Sighting)

// There's one example of each kind of conflict, and one of a tag that's gone. `reviewed` is the
// sighting that joins the histories.
pub fn merge_questions(histories: [List<Sighting>], reviewed: Sighting) -> List<MergeQuestion> {
  var asked = conflicts_besides_tags.filter_map(conflict => conflict_among(histories, conflict))
  if tag_gone_among(histories, reviewed) is some(question) { asked.push(question) }
  asked
}

fn conflict_among(histories: [List<Sighting>], conflict: Conflict) -> MergeQuestion? {
  for index, history in histories {
    earlier = histories[..index].flat_map(each => each)
    for sighting in history {
      if nearest_in_conflict(conflict, earlier, sighting) is some(other) {
        return :conflict(conflict, other, sighting)
      }
    }
  }

  none
}

fn tag_gone_among(histories: [List<Sighting>], reviewed: Sighting) -> MergeQuestion? {
  visits = (histories.flat_map(each => each) + [reviewed]).sorted_by(each => each.night)
  for history in histories {
    for visit in history {
      previous = previous_visit(visits, visit) else continue
      if previous == reviewed or history.has(previous) { continue }
      if Side.all.first_where(side => is_tag_gone(side, previous, visit)) is some(side) {
        return :tag_gone(side, previous, visit)
      }
    }
  }

  none
}

pub fn MergeQuestion.wording(self) -> Text {
  match self {
    :conflict(conflict, a, b) => conflict.wording(a, b)
    :tag_gone(side, previous, visit) => {
      // The count only chooses a word that's true. If she arrived with as many tags there as she
      // left with, they aren't fewer, but they are others.
      had = previous.readings.count(reading => reading.side == side)
      found = if visit.tags_on(side, is_new: false).size < had { "fewer" } else { "other" }
      "{tags_left_with(side, previous)}, but {found} tags and no scar on {visit.night}."
    }
  }
}
