import ./samples { register_of, seen, turtle }
import ./sighting { Centimeters, ShellLength }

// The positions among `waiting` of those that are listed.
fn listed(filed: [Sighting], waiting: [Sighting]) -> List<Int> {
  find(register_of(filed, waiting)).keys().map(index => index - filed.size)
}

test "a shrink is small from over 2.0 cm to 5.0 cm, before or after her other night" {
  (day, shell, is_listed) = each<(Int, ShellLength?, Bool)>(
    (12, none, false),
    (12, 98.0, false),
    (12, 97.9, true),
    (12, 95.0, true),
    (12, 94.9, false),
    (12, 104.0, false),
    (-12, 102.0, false),
    (-12, 102.1, true),
    (-12, 105.0, true),
    (-12, 105.1, false),
    (-12, 96.0, false),
  )

  expect listed([seen(0, "A1", 100.0)], [seen(day, "A1", shell)]).is_empty() != is_listed
}

test "a shrink is measured from every length of hers, and not just the nearest" {
  history = [seen(0, "A1", 104.0), seen(12, "A1", 102.0)]
  expect listed(history, [seen(24, "A1", 98.5)]) == []
  expect listed(history, [seen(24, "A1", 99.0)]) == [0]
  expect listed(history, [seen(-12, "A1", 107.1)]) == []
  expect listed(history, [seen(-12, "A1", 107.0)]) == [0]
}

test "any other question leaves a small shrink waiting" {
  filed = [seen(0, "+A1 +A2", 100.0, :yes), seen(0, "B7"), seen(0, "C9", 66.0)]
  expect listed(filed, [seen(12, "A1 A2/+D4", 97.0, :yes)]) == [0]
  doubtful = each(
    seen(12, "A1 A2", 97.0, species: :loggerhead),
    seen(8, "A1 A2", 97.0, :yes),
    seen(0, "A1 A2", 97.0),
    seen(-12, "A1 A2", 103.0),
    seen(12, "A1", 97.0),
    seen(12, "A1 A2/Z5", 97.0),
    seen(12, "A1 A2/B7", 97.0),
    seen(12, "A1 A2/+B7", 97.0),
    Sighting { ..seen(12, "+A1", 97.0), scars: [:left] },
    seen(12, "C9", 63.0),
    seen(12, "", 97.0),
  )

  expect listed(filed, [doubtful]) == []
}

test "a small shrink waits if a tag changed flippers, or is gone with another in its place" {
  history = [seen(0, "A1", 100.0), seen(12, "A1 +B2")]
  expect listed(history, [seen(24, "A1 B2", 97.0)]) == [0]
  expect listed(history, [Sighting { ..seen(24, "A1/B2", 97.0), scars: [:left] }]) == []
  expect listed([seen(0, "A1", 100.0), seen(12, "B2 A1"), seen(24, "A1")], [seen(36, "B2", 97.0)])
    == []
}

test "a small shrink waits if it leaps from a length of hers, or from one listed before it" {
  history = [seen(0, "A1", 95.0), seen(24, "A1", 100.0)]
  expect listed(history, [seen(12, "A1", 103.0)]) == [0]
  expect listed(history, [seen(12, "A1", 103.1)]) == []

  around = [seen(-400, "A1", 100.0), seen(400, "A1", 101.0)]
  expect listed(around, [seen(0, "A1", 96.0), seen(12, "A1", 104.0)]) == [0, 1]
  expect listed(around, [seen(0, "A1", 96.0), seen(12, "A1", 104.1)]) == [0]
}

test "a small shrink waits if only a new tag points to her" {
  expect listed([seen(12, "A1", 100.0)], [seen(0, "+A1", 103.0)]) == []
  expect listed([seen(12, "A1", 100.0)], [seen(0, "A1", 103.0)]) == [0]
}

test "a suggested tag leaves a small shrink waiting, but a suggested length doesn't" {
  shrunk = seen(12, "A13", 96.0)
  alone = register_of([seen(0, "A13", 100.0)], [shrunk])
  expect review.Review.of(alone, 1).suggestions[0].wording.contains("may be 99.0 cm")
  expect find(alone) == Map.of_pairs([(Size(1), turtle(1))])

  beside = register_of([seen(0, "A13", 100.0), seen(0, "A18", 96.0)], [shrunk])
  expect review.Review.of(beside, 2).suggestions[0].wording.contains("A13 may be A18")
  expect find(beside).is_empty()
}

test "several small shrinks of one turtle's are listed, in order of night" {
  waiting = [seen(36, "A1", 95.0, :yes), seen(12, "A1", 97.9, :yes), seen(24, "A1", 96.0, :yes)]
  expect listed([seen(0, "A1", 100.0, :yes)], waiting) == [1, 2, 0]
}

test "of two small shrinks that don't fit each other, only the earlier is listed" {
  filed = [seen(0, "A1", 100.0), seen(60, "A1", 100.0), seen(0, "B7", 100.0)]
  (earlier, later) = each(
    (seen(12, "A1", 97.0, :yes), seen(15, "A1", 97.0, :yes)),
    (seen(12, "A1", 103.0), seen(24, "A1", 97.9)),
    (seen(12, "A1/+C3", 97.0), seen(24, "A1", 97.0)),
    (seen(12, "A1/+C3", 97.0), Sighting { ..seen(24, "A1/+C3", 97.0), scars: [:right] }),
    (seen(12, "A1/+C3", 97.0), seen(24, "B7/+C3", 97.0)),
  )

  expect listed(filed, [later]) == [0]
  expect listed(filed, [later, earlier]) == [1]
}

test "of two small shrinks for one night, only the first entered is listed" {
  expect listed([seen(0, "A1", 100.0)], [seen(12, "A1", 97.0), seen(12, "A1", 97.0)]) == [0]
}

test "a small shrink that's left out keeps no other from the list" {
  filed = [seen(0, "A1", 100.0), seen(0, "B7", 100.0)]
  waiting = [seen(12, "A1", 97.0, :yes), seen(15, "A1/+C3", 97.0, :yes), seen(24, "B7/+C3", 97.0)]
  expect listed(filed, waiting + [seen(21, "A1", 97.0, :yes)]) == [0, 3, 2]
}

test "a small shrink waits if it has another question before the list is filed" {
  filed = [seen(0, "A1", 100.0)]
  expect listed(filed, [seen(12, "A1/+C3", 97.0), seen(24, "A1/C3", 97.0)]) == [0]
  expect listed(filed, [seen(-24, "A1", 104.0), seen(-12, "A1", 100.0)]) == [0]
}

// README.md's rule for a small shrink, applied to what the Review screen shows of one encounter.
fn reads_as_small_shrink(register: Register, index: Size) -> Bool {
  shown = review.Review.of(register, index)
  [candidate] = shown.candidates else return false
  if shown.questions.is_empty() { return false }
  if not shown.questions.all(line => line.starts_with("Shell shrank")) { return false }

  sighting = register.encounters[index].sighting
  length = sighting.shell else panic("it shrank")
  candidate.history.all(other => {
    theirs = other.shell else return true
    if other.night < sighting.night { theirs - length <= 5.0 } else { length - theirs <= 5.0 }
  })
}

// Few values, so that they often meet. Most have nothing odd about them.
table Tags  | text: Str {
  first     | "A13"
  second    | "B7"
  with_new  | "A13/+C4"
  same_new  | "B7/+C4"
  with_both | "A13/C4"
}

type Day = Int where 0 <= it < 12
type Step = Int where 0 <= it < 12

data Drawn { day: Day, tags: Tags, step: Step, nested: Bool, has_scar: Bool }

fn Drawn.sighting(self) -> Sighting {
  shell = ShellLength.of(Centimeters.units(945 + 10 * @step))
  Sighting {
    ..seen(5 * @day + 5, @tags.text, shell, if @nested { :yes } else { :no }),
    scars: if @has_scar { [:right] } else { [] },
  }
}

test "the small shrinks are what a reviewer would file one at a time, by night" (
  waiting: List<Drawn>,
) {
  filed = [
    seen(0, "A13", 100.0),
    seen(0, "B7", 100.0),
    seen(32, "A13", 99.5),
    seen(32, "A18", 95.0),
  ]
  before = register_of(filed, waiting.first_items(20).map(drawn => drawn.sighting()))

  var model = copy before, accepted = List<(Size, TurtleId)>()
  for index in review.queue(before).sorted_by(at => before.encounters[at].sighting.night) {
    has_suggested_tag = review.Review.of(before, index).suggestions.any(each => {
      each.corrected.readings != before.encounters[index].sighting.readings
    })

    if reads_as_small_shrink(before, index)
        and not has_suggested_tag
        and reads_as_small_shrink(model, index) {
      accepted.push((index, model.accept(index)))
    }
  }

  expect find(before).into_list() == accepted
  var register = copy before
  register.accept_all(find(before))
  expect register.to_saved() == model.to_saved()
}
