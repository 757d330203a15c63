import ./samples { night, readings, register_of, seen, turtle }
import ./species { Species }

test "a turtle is followed through tags that are lost and replaced" {
  var register = register_of([seen(0, "+A1/+B1"), seen(1, "+X9"), seen(12, "A1/+B2")])
  expect register.record(seen(24, "+A2/B2")) == :filed(turtle(1))
  expect register.identify(readings(each("A1", "A2", "B1", "/B2", "Z5/A2"))) == :known(turtle(1))
  expect register.identify(readings("X9")) == :known(turtle(2))
  expect register.history(turtle(1)).size == 3
}

test "each untagged turtle is a new one" {
  var register = register_of([seen(0, "")])
  expect register.record(seen(0, "")) == :filed(turtle(2))
  expect register.record(seen(0, "+A1")) == :filed(turtle(3))
}

test "an untagged turtle isn't taken for the one whose tag she was said to be given" {
  var register = register_of([seen(0, "+A1")])
  expect register.identify(readings("+A1")) == :doubtful(:new_tag_in_use)
  expect register.record(seen(1, "+A1")) == :in_review
}

test "tags of two turtles go to review, and so does what depends on that" {
  var register = register_of([seen(0, "A1"), seen(0, "B1")])
  expect register.record(seen(12, "A1/B1 +C1")) == :in_review
  expect register.history(turtle(1)) == [seen(0, "A1")]
  expect register.history(turtle(2)) == [seen(0, "B1")]
  expect register.owner("C1") is none
  expect register.identify(readings("C1")) == :doubtful(:tag_in_review)
}

test "a history is in order of night, whatever order it was entered in" {
  register = register_of([seen(9, "A1"), seen(2, "A1")])
  expect register.history(turtle(1)) == [seen(2, "A1"), seen(9, "A1")]
}

test "a reviewed encounter is filed by whatever its tags point to by then" {
  var register = register_of([seen(12, "A1"), seen(0, "+A1/+B1"), seen(24, "/B1")])
  register.hold(seen(5, ""))
  expect register.accept(1) == turtle(1) and register.accept(2) == turtle(1)
  expect register.accept(3) == turtle(2)
}

test "several reviewed encounters are filed at once, and their tags then count" {
  var register = register_of([seen(0, "A1"), seen(0, "B1")])
  for sighting in [seen(12, "A1/+C1"), seen(12, "B1"), seen(24, "A1/+C1"), seen(24, "B1")] {
    register.hold(sighting)
  }

  register.accept_all(Map.of_pairs([(4, turtle(1)), (3, turtle(2)), (2, turtle(1))]))
  expect register.history(turtle(1)) == [seen(0, "A1"), seen(12, "A1/+C1"), seen(24, "A1/+C1")]
  expect register.history(turtle(2)) == [seen(0, "B1"), seen(12, "B1")]
  expect register.owner("C1") == turtle(1) and register.is_in_review(5)
}

test "encounters aren't filed at once unless each is surely hers, and no tag gets two owners" {
  var register = register_of([seen(0, "A1"), seen(0, "B1")])
  for tags in ["A1/+C1", "B1/+C1", "A1/B1", "+A1", ""] { register.hold(seen(12, tags)) }
  expect register.can_accept_all(Map.of_pairs([(2, turtle(1))]))
  expect register.can_accept_all(Map.of_pairs([(3, turtle(2))]))
  expect not register.can_accept_all(Map.of_pairs([(2, turtle(1)), (3, turtle(2))]))
  expect not register.can_accept_all(Map.of_pairs([(each<Size>(0, 3, 4, 5, 6, 7), turtle(1))]))
}

test "a merge joins every turtle that the evidence points to, and no other" {
  var register = register_of([seen(0, "A1"), seen(1, "B1"), seen(2, "C1"), seen(3, "D1")])
  _ = register.record(seen(12, "D1 C1/A1"))
  expect merge_is_reversible(register, 4)
  expect register.merge(4) == turtle(1)
  expect register.history(turtle(1)).size == 4 and register.history(turtle(2)) == [seen(1, "B1")]
  expect register.identify(readings("C1")) == :known(turtle(1))
}

test "undoing a merge restores both histories, and what came since goes to review" {
  var register = register_of([seen(0, "A1"), seen(0, "B1"), seen(12, "A1/B1 +C1")])
  _ = register.merge(2)
  expect register.record(seen(24, "C1")) == :filed(turtle(1))
  register.undo_merge(0)
  expect register.history(turtle(1)) == [seen(0, "A1")]
  expect register.history(turtle(2)) == [seen(0, "B1")]
  expect register.is_in_review(2) and register.is_in_review(3) and not register.can_undo(0)
}

test "a merge that builds on another is undone first, and an unrelated one needn't be" {
  tags = ["A1", "B1", "C1", "D1", "E1", "B1/C1", "A1/C1", "D1/E1"]
  before = register_of(tags.map(each => seen(0, each)))
  var register = copy before
  for index in 5..8 { _ = register.merge(index) }
  expect register.merge_in_the_way(0) == 1 and not register.can_undo(0)
  for merge in [1, 0, 2] { register.undo_merge(merge) }
  expect register.encounters == before.encounters
}

test "an encounter that's filed again goes back as it was when the merge is undone" {
  before = register_of([seen(0, "A1"), seen(1, "B1"), seen(12, "A1/B1")])
  var register = copy before
  _ = register.merge(2)
  register.reopen(1, seen(1, "B1", 90.0))
  expect register.correct(1, seen(1, each("/B1", "A1/C1"), 99.0)) == :filed(turtle(1))
  register.undo_merge(0)
  expect register.encounters == before.encounters
}

test "a correction that keeps the tags keeps the turtle" {
  var register = register_of([seen(0, "+A1", 10.4), seen(12, "A1"), seen(0, "")])
  expect register.correct(0, seen(0, "/+A1", 104.0)) == :filed(turtle(1))
  expect register.correct(2, seen(1, "")) == :filed(turtle(2))
}

test "a found tag that's corrected to a new one no longer says who she is" {
  var register = register_of([seen(0, "+A1"), seen(12, "A1/B1"), seen(0, "C1")])
  expect register.correct(1, seen(12, "A1/+B1")) == :filed(turtle(1))
  expect register.correct(1, seen(12, each("+A1/+B1", "+A1/B1"))) == :in_review

  // With no other encounter to be linked to, she keeps her number.
  expect register.correct(2, seen(0, "+C1")) == :filed(turtle(2))
}

test "a corrected tag files the encounter afresh, and frees the wrong tag" {
  var register = register_of([seen(0, "A1"), seen(0, "B1"), seen(12, "A7")])
  expect register.correct(2, seen(12, "A1")) == :filed(turtle(1))
  expect register.identify(readings("A7")) is :new
  expect register.correct(2, seen(12, "A1/B1")) == :in_review
}

test "a correction isn't recognized by the tags that it replaces" {
  var register = register_of([seen(0, "A1/B1"), seen(0, "C1")])
  expect register.correct(0, seen(0, "A1/B7")) == :filed(turtle(3))
  expect register.correct(0, seen(0, "C1")) == :filed(turtle(2))
  expect register.correct(0, seen(0, "")) == :filed(turtle(4))
}

test "a correction that keeps one of her tags and adds another turtle's goes to review" {
  var register = register_of([seen(0, each("A1", "+A1", "A1/B1")), seen(0, "C1")])
  expect register.correct(0, seen(0, each("A1/C1", "+A1/C1"))) == :in_review
  expect register.history(turtle(2)) == [seen(0, "C1")]
}

test "a discarded encounter's tags are nobody's" {
  var register = register_of([seen(0, "A1")])
  register.reopen(0, seen(0, "A1"))
  expect register.identify(readings("A1")) == :doubtful(:tag_in_review)
  register.discard(0)
  expect register.record(seen(0, "A1")) == :filed(turtle(2))
}

test "two merges from the file's first version, one built on the other, can both be undone" {
  before = register_of(["A1", "B1", "C1", "B1/C1", "A1/C1"].map(tags => seen(0, tags)))
  remembered: List<List<(Size, TurtleId)>> = [
    [(1, turtle(1))],
    [(0, turtle(2)), (1, turtle(2))],
    [(0, turtle(3)), (1, turtle(2))],
    [(1, turtle(2))],
    [],
  ]

  encounters = List.filled_by(5, at => EncounterV1 {
    sighting: before.encounters[at].sighting,
    status: :filed(turtle(1)),
    before_merge: Map.of_pairs(remembered[at]),
  })

  merges: List<MergeV1> = [
    MergeV1 { kept: turtle(2), absorbed: [turtle(3)], evidence: seen(0, "B1/C1") },
    MergeV1 { kept: turtle(1), absorbed: [turtle(2)], evidence: seen(0, "A1/C1") },
  ]

  var register = Register.restore(SavedV1 { last_turtle: 3, encounters, merges }.upgraded())
  expect not register.can_undo(0)
  for merge in [1, 0] { register.undo_merge(merge) }
  expect register.encounters == before.encounters
}

// With so few tags, most steps involve a turtle who's already known.
type Code = Int where 1 <= it <= 7

type Step =
  | enter(Code?, Code?, Code?)
  | accept(u8)
  | undo(u8)
  | correct(u8, Code?, Code?)
  | correct_values(u8, u8, Species)
  | reopen(u8)
  | refile(u8, Bool)
  | discard(u8)

fn wearing(left: Code?, right: Code?, added: Code?) -> Sighting {
  var tags = ""
  if left is some(code) { tags += "A{code} " }
  if right is some(code) and right != left { tags += "A{code} " }
  if added is some(code) and added != left and added != right { tags += "+A{code}" }
  seen(0, tags)
}

// The turtles that a merge joined, and the whole register just before it.
data Snapshot { turtles: List<TurtleId>, before: Register }

// There's one for each merge that stands.
type Snapshots = Map<Size, Snapshot>

fn Register.positions(self, status: Status) -> List<Size> {
  var found = List<Size>()
  for index, encounter in @encounters {
    if encounter.status == status { found.push(index) }
  }

  found
}

fn pick(items: [Size], choice: u8) -> Size? {
  if items.is_empty() { none } else { items[Int(choice) % items.size] }
}

fn take_step(edit register: Register, edit snapshots: Snapshots, step: Step) {
  live = List
    .filled_by(register.encounters.size, index => Size(index))
    .filter(index => register.encounters[index].status is not :discarded)
  match step {
    :enter(left, right, added) => _ = register.record(wearing(left, right, added))
    :accept(choice) => {
      index = pick(register.positions(:in_review), choice) else return
      turtles = register.owners(register.encounters[index].sighting.readings)
      if turtles.size < 2 {
        _ = register.accept(index)
        return
      }

      snapshots[register.merges.size] = Snapshot { turtles, before: register }
      _ = register.merge(index)
    }
    :undo(choice) => {
      in_turn = snapshots.keys().filter(each => register.merge_in_the_way(each) is none)
      merge = pick(in_turn, choice) else return
      undo_and_compare(edit register, edit snapshots, merge)
    }
    :correct(choice, left, right) => {
      index = pick(live, choice) else return
      _ = register.correct(index, wearing(left, right, none))
    }
    :correct_values(choice, day, species) => {
      index = pick(live, choice) else return
      sighting = register.encounters[index].sighting
      _ = register.correct(index, Sighting { ..sighting, night: night(day), species })
    }
    :reopen(choice) => {
      index = pick(live, choice) else return
      register.reopen(index, register.encounters[index].sighting)
    }
    :refile(choice, is_from_form) => {
      index = pick(live, choice) else return
      sighting = register.encounters[index].sighting
      register.reopen(index, sighting)
      if is_from_form {
        _ = register.correct(index, sighting)
      } else if register.owners(sighting.readings).size < 2 {
        _ = register.accept(index)
      }
    }
    :discard(choice) => {
      index = pick(live, choice) else return
      register.discard(index)
    }
  }
}

// The encounters of other turtles that were the merged turtles', or have a tag that was.
fn taken_by_others(register: Register, snapshot: Snapshot) -> List<Size> {
  theirs = snapshot.turtles.flat_map(each => snapshot.before.positions(:filed(each)))
  var taken = List<Size>()
  for index, encounter in register.encounters {
    :filed(owner) = encounter.status else continue
    has_their_tag = encounter.sighting.readings.any(reading => {
      snapshot.before.owner(reading.tag) is some(was) and snapshot.turtles.has(was)
    })

    if not snapshot.turtles.has(owner) and (theirs.has(index) or has_their_tag) {
      taken.push(index)
    }
  }

  taken
}

fn undo_and_compare(edit register: Register, edit snapshots: Snapshots, merge: Size) {
  snapshot = snapshots.swap_remove(merge) else panic("that merge stands")

  // It's refused until nothing of theirs is another turtle's.
  for index in taken_by_others(register, snapshot) {
    expect not register.can_undo(merge)
    register.reopen(index, register.encounters[index].sighting)
  }

  merged = copy register
  register.undo_merge(merge)
  expect register.encounters.size == merged.encounters.size
  for index, encounter in register.encounters {
    latest = merged.encounters[index]
    expected = if snapshot.before.encounters.get(index) is some(was)
        and was.status is :filed(owner)
        and snapshot.turtles.has(owner) {
      was
    } else if latest.status == :filed(merged.merges[merge].kept) {
      Encounter { ..latest, status: :in_review }
    } else {
      latest
    }

    expect (encounter.sighting, encounter.status) == (expected.sighting, expected.status)
  }
}

test "whatever is done after merges, undoing them restores each history" (steps: List<Step>) {
  tags = ["A1", "A2", "A3", "A4", "A5", "A1 A2", "A3 A4", "A2 A3"]
  var register = register_of(tags.map(each => seen(0, each)))
  var snapshots: Snapshots = Map()
  for step in [Step.accept(0), :accept(0)] + steps {
    take_step(edit register, edit snapshots, step)
    expect Register.restore(register.to_saved()).encounters == register.encounters
    expect register.index == Index.of(register.encounters)
    expect register.known_tags().keys() == Index.of(register.encounters).owners.keys()
  }

  for merge in reverse snapshots.keys().sorted() {
    undo_and_compare(edit register, edit snapshots, merge)
  }
}
