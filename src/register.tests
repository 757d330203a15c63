import ./samples { readings, register_of, seen, turtle }

test "a turtle is followed through tags that are lost and replaced" {
  var register = register_of([seen(0, "+A1/+B1"), seen(1, "+X9"), seen(12, "A1/+B2")])
  expect register.record(seen(24, "+A2/B2")) == :filed(turtle(1))
  expect register.identify(readings(each("A1", "A2", "B1", "/B2", "Z5/A2"))) == :known(turtle(1))
  expect register.identify(readings("X9")) == :known(turtle(2))
  expect register.history(turtle(1)).size == 3
}

test "each untagged turtle is a new one" {
  var register = register_of([seen(0, "")])
  expect register.record(seen(0, "")) == :filed(turtle(2))
  expect register.record(seen(0, "+A1")) == :filed(turtle(3))
}

test "an untagged turtle isn't taken for the one whose tag she was said to be given" {
  var register = register_of([seen(0, "+A1")])
  expect register.identify(readings("+A1")) == :doubtful(:new_tag_in_use)
  expect register.record(seen(1, "+A1")) == :in_review
}

test "tags of two turtles go to review, and so does what depends on that" {
  var register = register_of([seen(0, "A1"), seen(0, "B1")])
  expect register.record(seen(12, "A1/B1 +C1")) == :in_review
  expect register.history(turtle(1)) == [seen(0, "A1")]
  expect register.history(turtle(2)) == [seen(0, "B1")]
  expect register.owner("C1") is none
  expect register.identify(readings("C1")) == :doubtful(:tag_in_review)
}

test "a history is in order of night, whatever order it was entered in" {
  register = register_of([seen(9, "A1"), seen(2, "A1")])
  expect register.history(turtle(1)) == [seen(2, "A1"), seen(9, "A1")]
}

test "a reviewed encounter is filed by whatever its tags point to by then" {
  var register = register_of([seen(12, "A1"), seen(0, "+A1/+B1"), seen(24, "/B1")])
  register.hold(seen(5, ""))
  expect register.accept(1) == turtle(1) and register.accept(2) == turtle(1)
  expect register.accept(3) == turtle(2)
}

test "a merge joins every turtle that the evidence points to, and no other" {
  var register = register_of([seen(0, "A1"), seen(1, "B1"), seen(2, "C1"), seen(3, "D1")])
  _ = register.record(seen(12, "D1 C1/A1"))
  expect merge_is_reversible(register, 4)
  expect register.merge(4) == turtle(1)
  expect register.history(turtle(1)).size == 4 and register.history(turtle(2)) == [seen(1, "B1")]
  expect register.identify(readings("C1")) == :known(turtle(1))
}

test "undoing a merge restores both histories, and what came since goes to review" {
  var register = register_of([seen(0, "A1"), seen(0, "B1"), seen(12, "A1/B1 +C1")])
  _ = register.merge(2)
  expect register.record(seen(24, "C1")) == :filed(turtle(1))
  register.undo_merge(0)
  expect register.history(turtle(1)) == [seen(0, "A1")]
  expect register.history(turtle(2)) == [seen(0, "B1")]
  expect register.is_in_review(2) and register.is_in_review(3) and not register.can_undo(0)
}

test "a merge that builds on another is undone first, and an unrelated one needn't be" {
  tags = ["A1", "B1", "C1", "D1", "E1", "B1/C1", "A1/C1", "D1/E1"]
  before = register_of(tags.map(each => seen(0, each)))
  var register = copy before
  for index in 5..8 { _ = register.merge(index) }
  expect register.merge_in_the_way(0) == 1 and not register.can_undo(0)
  for merge in [1, 0, 2] { register.undo_merge(merge) }
  expect register.encounters == before.encounters
}
