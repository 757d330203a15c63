import ./samples { readings, register_of, seen, turtle }

test "a turtle is followed through tags that are lost and replaced" {
  var register = register_of([seen(0, "+A1/+B1"), seen(1, "+X9"), seen(12, "A1/+B2")])
  expect register.record(seen(24, "+A2/B2")) == :filed(turtle(1))
  expect register.identify(readings(each("A1", "A2", "B1", "/B2", "Z5/A2"))) == :known(turtle(1))
  expect register.identify(readings("X9")) == :known(turtle(2))
  expect register.history(turtle(1)).size == 3
}

test "each untagged turtle is a new one" {
  var register = register_of([seen(0, "")])
  expect register.record(seen(0, "")) == :filed(turtle(2))
  expect register.record(seen(0, "+A1")) == :filed(turtle(3))
}

test "an untagged turtle isn't taken for the one whose tag she was said to be given" {
  var register = register_of([seen(0, "+A1")])
  expect register.identify(readings("+A1")) == :doubtful(:new_tag_in_use)
  expect register.record(seen(1, "+A1")) == :in_review
}

test "tags of two turtles go to review, and so does what depends on that" {
  var register = register_of([seen(0, "A1"), seen(0, "B1")])
  expect register.record(seen(12, "A1/B1 +C1")) == :in_review
  expect register.history(turtle(1)) == [seen(0, "A1")]
  expect register.history(turtle(2)) == [seen(0, "B1")]
  expect register.owner("C1") is none
  expect register.identify(readings("C1")) == :doubtful(:tag_in_review)
}

test "a history is in order of night, whatever order it was entered in" {
  register = register_of([seen(9, "A1"), seen(2, "A1")])
  expect register.history(turtle(1)) == [seen(2, "A1"), seen(9, "A1")]
}
