import ./samples { AnySighting, night, seen }

fn filled() -> Draft { Draft { night: "2026-07-01", species: :green, nested: :no } }

fn mistaken_field(draft: Draft) -> Field? {
  _ = draft.sighting(night(0)) catch mistake { return mistake.field }
  none
}

test "a full form becomes a sighting" {
  draft = Draft {
    ..filled(),
    left: Flipper { found: "a1, a2", new: "b 2" },
    right: Flipper { new: "c3", has_scar: true },
    shell: each("104.5", " 104,5 "),
  }

  expect draft.sighting(night(0)) == Sighting { ..seen(0, "A1 A2 +B2/+C3", 104.5), scars: [:right] }
  expect Draft.of(draft.sighting(night(0))).sighting(night(0)) == draft.sighting(night(0))
}

test "tags and the length may be left out" { expect filled().sighting(night(0)) == seen(0, "") }

test "the species and the nesting have to be chosen" {
  expect mistaken_field(Draft { ..filled(), species: none }) == :species
  expect mistaken_field(Draft { ..filled(), nested: none }) == :nested
}

test "a night has to be a date that has come" {
  typed = each("", "1/7/2026", "2026-02-30", "2026-07-02", "9999-12-31", "0226-07-01")
  expect mistaken_field(Draft { ..filled(), night: typed }) == :night
}

test "an impossible length is refused, and none is rounded" {
  typed = each("0", "-90", "1045", "300.1", "104.55", "long", "99999999999999999999")
  expect mistaken_field(Draft { ..filled(), shell: typed }) == :shell
}

test "a bad or repeated tag is refused where it was typed" {
  left = Flipper { found: "A1" }
  right = Flipper { new: each("a-1", "none") }
  expect mistaken_field(Draft { ..filled(), left, right }) == :new(:right)
}

// Otherwise a correction or a suggestion would change more than it was meant to.
test "a saved sighting comes back from the form as it was" (drawn: AnySighting) {
  saved = drawn.sighting()
  expect Draft.of(saved).sighting(saved.night) == saved
}
