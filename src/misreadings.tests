import ./questions { questions }
import ./samples { register_of, seen }

fn suggested(earlier: [Sighting], sighting: Sighting) -> List<Suggestion> {
  known = register_of(earlier)
  history = if known.identify(sighting.readings) is :known(turtle) {
    known.history(turtle)
  } else {
    []
  }

  suggest(known, history, sighting)
}

fn corrections(earlier: [Sighting], sighting: Sighting) -> List<Sighting> {
  suggested(earlier, sighting).map(suggestion => suggestion.corrected)
}

test "an unknown tag is compared with known ones, and the likeliest three are offered" {
  earlier = ["VA12345", "VA2134", "VA1284", "VA1235", "VA123"].map(tag => seen(0, tag))
  expect suggested(earlier, seen(12, "VA1234")).map(suggestion => suggestion.wording) == [
    "VA1234 may be VA1284 of Turtle 3: the characters look alike.",
    "VA1234 may be VA2134 of Turtle 2: two characters swapped.",
    "VA1234 may be VA12345 of Turtle 1: a character dropped or added.",
  ]
}

test "the next tag in a series is only suggested if her other tag agrees" {
  earlier = [seen(0, "A11/B21")]
  expect corrections(earlier, seen(12, "A12")).is_empty()
  expect corrections(earlier, seen(12, "A12/B21")) == [seen(12, "A11/B21")]
}

test "a turtle who doesn't fit isn't suggested" {
  misfit =
    each(seen(0, "A13", species: :hawksbill), seen(0, "A13", 110.0), seen(10, "A13", nested: :yes))
  expect corrections([misfit], seen(12, "A18", 100.0, :yes)).is_empty()
}

test "a tag that wasn't on her yet isn't suggested" {
  expect corrections([seen(12, "+A13")], seen(0, "A18")).is_empty()
  expect corrections([seen(12, "A13")], seen(0, "A18")) == [seen(0, "A13")]
}

test "a known tag is only doubted when the sighting doesn't fit its turtle" {
  earlier = [seen(0, "A13", species: :hawksbill), seen(0, "A18")]
  expect corrections(earlier, seen(12, "A18")).is_empty()
  expect corrections(earlier, seen(12, "A13")) == [seen(12, "A18")]
}

test "tags of two turtles may be one turtle's, misread" {
  earlier = [seen(0, "A13/B40"), seen(0, "A18/C77")]
  expect corrections(earlier, seen(12, "A18/B40")) == [seen(12, "A13/B40")]
}

test "a tag that was just put on isn't taken for an old one" {
  expect corrections([seen(0, "+A13")], seen(12, "+A18")).is_empty()
}

type Position = Int where 0 <= it < 4

test "a slip in any of her tags is mended, however and whenever that tag was recorded" (
  was_new: [Bool; 4],
  misread: Position,
  is_seen_since: Bool,
) {
  codes = ["A13", "C43", "E63", "K73"]
  written = List.filled_by(4, at => if was_new[at] { "+{codes[at]}" } else { "{codes[at]}" })
  var earlier: List<Sighting> = [seen(0, "Z9")]
  earlier.push(seen(0, "{written[0]} {written[1]}/{written[2]} {written[3]}"))
  if is_seen_since { earlier.push(seen(12, codes[(misread + 1) % 4])) }

  meant = seen(24, "A13 C43/E63 K73")
  var typed = copy meant
  typed.readings[misread].tag = Tag.of(codes[misread].replace("3", "8")) else panic("that's a tag")
  expect corrections(earlier, typed) == [meant]
}

// From 94.0 to 106.0 cm.
type Millimeters = Int where 940 <= it <= 1060

fn measured(day: Int, tags: Str, millimeters: Millimeters?) -> Sighting {
  seen(day, tags, ShellLength.of(Centimeters.units(millimeters else return seen(day, tags))))
}

table Misread | tag: Str {
  lookalike   | "VA1OO3"
  swapped     | "VA1030"
  dropped     | "VA103"
}

test "only a shrink of over 5.0 cm, or another conflict, hides whose an unknown tag may be" (
  before: (Millimeters?, Millimeters?),
  now: Millimeters,
  after: Millimeters?,
  misread: Misread,
  is_anothers: Bool,
) {
  history = [
    measured(0, "VA1003", before.0),
    measured(12, "VA1003", before.1),
    measured(36, "VA1003", after),
  ]

  meant = measured(24, "VA1003", now)
  shrinks = [(before.0 else now) - now, (before.1 else now) - now, now - (after else now)]
  is_hidden = shrinks.any(shrink => shrink > if is_anothers { 20 } else { 50 })
    or questions(history, meant).any(question => question is not :conflict(:shell_shrank, _))

  // The tag is doubted either way, since its turtle would be of another species.
  other = seen(0, if is_anothers { misread.tag } else { "Z9" }, species: :hawksbill)
  expect corrections(history + [other], measured(24, misread.tag, now))
    == if is_hidden { List<Sighting>() } else { [meant] }
}

test "a length is mended from her nearest measurement, before or after" {
  (day, typed, meant) = each<(Int, ShellLength, ShellLength)>(
    (-1100, 10.1, 101.0),
    (-20, 10.8, 108.0),
    (20, 10.8, 108.0),
    (1100, 11.6, 116.0),
  )

  earlier = [
    seen(-1096, "A1", 101.0),
    seen(0, "A1", 108.0),
    seen(day + 1, "A1"),
    seen(1096, "A1", 116.0),
  ]

  expect corrections(earlier, seen(day, "A1", typed)) == [seen(day, "A1", meant)]
}

test "a length with a slip in it is mended from her history" {
  earlier = [seen(0, "A1", 108.0)]
  cases: List<(ShellLength, ShellLength)> = [
    (103.4, 108.4),
    (10.8, 108.0),
    (18.5, 108.5),
    (180.5, 108.5),
  ]
  for (typed, meant) in cases {
    expect corrections(earlier, seen(12, "A1", typed)) == [seen(12, "A1", meant)]
  }
}

test "a right length isn't mended to match a leap that's already filed" {
  earlier = [seen(0, "A1", 102.0), seen(12, "A1", 120.0)]
  expect corrections(earlier, seen(24, "A1", 102.0)).is_empty()
}

test "a turtle whose shell would have leapt isn't suggested" {
  earlier = [seen(0, "A13", 80.0), seen(0, "A18", 100.0)]
  expect corrections(earlier, seen(12, "A31", 88.0)) == [seen(12, "A13", 88.0)]
  expect corrections(earlier, seen(12, "A31", 88.1)).is_empty()

  // A leap puts a known tag in doubt, as any other conflict does.
  expect corrections(earlier, seen(12, "A13", 100.0)) == [seen(12, "A18", 100.0)]
}

test "a length isn't nudged to fit" {
  expect corrections([seen(0, "A1", 100.5)], seen(12, "A1", each(98.3, 92.2, 99.0))).is_empty()
}

test "among many tags, the same ones are suggested, and the earliest first" {
  near = ["VA1284", "VA7234", "VAIZ34", "VA1239", "VA2134", "VA123"].map(tag => seen(0, tag))
  earlier = near[each(0..near.size)..].reversed()
  others = List.filled_by(1000, at => seen(0, "KK{at + 1}"))
  expect suggested(earlier + others, seen(12, "VA1234")) == suggested(earlier, seen(12, "VA1234"))
}
