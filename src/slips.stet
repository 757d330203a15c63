// The ways that a number gets misread by red torchlight, or miscopied from a damp sheet.

// These are in order, from the likeliest.
pub table Slip | wording: Str {
  lookalike    | "the characters look alike"
  swapped      | "two characters swapped"
  one_missing  | "a character dropped or added"
  one_wrong    | "one character differs"
}

// A letter and a digit that are written alike. Whoever confuses them does so all through a code.
const twins = ["O0", "I1", "Z2", "S5", "G6", "B8"]

const lookalikes = [
  "06", "08", "09", "17", "27", "35", "38", "49", "56", "68", "69", "89", "0D", "1L", "4A", "7T",
  "CG", "DO", "EF", "IL", "MN", "OQ", "PR", "UV", "VY",
]

fn is_pair(pairs: [Str], a: u8, b: u8) -> Bool {
  pairs.any(pair => (pair[0] == a and pair[1] == b) or (pair[0] == b and pair[1] == a))
}

// The one slip that would turn either code into the other.
pub fn between(a: [u8], b: [u8]) -> Slip? {
  if a == b or (a.size - b.size).abs() > 1 { return none }

  // They agree before `at`.
  var at = 0
  while at < a.size and at < b.size and a[at] == b[at] { at += 1 }

  if a.size != b.size {
    is_one_missing = if a.size > b.size { a[at + 1..] == b[at..] } else { a[at..] == b[at + 1..] }
    return if is_one_missing { :one_missing } else { none }
  }

  if every i in at..a.size { a[i] == b[i] or is_pair(twins, a[i], b[i]) } { return :lookalike }
  if a[at + 1..] == b[at + 1..] {
    return if is_pair(lookalikes, a[at], b[at]) { :lookalike } else { :one_wrong }
  }

  if a[at] == b[at + 1] and a[at + 1] == b[at] and a[at + 2..] == b[at + 2..] { return :swapped }
  none
}

const characters = "0123456789ABCDEFGHIJKLMNOPQRSTUVWXYZ"

fn twin_of(character: u8) -> u8? {
  pair = try twins.first_where(each => each.has(character))
  if pair[0] == character { pair[1] } else { pair[0] }
}

// Passes on every code that's one slip from this one, some of them twice, and a few that aren't. If
// that would be more than `most`, it passes on none, and returns false.
pub fn each_near(code: [u8], most: Size, visit: fn([u8])) -> Bool {
  var spellings = 1
  for character in code {
    if twin_of(character) is not none { spellings *= 2 }
    if spellings + (code.size + 1) * 2 * (characters.size + 1) > most { return false }
  }

  var near = copy code
  for at in 0..code.size {
    for character in characters.bytes {
      near[at] = character
      visit(near)
    }

    _ = near.remove(at)
    visit(near)
    near.insert(at, code[at])
    if at > 0 {
      near.swap(at - 1, at)
      visit(near)
      near.swap(at - 1, at)
    }
  }

  for at in 0..=code.size {
    near.insert(at, ' ')
    for character in characters.bytes {
      near[at] = character
      visit(near)
    }

    _ = near.remove(at)
  }

  // Each bit of `choice` says whether one character is written as its twin.
  with_twins = List.filled_by(code.size, at => twin_of(code[at]))
  for choice in 1..spellings {
    var bits = choice
    for at, has_twin in with_twins {
      twin = has_twin else continue
      near[at] = if bits % 2 == 1 { twin } else { code[at] }
      bits /= 2
    }

    visit(near)
  }

  true
}
