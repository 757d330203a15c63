test "each kind of slip is told apart" {
  expect between("VA1003", each("VA1008", "UA1003", "VAIOO3")) == :lookalike
  expect between("VA1234", each("AV1234", "VA2134", "VA1243")) == :swapped
  expect between("VA1234", each("A1234", "VA124", "VA12345")) == :one_missing
  expect between("VA1234", each("XA1234", "VA1235")) == :one_wrong
  expect between("VA1234", each("VA1234", "VA7284", "VA4231", "VA12", "VB123", "")) is none
}

type Character = zero | oh | one | seven | two

fn code(characters: [Character]) -> List<u8> { characters.map(each => "0O172"[Int(each)]) }

test "a slip is the same either way round" (a: List<Character>, b: List<Character>) {
  expect between(code(a), code(b)) == between(code(b), code(a))
}

// Every code of up to four of these characters.
fn short_codes() -> List<Text> {
  var codes: List<Text> = [""]
  for length in 0..4 {
    shorter = codes.filter(each => each.size == length)
    codes.append(shorter.flat_map(each => "0O7Z2".char_list().map(last => "{each}{last}")))
  }

  codes
}

test "every code that's one slip away is among those that are passed on" {
  codes = short_codes() + ["VA1003", "VAIOO3", "UA1003", "VA103", "AV1003", "S5G6B8", "5S6G8B"]
  for typed in codes {
    var near = Set<List<u8>>()
    expect each_near(typed, 1000, each => { near.add(each) })
    expect codes.all(known => between(typed, known) is none or near.has(known.bytes))
  }
}

test "a code with too many spellings has none passed on" {
  expect not each_near("1".repeat(each(20, 1000)), 100_000, _ => panic("it was passed on"))
}
