test "each kind of slip is told apart" {
  expect between("VA1003", each("VA1008", "UA1003", "VAIOO3")) == :lookalike
  expect between("VA1234", each("AV1234", "VA2134", "VA1243")) == :swapped
  expect between("VA1234", each("A1234", "VA124", "VA12345")) == :one_missing
  expect between("VA1234", each("XA1234", "VA1235")) == :one_wrong
  expect between("VA1234", each("VA1234", "VA7284", "VA4231", "VA12", "VB123", "")) is none
}

type Character = zero | oh | one | seven | two

fn code(characters: [Character]) -> List<u8> { characters.map(each => "0O172"[Int(each)]) }

test "a slip is the same either way round" (a: List<Character>, b: List<Character>) {
  expect between(code(a), code(b)) == between(code(b), code(a))
}
