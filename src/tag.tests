test "a tag is the same however it's typed" {
  expect parse_list(each("VA1234", "va1234", " Va 12-34 ")) == ["VA1234"]
}

test "a flipper can have several tags, or none" {
  expect parse_list("va1, 0077,") == ["VA1", "0077"]
  expect parse_list(each("", "  ", ",")).is_empty()
}

test "what people write for a bare flipper or a worn tag isn't a tag" {
  typed = each("none", "N/A", "-", "0", "000", "VA12?4", "Ñ12")
  expect parse_list(typed) fails NotATag { typed }
}

test "a tag reads back as itself" (typed: Text) {
  tags = parse_list(typed) catch _ { return }
  expect parse_list(tags.join(", ")) == tags
}

// The pieces of what's typed between two commas.
table Piece | typed: Str | has_digit: Bool {
  letters   | "va"       | false
  hyphen    | "-"        | false
  space     | " "        | false
  zero      | "0"        | true
  number    | "17"       | true
}

// Every tag has a digit, so that could be two of them.
test "what has digits on both sides of a space is refused, and any other tag is read" (
  before: List<Piece>,
  after: List<Piece>,
) {
  pieces = before.first_items(4) + [Piece.number] + after.first_items(4)
  typed = pieces.map(piece => piece.typed).join("")
  words = pieces.split_where(piece => piece is :space)
  is_one_tag = words.count(word => word.any(piece => piece.has_digit)) == 1

  read: List<Tag>? = parse_list("A1,{typed}, B2") catch _ { none }
  expect (read is not none) == is_one_tag
  if read is some(tags) { expect tags.size == 3 and tags[1] == normalize(typed) }
}
