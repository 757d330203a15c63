test "a tag is the same however it's typed" {
  expect parse_list(each("VA1234", "va1234", " Va 12-34 ")) == ["VA1234"]
}

test "a flipper can have several tags, or none" {
  expect parse_list("va1, 0077,") == ["VA1", "0077"]
  expect parse_list(each("", "  ", ",")).is_empty()
}

test "what people write for a bare flipper or a worn tag isn't a tag" {
  typed = each("none", "N/A", "-", "0", "000", "VA12?4", "Ñ12")
  expect parse_list(typed) fails NotATag { typed }
}

test "a tag reads back as itself" (typed: Text) {
  tags = parse_list(typed) catch _ { return }
  expect parse_list(tags.join(", ")) == tags
}
