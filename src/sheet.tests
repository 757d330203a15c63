import ./samples { AnySighting, columns, night, register_of, seen }

fn parsed(contents: [u8]) -> Sheet { Sheet.parse(contents, night(100)) }

fn mistakes(contents: [u8]) -> List<Text> {
  _ = parsed(contents) catch bad { return bad.mistakes }
  []
}

test "cells are read by the form's rules, in any case" {
  ending = each("\n", "\r\n", "\r")
  row = `2026-07-13, OLIVE ridley ,"b-2, a 1",,No,,c3, YES,"65,5",Unsure`
  expected = Sighting { ..seen(12, "B2 A1/+C3", 65.5, :unsure, :olive_ridley), scars: [:right] }
  expect parsed("{columns}{ending}{row}{each("", ending)}")
    == Sheet { rows: [Row { number: 2, sighting: expected }], ignored: [] }
}

test "rows have a spreadsheet's numbers, past empty rows and line breaks in cells" {
  row = "2026-07-01,green,,,,,,,,no"
  sheet = parsed("{columns},note\n\n{row},\"a\nb\"\n,,\n \n,,,,,,,,,,no patrol\n{row},\n")
  expect sheet.rows.map(each => each.number) == [3, 7]
}

test "the separator is the one between row 1's names" {
  (separator, other) = each((",", ";"), (";", ","))
  note = "a{other}".repeat(20)
  names = columns.replace(",", separator)
  row = "2026-07-01,green,,,,,,,,no".replace(",", separator)
  expect parsed(
    "\u{feff}\"{note}\"{separator}{names}{separator}{note}\n{separator}{row}{separator}"
  ) == Sheet { rows: [Row { number: 2, sighting: seen(0, "") }], ignored: [note, note] }
}

test "an ignored column may hold any bytes in quotes" (note: List<u8>) {
  quoted = concat(["\"", note.replace("\"", "\"\""), "\""])
  row = ",2026-07-01,green,A1,,,,,,,no\r\n"
  contents = concat(["note,{columns}\r\n", quoted, row, quoted, row])
  if note.count(byte => byte == ',') >= 10 and note.any(byte => byte is '\n' | '\r') {
    expect mistakes(contents) == ["row 2: {swallowed_rows}", "row 3: {swallowed_rows}"]
  } else {
    expect parsed(contents).rows == [2, 3].map(number => Row { number, sighting: seen(0, "A1") })
  }
}

test "a cell in any row is refused for a line break and as many separators as row 1 has" {
  (separator, other) = each((",", ";"), (";", ","))
  (count, line_break, number) = (each(10, 11, 12), each("", "\n", "\r\n", "\r"), each(1..=3))
  lines = ["{columns},a,", "2026-07-01,green,,,,,,,,no,,", ",,,,,,,,,,,"]
  var text = ""
  for at, line in lines {
    note = "\"{other.repeat(20)}{line_break}{separator.repeat(count)}\""
    text.add("{line.replace(",", separator)}{if at + 1 == number { note } else { "" }}\n")
  }

  if count >= 11 and line_break != "" {
    expect mistakes(text) == ["row {number}: {swallowed_rows}"]
  } else {
    expect parsed(text).rows == [Row { number: 2, sighting: seen(0, "") }]
  }
}

test "an ignored column may be in another encoding, or have stray quotes" {
  note = each<List<u8>>(
    ['a', 0xf1, 'o'],
    [0xe1],
    [0, 0x1b, 0xff],
    concat([`5" of rain`]),
    concat([`"boca" end`]),
    concat([` "boca"`]),
    concat(["a\rb"]),
  )

  sheet =
    parsed(concat(["A", [0xf1], "o,{columns},\n", note, ",2026-07-01,green,,,,,,,,no,", note]))
  expect sheet.rows == [Row { number: 2, sighting: seen(0, "") }]
  expect sheet.ignored == ["A\u{fffd}o", "unnamed column 12"]
}

test "each missing or doubled column is named" {
  expect mistakes("{columns.replace("right_new", " Night")}\nnonsense")
    == ["row 1 names the column night more than once", "row 1 has no column right_new"]
  expect mistakes("") == ["it's empty"]
  expect mistakes("\n{columns}").size == 10
}

test "a bad row's mistake is its first" {
  good = ["2026-07-01", "green", "A1", "B2", "no", "C3", "D4", "yes", "100", "no"]
  bad = ["2026-10-10", "olive_ridley", "none", "B2 C3", "y", "0", "\u{fffd}1", "1", "300.1", ""]
  (first, second) = (each(0..10), each(0..10))
  cells = List.filled_by(10, at => if at == first or at == second { bad[at] } else { good[at] })
  [only] = mistakes("{columns}\n{cells.join(",")}") else panic("one row is bad")
  expect only.starts_with("row 2, {Column.all[min(first, second)].name}: ")
}

test "every bad row is listed, until a quote leaves it unclear where they end" {
  rows = """
    2026-07-01,green,A1,,,a1,,,,no
    2026-07-01,green,,,,,,,no
    2026-07-01,green,,,,,,,,no
    2026-07-01,green,"A1,,,,,,,no
    2026-07-01
    """

  expect mistakes("{columns}\n{rows}") == [
    "row 2, right_found: A1 is entered twice.",
    "row 3: 9 cells, not 10",
    "row 5: a quote isn't closed, so no later row could be read",
  ]
}

type Piece = comma | semicolon | quote | line_feed | carriage_return | space | word | byte(u8)

test "whatever follows row 1, it's read or refused" (pieces: List<Piece>) {
  rest = pieces.map(piece => match piece {
    :comma => u8(',')
    :semicolon => ';'
    :quote => '"'
    :line_feed => '\n'
    :carriage_return => '\r'
    :space => ' '
    :word => 'a'
    :byte(any_byte) => any_byte
  })

  expect mistakes(concat(["{columns}\n", rest])).all(line => line.starts_with("row "))
}

// What somebody might type under notes, with no thought for CSV.
table Note | text: Str {
  blank    | ""
  plain    | "rain"
  ditto    | `"`
  indented | ` "`
  opened   | `"big one`
  inches   | `track 30"`
  doubled  | `""`
  quoted   | `"boca" end`
}

table Ending | text: Str {
  lf         | "\n"
  cr_lf      | "\r\n"
  cr         | "\r"
}

type Place = Int where 0 <= it <= 10
type LineCount = Int where 2 <= it <= 5

// Each line has a note at each of the two places, and an ending.
test "a sheet that isn't refused gives every row that was written" (
  lines: [(Note, Note, Ending); 5],
  count: LineCount,
  places: (Place, Place),
  has_semicolons: Bool,
  has_mixed_endings: Bool,
) {
  var text = "", written = List<Row>()
  for at, (first, second, ending) in lines[..count] {
    line = if at == 0 { "{columns}" } else { "2026-07-01,green,A{at},,,,,,,no" }
    var cells = line.split(',').map(cell => "{cell}")
    cells.insert(places.0, first.text)
    cells.insert(places.1, second.text)
    text.add(cells.join(if has_semicolons { ";" } else { "," }))

    // Unless row 1 ends with one, a lone carriage return is part of a cell.
    can_differ = has_mixed_endings and ending is not :cr
    text.add(if can_differ { ending.text } else { lines[0].2.text })
    if at > 0 {
      written.push(Row { number: at + 1, sighting: seen(0, "A{at}") })
    }
  }

  sheet = parsed(text) catch _ {
    expect text.contains(`"`)
    return
  }

  // A quote that opens in row 1, and closes further left, is read as a row 1 with more columns.
  is_in_row_1 = sheet.ignored.size > 2 and sheet.ignored.any(name => name.contains("2026-07-01"))
  expect sheet.rows == written or is_in_row_1
}

test "ditto marks in a sheet's first column are refused" {
  rows = ["A1", "A2"].map(tag => "\",2026-07-01,green,{tag},,,,,,,no")
  expect mistakes("notes,{columns}\n{rows.join("\n")}") == ["row 2: {swallowed_rows}"]
}

test "an exported encounter is read back as it was" (drawn: AnySighting) {
  sighting = drawn.sighting()
  expect Sheet.parse(export(register_of([sighting])), sighting.night)
    == Sheet { rows: [Row { number: 2, sighting }], ignored: ["turtle"] }
}

test "an export has each encounter that isn't discarded, by night and then as entered" {
  var register = register_of([
    Sighting { ..seen(12, "B2 A1/+C3", 104.0, :yes), scars: [:right] },
    seen(0, "+D4", 65.5, :unsure, :olive_ridley),
    seen(0, "Z9"),
  ])

  register.discard(2)
  register.hold(Sighting { ..seen(0, "/E5"), scars: [:left] })
  expect export(register) == """
    turtle,{columns}
    2,2026-07-01,olive ridley,,D4,no,,,no,65.5,unsure
    review,2026-07-01,green,,,yes,E5,,no,,no
    1,2026-07-13,green,"B2, A1",,no,,C3,yes,104.0,yes

    """
}
