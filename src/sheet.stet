// Encounters as the rows of a spreadsheet, in CSV.
import csv
import time { Date }
import ./column { Column, read_sighting }
import ./draft { Draft }
import ./register { Register }
import ./sighting { Sighting }

// `number` is the one that a spreadsheet shows beside it.
pub data Row { number: Size, sighting: Sighting }

// `ignored` has the names of the other columns.
pub data Sheet { rows: List<Row>, ignored: List<Text> }

// There's a line for each wrong column, or else for each bad row.
pub data BadSheet { mistakes: List<Text> }

// A note that was written by hand may have a stray quote or carriage return.
const leniency = csv.Leniency {
  quotes: :allow_stray,
  trim_around_quotes: true,
  allow_lone_cr: true,
}

pub fn Sheet.parse(contents: [u8], latest_night: Date) -> Sheet {
  // Notes may be in any encoding. A byte that isn't UTF-8 is still a mistake in the ten columns.
  decoded = contents.utf8_lossy()
  text = decoded.trim_prefix("\u{feff}")
  separator: csv.Separator = if columns_named(text, ';') > columns_named(text, ',') {
    ';'
  } else {
    ','
  }

  (all_cells, broken) = split(text, separator)
  names = all_cells.first() else fail BadSheet { mistakes: [broken else "it's empty"] }
  dividers = names.size - 1
  if may_hide_rows(names, separator, dividers) {
    fail BadSheet { mistakes: ["row 1: {swallowed_rows}"] }
  }

  positions = find_columns(names)

  var rows = List<Row>(), mistakes = List<Text>()
  for at, cells in all_cells {
    number = at + 1
    if at == 0 or cells.all(cell => cell.is_blank()) { continue }
    if may_hide_rows(cells, separator, dividers) {
      mistakes.push("row {number}: {swallowed_rows}")
      continue
    }

    if cells.size != names.size {
      mistakes.push("row {number}: {cells.size.with_noun("cell", "cells")}, not {names.size}")
      continue
    }

    values = positions.map(position => cells[position].trim())
    if values.all(value => value.is_empty()) { continue }
    sighting = read_sighting(values, latest_night) catch mistake {
      mistakes.push("row {number}, {Column.of(mistake.field).name}: {mistake.message}")
      continue
    }

    rows.push(Row { number, sighting })
  }

  if broken is some(mistake) { mistakes.push(mistake) }
  if not mistakes.is_empty() { fail BadSheet { mistakes } }
  Sheet { rows, ignored: other_columns(names) }
}

// The cells of each row, even an empty one, up to any that can't be split, and what's wrong there.
fn split(text: Str, separator: csv.Separator) -> (List<List<Text>>, Text?) {
  repaired = csv.repair(text, separator, leniency)
  var reader = csv.reader_with_blank_lines(repaired, separator), rows = List<List<Text>>()
  loop {
    has_row = reader.next() catch e {
      return (rows, "row {rows.size + 1}: {e.kind.message()}, so no later row could be read")
    }

    if not has_row { return (rows, none) }
    rows.push(reader.row)
  }
}

const swallowed_rows =
  "a quote may have swallowed rows, since a cell has a line break and a whole row's separators"

// Two stray quotes make one cell of all that's between them, which is also how a note of several
// lines is written. `dividers` is the number of separators between row 1's columns.
fn may_hide_rows(cells: [Text], separator: csv.Separator, dividers: Int) -> Bool {
  cells.any(cell => {
    (cell.has('\n') or cell.has('\r')) and cell.bytes.count(byte => byte == separator) >= dividers
  })
}

fn column_named(name: Str) -> Column? { Column.from_name(name.trim().lower_ascii()) }

// How many of the ten row 1 names, if this is the separator.
fn columns_named(text: Str, separator: csv.Separator) -> Int {
  (rows, _) = split(text, separator)
  names = rows.first() else return 0
  names.count(name => column_named(name) is not none)
}

// Where each of the ten is in row 1.
fn find_columns(names: [Text]) -> List<Size> {
  var positions = List<Size>(), mistakes = List<Text>()
  for column in Column.all {
    if names.find_where(name => column_named(name) == column) is some(position) {
      positions.push(position)
      if names[position + 1..].any(name => column_named(name) == column) {
        mistakes.push("row 1 names the column {column.name} more than once")
      }
    } else {
      mistakes.push("row 1 has no column {column.name}")
    }
  }

  if not mistakes.is_empty() { fail BadSheet { mistakes } }
  positions
}

fn other_columns(names: [Text]) -> List<Text> {
  var others = List<Text>()
  for at, name in names {
    if column_named(name) is none {
      others.push(if name.is_blank() { "unnamed column {at + 1}" } else { name.trim() })
    }
  }

  others
}

// Every encounter that isn't discarded, by night and then in order of entry.
pub fn export(register: Register) -> Text {
  // No cell can begin as a formula does, so a spreadsheet needs none of them marked.
  var out = csv.Writer.for_programs(',', line_ending: :lf)
  out.write_cell("turtle")
  for column in Column.all { out.write_cell(column.name) }
  out.end_row()

  for encounter in register.encounters.sorted_by(each => each.sighting.night) {
    match encounter.status {
      :filed(turtle) => out.write_cell("{Int(turtle)}")
      :in_review => out.write_cell("review")
      :discarded => continue
    }

    form = Draft.of(encounter.sighting)
    for column in Column.all { out.write_cell(column.written(form)) }
    out.end_row()
  }

  out.take_text()
}
