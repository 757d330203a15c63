// Encounters as the rows of a spreadsheet, in CSV.
import csv
import time { Date }
import ./column { Column, read_sighting }
import ./draft { Draft }
import ./grid { Grid }
import ./register { Register }
import ./sighting { Sighting }

// `number` is the one that a spreadsheet shows beside it.
pub data Row { number: Size, sighting: Sighting }

// `ignored` has the names of the other columns.
pub data Sheet { rows: List<Row>, ignored: List<Text> }

// There's a line for each wrong column, or else for each bad row.
pub data BadSheet { mistakes: List<Text> }

// What's wrong with a row. `column` is none if it's the row as a whole.
data BadRow { column: Column? = none, reason: Text }

const swallowed_rows =
  "a quote may have swallowed rows, since a cell has a line break and a whole row's separators"

pub fn Sheet.parse(contents: [u8], latest_night: Date) -> Sheet {
  grid = Grid.read(contents)
  positions = read_header(grid)
  Sheet { rows: read_rows(grid, positions, latest_night), ignored: other_columns(grid.rows[0]) }
}

// Where each of the ten columns is. Fails unless row 1 names each just once.
fn read_header(grid: Grid) -> List<Size> {
  names = grid.rows.first() else fail BadSheet { mistakes: [grid.broken else "it's empty"] }
  if grid.may_hide_rows(0) { fail BadSheet { mistakes: ["row 1: {swallowed_rows}"] } }

  var positions = List<Size>(), mistakes = List<Text>()
  for column in Column.all {
    if names.find_where(name => Column.named(name) == column) is some(position) {
      positions.push(position)
      if names[position + 1..].any(name => Column.named(name) == column) {
        mistakes.push("row 1 names the column {column.name} more than once")
      }
    } else {
      mistakes.push("row 1 has no column {column.name}")
    }
  }

  if not mistakes.is_empty() { fail BadSheet { mistakes } }
  positions
}

fn other_columns(names: [Text]) -> List<Text> {
  var others = List<Text>()
  for at, name in names {
    if Column.named(name) is none {
      others.push(if name.is_blank() { "unnamed column {at + 1}" } else { name.trim() })
    }
  }

  others
}

// The rows after row 1 that aren't empty. Fails with a line for each that's bad.
fn read_rows(grid: Grid, positions: [Size], latest_night: Date) -> List<Row> {
  var rows = List<Row>(), mistakes = List<Text>()
  for at in 1..grid.rows.size {
    number = at + 1
    found = read_row(grid, at, positions, latest_night) catch bad {
      column = if bad.column is some(wrong) { ", {wrong.name}" } else { "" }
      mistakes.push("row {number}{column}: {bad.reason}")
      continue
    }

    if found is some(sighting) { rows.push(Row { number, sighting }) }
  }

  if grid.broken is some(mistake) { mistakes.push(mistake) }
  if not mistakes.is_empty() { fail BadSheet { mistakes } }
  rows
}

// It's none if the row is empty. Fails with its first mistake.
fn read_row(grid: Grid, at: Size, positions: [Size], latest_night: Date) -> Sighting? {
  cells = grid.rows[at]
  width = grid.rows[0].size
  if cells.all(cell => cell.is_blank()) { return none }
  if grid.may_hide_rows(at) { fail BadRow { reason: swallowed_rows } }
  if cells.size != width {
    fail BadRow { reason: "{cells.size.with_noun("cell", "cells")}, not {width}" }
  }

  values = positions.map(position => cells[position].trim())
  if values.all(value => value.is_empty()) { return none }
  read_sighting(values, latest_night) catch mistake {
    fail BadRow { column: Column.of(mistake.field), reason: mistake.message }
  }
}

// Every encounter that isn't discarded, by night and then in order of entry.
pub fn export(register: Register) -> Text {
  // No cell can begin as a formula does, so a spreadsheet needs none of them marked.
  var out = csv.Writer.for_programs(',', line_ending: :lf)
  out.write_cell("turtle")
  for column in Column.all { out.write_cell(column.name) }
  out.end_row()

  for encounter in register.encounters.sorted_by(each => each.sighting.night) {
    match encounter.status {
      :filed(turtle) => out.write_cell("{Int(turtle)}")
      :in_review => out.write_cell("review")
      :discarded => continue
    }

    form = Draft.of(encounter.sighting)
    for column in Column.all { out.write_cell(column.written(form)) }
    out.end_row()
  }

  out.take_text()
}
