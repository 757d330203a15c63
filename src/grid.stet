// A sheet's bytes as rows of cells, before anything is made of them.
import csv
import ./column { Column }

// `rows` has even the empty ones, up to any that can't be split. `broken` says what's wrong there.
pub data Grid { separator: csv.Separator, rows: List<List<Text>>, broken: Text? = none }

// A note that was written by hand may have a stray quote or carriage return.
const leniency = csv.Leniency {
  quotes: :allow_stray,
  trim_around_quotes: true,
  allow_lone_cr: true,
}

pub fn Grid.read(contents: [u8]) -> Grid {
  // Notes may be in any encoding. A byte that isn't UTF-8 is still a mistake in the ten columns.
  decoded = contents.utf8_lossy()
  text = decoded.trim_prefix("\u{feff}")
  has_semicolons = columns_named(text, ';') > columns_named(text, ',')
  split(text, if has_semicolons { ';' } else { ',' })
}

// How many of the ten row 1 names, if this is the separator.
fn columns_named(text: Str, separator: csv.Separator) -> Int {
  grid = split(text, separator, only_row_1: true)
  names = grid.rows.first() else return 0
  names.count(name => Column.named(name) is not none)
}

fn split(text: Str, separator: csv.Separator, only_row_1: Bool = false) -> Grid {
  repaired = csv.repair(text, separator, leniency)
  var reader = csv.reader_with_blank_lines(repaired, separator), rows = List<List<Text>>()
  loop {
    has_row = reader.next() catch e {
      broken = "row {rows.size + 1}: {e.kind.message()}, so no later row could be read"
      return Grid { separator, rows, broken }
    }

    if has_row { rows.push(reader.row) }
    if only_row_1 or not has_row { return Grid { separator, rows } }
  }
}

// Two stray quotes make one cell of all that's between them, which is also how a note of several
// lines is written. So the sign is a line break, with as many separators as divide row 1's columns.
pub fn Grid.may_hide_rows(self, row: Size) -> Bool {
  dividers = @rows[0].size - 1
  @rows[row].any(cell => {
    (cell.has('\n') or cell.has('\r')) and cell.bytes.count(byte => byte == @separator) >= dividers
  })
}
