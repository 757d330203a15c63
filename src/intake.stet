// Takes the rows of a sheet into the register, and says what became of them.
import ./assessment { assess_sighting }
import ./register { Register }
import ./repeats
import ./sheet { Row }

// A row that's held for review, by its number, and why.
pub data Held { number: Size, reasons: List<Text> }

pub data Report { filed: Size = 0, held: List<Held> = [], repeats: Size = 0, new_turtles: Size = 0 }

// `name` is the sheet's file name.
pub fn import_rows(edit register: Register, name: Str, rows: [Row]) -> Report {
  var report = Report {}

  // Each encounter that's there already is repeated by one of the rows that are identical.
  var unrepeated = repeats.counts(register, name)
  lookalikes = repeats.lookalikes(register, name)
  for row in rows.sorted_by(each => each.sighting.night) {
    values = row.sighting.values()
    if unrepeated.get(values) is some(left) and left > 0 {
      unrepeated[values] = left - 1
      report.repeats += 1
    } else {
      add_row(edit register, edit report, name, row, repeats.question(lookalikes, values))
    }
  }

  report
}

// `doubt` is a reason to hold it that the form wouldn't have.
fn add_row(edit register: Register, edit report: Report, name: Str, row: Row, doubt: Text?) {
  assessment = assess_sighting(register, row.sighting)
  var reasons = assessment.reasons()
  if doubt is some(line) { reasons.push(line) }
  _ = register.import_row(name, row.sighting, is_held: not reasons.is_empty())
  if reasons.is_empty() {
    report.filed += 1
    if assessment.identity is :new { report.new_turtles += 1 }
  } else {
    report.held.push(Held { number: row.number, reasons })
  }
}

pub fn Report.lines(self) -> List<Text> {
  var lines =
    @held.sorted_by(each => each.number).map(each => "row {each.number}: {each.reasons.join(" ")}")

  lines.push(
    "filed {@filed}, for review {@held.size}, repeats {@repeats}, new turtles {@new_turtles}"
  )

  lines
}
