// Takes the rows of a sheet into the register, and says what became of them.
import ./assessment { assess_sighting }
import ./conflicts { is_implausible }
import ./register { Encounter, Origin, Register, is_filed_by_tags }
import ./repeats { has_lookalike, imported, repeated }
import ./sheet { Row }
import ./sighting { Values }

// A row that's held for review, by its number, and why.
pub data Held { number: Size, reasons: List<Text> }

pub data Report { filed: Size = 0, held: List<Held> = [], repeats: Size = 0, new_turtles: Size = 0 }

// From this position on, no encounter conflicts with one that was in its history before it.
spec fn are_plausible(encounters: [Encounter], from: Int) -> Bool {
  every i, added in encounters {
    if i >= from and added.status is :filed(_) {
      every j, other in encounters {
        if j < i and other.status == added.status {
          not is_implausible(other.sighting, added.sighting)
        }
      }
    }
  }
}

spec fn copies(rows: [Row], values: Values) -> Int {
  rows.count(row => row.sighting.values() == values)
}

// `name` is the sheet's file name.
pub fn import_rows(edit register: Register, name: Str, rows: [Row]) -> Report {
  spec size = (old register).encounters.size
  claim register.encounters[..size] == (old register).encounters
  claim register.merges == (old register).merges
  claim are_plausible(register.encounters, size)

  // Every row is accounted for.
  claim result.filed + result.held.size + result.repeats == rows.size
  claim register.encounters.size == size + result.filed + result.held.size

  // What's added is a row as it was read, and isn't filed if it may be a copy from elsewhere.
  claim every i, added in register.encounters {
    if i >= size {
      (any row in rows { row.sighting == added.sighting })
        and register.origins.get(i) == Origin { sheet: name, row: added.sighting.values() }
        and (added.status is :in_review
          or not has_lookalike(old register, name, added.sighting.values()))
    }
  }

  // Identical rows add just as many as they exceed the encounters that they repeat.
  claim every values: Values {
    imported(register, name, values) - imported(old register, name, values)
      == max(copies(rows, values) - repeated(old register, name, values), 0)
  }

  // No row is imported twice: a sheet never comes to have given more copies of one than it has.
  claim every values: Values {
    imported(register, name, values)
      <= max(imported(old register, name, values), copies(rows, values))
  }

  var report = Report {}

  // Each encounter that's there already is repeated by one of the rows that are identical.
  var unrepeated = repeats.counts(register, name)
  lookalikes = repeats.lookalikes(register, name)
  in_order = rows.sorted_by(each => each.sighting.night)
  for at, row in in_order {
    invariant register.encounters.size == size + report.filed + report.held.size
    invariant report.filed + report.held.size + report.repeats == at
    invariant register.encounters[..size] == (old register).encounters
    invariant register.merges == (old register).merges
    invariant are_plausible(register.encounters, size)
    invariant every values: Values {
      excess = copies(in_order[..at], values) - repeated(old register, name, values)
      (unrepeated.get(values) else 0) == max(-excess, 0)
        and imported(register, name, values)
          == imported(old register, name, values) + max(excess, 0)
    }

    values = row.sighting.values()
    if unrepeated.get(values) is some(left) and left > 0 {
      unrepeated[values] = left - 1
      report.repeats += 1
    } else {
      add_row(edit register, edit report, name, row, repeats.question(lookalikes, values))
    }
  }

  report
}

// `doubt` is a reason to hold it that the form wouldn't have.
fn add_row(edit register: Register, edit report: Report, name: Str, row: Row, doubt: Text?) {
  spec before = (old register).encounters
  claim register.encounters.size == before.size + 1 and register.encounters[..before.size] == before
  claim register.encounters[before.size].sighting == row.sighting
  claim register.origins.get(before.size) == Origin { sheet: name, row: row.sighting.values() }
  claim every i in 0..before.size { register.origins.get(i) == (old register).origins.get(i) }
  claim report.filed + report.held.size == (old report).filed + (old report).held.size + 1
  claim report.repeats == (old report).repeats
  claim register.merges == (old register).merges

  // It's filed exactly when the form would ask nothing, and where the form would file it.
  claim if doubt is none and not assess_sighting(old register, row.sighting).needs_confirming() {
    status = register.encounters[before.size].status
    status is :filed(_) and is_filed_by_tags(before, row.sighting.readings, status)
  } else {
    register.encounters[before.size].status is :in_review
  }

  claim are_plausible(register.encounters, before.size)
  claim every values: Values {
    imported(register, name, values)
      == imported(old register, name, values) + Int(values == row.sighting.values())
  }

  assessment = assess_sighting(register, row.sighting)
  var reasons = assessment.reasons()
  if doubt is some(line) { reasons.push(line) }
  _ = register.import_row(name, row.sighting, is_held: not reasons.is_empty())
  prove every values: Values {
    imported(register, name, values)
      == imported(old register, name, values) + Int(values == row.sighting.values())
  } by {
    repeats.one_more_imported(old register, register, name, values)
  }

  if reasons.is_empty() {
    report.filed += 1
    if assessment.identity is :new { report.new_turtles += 1 }
  } else {
    report.held.push(Held { number: row.number, reasons })
  }
}

pub fn Report.lines(self) -> List<Text> {
  var lines =
    @held.sorted_by(each => each.number).map(each => "row {each.number}: {each.reasons.join(" ")}")

  lines.push(
    "filed {@filed}, for review {@held.size}, repeats {@repeats}, new turtles {@new_turtles}"
  )

  lines
}
