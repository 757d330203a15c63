// Encounters as the rows of a spreadsheet, in CSV.
import csv
import ./draft { Draft }
import ./register { Register }

// These are in the form's order.
pub type Column =
  | night
  | species
  | left_found
  | left_new
  | left_scar
  | right_found
  | right_new
  | right_scar
  | shell
  | nested

// Every encounter that isn't discarded, by night and then in order of entry.
pub fn export(register: Register) -> Text {
  // No cell can begin as a formula does, so a spreadsheet needs none of them marked.
  var out = csv.Writer.for_programs(',', line_ending: :lf)
  out.write_cell("turtle")
  for column in Column.all { out.write_cell(column.name) }
  out.end_row()

  for encounter in register.encounters.sorted_by(each => each.sighting.night) {
    match encounter.status {
      :filed(turtle) => out.write_cell("{Int(turtle)}")
      :in_review => out.write_cell("review")
      :discarded => continue
    }

    form = Draft.of(encounter.sighting)
    for column in Column.all { out.write_cell(column.written(form)) }
    out.end_row()
  }

  out.take_text()
}

fn Column.written(self, form: Draft) -> Text {
  match self {
    :night => form.night
    :species => form.species?.title else ""
    :left_found => form.left.found
    :left_new => form.left.added
    :left_scar => if form.left.has_scar { "yes" } else { "no" }
    :right_found => form.right.found
    :right_new => form.right.added
    :right_scar => if form.right.has_scar { "yes" } else { "no" }
    :shell => form.shell
    :nested => form.nested?.name else ""
  }
}
