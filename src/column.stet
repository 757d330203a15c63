// The ten columns of a sheet. Each is a field of the form, so that the form's rules apply to it.
import time { Date }
import ./draft { Draft, Field, Mistake }
import ./sighting { Nesting, Sighting }
import ./species { Species }

// These are in the form's order.
pub table Column | field: Field {
  night          | :night
  species        | :species
  left_found     | :found(:left)
  left_new       | :new(:left)
  left_scar      | :scar(:left)
  right_found    | :found(:right)
  right_new      | :new(:right)
  right_scar     | :scar(:right)
  shell          | :shell
  nested         | :nested
}

// Case, and spaces around the name, don't count.
pub fn Column.named(name: Str) -> Column? { Column.from_name(name.trim().lower_ascii()) }

pub fn Column.of(field: Field) -> Column {
  Column.all.first_where(column => column.field == field) else panic("each field has a column")
}

// `cells` has one for each column. Fails with the mistake that's first on the form.
pub fn read_sighting(cells: [Str], latest_night: Date) -> Sighting {
  var form = Draft { night: "" }, mistakes = List<Mistake>()
  for column in Column.all {
    column.fill_in(edit form, cells[Int(column)]) catch mistake { mistakes.push(mistake) }
  }

  // A choice that couldn't be read is missing from the form too. The tie goes to the sheet's words.
  sighting: Sighting? = form.sighting(latest_night) catch mistake {
    mistakes.push(mistake)
    none
  }

  if mistakes.min_by(mistake => Int(Column.of(mistake.field))) is some(first) { fail first }
  sighting else panic("a form with no mistake gives a sighting")
}

// Text goes on the form as it is. Fails if the form offers a choice there, and the cell isn't one.
fn Column.fill_in(self, edit form: Draft, cell: Str) {
  field = @field
  match field {
    :night => form.night = cell
    :species => form.species = species_titled(cell) else fail Mistake {
      field,
      message: "Write one of {Species.all.map(kind => kind.title).join(", ")}.",
    }
    :found(side) => form.flipper(side).found = cell
    :new(side) => form.flipper(side).new = cell
    :scar(side) => form.flipper(side).has_scar = match cell.lower_ascii() {
      "yes" => true
      "no" | "" => false
      else => fail Mistake { field, message: "Write yes or no, or leave it blank." }
    }
    :shell => form.shell = cell
    :nested => form.nested = Nesting.from_name(cell.lower_ascii())
      else fail Mistake { field, message: "Write yes, no or unsure." }
  }
}

fn species_titled(title: Str) -> Species? {
  Species.all.first_where(kind => title.equals_no_case_ascii(kind.title))
}

// The cell that would fill in this column of the form.
pub fn Column.written(self, form: Draft) -> Text {
  match @field {
    :night => form.night
    :species => form.species?.title else ""
    :found(side) => form.flipper(side).found
    :new(side) => form.flipper(side).new
    :scar(side) => if form.flipper(side).has_scar { "yes" } else { "no" }
    :shell => form.shell
    :nested => form.nested?.name else ""
  }
}
