// The keys that tests type, by name.
import ./column { Column }
import ./draft { Draft }
import ./sighting { Sighting }

pub const enter = "\r"
pub const escape = "\x1b"
pub const backspace = "\x7f"
pub const up = "\x1b[A"
pub const down = "\x1b[B"
pub const right_arrow = "\x1b[C"
pub const left_arrow = "\x1b[D"
pub const end = "\x1b[F"
pub const page_down = "\x1b[6~"
pub const ctrl_c = "\x03"
pub const ctrl_q = "\x11"
pub const save = "\x13"  // Ctrl-S
const clear = "\x15"     // Ctrl-U

// Presses and releases the left mouse button on a cell, counting from 0.
pub fn click(column: Int, row: Int) -> Text {
  "\x1b[<0;{column + 1};{row + 1}M\x1b[<0;{column + 1};{row + 1}m"
}

// Moves to a field of the form, which has a sheet's columns in the same order. The form opens on
// the species.
pub fn go_to(field: Column, from: Column = :species) -> Text {
  steps = Int(field) - Int(from)
  if steps < 0 { up.repeat(-steps) } else { enter.repeat(steps) }
}

// Replaces the text in a field, and goes back to the species.
pub fn retype(field: Column, text: Str) -> Text {
  "{go_to(field)}{clear}{text}{go_to(:species, from: field)}"
}

// Fills in a blank form for a green turtle with these tags found on her left, and saves it.
pub fn entry(tags: Str, shell: Str = "", nested: Str = "n") -> Text {
  "g{go_to(:left_found)}{tags}{go_to(:shell, from: :left_found)}{shell}{enter}{nested}{save}"
}

// Fills in a blank form with this sighting, and saves it.
pub fn entry_of(sighting: Sighting) -> Text {
  form = Draft.of(sighting)
  var keys = "{retype(:night, form.night)}{sighting.species.key}{enter}"
  for flipper in [form.left, form.right] {
    scar = if flipper.has_scar { " " } else { "" }
    keys.add("{flipper.found}{enter}{flipper.new}{enter}{scar}{enter}")
  }

  "{keys}{form.shell}{enter}{sighting.nested.name[..1]}{save}"
}
