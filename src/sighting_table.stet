// How a sighting looks as a row of a table.
import extra/term_ui as ui
import ./sighting { Side, Sighting }

pub const columns = [
  ui.TableColumn { title: "Night", width: :fixed(10) },
  ui.TableColumn { title: "Species", width: :fixed(12) },
  ui.TableColumn { title: "Left" },
  ui.TableColumn { title: "Right" },
  ui.TableColumn { title: "Shell", width: :fixed(8) },
  ui.TableColumn { title: "Nested", width: :fixed(6) },
]

pub fn cell(sighting: Sighting, column: Size) -> Text {
  match column {
    0 => "{sighting.night}"
    1 => sighting.species.title
    2 => flipper(sighting, :left)
    3 => flipper(sighting, :right)
    4 => sighting.shell_text().pad_start(8)
    else => sighting.nested.name
  }
}

// What happens in each column when a corrected sighting goes back to the original.
pub fn changes_back(corrected: Sighting, original: Sighting) -> List<Text> {
  var changes = List<Text>()
  for at, column in columns {
    (from, to) = (value(corrected, at), value(original, at))
    if from != to {
      changes.push("{column.title.lower_ascii()} from {from} back to {to}")
    }
  }

  changes
}

fn value(sighting: Sighting, column: Size) -> Text {
  text = cell(sighting, column)
  if text.is_blank() { "none" } else { text.trim() }
}

// A plus marks a tag that was put on that night.
fn flipper(sighting: Sighting, side: Side) -> Text {
  var parts = sighting.tags_on(side, is_new: false).map(code => "{code}")
  if sighting.scars.has(side) { parts.push("scar") }
  parts.append(sighting.tags_on(side, is_new: true).map(code => "+{code}"))
  parts.join(" ")
}
