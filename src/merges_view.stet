// Every merge that has been made, the latest first, and undoing one.
import extra/term_ui as ui
import extra/tui { Style }
import ./app { App }
import ./assessment_view
import ./confirm
import ./register { Merge }
import ./review
import ./undo { Undo }

const columns = [
  ui.TableColumn { title: "Merge", width: :fixed(5) },
  ui.TableColumn { title: "Turtles" },
  ui.TableColumn { title: "Evidence" },
  ui.TableColumn { title: "", width: :fixed(6) },
]

// The dialog has to fit the screen, so a longer list scrolls.
const most_rows = 10

pub fn show(edit app: App) {
  merges = copy app.place.merges
  ui.panel("Merges", height: :fill, padding: (1, 0), () => {
    if merges.items.is_empty() { return ui.label("No turtles have been merged.") }
    selected = ui.table_list("merges", columns, merges.items.size, merges.row, (row, column) => {
      position = merges.items[row]
      merge = app.register().merges[position]
      ui.label(cell(merge, position, column), style: Style { dim: merge.is_undone })
    })

    app.select(selected)
  })

  position = app.place.merges.selected() else return
  if not app.register().merges[position].is_undone and ui.is_pressed(:char('u'), help: "undo") {
    app.ask_to_undo(position)
  }

  if (copy app.dialog) is some(:confirm_undo(undo)) { undo_dialog(edit app, undo) }
}

fn cell(merge: Merge, position: Size, column: Size) -> Text {
  match column {
    0 => "{position + 1}"
    1 => "{review.names(merge.absorbed)} into {merge.kept}"
    2 => "{merge.evidence.night} {merge.evidence.readings.map(reading => reading.tag).join(" ")}"
    else => if merge.is_undone { "undone" } else { "" }
  }
}

fn undo_dialog(edit app: App, undo: Undo) {
  claim before App.undo_merge(_, _) { last confirm.ask returned some(true) }

  is_yes = confirm.ask(undo.title(), "undo", () => {
    for promise in undo.promises { ui.text(promise) }
    if undo.notes.is_empty() { return }
    ui.text(undo.heading_of_notes(), style: Style { bold: true })
    ui.scroll_list("notes", undo.notes.size, height: :at_most(most_rows), at => {
      assessment_view.bullet("!", undo.notes[at], :yellow)
    })
  }) else return

  if is_yes { app.undo_merge(undo) } else { app.dialog = none }
}
