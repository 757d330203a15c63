// Every merge that has been made, the latest first, and undoing one.
import extra/term_ui as ui
import extra/tui { Style }
import ./app { App }
import ./assessment_view
import ./confirm
import ./register { Encounter, Merge, TurtleId }
import ./review

const columns = [
  ui.TableColumn { title: "Merge", width: :fixed(5) },
  ui.TableColumn { title: "Turtles" },
  ui.TableColumn { title: "Evidence" },
  ui.TableColumn { title: "", width: :fixed(6) },
]

// The dialog has to fit the screen.
const most_listed = 8

pub fn show(edit app: App) {
  count = app.register().merges.size
  ui.panel("Merges", height: :fill, padding: (1, 0), () => {
    if count == 0 { return ui.label("No turtles have been merged.") }
    selected = ui.table_list("merges", columns, count, app.selected, (row, column) => {
      position = count - 1 - row
      merge = app.register().merges[position]
      ui.label(cell(merge, position, column), style: Style { dim: merge.is_undone })
    })

    app.select(selected)
  })

  position = Size.of(count - 1 - app.selected) else return
  if not app.register().merges[position].is_undone and ui.is_pressed(:char('u'), help: "undo") {
    app.ask_to_undo(position)
  }

  if app.dialog is some(:confirm_undo(merge)) { undo_dialog(edit app, merge) }
}

fn cell(merge: Merge, position: Size, column: Size) -> Text {
  match column {
    0 => "{position + 1}"
    1 => "{review.names(merge.absorbed)} into {merge.kept}"
    2 => "{merge.evidence.night} {merge.evidence.readings.map(reading => reading.tag).join(" ")}"
    else => if merge.is_undone { "undone" } else { "" }
  }
}

fn undo_dialog(edit app: App, position: Size) {
  claim before App.undo_merge(_, _) { last confirm.ask returned some(true) }

  merge = app.register().merges[position]
  turtles = review.names([merge.kept] + merge.absorbed)
  left_out = app.register().left_out_of_undo(position)
  is_yes = confirm.ask("Undo merge {position + 1}?", "undo", () => {
    if merge.is_exact {
      ui.text("{turtles} get back the histories that they had.")
    } else {
      ui.text("An earlier version saved this merge, so any correction made since is kept.")
      exception = if left_out.is_empty() { "." } else { ", except:" }
      ui.text("{turtles} get back the encounters that it recorded{exception}")
    }

    for index in left_out.first_items(most_listed) {
      encounter = app.register().encounters[index]
      text = "The encounter of {encounter.sighting.night} {why_left_out(encounter, merge.kept)}."
      assessment_view.bullet("!", text, :yellow)
    }

    if left_out.size > most_listed {
      assessment_view.bullet("!", "And {left_out.size - most_listed} more.", :yellow)
    }

    ui.text("The evidence, and any encounter filed since the merge, goes back to review.")
  }) else return

  if is_yes { app.undo_merge(position) } else { app.dialog = none }
}

fn why_left_out(encounter: Encounter, kept: TurtleId) -> Text {
  match encounter.status {
    :in_review => "is in review, and stays there"
    :discarded => "was discarded"
    :filed(turtle) if turtle == kept => "was given other tags, and goes to review"
    :filed(turtle) => "stays under {turtle}"
  }
}
