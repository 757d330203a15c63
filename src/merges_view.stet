// Every merge that has been made, the latest first, and undoing one.
import extra/term_ui as ui
import extra/tui { Style }
import ./app { App }
import ./assessment_view
import ./confirm
import ./register { Encounter, Merge, Reversal, TurtleId }
import ./review
import ./sighting_table

const columns = [
  ui.TableColumn { title: "Merge", width: :fixed(5) },
  ui.TableColumn { title: "Turtles" },
  ui.TableColumn { title: "Evidence" },
  ui.TableColumn { title: "", width: :fixed(6) },
]

// The dialog has to fit the screen, so a longer list scrolls.
const most_rows = 10

pub fn show(edit app: App) {
  merges = copy app.place.merges
  ui.panel("Merges", height: :fill, padding: (1, 0), () => {
    if merges.items.is_empty() { return ui.label("No turtles have been merged.") }
    selected = ui.table_list("merges", columns, merges.items.size, merges.row, (row, column) => {
      position = merges.items[row]
      merge = app.register().merges[position]
      ui.label(cell(merge, position, column), style: Style { dim: merge.is_undone })
    })

    app.select(selected)
  })

  position = app.place.merges.selected() else return
  if not app.register().merges[position].is_undone and ui.is_pressed(:char('u'), help: "undo") {
    app.ask_to_undo(position)
  }

  if app.dialog is some(:confirm_undo(merge)) { undo_dialog(edit app, merge) }
}

fn cell(merge: Merge, position: Size, column: Size) -> Text {
  match column {
    0 => "{position + 1}"
    1 => "{review.names(merge.absorbed)} into {merge.kept}"
    2 => "{merge.evidence.night} {merge.evidence.readings.map(reading => reading.tag).join(" ")}"
    else => if merge.is_undone { "undone" } else { "" }
  }
}

fn undo_dialog(edit app: App, position: Size) {
  claim before App.undo_merge(_, _) { last confirm.ask returned some(true) }

  merge = app.register().merges[position]
  turtles = review.names([merge.kept] + merge.absorbed)
  notes = if merge.is_exact {
    app.register().reversals(position).filter_map(reversal => how_it_changes(reversal))
  } else {
    app.register().left_out_of_undo(position).map(index => {
      encounter = app.register().encounters[index]
      "The encounter of {encounter.sighting.night} {why_left_out(encounter, merge.kept)}."
    })
  }

  is_yes = confirm.ask("Undo merge {position + 1}?", "undo", () => {
    count = notes.size.with_noun("encounter", "encounters")
    if merge.is_exact {
      ui.text("{turtles} get back the histories that they had.")
    } else {
      ui.text("An earlier version saved this merge, so any correction made since is kept.")
      ui.text("{turtles} get back the encounters that it recorded.")
    }

    ui.text("The evidence, and any encounter filed since the merge, goes back to review.")
    if notes.is_empty() { return }
    effect = if merge.is_exact { "will change back" } else { "won't go back" }
    ui.text("{count} {effect}. The arrows scroll a long list.", style: Style { bold: true })
    ui.scroll_list("notes", notes.size, height: :at_most(most_rows), at => {
      assessment_view.bullet("!", notes[at], :yellow)
    })
  }) else return

  if is_yes { app.undo_merge(position) } else { app.dialog = none }
}

// It's none if the two only differ in how a file that was edited by hand ordered the sides.
fn how_it_changes(reversal: Reversal) -> Text? {
  Reversal { now, original } = reversal
  :filed(turtle) = original.status else panic("an original is in a history")
  var changes = sighting_table.changes_back(now.sighting, original.sighting)
  match now.status {
    :in_review => changes.insert(0, "comes back from review")
    :discarded => changes.insert(0, "was discarded, and comes back")
    :filed(_) => {}
  }

  if changes.is_empty() { return none }
  "{original.sighting.night} of {turtle}: {changes.join("; ")}."
}

fn why_left_out(encounter: Encounter, kept: TurtleId) -> Text {
  match encounter.status {
    :in_review => "is in review, and stays there"
    :discarded => "was discarded"
    :filed(turtle) if turtle == kept => "was given other tags, and goes to review"
    :filed(turtle) => "stays under {turtle}"
  }
}
