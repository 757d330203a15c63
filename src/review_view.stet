// The encounters that wait for review, and the evidence about the one that's selected.
import extra/term_ui as ui
import extra/tui { Style }
import ./app { App }
import ./assessment_view
import ./outlook
import ./review { Review }
import ./roster
import ./sighting_table

pub fn show(edit app: App) {
  queue = copy app.queue
  ui.panel("Waiting for review", height: :percent(35), padding: (1, 0), () => {
    if queue.is_empty() { return ui.label("Nothing needs review.") }
    selected = ui.table_list(
      "queue",
      sighting_table.columns,
      queue.size,
      app.selected,
      (row, column) => {
        ui.label(sighting_table.cell(app.register().encounters[queue[row]].sighting, column))
      },
    )
    app.select(selected)
  })

  open = (copy app.review) else return ui.spacer()
  ui.panel("Her tags point to", height: :fill, padding: (1, 0), () => evidence(open))
  if ui.is_pressed(:char('a'), help: if open.is_merge() { "merge" } else { "file" }) {
    app.dialog = :confirm_accept
  }

  if app.dialog is some(:confirm_accept) { accept_dialog(edit app, open) }
}

fn evidence(open: Review) {
  if open.candidates.is_empty() { ui.text("No known turtle.") }
  for candidate in open.candidates {
    history = candidate.history
    last = history.last() else panic("a turtle has at least one sighting")
    measured = history.last_where(sighting => sighting.shell is not none)
    length = if measured is some(sighting) { ", {sighting.shell_text()}" } else { "" }
    ui.text(
      "{candidate.turtle}: {outlook.species_of(history).title}{length}, seen {history.size.with_noun("time", "times")}, last on {last.night}",
      style: Style { bold: true },
    )
    ui.text(
      "  Left: {roster.tag_chain(history, :left)}   Right: {roster.tag_chain(history, :right)}"
    )
  }

  for question in open.questions { assessment_view.bullet("?", question, :yellow) }
  for suggestion in open.suggestions { assessment_view.bullet("~", suggestion.wording, :cyan) }
}

fn accept_dialog(edit app: App, open: Review) {
  ui.dialog("accept", "{open.proposal()}?", width: :fixed(78), gap: 1, () => {
    ui.column(() => evidence(open))
    if ui.is_pressed(:char('y'), help: "yes") { app.accept(open) }
    if ui.is_pressed(:escape, help: "not now") { app.dialog = none }
    ui.key_help()
  })
}
