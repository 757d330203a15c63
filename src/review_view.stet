// The encounters that wait for review, and the evidence about the one that's selected.
import extra/term_ui as ui
import extra/tui { Style }
import ./app { App }
import ./assessment_view
import ./confirm
import ./outlook
import ./register { Filings }
import ./review { Review }
import ./roster
import ./sighting_table

// The dialog has to fit the screen, so a longer list scrolls.
const most_rows = 12

pub fn show(edit app: App) {
  queue = copy app.place.queue
  ui.panel("Waiting for review", height: :percent(35), padding: (1, 0), () => {
    if queue.items.is_empty() { return ui.label("Nothing needs review.") }
    selected = ui.table_list(
      "queue",
      sighting_table.columns,
      queue.items.size,
      queue.row,
      (row, column) => {
        ui.label(sighting_table.cell(app.register().encounters[queue.items[row]].sighting, column))
      },
    )
    app.select(selected)
  })

  if (copy app.review) is some(open) { weigh(edit app, open) } else { ui.spacer() }
  if ui.is_pressed(:char('s'), help: "small shrinks") { app.ask_about_small_shrinks() }
  if (copy app.dialog) is some(:confirm_small_shrinks(listed)) {
    small_shrinks_dialog(edit app, listed)
  }
}

// The evidence about the selected encounter, and the keys that act on it.
fn weigh(edit app: App, open: Review) {
  // Nothing is filed or merged without a yes.
  claim before App.accept(_, _) { last confirm.ask returned some(true) }

  ui.panel("Her tags point to", height: :fill, padding: (1, 0), () => evidence(open))
  if ui.is_pressed(:char('a'), help: if open.is_merge() { "merge" } else { "file" }) {
    app.dialog = :confirm_accept
  }

  if ui.is_pressed(:char('c'), help: "correct") { app.begin_correction(open.index) }
  if ui.is_pressed(:char('x'), help: "discard") { app.dialog = :confirm_discard }

  if app.dialog is some(:confirm_accept)
      and confirm.ask("{open.proposal()}?", "yes", () => evidence(open)) is some(is_yes) {
    if is_yes { app.accept(open) } else { app.dialog = none }
  }

  if app.dialog is some(:confirm_discard) { discard_dialog(edit app, open.index) }
}

fn discard_dialog(edit app: App, index: Size) {
  claim before App.discard(_, _) { last confirm.ask returned some(true) }

  night = app.register().encounters[index].sighting.night
  is_yes = confirm.ask("Discard the encounter of {night}?", "discard", () => {
    ui.text("It stays in the file, but is never shown or counted again.")
  }) else return

  if is_yes { app.discard(index) } else { app.dialog = none }
}

fn small_shrinks_dialog(edit app: App, listed: Filings) {
  claim before App.accept_all(_, filings) {
    identical(filings, listed) and last confirm.ask returned some(true)
  }

  title = "File {listed.size.with_noun("encounter", "encounters")} with a small shrink?"
  is_yes = confirm.ask(title, "file", () => {
    ui.scroll_list("listed", listed.size, height: :at_most(most_rows), at => {
      sighting = app.register().encounters[listed.key_at(at)].sighting
      turtle = "{listed.value_at(at)}"
      ui.label("{sighting.night}  {turtle.pad_end(12)}  {sighting.shell_text().pad_start(8)}")
    })

    if listed.size > most_rows {
      ui.text("The arrows scroll the list.", style: ui.theme().muted)
    }
  }) else return

  if is_yes { app.accept_all(listed) } else { app.dialog = none }
}

fn evidence(open: Review) {
  if open.candidates.is_empty() { ui.text("No known turtle.") }
  for candidate in open.candidates {
    history = candidate.history
    last = history.last() else panic("a turtle has at least one sighting")
    measured = history.last_where(sighting => sighting.shell is not none)
    length = if measured is some(sighting) { ", {sighting.shell_text()}" } else { "" }
    ui.text(
      "{candidate.turtle}: {outlook.species_of(history).title}{length}, seen {history.size.with_noun("time", "times")}, last on {last.night}",
      style: Style { bold: true },
    )
    ui.text(
      "  Left: {roster.tag_chain(history, :left)}   Right: {roster.tag_chain(history, :right)}"
    )
  }

  for question in open.questions { assessment_view.bullet("?", question, :yellow) }
  for suggestion in open.suggestions { assessment_view.bullet("~", suggestion.wording, :cyan) }
}
