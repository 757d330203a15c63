// The known turtles, and the history of the one that's selected.
import extra/term_ui as ui
import extra/tui { Style }
import ./app { App }
import ./assessment_view
import ./confirm
import ./roster { Profile }
import ./sighting_table

const columns = [
  ui.TableColumn { title: "Turtle", width: :fixed(6) },
  ui.TableColumn { title: "Species", width: :fixed(12) },
  ui.TableColumn { title: "Tags, newest first" },
  ui.TableColumn { title: "Seen", width: :fixed(4) },
  ui.TableColumn { title: "Next expected", width: :fixed(25) },
]

pub fn show(edit app: App) {
  ui.panel("Turtles", height: :fill, padding: (1, 0), () => {
    search_field(edit app)
    turtles = copy app.place.turtles
    selected = ui.table_list("turtles", columns, turtles.items.size, turtles.row, (row, column) => {
      profile = turtles.items[row]
      style = Style { color: if profile.outlook is :this_season(_) { :green } else { :usual } }
      ui.label(cell(profile, column), style: style)
    })

    app.select(selected)
    ui.autofocus("turtles")
  })

  if (copy app.place.turtles.selected()) is some(profile) {
    ui.component("{profile.turtle}", () => history_panel(edit app, profile))
    if not ui.has_focus("history") and ui.is_pressed(:enter, help: "go to her history") {
      ui.focus("history")
    }
  }

  if ui.is_pressed(:char('/'), help: "search") { ui.focus("search") }
  if ui.is_pressed(:escape) { ui.focus("turtles") }
  if app.dialog is some(:confirm_reopen(index)) { reopen_dialog(edit app, index) }
}

fn reopen_dialog(edit app: App, index: Size) {
  claim before App.send_to_review(_, _) { last confirm.ask returned some(true) }

  night = app.register().encounters[index].sighting.night
  is_yes = confirm.ask("Send the encounter of {night} to review?", "yes", () => {
    ui.text("It leaves her history. In review, it can be filed again or discarded.")
  }) else return

  if is_yes { app.send_to_review(index) } else { app.dialog = none }
}

fn search_field(edit app: App) {
  ui.row(gap: 1, () => {
    ui.label("Search", style: Style { bold: true })
    var search = copy app.place.search
    if ui.text_input("search", edit search, placeholder: "part of a tag, or #number") {
      ui.focus("turtles")
    }

    if search != app.place.search { app.set_search(search) }
  })
}

fn cell(profile: Profile, column: Size) -> Text {
  match column {
    0 => "{Int(profile.turtle)}"
    1 => profile.species.title
    2 => if profile.tags.is_empty() { "untagged" } else { profile.tags.join(" ") }
    3 => "{profile.encounters.size}"
    else => "{profile.outlook}"
  }
}

fn history_panel(edit app: App, profile: Profile) {
  history = profile.encounters.map(index => app.register().encounters[index].sighting)
  ui.panel("{profile.turtle}", height: :fill, padding: (1, 0), () => {
    ui.text("Left:  {roster.tag_chain(history, :left)}")
    ui.text("Right: {roster.tag_chain(history, :right)}")
    if roster.first_unlinked(history) is some(stray) {
      assessment_view.bullet(
        "?",
        "No tag links {stray.night} to her first encounter. Is it her?",
        :yellow,
      )
    }

    visits = copy app.place.history
    selected = ui.table_list(
      "history",
      sighting_table.columns,
      visits.items.size,
      visits.row,
      (row, column) => {
        ui.label(sighting_table.cell(app.register().encounters[visits.items[row]].sighting, column))
      },
    )

    app.select_visit(selected)
    if app.place.starts_in_history { ui.autofocus("history") }

    index = app.place.history.selected() else panic("a turtle has at least one encounter")
    if ui.is_pressed(:char('c'), help: "correct") { app.begin_correction(index) }
    if ui.is_pressed(:char('x'), help: "send to review") { app.dialog = :confirm_reopen(index) }
  })
}
