// What's on every screen, and the keys that work everywhere.
import extra/term_ui as ui
import extra/tui { Style }
import ./app { App }
import ./confirm
import ./form_view
import ./merges_view
import ./place { Screen }
import ./review_view
import ./turtles_view

pub fn show(edit app: App) {
  // A notice stays until the next key, which goes on to do its usual job. Ctrl-L only redraws.
  ui.intercept_keys(event => {
    if event is not :key(:char('l'), :ctrl) { app.notice = none }
    false
  })

  menu(edit app)
  ui.component(app.place.screen.name, () => match app.place.screen {
    :form => form_view.show(edit app)
    :turtles => turtles_view.show(edit app)
    :review => review_view.show(edit app)
    :merges => merges_view.show(edit app)
  })

  if app.notice is some(notice) {
    color: tui.Color = if notice.is_problem { :red } else { :green }
    ui.text(notice.text, style: Style { color, bold: true })
  }

  if app.dialog is none { ui.key_help() } else { ui.label("") }
  if app.dialog is some(:confirm_quit) {
    answer = confirm.ask(
      "The form isn't saved",
      "quit anyway",
      () => ui.text("What's typed will be lost."),
    )
    if answer == true { ui.quit() }
    if answer == false { app.open(:form) }
  }
}

// The form needs its letters for typing, so they change screens only once Esc has left it.
fn menu(edit app: App) {
  has_keys = app.place.screen is not :form
  waiting = app.place.queue.items.size
  ui.row(gap: 1, () => {
    for screen in Screen.all {
      ui.row(() => {
        count = if screen is :review and waiting > 0 { " ({waiting})" } else { "" }
        menu_item(
          screen.key,
          "{screen.title}{count}",
          has_keys,
          is_open: screen == app.place.screen,
        )
        if app.correction is none and ui.is_clicked() { app.open(screen) }
      })

      if has_keys and ui.is_pressed(:char(screen.key)) { app.open(screen) }
    }

    menu_item('q', "Quit", has_keys, is_open: false)
  })

  if app.correction is not none {
    if ui.is_pressed(:escape, help: "cancel") { app.end_correction() }
  } else if not has_keys and ui.is_pressed(:escape, help: "other screens") {
    app.open(:turtles)
  }

  if ui.is_pressed(:char('q'), mods: :ctrl) or (has_keys and ui.is_pressed(:char('q'))) {
    if app.draft.is_blank() { ui.quit() } else { app.dialog = :confirm_quit }
  }
}

fn menu_item(key: Char, title: Str, has_keys: Bool, is_open: Bool) {
  style = Style { reverse: is_open, bold: is_open, dim: not has_keys and not is_open }
  ui.label(" {if has_keys { key } else { ' ' }} {title} ", style: style)
}
