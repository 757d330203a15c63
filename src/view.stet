// What's on every screen, and the keys that work everywhere.
import extra/term_ui as ui
import extra/tui { Style }
import ./app { App }
import ./form_view

pub fn show(edit app: App) {
  // A notice stays until the next key, which goes on to do its usual job.
  ui.intercept_keys(_ => {
    app.notice = none
    false
  })

  form_view.show(edit app)
  if ui.is_pressed(:char('q'), mods: :ctrl, help: "quit") { ui.quit() }
  if app.notice is some(notice) {
    color: tui.Color = if notice.is_problem { :red } else { :green }
    ui.text(notice.text, style: Style { color, bold: true })
  }

  ui.key_help()
}
