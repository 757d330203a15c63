// What the screen shows, and what each key does.
import extra/term_ui as ui
import ./app { App }
import ./tag

pub fn show(edit app: App) {
  ui.panel("Tags found", height: :fill, () => {
    _ = ui.text_input("tags", edit app.typed_tags)
    ui.label(tag.parse_list(app.typed_tags).join(", ") catch e { "{e.typed} isn't a tag." })
  })

  if ui.is_pressed(:char('q'), mods: :ctrl, help: "quit") { ui.quit() }
  ui.key_help()
}
