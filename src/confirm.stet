// The question that comes before any change that's hard to take back.
import extra/term_ui as ui

// Returns the answer once there is one. `action` says what a yes does.
pub fn ask(title: Str, action: Str, details: fn()) -> Bool? {
  claim if result == true { ui.is_pressed(:char('y')) returned true }

  var answer: Bool? = none
  ui.dialog("confirm", title, width: :fixed(78), gap: 1, () => {
    ui.column(details)
    if ui.is_pressed(:char('y'), help: action) { answer = true }
    if ui.is_pressed(:escape, help: "go back") { answer = false }
    ui.key_help()
  })

  answer
}
