// The encounter form.
import time { Date }
import extra/term_ui as ui
import extra/tui { Style }
import ./app { App, Notice }
import ./assessment { Assessment }
import ./assessment_view
import ./draft { Draft, Field, Mistake }
import ./sighting { Nesting, Side }
import ./species { Species }

const label_width = 13

// The controls, in the order that Enter goes through them.
const controls: List<Text> = [
  "night",
  "species",
  "left found",
  "left new",
  "left scar",
  "right found",
  "right new",
  "right scar",
  "shell",
  "nested",
  "save",
]

fn control_name(field: Field) -> Text {
  match field {
    :night => "night"
    :species => "species"
    :found(side) => "{side.name} found"
    :new(side) => "{side.name} new"
    :scar(side) => "{side.name} scar"
    :shell => "shell"
    :nested => "nested"
  }
}

pub fn show(edit app: App) {
  title = if app.correction is none { "New encounter" } else { "Correcting an encounter" }
  ui.panel(title, padding: (1, 0), () => {
    var form = copy app.draft
    fields(edit form, app.latest_night)
    if form != app.draft { app.set_draft(form) }
    labeled("", () => if ui.button("save", "Save") { submit(edit app) })
    ui.autofocus("species")
  })

  ui.panel("Who she is", height: :fill, padding: (1, 0), () => match app.feedback {
    :assessed(assessment) => assessment_view.show(assessment)
    :mistaken(mistake) => ui.text(mistake.message, style: ui.theme().muted)
  })

  if ui.is_pressed(:char('s'), mods: :ctrl, help: "save") { submit(edit app) }
  if ui.is_pressed(:enter, help: "next field") or ui.is_pressed(:down) { move_focus(1) }
  if ui.is_pressed(:up) { move_focus(-1) }
  if app.dialog is some(:confirm_save(assessment)) { confirm_dialog(edit app, assessment) }
}

fn submit(edit app: App) { attempt(edit app, (edit state) => state.submit()) }

// Puts the cursor on the mistake that stopped the action, or at the top of a fresh form.
fn attempt(edit app: App, action: fn(edit App) fails Mistake) {
  action(edit app) catch mistake {
    app.dialog = none
    app.notice = Notice { text: mistake.message, is_problem: true }
    return ui.focus(control_name(mistake.field))
  }

  if app.place.screen is :form and app.draft.is_blank() { ui.focus("species") }
}

// Enter does nothing here, since it's pressed all the way down the form.
fn confirm_dialog(edit app: App, assessment: Assessment) {
  // It's only filed after the questions were drawn, and the patroller chose to save anyway.
  claim before App.save_draft(_, is_held) {
    assessment_view.show called and (is_held or ui.is_pressed(:char('s')) returned true)
  }

  ui.dialog("confirm", "Check before saving", width: :fixed(78), gap: 1, () => {
    ui.column(() => assessment_view.show(assessment))
    for index, suggestion in assessment.suggestions {
      if ui.is_pressed(:char(Char("{index + 1}"[0])), help: "use") {
        app.use_suggestion(suggestion)
      }
    }

    if assessment.identity is not :doubtful(_) and ui.is_pressed(:char('s'), help: "save anyway") {
      attempt(edit app, (edit state) => state.save_draft())
    }

    if ui.is_pressed(:char('r'), help: "hold for review") {
      attempt(edit app, (edit state) => state.save_draft(is_held: true))
    }

    if ui.is_pressed(:escape, help: "back") { app.dialog = none }
    ui.key_help()
  })
}

fn move_focus(step: Int) {
  at = controls.find_where(name => ui.has_focus(name)) else return
  if controls.get(at + step) is some(name) { ui.focus(name) }
}

fn fields(edit form: Draft, latest_night: Date) {
  labeled("Night", () => {
    input(:night, edit form.night, 12)
    hint("the evening the patrol began")

    // The night is carried over, so a form that was left open until the next day has an old one.
    if Date.parse(form.night.trim()) is some(night) and night < latest_night {
      age = time.days_between(night, latest_night).with_noun("night", "nights")
      ui.label("{age} back", style: Style { color: :yellow, bold: true })
    }
  })

  labeled("Species", () => choice("species", Species.all, edit form.species, species_option))
  for side in Side.all {
    edit flipper = form.flipper(side)
    labeled(if side is :left { "Left flipper" } else { "Right flipper" }, () => {
      ui.label("tag found")
      input(:found(side), edit flipper.found, 15)
      ui.label("new tag")
      input(:new(side), edit flipper.new, 10)
      ui.checkbox(control_name(:scar(side)), "tag scar", edit flipper.has_scar)
    })
  }

  labeled("Shell length", () => {
    input(:shell, edit form.shell, 7)
    hint("cm, along the curve")
  })

  labeled("Nested", () => choice("nested", Nesting.all, edit form.nested, nesting_option))
}

fn labeled(title: Str, children: fn()) {
  ui.row(gap: 1, () => {
    ui.label(title, style: Style { bold: true }, width: :fixed(label_width))
    children()
  })
}

fn hint(text: Str) { ui.label(text, style: ui.theme().muted) }

fn input(field: Field, edit value: Text, width: Size) {
  ui.row(() => {
    hint("[")
    if ui.text_input(control_name(field), edit value, width: :fixed(width)) { move_focus(1) }
    hint("]")
  })
}

// `key` is the letter of the title that chooses it.
data Option { title: Text, key: Char }

fn species_option(kind: Species) -> Option { Option { title: kind.title, key: kind.key } }

fn nesting_option(nested: Nesting) -> Option {
  Option { title: nested.name, key: Char(nested.name[0]) }
}

// A row of options, of which a letter, an arrow or a click chooses one.
fn choice<T: Plain + Equal>(name: Str, all: [T], edit chosen: T?, describe: fn(T) -> Option) {
  ui.control(name, has_focus => ui.row(() => {
    at = all.find_where(value => chosen == value)
    for index, value in all {
      Option { title, key } = describe(value)
      ui.row(() => {
        draw_option(title, key, at == index, has_focus)
        if ui.is_clicked() { chosen = value }
      })

      if ui.is_pressed(:char(key)) or ui.is_pressed(:char(key.upper_ascii())) { chosen = value }
    }

    if ui.is_pressed(:right) { chosen = all[((at else -1) + 1) % all.size] }
    if ui.is_pressed(:left) { chosen = all[((at else 0) - 1).floor_mod(all.size)] }
  }))
}

fn draw_option(title: Str, key: Char, is_chosen: Bool, has_focus: Bool) {
  style = Style {
    color: if has_focus { :cyan } else { :usual },
    bold: is_chosen,
    reverse: is_chosen and has_focus,
    dim: not is_chosen and not has_focus,
  }

  (before, some(after)) = title.cut_text("{key}") else panic("an option's key is in its title")
  (open, close) = if is_chosen { ("(", ")") } else { (" ", " ") }
  ui.styled_text(
    runs: [
      tui.Run { text: "{open}{before}", style },
      tui.Run { text: "{key}", style: Style { ..style, underline: has_focus } },
      tui.Run { text: "{after}{close}", style },
    ],
    wraps: false,
  )
}
