// Says who a turtle is, how the records know, and what doesn't fit.
import extra/term_ui as ui
import extra/tui { Style }
import ./assessment { Assessment, explanation }

pub fn show(assessment: Assessment) {
  identity(assessment)
  for question in assessment.questions { bullet("?", question, :yellow) }
  for index, suggestion in assessment.suggestions {
    bullet("{index + 1}", suggestion.wording, :cyan)
  }
}

pub fn bullet(mark: Str, text: Str, color: tui.Color) {
  ui.row(gap: 1, style: Style { color }, () => {
    ui.label(mark, style: Style { bold: true }, width: :fixed(1))
    ui.text(text, width: :fill)
  })
}

fn identity(assessment: Assessment) {
  match assessment.identity {
    :known(turtle) if assessment.history.is_empty() => ui.text("{turtle}, seen only this once.")
    :known(turtle) => {
      times = assessment.history.size.with_noun("time", "times")
      since = if assessment.history.last() is some(last) { ", last on {last.night}" } else { "" }
      ui.text("{turtle}, seen {times}{since}.", style: Style { color: :green, bold: true })
    }
    :new => ui.text(
      if assessment.tags.any(((reading, _)) => not reading.is_new) {
        "No record has her tags, so she'll be a new turtle."
      } else {
        "With no tag found, she'll be a new turtle. Scars and size don't identify her."
      }
    )
    :doubtful(doubt) => {
      style = Style { color: :yellow, bold: true }
      ui.text("{explanation(doubt)} This needs review.", style: style)
    }
  }

  if not assessment.tags.is_empty() { tag_owners(assessment) }
}

fn tag_owners(assessment: Assessment) {
  parts = assessment.tags.map(((reading, owner)) => match owner {
    some(turtle) => "{reading.tag}: {turtle}"
    none => if reading.is_new { "{reading.tag}: new" } else { "{reading.tag}: unknown" }
  })

  ui.text(parts.join("   "), style: ui.theme().muted)
}
