// The state of the interface, and what the user can do to it.
import time { Date }
import ./assessment { Assessment, assess }
import ./draft { Draft, Mistake }
import ./register { Register }

// A line about the last thing that the user did.
pub data Notice { text: Text, is_problem: Bool = false }

pub type Feedback = assessed(Assessment) | mistaken(Mistake)

pub type App {
  pub latest_night: Date,
  pub notice: Notice? = none,
  // The whole App is copied at each key, so what grows is shared.
  pub readonly register: Frozen<Register>,
  pub readonly draft: Draft,
  // This takes a search of the register, so it's only worked out when that or the draft changes.
  pub readonly feedback: Feedback,
}

pub fn App.new(take register: Register, latest_night: Date) -> App {
  draft = Draft { night: "{latest_night}" }
  feedback = feedback_on(register, draft)
  App { latest_night, register: Frozen.of(register), draft, feedback }
}

fn feedback_on(register: Register, draft: Draft) -> Feedback {
  :assessed(assess(register, draft) catch mistake { return :mistaken(mistake) })
}

pub fn App.set_draft(edit self, take draft: Draft) {
  @draft = draft
  @feedback = feedback_on(@register, @draft)
}

// Fails if the form has a mistake.
pub fn App.submit(edit self) {
  sighting = @draft.sighting(@latest_night)
  status = @register.edit_value(register => register.record(sighting))
  @notice = Notice {
    text: match status {
      :filed(turtle) => "Saved under {turtle}."
      :in_review => "Saved for review."
    },
  }

  @set_draft(Draft { night: @draft.night })
}
