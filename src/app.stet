// The state of the interface, and what the user can do to it.
import io
import time { Date }
import ./assessment { Assessment, assess, suits }
import ./conflicts { is_implausible }
import ./draft { Draft, Mistake }
import ./misreadings { Suggestion }
import ./outlook { Outlook, outlook }
import ./place { Place, Screen }
import ./records { Records }
import ./register {
  Encounter, Filings, Register, Status, TurtleId, is_stranger, is_surely, keeps_turtle,
  points_to_several, with_discarded,
}
import ./review { Review }
import ./roster
import ./sighting { Sighting, is_untagged }
import ./small_shrinks
import ./undo { Undo }

// A line about the last thing that the user did.
pub data Notice { text: Text, is_problem: Bool = false }

pub type Feedback = assessed(Assessment) | mistaken(Mistake)

pub type Dialog =
  | confirm_save(Assessment)
  | confirm_accept
  | confirm_small_shrinks(Frozen<Filings>)
  | confirm_reopen(Size)
  | confirm_discard
  | confirm_undo(Frozen<Undo>)
  | confirm_quit

// A saved encounter that's on the form to be corrected.
pub type Correction {
  index: Size,
  // The register without that encounter, so that it isn't compared with itself.
  others: Frozen<Register>,
  // What to go back to afterward.
  place: Place,
  draft: Draft,
}

pub type App {
  pub readonly latest_night: Date,
  pub notice: Notice? = none,
  pub dialog: Dialog? = none,
  records: Records,
  pub readonly draft: Draft,
  pub readonly correction: Correction? = none,
  // This takes a search of the register, so it's only worked out when that or the draft changes.
  pub readonly feedback: Feedback,
  pub readonly place: Place,
  // The evidence about the selected encounter, while the Review screen is open.
  pub readonly review: Review? = none,
}
  // A correction is never checked against a register that has since changed.
  claim if @correction is some(open) {
    open.index < @records.register.encounters.size
      and identical(
        open.others.encounters[..],
        with_discarded(@records.register.encounters, open.index),
      )
  }

pub fn App.new(take records: Records, latest_night: Date) -> App {
  draft = Draft { night: "{latest_night}" }
  feedback: Feedback = :assessed(Assessment { tags: [], identity: :new, history: [] })
  place = Place.new(records.register)
  App { latest_night, records, draft, feedback, place }
}

pub fn App.register(self) -> read Register { @records.register.value }

// Fails if a tag is mistyped.
fn App.assess_draft(self) -> Assessment {
  open = @correction else return assess(@register(), @draft, @latest_night)
  readings = @draft.readings()

  // One of the turtles may be known only from the encounter that's being corrected.
  if @register().has_several_owners(readings) { return assess(@register(), @draft, @latest_night) }
  assess(open.others, @draft, @latest_night, @register().turtle_kept(open.index, readings))
}

// Works out again what the open screen says of the form, or of the selected encounter.
fn App.refresh(edit self) {
  match @place.screen {
    :form => @feedback = Feedback.assessed(@assess_draft()) catch mistake { :mistaken(mistake) }
    :review => @review = @place.queue.selected().map(index => Review.of(@register(), index))
    :turtles | :merges => {}
  }
}

pub fn App.open(edit self, screen: Screen) {
  @dialog = none
  @place.open(screen, @records.register, @latest_night)
  @refresh()
}

// Selects a row of the open screen's main list.
pub fn App.select(edit self, row: Size) {
  was_reviewed = @place.queue.row
  @place.select(row)
  if @place.queue.row != was_reviewed { @refresh() }
}

pub fn App.select_visit(edit self, row: Size) { @place.select_visit(row) }

pub fn App.set_search(edit self, take search: Text) {
  @place.set_search(search, @records.register, @latest_night)
}

pub fn App.set_latest_night(edit self, night: Date) {
  if night == @latest_night { return }
  @latest_night = night
  @place.refresh(@records.register, night)
  @refresh()
}

// Closes any dialog, and goes back to where the user acted.
fn App.resume(edit self, earlier: Place) {
  @dialog = none
  @place.resume(earlier, @records.register, @latest_night)
  @refresh()
}

pub fn App.set_draft(edit self, take draft: Draft) {
  @draft = draft
  @refresh()
}

// Puts a suggestion on the form, where it can be checked before it's saved.
pub fn App.use_suggestion(edit self, suggestion: Suggestion) {
  @dialog = none
  @set_draft(Draft.of(suggestion.corrected))
  @notice = Notice { text: "The form is changed, and isn't saved yet." }
}

// She's a stranger, or it's clear which turtle she is and nothing in that history speaks against
// it. `replaced` is the encounter that's being corrected.
spec fn is_beyond_doubt(register: Register, sighting: Sighting, replaced: Size?) -> Bool {
  others = if replaced is some(index) {
    with_discarded(register.encounters, index)
  } else {
    register.encounters[..]
  }

  if points_to_several(register.encounters, sighting.readings) {
    false
  } else if replaced is some(index)
      and register.encounters.get(index) is some(was)
      and keeps_turtle(register.encounters, index, sighting.readings) {
    was.status is :filed(turtle) and suits(others, turtle, sighting)
  } else {
    is_stranger(others, sighting.readings) or any turtle: TurtleId {
      is_surely(others, sighting.readings, turtle) and suits(others, turtle, sighting)
    }
  }
}

// Saves the form, unless there's something to ask first. Fails if it has a mistake.
pub fn App.submit(edit self) {
  claim before store(register, sighting, replaced, is_held) {
    not is_held and is_beyond_doubt(register, sighting, replaced)
  }

  claim if succeeds and (old self).assess_draft() returns assessed {
    if assessed.needs_confirming() {
      @dialog is some(:confirm_save(shown)) and identical(shown, assessed) and store never called
    } else {
      store called
    }
  }

  _ = @draft.sighting(@latest_night)
  assessment = @assess_draft()
  if assessment.needs_confirming() { @dialog = :confirm_save(assessment) } else { @save_draft() }
}

// `is_held` leaves the encounter for review, whatever her tags say. Fails if the form has a
// mistake.
pub fn App.save_draft(edit self, is_held: Bool = false) {
  // Unless the file was written, it says that there's a problem, and a new encounter stays typed.
  claim if succeeds and not io.update returned _ {
    @notice is some(notice)
      and notice.is_problem
      and (old @correction is not none or @draft == old @draft)
  }

  sighting = @draft.sighting(@latest_night)
  replaced = @correction?.index
  was = replaced.map(index => @register().encounters[index].status)
  status = @save((edit register) => store(edit register, sighting, replaced, is_held)) else return

  @notice = Notice {
    text: match status {
      :filed(turtle) => "Saved under {turtle}. Next expected: {@outlook(turtle)}."
      else => "Saved for review."
    },
  }

  @warn_of_broken_chain(was)
  if replaced is none { @set_draft(Draft { night: @draft.night }) }
}

fn store(edit register: Register, sighting: Sighting, replaced: Size?, is_held: Bool) -> Status {
  spec at = replaced else (old register).encounters.size
  claim register.encounters[at].sighting == sighting and register.encounters[at].status == result
  claim if is_held { result is :in_review }

  // Whichever way a sighting is saved, the tags of two turtles don't end up in one history.
  claim if points_to_several((old register).encounters, sighting.readings) { result is :in_review }

  // The form never makes a turtle who arrived untagged the same animal as another encounter's.
  claim if result is :filed(_) and is_untagged(sighting.readings) {
    (every i, other in register.encounters { i == at or other.status != result })
      or ((old register).encounters.get(at) is some(was)
        and was.status == result
        and is_untagged(was.sighting.readings))
  }

  // What's saved unasked conflicts with nothing in the history that it ends up in.
  claim if not is_held and is_beyond_doubt(old register, sighting, replaced) {
    result is :filed(_) and every i, other in register.encounters {
      if i != at and other.status == result { not is_implausible(other.sighting, sighting) }
    }
  }

  match (replaced, is_held) {
    (none, false) => return register.record(sighting)
    (some(index), false) => return register.correct(index, sighting)
    (none, true) => register.hold(sighting)
    (some(index), true) => register.reopen(index, sighting)
  }

  :in_review
}

pub fn App.begin_correction(edit self, index: Size) {
  var others = copy @register()
  others.discard(index)
  @correction = Correction { index, others: Frozen.of(others), place: @place, draft: @draft }
  @draft = Draft.of(@register().encounters[index].sighting)
  @open(:form)
}

// Goes back to where the correction began, and drops whatever isn't saved.
pub fn App.end_correction(edit self) {
  if @correction.take() is some(ended) { @return_from(ended) }
}

fn App.return_from(edit self, ended: Correction) {
  @draft = ended.draft
  @resume(ended.place)
}

pub fn App.send_to_review(edit self, index: Size) {
  Encounter { sighting, status } = copy @register().encounters[index]
  if @save((edit register) => register.reopen(index, sighting)) is none { return }
  @notice = Notice { text: "The encounter of {sighting.night} is now in review." }
  @warn_of_broken_chain(status)
}

// The encounter that has just left a history may have been all that joined two parts of it.
fn App.warn_of_broken_chain(edit self, left: Status?) {
  if left is some(:filed(turtle))
      and roster.first_unlinked(@register().history(turtle)) is some(stray) {
    text = "Saved, but no tag now links {stray.night} to {turtle}. Check her history."
    @notice = Notice { text, is_problem: true }
  }
}

pub fn App.discard(edit self, index: Size) {
  if @save((edit register) => register.discard(index)) is none { return }
  @notice = Notice { text: "The encounter is discarded." }
}

pub fn App.accept(edit self, reviewed: Review) {
  turtle = @save((edit register) => {
    if reviewed.is_merge() {
      register.merge(reviewed.index)
    } else {
      register.accept(reviewed.index)
    }
  }) else return

  done = if reviewed.is_merge() { "Merged into" } else { "Filed under" }
  @notice = Notice { text: "{done} {turtle}. Next expected: {@outlook(turtle)}." }
}

pub fn App.ask_about_small_shrinks(edit self) {
  found = small_shrinks.find(@register())
  if found.is_empty() {
    @notice = Notice { text: "No small shrinks to file." }
  } else {
    @dialog = :confirm_small_shrinks(Frozen.of(found))
  }
}

pub fn App.accept_all(edit self, listed: Filings) {
  // The whole list is one change, so it's saved whole or not at all.
  claim before Register.accept_all(_, filings) { identical(filings, listed) }
  claim io.update.calls.size <= 1
  claim @notice is some(notice) and (notice.is_problem or io.update returned _)

  if @save((edit register) => register.accept_all(listed)) is none { return }
  @notice = Notice { text: "Filed {listed.size.with_noun("encounter", "encounters")}." }
}

pub fn App.ask_to_undo(edit self, merge: Size) {
  if undo.refusal(@register(), merge) is some(text) {
    @notice = Notice { text, is_problem: true }
  } else {
    @dialog = :confirm_undo(Frozen.of(Undo.of(@register(), merge)))
  }
}

pub fn App.undo_merge(edit self, agreed: Undo) {
  waiting = Set.of(@place.queue.items)

  // allow(slow-guard): checking that it can be undone costs far less than the save.
  if @save((edit register) => register.undo_merge(agreed.merge)) is none { return }
  returned = @place.queue.items.count(index => not waiting.has(index))
  @notice = Notice { text: agreed.report(returned), is_problem: agreed.falls_short }
}

fn App.outlook(self, turtle: TurtleId) -> Outlook {
  outlook(@register().history(turtle), @latest_night)
}

// Changes the register and saves it. If that fails, it tells the user and returns none.
fn App.save<R: Owned>(edit self, action: fn(edit Register) -> R) -> R? {
  correction = @correction.take()
  var is_unchanged = false
  outcome: R? = @records.change(action) catch not_saved {
    text = match not_saved {
      :reloaded => "Not saved: the file was changed elsewhere. Check, and do it again."
      :failed(reason) => "Not saved: {reason}"
    }

    is_unchanged = not_saved is :failed(_)
    @notice = Notice { text, is_problem: true }
    none
  }

  // Any change ends a correction, since the encounter that was being corrected may be what changed.
  if not is_unchanged and correction is some(ended) {
    @return_from(ended)
  } else {
    @correction = correction
    @resume(copy @place)
  }

  outcome
}
