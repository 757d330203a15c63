// All that the user is told about undoing a merge: why it's refused, what it will do, and what it
// did.
import ./register { Encounter, Register, Reversal, Taken, TurtleId }
import ./review
import ./sighting_table

// Why this merge can't be undone now. It's none if it can.
pub fn refusal(register: Register, merge: Size) -> Text? {
  if register.merge_in_the_way(merge) is some(later) {
    return "Undo merge {later + 1} first, since it builds on this one."
  }

  taken = try register.taken_since(merge)
  "Can't undo merge {merge + 1}: {what_is_taken(register, merge, taken)}."
}

fn what_is_taken(register: Register, merge: Size, taken: Taken) -> Text {
  match taken {
    :tag(tag, turtle) => "{tag} is now {turtle}'s"
    :encounter(index, turtle) => {
      original = register.merges[merge].originals.get(index) else panic("it was merged")
      night = register.encounters[index].sighting.night
      redated = if night == original.sighting.night { "" } else { ", dated {night}" }
      "the encounter of {original.sighting.night} is now {turtle}'s{redated}"
    }
  }
}

// The words for an undo that can go ahead. They hold until the register changes.
pub data Undo {
  // The merge's position in the register.
  merge: Size,
  // What it will do, a paragraph at a time.
  promises: List<Text>,
  // A line for each encounter that the user should know of first, and what those have in common.
  notes: List<Text>,
  effect: Text,
  // What to say once it's done, and whether the histories then lack an encounter.
  outcome: Text,
  falls_short: Bool,
}

const back_to_review = "The evidence, and any encounter filed since the merge, goes back to review."

pub fn Undo.of(register: Register, merge: Size) -> Undo {
  made = register.merges[merge]
  turtles = review.names([made.kept] + made.absorbed)
  left_out = register.left_out_of_undo(merge).map(index => register.encounters[index])

  // A merge from the file's first version has no copy of the histories, so it promises less.
  if made.is_exact {
    Undo {
      merge,
      promises: ["{turtles} get back the histories that they had.", back_to_review],
      notes: register.reversals(merge).filter_map(reversal => how_it_changes(reversal)),
      effect: "will change back",
      outcome: "The histories are restored.",
      falls_short: not left_out.is_empty(),
    }
  } else {
    Undo {
      merge,
      promises: [
        "An earlier version saved this merge, so any correction made since is kept.",
        "{turtles} get back the encounters that it recorded.",
        back_to_review,
      ],
      notes: left_out.map(encounter => why_left_out(encounter, made.kept)),
      effect: "won't go back",
      outcome: if left_out.is_empty() {
        "Undone, with any corrections kept."
      } else {
        "Undone, but the histories lack {encounters(left_out.size)}."
      },
      falls_short: not left_out.is_empty(),
    }
  }
}

pub fn Undo.title(self) -> Text { "Undo merge {@merge + 1}?" }

pub fn Undo.heading_of_notes(self) -> Text {
  "{encounters(@notes.size)} {@effect}. The arrows scroll a long list."
}

// `returned` is the number of encounters that it sent to review.
pub fn Undo.report(self, returned: Int) -> Text {
  "{@outcome} {encounters(returned)} went back to review."
}

fn encounters(count: Int) -> Text { count.with_noun("encounter", "encounters") }

// It's none if the two only differ in how a file that was edited by hand ordered the sides.
fn how_it_changes(reversal: Reversal) -> Text? {
  Reversal { now, original } = reversal
  :filed(turtle) = original.status else panic("an original is in a history")
  var changes = sighting_table.changes_back(now.sighting, original.sighting)
  match now.status {
    :in_review => changes.insert(0, "comes back from review")
    :discarded => changes.insert(0, "was discarded, and comes back")
    :filed(_) => {}
  }

  if changes.is_empty() { return none }
  "{original.sighting.night} of {turtle}: {changes.join("; ")}."
}

fn why_left_out(encounter: Encounter, kept: TurtleId) -> Text {
  reason: Text = match encounter.status {
    :in_review => "is in review, and stays there"
    :discarded => "was discarded"
    :filed(turtle) if turtle == kept => "was given other tags, and goes to review"
    :filed(turtle) => "stays under {turtle}"
  }

  "The encounter of {encounter.sighting.night} {reason}."
}
