# Notes

## Open questions
- **Are the biological figures right for this beach?** The brief gives none. Those in README.md are
  typical ones, chosen without a source to hand, and the project's biologist should check them.
- **What should undoing a merge do with encounters that were entered after it?** Putting them in
  either history would be a guess, and wouldn't restore it exactly. So they go back to review.
- **Should undoing a merge also reverse what a person has done to its encounters since?** One may
  have been discarded, given other tags, filed under another turtle or left in review. Putting it
  back would overrule them, and could give a tag two owners. So it isn't put back, and the program
  lists it before the undo and doesn't say that the histories are restored. If it was her only
  encounter, filing it afterward gives her a new number. A corrected night, species, length or
  nesting is kept too, and the undo only warns of that in general, since earlier values aren't
  saved. The alternative is to save both histories at the merge, and put them back as they were.
- **Should a correction that joins two turtles be a merge that can be undone?** If a turtle's only
  encounter is given another turtle's tag as well, it goes to review, and her number is given up.
  Filing it there isn't listed under Merges.
- **Should a night that's entered late be questioned if her next visit has fewer tags?** A side is
  only compared with her previous visit. So nothing is asked when a late sheet, or a correction,
  gives her more tags than were found on the visit after it.
- **Should Ctrl-C ask first, and should a correction survive another copy's save?** Each loses
  what's on one form. Ctrl-C is kept as a sure way out, and the other copy may have changed the
  very encounter.
- **Should a reviewer be able to merge two turtles who share no tags,** say from a photograph? For
  now a merge needs an encounter that has tags of both.

## Rules that must always hold
1. A tag belongs to one turtle only.
2. A turtle who comes back with any tag that she has ever worn is recognized.
3. Tags that point to two known animals never merge them without review.
4. Undoing a merge restores both histories exactly.
5. Untagged turtles are never assumed to be the same animal.
6. A changed species, a shrinking shell or too quick a second nest is questioned before it's filed.
7. An encounter that the form says is saved isn't lost.

## Other rules
- The latest night changes at 6 p.m. in Costa Rica. A later night, or one before 1900, is refused.
- A tag is letters and digits, with a digit from 1 to 9. So "none" and "0" are refused.
- A length is above 0 and at most 300 cm, to one decimal place, with a point or a comma.
- Front and rear flippers aren't told apart, only left and right.
- An encounter also goes to review if its only known tag was entered as new, or is only on another
  encounter in review. An encounter in review is in no history, and gives nobody its tags.
- A record that was saved despite a question goes on raising it, until it's corrected.
- Her previous visit is the latest on an earlier night, and the last one entered if that night has
  two. Before a merge, a tag that's gone from one turtle's visit to the other's is questioned too.
- A turtle's species is the one most often recorded for her, and the earliest in a tie.
- Up to three tags and one length are suggested, and only ones that fit a turtle's history. A tag
  that differs by any one character is suggested only if another of her tags agrees.
- After turning back she's expected within 3 nights. If nesting is unsure, it's from the next night
  to her longest gap. Once that passes she's overdue, until 60 days after she was last seen, and
  then she's expected in a later season.
- A merged turtle keeps the lowest number. Numbers are never given out again.
- A merge that a later one builds on can only be undone after that one.
- A correction that keeps a filed encounter's tags keeps its turtle, unless it makes a found tag a
  new one and she has other encounters. One that keeps a tag of hers and adds another turtle's goes
  to review. Any other is filed afresh, and may get a new number. The earlier values aren't kept.
- Undoing a merge gives back an encounter that was sent to review and filed under the merged turtle
  again, and keeps a correction that didn't change its tags.
- For a merge that an earlier version saved, the undo can't list an encounter that was discarded or
  given other tags, or that the earlier version sent to review.
- If taking an encounter out of a history breaks her chain of tags, the rest stay hers, with a warning.
- If the file was changed elsewhere, the program reads it again and saves nothing. A new encounter
  stays on the form, and a correction is dropped. A damaged file is never saved over.
- A save that's reported as failed may have reached the file. Trying it again saves it once. Any
  other change then finds the file changed elsewhere, and the failed one is kept.
- Quitting asks first if the form isn't saved, but Ctrl-C doesn't.
