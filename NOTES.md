# Notes

## Rules that must always hold
1. A tag belongs to one turtle only.
2. A turtle who comes back with any tag that she has ever worn is recognized.
3. Tags that point to two known animals never merge them without review.
4. When an undo goes through, each turtle has exactly the history that she had just before the
   merge, whatever was done in between, and no other turtle's history changes. Only a merge from the
   file's first version falls short of the first part, as below.
5. Untagged turtles are never assumed to be the same animal.
6. A changed species, a shrinking or leaping shell, too quick a second nest, and a tag that's moved
   or gone with no scar since her previous visit are each questioned before they're filed. An import
   never files anything that the form would have asked about.
7. An encounter that the form says is saved isn't lost.
8. No row is imported twice from one sheet, whatever was corrected, discarded, merged or undone in
   between.
9. An import is saved whole or not at all, and changes no encounter that was already there.
10. An import that succeeds has filed, held or counted as a repeat every row of the sheet that isn't
    empty. The one limit is in row 1: a stray quote that opens there and closes further left in row
    2 can hide row 2, if no ordinary row follows.
11. A yes to `s` in Review files exactly the encounters that were listed, all of them or none, and
    changes no length or other value.
12. A change to a list never moves the selection off an encounter that's still in it.

## Other rules
These are the ones that neither SPEC.md nor README.md gives.

### The form
- The latest night changes at 6 p.m. in Costa Rica. A later night, or one before 1900, is refused.
- A tag is letters and digits, with a digit from 1 to 9. So "none" and "0" are refused.
- A length is above 0 and at most 300 cm, to one decimal place, with a point or a comma.
- Front and rear flippers aren't told apart, only left and right.
- An encounter goes to review if its only known tag was entered as new, or is only on another
  encounter in review. An encounter in review is in no history, and gives nobody its tags.
- Quitting asks first if the form isn't saved, but Ctrl-C doesn't.

### Questions and suggestions
- A record that was saved despite a question goes on raising it, until it's corrected.
- Her tags are only compared with her previous visit, and never with the next. That's the latest on
  an earlier night, and the last one entered if that night has two.
- A tag that's moved from a side with no scar gets both questions. One that's entered as new isn't
  found, so it's neither still there nor moved.
- Before a merge, a tag that's gone from one turtle's visit to the other's is questioned too, unless
  the reviewed encounter comes between them.
- A tag that some turtle has is only doubted if the sighting has another's tag too, or conflicts
  with her history in species, shell, nesting, night or when a tag was put on.
- Up to three tags are suggested. One that differs by any one character is suggested only if another
  of her tags agrees.
- One length is suggested, in place of one that shrinks, leaps or is unusual.

### Histories and expected dates
- A turtle's species is the one most often recorded for her, and the earliest in a tie.
- After turning back she's expected within 3 nights. If nesting is unsure, it's from the next night
  to her longest gap. Once that passes she's overdue, until 60 days after she was last seen, and
  then she's expected in a later season.
- If taking an encounter out of a history breaks her chain of tags, the rest stay hers, with a
  warning.
- After a correction, saved or not, the keys act on her history again, unless the encounter has left
  it. If its turtle has become part of another, the selection follows it there.
- A search selects the first turtle that it finds. Opening a screen, or going to another turtle,
  starts at her newest encounter.

### Merges
- A merged turtle keeps the lowest number.
- An undo puts back each encounter that the turtles had at the merge, with the values and tags that
  it had then, even if it was since corrected, sent to review or discarded. The evidence goes to
  review as it stands.
- An undo that would take from another turtle names her, and the first such night or tag.
- A merge from the file's first version has no copy of the histories. Undoing it gives back only the
  encounters that are still with the merged turtle and have the same tags, keeps corrections, and
  never says "restored". It lists the others, except that the oldest such files have no trace of one
  that was discarded, given other tags or sent to review.

### The records
- If the file was changed elsewhere, the program reads it again and saves nothing. A new encounter
  stays on the form, and a correction is dropped. A damaged file is never saved over.
- A save that's reported as failed may have reached the file. Trying it again saves it once. Any
  other change then finds the file changed elsewhere, and the failed one is kept.
- A file that's saved now can't be opened by a version of the program from before imports.

### Sheets
- Spaces around a cell or a column's name don't count. A row is empty if the ten columns are blank,
  whatever the ignored ones hold. The names have to be in row 1, even if that's empty.
- A sheet's separator is the one, of comma and semicolon, by which row 1 names more of the ten.
- A bad row is listed with its first mistake. That's a cell that may have swallowed rows, even if
  the row is otherwise empty, or else the first in the form's order, whatever order the sheet has.
- Rows are numbered as a spreadsheet shows them, so all of a cell's lines are one row.
- A stray quote in a cell is taken as text, unless it opens the cell and a later one closes it. One
  that leaves it unclear where a row ends refuses the sheet, and the rows after it aren't checked.
- For repeats, a row is tagged if it has any tag, even a new one. Of identical rows, the first are
  the repeats. File names that differ in case are different sheets.
- An untagged row is compared with other encounters as they are now. Review names the identical one
  for as long as it's identical and isn't discarded.
- An import that adds nothing still saves, and so makes the records if there are none.
- `--dry-run` without `--import`, or `--import` with `--export`, is refused with exit 2.
- An export's lines end in a line feed, and a field's tags are in the order that they were entered.

### Small shrinks
- They're listed by night, and then in order of entry. One is left out if it would have any other
  question, or a shrink of over 5.0 cm, once those listed before it were filed. Suggested tags only
  go by the records as they are.
- An encounter whose other question is only answered by filing the list waits for the next `s`.
