# Reviews
Nothing below is still open. Both bugs are fixed, and so is what the second review's questions 1, 2
and 6 describe, as far as README.md says. The owner settled the other questions with no change.

## 2027-01-07, at 2fbf641
I ran the built program, on a terminal of 80 by 24 cells and by `--import` and `--export`. I tried:
- The edges of nights, lengths and shrinks (2.0, 2.1, 5.0 and 5.1 cm), odd tags, stray quotes and
  each line ending.
- Merging, undoing and importing again, keys pressed twice, and other keys under an open dialog.
- Records that were cut short, replaced, removed or imported into while a dialog was open, records
  behind a link, an export piped into an import, and eight imports at once.
- Six made-up seasons, 50,000 rows of which 25,000 were small shrinks, and 60 runs of random keys
  beside imports, some on tiny screens.

Nothing panicked, was slow or gave a tag to two turtles. I didn't try an earlier version's file.
Each case below starts by importing its rows into new records, under README.md's row 1.

### Bugs
1. **Two stray quotes in a column of notes lose rows, with no warning.** Add `,notes` to row 1, and
   use ditto marks:

       2026-07-01,green,,AA1,,,,,100.0,yes,rain
       2026-07-02,green,,AA2,,,,,100.0,yes,"
       2026-07-03,green,,AA3,,,,,100.0,yes,"

   It should file all three or refuse the sheet. NOTES.md says that a stray quote is taken as text,
   and that one which leaves it unclear where a row ends refuses the sheet. The program says
   `filed 2, for review 0, repeats 0, new turtles 2` and exits with 0, and AA3 is nowhere. The notes
   `"big one` and, further down, `track 30"` likewise lose every row after the first, up to and
   including the second.

   This takes a sheet that was written as text. It's also legal CSV for one note of several lines.
   Ditto marks as a spreadsheet saves them (`""""`) are read rightly.

2. **In a turtle's history, the selection moves to another encounter.**

       2026-07-01,green,,AA1,,,,,100.0,yes
       2026-07-13,green,AA1,,,,,,100.0,yes

   In her history, press `x` on July 13. Import `2026-07-25,green,AA1,,,,,,100.0,yes`, and press
   `y`. It rightly says that the file was changed elsewhere, and to "Check, and do it again". July
   13 should still be selected, since README.md says that the screens keep their selection when a
   list changes. But `x` and `y` now send July 25 to review, and July 13 stays filed. The dialog
   does name July 25, and the encounter can be filed again.

   With all three rows, correcting July 13 also loses the place: Enter then goes back to July 25.

### For the owner to decide
README.md or NOTES.md allows each of these, but they could hurt. I saw each one happen.

1. **Should a suggested tag keep a small shrink waiting, when tags come in series?** This is the
   first open question in NOTES.md, and it matters more than it looks. I made 3,758 rows for 700
   turtles, each with one tag from VA1001 on, with 1 cm of noise and no tag misread. Of 474 small
   shrinks, `s` listed 174. With unlike tags, or two tags each, it listed all 474. In this short
   case it says `No small shrinks to file.`, because she may be VA1008, who would have had to grow
   17 cm in 12 days.

       2026-07-01,green,,VA1003,,,,,100.0,yes
       2026-07-01,green,,VA1008,,,,,80.0,yes
       2026-07-13,green,VA1003,,,,,,97.0,yes

2. **Should two turtles be able to become one with no merge to undo?** Import the rows below.
   Correct Turtle 2's only encounter to have AA1 found left. The form says that her tags belong to
   different turtles, and holds it. Review then only asks about the shell, and never names Turtle 2,
   so `s` and `y` file it among any other small shrinks. Turtle 2 is gone, BB2 is Turtle 1's, and
   Merges says `No turtles have been merged.` NOTES.md has this exception, but with `s` nobody need
   look at the encounter again.

       2026-07-01,green,,AA1,,,,,100.0,yes
       2026-07-13,green,,,,,BB2,,97.0,yes

3. **Should an untagged row that's corrected in both places come in again?** Import
   `2026-07-01,green,,,,,,,100.0,yes`. Correct it to 101.0 cm in the program and in the sheet, as
   README.md advises for a typed encounter. The next import files an identical second turtle, with
   no question.

4. **Should `s` file a tag that her next visit lacks?** July 13 is held, so July 25 is filed without
   it. Then `s` files July 13, and nobody is ever asked why BB2 is gone with no scar. It follows
   from comparing a side only with her previous visit, though these rows were in order.

       2026-07-01,green,,AA1,,,,,100.0,yes
       2026-07-13,green,AA1,,,,BB2,,97.0,yes
       2026-07-25,green,AA1,,,,,,100.0,yes

5. **Should a remark, or a code for "missing", count as a tag?** Two untagged turtles with `-999` or
   `2 scars` under left_found are filed as one animal, tagged 999 or 2SCARS. A known turtle who's
   entered as `VA1003 bent` becomes a new one, VA1003BENT. The import asks nothing about either.

6. **Should sheets that share a name count as one?** If north/2026.csv and south/2026.csv each have
   `2026-07-01,green,,,,,,,,no`, the second turtle is skipped as a repeat. README.md warns of that.
   It doesn't say that all sheets which are piped in by /dev/stdin share a name too.

## 2027-01-07, again, at 587d213
I looked where the review above didn't, with the built program on 80 by 24 cells. I tried:
- Files that three earlier versions saved (d8ff582, b0ccb36 and 988c16a), each with one merge built
  on another, a correction and an encounter sent to review, and then both undos.
- The mouse, pasting, typing ahead, searching, quitting in a correction, a merge of three turtles,
  and dialogs that are too long to fit. Two copies that merge, undo or discard the same thing.
- Saves that fail, by a limit on file size or a folder that comes and goes. Dangling and hard links,
  records edited by hand, swapped arguments and a terminal that's closed.
- Sheets in UTF-16, with a line break in row 1, with odd file names, and with lengths, nights and
  tags as spreadsheets rewrite them. 20,000 tags of 15 digits (4 s), and 200,000 untagged rows.

### Bugs
I found no new one. The code hasn't changed, so the two above are still open.

### For the owner to decide
Nothing in SPEC.md, README.md or NOTES.md rules these out, but they could hurt. I saw each one
happen. The worst come first, and rows are imported into new records as above.

1. **Should a small shrink hide a misread tag?** A tag is only suggested if the sighting fits her
   history. So these rows, with the letter O for 0, make a second turtle with no question. At
   98.0 cm the row is held, and VA1003 is suggested. TICKET.md says that such shrinks are common.

       2026-07-01,green,,VA1003,,,,,100.0,yes
       2026-07-13,green,VA1OO3,,,,,,97.9,yes

   Nor is a tag suggested while it's only on a waiting encounter, so that slip makes a turtle too.

2. **Should a shell that grows 18 cm in 12 days be questioned?** The slip of 120.0 for 102.0 is
   filed unasked. The right length after it is held, with the advice `102.0 cm may be 120.0 cm,
   which fits her history.` A later 102.5 is held likewise. Taking the advice spreads the slip.

       2026-07-01,green,,AA1,,,,,102.0,yes
       2026-07-13,green,AA1,,,,,,120.0,yes
       2026-07-25,green,AA1,,,,,,102.0,yes

3. **Should keys meant for the next turtle answer the form's question?** Import
   `2026-07-01,green,,VA1003,,,,,100.0,yes`. Without looking up, type a green with VA1008 found,
   Enter through Save, and go on with a green with WB1550 found. The `1` of WB1550 takes the
   suggestion, and a later Enter saves it. The first is filed as VA1003, and the second isn't saved.

   Also, a species that's typed out in full picks another. `hawksbill` and `olive ridley` give
   leatherback, and `leatherback` gives hawksbill. A new turtle with no length is saved so, unasked.

4. **Should a discard be final, when its dialog names only the night?** Both July 13 rows wait. Open
   two copies, and discard AA1's in each. The second says "Check, and do it again", and has moved on
   to BB2's. `x` asks the very same question, and `y` discards that one. No key brings it back, and
   importing the sheet again gives `repeats 4`.

       2026-07-01,green,,AA1,,,,,100.0,yes
       2026-07-01,green,,BB2,,,,,100.0,yes
       2026-07-13,green,AA1,,,,,,90.0,yes
       2026-07-13,green,BB2,,,,,,90.0,yes

5. **Should the screens mention an encounter that's waiting?** The last two rows wait. On January 7,
   Turtles says that she's `overdue since 2026-12-26`, with no hint that she may have nested twice
   since. For January 3, Review only says `No known turtle.`, and not that BB2 is on December 22's
   encounter. So `a` and `y` make a second turtle, and December 22 then needs a merge.

       2026-12-10,green,,AA1,,,,,100.0,yes
       2026-12-22,green,AA1,,,,BB2,,97.0,yes
       2027-01-03,green,,,yes,BB2,,,100.0,yes

6. **Should a lost tag that's back, or one on the other flipper, be questioned?** Only the number of
   tags on a side is compared. So all three rows are filed, though AA1 fell off by 2024 and CC3 is
   gone with no scar. Two tags that change sides are filed too, and shown as `Left: AA1 → BB2` and
   `Right: BB2 → AA1`, as if each had been replaced.

       2022-07-01,green,,AA1,,,BB2,,100.0,yes
       2024-07-01,green,,CC3,yes,BB2,,,100.0,yes
       2026-07-01,green,AA1,,,BB2,,,100.0,yes

7. **Should a merge ask about a missing tag, whatever the night of its evidence?** Import the rows
   below, and then `2026-07-13,green,AA1,,,BB2,,,100.0,yes`. The merge has no question, though AA1
   is gone with no scar on July 25. Dated August 6, the same row gets one. NOTES.md has a line that
   promises the question before a merge, and another that excuses a late night.

       2026-07-01,green,,AA1,,,,,100.0,yes
       2026-07-25,green,,,,BB2,,,100.0,yes

8. **Should two tags with a hyphen between them be refused, as they are with a space?** A turtle who
   has VA1003 and VA1004, and comes back as `VA1003-VA1004`, is filed unasked as a new one.
