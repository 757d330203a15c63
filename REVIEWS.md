# Reviews

## 2027-01-07, at 2fbf641
I ran the built program, on a terminal of 80 by 24 cells and by `--import` and `--export`. I tried:
- The edges of nights, lengths and shrinks (2.0, 2.1, 5.0 and 5.1 cm), odd tags, stray quotes and
  each line ending.
- Merging, undoing and importing again, keys pressed twice, and other keys under an open dialog.
- Records that were cut short, replaced, removed or imported into while a dialog was open, records
  behind a link, an export piped into an import, and eight imports at once.
- Six made-up seasons, 50,000 rows of which 25,000 were small shrinks, and 60 runs of random keys
  beside imports, some on tiny screens.

Nothing panicked, was slow or gave a tag to two turtles. I didn't try an earlier version's file.
Each case below starts by importing its rows into new records, under README.md's row 1.

### Bugs
1. **Two stray quotes in a column of notes lose rows, with no warning.** Add `,notes` to row 1, and
   use ditto marks:

       2026-07-01,green,,AA1,,,,,100.0,yes,rain
       2026-07-02,green,,AA2,,,,,100.0,yes,"
       2026-07-03,green,,AA3,,,,,100.0,yes,"

   It should file all three or refuse the sheet. NOTES.md says that a stray quote is taken as text,
   and that one which leaves it unclear where a row ends refuses the sheet. The program says
   `filed 2, for review 0, repeats 0, new turtles 2` and exits with 0, and AA3 is nowhere. The notes
   `"big one` and, further down, `track 30"` likewise lose every row after the first, up to and
   including the second.

   This takes a sheet that was written as text. It's also legal CSV for one note of several lines.
   Ditto marks as a spreadsheet saves them (`""""`) are read rightly.

2. **In a turtle's history, the selection moves to another encounter.**

       2026-07-01,green,,AA1,,,,,100.0,yes
       2026-07-13,green,AA1,,,,,,100.0,yes

   In her history, press `x` on July 13. Import `2026-07-25,green,AA1,,,,,,100.0,yes`, and press
   `y`. It rightly says that the file was changed elsewhere, and to "Check, and do it again". July
   13 should still be selected, since README.md says that the screens keep their selection when a
   list changes. But `x` and `y` now send July 25 to review, and July 13 stays filed. The dialog
   does name July 25, and the encounter can be filed again.

   With all three rows, correcting July 13 also loses the place: Enter then goes back to July 25.

### For the owner to decide
README.md or NOTES.md allows each of these, but they could hurt. I saw each one happen.

1. **Should a suggested tag keep a small shrink waiting, when tags come in series?** This is the
   first open question in NOTES.md, and it matters more than it looks. I made 3,758 rows for 700
   turtles, each with one tag from VA1001 on, with 1 cm of noise and no tag misread. Of 474 small
   shrinks, `s` listed 174. With unlike tags, or two tags each, it listed all 474. In this short
   case it says `No small shrinks to file.`, because she may be VA1008, who would have had to grow
   17 cm in 12 days.

       2026-07-01,green,,VA1003,,,,,100.0,yes
       2026-07-01,green,,VA1008,,,,,80.0,yes
       2026-07-13,green,VA1003,,,,,,97.0,yes

2. **Should two turtles be able to become one with no merge to undo?** Import the rows below.
   Correct Turtle 2's only encounter to have AA1 found left. The form says that her tags belong to
   different turtles, and holds it. Review then only asks about the shell, and never names Turtle 2,
   so `s` and `y` file it among any other small shrinks. Turtle 2 is gone, BB2 is Turtle 1's, and
   Merges says `No turtles have been merged.` NOTES.md has this exception, but with `s` nobody need
   look at the encounter again.

       2026-07-01,green,,AA1,,,,,100.0,yes
       2026-07-13,green,,,,,BB2,,97.0,yes

3. **Should an untagged row that's corrected in both places come in again?** Import
   `2026-07-01,green,,,,,,,100.0,yes`. Correct it to 101.0 cm in the program and in the sheet, as
   README.md advises for a typed encounter. The next import files an identical second turtle, with
   no question.

4. **Should `s` file a tag that her next visit lacks?** July 13 is held, so July 25 is filed without
   it. Then `s` files July 13, and nobody is ever asked why BB2 is gone with no scar. It follows
   from comparing a side only with her previous visit, though these rows were in order.

       2026-07-01,green,,AA1,,,,,100.0,yes
       2026-07-13,green,AA1,,,,BB2,,97.0,yes
       2026-07-25,green,AA1,,,,,,100.0,yes

5. **Should a remark, or a code for "missing", count as a tag?** Two untagged turtles with `-999` or
   `2 scars` under left_found are filed as one animal, tagged 999 or 2SCARS. A known turtle who's
   entered as `VA1003 bent` becomes a new one, VA1003BENT. The import asks nothing about either.

6. **Should sheets that share a name count as one?** If north/2026.csv and south/2026.csv each have
   `2026-07-01,green,,,,,,,,no`, the second turtle is skipped as a repeat. README.md warns of that.
   It doesn't say that all sheets which are piped in by /dev/stdin share a name too.
