# Notes

## Open questions
- **Are the biological figures right for this beach?** The brief gives none. Those in README.md are
  typical ones for each species, and the project's biologist should check them.
- **What should undoing a merge do with encounters that were entered after it?** Putting them in
  either history would be a guess, and wouldn't restore it exactly. So they go back to review.

## Rules that must always hold
1. A tag belongs to one turtle only.
2. A turtle who comes back with any tag that she has ever worn is recognized.
3. Tags that point to two known animals never merge them without review.
4. Undoing a merge restores both histories exactly.
5. Untagged turtles are never assumed to be the same animal.
6. A changed species, a shrinking shell or too quick a second nest is questioned before it's filed.
7. An encounter that the form says is saved isn't lost.
