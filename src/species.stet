// The turtles that nest in Costa Rica, and what's usual for each.

// `key` is the letter that chooses the species on the form. The gaps are the days between two nests
// of one season, `years_away` is the time between seasons, and `lengths` is the range of a nesting
// female's shell, in centimeters.
pub table Species | title: Str | key: Char | min_gap: Int | max_gap: Int | years_away: (Int, Int)
    | lengths: (Int, Int) {
  green        | "green"        | 'g' | 9  | 16 | (2, 4) | (65, 130)
  leatherback  | "leatherback"  | 'l' | 7  | 13 | (2, 4) | (110, 190)
  olive_ridley | "olive ridley" | 'o' | 12 | 30 | (1, 2) | (50, 80)
  hawksbill    | "hawksbill"    | 'h' | 11 | 20 | (2, 4) | (60, 105)
  loggerhead   | "loggerhead"   | 'd' | 10 | 17 | (2, 3) | (70, 125)
}
