// The turtles that nest in Costa Rica, and what's usual for each.

// `key` is the letter that chooses the species on the form. `min_gap` is the fewest days between
// two nests, and `lengths` is the range of a nesting female's shell, in centimeters.
pub table Species | title: Str     | key: Char | min_gap: Int | lengths: (Int, Int) {
  green           | "green"        | 'g'       | 9            | (65, 130)
  leatherback     | "leatherback"  | 'l'       | 7            | (110, 190)
  olive_ridley    | "olive ridley" | 'o'       | 12           | (50, 80)
  hawksbill       | "hawksbill"    | 'h'       | 11           | (60, 105)
  loggerhead      | "loggerhead"   | 'd'       | 10           | (70, 125)
}
