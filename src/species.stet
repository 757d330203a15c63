// The turtles that nest in Costa Rica.

// `key` is the letter that chooses the species on the form.
pub table Species | title: Str     | key: Char {
  green           | "green"        | 'g'
  leatherback     | "leatherback"  | 'l'
  olive_ridley    | "olive ridley" | 'o'
  hawksbill       | "hawksbill"    | 'h'
  loggerhead      | "loggerhead"   | 'd'
}
