// The two sides of the House.
pub table Side | label: Str {
  government   | "Government"
  opposition   | "Opposition"
}
