// The sign between two sides, and what it says of them.

pub table Comparison | sign: Str {
  equal              | "="
  less               | "<"
  greater            | ">"
  at_most            | "≤"
  at_least           | "≥"
}
