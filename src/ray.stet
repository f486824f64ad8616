// The numbers on one side of a boundary, as in x ≤ 3.
import ./comparison { Comparison }
import ./fraction { Fraction }

pub data Ray { comparison: Comparison, boundary: Fraction } where comparison is not :equal

pub fn Ray.goes_up(self) -> Bool { @comparison.allows(:above) }

pub fn Ray.has_boundary(self) -> Bool { @comparison.allows(:level) }

// `numeral` is the boundary, as it's to be written.
pub fn Ray.interval(self, numeral: Str) -> Text {
  if @goes_up() {
    "{if @has_boundary() { "[" } else { "(" }}{numeral}, ∞)"
  } else {
    "(−∞, {numeral}{if @has_boundary() { "]" } else { ")" }}"
  }
}

// True if x is whole, and is past the boundary on the ray's side by no more than 1.
pub spec fn Ray.is_first_whole(self, x: Fraction) -> Bool {
  lead = x.top.value() * @boundary.bottom.value() - @boundary.top.value()
  past = if @comparison is :greater | :at_least { lead } else { -lead }
  x.bottom.value() == 1 and 0 < past <= @boundary.bottom.value()
}

// Returns the nearest whole number that's strictly beyond the boundary, on the ray's side.
pub fn Ray.first_whole(self) -> Fraction {
  claim @is_first_whole(result)

  floor = @boundary.top.div_rem_floor(@boundary.bottom) else panic("denominators are positive")
  step = if @goes_up() { 1 } else if floor.remainder.is_zero() { -1 } else { 0 }
  Fraction.whole(floor.quotient.add_int(step))
}
