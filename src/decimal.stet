// The step that writes an answer as a decimal. Nothing is ever rounded, so a fraction such as 1/3
// stays as it is.
import big { Integer }
import ./equation { Equation, Mark, Number, Term, has_letter }
import ./fraction { Fraction }
import ./product { Product }
import ./step { Action, Change }
import ./symbols { ids_in, quantities_in }

// Returns none unless the solving's last line gives the letter a fraction whose decimal ends.
pub fn write_as_decimal(line: Equation) -> Change? {
  [fraction] = line.right else return none
  if not has_letter(line.left) or fraction.factors is not [:quotient(_)] { return none }

  value = (try Product.of(fraction)).coefficient.abs()
  number = Number {
    mark: Mark { ids: quantities_in([fraction]) },
    value,
    places: try places_of(value),
  }

  decimal = Term { ..fraction, factors: [:number(number)] }
  Change {
    move: :write_as_decimal,
    actions: [
      Action { words: "{fraction.text()} is {decimal.text()}", symbols: ids_in([fraction]) },
    ],
    equation: Equation { ..line, right: [decimal] },
  }
}

// Returns how many digits follow the point, or none if they never end. They end if the denominator
// is made of twos and fives, and each place takes care of one of each.
fn places_of(value: Fraction) -> Size? {
  twos = value.bottom.magnitude.trailing_zeros() else panic("denominators are positive")
  rest = value.bottom.shr(twos)

  var fives: Size = 0, power = Integer.from_int(1)
  while power.compare(rest) < 0 {
    power = power.mul_int(5)
    fives += 1
  }

  if power == rest { max(twos, fives) } else { none }
}
