// Exact fractions of any size.
import big { Integer }
import ./comparison { Order, order_between }
import ./gcd { Weights, gcd, has_weights, is_combination }

part proofs/fraction

// A fraction in lowest terms, so `==` compares values.
pub type Fraction { pub readonly top: Integer, pub readonly bottom: Integer }
  where not bottom.negative and not bottom.is_zero()
  claim is_combination(1, @top.value(), @bottom.value())

pub Fraction is Equal

// No number above 1 divides both the top and the bottom.
pub proof fn is_in_lowest_terms(fraction: Fraction, factor: Int, top: Int, bottom: Int) {
  require factor > 0,
    fraction.top.value() == factor * top,
    fraction.bottom.value() == factor * bottom
  claim factor == 1

  divides_one(factor, top, bottom)
}

// Two fractions are `==` exactly when they're the same number.
pub proof fn equal_by_value(first: Fraction, second: Fraction) {
  claim (first == second) == first.equals(second.top.value(), second.bottom.value())

  first.top.equals_by_value(second.top)
  first.bottom.equals_by_value(second.bottom)
}

pub Fraction is Shown {
  fn text(self) -> Text {
    sign = if @is_negative() { "−" } else { "" }
    if @is_whole() { "{sign}{@top.abs()}" } else { "{sign}{@top.abs()}/{@bottom}" }
  }
}

// True if this fraction is the number top / bottom.
pub spec fn Fraction.equals(self, top: Int, bottom: Int) -> Bool {
  bottom != 0 and @top.value() * bottom == top * @bottom.value()
}

pub fn Fraction.whole(number: Integer) -> Fraction {
  claim result.equals(number.value(), 1)

  proof has_weights(1, number.value(), 1, 0, 1)
  Fraction { top: number, bottom: Integer.from_int(1) }
}

pub fn Fraction.from_int(number: Int) -> Fraction { Fraction.whole(Integer.from_int(number)) }

// Returns top / bottom in lowest terms, or none if the bottom is zero.
pub fn Fraction.reduced(top: Integer, bottom: Integer) -> Fraction? {
  claim (result is none) == (bottom.value() == 0)
  claim if result is some(fraction) { fraction.equals(top.value(), bottom.value()) }

  if bottom.is_zero() { return none }

  common = Integer.from_sign_and_magnitude(bottom.negative, gcd(top.magnitude, bottom.magnitude))
  (low_top, low_bottom) = (divide_exactly(top, common), divide_exactly(bottom, common))
  proof any_signs(
    common.magnitude.value(),
    top.magnitude.value(),
    bottom.magnitude.value(),
    common.value(),
    top.value(),
    bottom.value(),
  )
  proof divided_through(common.value(), low_top.value(), low_bottom.value())
  Fraction { top: low_top, bottom: low_bottom }
}

fn divide_exactly(number: Integer, factor: Integer) -> Integer {
  claim result.value() * factor.value() == number.value()

  division = number.div_rem_truncated(factor) else panic("a common factor is never zero")
  if not division.remainder.is_zero() { panic("a common factor leaves no remainder") }
  division.quotient
}

pub fn Fraction.is_zero(self) -> Bool { @top.is_zero() }

pub fn Fraction.is_negative(self) -> Bool { @top.negative }

pub fn Fraction.is_whole(self) -> Bool { @bottom.to_int() == 1 }

pub fn Fraction.is_one(self) -> Bool { @is_whole() and @top.to_int() == 1 }

pub fn Fraction.order(self, other: Fraction) -> Order {
  claim result
    == order_between(@top.value() * other.bottom.value(), other.top.value() * @bottom.value())

  Order.of(@top.mul(other.bottom), other.top.mul(@bottom))
}

pub fn Fraction.negated(take self) -> Fraction {
  claim result.top.value() == -(old @top).value() and result.bottom == old @bottom

  proof any_signs(1, @top.value(), @bottom.value(), 1, -@top.value(), @bottom.value())
  @top = @top.neg()
  self
}

pub fn Fraction.abs(self) -> Fraction {
  claim result.equals(max(@top.value(), -@top.value()), @bottom.value())

  if @is_negative() { @negated() } else { self }
}

pub fn Fraction.plus(self, other: Fraction) -> Fraction {
  claim result.equals(
    @top.value() * other.bottom.value() + other.top.value() * @bottom.value(),
    @bottom.value() * other.bottom.value(),
  )

  top = @top.mul(other.bottom).add(other.top.mul(@bottom))
  Fraction.reduced(top, @bottom.mul(other.bottom)) else panic("denominators are positive")
}

pub fn Fraction.minus(self, other: Fraction) -> Fraction {
  claim result.equals(
    @top.value() * other.bottom.value() - other.top.value() * @bottom.value(),
    @bottom.value() * other.bottom.value(),
  )

  @plus(other.negated())
}

pub fn Fraction.times(self, other: Fraction) -> Fraction {
  claim result.equals(@top.value() * other.top.value(), @bottom.value() * other.bottom.value())

  Fraction.reduced(@top.mul(other.top), @bottom.mul(other.bottom))
    else panic("denominators are positive")
}

// Returns none if the divisor is zero.
pub fn Fraction.over(self, divisor: Fraction) -> Fraction? {
  claim (result is none) == (divisor.top.value() == 0)
  claim if result is some(quotient) {
    quotient.equals(@top.value() * divisor.bottom.value(), @bottom.value() * divisor.top.value())
  }

  Fraction.reduced(@top.mul(divisor.bottom), @bottom.mul(divisor.top))
}

// Returns the smallest positive number that makes all of these whole when it multiplies them.
pub fn least_common_denominator(fractions: [Fraction]) -> Integer {
  var common = Integer.from_int(1)
  for fraction in fractions {
    missing = fraction.times(Fraction.whole(common)).bottom
    common = common.mul(missing)
  }

  common
}
