import ./fixtures { ratio }

test "fractions are written in lowest terms, with the sign in front" {
  expect "{ratio(4, 6)} {ratio(4, -6)} {ratio(-4, -2)} {ratio(0, -5)}" == "2/3 −2/3 2 0"
}

test "equal values are equal fractions" (top: i16, bottom: i16, factor: i16) {
  if bottom == 0 or factor == 0 { return }
  expect ratio(Int(top) * factor, Int(bottom) * factor) == ratio(top, bottom)
}

test "arithmetic is exact" {
  expect ratio(1, 10).plus(ratio(2, 10)) == ratio(3, 10)
  expect ratio(1, 2).minus(ratio(2, 3)) == ratio(-1, 6)
  expect ratio(-2, 3).times(ratio(9, 4)) == ratio(-3, 2)
  expect ratio(1, 2).over(ratio(0, 1)) is none

  large = ratio(Int.max_value(), 2)
  expect "{large.times(large)}" == "85070591730234615847396907784232501249/4"
}

test "fractions are ordered by value" {
  expect ratio(1, 3).order(ratio(1, 2)) == :below and ratio(-1, 3).order(ratio(1, -2)) == :above
  expect ratio(2, 4).order(ratio(1, 2)) == :level
}

test "the least common denominator is the least" {
  expect "{least_common_denominator([ratio(1, 4), ratio(-5, 6), ratio(3, 1)])}" == "12"
  expect "{least_common_denominator([])}" == "1"
}

type SmallBottom = Int where 1 <= it <= 12

test "no number below the least common denominator makes all the fractions whole" (
  parts: [(i8, SmallBottom); 4],
) {
  var least = 1
  while not parts.all(((top, bottom)) => (top * least) % bottom == 0) { least += 1 }
  fractions = parts.map(((top, bottom)) => ratio(top, bottom))
  expect least_common_denominator(fractions).to_int() == least
}
