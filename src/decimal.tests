import ./fixtures { ratio, taught }
import ./parser

fn rewritten(typed: Str) -> Text {
  change = write_as_decimal(parser.parse(typed)) else return "no step"
  change.equation.text()
}

test rewritten {
  "p = 201/4"                   => "p = 50.25"
  "x = -3/8"                    => "x = −0.375"
  "x > 1/20"                    => "x > 0.05"
  "x = 1/125"                   => "x = 0.008"
  "x = 12345671/10"             => "x = 1234567.1"
  "x = 1/100000000000000000000" => "x = 0.00000000000000000001"
  "x = 18446744073709551617/2"  => "x = 9223372036854775808.5"
  "x = 20"                      => "no step"
  "x = 1/3"                     => "no step"
  "x <= -7/30"                  => "no step"
  "1 = 1/2"                     => "no step"
}

test "a fraction has as many places as long division takes, if that ends" {
  for bottom in 1..=2000 {
    var remainder = 1 % bottom, places = 0
    while remainder != 0 and places <= bottom {
      remainder = remainder * 10 % bottom
      places += 1
    }

    expect places_of(ratio(1, bottom)) == if remainder == 0 { some(places) } else { none }
  }
}

test "a decimal that never ends isn't rounded, and the other verdicts don't change either" {
  typed = each(
    "3x = 1",
    "6x < -1",
    "x >= 7/30",
    "2x = 8",
    "x > 0",
    "x/2 = 0.5x",
    "x < x + 0.5",
    "1 = 1/2",
  )
  expect taught(typed, as_decimal: true) == taught(typed)
}

test "an amount of money ends as a decimal, and is checked as a fraction" {
  expect taught("1.08p = 54.27", as_decimal: true) == """
    Solve for p
          1.08p = 54.27
      Write the decimals as fractions: 1.08 is 27/25; 54.27 is 5427/100.
          (27/25)p = 5427/100
      Clear the fractions: multiply every term on both sides by 100, the least common denominator.
          100 · (27/25)p = 100 · 5427/100
      Multiply and divide: 100 · (27/25)p makes 108p; 100 · 5427/100 makes 5427.
          108p = 5427
      Divide to leave the unknown alone: divide both sides by 108.
          108p/108 = 5427/108
      Multiply and divide: 108p/108 makes p; 5427/108 makes 201/4.
          p = 201/4
      Write the answer as a decimal: 201/4 is 50.25.
          p = 50.25
      Solved: p has to be 50.25.

    Check p = 201/4
          1.08p = 54.27
      Put the number in: write 201/4 in place of p.
          1.08 · 201/4 ≟ 54.27
      Work out each term: 1.08 · 201/4 makes 5427/100; 54.27 makes 5427/100.
          5427/100 = 5427/100
      It checks out: both sides come to 5427/100.

    The only solution is p = 50.25.

    """
}

test "typed decimals still become fractions first" {
  expect taught("0.2x + 0.5 = 1.25", as_decimal: true) == """
    Solve for x
          0.2x + 0.5 = 1.25
      Write the decimals as fractions: 0.2 is 1/5; 0.5 is 1/2; 1.25 is 5/4.
          (1/5)x + 1/2 = 5/4
      Clear the fractions: multiply every term on both sides by 20, the least common denominator.
          20 · (1/5)x + 20 · 1/2 = 20 · 5/4
      Multiply and divide: 20 · (1/5)x makes 4x; 20 · 1/2 makes 10; 20 · 5/4 makes 25.
          4x + 10 = 25
      Move the number to the other side: subtract 10 from both sides, so it crosses over as −10.
          4x = 25 − 10
      Combine like terms: 25 and −10 make 15.
          4x = 15
      Divide to leave the unknown alone: divide both sides by 4.
          4x/4 = 15/4
      Multiply and divide: 4x/4 makes x.
          x = 15/4
      Write the answer as a decimal: 15/4 is 3.75.
          x = 3.75
      Solved: x has to be 3.75.

    Check x = 15/4
          0.2x + 0.5 = 1.25
      Put the number in: write 15/4 in place of x.
          0.2 · 15/4 + 0.5 ≟ 1.25
      Work out each term: 0.2 · 15/4 makes 3/4; 0.5 makes 1/2; 1.25 makes 5/4.
          3/4 + 1/2 ≟ 5/4
      Add up each side: 3/4 + 1/2 makes 5/4.
          5/4 = 5/4
      It checks out: both sides come to 5/4.

    The only solution is x = 3.75.

    """
}

test "a negative decimal has a digit before its point" {
  expect taught("8x + 3 = 0", as_decimal: true) == """
    Solve for x
          8x + 3 = 0
      Move the number to the other side: subtract 3 from both sides, so it crosses over as −3.
          8x = 0 − 3
      Cancel what adds up to zero: adding 0 changes nothing.
          8x = −3
      Divide to leave the unknown alone: divide both sides by 8.
          8x/8 = (−3)/8
      Multiply and divide: 8x/8 makes x; (−3)/8 makes −3/8.
          x = −3/8
      Write the answer as a decimal: −3/8 is −0.375.
          x = −0.375
      Solved: x has to be −0.375.

    Check x = −3/8
          8x + 3 = 0
      Put the number in: write −3/8 in place of x.
          8(−3/8) + 3 ≟ 0
      Work out each term: 8(−3/8) makes −3.
          −3 + 3 ≟ 0
      Add up each side: −3 + 3 makes 0.
          0 = 0
      It checks out: both sides come to 0.

    The only solution is x = −0.375.

    """
}

test "a ray's closing words, verdict and interval have the decimal" {
  expect taught("3 - 4x >= 13", as_decimal: true) == """
    Solve for x
          3 − 4x ≥ 13
      Move the number to the other side: subtract 3 from both sides, so it crosses over as −3.
          −4x ≥ 13 − 3
      Combine like terms: 13 and −3 make 10.
          −4x ≥ 10
      Divide to leave the unknown alone: divide both sides by −4, which is negative, so ≥ turns into ≤.
          (−4x)/(−4) ≤ 10/(−4)
      Multiply and divide: (−4x)/(−4) makes x; 10/(−4) makes −5/2.
          x ≤ −5/2
      Write the answer as a decimal: −5/2 is −2.5.
          x ≤ −2.5
      Solved: x has to be at most −2.5.

    Check x = −5/2
          3 − 4x ≥ 13
      Put the number in: write −5/2 in place of x.
          3 − 4(−5/2) ≥? 13
      Work out each term: −4(−5/2) makes 10.
          3 + 10 ≥? 13
      Add up each side: 3 + 10 makes 13.
          13 = 13
      −5/2 works: 13 ≥ 13 is true.

    Check x = −3
          3 − 4x ≥ 13
      Put the number in: write −3 in place of x.
          3 − 4(−3) ≥? 13
      Work out each term: −4(−3) makes 12.
          3 + 12 ≥? 13
      Add up each side: 3 + 12 makes 15.
          15 > 13
      −3 works: 15 ≥ 13 is true.

    The solutions are x ≤ −2.5, the interval (−∞, −2.5].

    """
}

test "the decimal can be the only step" {
  expect taught("x > 1/20", as_decimal: true) == """
    Solve for x
          x > 1/20
      Write the answer as a decimal: 1/20 is 0.05.
          x > 0.05
      Solved: x has to be greater than 0.05.

    Check x = 1/20
          x > 1/20
      Put the number in: write 1/20 in place of x.
          1/20 = 1/20
      1/20 doesn't work: 1/20 > 1/20 is false.

    Check x = 1
          x > 1/20
      Put the number in: write 1 in place of x.
          1 > 1/20
      1 works: 1 > 1/20 is true.

    The solutions are x > 0.05, the interval (0.05, ∞).

    """
}

test "a long decimal keeps all its digits" {
  expect taught("1024x = 1", as_decimal: true) == """
    Solve for x
          1024x = 1
      Divide to leave the unknown alone: divide both sides by 1024.
          1024x/1024 = 1/1024
      Multiply and divide: 1024x/1024 makes x.
          x = 1/1024
      Write the answer as a decimal: 1/1024 is 0.0009765625.
          x = 0.0009765625
      Solved: x has to be 0.0009765625.

    Check x = 1/1024
          1024x = 1
      Put the number in: write 1/1024 in place of x.
          1024 · 1/1024 ≟ 1
      Work out each term: 1024 · 1/1024 makes 1.
          1 = 1
      It checks out: both sides come to 1.

    The only solution is x = 0.0009765625.

    """
}

test "a whole number gets no decimal" {
  expect taught("0.5x = 10", as_decimal: true) == """
    Solve for x
          0.5x = 10
      Write the decimals as fractions: 0.5 is 1/2.
          (1/2)x = 10
      Clear the fractions: multiply every term on both sides by 2, the least common denominator.
          2 · (1/2)x = 2 · 10
      Multiply and divide: 2 · (1/2)x makes x; 2 · 10 makes 20.
          x = 20
      Solved: x has to be 20.

    Check x = 20
          0.5x = 10
      Put the number in: write 20 in place of x.
          0.5 · 20 ≟ 10
      Work out each term: 0.5 · 20 makes 10.
          10 = 10
      It checks out: both sides come to 10.

    The only solution is x = 20.

    """
}

test "an equation with no solution gets no decimal" {
  expect taught("x + 0.5 = x", as_decimal: true) == """
    Solve for x
          x + 0.5 = x
      Write the decimals as fractions: 0.5 is 1/2.
          x + 1/2 = x
      Clear the fractions: multiply every term on both sides by 2, the least common denominator.
          2x + 2 · 1/2 = 2x
      Multiply and divide: 2 · 1/2 makes 1.
          2x + 1 = 2x
      Collect the unknown on one side: subtract 2x from both sides, so it crosses over as −2x, leaving 0.
          2x + 1 − 2x = 0
      Cancel what adds up to zero: 2x and −2x are opposites.
          1 = 0
      No solution: 1 = 0 is false, whatever x is.

    Check x = 1
          x + 0.5 = x
      Put the number in: write 1 in place of x.
          1 + 0.5 ≟ 1
      Work out each term: 0.5 makes 1/2.
          1 + 1/2 ≟ 1
      Add up each side: 1 + 1/2 makes 3/2.
          3/2 ≠ 1
      1 doesn't work: the sides differ by 1/2.

    Check x = 2
          x + 0.5 = x
      Put the number in: write 2 in place of x.
          2 + 0.5 ≟ 2
      Work out each term: 0.5 makes 1/2.
          2 + 1/2 ≟ 2
      Add up each side: 2 + 1/2 makes 5/2.
          5/2 ≠ 2
      2 doesn't work either: the sides differ by 1/2, and in a linear equation, a gap that's the same twice never changes.

    There is no solution.

    """
}

test "a boundary whose decimal never ends stays a fraction" {
  expect taught("3x <= 1", as_decimal: true) == """
    Solve for x
          3x ≤ 1
      Divide to leave the unknown alone: divide both sides by 3.
          3x/3 ≤ 1/3
      Multiply and divide: 3x/3 makes x.
          x ≤ 1/3
      Solved: x has to be at most 1/3.

    Check x = 1/3
          3x ≤ 1
      Put the number in: write 1/3 in place of x.
          3 · 1/3 ≤? 1
      Work out each term: 3 · 1/3 makes 1.
          1 = 1
      1/3 works: 1 ≤ 1 is true.

    Check x = 0
          3x ≤ 1
      Put the number in: write 0 in place of x.
          3 · 0 ≤? 1
      Work out each term: 3 · 0 makes 0.
          0 < 1
      0 works: 0 ≤ 1 is true.

    The solutions are x ≤ 1/3, the interval (−∞, 1/3].

    """
}
