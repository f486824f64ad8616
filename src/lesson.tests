import ./comparison { Comparison }
import ./fixtures { lesson_for, ratio, taught }
import ./samples { Expression }
import ./step { Step }
import ./transcript { transcript }
import ./trial { Trial }

fn expect_progress(first: Stage, steps: [Step]) {
  lines = [first.equation.text()] + steps.map(step => step.after.equation.text())
  for i in 1..lines.size { expect lines[i] != lines[i - 1] }
}

test "every step changes the printed line" (left: Expression, right: Expression) {
  lesson = lesson_for("{left.typed()} = {right.typed()}")
  for chapter in lesson.chapters { expect_progress(lesson.original, chapter.steps) }

  // Few generated equations have a negative answer, so each is checked with every kind of number.
  for (top, bottom) in [(0, 1), (2, 1), (-2, 1), (2, 3), (-2, 3)] {
    expect_progress(lesson.original, Trial.new(lesson.original, ratio(top, bottom)).steps)
  }
}

test "an inequality is solved, and checked at its boundary and just inside" {
  expect taught("2x + 3 < 9") == """
    Solve for x
          2x + 3 < 9
      Move the number to the other side: subtract 3 from both sides, so it crosses over as −3.
          2x < 9 − 3
      Combine like terms: 9 and −3 make 6.
          2x < 6
      Divide to leave the unknown alone: divide both sides by 2.
          2x/2 < 6/2
      Multiply and divide: 2x/2 makes x; 6/2 makes 3.
          x < 3
      Solved: x has to be less than 3.

    Check x = 3
          2x + 3 < 9
      Put the number in: write 3 in place of x.
          2 · 3 + 3 <? 9
      Work out each term: 2 · 3 makes 6.
          6 + 3 <? 9
      Add up each side: 6 + 3 makes 9.
          9 = 9
      3 doesn't work: 9 < 9 is false.

    Check x = 2
          2x + 3 < 9
      Put the number in: write 2 in place of x.
          2 · 2 + 3 <? 9
      Work out each term: 2 · 2 makes 4.
          4 + 3 <? 9
      Add up each side: 4 + 3 makes 7.
          7 < 9
      2 works: 7 < 9 is true.

    The solutions are x < 3, the interval (−∞, 3).

    """
}

test "dividing by a negative number turns the sign" {
  expect taught("5 - 2x >= 11") == """
    Solve for x
          5 − 2x ≥ 11
      Move the number to the other side: subtract 5 from both sides, so it crosses over as −5.
          −2x ≥ 11 − 5
      Combine like terms: 11 and −5 make 6.
          −2x ≥ 6
      Divide to leave the unknown alone: divide both sides by −2, which is negative, so ≥ turns into ≤.
          (−2x)/(−2) ≤ 6/(−2)
      Multiply and divide: (−2x)/(−2) makes x; 6/(−2) makes −3.
          x ≤ −3
      Solved: x has to be at most −3.

    Check x = −3
          5 − 2x ≥ 11
      Put the number in: write −3 in place of x.
          5 − 2(−3) ≥? 11
      Work out each term: −2(−3) makes 6.
          5 + 6 ≥? 11
      Add up each side: 5 + 6 makes 11.
          11 = 11
      −3 works: 11 ≥ 11 is true.

    Check x = −4
          5 − 2x ≥ 11
      Put the number in: write −4 in place of x.
          5 − 2(−4) ≥? 11
      Work out each term: −2(−4) makes 8.
          5 + 8 ≥? 11
      Add up each side: 5 + 8 makes 13.
          13 > 11
      −4 works: 13 ≥ 11 is true.

    The solutions are x ≤ −3, the interval (−∞, −3].

    """
}

test "changing the signs turns the sign" {
  expect taught("4 - n < 6") == """
    Solve for n
          4 − n < 6
      Move the number to the other side: subtract 4 from both sides, so it crosses over as −4.
          −n < 6 − 4
      Combine like terms: 6 and −4 make 2.
          −n < 2
      Change the signs: multiply both sides by −1, which is negative, so < turns into >.
          n > −2
      Solved: n has to be greater than −2.

    Check n = −2
          4 − n < 6
      Put the number in: write −2 in place of n.
          4 − (−2) <? 6
      Work out each term: −(−2) makes 2.
          4 + 2 <? 6
      Add up each side: 4 + 2 makes 6.
          6 = 6
      −2 doesn't work: 6 < 6 is false.

    Check n = −1
          4 − n < 6
      Put the number in: write −1 in place of n.
          4 − (−1) <? 6
      Work out each term: −(−1) makes 1.
          4 + 1 <? 6
      Add up each side: 4 + 1 makes 5.
          5 < 6
      −1 works: 5 < 6 is true.

    The solutions are n > −2, the interval (−2, ∞).

    """
}

test "the sign can turn twice" {
  expect taught("1/2 ≤ 1 - x/3") == """
    Solve for x
          1/2 ≤ 1 − x/3
      Clear the fractions: multiply every term on both sides by 6, the least common denominator.
          6 · 1/2 ≤ 6 · 1 − 6 · x/3
      Multiply and divide: 6 · 1/2 makes 3; 6 · 1 makes 6; −6 · x/3 makes −2x.
          3 ≤ 6 − 2x
      Move the number to the other side: subtract 6 from both sides, so it crosses over as −6.
          3 − 6 ≤ −2x
      Combine like terms: 3 and −6 make −3.
          −3 ≤ −2x
      Divide to leave the unknown alone: divide both sides by −2, which is negative, so ≤ turns into ≥.
          (−3)/(−2) ≥ (−2x)/(−2)
      Multiply and divide: (−3)/(−2) makes 3/2; (−2x)/(−2) makes x.
          3/2 ≥ x
      Swap the sides: read backward, ≥ turns into ≤.
          x ≤ 3/2
      Solved: x has to be at most 3/2.

    Check x = 3/2
          1/2 ≤ 1 − x/3
      Put the number in: write 3/2 in place of x.
          1/2 ≤? 1 − (3/2)/3
      Work out each term: −(3/2)/3 makes −1/2.
          1/2 ≤? 1 − 1/2
      Add up each side: 1 − 1/2 makes 1/2.
          1/2 = 1/2
      3/2 works: 1/2 ≤ 1/2 is true.

    Check x = 1
          1/2 ≤ 1 − x/3
      Put the number in: write 1 in place of x.
          1/2 ≤? 1 − 1/3
      Add up each side: 1 − 1/3 makes 2/3.
          1/2 < 2/3
      1 works: 1/2 ≤ 2/3 is true.

    The solutions are x ≤ 3/2, the interval (−∞, 3/2].

    """
}

test "swapping the sides turns the sign" {
  expect taught("2(x + 1) <= 5x - 2") == """
    Solve for x
          2(x + 1) ≤ 5x − 2
      Multiply out the parentheses: 2 multiplies each term of x + 1.
          2x + 2 · 1 ≤ 5x − 2
      Multiply and divide: 2 · 1 makes 2.
          2x + 2 ≤ 5x − 2
      Collect the unknown on one side: subtract 2x from both sides, so it crosses over as −2x.
          2 ≤ 5x − 2 − 2x
      Combine like terms: 5x and −2x make 3x.
          2 ≤ 3x − 2
      Move the number to the other side: add 2 to both sides, so −2 crosses over as +2.
          2 + 2 ≤ 3x
      Combine like terms: 2 and 2 make 4.
          4 ≤ 3x
      Divide to leave the unknown alone: divide both sides by 3.
          4/3 ≤ 3x/3
      Multiply and divide: 3x/3 makes x.
          4/3 ≤ x
      Swap the sides: read backward, ≤ turns into ≥.
          x ≥ 4/3
      Solved: x has to be at least 4/3.

    Check x = 4/3
          2(x + 1) ≤ 5x − 2
      Put the number in: write 4/3 in place of x.
          2(4/3 + 1) ≤? 5 · 4/3 − 2
      Work out the insides first: 4/3 + 1 makes 7/3.
          2(7/3) ≤? 5 · 4/3 − 2
      Work out each term: 2(7/3) makes 14/3; 5 · 4/3 makes 20/3.
          14/3 ≤? 20/3 − 2
      Add up each side: 20/3 − 2 makes 14/3.
          14/3 = 14/3
      4/3 works: 14/3 ≤ 14/3 is true.

    Check x = 2
          2(x + 1) ≤ 5x − 2
      Put the number in: write 2 in place of x.
          2(2 + 1) ≤? 5 · 2 − 2
      Work out the insides first: 2 + 1 makes 3.
          2(3) ≤? 5 · 2 − 2
      Work out each term: 2(3) makes 6; 5 · 2 makes 10.
          6 ≤? 10 − 2
      Add up each side: 10 − 2 makes 8.
          6 < 8
      2 works: 6 ≤ 8 is true.

    The solutions are x ≥ 4/3, the interval [4/3, ∞).

    """
}

test "every number can solve an inequality" {
  expect taught("2(x + 1) < 2x + 5") == """
    Solve for x
          2(x + 1) < 2x + 5
      Multiply out the parentheses: 2 multiplies each term of x + 1.
          2x + 2 · 1 < 2x + 5
      Multiply and divide: 2 · 1 makes 2.
          2x + 2 < 2x + 5
      Collect the unknown on one side: subtract 2x from both sides, so it crosses over as −2x.
          2x + 2 − 2x < 5
      Cancel what adds up to zero: 2x and −2x are opposites.
          2 < 5
      Every number works: 2 < 5 is true, whatever x is.

    Check x = 1
          2(x + 1) < 2x + 5
      Put the number in: write 1 in place of x.
          2(1 + 1) <? 2 · 1 + 5
      Work out the insides first: 1 + 1 makes 2.
          2(2) <? 2 · 1 + 5
      Work out each term: 2(2) makes 4; 2 · 1 makes 2.
          4 <? 2 + 5
      Add up each side: 2 + 5 makes 7.
          4 < 7
      1 works: 4 < 7 is true.

    Check x = 2
          2(x + 1) < 2x + 5
      Put the number in: write 2 in place of x.
          2(2 + 1) <? 2 · 2 + 5
      Work out the insides first: 2 + 1 makes 3.
          2(3) <? 2 · 2 + 5
      Work out each term: 2(3) makes 6; 2 · 2 makes 4.
          6 <? 4 + 5
      Add up each side: 4 + 5 makes 9.
          6 < 9
      2 works: 6 < 9 is true, and the gap between the sides never changes.

    Every number is a solution.

    """
}

test "an inequality can have no solution" {
  expect taught("x + 1 > x + 1") == """
    Solve for x
          x + 1 > x + 1
      Collect the unknown on one side: subtract x from both sides, so it crosses over as −x.
          x + 1 − x > 1
      Cancel what adds up to zero: x and −x are opposites.
          1 > 1
      No solution: 1 > 1 is false, whatever x is.

    Check x = 1
          x + 1 > x + 1
      Put the number in: write 1 in place of x.
          1 + 1 >? 1 + 1
      Add up each side: 1 + 1 makes 2; 1 + 1 makes 2.
          2 = 2
      1 doesn't work: 2 > 2 is false.

    Check x = 2
          x + 1 > x + 1
      Put the number in: write 2 in place of x.
          2 + 1 >? 2 + 1
      Add up each side: 2 + 1 makes 3; 2 + 1 makes 3.
          3 = 3
      2 doesn't work: 3 > 3 is false, and the gap between the sides never changes.

    There is no solution.

    """
}

test "with no letter, the two numbers decide, and there's no check" {
  expect taught("1/2 <= 1/3")
    == "Solve for x\n      1/2 ≤ 1/3\n  No solution: 1/2 ≤ 1/3 is false, whatever x is.\n\nThere is no solution.\n"
  expect taught("2 >= 2")
    == "Solve for x\n      2 ≥ 2\n  Every number works: 2 ≥ 2 is true, whatever x is.\n\nEvery number is a solution.\n"
}

test "no caption calls an inequality an equation, or asks for equal sides" (
  left: Expression,
  comparison: Comparison,
  right: Expression,
) {
  if comparison is :equal { return }
  lesson = lesson_for("{left.typed()} {comparison.sign} {right.typed()}")
  openings = lesson.chapters.map(chapter => chapter.opening.detail).join(" ")
  expect not (openings + transcript(lesson)).replace("inequality", "").contains("equa")
}

test "one step writes every decimal as a fraction, inside and outside parentheses" {
  expect taught("1.08(p - 2.50) = 54.27") == """
    Solve for p
          1.08(p − 2.50) = 54.27
      Write the decimals as fractions: 1.08 is 27/25; 2.50 is 5/2; 54.27 is 5427/100.
          (27/25)(p − 5/2) = 5427/100
      Clear the fractions: multiply every term on both sides by 100, the least common denominator.
          100 · (27/25)(p − 5/2) = 100 · 5427/100
      Multiply and divide: 100 · (27/25)(p − 5/2) makes 108(p − 5/2); 100 · 5427/100 makes 5427.
          108(p − 5/2) = 5427
      Multiply out the parentheses: 108 multiplies each term of p − 5/2.
          108p − 108 · 5/2 = 5427
      Multiply and divide: −108 · 5/2 makes −270.
          108p − 270 = 5427
      Move the number to the other side: add 270 to both sides, so −270 crosses over as +270.
          108p = 5427 + 270
      Combine like terms: 5427 and 270 make 5697.
          108p = 5697
      Divide to leave the unknown alone: divide both sides by 108.
          108p/108 = 5697/108
      Multiply and divide: 108p/108 makes p; 5697/108 makes 211/4.
          p = 211/4
      Solved: p has to be 211/4.

    Check p = 211/4
          1.08(p − 2.50) = 54.27
      Put the number in: write 211/4 in place of p.
          1.08(211/4 − 2.50) ≟ 54.27
      Work out the insides first: 211/4 − 2.50 makes 201/4.
          1.08(201/4) ≟ 54.27
      Work out each term: 1.08(201/4) makes 5427/100; 54.27 makes 5427/100.
          5427/100 = 5427/100
      It checks out: both sides come to 5427/100.

    The only solution is p = 211/4.

    """
}

test "a caption lists the decimals in reading order, however deep they are" {
  expect taught("0.5(0.2(x + 0.5) + 1) < 1.5") == """
    Solve for x
          0.5(0.2(x + 0.5) + 1) < 1.5
      Write the decimals as fractions: 0.5 is 1/2; 0.2 is 1/5; 0.5 is 1/2; 1.5 is 3/2.
          (1/2)((1/5)(x + 1/2) + 1) < 3/2
      Clear the fractions: multiply every term on both sides by 2, the least common denominator.
          2 · (1/2)((1/5)(x + 1/2) + 1) < 2 · 3/2
      Multiply and divide: 2 · (1/2)((1/5)(x + 1/2) + 1) makes (1/5)(x + 1/2) + 1; 2 · 3/2 makes 3.
          (1/5)(x + 1/2) + 1 < 3
      Clear the fractions: multiply every term on both sides by 5, the least common denominator.
          5 · (1/5)(x + 1/2) + 5 · 1 < 5 · 3
      Multiply and divide: 5 · (1/5)(x + 1/2) makes x + 1/2; 5 · 1 makes 5; 5 · 3 makes 15.
          x + 1/2 + 5 < 15
      Clear the fractions: multiply every term on both sides by 2, the least common denominator.
          2x + 2 · 1/2 + 2 · 5 < 2 · 15
      Multiply and divide: 2 · 1/2 makes 1; 2 · 5 makes 10; 2 · 15 makes 30.
          2x + 1 + 10 < 30
      Combine like terms: 1 and 10 make 11.
          2x + 11 < 30
      Move the number to the other side: subtract 11 from both sides, so it crosses over as −11.
          2x < 30 − 11
      Combine like terms: 30 and −11 make 19.
          2x < 19
      Divide to leave the unknown alone: divide both sides by 2.
          2x/2 < 19/2
      Multiply and divide: 2x/2 makes x.
          x < 19/2
      Solved: x has to be less than 19/2.

    Check x = 19/2
          0.5(0.2(x + 0.5) + 1) < 1.5
      Put the number in: write 19/2 in place of x.
          0.5(0.2(19/2 + 0.5) + 1) <? 1.5
      Work out the insides first: 0.2(19/2 + 0.5) + 1 makes 3.
          0.5(3) <? 1.5
      Work out each term: 0.5(3) makes 3/2; 1.5 makes 3/2.
          3/2 = 3/2
      19/2 doesn't work: 3/2 < 3/2 is false.

    Check x = 9
          0.5(0.2(x + 0.5) + 1) < 1.5
      Put the number in: write 9 in place of x.
          0.5(0.2(9 + 0.5) + 1) <? 1.5
      Work out the insides first: 0.2(9 + 0.5) + 1 makes 29/10.
          0.5(29/10) <? 1.5
      Work out each term: 0.5(29/10) makes 29/20; 1.5 makes 3/2.
          29/20 < 3/2
      9 works: 29/20 < 3/2 is true.

    The solutions are x < 19/2, the interval (−∞, 19/2).

    """
}

test "a caption lists the decimals of a fraction's top before those of its bottom" {
  expect taught("0.5(x + 1.5)/0.25 = 8") == """
    Solve for x
          0.5(x + 1.5)/0.25 = 8
      Write the decimals as fractions: 0.5 is 1/2; 1.5 is 3/2; 0.25 is 1/4.
          ((1/2)(x + 3/2))/(1/4) = 8
      Multiply and divide: ((1/2)(x + 3/2))/(1/4) makes 2(x + 3/2).
          2(x + 3/2) = 8
      Multiply out the parentheses: 2 multiplies each term of x + 3/2.
          2x + 2 · 3/2 = 8
      Multiply and divide: 2 · 3/2 makes 3.
          2x + 3 = 8
      Move the number to the other side: subtract 3 from both sides, so it crosses over as −3.
          2x = 8 − 3
      Combine like terms: 8 and −3 make 5.
          2x = 5
      Divide to leave the unknown alone: divide both sides by 2.
          2x/2 = 5/2
      Multiply and divide: 2x/2 makes x.
          x = 5/2
      Solved: x has to be 5/2.

    Check x = 5/2
          0.5(x + 1.5)/0.25 = 8
      Put the number in: write 5/2 in place of x.
          0.5(5/2 + 1.5)/0.25 ≟ 8
      Work out the insides first: 0.5(5/2 + 1.5) makes 2; 0.25 makes 1/4.
          2/(1/4) ≟ 8
      Work out each term: 2/(1/4) makes 8.
          8 = 8
      It checks out: both sides come to 8.

    The only solution is x = 5/2.

    """
}

test "one step cancels the opposites inside and outside parentheses" {
  expect taught("2(x + 1 - 1) + 3 - 3 = 4") == """
    Solve for x
          2(x + 1 − 1) + 3 − 3 = 4
      Cancel what adds up to zero: 1 and −1 are opposites; 3 and −3 are opposites.
          2(x) = 4
      Multiply and divide: 2(x) makes 2x.
          2x = 4
      Divide to leave the unknown alone: divide both sides by 2.
          2x/2 = 4/2
      Multiply and divide: 2x/2 makes x; 4/2 makes 2.
          x = 2
      Solved: x has to be 2.

    Check x = 2
          2(x + 1 − 1) + 3 − 3 = 4
      Put the number in: write 2 in place of x.
          2(2 + 1 − 1) + 3 − 3 ≟ 4
      Work out the insides first: 2 + 1 − 1 makes 2.
          2(2) + 3 − 3 ≟ 4
      Work out each term: 2(2) makes 4.
          4 + 3 − 3 ≟ 4
      Add up each side: 4 + 3 − 3 makes 4.
          4 = 4
      It checks out: both sides come to 4.

    The only solution is x = 2.

    """
}

test "nested parentheses are multiplied out from the inside" {
  expect taught("2(1 - (x - 2)) = 8") == """
    Solve for x
          2(1 − (x − 2)) = 8
      Multiply out the parentheses: the minus sign changes each sign in x − 2.
          2(1 − x + 2) = 8
      Combine like terms: 1 and 2 make 3.
          2(3 − x) = 8
      Multiply out the parentheses: 2 multiplies each term of 3 − x.
          2 · 3 − 2x = 8
      Multiply and divide: 2 · 3 makes 6.
          6 − 2x = 8
      Move the number to the other side: subtract 6 from both sides, so it crosses over as −6.
          −2x = 8 − 6
      Combine like terms: 8 and −6 make 2.
          −2x = 2
      Divide to leave the unknown alone: divide both sides by −2.
          (−2x)/(−2) = 2/(−2)
      Multiply and divide: (−2x)/(−2) makes x; 2/(−2) makes −1.
          x = −1
      Solved: x has to be −1.

    Check x = −1
          2(1 − (x − 2)) = 8
      Put the number in: write −1 in place of x.
          2(1 − ((−1) − 2)) ≟ 8
      Work out the insides first: 1 − ((−1) − 2) makes 4.
          2(4) ≟ 8
      Work out each term: 2(4) makes 8.
          8 = 8
      It checks out: both sides come to 8.

    The only solution is x = −1.

    """
}

test "a fraction over a fraction is cleared in two steps" {
  expect taught("(x/3 + 1)/2 = 1") == """
    Solve for x
          (x/3 + 1)/2 = 1
      Clear the fractions: multiply every term on both sides by 2, the least common denominator.
          2 · (x/3 + 1)/2 = 2 · 1
      Multiply and divide: 2 · (x/3 + 1)/2 makes x/3 + 1; 2 · 1 makes 2.
          x/3 + 1 = 2
      Clear the fractions: multiply every term on both sides by 3, the least common denominator.
          3 · x/3 + 3 · 1 = 3 · 2
      Multiply and divide: 3 · x/3 makes x; 3 · 1 makes 3; 3 · 2 makes 6.
          x + 3 = 6
      Move the number to the other side: subtract 3 from both sides, so it crosses over as −3.
          x = 6 − 3
      Combine like terms: 6 and −3 make 3.
          x = 3
      Solved: x has to be 3.

    Check x = 3
          (x/3 + 1)/2 = 1
      Put the number in: write 3 in place of x.
          (3/3 + 1)/2 ≟ 1
      Work out the insides first: 3/3 + 1 makes 2.
          2/2 ≟ 1
      Work out each term: 2/2 makes 1.
          1 = 1
      It checks out: both sides come to 1.

    The only solution is x = 3.

    """
}

test "÷ divides by a whole fraction" {
  expect taught("x ÷ 2/3 = 6") == """
    Solve for x
          x/(2/3) = 6
      Multiply and divide: x/(2/3) makes 3x/2.
          3x/2 = 6
      Clear the fractions: multiply every term on both sides by 2, the least common denominator.
          2 · 3x/2 = 2 · 6
      Multiply and divide: 2 · 3x/2 makes 3x; 2 · 6 makes 12.
          3x = 12
      Divide to leave the unknown alone: divide both sides by 3.
          3x/3 = 12/3
      Multiply and divide: 3x/3 makes x; 12/3 makes 4.
          x = 4
      Solved: x has to be 4.

    Check x = 4
          x/(2/3) = 6
      Put the number in: write 4 in place of x.
          4/(2/3) ≟ 6
      Work out each term: 4/(2/3) makes 6.
          6 = 6
      It checks out: both sides come to 6.

    The only solution is x = 4.

    """
}

test "terms that become opposites cancel in a second step, and every number works" {
  expect taught("(x + 1 - 1)/2 - x/2 = 0") == """
    Solve for x
          (x + 1 − 1)/2 − x/2 = 0
      Cancel what adds up to zero: 1 and −1 are opposites.
          x/2 − x/2 = 0
      Cancel what adds up to zero: x/2 and −x/2 are opposites.
          0 = 0
      Every number works: 0 = 0 is true, whatever x is.

    Check x = 1
          (x + 1 − 1)/2 − x/2 = 0
      Put the number in: write 1 in place of x.
          (1 + 1 − 1)/2 − 1/2 ≟ 0
      Work out the insides first: 1 + 1 − 1 makes 1.
          1/2 − 1/2 ≟ 0
      Add up each side: 1/2 − 1/2 makes 0.
          0 = 0
      1 works: both sides come to 0.

    Check x = 2
          (x + 1 − 1)/2 − x/2 = 0
      Put the number in: write 2 in place of x.
          (2 + 1 − 1)/2 − 2/2 ≟ 0
      Work out the insides first: 2 + 1 − 1 makes 2.
          2/2 − 2/2 ≟ 0
      Work out each term: 2/2 makes 1; −2/2 makes −1.
          1 − 1 ≟ 0
      Add up each side: 1 − 1 makes 0.
          0 = 0
      2 works too: both sides come to 0, and in a linear equation, a gap that's the same twice never changes.

    Every number is a solution.

    """
}

test "an equation with no letter gets a verdict and no check" {
  expect taught("1 = 2") == """
    Solve for x
          1 = 2
      No solution: 1 = 2 is false, whatever x is.

    There is no solution.

    """
}
