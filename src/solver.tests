import ./comparison { Comparison }
import ./parser
import ./samples { Expression, modeled }
import ./solutions

fn lines(typed: Str) -> List<Text> {
  solve(parser.parse(typed)).steps.map(step => step.after.equation.text())
}

test "parentheses, then like terms, then crossing, then dividing" {
  expect lines("3(x - 2) + 4 = x + 8") == [
    "3x − 3 · 2 + 4 = x + 8",
    "3x − 6 + 4 = x + 8",
    "3x − 2 = x + 8",
    "3x − 2 − x = 8",
    "2x − 2 = 8",
    "2x = 8 + 2",
    "2x = 10",
    "2x/2 = 10/2",
    "x = 5",
  ]
}

test "fractions are cleared first, by the least common denominator" {
  expect lines("x/4 - (x - 1)/6 = 1")[..3]
    == ["12 · x/4 − 12 · (x − 1)/6 = 12 · 1", "3x − 2(x − 1) = 12", "3x − 2x − 2(−1) = 12"]
}

test "a fraction inside parentheses is brought out before any is cleared" {
  expect lines("2(x/3 + 1) = x/2")[1..3] == ["2x/3 + 2 = x/2", "6 · 2x/3 + 6 · 2 = 6 · x/2"]
}

test "no step is taken that isn't needed" {
  expect lines("x = -2/3") == []
  expect lines("x = 1/2 + 1/3") == ["x = 5/6"]
  expect lines("-x = 1/3") == ["x = −1/3"]
  expect lines("-x = 0") == ["x = 0"]
  expect lines("3x = 7") == ["3x/3 = 7/3", "x = 7/3"]
}

test "the letter is collected where it stays positive" {
  expect lines("n + 1 = 2n") == ["1 = 2n − n", "1 = n", "n = 1"]
  expect lines("2x = x") == ["2x − x = 0", "x = 0"]
}

test "when the letter cancels, nothing is divided" {
  expect lines("2x + 1 = 2x + 3") == ["2x + 1 − 2x = 3", "1 = 3"]
  expect lines("0x = 0") == ["0 = 0"]
}

fn ends_there(typed: Str) -> Bool {
  line = parser.parse(typed)
  is_finished(line, solutions.solutions_of(line) else panic("the parser accepted it"))
}

test "a line is finished only if there's nothing left to do" {
  expect ends_there(each("x = 5", "x = -2/3", "0 = 0", "-1/2 = 3"))
  expect not ends_there(each("-x = 5", "2x = 4", "5 = x", "x = 1 + 1", "x = 2 * 3", "x = (5)"))
  expect not ends_there(each("x = 1/-2", "x = (1 + 1)/3", "x = x", "0x = 1", "1 + 1 = 2"))
  expect not ends_there(each("2 = 1 + 1", "2 = (2)"))
}

test "every equation is solved to the end, and agrees with a model" (
  left: Expression,
  right: Expression,
) {
  working = solve(parser.parse("{left.typed()} = {right.typed()}"))
  (first, some(second)) =
    working.last().equation.text().cut_text(" = ") else panic("no equals sign")
  holds = [0, 1].map(x => left.at(x) == right.at(x))
  match working.solutions {
    :only(answer) => {
      expect first == "x" and second == "{answer}"
      expect left.at(modeled(second)) == right.at(modeled(second)) and holds != [true, true]
    }
    :ray(_) => panic("an equation's solutions are never a ray")
    :every_number => expect modeled(first) == modeled(second) and holds == [true, true]
    :no_number => {
      expect modeled(first) != modeled(second) and holds == [false, false]
      expect modeled("{left.at(1) + right.at(0)}") == modeled("{left.at(0) + right.at(1)}")
    }
  }
}

test "every line can be typed back in" (
  left: Expression,
  comparison: Comparison,
  right: Expression,
) {
  working = solve(parser.parse("{left.typed()} {comparison.sign} {right.typed()}"))
  for step in working.steps {
    expect solutions.solutions_of(parser.parse(step.after.equation.text())) == working.solutions
  }
}

// Returns each step that changes the sign, with the line that it leads to.
fn turns(typed: Str) -> List<Text> {
  working = solve(parser.parse(typed))
  var found = List<Text>(), comparison = working.first.equation.comparison
  for step in working.steps {
    line = step.after.equation
    if line.comparison != comparison { found.push("{step.caption()}: {line.text()}") }
    comparison = line.comparison
  }

  found
}

test "dividing by a negative number, changing the signs and swapping the sides turn the sign" {
  expect turns("-2x >= 6")
    == ["divide both sides by −2, which is negative, so ≥ turns into ≤: (−2x)/(−2) ≤ 6/(−2)"]
  expect turns("2 > -x") == [
    "multiply both sides by −1, which is negative, so > turns into <: −2 < x",
    "read backward, < turns into >: x > −2",
  ]
}

test "a minus sign that doesn't multiply or divide both sides leaves the sign unturned" {
  expect turns(each("2x < -6", "x - 5 <= -1", "-2(1 - x) > 0", "-x/(-3) >= -1/2", "-x < 1 - x"))
    == []
}

test "an inequality takes the steps of the equation with the same sides" (
  left: Expression,
  comparison: Comparison,
  right: Expression,
) {
  equation = solve(parser.parse("{left.typed()} = {right.typed()}"))
  inequality = solve(parser.parse("{left.typed()} {comparison.sign} {right.typed()}"))
  expect inequality.steps.size == equation.steps.size
  for index, step in inequality.steps {
    plain = equation.steps[index]
    expect step.move == plain.move
    expect step.after.equation.text_with("=") == plain.after.equation.text()
    if step.move is not :swap_sides {
      expect step.caption().cut_text(", which is negative").0 == plain.caption()
    }
  }
}
