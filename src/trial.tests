import ./fixtures { ratio }
import ./parser
import ./samples { Expression, modeled, quotient }

fn tried(typed: Str, top: Int, bottom: Int = 1) -> Trial {
  Trial.new(Stage.new(parser.parse(typed)), ratio(top, bottom))
}

fn Trial.lines(self) -> List<Text> { @steps.map(step => step.after.equation.text()) }

test "the number goes in, and then the insides, the terms and the sides are worked out" {
  expect tried("3(x - 2) + 4 = x + 8", 5).lines()
    == ["3(5 − 2) + 4 = 5 + 8", "3(3) + 4 = 5 + 8", "9 + 4 = 5 + 8", "13 = 13"]
}

test "in a check, a negative number goes in parentheses" {
  expect tried("1 - 3x = -x", -2, 3).lines() == ["1 − 3(−2/3) = −(−2/3)", "1 + 2 = 2/3", "3 = 2/3"]
}

test "a negative number that stands alone needs no parentheses" {
  expect tried("x/2 + 3(x) = x", -4).lines() == ["(−4)/2 + 3(−4) = −4", "−2 − 12 = −4", "−14 = −4"]
}

test "in a check, each side comes to the model's value" (
  left: Expression,
  right: Expression,
  top: i8,
  bottom: u8,
) {
  trial = tried("{left.typed()} = {right.typed()}", top, Int(bottom) + 1)
  x = quotient(top, Int(bottom) + 1)
  expect modeled("{trial.left}") == left.at(x) and modeled("{trial.right}") == right.at(x)
  if trial.lines().last() is some(last) { expect last == "{trial.left} = {trial.right}" }
}
