import ./parser

fn solved(typed: Str) -> Text {
  match solutions_of(parser.parse(typed)) else panic("the parser accepted it") {
    :only(answer) => "{answer}"
    :ray(ray) => "{ray.comparison.sign} {ray.boundary}"
    :no_number => "none"
    :every_number => "every"
  }
}

test "one solution, none, or every number" {
  expect solved("3(x - 2)/4 = 1/2 - x") == "8/7"
  expect solved("2(x + 1) = 2x + 1") == "none"
  expect solved("x/2 + 0.5x = x") == "every"
  expect solved("0x = 0") == "every"
}

test "an inequality has a ray of solutions, none, or every number" {
  expect solved("2x + 3 < 9") == "< 3"
  expect solved("5 - 2x >= 11") == "≤ −3"
  expect solved("1/2 < x") == "> 1/2"
  expect solved("x/(-3) <= 1") == "≥ −3"
  expect solved("x/(-3) <= 1/(-2)") == "≥ 3/2"
  expect solved(each("x < x", "x + 1 <= x", "1 > 2", "1/(-2) > 0")) == "none"
  expect solved(each("x <= x", "x + 1 > x", "1 < 2", "0 >= 1/(-2)")) == "every"
}

test "an equation that divides by zero or isn't linear has no verdict" {
  x = parser.parse("x = 0").left
  zero = parser.parse("x = 0").right
  squared = Term { factors: x[0].factors + x[0].factors }
  expect solutions_of(Equation { left: [squared], comparison: :equal, right: zero }) is none
  for bottom in [x, zero] {
    term = Term { factors: [:quotient(equation.Quotient { top: x, bottom })] }
    expect solutions_of(Equation { left: x, comparison: :equal, right: [term] }) is none
  }
}
