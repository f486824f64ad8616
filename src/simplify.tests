import ./parser
import ./working { Working }

// Applies the rule once to `side = 0`, and returns the new side with the step's caption.
fn applied(rule: Rule, side: Str) -> Text {
  var working = Working.new(parser.parse("{side} = 0"))
  working.apply(rule.apply(working.last().equation) else return "nothing to do")
  "{equation.sum_text(working.last().equation.left)} | {working.steps[0].caption()}"
}

test "decimals become fractions" {
  expect applied(:rewrite_decimals, "0.25x - 2.0") == "(1/4)x − 2 | 0.25 is 1/4; 2.0 is 2"
}

test "products and quotients are worked out" {
  expect applied(:work_out, "2 * 3x - (-4)") == "6x + 4 | 2 · 3x makes 6x; −(−4) makes 4"
  expect applied(:work_out, "4x/6 + 3/3") == "2x/3 + 1 | 4x/6 makes 2x/3; 3/3 makes 1"
  expect applied(:work_out, "x/(-1/2)") == "−2x | x/(−1/2) makes −2x"
  expect applied(:work_out, "0(x + 1)") == "0 | 0(x + 1) makes 0"
  expect applied(:work_out, "3 * (x - 1)/3") == "x − 1 | 3 · (x − 1)/3 makes x − 1"
}

test "a term that's already short is left as it was typed" {
  expect applied(:work_out, "2x/3 - (2/3)x + 2(x + 1)/3 + 1/2(x + 1) + x") == "nothing to do"
}

test "equal numbers above and below a bar are struck out" {
  // The symbols are numbered + 3 + 2 x / + 3.
  stage = step.Stage.new(parser.parse("3 * 2x/3 = 0"))
  change = Rule.work_out.apply(stage.equation) else panic("there's a product to work out")
  expect change.actions[0].canceled == [1, 7]
}
