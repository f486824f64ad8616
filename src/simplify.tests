import ./parser
import ./working { Working }

// Applies the rule once to `side = 0`, and returns the new side with the step's caption.
fn applied(rule: fn(Equation) -> Change?, side: Str) -> Text {
  var working = Working.new(parser.parse("{side} = 0"))
  working.apply(rule(working.last().equation) else return "nothing to do")
  "{equation.sum_text(working.last().equation.left)} | {working.steps[0].caption()}"
}

test "decimals become fractions" {
  expect applied(rewrite_decimals, "0.25x - 2.0") == "(1/4)x − 2 | 0.25 is 1/4; 2.0 is 2"
}

test "products and quotients are worked out" {
  expect applied(work_out, "2 * 3x - (-4)") == "6x + 4 | 2 · 3x makes 6x; −(−4) makes 4"
  expect applied(work_out, "4x/6 + 3/3") == "2x/3 + 1 | 4x/6 makes 2x/3; 3/3 makes 1"
  expect applied(work_out, "x/(-1/2)") == "−2x | x/(−1/2) makes −2x"
  expect applied(work_out, "0(x + 1)") == "0 | 0(x + 1) makes 0"
  expect applied(work_out, "3 * (x - 1)/3") == "x − 1 | 3 · (x − 1)/3 makes x − 1"
}

test "a term that's already short is left as it was typed" {
  expect applied(work_out, "2x/3 - (2/3)x + 2(x + 1)/3 + 1/2(x + 1) + x") == "nothing to do"
}

test "equal numbers above and below a bar are struck out" {
  // The symbols are numbered + 3 + 2 x / + 3.
  stage = step.Stage.new(parser.parse("3 * 2x/3 = 0"))
  change = work_out(stage.equation) else panic("there's a product to work out")
  expect change.actions[0].canceled == [1, 7]
}

test "opposites and zeros cancel" {
  expect applied(cancel, "2x + 5 - 2x + 0")
    == "5 | 2x and −2x are opposites; adding 0 changes nothing"
  expect applied(cancel, "3(x/2 - (1/2)x)") == "3(0) | x/2 and −(1/2)x are opposites"
  expect applied(cancel, "3 + 3 - 3") == "3 | 3 and −3 are opposites"
  expect applied(cancel, "2x - 2") == "nothing to do"
}

test "opposites cancel at every depth at once, and each pair is listed where it's completed" {
  expect applied(cancel, "3 - 3 + 2(x + 0 - (4 - 4)/(1 + 0)) + 0")
    == "2(x − 0/1) | 3 and −3 are opposites; adding 0 changes nothing; 4 and −4 are opposites; adding 0 changes nothing; adding 0 changes nothing"
  expect applied(cancel, "3 + 2(x - x) - 3")
    == "2(0) | x and −x are opposites; 3 and −3 are opposites"
}

test "terms that only become opposites in a canceling step wait for another" {
  expect applied(cancel, "(x + 1 - 1)/2 - x/2") == "x/2 − x/2 | 1 and −1 are opposites"
}

test "like terms combine" {
  expect applied(combine, "1 + x + 2(x + 1) + x - 4")
    == "−3 + 2x + 2(x + 1) | 1 and −4 make −3; x and x make 2x"
  expect applied(combine, "3x - 2x + 1/2 + 1/3")
    == "x + 5/6 | 3x and −2x make x; 1/2 and 1/3 make 5/6"
  expect applied(combine, "x + 2x - 3x") == "0 | x, 2x and −3x make 0"
  expect applied(combine_inside, "1 + 2 + x/(1 + 2)") == "1 + 2 + x/3 | 1 and 2 make 3"
  expect applied(combine_inside, "1 + 2") == "nothing to do"
}

test "a multiplier splits across parentheses, the innermost first" {
  expect applied(distribute, "3(x - 2)") == "3x − 3 · 2 | 3 multiplies each term of x − 2"
  expect applied(distribute, "-3(x - 2)") == "−3x − 3(−2) | −3 multiplies each term of x − 2"
  expect applied(distribute, "2(1 - (x - 2))")
    == "2(1 − x + 2) | the minus sign changes each sign in x − 2"
  expect applied(distribute, "1 + (-x + 2)") == "1 − x + 2 | −x + 2 doesn't need its parentheses"
}

test "each copy of a multiplier remembers it" {
  // The symbols are numbered + 3 ( + x − 2 ), and become + 3 x − 3 2.
  var working = Working.new(parser.parse("3(x - 2) = 0"))
  working.apply(distribute(working.last().equation) else panic("it has parentheses"))
  expect working.last().symbols[..6].map(each => each.sources) == [[3], [1], [4], [5], [1], [6]]
}
