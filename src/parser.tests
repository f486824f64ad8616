fn reads_as(typed: Str) -> Text { parse(typed).text() }

fn refusal(typed: Str) -> Text {
  _ = parse(typed) catch e { return "{e.column}: {e.message}" }
  "accepted"
}

test "an equation is kept as it was typed" {
  expect reads_as("3(x-2)+4=-x") == "3(x − 2) + 4 = −x"
  expect reads_as(" +4/6 = 0.50n + .05") == "4/6 = 0.50n + 0.05"
  expect reads_as("2[3(y+1)]=(y+1)/3") == "2(3(y + 1)) = (y + 1)/3"
  expect reads_as("2 × x\u{a0}– 1 = 6 ÷ 2") == "2x − 1 = 6/2"
}

test "every times sign multiplies" {
  expect reads_as("2 {each("*", "×", "·", "⋅")} 3 = x") == "2 · 3 = x"
}

test "a minus sign that follows another operator goes in parentheses" {
  expect reads_as("x - -3 = 2 * -x") == "x − (−3) = 2(−x)"
  expect reads_as("x/-2 = 1") == "x/(−2) = 1"
}

test "a fraction bar covers only the factor after it" {
  expect reads_as("1/2x = (1/2)x") == "(1/2)x = (1/2)x"
  expect reads_as("1/2 * 3x/4 = x/2/3") == "1/2 · 3x/4 = (x/2)/3"
}

test "÷ divides by the whole fraction after it" {
  expect reads_as("3/4 ÷ 1/2 = x") == "(3/4)/(1/2) = x"
  expect reads_as("x ÷ -2/3 = 6 ÷ 2 ÷ 3") == "x/((−2)/3) = (6/2)/3"
  expect refusal("x ÷ 0/3 = 1") == "5: this divides by zero"
  expect refusal("x ÷ 3/0 = 1") == "7: this divides by zero"
  expect refusal("1 ÷ 3/x = 1") == "7: this divides by the unknown, so it isn't linear"
}

test "division by zero is refused, however it's hidden" {
  expect refusal("x/0 = 1") == "3: this divides by zero"
  expect refusal("x = 0(1/(1/2 - 0.5))") == "9: this divides by zero"
  expect refusal("x = 1/(1/0)") == "10: this divides by zero"
}

test "an equation that isn't linear is refused" {
  expect refusal("x(x+1) = 1") == "2: this multiplies the unknown by itself, so it isn't linear"
  expect refusal("1/(x+1) = 1") == "3: this divides by the unknown, so it isn't linear"
  expect refusal("x^2 = 1") == "2: a linear equation has no powers"
  expect refusal("x + y = 1") == "5: there can be only one unknown, and this has both x and y"
}

test "a slip in typing is pointed out" {
  expect refusal("") == "1: expected a number, a letter or a parenthesis"
  expect refusal("x − 1") == "6: expected an equals sign"
  expect refusal("2(x + 1] = 3") == "8: expected a closing )"
  expect refusal("x = 1)") == "6: expected the end of the equation"
  expect refusal("x = 1 1/2") == "7: expected + or * before this number"
  expect refusal("x = 1.") == "7: expected a digit after the point"
}

test "any sign of comparison can stand in place of =" {
  (typed, shown) = each(("<", "<"), (">", ">"), ("<=", "≤"), (">=", "≥"), ("≤", "≤"), ("≥", "≥"))
  expect reads_as("2x{typed}-3") == "2x {shown} −3"
  expect reads_as("2x {typed} 3") == "2x {shown} 3"
}

test "a second sign of comparison is refused" {
  (first, second) = (each("=", "<", "≥"), each("=", "<", ">", "<=", ">=", "≤", "≥", "≠", "!="))
  expect refusal("1 {first} x {second} 5") == "7: there can be only one sign of comparison"
  expect refusal("1 {first} (x {second} 5)") == "8: there can be only one sign of comparison"
  expect refusal("x {first} {second} 5") == "5: there can be only one sign of comparison"
}

test "a sign of comparison such as ≠ or => is refused" {
  sign = each("≠", "!=", "<>", "=<", "=>")
  expect refusal("x {sign} 1")
    == "3: the sign of comparison can be =, <, >, <= or >=, but not {sign}"
}

test "an inequality is refused for whatever an equation is" {
  typed = each("x/0 = 1", "1 = x(x + 1)", "1 = 1/x", "x = x^2", "x = y", "= 1", "x =", "(x = 1)")
  expect refusal(typed) != "accepted"
  expect refusal(typed.replace("=", each("<", "≥"))) == refusal(typed)
}

test "a damaged equation is read or refused" (position: u8, new_char: Char?) {
  var chars = "-2.5[x - (1/3)] * 4 = (x + 1)/(2 - 1)".char_list()
  index = Int(position) % chars.size
  if new_char is some(c) { chars[index] = c } else { _ = chars.remove(index) }
  _ = refusal(chars.map(c => "{c}").join(""))
}
