import ./parser
import ./step { Stage }

// Each list is what one action strikes out of `side = 7`. A leading plus counts as a symbol.
fn cancels(side: Str, struck: [List<SymbolId>]) -> Bool {
  actions = struck.map(ids => Action { words: "words", symbols: ids, canceled: ids })
  really_cancels(Stage.new(parser.parse("{side} = 7")).equation, actions)
}

test "whole terms cancel if they add up to zero, whatever x is" {
  expect cancels("x + 0", [[2, 3]])
  expect cancels("2x + 1 - 2x", [[0, 1, 2, 5, 6, 7]])
  expect cancels("2(3 + x - 3)", [[3, 4, 7, 8]])
  expect not cancels("3 + x + 3", [[0, 1, 4, 5]])
  expect not cancels("x - 1", [[0, 1, 2, 3]])
  expect not cancels("0(x + 3)", [[5, 6]])
}

test "terms that cancel have to be whole, in one sum, and in one action" {
  expect not cancels("2x + 1 - 2x", [[0, 1, 5, 6]])
  expect not cancels("x + 1 - x", [[1, 5]])
  expect not cancels("3 + (x - 3)", [[0, 1, 6, 7]])
  expect not cancels("3 + x - 3", [[0, 1], [4, 5]])
  expect not cancels("3 + 4 - 3 - 4", [[0, 1, 6, 7], [2, 3, 4, 5]])
}

test "numbers cancel if they multiply to one" {
  expect cancels("1x", [[1]])
  expect cancels("3 * 2x/3", [[1, 7]])
  expect cancels("6x/(2 * 3)", [[2, 6, 7]])
  expect cancels("(x/2)/(1/2)", [[6, 13]])
  expect not cancels("3 * 2x/3", [[3, 7]])
  expect not cancels("3 * 3x/3", [[1, 3]])
  expect not cancels("0 * 2x", [[2]])
}

test "numbers that cancel have to be in one product, and in one action" {
  expect not cancels("(3 + x)/3", [[2, 7]])
  expect not cancels("3 + x/3", [[1, 7]])
  expect not cancels("3 * 2x/3", [[1], [7]])
}

test "a bar or a parenthesis doesn't cancel by itself" {
  expect not cancels("3 * 2x/3", [[1, 5, 7]])
  expect not cancels("(x)", [[1, 4]])
}
