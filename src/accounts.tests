import ./parser
import ./step { Action }

// Judges a step between two typed lines. `sources` lists those of each symbol in the second, by
// their positions in the first. A leading plus counts as a symbol, and the equals sign doesn't.
fn judged(
  before: Str,
  after: Str,
  sources: Str,
  take actions: List<Action>,
  move: Move = :combine,
) -> Objection? {
  var stage = Stage.new(parser.parse(after))
  lists = sources.words().list()
  if lists.size != stage.symbols.size { panic("{after} has {stage.symbols.size} symbols") }
  for id, edit symbol in stage.symbols { symbol.sources = ids(lists[id]) }
  objection(Stage.new(parser.parse(before)), Step { move, actions, after: stage })
}

// Reads "1,3", or "new" for none.
fn ids(list: Str) -> List<SymbolId> {
  if list == "new" { return [] }
  list.split(',').map(id => Size.of(id.to_int() else -1) else panic("not an id: {id}"))
}

fn about(symbols: Str, struck: Str = "new") -> Action {
  Action { words: "words", symbols: ids(symbols), canceled: ids(struck) }
}

test "a step has words for each of its actions" {
  expect judged("1+2=x", "3=x", "0,2 1,3 4 5", [about("0,1,2,3")]) is none
  expect judged("x=1", "x=1", "0 1 2 3", []) == :no_caption
  silent = Action { ..about("0,1,2,3"), words: each("", " ") }
  expect judged("1+2=x", "3=x", "0,2 1,3 4 5", [about("5"), silent]) == :no_caption
}

test "ids have to exist, and a symbol is in one action at most" {
  expect judged("1+2=x", "3=x", "0,2 1,3,6 4 5", [about("0,1,2,3")]) == :bad_ids
  expect judged("1+2=x", "3=x", "0,2 1,3 4 5", [about("0,1,2,3,6")]) == :bad_ids
  expect judged("1+2=x", "3=x", "0,2 1,3 4 5", [about("0,1,2,3"), about("3")]) == :bad_ids
  expect judged("x+0=1", "x=1", "0 1 4 5", [about("2", struck: "2,3")]) == :bad_ids
}

test "only punctuation and the one multiplier come from nowhere" {
  scaled = "0 new 1 2 new 3"
  expect judged("x=1", "2x=2*1", scaled, [about("new")], :clear_fractions) is none
  expect judged("x=1", "2x=2*1", scaled, [about("new")]) == :appeared
  expect judged("x=0", "2x=3*0", scaled, [about("new")], :clear_fractions) == :appeared
  expect judged("x=1", "x*1=1", "0 1 0 2 3", [about("0,1")]) == :appeared
  expect judged("x=0", "x=-0", "0 1 new 3", [about("2,3")]) == :appeared
  expect judged("0=0", "0x=0", "0 1 1 2 3", [about("0,1")]) == :appeared
}

test "nothing vanishes unless it's struck out, or is an action's punctuation" {
  expect judged("x+0=1", "x=1", "0 1 4 5", [about("2,3", struck: "2,3")], :cancel) is none
  expect judged("x+0=1", "x=1", "0 1 4 5", [about("2,3")]) == :vanished
  expect judged("x+0=1", "x=1", "0,3 1 4 5", [about("0,2,3")]) == :vanished
  expect judged("x=-0", "x=0", "0 1 new 3", [about("3")], each(Move.all)) == :vanished
  expect judged("(x)=1", "x=1", "2 3 5 6", [about("2,3")], :distribute) is none
  expect judged("(x)=1", "x=1", "2 3 5 6", [about("2,3")]) == :vanished
}

test "a number or a sign changes only as part of an action" {
  expect judged("2x=4", "3x=6", "0 1 2 3 4", [about("1,4")]) is none
  expect judged("2x=4", "3x=6", "0 1 2 3 4", [about("1")]) == :changed
  expect judged("x=2.0", "x=2", "0 1 2 3", [about("1")]) == :changed
  expect judged("x=1", "-x=-1", "0 1 2 3", [about("0,1,3")]) == :changed
  expect judged("-(x)=1", "-x=1", "0,2 3 5 6", [about("0")], :distribute) is none
  expect judged("x+1=2", "x-1=2", "0 1 2,4 3 4 5", [about("4")]) == :changed
}

test "what merges belongs to one action" {
  expect judged("1+2=x", "3=x", "0,2 1,3 4 5", [about("0,1")]) == :changed
  expect judged("1+2=x", "3=x", "0,2 1,3 4 5", [about("0,1"), about("2,3")]) == :changed
  expect judged("1+0=x", "1=x", "0,2 1,3 4 5", [about("2,3")]) == :changed
}

test "a bystander isn't copied, reordered, or taken across the equals sign or a bar" {
  expect judged("1=x", "1*1=x", "0 1 1 2 3", [about("3")]) == :changed
  expect judged("x+1=2", "1+x=2", "2 3 0 1 4 5", [about("5")]) == :changed
  expect judged("x+0=2", "x=0+2", "0 1 2 3 4 5", [about("5")]) == :changed
  expect judged("x*1=2", "x/1=2", "0 new 1 new new 2 3 4", [about("4")]) == :changed
}

test "what's struck out has to cancel, and can leave only a zero behind" {
  both = about("0,1,2,3", struck: "0,1,2,3")
  expect judged("x-x=0", "0=0", "new 1,3 4 5", [both], :cancel) is none
  expect judged("x+x=0", "0=0", "new 1,3 4 5", [both], :cancel) == :does_not_cancel
  expect judged("x-x=0", "x-x=0", "0 1 2 3 4 5", [both], :cancel) == :does_not_cancel
}

fn judged_turn(before: Str, after: Str, words: Str) -> Objection? {
  judged("x{before}1", "x{after}1", "0 1 2 3", [Action { words, symbols: [] }])
}

test "the sign of comparison turns just when the caption says so" {
  expect judged_turn("<", ">", "so < turns into >") is none
  expect judged_turn("<", "<", "words") is none
  expect judged_turn("<", ">", each("words", "so > turns into <", "so ≤ turns into ≥"))
    == :wrong_turn
  expect judged_turn("<", "<", "so < turns into >") == :wrong_turn
}

test "the sign of comparison never changes in any other way" {
  other = each("=", "≤", "≥")
  expect judged_turn("<", other, each("words", "so < turns into {other}")) == :wrong_turn
}
