import sim
import tasks
import ./equation { Term, whole_number, Mark }
import ./parser
import ./step { Action, Move }

fn change_to(take left: List<Term>, take right: List<Term>) -> Change {
  Change {
    move: :cancel,
    actions: [Action { words: "Drop it", symbols: [] }],
    equation: Equation { left, comparison: :equal, right },
  }
}

fn is_refused(working: Working, change: Change) -> Bool {
  tasks.isolated(() => {
    var trial = copy working
    trial.apply(change)
  }) catch _ {
    return true
  }

  false
}

// Its symbols are numbered + x + 0 = + 3.
fn sample() -> Working { Working.new(parser.parse("x + 0 = 3")) }

test "a step remembers which symbols gave rise to which" {
  var working = sample()
  Equation { left, right, .. } = copy working.first.equation
  action = Action { words: "Drop it", symbols: [0, 1, 2, 3, 4, 5], canceled: [2, 3] }
  working.apply(Change { ..change_to(right, [left[0]]), actions: [action] })
  expect working.last().equation.text() == "3 = x"
  expect working.last().symbols.map(symbol => symbol.sources) == [[4], [5], [0], [1]]
  expect working.steps[0].caption() == "Drop it"
}

test "a step that changes the solutions is refused" {
  sim.allow_panics(1)
  Equation { left, right, .. } = sample().first.equation
  expect not is_refused(sample(), change_to(left, right))
  expect is_refused(sample(), change_to(left, [Term { ..right[0], negative: true }]))
}

test "a step that drops a term, invents one or has no caption is refused" {
  sim.allow_panics(3)
  Equation { left, right, .. } = sample().first.equation
  invented = parser.parse("x = 0").right
  expect is_refused(sample(), change_to([left[0]], right))
  expect is_refused(sample(), change_to(left, right + invented))
  expect is_refused(sample(), Change { ..change_to(left, right), actions: [] })
}

test "a step that keeps the solutions, but does what its caption doesn't cover, is refused" {
  sim.allow_panics(1)
  Equation { left, right, .. } = sample().first.equation
  expect is_refused(sample(), change_to(right, left))
}
