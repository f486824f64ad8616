import ./equation { Equation }
import ./parser
import ./reader { Reading, ink_between, read_line }
import ./samples { Expression }
import ./step { Stage }
import ./typeset { typeset }
import ./viewer { Movie }

fn read_back(line: Stage, kind: Relation) -> Reading {
  set = typeset(line.equation)
  space = Bounds { left: 0, top: 0, right: 1000, bottom: 500 }
  svg: Html = "<svg>{style()}{fitted(row(set, kind), set.bounds, space, 1.0)}</svg>"
  read_line(ink_between(Movie.new(svg.xml()).still(), 0.0, 500.0))
}

test "each symbol is drawn as itself" {
  line = Stage.new(
    parser.parse(
      each("-2(W - 0.5) + 3 * 4 = -(1/3)(-W)", "(m/2 - 1)/(-3/(4 - 1/5)) = 2 * 1/2 - 10/100")
    )
  )
  comparison = each(Comparison.all)
  kind: Relation = each(Relation.states(comparison), Relation.asks(comparison), Relation.differs)
  seen = read_back(line, kind)
  expect seen.equation == Equation { ..line.equation, comparison: seen.equation.comparison }
  expect seen.relation == kind
}

test "a drawn line reads back as the same equation" (left: Expression, right: Expression) {
  line = Stage.new(parser.parse("{left.typed()} = {right.typed()}"))
  expect read_back(line, :states(:equal)).equation == line.equation
}

test "a row draws each symbol that's written, and its relation" {
  line = typeset(Stage.new(parser.parse("2(x - 1) = 1/3")).equation)
  picture = row(line, :differs).xml()
  expect ["2", "x", "1", "3"].map(text => picture.count(">{text}</text>")) == [1, 1, 2, 1]
  expect picture.count("<path") == 6  // two parentheses, a minus, a bar, and two for the relation
}

test "a picture is centered, and shrunk only if it has to be" {
  space = Bounds { left: 0, top: 0, right: 100, bottom: 100 }
  wide = Bounds { left: -100, top: 0, right: 300, bottom: 20 }
  expect fitted("", wide, space, 1.0)
    .text()
    .contains("translate(50 50) scale(0.25) translate(-100 -10)")
  expect fitted("", space, space, 0.5).text().contains("scale(0.5)")
}

test "245 pairs of opposites have different colors, and other steps have five" {
  pairs = List.filled_by(245, action => accent_of(:cancel, action))
  expect Set.of(pairs.flat_map(accent => [accent.strong, accent.pale])).size == 2 * 245
  expect pairs[5] == Accent { strong: "#107f88", pale: "#c8edf0" }
  expect accent_of(:work_out, 5) == blue and accent_of(:cancel, 0) == blue
}
