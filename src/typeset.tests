import ./parser
import ./samples { Expression }
import ./step { Stage }

// Typesetting is checked without the program's own Bounds.overlaps.
fn collide(a: Bounds, b: Bounds) -> Bool {
  a.left < b.right and b.left < a.right and a.top < b.bottom and b.top < a.bottom
}

fn Row.find(self, shape: Shape) -> Glyph {
  @glyphs.first_where(glyph => glyph.look.shape == shape) else panic("there's no such glyph")
}

test "a fraction is stacked on its bar, and parentheses grow to hold it" {
  row = typeset(Stage.new(parser.parse("2(1/30 + x) = 7")).equation)
  (top, bar, bottom) = (row.find(:digits("1")), row.find(:bar), row.find(:digits("30")))
  expect top.center.x == bar.center.x and bottom.center.x == bar.center.x
  expect top.bounds().bottom < bar.center.y < bottom.bounds().top
  expect bar.center.y == row.find(:plus).center.y
  expect row.find(:open).bounds().top < top.bounds().top
  expect row.find(:close).bounds().bottom > bottom.bounds().bottom
  expect row.find(:close).bounds().right < 0 < row.find(:digits("7")).bounds().left
}

test "every symbol is set once, in order, inside the row and clear of the others" (
  left: Expression,
  right: Expression,
) {
  stage = Stage.new(parser.parse("{left.typed()} = {right.typed()}"))
  row = typeset(stage.equation)
  ids = row.glyphs.filter_map(glyph => glyph.id)
  expect ids == List.filled_by(stage.symbols.size, id => id)

  boxes = row.glyphs.filter(glyph => glyph.is_visible()).map(glyph => glyph.bounds())
  for index, box in boxes {
    expect row.bounds.union(box) == row.bounds
    expect not boxes[..index].any(other => collide(other, box))
  }
}

test "each glyph knows its term, and the innermost sum that would be typed in parentheses" {
  // The glyphs are + 2 ( + + x + 1 bar + 3 − 0 ) + + 1 bar + 2, and then + 0.
  found = typeset(Stage.new(parser.parse("2((x + 1)/3 - 0) + 1/2 = 0")).equation).surroundings()
  expect [1, 2, 5, 8, 10, 13, 16, 21].map(index => found[index]) == [
    Surroundings { term: 0 },
    Surroundings { term: 0, enclosure: (2, 13) },
    Surroundings { term: 0, enclosure: (4, 7) },
    Surroundings { term: 0, enclosure: (2, 13) },
    Surroundings { term: 0, enclosure: (2, 13) },
    Surroundings { term: 0, enclosure: (2, 13) },
    Surroundings { term: 14 },
    Surroundings { term: 20 },
  ]
}
