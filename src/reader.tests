// Reads an equation off the screen as a student would, by the shapes and where they are.
import ./chapter { Relation }
import ./comparison { Comparison }
import ./equation { Equation, Factor, Group, Quotient, Term }
import ./parser
import ./step { Stage }
import ./viewer { Box, Painted, Spot }

// `quantities` are the shapes of the numbers and letters, in reading order.
pub data Reading {
  equation: Equation,
  relation: Relation,
  quantities: List<Painted>,
  joints: List<Joint>,
  groups: List<Box>,  // around each pair of parentheses, and each top or bottom of several terms
}

// A fraction bar with the numbers and letters above and below it, or a dot with its two neighbors.
pub data Joint { kind: JointKind, shape: Painted, joins: List<Painted> }

pub type JointKind = dot | bar(denominator: List<Painted>)

pub type Unreadable { why: Text }

// Returns the shapes in dark ink that are centered between two heights. A shape that's exactly on
// top of its twin counts once.
pub fn ink_between(shapes: [Painted], top: F64, bottom: F64) -> List<Painted> {
  var found = List<Painted>()
  for shape in shapes {
    if is_dark(shape.color)
        and top <= shape.box.center().y < bottom
        and not found.any(other => looks_like(other, shape)) {
      found.push(shape)
    }
  }

  found
}

fn is_dark(color: Str) -> Bool { [1, 3, 5].all(at => color[at] < '6') }

// True if they're the same symbol, in the same place and at the same size.
pub fn looks_like(first: Painted, second: Painted) -> Bool {
  (a, b) = (first.box, second.box)
  gaps = [a.left - b.left, a.top - b.top, a.right - b.right, a.bottom - b.bottom]
  gaps.all(gap => gap.abs() < 0.01) and sign_of(first) == sign_of(second)
}

type Sign =
  | word(Text)
  | dash
  | plus
  | dot
  | open
  | close
  | comparison(Comparison)
  | slash
  | scribble

fn sign_of(shape: Painted) -> Sign {
  match shape.figure {
    :words(word, _) => :word(word)
    :disc => :dot
    :strokes([[a, b]]) => if a.y == b.y { :dash } else if a.x != b.x { :slash } else { :scribble }
    :strokes([[a, b], [c, d]])
      if a.y == b.y and c.y == d.y and a.y != c.y and a.x == c.x and b.x == d.x =>
        :comparison(:equal)
    :strokes([[a, b], [c, d]])
      if a.y == b.y and c.x == d.x and a.x < c.x < b.x and c.y < a.y < d.y => :plus
    :strokes([[a, tip, b]]) if is_wedge(a, tip, b) =>
      :comparison(if tip.x < a.x { :less } else { :greater })
    :strokes([[a, tip, b], [c, d]])
      if is_wedge(a, tip, b) and c.y == d.y and c.y > b.y and c.x != d.x =>
        :comparison(if tip.x < a.x { :at_most } else { :at_least })
    :outline(spots) if spots.all(spot => spot.x <= spots[0].x) => :open
    :outline(spots) if spots.all(spot => spot.x >= spots[0].x) => :close
    :strokes(_) | :outline(_) | :panel => :scribble
  }
}

fn is_wedge(top: Spot, tip: Spot, bottom: Spot) -> Bool {
  top.x == bottom.x and tip.x != top.x and top.y < tip.y < bottom.y
}

// Returns the sign of comparison that this shape is, if it's one.
pub fn comparison_in(shape: Painted) -> Comparison? {
  if sign_of(shape) is :comparison(comparison) { comparison } else { none }
}

// The shapes have to be one equation, with nothing left over.
pub fn read_line(shapes: [Painted]) -> Reading {
  [(sign, comparison)] = shapes.filter_map(shape => (shape.box, try comparison_in(shape)))
    else fail Unreadable { why: "it needs one sign of comparison" }
  marks = shapes.filter(
    shape => sign.left <= shape.box.center().x <= sign.right and comparison_in(shape) is none
  )
  relation: Relation = match marks.map(sign_of) {
    [] => :states(comparison)
    [:slash] if comparison is :equal => :differs
    [:word("?")] if marks[0].box.bottom < sign.top => :asks(comparison)
    else => fail Unreadable { why: "something is on the sign of comparison" }
  }

  // The sign is about half as wide as the type size.
  var reader = Reader { slack: (sign.right - sign.left) / 10.0 }
  axis = sign.center().y
  left = reader.row(shapes.filter(shape => shape.box.center().x < sign.left), axis)
  right = reader.row(shapes.filter(shape => shape.box.center().x > sign.right), axis)
  Reading {
    equation: Stage.new(Equation { left, comparison, right }).equation,
    relation,
    quantities: reader.quantities,
    joints: reader.joints,
    groups: reader.groups,
  }
}

// `slack` is how far out of place a shape may be.
type Reader {
  slack: F64,
  quantities: List<Painted> = [],
  joints: List<Joint> = [],
  groups: List<Box> = [],
}

// A shape, with what's stacked on it if it's a fraction bar.
data Item { shape: Painted, above: List<Painted>, below: List<Painted> }

// Reads shapes that stand side by side at the height `axis`, or at any one height if that's none.
fn Reader.row(edit self, shapes: [Painted], axis: F64?) -> List<Term> {
  var items = stacked(shapes).sorted_by(item => -item.shape.box.center().x)
  level = items
    .filter(item => sign_of(item.shape) is not :open | :close)
    .map(item => item.shape.box.center().y)
  if not level.all(y => (y - (axis else level[0])).abs() < @slack) {
    fail Unreadable { why: "it isn't level" }
  }

  for i in 1..items.size {
    if items[i].shape.box.right > items[i - 1].shape.box.left + @slack {
      fail Unreadable { why: "two symbols overlap" }
    }
  }

  terms = @sum(edit items)
  if not items.is_empty() { fail Unreadable { why: "a parenthesis was never opened" } }
  terms
}

// The widest dashes go first, and each takes whatever is above and below it.
fn stacked(shapes: [Painted]) -> List<Item> {
  var items = List<Item>()
  var free = shapes.sorted_by(shape => (sign_of(shape) is :dash, shape.box.right - shape.box.left))
  while free.pop() is some(shape) {
    var item = Item { shape, above: [], below: [] }
    if sign_of(shape) is :dash {
      covered = free.filter(other => shape.box.left <= other.box.center().x <= shape.box.right)
      free.retain(other => not covered.any(each => each.element == other.element))
      item.above = covered.filter(other => other.box.bottom < shape.box.top)
      item.below = covered.filter(other => other.box.top > shape.box.bottom)
      if item.above.size + item.below.size != covered.size {
        fail Unreadable { why: "a symbol is on a bar" }
      }
    }

    items.push(item)
  }

  items
}

fn Item.is_minus(self) -> Bool {
  sign_of(@shape) is :dash and @above.is_empty() and @below.is_empty()
}

// The next item to read is the last.
fn Reader.sum(edit self, edit items: List<Item>) -> List<Term> {
  var terms = List<Term>()
  while items.last() is some(next) and sign_of(next.shape) is not :close {
    negative = next.is_minus()
    if negative or (not terms.is_empty() and sign_of(next.shape) is :plus) { _ = items.pop() }
    terms.push(Term { negative, factors: @product(edit items) })
  }

  if terms.is_empty() { fail Unreadable { why: "a sum is empty" } }
  terms
}

// Without a dot, 2 3 would be read as 23, and 2 ½ as two and a half.
fn Reader.product(edit self, edit items: List<Item>) -> List<Factor> {
  var factors: List<Factor> = [@factor(edit items)]
  while items.last() is some(next)
      and not next.is_minus()
      and sign_of(next.shape) is not :plus | :close {
    dot: Item? = if sign_of(next.shape) is :dot { items.pop() } else { none }
    start = @quantities.size
    factor = @factor(edit items)
    if dot is some(item) {
      @joints.push(Joint {
        kind: :dot,
        shape: item.shape,
        joins: @quantities[start - 1..start + 1],
      })
    } else if factor is :number(_) | :quotient(_) {
      fail Unreadable { why: "a dot is missing" }
    }

    factors.push(factor)
  }

  factors
}

fn Reader.factor(edit self, edit items: List<Item>) -> Factor {
  item = items.pop() else fail Unreadable { why: "it ends early" }
  match sign_of(item.shape) {
    :word(word) => {
      @quantities.push(item.shape)
      parser.parse("{word} = 0").left[0].factors[0]
    }
    :dash => {
      start = @quantities.size
      top = @row(item.above, none)
      middle = @quantities.size
      bottom = @row(item.below, none)
      if top.size > 1 { @groups.push(viewer.box_of(item.above)) }
      if bottom.size > 1 { @groups.push(viewer.box_of(item.below)) }
      @joints.push(Joint {
        kind: :bar(@quantities[middle..]),
        shape: item.shape,
        joins: @quantities[start..],
      })

      :quotient(Quotient { top, bottom })
    }
    :open => {
      terms = @sum(edit items)
      close = items.pop() else fail Unreadable { why: "a parenthesis isn't closed" }
      @groups.push(viewer.box_of([item.shape, close.shape]))
      :group(Group { terms })
    }
    else => fail Unreadable { why: "a symbol is out of place" }
  }
}
