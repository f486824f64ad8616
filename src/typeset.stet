// Lays out one line. Lengths are in hundredths of the type size, and y grows downward. The sign of
// comparison is at the origin, so that lines can be stacked with their signs aligned.
import ./comparison { Comparison }
import ./equation { Equation, Factor, Mark, SymbolId, Term }
import ./geometry { Bounds, Point }

pub type Shape =
  | unwritten_plus  // takes no room, but is where a sign comes from or goes to
  | plus
  | minus
  | dot
  | digits(Text)
  | letter(Char)
  | open
  | close
  | bar

pub data Look { shape: Shape, width: Int, height: Int }

pub fn Look.is_visible(self) -> Bool { @shape is not :unwritten_plus }

pub data Glyph {
  look: Look,
  center: Point,
  id: SymbolId?,   // none for a dot, which is only punctuation
  depth: Int = 0,  // how many parentheses and fractions it's inside
}

pub fn Glyph.is_visible(self) -> Bool { @look.is_visible() }

pub fn Glyph.is_sign(self) -> Bool { @look.shape is :unwritten_plus | :plus | :minus }

// True of a fraction bar or a times dot, which joins numbers and letters together.
pub fn Glyph.is_joint(self) -> Bool { @look.shape is :bar | :dot }

fn Glyph.is_quantity(self) -> Bool { @look.shape is :digits(_) | :letter(_) }

pub fn Glyph.bounds(self) -> Bounds { @look.bounds_at(@center) }

pub fn Look.bounds_at(self, center: Point) -> Bounds {
  (left, top) = (center.x - @width / 2, center.y - @height / 2)
  Bounds { left, top, right: left + @width, bottom: top + @height }
}

// Its glyphs are in reading order.
pub data Row { glyphs: List<Glyph>, comparison: Comparison, bounds: Bounds }

// Returns the numbers and letters that the glyph at `index` joins: all those above and below a bar,
// or the nearest on each side of a dot. Other glyphs join nothing.
pub fn Row.joined_by(self, index: Size) -> List<SymbolId> {
  joint = @glyphs[index]
  (before, after) = (@glyphs[..index], @glyphs[index + 1..])
  match joint.look.shape {
    :dot => [
      before.last_where(glyph => glyph.is_quantity()),
      after.first_where(glyph => glyph.is_quantity()),
    ].filter_map(glyph => try (try glyph).id)
    :bar => {
      start = before.find_last_where(glyph => glyph.depth <= joint.depth)
        else panic("a term begins with its sign")
      quantities_among(before[start + 1..]) + @denominator_of(index)
    }
    else => []
  }
}

// Returns the numbers under the bar at `index`.
pub fn Row.denominator_of(self, index: Size) -> List<SymbolId> {
  after = @glyphs[index + 1..]
  end = after.find_where(glyph => glyph.depth <= @glyphs[index].depth) else after.size
  quantities_among(after[..end])
}

fn quantities_among(glyphs: [Glyph]) -> List<SymbolId> {
  glyphs.filter(glyph => glyph.is_quantity()).filter_map(glyph => glyph.id)
}

// Returns the symbol that stands for the factor after the dot at `index`: a number, or its own bar.
pub fn Row.factor_after(self, index: Size) -> SymbolId {
  next = @glyphs[index + 1..].first_where(glyph => glyph.depth == @glyphs[index].depth)
  next?.id else panic("a dot comes before a number or a fraction")
}

// The positions of the first and last glyphs of a sum that would be typed in parentheses. It's
// either drawn with them, or is a fraction's top or bottom and has several terms.
pub type Enclosure = (Size, Size)

// What a glyph is part of: a term of one side, by the position of its sign, and the innermost
// enclosed sum.
pub data Surroundings { term: Size, enclosure: Enclosure? = none }

pub fn Row.surroundings(self) -> List<Surroundings> {
  var found = List<Surroundings>(), term: Size = 0
  for index, glyph in @glyphs {
    if glyph.is_sign() and glyph.depth == 0 { term = index }
    found.push(Surroundings { term })
  }

  for start in 1..@glyphs.size {
    (first, last) = @enclosure_from(start) else continue
    for edit each in found[first..last + 1] { each.enclosure = (first, last) }
  }

  found
}

// Returns the enclosed sum whose first sign is at `start`, if there is one.
fn Row.enclosure_from(self, start: Size) -> Enclosure? {
  (before, depth) = (@glyphs[start - 1], @glyphs[start].depth)
  if before.depth >= depth { return none }

  end = start
    + (@glyphs[start..].find_where(glyph => glyph.depth < depth) else @glyphs.size - start)
  if before.look.shape is :open { return (start - 1, end) }
  terms = @glyphs[start..end].count(glyph => glyph.is_sign() and glyph.depth == depth)
  if terms > 1 { (start, end - 1) } else { none }
}

const text_height = 92
const sign_width = 56
const sign_space = 24
const equals_reach = 64  // from the middle of the equals sign to each side
const bar_space = 8
const bar_overhang = 12

// The equation has to be numbered.
pub fn typeset(equation: Equation) -> Row {
  left = set_sum(equation.left)
  var line = Strip {}
  line.place(left, Point { x: -equals_reach - left.width, y: 0 }, depth: 0)
  right = set_sum(equation.right)
  line.place(right, Point { x: equals_reach, y: 0 }, depth: 0)

  bounds = Bounds {
    left: -equals_reach - left.width,
    top: -line.above,
    right: equals_reach + right.width,
    bottom: line.below,
  }

  Row { glyphs: take line.glyphs, comparison: equation.comparison, bounds }
}

// Glyphs that run rightward from x = 0, and reach this far above and below y = 0.
type Strip { glyphs: List<Glyph> = [], width: Int = 0, above: Int = 0, below: Int = 0 }

fn Strip.place(edit self, other: Strip, at: Point, depth: Int = 1) {
  for glyph in other.glyphs {
    @glyphs.push(Glyph { ..glyph, center: glyph.center.plus(at), depth: glyph.depth + depth })
  }

  @above = max(@above, other.above - at.y)
  @below = max(@below, other.below + at.y)
}

fn Strip.add(
  edit self,
  take shape: Shape,
  id: SymbolId?,
  width: Int,
  height: Int = text_height,
  y: Int = 0,
) {
  @glyphs.push(Glyph {
    look: Look { shape, width, height },
    center: Point { x: @width + width / 2, y },
    id,
  })

  @width += width
  @above = max(@above, height / 2 - y)
  @below = max(@below, height / 2 + y)
}

fn id_of(mark: Mark) -> SymbolId {
  [id] = mark.ids else panic("a numbered equation has one id in each mark")
  id
}

fn set_sum(terms: [Term]) -> Strip {
  var strip = Strip {}
  for index, term in terms {
    if index > 0 { strip.width += sign_space }
    if index == 0 and not term.negative {
      strip.add(:unwritten_plus, id_of(term.sign), 0)
    } else {
      strip.add(if term.negative { :minus } else { :plus }, id_of(term.sign), sign_width)
      strip.width += if index > 0 { sign_space } else { 6 }
    }

    for position, factor in term.factors {
      if position > 0 and factor.needs_dot() { strip.add(:dot, none, 48) }
      strip.add_factor(factor)
    }
  }

  strip
}

// The widths of digits and letters are those of Times, with a little room around a letter.
fn Strip.add_factor(edit self, factor: Factor) {
  match factor {
    :number(number) => {
      text = number.text()
      width = 50 * text.size - 25 * text.count(".")
      @add(:digits(text), id_of(number.mark), width)
    }
    :letter(letter) => {
      width = if letter.name is 'm' | 'w' | 'A'..='Z' { 84 } else { 56 }
      @add(:letter(letter.name), id_of(letter.mark), width)
    }
    :group(group) => {
      inside = set_sum(group.terms)
      (height, y) = (inside.above + inside.below + 12, (inside.below - inside.above) / 2)
      @add(:open, id_of(group.open), 36, height, y)
      @place(inside, Point { x: @width, y: 0 })
      @width += inside.width
      @add(:close, id_of(group.close), 36, height, y)
    }
    :quotient(quotient) => {
      (top, bottom) = (set_sum(quotient.top), set_sum(quotient.bottom))
      width = max(top.width, bottom.width) + 2 * bar_overhang
      middle = @width + width / 2
      @place(top, Point { x: middle - top.width / 2, y: -bar_space - top.below })
      @add(:bar, id_of(quotient.bar), width, height: 4)
      @place(bottom, Point { x: middle - bottom.width / 2, y: bar_space + bottom.above })
    }
  }
}
