// The glyphs of a step's two lines, and which of the old ones each new one comes from.
import ./equation { SymbolId }
import ./flight { Flight }
import ./geometry { Point }
import ./route { Route }
import ./schedule { flying, making_way }
import ./step { Step }
import ./typeset { Glyph, Row }

// The old line is at the origin, and the new one is below it.
pub type Cast {
  pub readonly old_line: List<Glyph>,  // in the order of their ids, with any newcomer last
  pub readonly new_line: List<Glyph>,
  pub readonly action_of: Map<SymbolId, Size>,
  pub readonly spent: Set<SymbolId>,         // what doesn't go on to the new line
  sources: List<List<SymbolId>>,             // by an id in the new line
  dot_before: Map<SymbolId, Glyph> = Map(),  // in the old line, by the factor after it
  has_newcomer: Bool = false,
}

// `pitch` is the distance between the two lines.
pub fn Cast.new(
  before: Row,
  step: Step,
  after: Row,
  pitch: Int,
  take spent: Set<SymbolId>,
) -> Cast {
  down = Point { x: 0, y: pitch }
  var cast = Cast {
    old_line: before.glyphs.filter(glyph => glyph.id is not none),
    new_line: after.glyphs.map(glyph => Glyph { ..glyph, center: glyph.center.plus(down) }),
    action_of: step.actions_by_symbol(),
    spent,
    sources: step.after.symbols.map(symbol => symbol.sources.filter(id => not spent.has(id))),
  }

  for index, glyph in before.glyphs {
    if glyph.look.shape is :dot { cast.dot_before[before.factor_after(index)] = glyph }
  }

  // A new number is shown once, between the lines, and its copies spread out from there.
  newcomer_id = cast.old_line.size
  for glyph in after.glyphs {
    id = glyph.id else continue
    symbol = step.after.symbols[id]
    if symbol.kind is not :number or not symbol.sources.is_empty() { continue }
    cast.sources[id] = [newcomer_id]
    if not cast.has_newcomer {
      cast.old_line.push(Glyph {
        look: glyph.look,
        center: Point { x: 0, y: pitch / 2 },
        id: newcomer_id,
      })

      cast.action_of[newcomer_id] = 0
      cast.has_newcomer = true
    }
  }

  cast
}

pub fn Cast.newcomer(self) -> Glyph? {
  if @has_newcomer { @old_line.last() } else { none }
}

// The route of whatever the step is about.
pub fn Cast.route(self) -> Route {
  if @has_newcomer { :from_between_lines } else { :from_a_line }
}

pub fn Cast.sources_of(self, glyph: Glyph) -> List<SymbolId> {
  if glyph.id is some(id) { @sources[id] } else { [] }
}

// Returns the glyphs of the new line that each symbol of the old one goes to.
pub fn Cast.landings(self) -> Map<SymbolId, List<Size>> {
  var landings = Map<SymbolId, List<Size>>()
  for index, glyph in @new_line {
    for id in @sources_of(glyph) { landings.get_or_insert(id, []).push(index) }
  }

  landings
}

// Returns the action that this glyph of the new line comes out of, if any.
pub fn Cast.action_behind(self, glyph: Glyph) -> Size? {
  @sources_of(glyph).filter_map(id => @action_of.get(id)).first()
}

// True if this symbol of the new line comes out of an action.
pub fn Cast.is_actor(self, id: SymbolId) -> Bool {
  @sources[id].any(source => @action_of.has(source))
}

// Returns the old glyphs that the new line's glyph at `index` comes from.
pub fn Cast.old_glyphs_of(self, after: Row, index: Size) -> List<Glyph> {
  glyph = @new_line[index]
  if glyph.look.shape is :dot { return [@dot_source(after, index) else return []] }
  Set.of(@sources_of(glyph)).keys().map(id => @old_line[id])
}

// A dot has no id, so it comes from the dot before the factor that follows it. A fraction that was
// a decimal has a new bar, and is traced by its digits.
fn Cast.dot_source(self, after: Row, index: Size) -> Glyph? {
  var sources = copy @sources[after.factor_after(index)]
  if sources.is_empty() { sources = @sources[after.joined_by(index)[1]] }
  sources.filter_map(id => @dot_before.get(id)).first()
}

// Returns the old glyph that all of these come from, if there's just one.
pub fn Cast.sole_source(self, ids: [SymbolId]) -> Glyph? {
  [source] = Set.of(ids.flat_map(id => @sources[id])).keys() else return none
  @old_line[source]
}

// Returns the flight of the new line's glyph at `index`, if it just fades in where it is. It goes
// with the step's terms if it's new or comes out of an action, or else if `waits` is true.
pub fn Cast.arrival(self, index: Size, sources: [Glyph], waits: Bool = false) -> Flight {
  glyph = @new_line[index]
  is_active = waits or sources.is_empty() or (glyph.id is some(id) and @is_actor(id))
  Flight {
    look: glyph.look,
    from: glyph.center,
    to: glyph.center,
    showing: :once_there,
    span: if is_active { flying } else { making_way },
    route: if is_active { @route() } else { :from_a_line },
    lands_on: index,
  }
}
