// Plans how one line turns into the next: which glyphs fly where, and what's highlighted.
import ./cast { Cast }
import ./equation { SymbolId }
import ./flight { Flight, flights_from }
import ./geometry { Bounds }
import ./highlight { Chip, Trail, old_runs_of, trails_from }
import ./meeting { CanceledTerm, bring_together }
import ./route { Route }
import ./schedule { flying }
import ./step { Move, Step }
import ./typeset { Glyph, Row }

// The old line is at the origin, and the new one is below it.
pub data Motion {
  move: Move,
  flights: List<Flight>,
  chips: List<Chip>,  // in the old line
  trails: List<Trail>,
  route: Route,          // of the trails, and of the terms that leave them
  struck: List<Bounds>,  // what's crossed out in the old line
  newcomer: Glyph?,      // a number that the step brings in, between the lines
  turns_sign: Bool,
}

// `pitch` is the distance between the two lines.
pub fn Motion.plan(before: Row, step: Step, after: Row, pitch: Int) -> Motion {
  canceled = Set.of(step.actions.flat_map(action => action.canceled))
  cast = Cast.new(before, step, after, pitch, spent: canceled.union(bars_over(canceled, before)))
  runs = old_runs_of(cast.old_line, cast.action_of)

  // Opposites are struck out whole, and go to meet. Numbers that cancel in a product stay put.
  (struck, opposites): (List<Bounds>, List<CanceledTerm>) = if step.move is :cancel {
    (runs.map(run => run.chip.bounds), bring_together(runs, before.bounds, pitch))
  } else {
    numbers = cast.old_line.filter(glyph => glyph.id is some(id) and canceled.has(id))
    (numbers.map(glyph => glyph.bounds()), [])
  }

  var flights = List<Flight>()
  for index in 0..after.glyphs.size { flights += flights_to(cast, after, index) }
  for term in opposites { flights += term.flights() }
  flights += taken_along(cast, before, flights)

  Motion {
    move: step.move,
    flights,
    chips: runs.map(run => run.chip),
    trails: trails_from(runs, cast) + opposites.map(term => term.trail()),
    route: cast.route(),
    struck,
    newcomer: cast.newcomer(),
    turns_sign: after.comparison != before.comparison,
  }
}

// A bar or a dot that the new line does without still goes along with what it joins, until that
// merges. It heads for the middle of where they land, unless clearance.stet has to steer it.
fn taken_along(cast: Cast, before: Row, planned: [Flight]) -> List<Flight> {
  landings = cast.landings()
  has_flight = Set.of(planned.map(flight => (flight.from, flight.look)))
  var flights = List<Flight>()
  for index, glyph in before.glyphs {
    if has_flight.has((glyph.center, glyph.look)) { continue }
    if glyph.id is some(id) and cast.spent.has(id) { continue }
    places = before.joined_by(index).filter_map(id => landings.get(id)).flat_map(each => each)
    last = places.last() else continue  // for a bar, where its denominator goes
    var area = cast.new_line[last].bounds()
    for place in places { area = area.union(cast.new_line[place].bounds()) }
    flights.push(Flight {
      look: glyph.look,
      from: glyph.center,
      to: area.center(),
      showing: :until_met,
      span: flying,
      route: cast.route(),
      lands_on: last,
    })
  }

  flights
}

// Returns the bars whose denominators are struck out. Each stays with its denominator, since it
// would otherwise run through its numerator, which would look struck out too.
fn bars_over(canceled: Set<SymbolId>, row: Row) -> Set<SymbolId> {
  var bars = Set<SymbolId>()
  for index, glyph in row.glyphs {
    if glyph.look.shape is :bar
        and glyph.id is some(id)
        and row.denominator_of(index).all(number => canceled.has(number)) {
      bars.add(id)
    }
  }

  bars
}

fn flights_to(cast: Cast, after: Row, index: Size) -> List<Flight> {
  (glyph, sources) = (cast.new_line[index], cast.old_glyphs_of(after, index))

  // A bar or a dot waits for what it joins, if all of that flies.
  joined = after.joined_by(index)
  waits = not joined.is_empty() and joined.all(id => cast.is_actor(id))
  arrival = cast.arrival(index, sources, waits)
  if sources.is_empty() and glyph.look.shape is :bar and cast.sole_source(joined) is some(whole) {
    // When 0.5 turns into 1/2 on the way, the bar comes with the digits.
    return [Flight { ..arrival, from: whole.center, showing: :second_half }]
  }

  flights_from(sources, arrival)
}
