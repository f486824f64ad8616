// All that a fraction bar does in a step, in the order that it's decided:
// 1. It stays in the old line if its denominator is struck out (`bars_left_behind`).
// 2. If the new line has it, it flies there along with what it joins (`flights_to`).
// 3. If not, it still goes along with what it joins, until that merges (`taken_along`).
// 4. Whenever it travels, it's kept off letters and parenthesized sums (`keep_bars_clear`).
// A times dot is the other kind of joint, and does 2 and 3. In a pair of opposites, a joint is just
// one more glyph of a term that goes to its meeting, and then only 4 applies.
import ./cast { Cast }
import ./equation { SymbolId }
import ./flight { Fades, Flight, flights_from }
import ./obstacle { Cluster, Obstacle }
import ./schedule { blink, flying, setting_off }
import ./timeline { Span }
import ./typeset { Glyph, Row, Surroundings }

// Returns the bars whose denominators are struck out. Each stays with its denominator, since it
// would otherwise run through its numerator, which would look struck out too.
pub fn bars_left_behind(row: Row, canceled: Set<SymbolId>) -> Set<SymbolId> {
  var bars = Set<SymbolId>()
  for index, glyph in row.glyphs {
    if glyph.look.shape is :bar
        and glyph.id is some(id)
        and row.denominator_of(index).all(number => canceled.has(number)) {
      bars.add(id)
    }
  }

  bars
}

// Returns the flights that make the new line's joint at `index`, out of these old glyphs.
pub fn flights_to(cast: Cast, after: Row, index: Size, sources: [Glyph]) -> List<Flight> {
  // It waits for what it joins, if all of that flies.
  joined = after.joined_by(index)
  arrival = cast.arrival(index, sources, waits: joined.all(id => cast.is_actor(id)))

  // When 0.5 turns into 1/2 on the way, the bar comes with the digits.
  if sources.is_empty() and is_bar(arrival) and cast.sole_source(joined) is some(whole) {
    return [Flight { ..arrival, from: whole.center, showing: :second_half }]
  }

  flights_from(sources, arrival)
}

// Returns a flight for each joint of the old line that has none `planned`. It heads for the middle
// of where the things that it joins land.
pub fn taken_along(cast: Cast, before: Row, planned: [Flight]) -> List<Flight> {
  landings = cast.landings()
  has_flight = Set.of(planned.map(flight => (flight.from, flight.look)))
  var flights = List<Flight>()
  for index, glyph in before.glyphs {
    if has_flight.has((glyph.center, glyph.look)) { continue }
    if glyph.id is some(id) and cast.spent.has(id) { continue }
    places = before.joined_by(index).filter_map(id => landings.get(id)).flat_map(each => each)
    last = places.last() else continue  // for a bar, where its denominator goes
    var area = cast.new_line[last].bounds()
    for place in places { area = area.union(cast.new_line[place].bounds()) }
    flights.push(Flight {
      look: glyph.look,
      from: glyph.center,
      to: area.center(),
      showing: :until_met,
      span: flying,
      route: cast.route(),
      lands_on: last,
    })
  }

  flights
}

// Returns the flights, changed so that no bar shows on an obstacle. Each remedy is for what the one
// before it leaves: a fraction holds together, a bar keeps in step, and last it fades.
pub fn keep_bars_clear(take planned: List<Flight>, before: Row, after: Row) -> List<Flight> {
  if not planned.any(is_bar) { return planned }

  surroundings = after.surroundings()
  flights = hold_together(planned, surroundings)
  old_letters = before.glyphs.filter(glyph => glyph.look.shape is :letter(_)).map(Flight.standing)
  var obstacles = (old_letters + flights).filter_map(each => Obstacle.of(each, surroundings))
  if obstacles.is_empty() { return flights }

  // A cluster is quickest to search if the glyphs that move alike are together.
  obstacles.sort_by(each => (each.enclosure else (0, 0), each.flight.span.from, each.flight.from.x))
  left_to_right = obstacles.sorted_by(each => each.flight.from.x)
  var clusters = Map<Span, Cluster>(), cleared = List<Flight>()
  for each in flights {
    if not is_bar(each) {
      cleared.push(each)
      continue
    }

    cluster = clusters.get_or_insert_by(each.span, () => Cluster.new(obstacles, each.span))
    steered: List<Flight> = if companion_of(each, left_to_right, surroundings) is some(companion) {
      keep_in_step(each, companion)
    } else {
      [each]
    }

    for bar in steered {
      cleared.extend(if cluster.clash(bar) is some(clash) { give_way(bar, clash) } else { [bar] })
    }
  }

  cleared
}

fn is_bar(flight: Flight) -> Bool { flight.look.shape is :bar }

fn term_of(flight: Flight, surroundings: [Surroundings]) -> Size? {
  surroundings[try flight.lands_on].term
}

// The parts of a term that make way all follow the curve of its widest bar. On curves of their own,
// those with further to go would drop sooner, and fall through the bar.
fn hold_together(flights: [Flight], surroundings: [Surroundings]) -> List<Flight> {
  var leaders = Map<Size, Flight>()
  for each in flights {
    if each.is_active() or not is_bar(each) { continue }
    edit widest = leaders.get_or_insert(term_of(each, surroundings) else continue, each)
    if each.look.width > widest.look.width { widest = each }
  }

  flights.map(each => {
    if each.is_active() { return each }
    term = term_of(each, surroundings) else return each
    each.on_curve_of(leaders.get(term) else return each)
  })
}

const next_to = 12  // more than the space between a bar and its top, and less than a dot or a sign
const widest_neighbor = 100  // of the letters and parentheses that can stand beside a bar

// Returns a letter or part of a sum in the bar's own term, which sets off next to the bar and which
// the bar would run into. To go along with something further off, it would have to part from its
// own numbers, and would look like a minus sign.
fn companion_of(bar: Flight, left_to_right: [Obstacle], surroundings: [Surroundings]) -> Flight? {
  near = bar.start().grown(next_to)
  first = left_to_right.partition_point(each => each.flight.from.x < near.left - widest_neighbor)
  end = left_to_right.partition_point(each => each.flight.from.x < near.right + widest_neighbor)
  companion = try left_to_right[first..end].first_where(
    each => each.flight.span == bar.span
      and each.flight.showing is :throughout | :until_met
      and each.flight.start().overlaps(near)
      and term_of(each.flight, surroundings) == term_of(bar, surroundings)
      and Cluster.new([each], bar.span).clash(bar) is not none
  )

  companion.flight
}

// The bar keeps the place by its companion that it has in the old line, or takes its place in the
// new one.
fn keep_in_step(bar: Flight, companion: Flight) -> List<Flight> {
  shift = companion.shift()
  leaving = Flight { ..bar, to: bar.from.plus(shift) }
  arriving = Flight { ..bar, from: bar.to.minus(shift) }
  parts: List<Flight> = if bar.showing is :throughout {
    [Flight { ..leaving, showing: :first_half }, Flight { ..arriving, showing: :second_half }]
  } else if bar.fades().coming is none {
    [leaving]
  } else {
    [arriving]
  }

  parts.map(part => part.on_curve_of(companion))
}

// The bar is gone before the clash, and only shows again after it. One that was going to fade on
// the way doesn't come back.
fn give_way(bar: Flight, clash: Span) -> List<Flight> {
  Fades { coming, going } = bar.fades()
  var parts = List<Fades>()
  if coming is none {
    has_set_off = min(setting_off(bar.span).to, clash.from - 1)
    from = min(max(clash.from - blink, has_set_off), going?.from else clash.from)
    parts.push(Fades { going: Span { from, to: clash.from } })
  }

  if (going?.from else 100) > bar.span.to {
    to = max(clash.to + blink, coming?.to else clash.to)
    parts.push(Fades { coming: Span { from: clash.to, to }, going })
  }

  parts.map(fades => Flight { ..bar, showing: :giving_way(fades) })
}
