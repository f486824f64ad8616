// Keeps traveling fraction bars off letters and parenthesized sums, which would look crossed out.
import ./motion { Flight }
import ./obstacle { Fragile, Obstacle }
import ./schedule { blink, setting_off }
import ./timeline { Span }
import ./trip { Fades, Trip }
import ./typeset { Row, Surroundings }

// Returns the trips, changed so that no bar shows on an obstacle. Each remedy is for what the one
// before it leaves: a fraction holds together, a bar keeps in step, and last it fades.
pub fn keep_bars_clear(take planned: List<Trip>, before: Row, after: Row) -> List<Trip> {
  if not planned.any(is_bar) { return planned }

  surroundings = after.surroundings()
  trips = hold_together(planned, surroundings)
  old_letters = before.glyphs.filter(glyph => glyph.look.shape is :letter(_)).map(Trip.standing)
  var fragile = (old_letters + trips).filter_map(each => as_fragile(each, surroundings))
  if fragile.is_empty() { return trips }

  // Obstacles are quickest to search if the glyphs that move alike are together.
  fragile.sort_by(
    each => (each.enclosure else (0, 0), each.trip.span.from, each.trip.flight.from.x)
  )
  left_to_right = fragile.sorted_by(each => each.trip.flight.from.x)
  var obstacles = Map<Span, Obstacle>(), cleared = List<Trip>()
  for each in trips {
    if not is_bar(each) {
      cleared.push(each)
      continue
    }

    obstacle = obstacles.get_or_insert_by(each.span, () => Obstacle.new(fragile, each.span))
    steered: List<Trip> = if companion_of(each, left_to_right, surroundings) is some(companion) {
      keep_in_step(each, companion)
    } else {
      [each]
    }

    for bar in steered {
      cleared.extend(if obstacle.clash(bar) is some(clash) { give_way(bar, clash) } else { [bar] })
    }
  }

  cleared
}

fn is_bar(trip: Trip) -> Bool { trip.flight.look.shape is :bar }

fn term_of(trip: Trip, surroundings: [Surroundings]) -> Size? {
  surroundings[try trip.flight.lands_on].term
}

fn as_fragile(trip: Trip, surroundings: [Surroundings]) -> Fragile? {
  match trip.flight.look.shape {
    :letter(_) => Fragile { trip, enclosure: none }
    :digits(_) | :plus | :minus | :open | :close => Fragile {
      trip,
      enclosure: try surroundings[try trip.flight.lands_on].enclosure,
    }
    :bar | :dot | :unwritten_plus => none
  }
}

// The parts of a term that make way are all carried along the curve of its widest bar. On curves
// of their own, those with further to go would drop sooner, and fall through the bar.
fn hold_together(trips: [Trip], surroundings: [Surroundings]) -> List<Trip> {
  var carriers = Map<Size, Trip>()
  for each in trips {
    if each.flight.is_active or not is_bar(each) { continue }
    edit widest = carriers.get_or_insert(term_of(each, surroundings) else continue, each)
    if each.flight.look.width > widest.flight.look.width { widest = each }
  }

  trips.map(each => {
    if each.flight.is_active { return each }
    term = term_of(each, surroundings) else return each
    Trip { ..each, carried: (carriers.get(term) else return each).carried }
  })
}

const next_to = 12  // more than the space between a bar and its top, and less than a dot or a sign
const widest_neighbor = 100  // of the letters and parentheses that can stand beside a bar

// Returns a letter or part of a sum in the bar's own term, which sets off next to the bar and which
// the bar would run into. To go along with something further off, it would have to part from its
// own numbers, and would look like a minus sign.
fn companion_of(bar: Trip, left_to_right: [Fragile], surroundings: [Surroundings]) -> Trip? {
  near = bar.flight.start().grown(next_to)
  first =
    left_to_right.partition_point(each => each.trip.flight.from.x < near.left - widest_neighbor)
  end = left_to_right.partition_point(
    each => each.trip.flight.from.x < near.right + widest_neighbor
  )
  companion = try left_to_right[first..end].first_where(
    each => each.trip.span == bar.span
      and each.trip.flight.showing is :throughout | :until_met
      and each.trip.flight.start().overlaps(near)
      and term_of(each.trip, surroundings) == term_of(bar, surroundings)
      and Obstacle.new([each], bar.span).clash(bar) is not none
  )

  companion.trip
}

// The bar keeps the place by its companion that it has in the old line, or takes its place in the
// new one.
fn keep_in_step(bar: Trip, companion: Trip) -> List<Trip> {
  shift = companion.flight.shift()
  leaving = Flight { ..bar.flight, to: bar.flight.from.plus(shift) }
  arriving = Flight { ..bar.flight, from: bar.flight.to.minus(shift) }
  flights: List<Flight> = match bar.flight.showing {
    :throughout => [
      Flight { ..leaving, showing: :first_half },
      Flight { ..arriving, showing: :second_half },
    ]
    :first_half | :until_met | :until_canceled => [leaving]
    :second_half | :once_there => [arriving]
  }

  flights.map(flight => Trip {
    ..Trip.new(flight, bar.span, bar.route),
    carried: companion.carried,
  })
}

// The bar is gone before the clash, and only shows again after it. One that was going to fade on
// the way doesn't come back.
fn give_way(bar: Trip, clash: Span) -> List<Trip> {
  (coming, going) = (bar.fades.coming, bar.fades.going)
  var parts = List<Trip>()
  if coming is none {
    has_set_off = min(setting_off(bar.span).to, clash.from - 1)
    from = min(max(clash.from - blink, has_set_off), going?.from else clash.from)
    parts.push(Trip { ..bar, fades: Fades { going: Span { from, to: clash.from } } })
  }

  if (going?.from else 100) > bar.span.to {
    to = max(clash.to + blink, coming?.to else clash.to)
    parts.push(Trip { ..bar, fades: Fades { coming: Span { from: clash.to, to }, going } })
  }

  parts
}
