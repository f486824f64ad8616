// What a traveling fraction bar mustn't cross: any letter, and any enclosed sum that the bar isn't
// inside. Flights take different curves, so two glyphs that are apart in both lines can still touch
// on the way. That's why the flights are played through, a percent of the scene at a time.
import ./drawing { ink_of }
import ./flight { Flight }
import ./geometry { Bounds, Point, origin }
import ./timeline { Span }
import ./typeset { Enclosure, Surroundings }

// A glyph that a bar would seem to cross out. `enclosure` is the sum that it lands in, whose own
// bars may cross it. That's none for a letter, which no bar may cross.
pub data Obstacle { flight: Flight, enclosure: Enclosure? }

// Returns none if a bar may cross this glyph. `surroundings` are those of the new line.
pub fn Obstacle.of(flight: Flight, surroundings: [Surroundings]) -> Obstacle? {
  match flight.look.shape {
    :letter(_) => Obstacle { flight, enclosure: none }
    :digits(_) | :plus | :minus | :open | :close => Obstacle {
      flight,
      enclosure: try surroundings[try flight.lands_on].enclosure,
    }
    :bar | :dot | :unwritten_plus => none
  }
}

fn is_inside(bar: Flight, enclosure: Enclosure?) -> Bool {
  enclosure is some((first, last)) and bar.lands_on is some(index) and first <= index <= last
}

// One obstacle, or several taken together, so that a bar in a long line needn't look at each.
pub type Cluster {
  places: List<Bounds>,  // at each moment of the bar's span
  shows: Span,
  enclosure: Enclosure?,  // if all of it is in the same one
  parts: List<Cluster> = [],
}

const cluster_size = 8

pub fn Cluster.new(obstacles: [Obstacle], during: Span) -> Cluster {
  require not obstacles.is_empty()

  if obstacles is [only] {
    ink = ink_of(only.flight.look)
    places = only.flight.track(during).map(center => ink.moved(center))
    return Cluster { places, shows: only.flight.in_sight(), enclosure: only.enclosure }
  }

  parts = obstacles.chunks(obstacles.size.ceil_div(cluster_size))
    .map(some_of => Cluster.new(some_of, during))
  var places = copy parts[0].places, shows = parts[0].shows
  for part in parts[1..] {
    for i, place in part.places { places[i] = places[i].union(place) }
    shows = Span { from: min(shows.from, part.shows.from), to: max(shows.to, part.shows.to) }
  }

  enclosure = parts[0].enclosure
  is_one_sum = parts.all(part => part.enclosure == enclosure)
  Cluster { places, shows, enclosure: if is_one_sum { enclosure } else { none }, parts }
}

// Returns the time from the bar's first touch to its last, while they both show. The cluster has
// to have been made for the bar's span.
pub fn Cluster.clash(self, bar: Flight) -> Span? {
  (track, shows) = (bar.track(bar.span), bar.in_sight())
  var found: Span? = none
  for moment in shows.from..min(shows.to, bar.span.to) {
    if @is_touched(bar, track, moment) {
      found = Span { from: found?.from else moment, to: moment + 1 }
    }
  }

  found
}

// True if that happens at any time from this moment to the next.
fn Cluster.is_touched(self, bar: Flight, track: [Point], moment: Int) -> Bool {
  if not (@shows.from <= moment < @shows.to) or is_inside(bar, @enclosure) { return false }

  i = moment - bar.span.from
  seen_from_bar =
    @places[i].moved(origin.minus(track[i])).union(@places[i + 1].moved(origin.minus(track[i + 1])))
  seen_from_bar.overlaps(ink_of(bar.look))
    and (@parts.is_empty() or @parts.any(part => part.is_touched(bar, track, moment)))
}
