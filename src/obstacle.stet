// What a traveling fraction bar mustn't cross: any letter, and any enclosed sum that the bar isn't
// inside. Flights take different curves, so two glyphs that are apart in both lines can still touch
// on the way. That's why the flights are played through, a percent of the scene at a time.
import ./flight { Flight }
import ./geometry { Bounds, Point, origin }
import ./timeline { Span }
import ./typeset { Enclosure, Look }

// `enclosure` is the sum that the glyph lands in, or none for a letter, which no bar may cross.
pub data Fragile { flight: Flight, enclosure: Enclosure? }

fn is_inside(bar: Flight, enclosure: Enclosure?) -> Bool {
  enclosure is some((first, last)) and bar.lands_on is some(index) and first <= index <= last
}

// One glyph, or a cluster of them, so that a bar in a long line needn't look at each.
pub type Obstacle {
  places: List<Bounds>,  // at each moment of the bar's span
  shows: Span,
  enclosure: Enclosure?,  // if all of it is in the same one
  parts: List<Obstacle> = [],
}

const cluster_size = 8

pub fn Obstacle.new(glyphs: [Fragile], during: Span) -> Obstacle {
  require not glyphs.is_empty()

  if glyphs is [only] {
    ink = ink_of(only.flight.look)
    places = only.flight.track(during).map(center => ink.moved(center))
    return Obstacle { places, shows: only.flight.in_sight(), enclosure: only.enclosure }
  }

  parts =
    glyphs.chunks(glyphs.size.ceil_div(cluster_size)).map(some_of => Obstacle.new(some_of, during))
  var places = copy parts[0].places, shows = parts[0].shows
  for part in parts[1..] {
    for i, place in part.places { places[i] = places[i].union(place) }
    shows = Span { from: min(shows.from, part.shows.from), to: max(shows.to, part.shows.to) }
  }

  enclosure = parts[0].enclosure
  is_one_sum = parts.all(part => part.enclosure == enclosure)
  Obstacle { places, shows, enclosure: if is_one_sum { enclosure } else { none }, parts }
}

// A glyph's ink stops short of its bounds, which is what keeps it clear of a bar at rest.
fn ink_of(look: Look) -> Bounds {
  (side, end) = if look.shape is :bar { (6, 0) } else { (3, 8) }
  (across, down) = (look.width / 2 - side, look.height / 2 - end)
  Bounds { left: -across, top: -down, right: across, bottom: down }
}

// Returns the time from the bar's first touch to its last, while they both show. The obstacle has
// to have been made for the bar's span.
pub fn Obstacle.clash(self, bar: Flight) -> Span? {
  (track, shows) = (bar.track(bar.span), bar.in_sight())
  var found: Span? = none
  for moment in shows.from..min(shows.to, bar.span.to) {
    if @is_touched(bar, track, moment) {
      found = Span { from: found?.from else moment, to: moment + 1 }
    }
  }

  found
}

// True if that happens at any time from this moment to the next.
fn Obstacle.is_touched(self, bar: Flight, track: [Point], moment: Int) -> Bool {
  if not (@shows.from <= moment < @shows.to) or is_inside(bar, @enclosure) { return false }

  i = moment - bar.span.from
  seen_from_bar =
    @places[i].moved(origin.minus(track[i])).union(@places[i + 1].moved(origin.minus(track[i + 1])))
  seen_from_bar.overlaps(ink_of(bar.look))
    and (@parts.is_empty() or @parts.any(part => part.is_touched(bar, track, moment)))
}
