// One glyph's journey through a step: where it is at each moment of the scene, and when it shows.
// Moments are in percent of the scene.
import ./geometry { Bounds, Point, origin }
import ./route { Route }
import ./schedule
import ./timeline { Span }
import ./typeset { Glyph, Look }

// When a glyph shows during its flight.
pub type Showing =
  | throughout
  | first_half         // it turns into something else on the way
  | second_half        // it's what something turns into
  | until_met          // it merges with others where they meet
  | until_canceled     // it meets its opposite, and they fade
  | once_there         // it's what they merge into, or is new punctuation
  | giving_way(Fades)  // it's a bar that's out of sight while it passes something

pub data Fades { coming: Span? = none, going: Span? = none }

pub data Flight {
  look: Look,
  from: Point,
  to: Point,
  showing: Showing,
  span: Span,  // when it travels, which is `making_way` or `flying` in the schedule
  route: Route = :from_a_line,
  straight_shift: Point = origin,  // any part of its way that it slides, on top of its route
  lands_on: Size? = none,          // the glyph of the new line that it becomes or merges into
}

// A glyph that stays where it is for the whole scene.
pub fn Flight.standing(glyph: Glyph) -> Flight {
  (look, from) = (glyph.look, glyph.center)
  Flight { look, from, to: from, showing: :throughout, span: Span { from: 0, to: 100 } }
}

// True if it flies with the terms that the step is about. The rest only make way, before that.
pub fn Flight.is_active(self) -> Bool { @span == schedule.flying }

pub fn Flight.start(self) -> Bounds { @look.bounds_at(@from) }

pub fn Flight.shift(self) -> Point { @to.minus(@from) }

// The part of its way that it goes along its route.
pub fn Flight.curved_shift(self) -> Point { @shift().minus(@straight_shift) }

// Returns this flight on the leader's curve. It still ends where it did, by sliding the difference.
pub fn Flight.on_curve_of(self, leader: Flight) -> Flight {
  Flight { ..self, straight_shift: @shift().minus(leader.curved_shift()) }
}

// Returns where its center is at each whole percent of `during`, with both ends.
pub fn Flight.track(self, during: Span) -> List<Point> {
  progress = @span.progress(during)
  curve = @route.points(@curved_shift(), progress)
  line = Route.straight.points(@straight_shift, progress)
  List.filled_by(progress.size, i => @from.plus(curve[i]).plus(line[i]))
}

// What glyphs turn into fades in as they fade out, so that there's always something to follow.
pub fn Flight.fades(self) -> Fades {
  match @showing {
    :throughout => Fades {}
    :first_half => Fades { going: schedule.midway(@span) }
    :second_half => Fades { coming: schedule.midway(@span) }
    :until_met => Fades { going: schedule.merging(@span) }
    :until_canceled => Fades { going: schedule.fading_away }
    :once_there => Fades { coming: schedule.merging(@span) }
    :giving_way(fades) => fades
  }
}

// Returns the time from when it begins to show until it has gone.
pub fn Flight.in_sight(self) -> Span {
  fades = @fades()
  Span { from: fades.coming?.from else @span.from, to: fades.going?.to else 100 }
}

// Returns the flights by which these old glyphs turn into a new one. `arrival` is how the new one
// would come if it had no source.
pub fn flights_from(sources: [Glyph], arrival: Flight) -> List<Flight> {
  look = arrival.look
  visible = sources.filter(source => source.is_visible())
  closest =
    visible.first_where(source => source.look == look) else visible.first() else sources.first()
  main = closest else return if look.is_visible() { [arrival] } else { [] }

  var flights = List<Flight>()
  for source in visible {
    showing: Showing = if source.id == main.id and source.look == look {
      :throughout
    } else if visible.size > 1 {
      :until_met
    } else {
      :first_half
    }

    flights.push(Flight { ..arrival, look: source.look, from: source.center, showing })
  }

  if look.is_visible() and main.look != look {
    flights.push(
      if visible.size > 1 {
        arrival
      } else {
        Flight { ..arrival, from: main.center, showing: :second_half }
      }
    )
  }

  flights
}
