// A flight with its timing: where its glyph is at each moment of the scene, and when it shows.
// Moments are in percent of the scene.
import ./geometry { Point }
import ./motion { Flight, Showing }
import ./route { Route }
import ./schedule
import ./timeline { Span }
import ./typeset { Glyph }

pub data Fades { coming: Span? = none, going: Span? = none }

// The glyph is `carried` that far along the route, and meanwhile slides straight for the rest of
// its way, if there is any.
pub data Trip { flight: Flight, span: Span, route: Route, carried: Point, fades: Fades }

pub fn Trip.new(flight: Flight, span: Span, route: Route) -> Trip {
  Trip { flight, span, route, carried: flight.shift(), fades: fades(flight.showing, span) }
}

// A glyph that stays where it is for the whole scene.
pub fn Trip.standing(glyph: Glyph) -> Trip {
  (look, from) = (glyph.look, glyph.center)
  flight = Flight { look, from, to: from, showing: :throughout, is_active: false }
  Trip.new(flight, Span { from: 0, to: 100 }, :straight)
}

// What glyphs turn into fades in as they fade out, so that there's always something to follow.
fn fades(showing: Showing, span: Span) -> Fades {
  match showing {
    :throughout => Fades {}
    :first_half => Fades { going: schedule.midway(span) }
    :second_half => Fades { coming: schedule.midway(span) }
    :until_met => Fades { going: schedule.merging(span) }
    :until_canceled => Fades { going: schedule.fading_away }
    :once_there => Fades { coming: schedule.merging(span) }
  }
}

pub fn Trip.shows(self) -> Span {
  Span { from: @fades.coming?.from else @span.from, to: @fades.going?.to else 100 }
}

pub fn Trip.slide(self) -> Point { @flight.shift().minus(@carried) }

// Returns where its center is at each whole percent of `during`, with both ends.
pub fn Trip.track(self, during: Span) -> List<Point> {
  progress = @span.progress(during)
  (curve, line) = (@route.points(@carried, progress), Route.straight.points(@slide(), progress))
  List.filled_by(progress.size, i => @flight.from.plus(curve[i]).plus(line[i]))
}
