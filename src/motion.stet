// Plans how one line turns into the next: which glyphs fly where, and what's highlighted.
import ./cast { Cast }
import ./flight { Flight, flights_from }
import ./geometry { Bounds }
import ./highlight { Chip, Trail, old_runs_of, trails_from }
import ./joints
import ./meeting { CanceledTerm, bring_together }
import ./route { Route }
import ./step { Move, Step }
import ./typeset { Glyph, Row }

// The old line is at the origin, and the new one is below it.
pub data Motion {
  move: Move,
  flights: List<Flight>,
  chips: List<Chip>,  // in the old line
  trails: List<Trail>,
  route: Route,          // of the trails, and of the terms that leave them
  struck: List<Bounds>,  // what's crossed out in the old line
  newcomer: Glyph?,      // a number that the step brings in, between the lines
  turns_sign: Bool,
}

// `pitch` is the distance between the two lines.
pub fn Motion.plan(before: Row, step: Step, after: Row, pitch: Int) -> Motion {
  var motion = Motion.unsteered(before, step, after, pitch)
  motion.flights = joints.keep_bars_clear(take motion.flights, before, after)
  motion
}

// Sends each glyph to where it's going, whatever is in its way.
fn Motion.unsteered(before: Row, step: Step, after: Row, pitch: Int) -> Motion {
  canceled = Set.of(step.actions.flat_map(action => action.canceled))
  spent = canceled.union(joints.bars_left_behind(before, canceled))
  cast = Cast.new(before, step, after, pitch, spent)
  runs = old_runs_of(cast.old_line, cast.action_of)

  // Opposites are struck out whole, and go to meet. Numbers that cancel in a product stay put.
  (struck, opposites): (List<Bounds>, List<CanceledTerm>) = if step.move is :cancel {
    (runs.map(run => run.chip.bounds), bring_together(runs, before.bounds, pitch))
  } else {
    numbers = cast.old_line.filter(glyph => glyph.id is some(id) and canceled.has(id))
    (numbers.map(glyph => glyph.bounds()), [])
  }

  var flights = List<Flight>()
  for index, glyph in after.glyphs {
    sources = cast.old_glyphs_of(after, index)
    flights += if glyph.is_joint() {
      joints.flights_to(cast, after, index, sources)
    } else {
      flights_from(sources, cast.arrival(index, sources))
    }
  }

  for term in opposites { flights += term.flights() }
  flights += joints.taken_along(cast, before, flights)

  Motion {
    move: step.move,
    flights,
    chips: runs.map(run => run.chip),
    trails: trails_from(runs, cast) + opposites.map(term => term.trail()),
    route: cast.route(),
    struck,
    newcomer: cast.newcomer(),
    turns_sign: after.comparison != before.comparison,
  }
}
