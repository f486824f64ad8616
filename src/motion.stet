// Plans how one line turns into the next: which glyphs fly where, and what's highlighted.
import ./cast { Cast }
import ./equation { SymbolId }
import ./flight { Flight, flights_from }
import ./geometry { Bounds, Point }
import ./route { Route }
import ./schedule { flying }
import ./step { Move, Step }
import ./typeset { Glyph, Row }

// A highlight behind neighboring glyphs that take part in the same action.
pub data Chip { bounds: Bounds, action: Size }

pub data Trail { from: Chip, to: Chip, fades: Bool = false }

// The old line is at the origin, and the new one is below it.
pub data Motion {
  move: Move,
  flights: List<Flight> = [],
  chips: List<Chip> = [],  // in the old line
  trails: List<Trail> = [],
  struck: List<Bounds> = [],  // what's crossed out in the old line
  newcomer: Glyph? = none,    // a number that the step brings in, between the lines
  turns_sign: Bool = false,
  route: Route,  // of the terms that the step is about
}

// `pitch` is the distance between the two lines.
pub fn Motion.plan(before: Row, step: Step, after: Row, pitch: Int) -> Motion {
  canceled = Set.of(step.actions.flat_map(action => action.canceled))
  cast = Cast.new(before, step, after, pitch, spent: canceled.union(bars_over(canceled, before)))
  var motion = Motion { move: step.move, newcomer: cast.newcomer(), route: cast.route() }
  motion.turns_sign = after.comparison != before.comparison
  for index in 0..after.glyphs.size { motion.flights += flights_to(cast, after, index) }

  old_runs = old_runs_of(cast.old_line, cast.action_of)
  motion.chips = old_runs.map(run => run.chip)
  var run_of = Map<SymbolId, Size>()
  for index, run in old_runs {
    for glyph in run.glyphs {
      if glyph.id is some(id) { run_of[id] = index }
    }
  }

  for run in runs(cast.new_line, glyph => role_in_new(cast, glyph)) {
    sources = run.glyphs.flat_map(glyph => cast.sources_of(glyph))
    for index in Set.of(sources.filter_map(id => run_of.get(id))) {
      motion.trails.push(Trail { from: old_runs[index].chip, to: run.chip })
    }
  }

  if step.move is :cancel {
    motion.struck = motion.chips.map(chip => chip.bounds)
    for meeting in meetings(old_runs, before.bounds) { motion.bring_together(meeting, pitch) }
  } else {
    motion.struck = cast.old_line
      .filter(glyph => glyph.id is some(id) and canceled.has(id))
      .map(glyph => glyph.bounds())
  }

  motion.take_joints_along(before, cast)
  motion
}

// A bar or a dot that the new line does without still goes along with what it joins, until that
// merges. It heads for the middle of where they land, unless clearance.stet has to steer it.
fn Motion.take_joints_along(edit self, before: Row, cast: Cast) {
  landings = cast.landings()
  has_flight = Set.of(@flights.map(flight => (flight.from, flight.look)))
  for index, glyph in before.glyphs {
    if has_flight.has((glyph.center, glyph.look)) { continue }
    if glyph.id is some(id) and cast.spent.has(id) { continue }
    places = before.joined_by(index).filter_map(id => landings.get(id)).flat_map(each => each)
    last = places.last() else continue  // for a bar, where its denominator goes
    var area = cast.new_line[last].bounds()
    for place in places { area = area.union(cast.new_line[place].bounds()) }
    @flights.push(Flight {
      look: glyph.look,
      from: glyph.center,
      to: area.center(),
      showing: :until_met,
      span: flying,
      route: @route,
      lands_on: last,
    })
  }
}

// A pair of opposites or a zero, and the left end of the place where it comes to rest.
type Meeting { runs: List<Run>, left: Int }

const meeting_space = 20  // between two opposites
const meeting_gap = 48    // between one meeting and the next

fn Meeting.width(self) -> Int { @runs.sum(run => run.chip.bounds.width() + meeting_space) }

// Returns the meetings from left to right. Each is under the middle of its terms if that's free.
// They stay under the line, unless they're wider than it, and then they stick out to its left.
fn meetings(canceled: [Run], line: Bounds) -> List<Meeting> {
  var row = List<Meeting>()
  for _, group in canceled.group_by(run => run.chip.action) {
    middle = group.sum(run => run.chip.bounds.center().x) / group.size
    var meeting = Meeting { runs: group, left: middle }
    meeting.left -= meeting.width() / 2
    row.push(meeting)
  }

  row.sort_by(meeting => meeting.left + meeting.width() / 2)
  var edge = line.left
  for edit meeting in row {
    meeting.left = max(meeting.left, edge)
    edge = meeting.left + meeting.width() + meeting_gap
  }

  edge = line.right
  for edit meeting in reverse row {
    meeting.left = min(meeting.left, edge - meeting.width())
    edge = meeting.left - meeting_gap
  }

  row
}

// Returns the room that this step's opposites need between the lines, centered on y = 0.
pub fn meeting_room(before: Row, step: Step) -> Bounds? {
  if step.move is not :cancel { return none }

  canceled = old_runs_of(before.glyphs, step.actions_by_symbol())
  row = meetings(canceled, before.bounds)
  height = try canceled.map(run => run.chip.bounds.height()).max()
  last = try row.last()
  Bounds {
    left: row[0].left,
    top: -height / 2,
    right: last.left + last.width(),
    bottom: height / 2,
  }
}

// Opposites slide side by side, halfway between the lines, and fade there.
fn Motion.bring_together(edit self, meeting: Meeting, pitch: Int) {
  var left = meeting.left
  for run in meeting.runs {
    bounds = run.chip.bounds
    shift = Point { x: left + meeting_space / 2 - bounds.left, y: pitch / 2 - bounds.center().y }
    left += bounds.width() + meeting_space
    @trails.push(Trail {
      from: run.chip,
      to: Chip { ..run.chip, bounds: bounds.moved(shift) },
      fades: true,
    })

    for glyph in run.glyphs {
      to = glyph.center.plus(shift)
      @flights.push(Flight {
        look: glyph.look,
        from: glyph.center,
        to,
        showing: :until_canceled,
        span: flying,
      })
    }
  }
}

// Returns the bars whose denominators are struck out. Each stays with its denominator, since it
// would otherwise run through its numerator, which would look struck out too.
fn bars_over(canceled: Set<SymbolId>, row: Row) -> Set<SymbolId> {
  var bars = Set<SymbolId>()
  for index, glyph in row.glyphs {
    if glyph.look.shape is :bar
        and glyph.id is some(id)
        and row.denominator_of(index).all(number => canceled.has(number)) {
      bars.add(id)
    }
  }

  bars
}

fn flights_to(cast: Cast, after: Row, index: Size) -> List<Flight> {
  (glyph, sources) = (cast.new_line[index], cast.old_glyphs_of(after, index))

  // A bar or a dot waits for what it joins, if all of that flies.
  joined = after.joined_by(index)
  waits = not joined.is_empty() and joined.all(id => cast.is_actor(id))
  arrival = cast.arrival(index, sources, waits)
  if sources.is_empty() and glyph.look.shape is :bar and cast.sole_source(joined) is some(whole) {
    // When 0.5 turns into 1/2 on the way, the bar comes with the digits.
    return [Flight { ..arrival, from: whole.center, showing: :second_half }]
  }

  flights_from(sources, arrival)
}

// Punctuation comes from nowhere, and goes along with whatever is around it.
type Role = actor(Size) | bystander | punctuation

fn old_runs_of(old_line: [Glyph], action_of: Map<SymbolId, Size>) -> List<Run> {
  runs(old_line, glyph => if glyph.id is some(id) and action_of.get(id) is some(action) {
    :actor(action)
  } else {
    :bystander
  })
}

fn role_in_new(cast: Cast, glyph: Glyph) -> Role {
  if cast.sources_of(glyph).is_empty() { return :punctuation }
  if cast.action_behind(glyph) is some(action) { :actor(action) } else { :bystander }
}

// The visible glyphs that share one chip.
type Run { chip: Chip, glyphs: List<Glyph> }

// Each term gets its own run, so that two like terms are seen to be two until they merge.
fn runs(glyphs: [Glyph], role_of: fn(Glyph) -> Role) -> List<Run> {
  var found = List<Run>(), members = List<Glyph>(), action: Size = 0
  for glyph in glyphs {
    role = role_of(glyph)
    continues = members.first() is some(first)
      and not starts_next_term(glyph, first.depth)
      and (role is :punctuation or role == :actor(action))
    if not continues { found.extend(run_from(replace(edit members, []), action)) }
    if role is :actor(index) {
      action = index
      members.push(glyph)
    }
  }

  found + run_from(members, action)
}

fn starts_next_term(glyph: Glyph, depth: Int) -> Bool {
  glyph.is_sign() and (glyph.depth == 0 or (glyph.is_visible() and glyph.depth <= depth))
}

// Returns no run if there's nothing to see.
fn run_from(members: [Glyph], action: Size) -> List<Run> {
  glyphs = members.filter(glyph => glyph.is_visible())
  var bounds = (glyphs.first() else return []).bounds()
  for glyph in glyphs { bounds = bounds.union(glyph.bounds()) }
  [Run { chip: Chip { bounds, action }, glyphs }]
}
