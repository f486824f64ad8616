// Lays out where opposites meet. They slide side by side between the lines, and fade there.
import ./flight { Flight }
import ./geometry { Bounds, Point }
import ./highlight { Chip, Run, Trail, old_runs_of }
import ./schedule { flying }
import ./step { Step }
import ./typeset { Row }

// An opposite or a zero, and the shift that takes it to its meeting.
pub type CanceledTerm { run: Run, shift: Point }

// `line` is the old line, and the meetings are halfway to the new one, which is `pitch` below.
pub fn bring_together(canceled: [Run], line: Bounds, pitch: Int) -> List<CanceledTerm> {
  var terms = List<CanceledTerm>()
  for meeting in meetings(canceled, line) {
    var left = meeting.left
    for run in meeting.runs {
      bounds = run.chip.bounds
      shift = Point { x: left + meeting_space / 2 - bounds.left, y: pitch / 2 - bounds.center().y }
      terms.push(CanceledTerm { run, shift })
      left += bounds.width() + meeting_space
    }
  }

  terms
}

pub fn CanceledTerm.trail(self) -> Trail {
  from = @run.chip
  Trail { from, to: Chip { ..from, bounds: from.bounds.moved(@shift) }, fades: true }
}

pub fn CanceledTerm.flights(self) -> List<Flight> {
  @run.glyphs.map(glyph => Flight {
    look: glyph.look,
    from: glyph.center,
    to: glyph.center.plus(@shift),
    showing: :until_canceled,
    span: flying,
  })
}

// Returns the room that this step's opposites need between the lines, centered on y = 0.
pub fn meeting_room(before: Row, step: Step) -> Bounds? {
  if step.move is not :cancel { return none }

  canceled = old_runs_of(before.glyphs, step.actions_by_symbol())
  row = meetings(canceled, before.bounds)
  height = try canceled.map(run => run.chip.bounds.height()).max()
  last = try row.last()
  Bounds {
    left: row[0].left,
    top: -height / 2,
    right: last.left + last.width(),
    bottom: height / 2,
  }
}

// A pair of opposites or a zero, and the left end of the place where it comes to rest.
type Meeting { runs: List<Run>, left: Int }

const meeting_space = 20  // between two opposites
const meeting_gap = 48    // between one meeting and the next

fn Meeting.width(self) -> Int { @runs.sum(run => run.chip.bounds.width() + meeting_space) }

// Returns the meetings from left to right. Each is under the middle of its terms if that's free.
// They stay under the line, unless they're wider than it, and then they stick out to its left.
fn meetings(canceled: [Run], line: Bounds) -> List<Meeting> {
  var row = List<Meeting>()
  for _, group in canceled.group_by(run => run.chip.action) {
    middle = group.sum(run => run.chip.bounds.center().x) / group.size
    var meeting = Meeting { runs: group, left: middle }
    meeting.left -= meeting.width() / 2
    row.push(meeting)
  }

  row.sort_by(meeting => meeting.left + meeting.width() / 2)
  var edge = line.left
  for edit meeting in row {
    meeting.left = max(meeting.left, edge)
    edge = meeting.left + meeting.width() + meeting_gap
  }

  edge = line.right
  for edit meeting in reverse row {
    meeting.left = min(meeting.left, edge - meeting.width())
    edge = meeting.left - meeting_gap
  }

  row
}
