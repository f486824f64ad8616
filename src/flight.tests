// Follows each number and letter to where it goes, with its trail or its strike.
import ./drawing
import ./fixtures { filmed }
import ./footage { Footage, can_be_followed, frame_count, under_way }
import ./reader { looks_like }
import ./screen { Band }
import ./viewer { Painted, Spot }

fn is_at(shape: Painted, spot: Spot) -> Bool { shape.box.center().distance(spot) < 0.01 }

fn Footage.flies(self, from: Painted, to: Painted, stays_itself: Bool) -> Bool {
  @tracks.any(
    track => looks_like(track[0], from)
      and is_at(track[frame_count], to.box.center())
      and can_be_followed(track, stays_itself)
  )
}

// From the time that they set off, whatever is bound for this place makes up for what fades.
fn Footage.stays_in_sight(self, to: Painted) -> Bool {
  bound_here = @tracks.filter(track => is_at(track[frame_count], to.box.center()))
  start = bound_here.flat_map(under_way).min() else return false
  every i in start + 1..=frame_count { bound_here.sum(track => track[i].opacity) > 0.99 }
}

fn Footage.has_trail(self, from: Painted, to: Painted, action: Size) -> Bool {
  (starts, ends) = (@chips_behind(from, action), @chips_behind(to, action))
  @last().any(
    trail => trail.figure is :strokes([spots])
      and trail.color == drawing.accent_of(@cue.step.move, action).strong
      and trail.opacity > 0.5
      and starts.any(chip => chip.box.has(spots[0]))
      and ends.any(chip => chip.box.has(spots[spots.size - 1]))
  )
}

pub fn expect_quantities_followed(footage: Footage) {
  step = footage.cue.step
  struck = Set.of(step.actions.flat_map(action => action.canceled))
  for id, shape in footage.old_line {
    expect footage.is_struck(shape) == struck.has(id)
    if struck.has(id) and step.move is :cancel {
      expect footage.tracks.any(
        track => looks_like(track[0], shape)
          and can_be_followed(track, stays_itself: true)
          and track[frame_count].opacity == 0.0
      )
    }
  }

  // Nothing is left between the lines but a number that the step brings in.
  newcomers = Band.between_lines.ink(footage.last())
  expect newcomers.size == if step.move is :clear_fractions { 1 } else { 0 }

  for id, shape in footage.new_line {
    sources = step.after.symbols[id].sources

    // Only the zero that's left when everything cancels has nothing flying to it.
    if sources.is_empty() or not sources.all(each => struck.has(each)) {
      expect footage.stays_in_sight(shape)
    }

    if sources.is_empty() {
      expect newcomers[0].figure == shape.figure
      expect footage.flies(newcomers[0], shape, stays_itself: true)
      expect footage.has_trail(newcomers[0], shape, 0)
    }

    for source in sources.filter(each => not struck.has(each)) {
      from = footage.old_line.get(source) else panic("it comes from a number or a letter")
      action = step.actions.find_where(each => each.symbols.has(source))
      expect footage.flies(from, shape, stays_itself: action is none)
      if action is some(index) { expect footage.has_trail(from, shape, index) }
    }
  }
}

test "two numbers don't vanish before their total appears" {
  movie = filmed("1 + 2 = x").movie

  // These percents of the step run from soon after the numbers set off until after they've landed.
  shapes = Band.board.ink(movie.frame(1, F64(each(40..=70))))
  numbers = shapes.filter(shape => shape.figure is :words("1" | "2" | "3", _))

  // Two of them are in the old line.
  expect numbers.count(number => number.opacity > 0.4) > 2
}
