// Follows the sign of comparison as it drops into the new line, and turns over or doesn't.
import ./drawing
import ./footage { Footage, Track, frame_count, under_way }
import ./reader { comparison_in }
import ./screen { Band }
import ./viewer { Painted }

// The sign that ends up in the new line, in each frame.
fn Footage.sign(self) -> Track {
  [sign] = Band.lower_line.ink(@last()).filter(shape => comparison_in(shape) is not none)
    else panic("the new line has one sign")
  @frames.filter_map(frame => frame.first_where(shape => shape.element == sign.element))
}

fn is_highlighted(sign: Painted, frame: [Painted]) -> Bool {
  frame.any(
    chip => chip.color == drawing.blue.pale
      and chip.opacity > 0.99
      and chip.box.holds(sign.box)
      and chip.box.center().distance(sign.box.center()) < 0.01
  )
}

// A sign that turns narrows to its edge and opens out the other way, highlighted all the while.
pub fn expect_sign_followed(footage: Footage) {
  before = footage.cue.before.equation.comparison
  after = footage.cue.step.after.equation.comparison
  track = footage.sign()
  expect track.size == footage.frames.size and track.all(sign => sign.opacity > 0.99)

  var seen = track.filter_map(comparison_in)
  seen.dedup()
  widths =
    track.map(sign => (sign.box.right - sign.box.left) / (track[0].box.right - track[0].box.left))
  narrowed = List.filled_by(track.size, i => i).filter(i => widths[i] < 0.99)
  if before == after {
    expect seen == [before] and narrowed.is_empty()
    expect not is_highlighted(track[frame_count], footage.last())
    return
  }

  expect seen == [before, after] and narrowed.size >= 6 and widths.any(width => width < 0.2)
  for i in under_way(track) + narrowed { expect is_highlighted(track[i], footage.frames[i]) }
  expect is_highlighted(track[0], footage.last())
}
