// Follows the fraction bars and times dots, and checks that no bar crosses anything out.
import ./fixtures { filmed }
import ./footage { Footage, Track, can_be_followed, frame_count, under_way }
import ./reader { looks_like }
import ./screen { Band }
import ./transition { follow_lesson }
import ./viewer { Box, Painted }

fn Footage.leaves_behind(self, shape: Painted) -> Bool {
  @is_struck(shape)
    and @tracks.all(track => not looks_like(track[0], shape) or under_way(track).is_empty())
}

// Each bar and dot travels when the first of what it joins does. It's in full view until they
// begin to merge, unless a bar has to give way. But a bar stays put if its denominator is struck
// out and left behind.
pub fn expect_joints_kept(footage: Footage) {
  for joint in footage.joints {
    if joint.kind is :bar(denominator) and denominator.all(part => footage.leaves_behind(part)) {
      // The new line's bar may start from the same place unseen, and fade in on the way.
      copies = footage.joint_tracks.filter(
        track => looks_like(track[0], joint.shape)
          and not (under_way(track).first() is some(i) and track[i].opacity == 0.0)
      )
      expect copies is [track] and under_way(track).is_empty() and track[frame_count].opacity > 0.99
      continue
    }

    company = footage.tracks.filter(
      track => joint.joins.any(part => looks_like(part, track[0]))
        and not under_way(track).is_empty()
    )
    first = company.min_by(track => under_way(track)[0]) else continue
    expect footage.joint_tracks.any(
      track => looks_like(track[0], joint.shape)
        and under_way(track) == under_way(first)
        and (can_be_followed(track, stays_itself: false) or footage.gives_way(track))
    )
  }
}

fn is_letter(shape: Painted) -> Bool { shape.figure is :words(word, _) and word[0].is_letter() }

fn ends_in(track: Track, group: Box) -> Bool { group.has(track[frame_count].box.center()) }

// Returns the places that tell which parentheses a fraction bar belongs in, or none if the track
// isn't a bar's. A bar that merges away belongs wherever its denominator ends up.
fn Footage.homes_of(self, bar: Track) -> List<Track>? {
  if @new_joints.any(joint => joint.kind is :bar(_) and looks_like(joint.shape, bar[frame_count])) {
    return [bar]
  }

  joint = try @joints.first_where(joint => looks_like(joint.shape, bar[0]))
  :bar(denominator) = joint.kind else return none
  @tracks.filter(track => denominator.any(part => looks_like(part, track[0])))
}

// Returns what this would seem to cross out if it's a bar: every letter, and the numbers,
// signs and parentheses of each sum that it isn't inside.
fn Footage.in_danger_from(self, bar: Track) -> List<Track> {
  homes = @homes_of(bar) else return []
  others = @new_groups.filter(group => not homes.any(home => ends_in(home, group)))
  minuses = @joint_tracks.filter(track => track[0].figure is not :disc and @homes_of(track) is none)
  (@tracks + @punctuation + minuses).filter(
    track => is_letter(track[0]) or others.any(group => ends_in(track, group))
  )
}

// A glyph's ink falls short of its box, by about as much as a bar is thick.
fn runs_through(bar: Painted, shape: Painted) -> Bool {
  shape.opacity > 0.0 and bar.box.overlaps(shape.box.grown(-bar.thickness))
}

// True of a bar that sets off in plain sight, and would go on to touch a letter or a sum.
fn Footage.gives_way(self, bar: Track) -> Bool {
  moving = under_way(bar)
  bar[moving[0]].opacity > 0.5
    and @in_danger_from(bar).any(other => moving.any(i => brushes(bar, other, i)))
}

// The viewer's box for a digit or a letter ends at its baseline. The program's goes a little lower,
// and it gives a bar some height too, so it takes them to touch when they're nearly two thicknesses
// of a bar apart here. The third is to spare.
const vertical_reach = 3.0  // in thicknesses of a bar

// True if the bar comes close to the other shape, between the frames on either side of this one.
// Close is within its own thickness to the left or right, and `vertical_reach` above or below.
fn brushes(bar: Track, other: Track, frame: Size) -> Bool {
  gaps = [frame - 1, frame, frame + 1].map(i => {
    (a, b) = (bar[i].box, other[i].box)
    (below, above) = (b.top - a.bottom, a.top - b.bottom)
    [b.left - a.right, a.left - b.right, below / vertical_reach, above / vertical_reach]
  })

  every side in 0..4 { gaps.any(gap => gap[side] < bar[frame].thickness) }
}

// A bar may be run over while it stands in a line. But it never shows on a letter or a
// parenthesized sum while it's traveling or fading in.
pub fn expect_nothing_crossed_out(footage: Footage) {
  for bar in footage.joint_tracks {
    endangered = footage.in_danger_from(bar)
    moving = under_way(bar)
    for i, shape in bar {
      if shape.opacity > 0.0 and (moving.has(i) or shape.opacity < 1.0) {
        expect not endangered.any(track => runs_through(shape, track[i]))
      }
    }
  }
}

test "the bar of (x + 1)/2 doesn't cross out x as it's multiplied by 4" {
  movie = filmed("(x + 1)/2 = x/4").movie

  // These percents of step 2 are the last part of the flight, in which a bar that heads straight
  // for the merging numbers goes through x + 1.
  shapes = Band.board.ink(movie.frame(2, F64(each(50..=56))))
  bars = shapes.filter(shape => shape.figure is :strokes([[_, _]]))
  letters = shapes.filter(shape => shape.figure is :words("x", _))
  expect not bars.any(bar => letters.any(letter => bar.box.overlaps(letter.box)))
}

test "no bar crosses out a letter or a parenthesized sum" {
  follow_lesson(
    each(
      "(x + 1)/2 = x/4",
      "2(x + 1)/3 - x/4 = 1/2 - (x - 2)",
      "x/(1/2) = (x/2)/3",
      "(2/3)x * 2 = 1/2(x + 1) * 3",  // a bar beside them turns into one under them
      "((1 + 2 + 3)/2)x = 1",  // a bar gets narrower as the letter closes in
      "(x + 1 + 2 + 3 + 4 + 5)/2 = 1",  // the letter goes further than its bar
      "2(x - 0.2x) = 1",  // another term's letter comes past the bar
      "7 = 3x",  // the sides pass each other, and then the letter turns into a fraction
      "x = 10000000/5000000",  // the bar is far wider than what it merges into
      "0 * (x + 1)/2 = x",
      "1/2(1 + x)/3 = (x + 1)/2 * 2/3",  // the sums end up on top of a bar, with no parentheses
      "x >= 0.1 + (x(4 - 0) - (x + x)) ÷ 1/1",  // in the check, a long numerator spreads out
    )
  )
}

test "a bar keeps in step with its own letter or sum, and so needn't give way" {
  typed = each(
    "4 * (x + 1)/2 = 4 * x/2",
    "12 * 2(x + 1)/3 - 12 * x/4 = 12 * 1/2",
    "x/(1/2) = (x/2)/3",
    "(2/3)x * 2 = 1/2(x + 1) * 4",
    "((1 + 2 + 3)/2)x = 1",
  )

  footage = Footage.first_step(typed)
  expect_nothing_crossed_out(footage)
  for joint in footage.joints {
    expect footage.joint_tracks.any(
      track => looks_like(track[0], joint.shape) and can_be_followed(track, stays_itself: false)
    )
  }
}
