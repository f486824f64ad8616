// How long each scene is, and when each thing happens in it. A span is in percent of its scene.
import ./timeline { Span }

// `share` is a scene's length, as a percentage of a step's.
pub table SceneKind | share: Int {
  opening           | 50
  step              | 100
  closing           | 70
  verdict           | 100
}

pub fn SceneKind.length(self, step_ms: Int) -> Int { step_ms * @share / 100 }

// A chapter's opening
pub const opening_in = Span { from: 0, to: 14 }
pub const rising = Span { from: 75, to: 100 }  // the first line goes up to make room for a step
pub const opening_caption_out = Span { from: 88, to: 100 }

// A step
pub const step_caption_in = Span { from: 0, to: 6 }
pub const highlighting = Span { from: 3, to: 11 }
pub const making_way = Span { from: 14, to: 31 }   // what the step isn't about drops into place
pub const newcomer_in = Span { from: 27, to: 33 }  // a number that the step brings in
pub const striking = Span { from: 28, to: 34 }
pub const flying = Span { from: 35, to: 63 }
pub const settling = Span { from: flying.to, to: flying.to + 8 }  // a check's question is answered
pub const fading_away = Span { from: 66, to: 78 }                 // opposites that have met
pub const clearing = Span { from: 89, to: 94 }                    // all but the new line goes
pub const scrolling = Span { from: 90, to: 100 }

// The glyphs that travel in this span come into view as they leave the old line.
pub fn setting_off(travel: Span) -> Span { Span { from: travel.from, to: travel.from + 1 } }

// When a glyph turns into another on the way.
pub fn midway(travel: Span) -> Span {
  length = travel.to - travel.from
  Span { from: travel.from + length * 2 / 5, to: travel.from + length * 3 / 5 }
}

// When several glyphs merge into one, as they land.
pub fn merging(travel: Span) -> Span {
  length = travel.to - travel.from
  Span { from: travel.from + length * 2 / 3, to: travel.to - length / 10 }
}

pub const blink = 2  // how long a fraction bar takes to fade out of the way, or back

// A chapter's closing
pub const closing_in = Span { from: 0, to: 12 }  // its caption, and the frame around the last line
pub const closing_out = Span { from: 90, to: 100 }

// The verdict
pub const verdict_in = Span { from: 0, to: 6 }
