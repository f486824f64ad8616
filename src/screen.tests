// The parts of the film's screen, and the moments of a step, that tests look at.
import ./reader { Reading, ink_between, read_line }
import ./viewer { Box, Painted }

pub const screen = Box { left: 0.0, top: 0.0, right: 1280.0, bottom: 720.0 }

pub table Band  | top: F64 | bottom: F64 {
  header        | 0.0      | 90.0
  board         | 90.0     | 564.0
  upper_line    | 90.0     | 310.0
  between_lines | 310.0    | 350.0
  lower_line    | 350.0    | 564.0
  caption       | 564.0    | 714.0

  // The last scene of an inequality
  question      | 90.0     | 240.0
  answer        | 240.0    | 430.0
  number_line   | 430.0    | 564.0
}

// These moments are in percent of a step's scene. They're written out here, and not taken from the
// program, so that a slip in its schedule fails a test. The terms fly from 35 to 63.
pub const have_met = 64.0  // opposites are at rest, and don't begin to fade until 66
pub const arrived = 85.0   // both lines are at rest, and nothing is cleared until 89

pub fn Band.ink(self, frame: [Painted]) -> List<Painted> { ink_between(frame, @top, @bottom) }

// Whatever is read has to be at full strength, but for the reminder in the header.
pub fn Band.line(self, frame: [Painted]) -> Reading {
  shapes = @ink(frame)
  expect shapes.all(shape => shape.opacity > if self is :header { 0.5 } else { 0.99 })
  expect shapes.all(shape => screen.holds(shape.box))
  read_line(shapes)
}

// Returns the words that can be read here, each with its color.
pub fn Band.words(self, frame: [Painted]) -> List<(Text, Text)> {
  var found = List<(Text, Text)>()
  for shape in frame {
    :words(words, _) = shape.figure else continue
    if shape.opacity > 0.99 and Box { ..screen, top: @top, bottom: @bottom }.holds(shape.box) {
      for word in words.words() { found.push(("{word}", copy shape.color)) }
    }
  }

  found
}

pub fn Band.text(self, frame: [Painted]) -> Text { @words(frame).map(word => word.0).join(" ") }
