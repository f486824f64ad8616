// The still pictures that the animation is made of. Only digits and letters depend on a font, and
// each is centered in its place, so a viewer that lacks Times still shows them in the right spots.
import markup
import ./chapter { Relation }
import ./comparison { Comparison }
import ./geometry { Bounds, Point }
import ./highlight { Chip }
import ./step { Move }
import ./typeset { Look, Row }

pub const ink = "#1f2937"
pub const muted_ink = "#6b7280"
pub const paper = "#fffdf8"
pub const caption_panel = "#f5f2ea"

// A strong color for lines and words, and a pale one to go behind glyphs.
pub data Accent { strong: Text, pale: Text }

pub const blue = Accent { strong: "#1d63d8", pale: "#d6e6ff" }
pub const orange = Accent { strong: "#c2510c", pale: "#ffe2c4" }
pub const green = Accent { strong: "#157f46", pale: "#d2f3dd" }
const purple = Accent { strong: "#8a35cc", pale: "#eedcff" }
const pink = Accent { strong: "#c81e67", pale: "#ffdbe9" }
const accents: List<Accent> = [blue, orange, green, purple, pink]

// Pairs of opposites end up side by side, so each has a color of its own. In other steps, the
// first five colors repeat.
pub fn accent_of(move: Move, action: Size) -> Accent {
  if move is not :cancel or action < accents.size { return accents[action % accents.size] }

  // This stride comes to every hue, and keeps each far from the last few.
  hue = (123 + 91 * (action - accents.size)) % hue_count
  Accent { strong: tint(hue, darkest: 16, slope: 3), pale: tint(hue, darkest: 200, slope: 1) }
}

const hue_count = 240

// Red, green and blue are each brightest around their own third of the color wheel.
fn tint(hue: Int, darkest: Int, slope: Int) -> Text {
  sixth = hue_count / 6
  channels = [0, 2 * sixth, 4 * sixth].map(peak => {
    distance = min((hue - peak).abs(), hue_count - (hue - peak).abs())
    (darkest + slope * (2 * sixth - distance).clamp(0, sixth)).hex(2)
  })

  "#{channels.join("")}"
}

// Html allows no values in a style, so this is written without it. The only one is our own color.
pub fn style() -> Html {
  sheet = """
    <style>
    text \{ text-anchor: middle; font-family: "Helvetica Neue", Arial, "Liberation Sans", sans-serif }
    .start \{ text-anchor: start }
    .end \{ text-anchor: end }
    .math \{ color: {ink} }
    .math text \{ font: 100px "Times New Roman", Times, "Liberation Serif", serif; fill: currentColor }
    .math .letter \{ font-style: italic }
    .math .stroke \{ fill: none; stroke: currentColor; stroke-width: 5; stroke-linecap: round }
    </style>
    """
  markup.any_html(sheet)
}

// A glyph is drawn about its center, and its ink stops short of its bounds.
const baseline = 31  // below the center
const bar_inset = 6  // at each end of a fraction bar
const side_room = 3  // a sign is set 56 wide and drawn 50 wide, and a letter has about as much room

// Text is set 92 high, which is 46 above its center, and a digit in Times only reaches 37. The
// same room is allowed below, so a fraction's top and bottom are clear of its bar at rest.
const head_room = 8

// Returns about how far the ink of `glyph` reaches, if it's drawn at the origin.
pub fn ink_of(look: Look) -> Bounds {
  (side, end) = if look.shape is :bar { (bar_inset, 0) } else { (side_room, head_room) }
  (across, down) = (look.width / 2 - side, look.height / 2 - end)
  Bounds { left: -across, top: -down, right: across, bottom: down }
}

pub fn glyph(look: Look, at: Point) -> Html {
  (x, y) = (at.x, at.y)
  match look.shape {
    :unwritten_plus => ""
    :plus => stroke("M{x - 25} {y}h50M{x} {y - 25}v50")
    :minus => stroke("M{x - 25} {y}h50")
    :bar => stroke("M{x - look.width / 2 + bar_inset} {y}h{look.width - 2 * bar_inset}")
    :dot => "<circle cx='{x}' cy='{y}' r='6' fill='currentColor'/>"
    :digits(digits) => "<text x='{x}' y='{y + baseline}'>{digits}</text>"
    :letter(name) => "<text x='{x}' y='{y + baseline}' class='letter'>{name}</text>"
    :open => parenthesis(at, look.height, bulge: -1)
    :close => parenthesis(at, look.height, bulge: 1)
  }
}

fn stroke(path: Str) -> Html { "<path class='stroke' d='{path}'/>" }

// A crescent, which is thin at its tips like a printed parenthesis.
fn parenthesis(at: Point, height: Int, bulge: Int) -> Html {
  (half, tip) = (height / 2 - 4, at.x - 11 * bulge)
  (outer, inner) = (32 * bulge, 22 * bulge)
  down = "c{outer} {half / 2} {outer} {half * 3 / 2} 0 {2 * half}"
  up = "c{inner} {-half / 2} {inner} {-half * 3 / 2} 0 {-2 * half}"
  path = "M{tip} {at.y - half}{down}{up}z"
  "<path d='{path}' fill='currentColor' stroke='currentColor' stroke-linejoin='round'/>"
}

pub fn relation(kind: Relation) -> Html {
  match kind {
    :states(comparison) => stroke(path_of(comparison))
    :asks(comparison) => {
      y = if comparison is :equal { -42 } else { -68 }
      "{stroke(path_of(comparison))}<text transform='scale(0.55)' y='{y}'>?</text>"
    }
    :differs => "{stroke(path_of(:equal))}{stroke("M-14 30L14 -30")}"
  }
}

// A sign and its turned form mirror each other point by point, so that one can turn into the other.
pub table path_of(comparison: Comparison) -> Literal {
  :equal    => "M-27 -11h54M-27 11h54"
  :less     => "M27 -24L-27 0L27 24"
  :greater  => "M-27 -24L27 0L-27 24"
  :at_most  => "M27 -29L-27 -9L27 11M27 29L-27 29"
  :at_least => "M-27 -29L27 -9L-27 11M-27 29L27 29"
}

// `changes` animates the sign.
pub fn turning_sign(comparison: Comparison, changes: Html) -> Html {
  "<path class='stroke' d='{path_of(comparison)}'>{changes}</path>"
}

// Goes behind a sign that turns, which is the doing of the step's first action.
pub fn sign_chip() -> Html {
  accent = accents[0]
  "<rect x='-46' y='-50' width='92' height='100' rx='16' fill='{accent.pale}' stroke='{accent.strong}' stroke-width='4'/>"
}

pub fn row(line: Row, kind: Relation) -> Html {
  glyphs: List<Html> = line.glyphs.map(each => glyph(each.look, each.center))
  "{glyphs}{relation(kind)}"
}

const chip_margin = 4

// `changes` animates the chip.
pub fn chip(shown: Chip, move: Move, changes: Html = "") -> Html {
  box = chip_box(shown)
  accent = accent_of(move, shown.action)
  "<rect x='{box.left}' y='{box.top}' width='{box.width()}' height='{box.height()}' rx='16' fill='{accent.pale}'>{changes}</rect>"
}

pub fn chip_box(shown: Chip) -> Bounds { shown.bounds.grown(chip_margin) }

pub fn strike(bounds: Bounds) -> Html {
  path = "M{bounds.left} {bounds.bottom - 12}L{bounds.right} {bounds.top + 12}"
  "<path d='{path}' stroke='#dc2626' stroke-width='6' stroke-linecap='round'/>"
}

pub fn frame(bounds: Bounds, accent: Accent) -> Html {
  box = bounds.grown(36)
  "<rect x='{box.left}' y='{box.top}' width='{box.width()}' height='{box.height()}' rx='28' fill='{accent.pale}' stroke='{accent.strong}' stroke-width='4'/>"
}

// Draws `content`, whose extent is `bounds`, in the middle of `space`. It's shrunk to fit if it
// would be too large at the scale `largest`.
pub fn fitted(content: Html, bounds: Bounds, space: Bounds, largest: F64) -> Html {
  scale = min(
    largest,
    min(F64(space.width()) / F64(bounds.width()), F64(space.height()) / F64(bounds.height())),
  )
  (middle, target) = (bounds.center(), space.center())
  transform = "translate({target.x} {target.y}) scale({scale}) translate({-middle.x} {-middle.y})"
  "<g class='math' transform='{transform}'>{content}</g>"
}
