// Draws a number line above the last scene's caption. It isn't to scale: the boundary is always in
// the middle and zero a fixed distance away, so that each label has room of its own.
import markup
import ./drawing { green }
import ./layout { axis_reach, axis_y, middle, zero_distance }
import ./number_line { Dot, NumberLine }

const largest_label = 36.0
const character_width = 0.66  // as a share of the type size, which is enough for a wide font

pub fn axis(line: NumberLine) -> Html {
  thin_line = stroke("M{middle - axis_reach} {axis_y}h{2 * axis_reach}", drawing.muted_ink, 3)
  var parts: List<Html> = [thin_line]
  if line.shades_left { parts.push(ray(direction: -1)) }
  if line.shades_right { parts.push(ray(direction: 1)) }

  parts.push(if line.dot is some(kind) { dot(kind) } else { tick(middle) })
  parts.push(label(line.label, middle))
  if not line.middle.is_zero() {
    zero = if line.middle.is_negative() { middle + zero_distance } else { middle - zero_distance }
    parts.extend([tick(zero), label("0", zero)])
  }

  Html.join(parts)
}

fn stroke(path: Str, color: Str, width: Int) -> Html {
  "<path d='{path}' fill='none' stroke='{color}' stroke-width='{width}'/>"
}

// The arrowhead's tip is a little past the end of the thin line, which it hides.
fn ray(direction: Int) -> Html {
  (base, tip) = (middle + direction * (axis_reach - 28), middle + direction * (axis_reach + 8))
  head = "M{tip} {axis_y}L{base} {axis_y - 20}L{base} {axis_y + 20}z"
  shaft = stroke("M{middle} {axis_y}L{base + direction} {axis_y}", green.strong, 12)
  "{shaft}<path d='{head}' fill='{green.strong}'/>"
}

fn dot(kind: Dot) -> Html {
  fill = if kind is :filled { green.strong } else { drawing.paper }
  "<circle cx='{middle}' cy='{axis_y}' r='15' fill='{fill}' stroke='{green.strong}' stroke-width='5'/>"
}

fn tick(x: Int) -> Html { stroke("M{x} {axis_y - 16}v32", drawing.ink, 3) }

fn label(value: Str, x: Int) -> Html {
  size = min(largest_label, layout.label_width / (character_width * F64(value.char_count())))
  "<text x='{x}' y='{layout.label_baseline}' font-size='{size.to_fixed(4)}' fill='{drawing.ink}'>{value}</text>"
}
