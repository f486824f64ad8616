// Timing for SVG's own animation elements, which need no script. The film is a loop of scenes.
// Each scene has all its own shapes, so no change carries over to the next.
//
// Every animation repeats by itself, once in each loop. None is timed from another, since that
// takes an id, and the same film can be in a web page twice.
import markup
import ./typeset { Point, origin }

// All are in milliseconds. `period` is the length of the whole film.
pub data Scene { start: Int, length: Int, period: Int } where 0 <= start < start + length <= period

pub fn Scene.end(self) -> Int { @start + @length }

// Part of a scene, in percent.
pub data Span { from: Int, to: Int } where 0 <= from < to <= 100

// Html allows no values in the attributes of an animation, so they're written here without it. They
// only ever hold numbers and this module's own words.
fn Scene.animation(self, element: Literal, attributes: Str) -> Html {
  timing = "begin='{@start}ms' dur='{@period}ms' repeatCount='indefinite'"
  markup.any_html("<{element} {attributes} {timing}/>")
}

// Returns the share of a loop that this much of the scene takes.
fn Scene.key_time(self, percent: Int) -> F64 { F64(@length * percent) / F64(@period * 100) }

// The key time isn't rounded, or this scene could overlap the next.
fn Scene.display(self, during: Literal, otherwise: Literal) -> Html {
  keys = "values='{during};{otherwise}' keyTimes='0;{@key_time(100)}' calcMode='discrete'"
  @animation("animate", "attributeName='display' {keys}")
}

pub fn Scene.show(self, content: Html) -> Html {
  "<g display='none'>{@display("inline", "none")}{content}</g>\n"
}

// The last scene is hidden until its turn, so a viewer that can't animate shows just that one.
pub fn Scene.show_last(self, content: Html) -> Html {
  require @end() == @period

  waiting = Scene { start: 0, length: @start, period: @period }
  "<g>{waiting.display("none", "inline")}{content}</g>\n"
}

pub fn Scene.fade_in(self, span: Span, content: Html) -> Html {
  "<g>{@change("opacity", 0, 1, span)}{content}</g>"
}

pub fn Scene.fade_out(self, span: Span, content: Html) -> Html {
  "<g>{@change("opacity", 1, 0, span)}{content}</g>"
}

// Holds `from`, eases to `to` during the span, and holds that.
pub fn Scene.change(self, attribute: Literal, from: Int, to: Int, span: Span) -> Html {
  values = "{from};{from};{to};{to}"
  @animation("animate", "attributeName='{attribute}' values='{values}' {@easing(span)}")
}

// The same for a path's shape. Both paths need the same commands, in the same order.
pub fn Scene.reshape(self, from: Literal, to: Literal, span: Span) -> Html {
  @animation("animate", "attributeName='d' values='{from};{from};{to};{to}' {@easing(span)}")
}

// Rises steadily from 0 to `to`, over the whole film.
pub fn fill(attribute: Literal, to: Int, period: Int) -> Html {
  film = Scene { start: 0, length: period, period }
  film.animation("animate", "attributeName='{attribute}' from='0' to='{to}'")
}

// Moves `content` from where it's drawn, by `shift`.
pub fn Scene.move(
  self,
  span: Span,
  shift: Point,
  content: Html,
  route: Route = :from_a_line,
) -> Html {
  if shift == origin { return content }

  attributes = "path='{route.path(origin, shift)}' keyPoints='0;0;1;1' {@easing(span)}"
  "<g>{@animation("animateMotion", attributes)}{content}</g>"
}

// The two curves keep their sideways travel between the lines, and arrive straight down.
pub type Route = from_a_line | from_between_lines | straight

fn Route.controls(self, from: Point, to: Point) -> (Point, Point) {
  drop = (to.y - from.y) * 2 / 3
  match self {
    :from_a_line => (Point { x: from.x, y: from.y + drop }, Point { x: to.x, y: to.y - drop })
    :from_between_lines => (Point { x: to.x, y: from.y }, Point { x: to.x, y: from.y })
    :straight => (from, to)
  }
}

pub fn Route.path(self, from: Point, to: Point) -> Text {
  (first, second) = @controls(from, to)
  "M{from.x} {from.y}C{first.x} {first.y} {second.x} {second.y} {to.x} {to.y}"
}

const curve_pieces = 32

// Returns the points at these shares of the way from the origin. A viewer measures that by length.
pub fn Route.points(self, to: Point, shares: [F64]) -> List<Point> {
  if to == origin { return List.filled(shares.size, origin) }

  (first, second) = @controls(origin, to)
  xs = [origin, first, second, to].map(point => F64(point.x))
  ys = [origin, first, second, to].map(point => F64(point.y))
  var lengths: List<F64> = [0.0]
  for piece in 0..curve_pieces {
    (start, end) = (F64(piece) / F64(curve_pieces), F64(piece + 1) / F64(curve_pieces))
    (across, down) = (cubic(xs, end) - cubic(xs, start), cubic(ys, end) - cubic(ys, start))
    lengths.push(lengths[piece] + (across * across + down * down).sqrt())
  }

  shares.map(share => {
    along = inverse(lengths, share * lengths[curve_pieces])
    Point { x: nearest(cubic(xs, along)), y: nearest(cubic(ys, along)) }
  })
}

fn nearest(value: F64) -> Int { value.round().to_int() else panic("a route is finite") }

// One coordinate of a Bézier curve, whose parameter goes from 0 to 1.
fn cubic(controls: [F64], at: F64) -> F64 {
  rest = 1.0 - at
  rest * rest * (rest * controls[0] + 3.0 * at * controls[1])
    + at * at * (3.0 * rest * controls[2] + at * controls[3])
}

// `rising` has a function's values at even steps from 0 to 1. Returns where it has this value.
fn inverse(rising: [F64], value: F64) -> F64 {
  next = rising.partition_point(each => each <= value)
  if next == 0 { return 0.0 }
  if next == rising.size { return 1.0 }
  share = (value - rising[next - 1]) / (rising[next] - rising[next - 1])
  (F64(next - 1) + share) / F64(rising.size - 1)
}

// The spline by which everything eases, as time against progress.
const ease_time = [0.0, 0.45, 0.4, 1.0]
const ease_progress = [0.0, 0.0, 1.0, 1.0]
const ease_spline = "{ease_time[1]} {ease_progress[1]} {ease_time[2]} {ease_progress[2]}"
const ease_times = List.filled_by(101, i => cubic(ease_time, F64(i) / 100.0))

// Returns how far a change in this span has got at each whole percent of `during`, from 0 to 1.
pub fn Span.progress(self, during: Span) -> List<F64> {
  List.filled_by(during.to - during.from + 1, i => {
    elapsed = F64(during.from + i - @from) / F64(@to - @from)
    cubic(ease_progress, inverse(ease_times, elapsed))
  })
}

fn Scene.easing(self, span: Span) -> Text {
  times = "0;{@key_time(span.from).to_fixed(9)};{@key_time(span.to).to_fixed(9)};1"
  "keyTimes='{times}' calcMode='spline' keySplines='0 0 1 1;{ease_spline};0 0 1 1'"
}
