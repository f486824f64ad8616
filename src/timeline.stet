// Timing for SVG's own animation elements, which need no script. The film is a loop of scenes.
// Each scene has all its own shapes, so no change carries over to the next.
//
// Every animation repeats by itself, once in each loop. None is timed from another, since that
// takes an id, and the same film can be in a web page twice.
import markup
import ./curve { cubic, inverse }
import ./geometry { Point, origin }
import ./route { Route }

// All are in milliseconds. `period` is the length of the whole film.
pub data Scene { start: Int, length: Int, period: Int } where 0 <= start < start + length <= period

pub fn Scene.end(self) -> Int { @start + @length }

// Part of a scene, in percent.
pub data Span { from: Int, to: Int } where 0 <= from < to <= 100

// Html allows no values in the attributes of an animation, so they're written here without it. They
// only ever hold numbers and this module's own words.
fn Scene.animation(self, element: Literal, attributes: Str) -> Html {
  timing = "begin='{@start}ms' dur='{@period}ms' repeatCount='indefinite'"
  markup.any_html("<{element} {attributes} {timing}/>")
}

// Returns the share of a loop that this much of the scene takes.
fn Scene.key_time(self, percent: Int) -> F64 { F64(@length * percent) / F64(@period * 100) }

// The key time isn't rounded, or this scene could overlap the next.
fn Scene.display(self, during: Literal, otherwise: Literal) -> Html {
  keys = "values='{during};{otherwise}' keyTimes='0;{@key_time(100)}' calcMode='discrete'"
  @animation("animate", "attributeName='display' {keys}")
}

pub fn Scene.show(self, content: Html) -> Html {
  "<g display='none'>{@display("inline", "none")}{content}</g>\n"
}

// The last scene is hidden until its turn, so a viewer that can't animate shows just that one.
pub fn Scene.show_last(self, content: Html) -> Html {
  require @end() == @period

  waiting = Scene { start: 0, length: @start, period: @period }
  "<g>{waiting.display("none", "inline")}{content}</g>\n"
}

pub fn Scene.fade_in(self, span: Span, content: Html) -> Html {
  "<g>{@change("opacity", 0, 1, span)}{content}</g>"
}

pub fn Scene.fade_out(self, span: Span, content: Html) -> Html {
  "<g>{@change("opacity", 1, 0, span)}{content}</g>"
}

// Holds `from`, eases to `to` during the span, and holds that.
pub fn Scene.change(self, attribute: Literal, from: Int, to: Int, span: Span) -> Html {
  values = "{from};{from};{to};{to}"
  @animation("animate", "attributeName='{attribute}' values='{values}' {@easing(span)}")
}

// The same for a path's shape. Both paths need the same commands, in the same order.
pub fn Scene.reshape(self, from: Literal, to: Literal, span: Span) -> Html {
  @animation("animate", "attributeName='d' values='{from};{from};{to};{to}' {@easing(span)}")
}

// Rises steadily from 0 to `to`, over the whole film.
pub fn fill(attribute: Literal, to: Int, period: Int) -> Html {
  film = Scene { start: 0, length: period, period }
  film.animation("animate", "attributeName='{attribute}' from='0' to='{to}'")
}

// Moves `content` from where it's drawn, by `shift`.
pub fn Scene.move(
  self,
  span: Span,
  shift: Point,
  content: Html,
  route: Route = :from_a_line,
) -> Html {
  if shift == origin { return content }

  attributes = "path='{route.path(origin, shift)}' keyPoints='0;0;1;1' {@easing(span)}"
  "<g>{@animation("animateMotion", attributes)}{content}</g>"
}

// The spline by which everything eases, as time against progress.
const ease_time = [0.0, 0.45, 0.4, 1.0]
const ease_progress = [0.0, 0.0, 1.0, 1.0]
const ease_spline = "{ease_time[1]} {ease_progress[1]} {ease_time[2]} {ease_progress[2]}"
const ease_times = List.filled_by(101, i => cubic(ease_time, F64(i) / 100.0))

// Returns how far a change in this span has got at each whole percent of `during`, from 0 to 1.
pub fn Span.progress(self, during: Span) -> List<F64> {
  List.filled_by(during.to - during.from + 1, i => {
    elapsed = F64(during.from + i - @from) / F64(@to - @from)
    cubic(ease_progress, inverse(ease_times, elapsed))
  })
}

fn Scene.easing(self, span: Span) -> Text {
  times = "0;{@key_time(span.from).to_fixed(9)};{@key_time(span.to).to_fixed(9)};1"
  "keyTimes='{times}' calcMode='spline' keySplines='0 0 1 1;{ease_spline};0 0 1 1'"
}
