// Timing for SVG's own animation elements, which need no script. The film is a loop of scenes.
// Each scene has all its own shapes, and each change lasts the whole scene, so none carries over.
import markup
import ./typeset { Point, origin }

// Both are in milliseconds.
pub data Scene { start: Int, length: Int }

pub fn Scene.end(self) -> Int { @start + @length }

// Part of a scene, in percent.
pub data Span { from: Int, to: Int } where 0 <= from < to <= 100

// Everything is timed from this, and it starts again when it ends.
pub fn clock(length: Int) -> Html {
  timed("set", "id='clock' attributeName='visibility' to='visible'", "0s;clock.end", length)
}

// Html allows no values in the attributes of an animation, so they're written here without it. They
// only ever hold numbers and this module's own words.
fn timed(element: Literal, attributes: Str, begin: Str, length: Int) -> Html {
  markup.any_html("<{element} {attributes} begin='{begin}' dur='{length}ms'/>")
}

fn Scene.animation(self, element: Literal, attributes: Str) -> Html {
  timed(element, attributes, "clock.begin+{@start}ms", @length)
}

pub fn Scene.show(self, content: Html) -> Html {
  "<g display='none'>{@animation("set", "attributeName='display' to='inline'")}{content}</g>\n"
}

// The last scene is hidden until its turn, so a viewer that can't animate shows just that one.
pub fn Scene.show_last(self, content: Html) -> Html {
  waiting = Scene { start: 0, length: @start }
  "<g>{waiting.animation("set", "attributeName='display' to='none'")}{content}</g>\n"
}

pub fn Scene.fade_in(self, span: Span, content: Html) -> Html {
  "<g>{@change("opacity", 0, 1, span)}{content}</g>"
}

pub fn Scene.fade_out(self, span: Span, content: Html) -> Html {
  "<g>{@change("opacity", 1, 0, span)}{content}</g>"
}

// Holds `from`, eases to `to` during the span, and holds that.
pub fn Scene.change(self, attribute: Literal, from: Int, to: Int, span: Span) -> Html {
  values = "{from};{from};{to};{to}"
  @animation("animate", "attributeName='{attribute}' values='{values}' {span.easing()}")
}

// The same for a path's shape. Both paths need the same commands, in the same order.
pub fn Scene.reshape(self, from: Literal, to: Literal, span: Span) -> Html {
  @animation("animate", "attributeName='d' values='{from};{from};{to};{to}' {span.easing()}")
}

// Rises steadily from 0 to `to`, over the whole scene.
pub fn Scene.fill(self, attribute: Literal, to: Int) -> Html {
  @animation("animate", "attributeName='{attribute}' from='0' to='{to}'")
}

// Moves `content` from where it's drawn, by `shift`.
pub fn Scene.move(
  self,
  span: Span,
  shift: Point,
  content: Html,
  route: Route = :from_a_line,
) -> Html {
  if shift == origin { return content }

  attributes = "path='{route.path(origin, shift)}' keyPoints='0;0;1;1' {span.easing()}"
  "<g>{@animation("animateMotion", attributes)}{content}</g>"
}

// Both routes keep their sideways travel between the lines, and arrive straight down.
pub type Route = from_a_line | from_between_lines

pub fn Route.path(self, from: Point, to: Point) -> Text {
  drop = (to.y - from.y) * 2 / 3
  controls = match self {
    :from_a_line => "{from.x} {from.y + drop} {to.x} {to.y - drop}"
    :from_between_lines => "{to.x} {from.y} {to.x} {from.y}"
  }

  "M{from.x} {from.y}C{controls} {to.x} {to.y}"
}

fn Span.easing(self) -> Text {
  times = "0;{F64(@from) / 100.0};{F64(@to) / 100.0};1"
  "keyTimes='{times}' calcMode='spline' keySplines='0 0 1 1;.45 0 .4 1;0 0 1 1'"
}
