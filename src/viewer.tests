// Plays an SVG as a browser would, and shares no code with the program. It stops at any element or
// attribute that it doesn't know, since that might hide or move something.
import html

pub data Spot { x: F64, y: F64 }

pub fn Spot.distance(self, other: Spot) -> F64 {
  ((@x - other.x).powi(2) + (@y - other.y).powi(2)).sqrt()
}

pub data Box { left: F64, top: F64, right: F64, bottom: F64 }

pub fn Box.center(self) -> Spot {
  Spot { x: (@left + @right) / 2.0, y: (@top + @bottom) / 2.0 }
}

pub fn Box.has(self, spot: Spot) -> Bool { @left <= spot.x <= @right and @top <= spot.y <= @bottom }

pub fn Box.holds(self, other: Box) -> Bool {
  @left <= other.left and other.right <= @right and @top <= other.top and other.bottom <= @bottom
}

pub fn Box.overlaps(self, other: Box) -> Bool {
  @left < other.right and other.left < @right and @top < other.bottom and other.top < @bottom
}

pub fn Box.grown(self, margin: F64) -> Box {
  Box { left: @left - margin, top: @top - margin, right: @right + margin, bottom: @bottom + margin }
}

fn box_around(spots: [Spot]) -> Box {
  (xs, ys) =
    (spots.map(spot => spot.x).sorted_by(x => x), spots.map(spot => spot.y).sorted_by(y => y))
  Box { left: xs[0], top: ys[0], right: xs[xs.size - 1], bottom: ys[ys.size - 1] }
}

pub fn box_of(shapes: [Painted]) -> Box {
  box_around(shapes.flat_map(shape => [
    Spot { x: shape.box.left, y: shape.box.top },
    Spot { x: shape.box.right, y: shape.box.bottom },
  ]))
}

// A curve is given as a few points along it.
pub type Figure =
  | words(Text, size: F64)
  | strokes(List<List<Spot>>)
  | outline(List<Spot>)
  | disc
  | panel

// One shape on the screen. `element` is the same in every frame, and a higher one is in front.
pub data Painted {
  element: Size,
  figure: Figure,
  box: Box,
  color: Text,
  opacity: F64,
  thickness: F64 = 0.0,  // of its stroke
}

// `cuts` are the times in milliseconds at which a scene begins or ends.
pub type Movie { root: Element, pub readonly cuts: List<Int> }

pub fn Movie.new(svg: Str) -> Movie {
  var loader = Loader { tokens: html.tokens(svg).reversed() }
  some(:start(tag)) = loader.tokens.pop() else panic("it doesn't start with a tag")
  root = loader.element(tag, Map.of_pairs([("fill", "#000000"), ("stroke", "none")]), [])
  Movie { root, cuts: loader.cuts.keys().sorted() }
}

// Returns the shapes that are displayed, even if they're faded out or covered.
pub fn Movie.shapes(self, scene: Size, percent: F64) -> List<Painted> {
  (start, end) = (F64(@cuts[scene]), F64(@cuts[scene + 1]))
  @painted(min(start + (end - start) * percent / 100.0, end - 0.001))
}

// What a viewer that can't animate shows.
pub fn Movie.still(self) -> List<Painted> { visible(@painted(-1.0)) }

pub fn Movie.frame(self, scene: Size, percent: F64) -> List<Painted> {
  visible(@shapes(scene, percent))
}

pub fn visible(shapes: [Painted]) -> List<Painted> {
  panels = shapes.filter(shape => shape.figure is :panel and shape.opacity > 0.5)
  shapes.filter(shape => shape.opacity > 0.01 and not shape.is_behind(panels))
}

// A symbol is hidden if its center is, but a curve can pass behind a panel and still be seen.
fn Painted.is_behind(self, panels: [Painted]) -> Bool {
  spots: List<Spot> = match @figure {
    :panel => return false
    :strokes([curve]) if curve.size > 2 => curve
    else => [@box.center()]
  }

  spots.all(spot => panels.any(panel => panel.element > @element and panel.box.has(spot)))
}

fn Movie.painted(self, time: F64) -> List<Painted> {
  var shapes = List<Painted>()
  @root.paint(time, View {}, edit shapes)
  shapes
}

type Properties = Map<Text, Text>

type Element {
  id: Size,
  name: Text,
  properties: Properties,  // its attributes, with its styles and what it inherits
  text: Text = "",
  animations: List<Animation> = [],
  children: List<Element> = [],
}

type Animation { begin: F64, length: F64, properties: Properties }

type StyleRule { selector: List<Text>, declarations: Properties }

const inherited: List<Text> = [
  "fill", "stroke", "stroke-width", "color", "font-size", "text-anchor",
]

// A film has no `id`, which another film in the same page might have too.
const known_names = Set.of(
  """
    svg title desc style g rect path circle text tspan animate animatemotion
    xmlns viewbox role class x y width height rx cx cy r d transform display opacity color fill
    stroke stroke-width stroke-linecap stroke-linejoin stroke-opacity stroke-dasharray pathlength
    font font-family font-size font-style font-weight text-anchor
    attributename begin dur repeatcount from to values path keypoints keytimes keysplines calcmode
    """.words()
    .map(word => "{word}")
)

fn known(name: Str) -> Text {
  if not known_names.has(name) { panic("the viewer doesn't know {name}") }
  name
}

// The tokens that are left are in reverse order.
type Loader {
  tokens: List<html.Token>,
  rules: List<StyleRule> = [],
  cuts: Set<Int> = Set.of([0]),
  period: Int? = none,
  count: Size = 0,
}

// `around` has the classes of the elements that this one is inside.
fn Loader.element(edit self, tag: html.Tag, parent: Properties, around: [Text]) -> Element {
  @count += 1
  var element = Element {
    id: @count,
    name: known(tag.name),
    properties: @styled(tag, parent, around),
  }

  if tag.is_self_closing { return element }

  inside = around + [".{tag.get("class") else ""}"]
  loop {
    match @tokens.pop() else panic("{tag.name} isn't closed") {
      :start(child) if child.get("begin") is not none => element.animations.push(@animation(child))
      :start(child) => element.children.push(@element(child, element.properties, inside))
      :text(text) if tag.name == "style" => @rules.extend(style_rules(text))
      :text(text) => element.text.add(text)
      :end(name) if name == tag.name => return element
      :end(_) | :comment(_) => panic("{tag.name} isn't closed")
    }
  }
}

fn Loader.styled(self, tag: html.Tag, parent: Properties, around: [Text]) -> Properties {
  var properties = Properties()
  for name in inherited {
    if parent.get(name) is some(value) { properties[name] = value }
  }

  for (name, value) in tag.attributes { properties[known(name)] = value }

  names: List<Text> = [tag.name, ".{tag.get("class") else ""}"]
  for rule in @rules {
    last = rule.selector.size - 1
    if names.has(rule.selector[last]) and rule.selector[..last].all(class => around.has(class)) {
      for name, value in rule.declarations { properties[name] = value }
    }
  }

  properties
}

fn style_rules(sheet: Str) -> List<StyleRule> {
  sheet.split('}').filter_map(rule => {
    (selector, body) = rule.cut('{')
    var declarations = Properties()
    for declaration in (try body).split(';') {
      (name, some(value)) = declaration.cut(':') else panic("not a style: {declaration}")
      declarations[known(name.trim())] = value.trim()
      if name.trim() == "font" { declarations["font-size"] = value.trim().cut('p').0 }
    }

    StyleRule { selector: selector.words().map(word => "{word}"), declarations }
  })
}

fn Loader.animation(edit self, tag: html.Tag) -> Animation {
  properties = Map.of(tag.attributes, ((name, value)) => (known(name), copy value))
  (begin, length) =
    (milliseconds(text_of(properties, "begin")), milliseconds(text_of(properties, "dur")))
  if tag.get("repeatcount") != "indefinite" or length != (@period else length) {
    panic("the animations don't all loop together")
  }

  @period = length
  if tag.get("calcmode") == "discrete" {
    for key in numbers(text_of(properties, "keytimes")) {
      @cuts.add(begin + ((key * F64(length)).round().to_int() else panic("not a key time")))
    }

    @cuts.add(length)
  }

  _ = known(tag.name)
  Animation { begin: F64(begin), length: F64(length), properties }
}

fn milliseconds(time: Str) -> Int {
  time.strip_suffix("ms")?.to_int() else panic("not a time: {time}")
}

fn text_of(properties: Properties, name: Str) -> Str {
  properties.get(name) else panic("{name} is missing")
}

fn numbers(list: Str) -> List<F64> {
  list.replace(";", " ").words().map(word => word.to_float() else panic("not a number: {word}"))
}

fn Animation.progress(self, time: F64) -> F64 {
  loops = (time - @begin) / @length
  loops - loops.floor()
}

// Returns the word of its values that it has last jumped to.
fn Animation.word(self, time: F64) -> Text {
  passed = numbers(text_of(@properties, "keytimes")).count(key => key <= @progress(time))
  text_of(@properties, "values").split(';').get(passed - 1) else panic("the key times are wrong")
}

// Returns how far it has got through `values`, which it passes at its key times.
fn Animation.value(self, values: [F64], time: F64) -> F64 {
  keys = numbers(@properties.get("keytimes") else "0;1")
  progress = @progress(time)
  if keys.size != values.size or not keys.is_sorted() { panic("the key times are wrong") }
  next = keys.find_where(key => key > progress) else panic("the key times end early")
  var share = (progress - keys[next - 1]) / (keys[next] - keys[next - 1])
  if values[next] != values[next - 1] and @properties.get("calcmode") == "spline" {
    share = eased(numbers(text_of(@properties, "keysplines"))[4 * (next - 1)..4 * next], share)
  }

  values[next - 1] + share * (values[next] - values[next - 1])
}

// Returns the height of the spline with these two control points, at this share of its width.
fn eased(controls: [F64], share: F64) -> F64 {
  spline = [
    Spot { x: 0.0, y: 0.0 },
    Spot { x: controls[0], y: controls[1] },
    Spot { x: controls[2], y: controls[3] },
    Spot { x: 1.0, y: 1.0 },
  ]

  var low = 0.0, high = 1.0
  for _ in 0..30 {
    middle = (low + high) / 2.0
    if on_curve(spline, middle).x <= share { low = middle } else { high = middle }
  }

  on_curve(spline, low).y
}

// Each point moves by itself. A browser would jump between paths whose commands differ.
fn Animation.path(self, time: F64) -> Text {
  keys = text_of(@properties, "values").split(';').list()
  commands = keys.map(key => key.char_list().filter(c => c is 'a'..='z' | 'A'..='Z'))
  if not commands.all(each => each == commands[0]) { panic("the paths' commands differ") }

  paths = keys.map(key => subpaths(key))
  var path = ""
  for part, spots in paths[0] {
    for index in 0..spots.size {
      x = @value(paths.map(each => each[part][index].x), time)
      y = @value(paths.map(each => each[part][index].y), time)
      path.add("{if index == 0 { "M" } else { "L" }}{x.to_fixed(6)} {y.to_fixed(6)}")
    }
  }

  path
}

// How an element's own units map to the screen, and how faded it is.
data View { shift: Spot = Spot { x: 0.0, y: 0.0 }, scale: F64 = 1.0, opacity: F64 = 1.0 }

fn View.place(self, x: F64, y: F64) -> Spot {
  Spot { x: @shift.x + @scale * x, y: @shift.y + @scale * y }
}

fn View.transform(edit self, list: Str) {
  for operation in list.split(')').filter(each => not each.is_blank()) {
    (name, arguments) = operation.trim().cut('(')
    match (name, numbers(arguments else "")) {
      ("translate", [x, y]) => @shift = @place(x, y)
      ("scale", [factor]) if factor > 0.0 => @scale *= factor
      else => panic("the viewer doesn't know {operation}")
    }
  }
}

fn Element.paint(self, time: F64, take view: View, edit shapes: List<Painted>) {
  var now = Properties()  // the properties that are being animated
  for animation in @animations {
    if time < animation.begin { continue }
    given = animation.properties
    if given.get("path") is some(path) {
      spot = along(path, animation.value(numbers(text_of(given, "keypoints")), time))
      view.shift = view.place(spot.x, spot.y)
    } else if text_of(given, "attributename") == "d" {
      now["d"] = animation.path(time)
    } else if given.get("calcmode") == "discrete" {
      now[text_of(given, "attributename")] = animation.word(time)
    } else {
      values = if given.get("values") is some(list) {
        "{list}"
      } else {
        "{text_of(given, "from")};{text_of(given, "to")}"
      }

      now[text_of(given, "attributename")] = "{animation.value(numbers(values), time)}"
    }
  }

  if @get(now, "display") == "none" or @get(now, "visibility") == "hidden" { return }
  view.transform(@get(now, "transform") else "")
  view.opacity *= @number(now, "opacity", 1.0)
  if @name == "text" {
    @paint_text(view, edit shapes)
  } else if @name is "rect" | "circle" | "path" {
    shapes.extend(@shape(now, view))
  } else {
    for child in @children { child.paint(time, view, edit shapes) }
  }
}

fn Element.get(self, now: Properties, name: Str) -> Text? {
  now.get(name) else @properties.get(name)
}

fn Element.number(self, now: Properties, name: Str, default: F64 = 0.0) -> F64 {
  numbers(@get(now, name) else return default)[0]
}

fn Element.color(self, name: Str) -> Text {
  color = text_of(@properties, name)
  if color == "currentColor" { text_of(@properties, "color") } else { color }
}

// Returns nothing if it has no paint. A dashed path is a trail, which fades in as it grows here.
fn Element.shape(self, now: Properties, view: View) -> List<Painted> {
  is_filled = @color("fill") != "none"
  var opacity = view.opacity, color = @color("fill")
  (figure, spots): (Figure, List<Spot>) = match @name {
    "rect" => {
      (x, y) = (@number(now, "x"), @number(now, "y"))
      (
        :panel,
        [view.place(x, y), view.place(x + @number(now, "width"), y + @number(now, "height"))],
      )
    }
    "circle" => {
      (x, y, r) = (@number(now, "cx"), @number(now, "cy"), @number(now, "r"))
      (:disc, [view.place(x - r, y - r), view.place(x + r, y + r)])
    }
    else => {
      paths = subpaths(@get(now, "d") else panic("d is missing"))
        .map(path => path.map(spot => view.place(spot.x, spot.y)))
      if is_filled and paths is [path] and path.size > 2 {
        (:outline(path), path)
      } else {
        color = if @number(now, "stroke-width", 1.0) > 0.0 { @color("stroke") } else { "none" }
        opacity *= @number(now, "stroke-opacity", 1.0)
          * (1.0 - @number(now, "stroke-dashoffset").abs() / 100.0)
        (:strokes(paths), paths.flat_map(path => path))
      }
    }
  }

  box = box_around(spots)
  if color == "none" or (box.left == box.right and box.top == box.bottom) { return [] }
  thickness = if @color("stroke") == "none" {
    0.0
  } else {
    view.scale * @number(now, "stroke-width", 1.0)
  }

  [Painted { element: @id, figure, box, color, opacity, thickness }]
}

// Each span of a text is a shape of its own. A character is taken to be half as wide as the type
// size and a point half of that, as digits are in Times.
fn Element.paint_text(self, view: View, edit shapes: List<Painted>) {
  size = @number(Properties(), "font-size", 16.0) * view.scale
  spans: List<Element> = if @children.is_empty() { [self] } else { @children }
  widths =
    spans.map(span => size * (F64(span.text.char_count()) / 2.0 - F64(span.text.count(".")) / 4.0))
  start = view.place(@number(Properties(), "x"), @number(Properties(), "y"))
  var left = start.x
    - widths.sum() * match @properties.get("text-anchor") else "start" {
      "middle" => 0.5
      "end" => 1.0
      else => 0.0
    }

  for index, span in spans {
    box = Box { left, top: start.y - 0.66 * size, right: left + widths[index], bottom: start.y }
    color = span.color("fill")
    if color != "none" and not span.text.is_empty() {
      shapes.push(Painted {
        element: span.id,
        figure: :words(span.text, size),
        box,
        color,
        opacity: view.opacity,
      })
    }

    left = box.right
  }
}

// Each curve is made of this many straight `pieces`.
fn subpaths(path: Str, pieces: Size = 4) -> List<List<Spot>> {
  var spaced = ""
  for c in path.chars {
    spaced.add(if c is 'a'..='z' | 'A'..='Z' { "|{c}" } else { "{c}" })
  }

  var paths = List<List<Spot>>(), pen = Spot { x: 0.0, y: 0.0 }
  for command in spaced.trim_prefix("|").split('|') {
    given = numbers(command[1..])
    pairs = given.chunks(2).filter_map(pair => Spot { x: pair[0], y: try pair.get(1) })
    spots: List<Spot> = match (command[..1], given.size) {
      ("M" | "L", 2) | ("z", 0) => pairs
      ("C", 6) => flattened(pen, pairs, pieces)
      ("c", 6) =>
        flattened(pen, pairs.map(step => Spot { x: pen.x + step.x, y: pen.y + step.y }), pieces)
      ("h", 1) => [Spot { ..pen, x: pen.x + given[0] }]
      ("v", 1) => [Spot { ..pen, y: pen.y + given[0] }]
      else => panic("the viewer doesn't know {command}")
    }

    if command.starts_with("M") { paths.push([]) }
    paths[paths.size - 1].extend(spots)
    pen = spots.last() else pen
  }

  paths
}

fn flattened(start: Spot, controls: [Spot], pieces: Size) -> List<Spot> {
  curve = [start, controls[0], controls[1], controls[2]]
  List.filled_by(pieces, i => on_curve(curve, F64(i + 1) / F64(pieces)))
}

fn on_curve(curve: [Spot; 4], share: F64) -> Spot {
  middle = curve[1].toward(curve[2], share)
  first = curve[0].toward(curve[1], share).toward(middle, share)
  first.toward(middle.toward(curve[2].toward(curve[3], share), share), share)
}

// Returns the point that's this share of the path's length along it.
fn along(path: Str, share: F64) -> Spot {
  spots = subpaths(path, pieces: if 0.0 < share < 1.0 { 50 } else { 1 })[0]
  lengths = List.filled_by(spots.size - 1, i => spots[i].distance(spots[i + 1]))
  var left = share * lengths.sum()
  for i, length in lengths {
    if left < length { return spots[i].toward(spots[i + 1], left / length) }
    left -= length
  }

  spots[spots.size - 1]
}

fn Spot.toward(self, other: Spot, share: F64) -> Spot {
  Spot { x: @x + share * (other.x - @x), y: @y + share * (other.y - @y) }
}

const sample = `
  <svg><style>.a { color: #112233 } .a text { font: 10px serif; fill: currentColor }</style>
  <g class='a' display='none' transform='translate(100 0) scale(2)'>
    <animate attributeName='display' values='inline;none' keyTimes='0;0.5' calcMode='discrete'
      begin='1000ms' dur='4000ms' repeatCount='indefinite'/>
    <animate attributeName='opacity' values='1;1;0;0' keyTimes='0;0.25;0.5;1'
      begin='1000ms' dur='4000ms' repeatCount='indefinite'/>
    <g><animateMotion path='M0 0C0 0 30 0 30 0' keyPoints='0;1;1' keyTimes='0;0.25;1'
      begin='1000ms' dur='4000ms' repeatCount='indefinite'/><text x='5' y='50'>12</text></g>
  </g></svg>
  `

test "the viewer shows, styles, moves and fades a shape" {
  movie = Movie.new(sample)
  expect movie.cuts == [0, 1000, 3000, 4000]
  expect movie.frame(0, 50.0).is_empty()
    and movie.frame(2, 50.0).is_empty()
    and movie.still().is_empty()
  expect movie.frame(1, 0.0) is [first]
    and first.box.left == 110.0
    and first.box.bottom == 100.0
    and first.color == "#112233"
    and first.figure == :words("12", 20.0)
  expect movie.frame(1, 75.0) is [later] and later.box.left == 170.0 and later.opacity == 0.5
  expect movie.frame(1, 100.0).is_empty()
}

test "a shape moves along a curve by its length, and eases" {
  expect along("M0 0C0 0 0 0 80 0", 0.5).distance(Spot { x: 40.0, y: 0.0 }) < 0.001

  // This is CSS's ease-in.
  expect (eased([0.42, 0.0, 1.0, 1.0], 0.5) - 0.3154).abs() < 0.001
}

test "a panel hides only what's behind it" {
  (panel, dot) = ("<rect width='9' height='9'/>", "<circle cx='5' cy='5' r='1'/>")
  expect Movie.new("<svg>{panel}{dot}</svg>").still().size == 2
  expect Movie.new("<svg>{dot}{panel}</svg>").still().size == 1
}
