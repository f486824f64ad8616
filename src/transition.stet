// Animates one step. Its terms are highlighted in the old line, the rest of the line drops into
// place below, and then the highlighted terms fly down to join it, leaving trails.
import markup
import ./chapter { Relation }
import ./comparison { Comparison }
import ./drawing
import ./equation { Equation }
import ./flight { Flight }
import ./geometry { Point }
import ./highlight { Trail }
import ./motion { Motion }
import ./route { Route }
import ./schedule { fading_away, flying, making_way }
import ./step { Move }
import ./timeline { Scene, Span }
import ./typeset { Row, typeset }

pub data Line { row: Row, relation: Relation }

// The line as it stands, with its own sign. The equation has to be numbered.
pub fn Line.of(equation: Equation) -> Line {
  Line { row: typeset(equation), relation: :states(equation.comparison) }
}

pub fn Line.picture(self) -> Html { drawing.row(@row, @relation) }

// Draws the step with its old line at the origin, and the new one `pitch` below. At the end, all
// but the new line is cleared away.
pub fn transition(scene: Scene, before: Line, after: Line, motion: Motion, pitch: Int) -> Html {
  (move, route) = (motion.move, motion.route)
  chips: List<Html> = motion.chips.map(chip => drawing.chip(chip, move))
  trails: List<Html> = motion.trails.map(each => trail(scene, each, move, route))
  flying_chips: List<Html> = motion.trails.map(each => flying_chip(scene, each, move, route))
  strikes: List<Html> = motion.struck.map(drawing.strike)
  old_line = before.picture()
  down = Point { x: 0, y: pitch }
  sign_chips: List<Html> = if motion.turns_sign {
    [drawing.sign_chip(), scene.move(making_way, down, drawing.sign_chip())]
  } else {
    []
  }

  highlights: Html = "{trails}{chips}{flying_chips}{sign_chips}"
  sign = if motion.turns_sign {
    turning_over(scene, before.row.comparison, after.row.comparison)
  } else {
    relation(scene, before.relation, after.relation)
  }

  backdrop = if motion.newcomer is some(newcomer) {
    Html.join([
      scene.fade_in(
        schedule.newcomer_in,
        "{highlights}{drawing.glyph(newcomer.look, newcomer.center)}",
      ),
      old_line,
    ])
  } else {
    Html.join([scene.fade_in(schedule.highlighting, highlights), old_line])
  }

  Html.join([
    scene.fade_out(
      schedule.clearing,
      "{backdrop}{scene.fade_in(schedule.striking, Html.join(strikes))}",
    ),
    scene.move(making_way, down, sign),
    flights(scene, motion.flights, making_way),
    flights(scene, motion.flights, flying),
  ])
}

// The sign has dropped into the new line by then, so it's in the clear while the terms fly.
fn turning_over(scene: Scene, before: Comparison, after: Comparison) -> Html {
  drawing.turning_sign(
    before,
    scene.reshape(drawing.path_of(before), drawing.path_of(after), flying),
  )
}

fn relation(scene: Scene, before: Relation, after: Relation) -> Html {
  match (before, after) {
    (_, _) if before == after => drawing.relation(after)
    else => {
      // A check is a question from its first step until both sides are known.
      span = if after is :asks(_) { making_way } else { schedule.settling }
      Html.join([
        scene.fade_out(span, drawing.relation(before)),
        scene.fade_in(span, drawing.relation(after)),
      ])
    }
  }
}

// Draws the flights of this span. The glyphs that show in the same way share their fades.
fn flights(scene: Scene, all: [Flight], span: Span) -> Html {
  var layers = List<Html>()
  for fades, group in all.filter(each => each.span == span).group_by(each => each.fades()) {
    var layer = Html.join(group.map(each => flight(scene, each)))
    if fades.coming is some(coming) { layer = scene.fade_in(coming, layer) }
    if fades.going is some(going) { layer = scene.fade_out(going, layer) }
    layers.push(layer)
  }

  scene.fade_in(schedule.setting_off(span), Html.join(layers))
}

fn flight(scene: Scene, shown: Flight) -> Html {
  glyph = drawing.glyph(shown.look, shown.from)
  sliding = scene.move(shown.span, shown.straight_shift, glyph, :straight)
  scene.move(shown.span, shown.curved_shift(), sliding, shown.route)
}

fn trail(scene: Scene, shown: Trail, move: Move, route: Route) -> Html {
  path = route.path(shown.from.bounds.center(), shown.to.bounds.center())
  color = drawing.accent_of(move, shown.from.action).strong
  growing = scene.change("stroke-dashoffset", 100, 0, flying)
  line: Html = "<path d='{path}' pathLength='100' stroke-dasharray='100 200' fill='none' stroke='{color}' stroke-width='4' stroke-opacity='0.6'>{growing}</path>"
  if shown.fades { scene.fade_out(fading_away, line) } else { line }
}

// The chip changes size about its center as it moves.
fn flying_chip(scene: Scene, shown: Trail, move: Move, route: Route) -> Html {
  shift = shown.to.bounds.center().minus(shown.from.bounds.center())
  from = drawing.chip_box(shown.from)
  to = drawing.chip_box(shown.to).moved(Point { x: -shift.x, y: -shift.y })
  resizing: Html = if from == to {
    ""
  } else {
    Html.join([
      scene.change("x", from.left, to.left, flying),
      scene.change("y", from.top, to.top, flying),
      scene.change("width", from.width(), to.width(), flying),
      scene.change("height", from.height(), to.height(), flying),
    ])
  }

  chip = scene.move(flying, shift, drawing.chip(shown.from, move, resizing), route)
  if shown.fades { scene.fade_out(fading_away, chip) } else { chip }
}
