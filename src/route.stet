// The paths along which things move from one place to another.
import ./curve { cubic, inverse }
import ./geometry { Point, origin }

// The two curves keep their sideways travel between the lines, and arrive straight down.
pub type Route = from_a_line | from_between_lines | straight

fn Route.controls(self, from: Point, to: Point) -> (Point, Point) {
  drop = (to.y - from.y) * 2 / 3
  match self {
    :from_a_line => (Point { x: from.x, y: from.y + drop }, Point { x: to.x, y: to.y - drop })
    :from_between_lines => (Point { x: to.x, y: from.y }, Point { x: to.x, y: from.y })
    :straight => (from, to)
  }
}

pub fn Route.path(self, from: Point, to: Point) -> Text {
  (first, second) = @controls(from, to)
  "M{from.x} {from.y}C{first.x} {first.y} {second.x} {second.y} {to.x} {to.y}"
}

const curve_pieces = 32

// Returns the points at these shares of the way from the origin. A viewer measures that by length.
pub fn Route.points(self, to: Point, shares: [F64]) -> List<Point> {
  if to == origin { return List.filled(shares.size, origin) }

  (first, second) = @controls(origin, to)
  xs = [origin, first, second, to].map(point => F64(point.x))
  ys = [origin, first, second, to].map(point => F64(point.y))
  var lengths: List<F64> = [0.0]
  for piece in 0..curve_pieces {
    (start, end) = (F64(piece) / F64(curve_pieces), F64(piece + 1) / F64(curve_pieces))
    (across, down) = (cubic(xs, end) - cubic(xs, start), cubic(ys, end) - cubic(ys, start))
    lengths.push(lengths[piece] + (across * across + down * down).sqrt())
  }

  shares.map(share => {
    along = inverse(lengths, share * lengths[curve_pieces])
    Point { x: nearest(cubic(xs, along)), y: nearest(cubic(ys, along)) }
  })
}

fn nearest(value: F64) -> Int { value.round().to_int() else panic("a route is finite") }
