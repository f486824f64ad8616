// Points and rectangles, in whatever units their user has. y grows downward.

pub data Point { x: Int, y: Int }

pub const origin = Point { x: 0, y: 0 }

pub fn Point.plus(self, other: Point) -> Point { Point { x: @x + other.x, y: @y + other.y } }

pub fn Point.minus(self, other: Point) -> Point { Point { x: @x - other.x, y: @y - other.y } }

pub data Bounds { left: Int, top: Int, right: Int, bottom: Int }

pub fn Bounds.union(self, other: Bounds) -> Bounds {
  Bounds {
    left: min(@left, other.left),
    top: min(@top, other.top),
    right: max(@right, other.right),
    bottom: max(@bottom, other.bottom),
  }
}

pub fn Bounds.moved(self, shift: Point) -> Bounds {
  Bounds {
    left: @left + shift.x,
    top: @top + shift.y,
    right: @right + shift.x,
    bottom: @bottom + shift.y,
  }
}

pub fn Bounds.grown(self, margin: Int) -> Bounds {
  Bounds {
    left: @left - margin,
    top: @top - margin,
    right: @right + margin,
    bottom: @bottom + margin,
  }
}

pub fn Bounds.width(self) -> Int { @right - @left }

pub fn Bounds.height(self) -> Int { @bottom - @top }

pub fn Bounds.center(self) -> Point { Point { x: (@left + @right) / 2, y: (@top + @bottom) / 2 } }

pub fn Bounds.overlaps(self, other: Bounds) -> Bool {
  @left < other.right and other.left < @right and @top < other.bottom and other.top < @bottom
}
