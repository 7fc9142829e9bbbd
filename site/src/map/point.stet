// A point on the map, or the way from one point to another.

pub data Point { x: F64 = 0.0, y: F64 = 0.0 }

pub fn Point.plus(self, other: Point) -> Point { Point { x: @x + other.x, y: @y + other.y } }

pub fn Point.minus(self, other: Point) -> Point { Point { x: @x - other.x, y: @y - other.y } }

pub fn Point.times(self, factor: F64) -> Point { Point { x: @x * factor, y: @y * factor } }

pub fn Point.length(self) -> F64 { (@x * @x + @y * @y).sqrt() }

pub fn Point.angle(self) -> F64 { @y.atan2(@x) }

// A way of no length has no direction, so it's taken to point right.
pub fn Point.with_length(self, length: F64) -> Point {
  if @length() < 1e-9 { Point { x: length } } else { @times(length / @length()) }
}

pub fn Point.rotated(self, angle: F64) -> Point {
  Point { x: @x * angle.cos() - @y * angle.sin(), y: @x * angle.sin() + @y * angle.cos() }
}

pub fn middle(points: [Point]) -> Point {
  var total = Point {}
  for point in points { total = total.plus(point) }
  total.times(1.0 / F64(max(points.size, 1)))
}

pub data Frame { corner: Point, size: Point }

// The smallest frame that has all the points, with a margin on every side.
pub fn Frame.around(points: [Point], margin: F64 = 0.0) -> Frame {
  var low = points.first() else Point {}
  var high = low
  for point in points {
    low = Point { x: min(low.x, point.x), y: min(low.y, point.y) }
    high = Point { x: max(high.x, point.x), y: max(high.y, point.y) }
  }

  border = Point { x: margin, y: margin }
  Frame { corner: low.minus(border), size: high.minus(low).plus(border.times(2.0)) }
}

fn Frame.far_corner(self) -> Point { @corner.plus(@size) }

pub fn Frame.holds(self, point: Point) -> Bool {
  @corner.x <= point.x <= @far_corner().x and @corner.y <= point.y <= @far_corner().y
}

pub fn Frame.grown_to(self, points: [Point]) -> Frame {
  Frame.around(points + [@corner, @far_corner()])
}

// Grows the frame about its middle, until it's `shape` times as wide as it's high.
pub fn Frame.with_shape(self, shape: F64) -> Frame {
  size = Point { x: max(@size.x, @size.y * shape), y: max(@size.y, @size.x / shape) }
  Frame { corner: @corner.minus(size.minus(@size).times(0.5)), size }
}
