// The shape of a claim. It's kept in whole units, so that what's said of it can be proved.

pub const least_reach = 6
pub const most_reach = 24

pub type Coordinate = Int where -1000 <= it <= 1000
pub type Reach = Int where least_reach <= it <= most_reach

// A claim can have any reach from 6 to 24, and no other.
claim every reach in 0..100 { (Reach.of(reach) is not none) == (6 <= reach <= 24) }

pub data Point { x: Coordinate, y: Coordinate }

pub fn Point.squared_distance(self, other: Point) -> Int {
  (@x - other.x) * (@x - other.x) + (@y - other.y) * (@y - other.y)
}

pub data Circle { center: Point, reach: Reach }

pub fn Circle.contains(self, point: Point) -> Bool {
  // A point that's on the border is outside, since two claims may touch there.
  spec across = point.x - @center.x
  spec down = point.y - @center.y
  claim result == (across * across + down * down < @reach * @reach)

  @center.squared_distance(point) < @reach * @reach
}

pub fn Circle.is_clear_of(self, other: Circle) -> Bool {
  // Two claims may touch, and needn't leave any gap.
  spec across = other.center.x - @center.x
  spec down = other.center.y - @center.y
  spec span = @reach + other.reach
  claim result == (across * across + down * down >= span * span)

  @center.squared_distance(other.center) >= (@reach + other.reach) * (@reach + other.reach)
}

pub proof fn nothing_is_in_both(a: Circle, b: Circle, point: Point) {
  claim if a.is_clear_of(b) { not (a.contains(point) and b.contains(point)) }

  if a.contains(point) and b.contains(point) {
    (ax, ay) = (point.x - a.center.x, point.y - a.center.y)
    (bx, by) = (b.center.x - point.x, b.center.y - point.y)
    triangle_inequality(ax, ay, a.reach, bx, by, b.reach)
  }
}

// A step that's shorter than r, and then one that's shorter than s, go less far than r + s.
proof fn triangle_inequality(ax: Int, ay: Int, r: Int, bx: Int, by: Int, s: Int) {
  require r > 0 and ax * ax + ay * ay < r * r
  require s > 0 and bx * bx + by * by < s * s
  claim (ax + bx) * (ax + bx) + (ay + by) * (ay + by) < (r + s) * (r + s)

  (a, b, dot, cross) = (ax * ax + ay * ay, bx * bx + by * by, ax * bx + ay * by, ax * by - ay * bx)

  // Lagrange's identity bounds the dot product by the two lengths.
  prove dot * dot + cross * cross == a * b
  smaller_product(a, b, r * r, s * s)
  smaller_root(dot, cross, r * s)
}

proof fn smaller_product(a: Int, b: Int, c: Int, d: Int) {
  require 0 <= a < c and 0 <= b < d
  claim a * b < c * d
}

proof fn smaller_root(x: Int, y: Int, limit: Int) {
  require limit > 0 and x * x + y * y < limit * limit
  claim x < limit
}
