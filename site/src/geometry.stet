// Shapes on the map. Coordinates are whole decimeters from the center of the town, with y pointing
// south, so that areas and distances can be compared exactly.

pub const units_per_meter = 10

// The map is a square, which reaches this far from the center on each side.
pub const map_radius = 1000

pub data Point { x: Int = 0, y: Int = 0 }

pub type Quarters = Int where 0 <= it < 4

pub const center = Point {}

pub fn Point.plus(self, other: Point) -> Point { Point { x: @x + other.x, y: @y + other.y } }
pub fn Point.minus(self, other: Point) -> Point { Point { x: @x - other.x, y: @y - other.y } }

// The point that's `percent` of the way from this one to the other. It may be beyond either.
pub fn Point.toward(self, other: Point, percent: Int) -> Point {
  Point { x: @x + (other.x - @x) * percent / 100, y: @y + (other.y - @y) * percent / 100 }
}

// Where this point goes when the map is turned clockwise about its center.
pub fn Point.turned(self, quarters: Quarters) -> Point {
  match quarters {
    0 => self
    1 => Point { x: -@y, y: @x }
    2 => Point { x: -@x, y: -@y }
    else => Point { x: @y, y: -@x }
  }
}

// The straight distance, rounded down.
pub fn Point.distance_to(self, other: Point) -> Int {
  spec squared = (@x - other.x) * (@x - other.x) + (@y - other.y) * (@y - other.y)
  claim result >= 0 and result * result <= squared < (result + 1) * (result + 1)

  gap = @minus(other)
  (gap.x * gap.x + gap.y * gap.y).isqrt()
}

// Four corners, in clockwise order.
pub data Quad { a: Point, b: Point, c: Point, d: Point }

pub fn Quad.corners(self) -> List<Point> { [@a, @b, @c, @d] }

pub fn Quad.middle(self) -> Point {
  Point { x: (@a.x + @b.x + @c.x + @d.x) / 4, y: (@a.y + @b.y + @c.y + @d.y) / 4 }
}

pub fn Quad.turned(self, quarters: Quarters) -> Quad {
  Quad {
    a: @a.turned(quarters),
    b: @b.turned(quarters),
    c: @c.turned(quarters),
    d: @d.turned(quarters),
  }
}

// A point inside, given in percent of the way from `a` toward `b`, and from `a` toward `d`.
pub fn Quad.at(self, across: Int, down: Int) -> Point {
  @a.toward(@b, across).toward(@d.toward(@c, across), down)
}

pub fn Quad.part(self, left: Int, top: Int, right: Int, bottom: Int) -> Quad {
  Quad { a: @at(left, top), b: @at(right, top), c: @at(right, bottom), d: @at(left, bottom) }
}

// This is half the cross product of the diagonals, and the claim is the usual shoelace formula.
pub fn Quad.area(self) -> Int {
  claim result == (cross(@a, @b) + cross(@b, @c) + cross(@c, @d) + cross(@d, @a)).abs() / 2

  (first, second) = (@c.minus(@a), @d.minus(@b))
  (first.x * second.y - first.y * second.x).abs() / 2
}

spec fn cross(from: Point, to: Point) -> Int { from.x * to.y - from.y * to.x }

spec fn is_on_map(point: Point) -> Bool {
  -map_radius <= point.x <= map_radius and -map_radius <= point.y <= map_radius
}

// A pair is matched before its maps are turned, so turning mustn't spoil the match.
pub proof fn turning_keeps_size_and_distance(quad: Quad, quarters: Quarters) {
  require is_on_map(quad.a) and is_on_map(quad.b) and is_on_map(quad.c) and is_on_map(quad.d)
  claim quad.turned(quarters).area() == quad.area()
  claim quad.turned(quarters).middle().distance_to(center) == quad.middle().distance_to(center)
}

pub fn whole_meters(units: Int) -> Int { (units + units_per_meter / 2) / units_per_meter }
