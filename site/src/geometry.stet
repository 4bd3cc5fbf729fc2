// Shapes on the map. Coordinates are whole decimeters from the center of the town, with y pointing
// south, so that areas and distances can be compared exactly.

pub const units_per_meter = 10

// The map is a square, which reaches this far from the center on each side.
pub const map_radius = 1000

pub data Point { x: Int = 0, y: Int = 0 }

pub type Quarters = Int where 0 <= it < 4

pub const center = Point {}

pub fn Point.plus(self, other: Point) -> Point { Point { x: @x + other.x, y: @y + other.y } }
pub fn Point.minus(self, other: Point) -> Point { Point { x: @x - other.x, y: @y - other.y } }
fn Point.dot(self, other: Point) -> Int { @x * other.x + @y * other.y }

// The point that's `percent` of the way from this one to the other. It may be beyond either.
pub fn Point.toward(self, other: Point, percent: Int) -> Point {
  Point { x: @x + (other.x - @x) * percent / 100, y: @y + (other.y - @y) * percent / 100 }
}

// Where this point goes when the map is turned clockwise about its center.
pub fn Point.turned(self, quarters: Quarters) -> Point {
  match quarters {
    0 => self
    1 => Point { x: -@y, y: @x }
    2 => Point { x: -@x, y: -@y }
    else => Point { x: @y, y: -@x }
  }
}

pub fn Point.is_on_map(self) -> Bool {
  -map_radius <= @x <= map_radius and -map_radius <= @y <= map_radius
}

pub spec fn squared_distance(a: Point, b: Point) -> Int {
  (a.x - b.x) * (a.x - b.x) + (a.y - b.y) * (a.y - b.y)
}

// The straight distance, rounded down.
pub fn Point.distance_to(self, other: Point) -> Int {
  claim result >= 0
    and result * result <= squared_distance(self, other) < (result + 1) * (result + 1)

  gap = @minus(other)
  (gap.x * gap.x + gap.y * gap.y).isqrt()
}

// A straight line with two ends.
pub data Stretch { from: Point, to: Point }

// The square of `whole` times the distance to the spot that's `part / whole` of the way along.
spec fn Stretch.scaled_gap(self, point: Point, part: Int, whole: Int) -> Int {
  x = whole * (point.x - @from.x) - part * (@to.x - @from.x)
  y = whole * (point.y - @from.y) - part * (@to.y - @from.y)
  x * x + y * y
}

// The distance to the stretch's nearest spot, rounded down.
pub fn Stretch.distance_to(self, point: Point) -> Int {
  claim result >= 0 and result * result <= @squared_gap(point) < (result + 1) * (result + 1)

  (run, gap) = (@to.minus(@from), point.minus(@from))
  (along, span) = (gap.dot(run), run.dot(run))
  if along <= 0 { return point.distance_to(@from) }
  if along >= span { return point.distance_to(@to) }
  across = (run.x * gap.y - run.y * gap.x).abs()
  (across * across / span).isqrt()
}

// How far the point is along the stretch's line, and to one side of it, both times its length.
spec fn Stretch.along(self, point: Point) -> Int {
  (point.x - @from.x) * (@to.x - @from.x) + (point.y - @from.y) * (@to.y - @from.y)
}

spec fn Stretch.across(self, point: Point) -> Int {
  (@to.x - @from.x) * (point.y - @from.y) - (@to.y - @from.y) * (point.x - @from.x)
}

// The square of the distance to the nearest spot, rounded down, as the next two lemmas show.
spec fn Stretch.squared_gap(self, point: Point) -> Int {
  span = squared_distance(@to, @from)
  if @along(point) <= 0 { return squared_distance(point, @from) }
  if @along(point) >= span { return squared_distance(point, @to) }
  @across(point) * @across(point) / span
}

// No spot on the stretch is nearer than that.
pub proof fn no_spot_is_nearer(stretch: Stretch, point: Point, part: Int, whole: Int) {
  require 0 <= part <= whole
  claim stretch.squared_gap(point) * whole * whole <= stretch.scaled_gap(point, part, whole)

  spec span = squared_distance(stretch.to, stretch.from)
  spec along = stretch.along(point)
  spec across = stretch.across(point)
  spec gap = stretch.scaled_gap(point, part, whole)
  spec rest = whole - part
  if along <= 0 {
    prove gap
      == squared_distance(point, stretch.from) * whole * whole
        - 2 * whole * part * along
        + part * part * span
  } else if along >= span {
    prove gap
      == squared_distance(point, stretch.to) * whole * whole
        + 2 * whole * rest * (along - span)
        + rest * rest * span
    prove whole * rest * (along - span) >= 0 and rest * rest * span >= 0
  } else {
    prove gap * span
      == across * across * whole * whole
        + (whole * along - part * span) * (whole * along - part * span)
    scale_down(across * across, span, whole * whole, gap)
  }
}

proof fn scale_down(top: Int, span: Int, scale: Int, gap: Int) {
  require top >= 0 and span > 0 and scale >= 0 and gap * span >= top * scale
  claim top / span * scale <= gap
}

// And one spot is that near.
pub proof fn a_spot_is_that_near(stretch: Stretch, point: Point) {
  spec whole = max(squared_distance(stretch.to, stretch.from), 1)
  spec part = max(0, min(stretch.along(point), whole))
  claim stretch.scaled_gap(point, part, whole) < (stretch.squared_gap(point) + 1) * whole * whole

  spec along = stretch.along(point)
  spec across = stretch.across(point)
  spec gap = stretch.scaled_gap(point, part, whole)
  if 0 < along < squared_distance(stretch.to, stretch.from) {
    prove whole == squared_distance(stretch.to, stretch.from) and part == along
    prove gap == across * across * whole
  }
}

pub fn Stretch.length(self) -> Int { @from.distance_to(@to) }

// How far along the stretch its nearest spot is.
pub fn Stretch.distance_along(self, point: Point) -> Int {
  (point.minus(@from).dot(@to.minus(@from)) / @length()).clamp(0, @length())
}

pub proof fn turning_keeps_distance_to(stretch: Stretch, point: Point, quarters: Quarters) {
  require stretch.from.is_on_map() and stretch.to.is_on_map() and point.is_on_map()

  spec turned = Stretch { from: stretch.from.turned(quarters), to: stretch.to.turned(quarters) }
  claim turned.distance_to(point.turned(quarters)) == stretch.distance_to(point)

  prove turned.along(point.turned(quarters)) == stretch.along(point)
  prove turned.squared_gap(point.turned(quarters)) == stretch.squared_gap(point)
}

// Four corners, in clockwise order.
pub data Quad { a: Point, b: Point, c: Point, d: Point }

pub fn Quad.corners(self) -> List<Point> { [@a, @b, @c, @d] }

pub fn Quad.is_on_map(self) -> Bool {
  @a.is_on_map() and @b.is_on_map() and @c.is_on_map() and @d.is_on_map()
}

pub fn Quad.middle(self) -> Point {
  // It's less than a unit, each way, from the average of the corners.
  claim (4 * result.x - (@a.x + @b.x + @c.x + @d.x)).abs() < 4
  claim (4 * result.y - (@a.y + @b.y + @c.y + @d.y)).abs() < 4

  Point { x: (@a.x + @b.x + @c.x + @d.x) / 4, y: (@a.y + @b.y + @c.y + @d.y) / 4 }
}

pub fn Quad.turned(self, quarters: Quarters) -> Quad {
  Quad {
    a: @a.turned(quarters),
    b: @b.turned(quarters),
    c: @c.turned(quarters),
    d: @d.turned(quarters),
  }
}

// A point inside, given in percent of the way from `a` toward `b`, and from `a` toward `d`.
pub fn Quad.at(self, across: Int, down: Int) -> Point {
  @a.toward(@b, across).toward(@d.toward(@c, across), down)
}

pub fn Quad.part(self, left: Int, top: Int, right: Int, bottom: Int) -> Quad {
  Quad { a: @at(left, top), b: @at(right, top), c: @at(right, bottom), d: @at(left, bottom) }
}

// This is half the cross product of the diagonals, and the claim is the usual shoelace formula.
pub fn Quad.area(self) -> Int {
  claim result == (cross(@a, @b) + cross(@b, @c) + cross(@c, @d) + cross(@d, @a)).abs() / 2

  (first, second) = (@c.minus(@a), @d.minus(@b))
  (first.x * second.y - first.y * second.x).abs() / 2
}

spec fn cross(from: Point, to: Point) -> Int { from.x * to.y - from.y * to.x }

pub proof fn turning_keeps_size_and_distance(quad: Quad, quarters: Quarters) {
  require quad.is_on_map()
  claim quad.turned(quarters).area() == quad.area()
  claim quad.turned(quarters).middle().distance_to(center) == quad.middle().distance_to(center)
}

pub proof fn turning_keeps_halfway(a: Point, b: Point, quarters: Quarters) {
  require a.is_on_map() and b.is_on_map()
  claim a.turned(quarters).toward(b.turned(quarters), 50) == a.toward(b, 50).turned(quarters)
}

// No spot is nearer to both points than the one that's halfway between them.
pub proof fn no_spot_is_near_both(a: Point, b: Point, spot: Point) {
  claim 2 * (squared_distance(spot, a) + squared_distance(spot, b)) >= squared_distance(a, b)

  spec x = 2 * spot.x - a.x - b.x
  spec y = 2 * spot.y - a.y - b.y
  prove 2 * (squared_distance(spot, a) + squared_distance(spot, b))
    == squared_distance(a, b) + x * x + y * y
}

// Whether this is the straight distance between the points, to the nearest meter.
pub spec fn are_meters_apart(a: Point, b: Point, meters: Int) -> Bool {
  (least, most) = (10 * meters - 5, 10 * meters + 5)
  least * least <= squared_distance(a, b) < most * most
}

pub fn Point.meters_to(self, other: Point) -> Int {
  claim every meters in 1..=Int.max_value() {
    are_meters_apart(self, other, meters) == (meters == result)
  }

  whole_meters(@distance_to(other))
}

pub fn whole_meters(units: Int) -> Int { (units + units_per_meter / 2) / units_per_meter }
