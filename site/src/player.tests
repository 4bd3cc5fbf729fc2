// A player for page tests, who knows only what's drawn.
import test_tabs { BrowserTab, css }
import ./geometry { Point }

pub fn read_points(text: Str) -> List<Point> {
  text.split(' ').list().map(pair => {
    (x, y) = pair.cut(',')
    Point { x: x.to_int() else panic("no x"), y: y?.to_int() else panic("no y") }
  })
}

pub fn drawn_route(tab: BrowserTab, style: Str) -> List<Point> {
  read_points(tab.attribute(css(".route-{style} .line"), "points") else panic("there's no route"))
}

pub fn point_at(tab: BrowserTab, point: Point) {
  size = tab.bounding_box(css(".board")).width
  (x, y) = (F64(point.x + 1000) / 2000.0, F64(point.y + 1000) / 2000.0)
  tab.point_at(css(".board"), x * size, y * size)
}

pub fn click_at(tab: BrowserTab, point: Point) {
  point_at(tab, point)
  tab.pointer_down()
  tab.pointer_up()
}

// Presses the arrow keys that lead along these points.
pub fn walk_by_keys(tab: BrowserTab, points: [Point]) {
  for i in 1..points.size {
    gap = points[i].minus(points[i - 1])
    across = if gap.x > 0 { "right" } else { "left" }
    along = if gap.y > 0 { "down" } else { "up" }
    tab.press(if gap.x.abs() > gap.y.abs() { across } else { along })
  }
}

pub fn meters_along(points: [Point]) -> Int {
  var meters = 0.0
  for i in 1..points.size {
    gap = points[i].minus(points[i - 1])
    meters += (F64(gap.x).hypot(F64(gap.y)) / 10.0).round()
  }

  meters.to_int_clamped()
}
