// A player for page tests.
import random
import test_tabs { BrowserTab, css, open_tab }
import ./geometry { Point }
import ./matchmaker
import ./round { Round, waypoints }

pub fn start() -> BrowserTab { open_tab("/?evening=7") }

pub fn first_round() -> Round {
  var rng = random.new(7)
  Round { trial: matchmaker.find_pair(edit rng, :closed).meaningful, turn: 1, look: 7 }
}

pub fn best_way() -> List<Point> {
  waypoints(first_round().town(), first_round().trial.day_route)
}

pub fn read_points(text: Str) -> List<Point> {
  text.split(' ').list().map(pair => {
    (x, y) = pair.cut(',')
    Point { x: x.to_int() else panic("no x"), y: y?.to_int() else panic("no y") }
  })
}

pub fn drawn_route(tab: BrowserTab, style: Str) -> List<Point> {
  read_points(tab.attribute(css(".route-{style} .line"), "points") else panic("there's no route"))
}

pub fn point_at(tab: BrowserTab, point: Point) {
  size = tab.bounding_box(css(".board")).width
  (x, y) = (F64(point.x + 1000) / 2000.0, F64(point.y + 1000) / 2000.0)
  tab.point_at(css(".board"), x * size, y * size)
}

pub fn click_at(tab: BrowserTab, point: Point) {
  point_at(tab, point)
  tab.pointer_down()
  tab.pointer_up()
}

// Presses the arrow keys that lead along these points.
pub fn walk_by_keys(tab: BrowserTab, points: [Point]) {
  for i in 1..points.size {
    gap = points[i].minus(points[i - 1])
    across = if gap.x > 0 { "right" } else { "left" }
    along = if gap.y > 0 { "down" } else { "up" }
    tab.press(if gap.x.abs() > gap.y.abs() { across } else { along })
  }
}

pub fn meters_along(points: [Point]) -> Int {
  var meters = 0.0
  for i in 1..points.size {
    gap = points[i].minus(points[i - 1])
    meters += (F64(gap.x).hypot(F64(gap.y)) / 10.0).round()
  }

  meters.to_int_clamped()
}

pub fn start_hunting() -> BrowserTab {
  tab = start()
  walk_by_keys(tab, best_way())
  tab.click("Wait for dusk")
  tab
}

// The outlines of the houses that only one of the two maps has.
pub fn drawn_difference(tab: BrowserTab) -> List<List<Point>> {
  (day, dusk) = (drawn_infill(tab, "day"), drawn_infill(tab, "dusk"))
  changed = day.filter(house => not dusk.has(house)) + dusk.filter(house => not day.has(house))
  changed.map(house => read_points(house))
}

fn drawn_infill(tab: BrowserTab, light: Str) -> List<Text> {
  houses = ".board .by-{light} .infill"
  List.filled_by(tab.count(css(houses)), i => {
    tab.attribute(css("{houses}:nth-of-type({i + 1})"), "points")
      else panic("a house has no outline")
  })
}

pub fn middle_of(corners: [Point]) -> Point {
  Point { x: corners.sum(it => it.x) / corners.size, y: corners.sum(it => it.y) / corners.size }
}

// Moves the sight, which has to be at the center, and presses Enter.
pub fn guess_by_keys(tab: BrowserTab, point: Point) {
  for _ in 0..(point.x.abs() + 35) / 70 {
    tab.press(if point.x > 0 { "right" } else { "left" })
  }

  for _ in 0..(point.y.abs() + 35) / 70 {
    tab.press(if point.y > 0 { "down" } else { "up" })
  }

  tab.press("enter")
}
