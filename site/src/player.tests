// A player for page tests.
import test_tabs { BrowserTab, css, open_tab, wait }
import ./evening { Evening }
import ./geometry { Point, Quad }
import ./helpers { ruler_way_home }
import ./round { Round, waypoints }
import ./town { Plan, Town }

// Evening 7 has an idle opening, a shift and a closing that matter, and then the other three.
pub fn round_at(index: Int) -> Round { Evening(7).round(index) }

pub fn best_way(index: Int = 0) -> List<Point> {
  round = round_at(index)
  waypoints(round.town(), round.trial.day_route)
}

pub fn start() -> BrowserTab {
  tab = open_tab("/?evening=7")
  tab.click("Begin the evening")
  tab
}

pub fn read_points(text: Str) -> List<Point> {
  text.split(' ').list().map(pair => {
    (x, y) = pair.cut(',')
    Point { x: x.to_int() else panic("no x"), y: y?.to_int() else panic("no y") }
  })
}

pub fn drawn_route(tab: BrowserTab, style: Str) -> List<Point> {
  read_points(tab.attribute(css(".route-{style} .line"), "points") else panic("there's no route"))
}

pub fn point_at(tab: BrowserTab, point: Point) {
  size = tab.bounding_box(css(".board")).width
  (x, y) = (F64(point.x + 1000) / 2000.0, F64(point.y + 1000) / 2000.0)
  tab.point_at(css(".board"), x * size, y * size)
}

pub fn click_at(tab: BrowserTab, point: Point) {
  point_at(tab, point)
  tab.pointer_down()
  tab.pointer_up()
}

// Presses the arrow keys that lead along these points.
pub fn walk_by_keys(tab: BrowserTab, points: [Point]) {
  for i in 1..points.size {
    gap = points[i].minus(points[i - 1])
    across = if gap.x > 0 { "right" } else { "left" }
    along = if gap.y > 0 { "down" } else { "up" }
    tab.press(if gap.x.abs() > gap.y.abs() { across } else { along })
  }
}

pub fn meters_along(points: [Point]) -> Int {
  var meters = 0.0
  for i in 1..points.size {
    gap = points[i].minus(points[i - 1])
    meters += (F64(gap.x).hypot(F64(gap.y)) / 10.0).round()
  }

  meters.to_int_clamped()
}

pub fn start_hunting() -> BrowserTab {
  tab = start()
  walk_home(tab, 0)
  tab
}

pub fn walk_home(tab: BrowserTab, index: Int) { hunt_in(tab, round_at(index)) }

// Plays a round, in which the change is found after so many seconds, or else given up on.
pub fn play_round(tab: BrowserTab, index: Int, seconds: Int?) {
  reveal_in(tab, round_at(index), seconds)
  tab.click(if index < 5 { "Next town" } else { "See what caught your eye" })
}

pub fn play_evening(tab: BrowserTab, times: List<Int?>) {
  for index, seconds in times { play_round(tab, index, seconds) }
}

// The outlines of the houses that only one of the two maps has.
pub fn drawn_difference(tab: BrowserTab) -> List<List<Point>> {
  (day, dusk) = (drawn_infill(tab, "day"), drawn_infill(tab, "dusk"))
  changed = day.filter(house => not dusk.has(house)) + dusk.filter(house => not day.has(house))
  changed.map(house => read_points(house))
}

pub fn drawn_infill(tab: BrowserTab, light: Str) -> List<Text> {
  houses = ".board .by-{light} .infill"
  List.filled_by(tab.count(css(houses)), i => {
    tab.attribute(css("{houses}:nth-of-type({i + 1})"), "points")
      else panic("a house has no outline")
  })
}

// There's a lamp at each junction, in order.
pub fn drawn_junctions(tab: BrowserTab) -> List<Point> {
  List.filled_by(100, junction => {
    lamp = css(".board .by-day .lamps circle:nth-of-type({junction + 1})")
    (x, y) = (tab.attribute(lamp, "cx")?.to_int(), tab.attribute(lamp, "cy")?.to_int())
    Point { x: x else panic("no x"), y: y else panic("no y") }
  })
}

// A lane is closed if there are houses halfway along it.
pub fn drawn_plan(tab: BrowserTab, light: Str, junctions: [Point]) -> Plan {
  houses = drawn_infill(tab, light).map(house => middle_of(read_points(house)))
  plan = List.filled_by(180, lane => {
    (from, step) = if lane < 90 { (lane + lane / 9, 1) } else { (lane - 90, 10) }
    halfway = middle_of([junctions[from], junctions[from + step]])
    not houses.any(house => F64(house.x - halfway.x).hypot(F64(house.y - halfway.y)) < 15.0)
  })

  expect plan.count(is_open => not is_open) == houses.size
  plan
}

// The way home as the tracing screen draws the town, for an evening whose number isn't known.
pub fn drawn_way_home(tab: BrowserTab) -> List<Point> {
  junctions = drawn_junctions(tab)
  house = tab.attribute(css(".board .home"), "transform")
  home = junctions.find_where(it => house == "translate({it.x} {it.y})") else panic("no home")
  gate = junctions.find(drawn_route(tab, "walked")[0]) else panic("no gate")
  plan = drawn_plan(tab, "day", junctions)
  town = Town(junctions.map(it => Quad { a: it, b: it, c: it, d: it }), plan, gate, home)
  ruler_way_home(town, plan).map(junction => junctions[junction])
}

pub fn middle_of(corners: [Point]) -> Point {
  Point { x: corners.sum(it => it.x) / corners.size, y: corners.sum(it => it.y) / corners.size }
}

// Moves the sight, which has to be at the center, and presses Enter.
pub fn guess_by_keys(tab: BrowserTab, point: Point) {
  for _ in 0..(point.x.abs() + 35) / 70 {
    tab.press(if point.x > 0 { "right" } else { "left" })
  }

  for _ in 0..(point.y.abs() + 35) / 70 {
    tab.press(if point.y > 0 { "down" } else { "up" })
  }

  tab.press("enter")
}

// Walks home in a round of any evening, and waits for dusk.
pub fn hunt_in(tab: BrowserTab, round: Round) {
  walk_by_keys(tab, waypoints(round.town(), round.trial.day_route))
  tab.click("Wait for dusk")
}

// Plays a round of any evening as far as its reveal. With no time, the change is given up on.
pub fn reveal_in(tab: BrowserTab, round: Round, seconds: Int?) {
  hunt_in(tab, round)
  wait(1s * (seconds else 2) + 60ms)
  if seconds is none {
    tab.click("Give up")
  } else {
    guess_by_keys(tab, middle_of(drawn_difference(tab)[0]))
  }
}

// The first screen's questions that are shown as chosen.
pub fn chosen_questions(tab: BrowserTab) -> List<Text> {
  tab.texts(css(".questions [aria-pressed=true]"))
}

// Gives up on all six rounds of an evening whose number isn't known. Returns each one's difference.
pub fn give_up_by_sight(tab: BrowserTab) -> List<List<List<Point>>> {
  List.filled_by(6, _ => {
    walk_by_keys(tab, drawn_way_home(tab))
    tab.click("Wait for dusk")
    difference = drawn_difference(tab)
    wait(2s)
    tab.click("Give up")
    tab.click(css(".primary"))
    difference
  })
}
