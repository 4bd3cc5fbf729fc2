// Reads back what the page draws, for page tests.
import test_tabs { BrowserTab, css, wait }
import ./geometry { Point, Quad }
import ./helpers { ruler_way_home }
import ./question { Question }
import ./town { Plan, Town }

pub fn read_points(text: Str) -> List<Point> {
  text.split(' ').list().map(pair => {
    (x, y) = pair.cut(',')
    Point { x: x.to_int() else panic("no x"), y: y?.to_int() else panic("no y") }
  })
}

pub fn middle_of(corners: [Point]) -> Point {
  Point { x: corners.sum(it => it.x) / corners.size, y: corners.sum(it => it.y) / corners.size }
}

pub fn meters_along(points: [Point]) -> Int {
  var meters = 0.0
  for i in 1..points.size {
    gap = points[i].minus(points[i - 1])
    meters += (F64(gap.x).hypot(F64(gap.y)) / 10.0).round()
  }

  meters.to_int_clamped()
}

pub fn drawn_route(tab: BrowserTab, style: Str) -> List<Point> {
  read_points(tab.attribute(css(".route-{style} .line"), "points") else panic("there's no route"))
}

// The outlines of the houses that only one of the two maps has.
pub fn drawn_difference(tab: BrowserTab) -> List<List<Point>> {
  (day, dusk) = (drawn_infill(tab, "day"), drawn_infill(tab, "dusk"))
  changed = day.filter(house => not dusk.has(house)) + dusk.filter(house => not day.has(house))
  changed.map(house => read_points(house))
}

fn drawn_infill(tab: BrowserTab, light: Str) -> List<Text> {
  houses = ".board .by-{light} .infill"
  List.filled_by(tab.count(css(houses)), i => {
    tab.attribute(css("{houses}:nth-of-type({i + 1})"), "points")
      else panic("a house has no outline")
  })
}

// There's a lamp at each junction, in order.
pub fn drawn_junctions(tab: BrowserTab) -> List<Point> {
  List.filled_by(100, junction => {
    lamp = css(".board .by-day .lamps circle:nth-of-type({junction + 1})")
    (x, y) = (tab.attribute(lamp, "cx")?.to_int(), tab.attribute(lamp, "cy")?.to_int())
    Point { x: x else panic("no x"), y: y else panic("no y") }
  })
}

// A lane is closed if there are houses halfway along it.
pub fn drawn_plan(tab: BrowserTab, light: Str, junctions: [Point]) -> Plan {
  houses = drawn_infill(tab, light).map(house => middle_of(read_points(house)))
  plan = List.filled_by(180, lane => {
    (from, step) = if lane < 90 { (lane + lane / 9, 1) } else { (lane - 90, 10) }
    halfway = middle_of([junctions[from], junctions[from + step]])
    not houses.any(house => F64(house.x - halfway.x).hypot(F64(house.y - halfway.y)) < 15.0)
  })

  expect plan.count(is_open => not is_open) == houses.size
  plan
}

// The way home as the tracing screen draws the town, for an evening whose number isn't known.
pub fn drawn_way_home(tab: BrowserTab) -> List<Point> {
  junctions = drawn_junctions(tab)
  house = tab.attribute(css(".board .home"), "transform")
  home = junctions.find_where(it => house == "translate({it.x} {it.y})") else panic("no home")
  gate = junctions.find(drawn_route(tab, "walked")[0]) else panic("no gate")
  plan = drawn_plan(tab, "day", junctions)
  town = Town(junctions.map(it => Quad { a: it, b: it, c: it, d: it }), plan, gate, home)
  ruler_way_home(town, plan).map(junction => junctions[junction])
}

// What a hunt's map shows at this moment.
pub fn showing(tab: BrowserTab) -> Text {
  is_day = tab.count(css("[data-showing=true] .by-day")) == 1
  is_dusk = tab.count(css("[data-showing=true] .by-dusk")) == 1
  if is_day and is_dusk {
    "both"
  } else if is_day {
    "day"
  } else if is_dusk {
    "dusk"
  } else {
    "blank"
  }
}

// How long each of the next few views of the day or the dusk lasts, at twenty frames a second.
pub fn time_views(tab: BrowserTab, count: Int) -> List<Int> {
  while showing(tab) != "blank" { wait(50ms) }
  var lengths = List<Int>(), ms = 0
  while lengths.size < count {
    wait(50ms)
    if showing(tab) != "blank" { ms += 50 } else if ms > 0 { lengths.push(replace(edit ms, 0)) }
  }

  lengths
}

// The beads for the featured change, for the foil and for ties.
pub fn beads(tab: BrowserTab) -> List<Int> {
  ["featured", "foil", "tied"].map(side => tab.count(css(".beads .{side} i")))
}

// The beads for ties, in each question.
pub fn ties(tab: BrowserTab) -> List<Int> {
  Question.all.map(question => tab.count(css("[data-question={question.name}] .tied i")))
}

// All that's said about one question, in order.
pub fn standing(tab: BrowserTab, question: Question) -> List<Text> {
  at = "[data-question={question.name}]"
  tab.texts(css("{at} h3, {at} p, {at} li"))
}
