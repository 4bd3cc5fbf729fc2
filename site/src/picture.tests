// These read a town back from its drawing, and judge what the page says by that alone.
import test_tabs { BrowserTab, css, wait }
import ./drawing {
  drawn_difference, drawn_junctions, drawn_plan, drawn_route, drawn_way_home, meters_along,
  middle_of,
}
import ./geometry { Quad }
import ./helpers { model_area, model_meters_home }
import ./player { end_hunt, go_on, guess_by_keys, play_to_hunt, start, walk_by_keys, walk_home }

with test_tabs

fn junction_under(tab: BrowserTab, marker: Str, junctions: [Point]) -> Int {
  place = tab.attribute(css("[data-showing=true] .{marker}"), "transform")
  junctions.find_where(it => place == "translate({it.x} {it.y})") else panic("it's on no junction")
}

// What one round's two maps show. Its area is in square decimeters, and its distance in decimeters.
data DrawnRound { kind: Text, day_meters: Int, dusk_meters: Int, area: F64, distance: F64 }

fn read_round(tab: BrowserTab) -> DrawnRound {
  junctions = drawn_junctions(tab)
  (day, dusk) = (drawn_plan(tab, "day", junctions), drawn_plan(tab, "dusk", junctions))
  (gate, home) = (junction_under(tab, "walker", junctions), junction_under(tab, "home", junctions))
  town = Town(junctions.map(it => Quad { a: it, b: it, c: it, d: it }), day, gate, home)

  changed = List.filled_by(180, lane => lane).filter(lane => day[lane] != dusk[lane])
  kind = match changed {
    [lane] => if dusk[lane] { "opened" } else { "closed" }
    [a, b] if day[a] != day[b] and b - a == (if b < 90 { 9 } else { 1 }) => "shifted"
    else => panic("the maps don't differ in one passage")
  }

  houses = drawn_difference(tab)
  middles = houses.map(house => middle_of(house))
  DrawnRound {
    kind,
    day_meters: model_meters_home(town, day) else panic("there's no way home by day"),
    dusk_meters: model_meters_home(town, dusk) else panic("there's no way home at dusk"),
    area: houses.sum(house => model_area(house)),
    distance: middles.sum(it => F64(it.x).hypot(F64(it.y))) / F64(houses.size),
  }
}

fn DrawnRound.matters(self) -> Bool { @day_meters != @dusk_meters }

test "an evening's meters, matches and times are those of the maps that it drew" {
  set_time_limit(180s)
  number = each(0, 1, 2, 3, 123_456_789, 999_999_999)
  tab = start(address: "/?evening={number}")
  var rounds = List<DrawnRound>()
  for index in 0..6 {
    walk_home(tab)
    arrival = tab.texts(css("h2"))
    tab.click("Wait for dusk")

    // Each round takes 0.1 s longer than the last, so that its time can be told from the others.
    wait(1250ms + 100ms * index)
    drawn = read_round(tab)
    guess_by_keys(tab, middle_of(drawn_difference(tab)[0]))
    expect arrival == ["Home in {drawn.day_meters} m"]
    expect tab.texts(css("h2")) == ["Spotted in 1.{2 + index} s"]
    expect tab.has_text(
      css(".effect"),
      if drawn.matters() {
        ": {drawn.dusk_meters} m, where it was {drawn.day_meters} m."
      } else {
        "It left your way home alone. The shortest way is still {drawn.day_meters} m."
      },
    )
    rounds.push(drawn)
    go_on(tab)
  }

  for kind in ["opened", "closed", "shifted"] {
    first = rounds.find_where(it => it.kind == kind and it.matters()) else panic("none mattered")
    second =
      rounds.find_where(it => it.kind == kind and not it.matters()) else panic("none was idle")
    (featured, foil) = (rounds[first], rounds[second])
    expect featured.day_meters == foil.day_meters

    // The rules round areas down to whole units, and distances too, from a rounded middle.
    expect max(featured.area, foil.area) <= 1.02 * min(featured.area, foil.area) + 1.0
    expect featured.distance.is_near(foil.distance, 11.5)

    card = tab.texts(css(".pair h3")).find("Two alleys {kind}") else panic("there's no card")
    expect tab.texts(css(".pair:nth-of-type({card + 1}) .result strong"))
      == ["1.{2 + first} s", "1.{2 + second} s"]
  }
}

test "in every round, the drawn maps differ in one passage, as large and as central as its twin" {
  set_time_limit(120s)
  tab = start()
  var areas = List<F64>(), distances = List<F64>(), counts = List<Int>()
  for index in 0..6 {
    expect tab.is_visible("Round {index + 1} of 6") and drawn_route(tab, "walked").size == 1
    play_to_hunt(tab)
    houses = drawn_difference(tab)
    middles = houses.map(house => middle_of(house))
    counts.push(houses.size)
    areas.push(houses.sum(house => model_area(house)))
    distances.push(middles.sum(it => F64(it.x).hypot(F64(it.y))) / F64(houses.size))
    end_hunt(tab, none)
    go_on(tab)
  }

  // A shift takes the houses from one lane, and puts some on the next.
  expect counts == [1, 2, 1, 2, 1, 1]
  for (first, second) in [(0, 4), (1, 3), (2, 5)] {
    expect (areas[first] / areas[second]).is_near(1.0, 0.02)
    expect distances[first].is_near(distances[second], 10.0)
  }
}

fn edge_of(point: Point) -> Str {
  if point.x.abs() > point.y.abs() {
    if point.x > 0 { "right" } else { "left" }
  } else {
    if point.y > 0 { "bottom" } else { "top" }
  }
}

fn corner_of(point: Point) -> Text {
  "{if point.y > 0 { "bottom" } else { "top" }} {if point.x > 0 { "right" } else { "left" }}"
}

test "each town of evening 7 is drawn turned on its second visit, with as long a way home" {
  set_time_limit(120s)
  tab = start()
  tab.set_frame_rate(10)
  var ways = List<List<Point>>()
  for _ in 0..6 {
    way = drawn_way_home(tab)
    walk_by_keys(tab, way)
    ways.push(way)
    tab.click("Wait for dusk")
    end_hunt(tab, none)
    go_on(tab)
  }

  expect ways.map(way => edge_of(way[0])).join(" ") == "bottom bottom right top left top"
  expect [ways[0], ways[4]].map(way => corner_of(way[way.size - 1])).join(", ")
    == "top right, bottom right"
  expect ways.map(way => meters_along(way)) == [248, 197, 209, 197, 248, 209]

  // The whole way is turned, by one, two and three quarters clockwise.
  expect ways[4] == ways[0].map(it => Point { x: -it.y, y: it.x })
  expect ways[3] == ways[1].map(it => Point { x: -it.x, y: -it.y })
  expect ways[5] == ways[2].map(it => Point { x: it.y, y: -it.x })
}
