import test_tabs { css, open_blank_tab, role }
import ./drawing { drawn_route, meters_along }
import ./evening { Evening }
import ./geometry { Point }
import ./player { best_way, board, click_at, point_at, spot_of, start, walk_by_keys }
import ./round { waypoints }

with test_tabs

// The shortest way that avoids one of the best way's lanes.
fn longer_way() -> List<Point> {
  town = Evening(7).round(0).town()
  detours = Evening(7).round(0).trial.day_route.filter_map(leg => {
    var plan = town.plan
    plan[leg.lane] = false
    town.way_home(plan)
  })

  waypoints(town, detours[0])
}

test "the arrow keys walk home, and the meters are those of the line that's drawn" {
  tab = start()
  way = best_way(tab)
  expect tab.texts(css(".figure")) == ["0 m walked"] and tab.is_disabled("Step back")
  walk_by_keys(tab, way[..4])
  expect drawn_route(tab, "walked") == way[..4]
  expect tab.texts(css(".figure")) == ["{meters_along(way[..4])} m walked"]

  walk_by_keys(tab, way[3..])
  expect tab.texts(css("h2")) == ["Home in {meters_along(way)} m"]
  expect tab.is_visible("That's the shortest way there is. Keep it in mind.")
}

test "someone who goes a longer way is shown the shortest" {
  tab = start()
  walk_by_keys(tab, longer_way())
  expect drawn_route(tab, "former") == longer_way()
    and drawn_route(tab, "shortest") == best_way(tab)
  saved = meters_along(longer_way()) - meters_along(best_way(tab))
  expect tab.has_text(role(:status), "The blue way is {saved} m shorter than yours.")
}

test "steps can be taken back, one at a time or all at once" {
  tab = start()
  way = best_way(tab)
  walk_by_keys(tab, way[..5])
  tab.press("backspace")
  tab.click("Step back")
  expect drawn_route(tab, "walked") == way[..3]

  // The keys still work after a button has been pressed.
  walk_by_keys(tab, way[2..4])
  expect drawn_route(tab, "walked") == way[..4]
  tab.click("Start over")
  expect drawn_route(tab, "walked") == way[..1]
}

test "a drag traces the way, and the pointer does nothing once it's let go" {
  tab = start()
  way = best_way(tab)
  point_at(tab, way[0])
  tab.pointer_down()
  for point in way[..6] { point_at(tab, point) }
  point_at(tab, way[4])
  tab.pointer_up()
  point_at(tab, way[5])
  expect drawn_route(tab, "walked") == way[..5]
}

test "a tap walks a few corners on, or back, but won't find the whole way for you" {
  tab = start()
  way = best_way(tab)
  click_at(tab, way[way.size - 1])
  expect drawn_route(tab, "walked") == way[..1]
    and tab.has_text(role(:status), "You can't get there")
  click_at(tab, way[3])
  click_at(tab, way[6])
  expect drawn_route(tab, "walked") == way[..7]
    and not tab.has_text(role(:status), "You can't get there")
  click_at(tab, way[1])
  expect drawn_route(tab, "walked") == way[..2]
}

test "Enter asks for dusk only once the walker is home" {
  tab = start()
  way = best_way(tab)
  tab.press("enter")
  walk_by_keys(tab, way)
  tab.press_in(board, "enter")
  expect tab.is_visible("Which alley changes?")
}

test "a finger traces the way, and a touch that's canceled leaves the walk where it was" {
  tab = open_blank_tab()
  tab.add_touch_screen()
  tab.visit("/?evening=7")
  tab.click("Begin the evening")
  spots = best_way(tab).map(point => spot_of(tab, point))
  tab.finger_down(board, spots[0].x, spots[0].y)
  for spot in spots[1..5] { tab.finger_move(board, spot.x, spot.y) }
  tab.cancel_touch()
  expect drawn_route(tab, "walked") == best_way(tab)[..5]

  tab.finger_down(board, spots[4].x, spots[4].y)
  for spot in spots[5..] { tab.finger_move(board, spot.x, spot.y) }
  tab.finger_up()
  expect tab.is_visible("Wait for dusk")
}
