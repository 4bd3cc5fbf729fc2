// What fingers do on the map, in round 1 of a Size evening on a phone.
import random { Rng }
import test_tabs { BrowserTab, css, open_blank_tab, role, wait }
import ./drawing { drawn_difference, middle_of, read_points }
import ./player { Spot, best_way, board, play_to_hunt, spot_of, walk_by_keys }

with test_tabs

fn Spot.moved(self, x: F64, y: F64) -> Spot { Spot { x: @x + x, y: @y + y } }

fn changed_spot(tab: BrowserTab) -> Spot { spot_of(tab, middle_of(drawn_difference(tab)[0])) }

fn land(tab: BrowserTab, at: Spot, finger: Int = 1) {
  tab.finger_down(board, at.x, at.y, finger: finger)
}

fn slide(tab: BrowserTab, to: Spot, finger: Int = 1) {
  tab.finger_move(board, to.x, to.y, finger: finger)
}

// One finger lands on the first of these spots, slides through the rest, and lifts.
fn stroke(tab: BrowserTab, spots: [Spot]) {
  land(tab, spots[0])
  for spot in spots[1..] { slide(tab, spot) }
  tab.finger_up()
}

fn begin_on_a_phone() -> BrowserTab {
  tab = open_blank_tab()
  tab.add_touch_screen()
  tab.resize(390, 664)
  tab.visit("/?evening=34&ask=size")
  tab.click("Begin the evening")
  tab
}

fn hunt_for(time: Duration) -> BrowserTab {
  tab = begin_on_a_phone()
  play_to_hunt(tab)
  wait(time)
  tab
}

fn has_not_guessed(tab: BrowserTab) -> Bool {
  tab.is_visible("Which alley changes?")
    and tab.has_text(role(:status), "You have 3 guesses.")
    and tab.count(css(".miss")) == 0
}

test "a pinch, a swipe and a tap with two fingers are no guesses, even on the change" {
  set_time_limit(120s)
  tab = hunt_for(2s)
  (center, change, box) = (spot_of(tab, Point {}), changed_spot(tab), tab.bounding_box(board))
  land(tab, center.moved(-20.0, 0.0))
  land(tab, center.moved(20.0, 0.0), finger: 2)
  slide(tab, center.moved(-80.0, 0.0))
  slide(tab, center.moved(80.0, 0.0), finger: 2)
  tab.finger_up()
  tab.finger_up(finger: 2)
  expect has_not_guessed(tab) and tab.bounding_box(board) == box

  stroke(tab, [center.moved(0.0, 60.0), center.moved(0.0, -65.0)])
  expect has_not_guessed(tab)

  land(tab, center)
  land(tab, change, finger: 2)
  tab.finger_up()
  tab.finger_up(finger: 2)
  expect has_not_guessed(tab)

  stroke(tab, [change, center])
  stroke(tab, [center, change])
  expect has_not_guessed(tab)
}

test "a tap guesses, and may slip a little, but a finger that goes away and comes back doesn't" {
  set_time_limit(120s)
  tab = hunt_for(2s)
  change = changed_spot(tab)
  stroke(tab, [spot_of(tab, Point {})])
  expect tab.texts(role(:status)) == ["Not there. You have 2 guesses left."]
  stroke(tab, [change, change.moved(30.0, 0.0), change])
  expect tab.texts(role(:status)) == ["Not there. You have 2 guesses left."]
  stroke(tab, [change, change.moved(6.0, 0.0)])
  expect tab.has_text(css("h2"), "Spotted in")
}

test "a tap is timed as the finger lifts, and a click as the button goes down" {
  set_time_limit(120s)
  (is_finger, headline) = each((true, "Spotted in 3.4 s"), (false, "Spotted in 3.0 s"))
  tab = hunt_for(3050ms)
  change = changed_spot(tab)
  if is_finger {
    land(tab, change)
    wait(400ms)
    tab.finger_up()
  } else {
    tab.point_at(board, change.x, change.y)
    tab.pointer_down()
    wait(400ms)
    tab.pointer_up()
  }

  expect tab.texts(css("h2")) == [headline]
}

// A finger that's on the map, and all that decides whether it's making a tap.
data Held { finger: Int, landed: Spot, farthest: F64 = 0.0, had_company: Bool }

// Where a finger may slide, from where it landed. Some of these are just 10 pixels away.
const slips: List<(F64, F64)> = [
  (0.0, 0.0), (3.0, -4.0), (-10.0, 0.0), (6.0, 8.0), (0.0, 11.0), (-8.0, -8.0), (30.0, 0.0),
  (0.0, 125.0),
]

// Takes one step at random with one of three fingers. If that ends a tap, returns where it landed.
fn fumble(tab: BrowserTab, edit rng: Rng, edit held: List<Held>, next: Spot) -> Spot? {
  if held.is_empty() or (held.size < 3 and rng.chance(0.2)) {
    finger = [1, 2, 3].first_where(it => held.all(other => other.finger != it)) else panic("none")
    for edit other in held { other.had_company = true }
    held.push(Held { finger, landed: next, had_company: not held.is_empty() })
    land(tab, next, finger: finger)
    return none
  }

  index = rng.below(held.size)
  match rng.below(10) {
    0 => {
      tab.cancel_touch()
      held.clear()
    }
    1..=5 => {
      (x, y) = slips[rng.below(slips.size)]
      held[index].farthest = max(held[index].farthest, x.hypot(y))
      slide(tab, held[index].landed.moved(x, y), finger: held[index].finger)
    }
    else => {
      lifted = held.remove(index)
      tab.finger_up(finger: lifted.finger)
      if lifted.farthest <= 10.0 and not lifted.had_company { return lifted.landed }
    }
  }

  none
}

fn newest_cross(tab: BrowserTab) -> Spot {
  place = tab.attribute(css(".miss:last-child"), "transform") else panic("there's no cross")
  spot_of(tab, read_points(place.replace("translate(", "").replace(")", "").replace(" ", ","))[0])
}

test "whatever fingers do in a hunt, each tap is a guess where it landed, and nothing else is" {
  set_time_limit(180s)
  var rng = random.new(each(0..10)), held = List<Held>(), taps = 0
  tab = hunt_for(2s)
  change = changed_spot(tab)

  // No two of these are so near that a second miss would be free.
  var wrong_spots = List
    .filled_by(100, i => { Spot { x: F64(45 + i % 10 * 30), y: F64(45 + i / 10 * 30) } })
    .filter(spot => (spot.x - change.x).hypot(spot.y - change.y) > 30.0)
  rng.shuffle(edit wrong_spots)

  for step in 0..1000 {
    next = if rng.chance(0.15) { change } else { wrong_spots[step % wrong_spots.size] }
    if fumble(tab, edit rng, edit held, next) is some(tapped) {
      taps += 1
      if tapped == change or taps == 3 {
        expect tab.has_text(
          css("h2"),
          if tapped == change { "Spotted in" } else { "Out of guesses" },
        )
        return
      }

      expect newest_cross(tab) == tapped
    }

    expect tab.is_visible("Which alley changes?") and tab.count(css(".miss")) == taps
  }

  panic("too few taps were drawn")
}

test "a finger that's still down from tracing is no tap, and stands in the way of one until it goes" {
  set_time_limit(120s)
  tab = begin_on_a_phone()
  way = best_way(tab)
  walk_by_keys(tab, way)
  home = spot_of(tab, way[way.size - 1])
  land(tab, home, finger: 2)
  tab.press_in(board, "enter")
  wait(2s)
  slide(tab, home.moved(1.0, 0.0), finger: 2)
  stroke(tab, [changed_spot(tab)])
  if each(false, true) { slide(tab, Spot { x: 180.0, y: 400.0 }, finger: 2) }
  tab.finger_up(finger: 2)
  expect has_not_guessed(tab)
  stroke(tab, [changed_spot(tab)])
  expect tab.has_text(css("h2"), "Spotted in")
}

test "a thumb that rests beside the map doesn't spoil a tap" {
  set_time_limit(120s)
  tab = hunt_for(2s)
  tab.finger_down(css("h2"), 10.0, 10.0, finger: 2)
  stroke(tab, [changed_spot(tab)])
  expect tab.has_text(css("h2"), "Spotted in")
}

test "a finger that lands before dusk guesses as it lifts, and a tap does nothing during a pause" {
  set_time_limit(120s)
  tab = hunt_for(400ms)
  land(tab, spot_of(tab, Point {}))
  expect tab.is_disabled("Give up")
  wait(1600ms)
  expect has_not_guessed(tab)
  tab.finger_up()
  expect tab.texts(role(:status)) == ["Not there. You have 2 guesses left."]

  tab.click("Pause")
  stroke(tab, [changed_spot(tab)])
  expect tab.is_visible("Paused")
  tab.click("Resume")
  expect tab.texts(role(:status)) == ["Not there. You have 2 guesses left."]
  stroke(tab, [changed_spot(tab)])
  expect tab.has_text(css("h2"), "Spotted in")
}
