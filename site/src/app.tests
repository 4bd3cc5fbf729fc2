import test_tabs { BrowserTab, css, open_blank_tab, open_tab, role, wait }
import ./drawing { drawn_difference, drawn_route, middle_of }
import ./helpers { model_area }
import ./player {
  best_way, end_hunt, five_misses, go_on, play_rounds, play_to_hunt, start, start_hunting,
  walk_by_keys, walk_home,
}

with test_tabs

test "in every round, the drawn maps differ in one passage, as large and as central as its twin" {
  set_time_limit(120s)
  tab = start()
  var areas = List<F64>(), distances = List<F64>(), counts = List<Int>()
  for index in 0..6 {
    expect tab.is_visible("Round {index + 1} of 6") and drawn_route(tab, "walked").size == 1
    play_to_hunt(tab)
    houses = drawn_difference(tab)
    middles = houses.map(house => middle_of(house))
    counts.push(houses.size)
    areas.push(houses.sum(house => model_area(house)))
    distances.push(middles.sum(it => F64(it.x).hypot(F64(it.y))) / F64(houses.size))
    end_hunt(tab, none)
    go_on(tab)
  }

  // A shift takes the houses from one lane, and puts some on the next.
  expect counts == [1, 2, 1, 2, 1, 1]
  for (first, second) in [(0, 4), (1, 3), (2, 5)] {
    expect (areas[first] / areas[second]).is_near(1.0, 0.02)
    expect distances[first].is_near(distances[second], 10.0)
  }
}

type Stage = nearly_home | home | aiming | paused | revealed

// Plays the first round as far as `stage`, and then tabs to one of that screen's controls.
fn focused_at(stage: Stage, tabs: Int) -> BrowserTab {
  tab = start()
  way = best_way(tab)
  walk_by_keys(tab, way[..way.size - if stage == :nearly_home { 1 } else { 0 }])
  if stage is :aiming | :paused | :revealed {
    tab.click("Wait for dusk")
    wait(1300ms)
    tab.press("up")
  }

  if stage == :paused { tab.click("Pause") }
  if stage == :revealed { tab.click("Give up") }
  tab.focus("Leave")
  for _ in 0..tabs { tab.press("tab") }
  tab
}

// The arrows and Backspace are left out, since they're meant to repeat.
test "wherever the focus is, holding a key down does no more than pressing it" {
  set_time_limit(120s)
  tab = focused_at(each(Stage.all), each(0..4))
  key = each("enter", "escape", "space")
  tab.key_down(key)
  pressed_once = tab.screen()
  for _ in 0..2 {
    tab.key_repeat(key)
    expect tab.screen() == pressed_once
  }
}

test "wherever the focus is, Escape pauses a hunt and then resumes it" {
  tab = focused_at(:aiming, each(0..5))
  tab.press("escape")
  expect tab.is_visible("Paused") and tab.count(css("[data-showing=true]")) == 0
  tab.press("escape")
  expect tab.is_visible("Pause") and tab.count(css("[data-showing=true]")) == 1
}

test "the Escape that closes a question doesn't also resume the hunt" {
  tab = start_hunting()
  tab.click("Leave")
  tab.press("escape")
  expect tab.is_visible("Paused") and not tab.is_visible("Stay")
}

test "the blinks are gentle for someone who asks for less motion, unless they choose otherwise" {
  tab = open_blank_tab()
  tab.set_reduced_motion(true)
  tab.visit("/?evening=7")
  expect tab.attribute("Gentle", "aria-pressed") == "true"
  is_brisk = each(false, true)
  if is_brisk { tab.click("Brisk") }
  tab.click("Begin the evening")
  play_to_hunt(tab)
  wait(1500ms)
  expect tab.count(css("[data-showing=true] .by-{if is_brisk { "dusk" } else { "day" }}")) == 1
}

test "a link with a bad number starts an ordinary evening" {
  tab = open_tab("/?evening={each("-1", "soon", "1000000000", "")}")
  tab.click("Begin the evening")
  expect tab.is_visible("Find your way home")
}

fn is_in_view(tab: BrowserTab, target: Str, height: Int) -> Bool {
  box = tab.bounding_box(target)
  0.0 <= box.y <= F64(height) - box.height
}

// Whether all of these are in view in a window of this height, and nothing spills over its side.
fn fits(tab: BrowserTab, targets: List<Text>, height: Int) -> Bool {
  targets.all(it => is_in_view(tab, it, height)) and not tab.overflows_horizontally(css("html"))
}

test "every screen fits a phone, with its way on in view" {
  set_time_limit(180s)
  tab = open_tab("/?evening=7")
  tab.resize(360, 700)
  expect fits(tab, ["Begin the evening"], 700)
  tab.click("Begin the evening")
  walk_home(tab)
  expect fits(tab, ["Wait for dusk"], 700)
  tab.click("Wait for dusk")
  wait(2s)
  expect fits(tab, ["Give up"], 700)
  tab.click("Give up")
  expect fits(tab, ["Next town"], 700)
  tab.click("Next town")
  play_rounds(tab, five_misses)
  expect fits(tab, ["Play another evening"], 700)
  tab.click("Every pair that you've played")
  expect not tab.overflows_horizontally(css("html"))
}

test "a phone on its side shows the clock and Pause while the map flashes" {
  tab = start()
  tab.resize(667, 375)
  play_to_hunt(tab)
  expect is_in_view(tab, role(:timer), 375) and is_in_view(tab, "Pause", 375)
}

// These are what's left of phones, a tablet and a laptop by the browser's own bars.
const screens: List<(Int, Int)> = [
  (375, 553),
  (390, 664),
  (568, 270),
  (667, 320),
  (740, 300),
  (844, 340),
  (932, 370),
  (768, 950),
  (1366, 650),
]

test "whichever way a device is held, a round shows all of its map and its way on" {
  set_time_limit(180s)
  (width, height) = each(screens)
  tab = start()
  tab.resize(width, height)
  expect fits(tab, [css(".map"), "Leave"], height)
  walk_home(tab)
  expect fits(tab, [css(".map"), "Wait for dusk"], height)
  tab.press("enter")
  wait(2s)
  expect fits(tab, [css(".map"), "Pause", role(:timer)], height)
  tab.press_in("Give up", "enter")
  expect fits(tab, [css(".map"), "Next town"], height)
}

test "a new question's longer reveal still shows all of its map and its way on" {
  set_time_limit(180s)
  (width, height) = each(screens)
  (tab, evening) = (open_tab("/?evening=7&ask=meaning"), Evening(7, question: :meaning))
  tab.set_frame_rate(10)
  tab.resize(width, height)
  tab.click("Begin the evening")

  // One of these is a shortcut, whose reveal is the longest.
  expect evening.round(0).trial.matters() or evening.round(1).trial.matters()
  for _ in 0..2 {
    walk_home(tab)
    tab.press("enter")
    wait(2s)
    tab.press_in("Give up", "enter")
    expect fits(tab, [css(".map"), "Next town"], height)
    tab.click("Next town")
  }
}

const flash_warning = css(".hint", showing: "if flashing pictures affect you")

test "a small phone doesn't offer to begin before it has shown the warning about flashing" {
  tab = open_tab("/")
  tab.resize(375, 553)
  expect is_in_view(tab, flash_warning, 553) or not is_in_view(tab, "Begin the evening", 553)
}

test "on any screen, whoever reaches Begin has the warning about flashing in view above it" {
  set_time_limit(120s)
  (width, height) = each(screens)
  tab = open_tab("/")
  tab.resize(width, height)
  tab.focus("Begin the evening")
  (warning, begin) = (tab.bounding_box(flash_warning), tab.bounding_box("Begin the evening"))
  expect is_in_view(tab, flash_warning, height) and warning.y + warning.height <= begin.y
}

test "random clicking breaks nothing" {
  set_time_limit(120s)
  tab = start_hunting()
  tab.set_frame_rate(5)
  tab.run_random_steps(80)
}
