import test_tabs { BrowserTab, css, role, wait }
import ./drawing { drawn_difference, middle_of, read_points, showing }
import ./helpers { model_area }
import ./player { best_way, click_at, guess_by_keys, start, start_hunting, walk_home }

with test_tabs

test "day and dusk take turns, with a blank between them, and no route to give a hint" {
  tab = start_hunting()
  var seen: List<Text> = [showing(tab)]
  for _ in 0..40 {
    wait(100ms)
    if seen.last() != showing(tab) { seen.push(showing(tab)) }
  }

  expect seen == ["blank", "day", "blank", "dusk", "blank", "day", "blank", "dusk", "blank", "day"]
  expect tab.count(css(".route")) == 0
}

test "clicking the house that only one map has wins the round" {
  tab = start_hunting()
  change = middle_of(drawn_difference(tab)[0])
  click_at(tab, change)
  expect tab.is_visible("Which alley changes?")
  wait(4230ms)
  click_at(tab, change)
  expect tab.texts(css("h2")) == ["Spotted in 4.2 s"]
}

test "wrong guesses are marked and counted, and the third ends the round" {
  tab = start_hunting()
  wait(2s)
  guess_by_keys(tab, Point { x: -910, y: -910 })
  tab.press("enter")
  expect tab.texts(role(:status)) == ["Not there. You have 2 guesses left."]
  guess_by_keys(tab, Point { x: 140 })
  expect tab.texts(role(:status)) == ["Not there. You have 1 guess left."]
  expect tab.count(css(".miss")) == 2
  guess_by_keys(tab, Point { x: 140 })
  expect tab.texts(css("h2")) == ["Out of guesses"]
}

test "a pause hides the map, stops the clock and takes no guesses" {
  tab = start_hunting()
  wait(2230ms)
  tab.press("escape")
  guess_by_keys(tab, middle_of(drawn_difference(tab)[0]))
  wait(2m)
  expect showing(tab) == "blank" and tab.texts(role(:timer)) == ["58 s left"]
  tab.click("Resume")
  wait(1s)
  tab.press("enter")
  expect tab.texts(css("h2")) == ["Spotted in 3.2 s"]
}

test "time in another tab doesn't count, and the round ends after a minute in this one" {
  tab = start_hunting()
  tab.set_frame_rate(5)
  wait(1500ms)
  tab.hide()
  wait(5m)
  tab.show()
  wait(57s)
  expect tab.texts(role(:timer)) == ["2 s left"]
  wait(2s)
  expect tab.texts(css("h2")) == ["Time ran out"]
}

test "giving up has to wait until dusk has been seen" {
  tab = start_hunting()
  expect tab.is_disabled("Give up")
  wait(2s)
  tab.click("Give up")
  expect tab.texts(css("h2")) == ["Here it is"]
}

test "a double click on a button doesn't press whatever takes its place" {
  tab = start()

  // At this size, each of these buttons is drawn where the one before it was.
  tab.resize(390, 540)
  walk_home(tab)
  tab.double_click("Wait for dusk")
  wait(2500ms)
  expect tab.texts(role(:timer)) == ["58 s left"]
  tab.double_click("Give up")
  expect tab.texts(css("h2")) == ["Here it is"]
}

test "both maps mark the gate and home" {
  tab = start_hunting()
  way = best_way(tab)
  (gate, home) = (way[0], way[way.size - 1])
  expect tab.count(css(".glimpse .walker[transform='translate({gate.x} {gate.y})']")) == 2
  expect tab.count(css(".glimpse .home[transform='translate({home.x} {home.y})']")) == 2
}

fn lane_roofs(tab: BrowserTab, light: Str) -> List<Text> {
  ["clay", "brick", "ochre"].flat_map(tile => {
    path = tab.attribute(css(".by-{light} .infill-roofs .tile-{tile}"), "d") else panic("no roofs")
    path.replace("M", "")
      .split('Z')
      .list()
      .filter(roof => not roof.is_empty())
      .map(roof => "{roof}")
  })
}

test "each closed lane has two roofs, and the two that go at dusk covered just their lane" {
  tab = start_hunting()
  (day, dusk) = (lane_roofs(tab, "day"), lane_roofs(tab, "dusk"))

  // Of 180 lanes, 99 make the maze and 20 more give it loops.
  expect day.size == 2 * 61 and dusk.size == 2 * 60 and dusk.all(roof => day.has(roof))
  covered = day.filter(roof => not dusk.has(roof)).sum(roof => model_area(read_points(roof)))
  expect (covered / model_area(drawn_difference(tab)[0])).is_near(1.0, 0.03)
}
