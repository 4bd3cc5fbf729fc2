// Escape, and keys that are held down.
import test_tabs { BrowserTab, css, wait }
import ./drawing { showing }
import ./player { best_way, start, start_hunting, walk_by_keys }

with test_tabs

type Stage = nearly_home | home | aiming | paused | revealed

// Plays the first round as far as `stage`, and then tabs to one of that screen's controls.
fn focused_at(stage: Stage, tabs: Int) -> BrowserTab {
  tab = start()
  way = best_way(tab)
  walk_by_keys(tab, way[..way.size - if stage == :nearly_home { 1 } else { 0 }])
  if stage is :aiming | :paused | :revealed {
    tab.click("Wait for dusk")
    wait(1300ms)
    tab.press("up")
  }

  if stage == :paused { tab.click("Pause") }
  if stage == :revealed { tab.click("Give up") }
  tab.focus("Leave")
  for _ in 0..tabs { tab.press("tab") }
  tab
}

// The arrows and Backspace are left out, since they're meant to repeat.
test "wherever the focus is, holding a key down does no more than pressing it" {
  set_time_limit(120s)
  tab = focused_at(each(Stage.all), each(0..4))
  key = each("enter", "escape", "space")
  tab.key_down(key)
  pressed_once = tab.screen()
  for _ in 0..2 {
    tab.key_repeat(key)
    expect tab.screen() == pressed_once
  }
}

test "wherever the focus is, Escape pauses a hunt and then resumes it" {
  tab = focused_at(:aiming, each(0..5))
  tab.press("escape")
  expect tab.is_visible("Paused") and tab.count(css("[data-showing=true]")) == 0
  tab.press("escape")
  expect tab.is_visible("Pause") and tab.count(css("[data-showing=true]")) == 1
}

test "the Escape that closes a question doesn't also resume the hunt" {
  tab = start_hunting()
  tab.click("Leave")
  tab.press("escape")
  expect tab.is_visible("Paused") and not tab.is_visible("Stay")
}

test "Escape still pauses after a click beside the map" {
  tab = start_hunting()
  wait(400ms)
  tab.click(css("h2"))
  tab.press("escape")
  expect showing(tab) == "blank" and tab.is_visible("Resume")
}

test "holding Escape pauses once, and doesn't strobe the map" {
  tab = start_hunting()
  wait(400ms)
  tab.key_down("escape")
  for _ in 0..5 {
    wait(33ms)
    tab.key_repeat("escape")
    expect showing(tab) == "blank"
  }
}

test "holding Enter on Resume doesn't spend a guess" {
  tab = start_hunting()
  wait(2s)
  tab.press("up")
  tab.click("Pause")
  tab.focus("Resume")
  tab.key_down("enter")
  tab.key_repeat("enter")
  expect tab.is_visible("Pause") and tab.count(css(".miss")) == 0
}
