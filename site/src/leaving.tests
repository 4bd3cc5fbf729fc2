// An unfinished evening is dropped as it's left. Back and Forward are in test/leaving.mjs.
import test_tabs { css, open_tab, role, wait }
import ./drawing { drawn_route }
import ./player {
  best_way, five_misses, play_rounds, play_to_hunt, play_to_reveal, start, start_hunting,
}

with test_tabs

test "leaving asks first, and pauses the hunt meanwhile" {
  tab = start_hunting()
  way = best_way(tab)
  wait(2500ms)
  tab.click("Leave")
  wait(2m)
  tab.click("Stay")
  tab.click("Resume")
  expect tab.texts(role(:timer)) == ["58 s left"]

  tab.click("Leave")
  tab.click("Leave the evening")
  tab.click("Begin the evening")
  expect tab.is_visible("Round 1 of 6") and tab.is_visible("Find your way home")
  expect tab.address() == "/" and drawn_route(tab, "walked") != way[..1]
}

test "staying after all doesn't leave the next hunt paused" {
  tab = start()
  tab.click("Leave")
  tab.click("Stay")
  tab.focus(css(".board"))
  play_rounds(tab, [3])
  expect tab.is_visible("Round 2 of 6")
}

test "an evening that's left or reloaded before its end isn't kept" {
  set_time_limit(120s)
  tab = start()
  play_rounds(tab, [2, 2, 2, 2, 2])
  if each(false, true) {
    tab.reload()
  } else {
    tab.click("Leave")
    tab.click("Leave the evening")
  }

  expect tab.is_visible("Begin the evening") and tab.stored(:local, "notebook") is none
}

test "a reload in the last round asks before it drops the evening" {
  set_time_limit(120s)
  tab = start()
  play_rounds(tab, [2, 2, 2, 2, 2])
  tab.reload()
  expect tab.browser_messages() == ["Leave site?"]
}

test "the browser asks before leaving on every screen of a round, and on no other" {
  set_time_limit(120s)
  tab = open_tab("/?evening=7")
  screen = each("welcome", "tracing", "hunting", "last answer", "results", "left")
  if screen != "welcome" { tab.click("Begin the evening") }
  match screen {
    "hunting" => play_to_hunt(tab)
    "last answer" | "results" => {
      play_rounds(tab, five_misses)
      play_to_reveal(tab, none)
      if screen == "results" { tab.click("See what caught your eye") }
    }
    "left" => {
      tab.click("Leave")
      tab.click("Leave the evening")
    }
    else => {}
  }

  tab.reload()
  expect tab.browser_messages().size == if screen is "welcome" | "results" | "left" { 0 } else { 1 }
}
