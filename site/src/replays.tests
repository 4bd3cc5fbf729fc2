// An evening isn't counted if its answers may have been seen.
import test_tabs { css, open_blank_tab, open_tab }
import ./drawing { beads, standing, ties }
import ./player { begin_at, five_misses, forget, play_rounds, play_to_hunt, six_misses, start }
import ./stored { left_in_storage }

with test_tabs

test "of two tabs that play the same evening, only the first to hunt counts" {
  set_time_limit(120s)
  (first, second) = (start(), start())
  play_rounds(first, [none, 2, none, none, none, none])
  expect not first.has_text(css(".summary"), "played these towns before")
  play_rounds(second, [2, none, none, none, none, none])
  expect second.has_text(css(".summary"), "played these towns before")
  expect beads(first) == [1, 0, 2] and beads(second) == [1, 0, 2]
}

test "an evening whose answers were seen before a reload isn't counted" {
  set_time_limit(120s)
  tab = start()
  play_rounds(tab, five_misses)
  tab.reload()
  tab.click("Begin the evening")
  play_rounds(tab, [2, 2, 2, 2, 2, none])
  expect beads(tab) == [0, 0, 0] and tab.has_text(css(".summary"), "played these towns before")
}

test "however a link is opened again, it counts only if none of its hunts had begun" {
  set_time_limit(120s)
  first = start()
  got_to = each("tracing", "hunting", "second round")
  if got_to == "hunting" { play_to_hunt(first) }
  if got_to == "second round" { play_rounds(first, [2]) }

  way_back = each("reload", "leave", "another tab")
  if way_back == "reload" { first.reload() }
  if way_back == "leave" {
    first.click("Leave")
    first.click("Leave the evening")
    first.visit("/?evening=7")
  }

  again = if way_back == "another tab" { open_tab("/?evening=7") } else { first }
  again.click("Begin the evening")
  play_rounds(again, six_misses)
  expect beads(again) == if got_to == "tracing" { [0, 0, 3] } else { [0, 0, 0] }
  expect again.has_text(css(".summary"), "played these towns before") == (got_to != "tracing")
}

test "an evening that was finished before the page noted what's seen isn't counted again" {
  set_time_limit(120s)
  tab = start()
  tab.store(:local, "notebook", `{"entries":[{"number":7,"scores":[{"kind":"closed","idle":40}]}]}`)
  play_rounds(tab, six_misses)
  expect beads(tab) == [0, 1, 0] and tab.has_text(css(".summary"), "played these towns before")
}

test "one number is a separate evening for each question, and forgetting clears them all" {
  set_time_limit(300s)
  tab = open_tab("/")
  begin_at(tab, "/?evening=7&ask=way_home")
  play_rounds(tab, six_misses)
  begin_at(tab, "/?evening=7&ask=size")
  play_rounds(tab, six_misses)
  expect ties(tab) == [3, 0, 0, 3] and not tab.has_text(css(".summary"), "played these towns")
  begin_at(tab, "/?evening=7&ask=size")
  play_rounds(tab, six_misses)
  expect ties(tab) == [3, 0, 0, 3] and tab.has_text(css(".summary"), "played these towns")

  begin_at(tab, "/?evening=7&ask=meaning")
  play_to_hunt(tab)
  tab.click("Leave")
  tab.click("Leave the evening")
  begin_at(tab, "/?evening=7&ask=meaning")
  play_rounds(tab, six_misses)
  expect ties(tab) == [3, 0, 0, 3] and tab.has_text(css(".summary"), "played these towns")
  begin_at(tab, "/?evening=7&ask=nearness")
  play_rounds(tab, six_misses)
  expect ties(tab) == [3, 0, 3, 3] and not tab.has_text(css(".summary"), "played these towns")

  tab.click("Every pair that you've played")
  forget(tab)
  expect left_in_storage(tab) == [] and tab.count(css(".history")) == 0
}

test "stored text gives Size its tally, and keeps a Nearness evening that was seen from counting" {
  set_time_limit(120s)
  notebook = `{"entries":[],"meaning":[],"nearness":[],"size":[{"number":9,"scores":[`
    + `{"kind":"opened","meaningful":21,"idle":48},{"kind":"closed","idle":40},{"kind":"shifted"}]}]}`
  seen = `{"numbers":[],"meaning":[],"nearness":[9],"size":[9]}`
  tab = open_blank_tab()
  tab.store(:local, "notebook", notebook)
  tab.store(:local, "seen", seen)
  tab.visit("/?evening=9&ask=nearness")
  size: List<Text> = [
    "Size",
    "It's too early to say.",
    "Quicker on the bigger change: 1",
    "Quicker on the smaller change: 1",
    "Tied: 1",
    "That's over 1 evening. It takes at least 10 more pairs to tell a leaning from luck.",
  ]
  expect standing(tab, :size) == size

  tab.set_frame_rate(10)
  tab.click("Begin the evening")
  play_rounds(tab, [2, 3, none, 4, 2, none])
  expect tab.is_visible(
    "You've played these towns before, so this try isn't added to your evenings."
  )
  expect standing(tab, :nearness) == ["Nearness", "Not asked yet."] and standing(tab, :size) == size
  expect tab.stored(:local, "notebook") == notebook and tab.stored(:local, "seen") == seen
}
