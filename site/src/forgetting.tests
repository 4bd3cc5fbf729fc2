// Forgetting asks first, and leaves nothing of any evening.
import test_tabs { css, open_tab }
import ./drawing { beads }
import ./player { forget, play_rounds, six_misses, start, start_hunting }
import ./stored { cut_short, left_in_storage, save_pairs, saved_entries, tally, unread_notice }

with test_tabs

test "forgetting asks first, and lasts" {
  tab = open_tab("/")
  save_pairs(tab, tally(1, 0))
  tab.click("Every pair that you've played")
  tab.click("Forget my evenings")
  tab.press("escape")
  expect tab.count(css(".history")) == 1
  tab.click("Forget my evenings")
  tab.click("Forget them")
  tab.reload()
  expect tab.count(css(".history")) == 0
}

test "forgetting also forgets which evenings have been seen" {
  set_time_limit(120s)
  tab = start_hunting()
  save_pairs(tab, tally(1, 0))
  tab.reload()
  tab.click("Every pair that you've played")
  tab.click("Forget my evenings")
  tab.click("Forget them")
  tab.click("Begin the evening")
  play_rounds(tab, six_misses)
  expect beads(tab) == [0, 0, 3]
}

test "evenings that one tab has forgotten aren't saved again by another" {
  set_time_limit(120s)
  (playing, forgetting) = (start(), open_tab("/"))
  save_pairs(playing, tally(1, 0))
  playing.store(:local, "notebook", cut_short)
  forget(forgetting)
  play_rounds(playing, six_misses)
  expect saved_entries(playing).map(entry => entry.number) == [7]
  expect playing.count(css(".unread")) == 0
}

test "whatever was saved, and even if the storage is full, forgetting leaves no evening in it" {
  set_time_limit(120s)
  tab = open_tab("/?evening=7")
  tab.set_frame_rate(10)

  // Each text is sound, or cut short, or has a field that only a later version would know.
  ending = each("}", "", `,"later":true}`)
  tab.store(:local, "notebook", `{"entries":[{"number":1,"scores":[{"kind":"closed"}]}]` + ending)
  tab.store(:local, "seen", `{"numbers":[1]` + ending)
  tab.store(:local, "notebooks", "another page's")
  tab.set_storage_full(each(false, true))
  tab.click("Begin the evening")
  play_rounds(tab, six_misses)
  if not tab.is_visible(unread_notice) { tab.click("Every pair that you've played") }
  forget(tab)
  expect tab.count(css(".history, .unread")) == 0
  expect tab.stored(:local, "notebooks") == "another page's"
  tab.store(:local, "notebooks", none)
  expect left_in_storage(tab) == []
}
