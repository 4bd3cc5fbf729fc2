// A notebook that can't be read isn't counted, and the player is told.
import test_tabs { css, open_tab }
import ./drawing { beads }
import ./player { five_misses, forget, play_rounds, six_misses, start }
import ./stored { cut_short, left_in_storage, save_pairs, saved_entries, tally, unread_notice }

with test_tabs

test "the first screen says that a notebook couldn't be read, and offers to forget it" {
  tab = open_tab("/")
  tab.store(:local, "notebook", cut_short)
  tab.reload()
  expect tab.is_visible(unread_notice)
  tab.click("Forget my evenings")
  expect tab.is_visible("Forget all of your evenings?")
  tab.click("Cancel")
  expect tab.is_visible(unread_notice) and tab.stored(:local, "notebook") == cut_short
  forget(tab)
  expect not tab.is_visible(unread_notice)
  tab.reload()
  expect not tab.is_visible(unread_notice) and left_in_storage(tab) == []
}

test "whatever is saved, the first screen either counts its evenings or says that it couldn't" {
  set_time_limit(120s)
  sound =
    `{"entries":[{"number":1,"scores":[{"kind":"closed","idle":40}]},{"number":2,"scores":[]}]}`
  cuts = List.filled_by(sound.size / 10, i => Text(sound.first_bytes(10 * i)))
  slips = [("40", "601"), ("closed", "moved"), (":2", ":1"), (":2", ":-2"), ("entries", "pages")]
  text =
    each([Text(sound), "null", "[]"] + cuts + slips.map(((was, now)) => sound.replace(was, now)))
  tab = open_tab("/")
  expect not tab.is_visible(unread_notice)
  tab.store(:local, "notebook", text)
  if each(false, true) { tab.reload() }
  expect tab.is_visible(unread_notice) == (text != sound)
  expect beads(tab) == if text == sound { [0, 1, 0] } else { [0, 0, 0] }
  expect tab.stored(:local, "notebook") == text
}

test "a notebook that can't be read is treated as empty" {
  tab = open_tab("/")
  tab.store(:local, "notebook", `{"entries":[{"number":1,"scores":[{"kind":"closed","idle":-4}]}]}`)
  tab.reload()
  expect tab.count(css(".history")) == 0 and tab.is_visible("Begin the evening")
}

test "a saved notebook that has an evening twice isn't counted" {
  tab = open_tab("/")
  second = each(1, 2)
  played = `"scores":[{"kind":"closed","idle":40}]`
  tab.store(
    :local,
    "notebook",
    "\{\"entries\":[\{\"number\":1,{played}},\{\"number\":{second},{played}}]}",
  )
  tab.reload()
  expect beads(tab) == if second == 1 { [0, 0, 0] } else { [0, 2, 0] }
}

test "whenever the notebook is damaged, the player is told once, before the evening or after it" {
  set_time_limit(120s)
  tab = open_tab("/?evening=7")
  tab.set_frame_rate(10)
  had_read_one = each(false, true)
  if had_read_one { save_pairs(tab, tally(1, 0)) }
  moment = each("first screen", "first round", "last round")
  if moment == "first screen" { tab.store(:local, "notebook", cut_short) }
  expect tab.is_visible(unread_notice) == (moment == "first screen")
  expect tab.count(css(".history")) == if had_read_one and moment != "first screen" { 1 } else { 0 }
  tab.click("Begin the evening")
  if moment == "first round" { tab.store(:local, "notebook", cut_short) }
  play_rounds(tab, five_misses)

  // The evening ends before the page has heard of this.
  if moment == "last round" { tab.store(:local, "notebook", cut_short, is_heard: false) }
  play_rounds(tab, [none])
  expect tab.is_visible("Your saved evenings couldn't be read, so some may no longer be counted.")
    == (moment != "first screen")
  expect beads(tab) == [if had_read_one { 1 } else { 0 }, 0, 3]
  tab.click("Back to the start")
  expect tab.count(css(".unread")) == 0
}

test "Play another evening skips the first screen, so the last one tells of damage too" {
  set_time_limit(120s)
  tab = start()
  tab.set_frame_rate(10)
  play_rounds(tab, six_misses)
  tab.store(:local, "notebook", cut_short)
  expect tab.is_visible(unread_notice)
  forget(tab)
  expect not tab.is_visible(unread_notice) and left_in_storage(tab) == []
}

test "an evening after an unreadable notebook starts a new one, and forgetting leaves neither" {
  set_time_limit(120s)
  tab = open_tab("/?evening=7")
  tab.store(:local, "notebook", cut_short)
  tab.reload()
  tab.click("Begin the evening")
  play_rounds(tab, six_misses)
  expect saved_entries(tab).map(entry => entry.number) == [7]
  tab.click("Every pair that you've played")
  forget(tab)
  expect left_in_storage(tab) == []
}
