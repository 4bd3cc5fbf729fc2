import json
import test_tabs { BrowserTab, css, open_tab }
import ./change { Kind }
import ./notebook { Entry }
import ./player {
  begin_at, five_misses, play_rounds, play_to_hunt, play_to_reveal, six_misses, start,
  start_hunting,
}
import ./stored { save_a_tally_for_each_question, save_pairs, saved_entries, tally }

with test_tabs

fn beads(tab: BrowserTab) -> List<Int> {
  ["featured", "foil", "tied"].map(side => tab.count(css(".beads .{side} i")))
}

test "a finished evening is kept, beside one that another tab finished meanwhile" {
  set_time_limit(120s)
  tab = start()
  save_pairs(tab, tally(2, 0, ties: 1))
  play_rounds(tab, [9, 2, 8, none, 4, 3])
  tab.reload()
  expect beads(tab) == [4, 1, 1]
  expect tab.texts(css(".beads li"))
    == ["Quicker when it altered your way: 4", "Quicker when it didn't: 1", "Tied: 1"]
  expect tab.texts(css(".verdict")) == ["It's too early to say."]
  expect tab.is_visible(
    "That's over 2 evenings. It takes at least 7 more pairs to tell a leaning from luck."
  )
}

// Evenings from 101 on, which differ in their times, their misses and their kinds.
fn earlier_evenings(count: Size) -> List<Entry> {
  List.filled_by(count, i => {
    played = List.filled_by(3, pair => {
      Score {
        kind: Kind.all[(i + pair) % 3],
        featured: if i % 5 == pair { none } else { (7 * i + pair) % 601 },
        foil: if i % 4 == pair { none } else { 600 - (11 * i + pair) % 601 },
      }
    })

    Entry { number: 101 + i, scores: played }
  })
}

// If it isn't heard, the page ends its evening without knowing that the others have been saved.
fn finish_evening_after(count: Size, is_heard: Bool) {
  (tab, earlier) = (start(), earlier_evenings(count))
  tab.set_frame_rate(10)
  tab.store(:local, "notebook", `{"entries":` + json.encode(earlier) + "}", is_heard: is_heard)
  play_rounds(tab, [5, 3, 8, none, 4, 12])
  tab.reload()
  expect tab.has_text(
    css(".history"),
    "That's over {(count + 1).with_noun("evening", "evenings")}.",
  )
  entries = saved_entries(tab)
  expect entries[..entries.size - 1] == earlier and entries[count].number == 7
}

test "finishing an evening keeps forty earlier ones, or a thousand, with the times that they had" {
  set_time_limit(120s)
  finish_evening_after(each(40, 1000), each(true, false))
}

test "finishing an evening loses no earlier one, at each size where a notebook might be cut" {
  set_time_limit(120s)
  finish_evening_after(each(0, 1, 2, 3, 5, 9, 10, 11, 20, 30, 50, 100), true)
}

test "evenings that one tab has forgotten aren't saved again by another" {
  set_time_limit(120s)
  (playing, forgetting) = (start(), open_tab("/"))
  save_pairs(playing, tally(1, 0))
  playing.store(:local, "notebook", cut_short)
  forget(forgetting)
  play_rounds(playing, six_misses)
  expect saved_entries(playing).map(entry => entry.number) == [7]
  expect playing.count(css(".unread")) == 0
}

test "of two tabs that play the same evening, only the first to hunt counts" {
  set_time_limit(120s)
  (first, second) = (start(), start())
  play_rounds(first, [none, 2, none, none, none, none])
  expect not first.has_text(css(".summary"), "played these towns before")
  play_rounds(second, [2, none, none, none, none, none])
  expect second.has_text(css(".summary"), "played these towns before")
  expect beads(first) == [1, 0, 2] and beads(second) == [1, 0, 2]
}

test "an evening whose answers were seen before a reload isn't counted" {
  set_time_limit(120s)
  tab = start()
  play_rounds(tab, five_misses)
  tab.reload()
  tab.click("Begin the evening")
  play_rounds(tab, [2, 2, 2, 2, 2, none])
  expect beads(tab) == [0, 0, 0] and tab.has_text(css(".summary"), "played these towns before")
}

test "however a link is opened again, it counts only if none of its hunts had begun" {
  set_time_limit(120s)
  first = start()
  got_to = each("tracing", "hunting", "second round")
  if got_to == "hunting" { play_to_hunt(first) }
  if got_to == "second round" { play_rounds(first, [2]) }

  way_back = each("reload", "leave", "another tab")
  if way_back == "reload" { first.reload() }
  if way_back == "leave" {
    first.click("Leave")
    first.click("Leave the evening")
    first.visit("/?evening=7")
  }

  again = if way_back == "another tab" { open_tab("/?evening=7") } else { first }
  again.click("Begin the evening")
  play_rounds(again, six_misses)
  expect beads(again) == if got_to == "tracing" { [0, 0, 3] } else { [0, 0, 0] }
  expect again.has_text(css(".summary"), "played these towns before") == (got_to != "tracing")
}

test "an evening that was finished before the page noted what's seen isn't counted again" {
  set_time_limit(120s)
  tab = start()
  tab.store(:local, "notebook", `{"entries":[{"number":7,"scores":[{"kind":"closed","idle":40}]}]}`)
  play_rounds(tab, six_misses)
  expect beads(tab) == [0, 1, 0] and tab.has_text(css(".summary"), "played these towns before")
}

test "forgetting also forgets which evenings have been seen" {
  set_time_limit(120s)
  tab = start_hunting()
  save_pairs(tab, tally(1, 0))
  tab.reload()
  tab.click("Every pair that you've played")
  tab.click("Forget my evenings")
  tab.click("Forget them")
  tab.click("Begin the evening")
  play_rounds(tab, six_misses)
  expect beads(tab) == [0, 0, 3]
}

fn evidence(tab: BrowserTab) -> Text {
  tab.texts(css(".beads + p"))[0].cut_text(". ").1 else panic("there's no second sentence")
}

test "it's too early until eight pairs have a winner, and a verdict may need more than eight" {
  tab = open_tab("/")
  for (featured, foil, ties, needed) in [
    (6, 0, 0, "2 more pairs"), (7, 0, 2, "1 more pair"), (3, 3, 0, "12 more pairs"),
    (0, 0, 9, "8 more pairs"), (0, 0, 3, "8 more pairs"), (3, 0, 0, "5 more pairs"),
    (7, 0, 0, "1 more pair"), (1, 1, 0, "10 more pairs"), (2, 1, 0, "9 more pairs"),
    (6, 1, 0, "5 more pairs"), (4, 3, 0, "11 more pairs"), (3, 4, 0, "11 more pairs"),
    (4, 3, 2, "11 more pairs"), (3, 4, 5, "11 more pairs"),
  ] {
    save_pairs(tab, tally(featured, foil, ties: ties))
    expect tab.texts(css(".verdict")) == ["It's too early to say."]
    expect evidence(tab) == "It takes at least {needed} to tell a leaning from luck."
  }
}

test "a verdict is for the side that won more pairs, and its chance is under 1%" {
  tab = open_tab("/")
  for (more, fewer) in [(8, 0), (9, 0), (11, 1), (13, 2)] {
    save_pairs(tab, tally(more, fewer))
    expect tab.texts(css(".verdict")) == ["You find a change sooner when it alters your way home."]
    expect evidence(tab) == "Luck alone gives a split at least this uneven under 1% of the time."
    save_pairs(tab, tally(fewer, more))
    expect tab.texts(css(".verdict"))
      == ["You find a change sooner when it leaves your way home alone."]
    expect evidence(tab) == "Luck alone gives a split at least this uneven under 1% of the time."
  }
}

test "only a verdict for the changes that alter the way is followed by what else could explain it" {
  tab = open_tab("/")
  caveat = "That may be because it matters, or because you search along your way first. These rounds can't tell which. Ask Meaning and Nearness to find out."
  for (featured, foil) in [(8, 0), (11, 1), (13, 2)] {
    save_pairs(tab, tally(featured, foil))
    expect tab.texts(css(".verdict + p")) == [caveat]
  }

  for (featured, foil) in [(0, 8), (7, 0), (10, 1)] {
    save_pairs(tab, tally(featured, foil))
    expect not tab.is_visible(caveat)
  }
}

test "a difference that could be luck says how likely that is, and what it takes to call it" {
  tab = open_tab("/")
  the_bar = "Since this is worked out after every evening, it takes under 1% to call it."
  for (featured, foil, percent) in [
    (8, 1, 4), (10, 1, 1), (12, 2, 1), (1, 10, 1), (6, 3, 51), (5, 4, 100),
  ] {
    save_pairs(tab, tally(featured, foil))
    expect tab.texts(css(".verdict")) == ["So far, any difference could be luck."]
    expect evidence(tab)
      == "Luck alone gives a split at least this uneven {percent}% of the time. {the_bar}"
  }

  save_pairs(tab, tally(4, 4))
  expect tab.texts(css(".verdict")) == ["So far, any difference could be luck."]
  expect evidence(tab) == "The split is dead even. {the_bar}"
}

test "the table lists every pair, and sorts a miss last" {
  tab = open_tab("/")
  save_pairs(tab, [
    Score { kind: :closed, foil: 20 },
    Score { kind: :closed, featured: 105, foil: 600 },
    Score { kind: :closed, featured: 95 },
  ])
  tab.click("Every pair that you've played")
  tab.click("Altered your way")
  expect tab.texts(css("tbody td")).filter(cell => not cell.is_empty()) == [
    "3", "closed", "9.5 s", "Missed", "2", "closed", "10.5 s", "60.0 s", "1", "closed", "Missed",
    "2.0 s",
  ]
}

test "forgetting asks first, and lasts" {
  tab = open_tab("/")
  save_pairs(tab, tally(1, 0))
  tab.click("Every pair that you've played")
  tab.click("Forget my evenings")
  tab.press("escape")
  expect tab.count(css(".history")) == 1
  tab.click("Forget my evenings")
  tab.click("Forget them")
  tab.reload()
  expect tab.count(css(".history")) == 0
}

const cut_short = `{"entries":[{"number":1,`
const unread_notice = "Your saved evenings couldn't be read, so they aren't counted."

fn forget(tab: BrowserTab) {
  tab.click("Forget my evenings")
  tab.click("Forget them")
}

const empty_notebook = `{"entries":[],"meaning":[],"nearness":[],"size":[]}`
const nothing_seen = `{"numbers":[],"meaning":[],"nearness":[],"size":[]}`

// Each key that holds anything but empty lists of evenings, with its text.
fn left_in_storage(tab: BrowserTab) -> List<Text> {
  test_tabs.TabStorageArea.all.flat_map(area => {
    tab.stored_keys(area).filter_map(key => {
      text = try tab.stored(area, key)
      if text == empty_notebook or text == nothing_seen {
        none
      } else {
        "{area.name} {key}: {text}"
      }
    })
  })
}

test "the first screen says that a notebook couldn't be read, and offers to forget it" {
  tab = open_tab("/")
  tab.store(:local, "notebook", cut_short)
  tab.reload()
  expect tab.is_visible(unread_notice)
  tab.click("Forget my evenings")
  expect tab.is_visible("Forget all of your evenings?")
  tab.click("Cancel")
  expect tab.is_visible(unread_notice) and tab.stored(:local, "notebook") == cut_short
  forget(tab)
  expect not tab.is_visible(unread_notice)
  tab.reload()
  expect not tab.is_visible(unread_notice) and left_in_storage(tab) == []
}

test "the word about an unreadable notebook is in view without scrolling" {
  (width, height) = each((375, 553), (568, 270), (1366, 650))
  tab = open_tab("/")
  tab.resize(width, height)
  tab.store(:local, "notebook", cut_short)
  box = tab.bounding_box(css(".unread"))
  expect 0.0 <= box.y <= F64(height) - box.height and not tab.overflows_horizontally(css("html"))
}

test "whatever is saved, the first screen either counts its evenings or says that it couldn't" {
  set_time_limit(120s)
  sound =
    `{"entries":[{"number":1,"scores":[{"kind":"closed","idle":40}]},{"number":2,"scores":[]}]}`
  cuts = List.filled_by(sound.size / 10, i => Text(sound.first_bytes(10 * i)))
  slips = [("40", "601"), ("closed", "moved"), (":2", ":1"), (":2", ":-2"), ("entries", "pages")]
  text =
    each([Text(sound), "null", "[]"] + cuts + slips.map(((was, now)) => sound.replace(was, now)))
  tab = open_tab("/")
  expect not tab.is_visible(unread_notice)
  tab.store(:local, "notebook", text)
  if each(false, true) { tab.reload() }
  expect tab.is_visible(unread_notice) == (text != sound)
  expect beads(tab) == if text == sound { [0, 1, 0] } else { [0, 0, 0] }
  expect tab.stored(:local, "notebook") == text
}

test "whenever the notebook is damaged, the player is told once, before the evening or after it" {
  set_time_limit(120s)
  tab = open_tab("/?evening=7")
  tab.set_frame_rate(10)
  had_read_one = each(false, true)
  if had_read_one { save_pairs(tab, tally(1, 0)) }
  moment = each("first screen", "first round", "last round")
  if moment == "first screen" { tab.store(:local, "notebook", cut_short) }
  expect tab.is_visible(unread_notice) == (moment == "first screen")
  expect tab.count(css(".history")) == if had_read_one and moment != "first screen" { 1 } else { 0 }
  tab.click("Begin the evening")
  if moment == "first round" { tab.store(:local, "notebook", cut_short) }
  play_rounds(tab, five_misses)

  // The evening ends before the page has heard of this.
  if moment == "last round" { tab.store(:local, "notebook", cut_short, is_heard: false) }
  play_rounds(tab, [none])
  expect tab.is_visible("Your saved evenings couldn't be read, so some may no longer be counted.")
    == (moment != "first screen")
  expect beads(tab) == [if had_read_one { 1 } else { 0 }, 0, 3]
  tab.click("Back to the start")
  expect tab.count(css(".unread")) == 0
}

test "Play another evening skips the first screen, so the last one tells of damage too" {
  set_time_limit(120s)
  tab = start()
  tab.set_frame_rate(10)
  play_rounds(tab, six_misses)
  tab.store(:local, "notebook", cut_short)
  expect tab.is_visible(unread_notice)
  forget(tab)
  expect not tab.is_visible(unread_notice) and left_in_storage(tab) == []
}

test "an evening after an unreadable notebook starts a new one, and forgetting leaves neither" {
  set_time_limit(120s)
  tab = open_tab("/?evening=7")
  tab.store(:local, "notebook", cut_short)
  tab.reload()
  tab.click("Begin the evening")
  play_rounds(tab, six_misses)
  expect saved_entries(tab).map(entry => entry.number) == [7]
  tab.click("Every pair that you've played")
  forget(tab)
  expect left_in_storage(tab) == []
}

test "whatever was saved, and even if the storage is full, forgetting leaves no evening in it" {
  set_time_limit(120s)
  tab = open_tab("/?evening=7")
  tab.set_frame_rate(10)

  // Each text is sound, or cut short, or has a field that only a later version would know.
  ending = each("}", "", `,"later":true}`)
  tab.store(:local, "notebook", `{"entries":[{"number":1,"scores":[{"kind":"closed"}]}]` + ending)
  tab.store(:local, "seen", `{"numbers":[1]` + ending)
  tab.store(:local, "notebooks", "another page's")
  tab.set_storage_full(each(false, true))
  tab.click("Begin the evening")
  play_rounds(tab, six_misses)
  if not tab.is_visible(unread_notice) { tab.click("Every pair that you've played") }
  forget(tab)
  expect tab.count(css(".history, .unread")) == 0
  expect tab.stored(:local, "notebooks") == "another page's"
  tab.store(:local, "notebooks", none)
  expect left_in_storage(tab) == []
}

test "a notebook that can't be read is treated as empty" {
  tab = open_tab("/")
  tab.store(:local, "notebook", `{"entries":[{"number":1,"scores":[{"kind":"closed","idle":-4}]}]}`)
  tab.reload()
  expect tab.count(css(".history")) == 0 and tab.is_visible("Begin the evening")
}

test "an evening that's left or reloaded before its end isn't kept" {
  set_time_limit(120s)
  tab = start()
  play_rounds(tab, [2, 2, 2, 2, 2])
  if each(false, true) {
    tab.reload()
  } else {
    tab.click("Leave")
    tab.click("Leave the evening")
  }

  expect tab.is_visible("Begin the evening") and tab.stored(:local, "notebook") is none
}

test "a reload in the last round asks before it drops the evening" {
  set_time_limit(120s)
  tab = start()
  play_rounds(tab, [2, 2, 2, 2, 2])
  tab.reload()
  expect tab.browser_messages() == ["Leave site?"]
}

test "the browser asks before leaving on every screen of a round, and on no other" {
  set_time_limit(120s)
  tab = open_tab("/?evening=7")
  screen = each("welcome", "tracing", "hunting", "last answer", "results", "left")
  if screen != "welcome" { tab.click("Begin the evening") }
  match screen {
    "hunting" => play_to_hunt(tab)
    "last answer" | "results" => {
      play_rounds(tab, five_misses)
      play_to_reveal(tab, none)
      if screen == "results" { tab.click("See what caught your eye") }
    }
    "left" => {
      tab.click("Leave")
      tab.click("Leave the evening")
    }
    else => {}
  }

  tab.reload()
  expect tab.browser_messages().size == if screen is "welcome" | "results" | "left" { 0 } else { 1 }
}

test "a saved notebook that has an evening twice isn't counted" {
  tab = open_tab("/")
  second = each(1, 2)
  played = `"scores":[{"kind":"closed","idle":40}]`
  tab.store(
    :local,
    "notebook",
    "\{\"entries\":[\{\"number\":1,{played}},\{\"number\":{second},{played}}]}",
  )
  tab.reload()
  expect beads(tab) == if second == 1 { [0, 0, 0] } else { [0, 2, 0] }
}

// All that's said about one question, in order.
fn standing(tab: BrowserTab, question: Question) -> List<Text> {
  at = "[data-question={question.name}]"
  tab.texts(css("{at} h3, {at} p, {at} li"))
}

test "a notebook from before there were questions is Way home's, and the others aren't asked yet" {
  tab = open_tab("/")
  (won, lost) = (`{"kind":"opened","meaningful":21,"idle":48}`, `{"kind":"closed","idle":40}`)
  entries = List.filled_by(4, number => {
    "\{\"number\":{number},\"scores\":[{won},{won},{if number == 3 { lost } else { won }}]}"
  })

  tab.store(:local, "notebook", `{"entries":[` + entries.join(",") + "]}")
  tab.reload()
  expect standing(tab, :way_home) == [
    "Way home",
    "You find a change sooner when it alters your way home.",
    "That may be because it matters, or because you search along your way first. These rounds can't tell which. Ask Meaning and Nearness to find out.",
    "Quicker when it altered your way: 11",
    "Quicker when it didn't: 1",
    "That's over 4 evenings. Luck alone gives a split at least this uneven under 1% of the time.",
    "A change that alters your way usually lies near it, so searching along your way first will favor those.",
  ]
  expect standing(tab, :meaning) == ["Meaning", "Not asked yet."]
  expect standing(tab, :nearness) == ["Nearness", "Not asked yet."]
  expect standing(tab, :size) == ["Size", "Not asked yet."]
}

test "each question has its own tally and verdict, and only Way home's has the warnings" {
  tab = open_tab("/")
  save_a_tally_for_each_question(tab)
  expect standing(tab, :way_home)[1] == "You find a change sooner when it alters your way home."
  expect standing(tab, :way_home)[2].ends_with("Ask Meaning and Nearness to find out.")
  expect standing(tab, :meaning) == [
    "Meaning",
    "So far, any difference could be luck.",
    "Quicker on the shortcut: 6",
    "Quicker on the other opening: 3",
    "That's over 3 evenings. Luck alone gives a split at least this uneven 51% of the time. Since this is worked out after every evening, it takes under 1% to call it.",
  ]
  rare =
    "That's over 3 evenings. Luck alone gives a split at least this uneven under 1% of the time."
  expect standing(tab, :nearness) == [
    "Nearness",
    "You find a change sooner when it's near your way.",
    "Quicker on the nearer change: 9",
    "Quicker on the farther change: 0",
    rare,
  ]
  expect standing(tab, :size) == [
    "Size",
    "You find a bigger change later.",
    "Quicker on the bigger change: 0",
    "Quicker on the smaller change: 8",
    rare,
  ]
}

test "when the other side wins a new question, sooner becomes later" {
  tab = open_tab("/")
  (question, verdict) = each(
    (Question.meaning, "You find a shortcut sooner than another opening that's as near your way."),
    (Question.nearness, "You find a change sooner when it's near your way."),
    (Question.size, "You find a bigger change sooner."),
  )
  save_pairs(tab, tally(8, 0), question: question)
  expect tab.texts(css(".verdict")) == [verdict]
  expect standing(tab, :way_home) == ["Way home", "Not asked yet."]
  expect not tab.has_text(css(".history"), "along your way")
  save_pairs(tab, tally(0, 8), question: question)
  expect tab.texts(css(".verdict")) == [verdict.replace("sooner", "later")]
}

test "twelve wins that are spread over three questions give none of them a verdict" {
  tab = open_tab("/")
  for question in [Question.way_home, :meaning, :size] {
    save_pairs(tab, tally(4, 0), question: question)
  }

  expect tab.texts(css(".verdict")) == List.filled(3, "It's too early to say.")
  expect tab.texts(css(".beads + p")) == List.filled(
    3,
    "That's over 2 evenings. It takes at least 4 more pairs to tell a leaning from luck.",
  )
  expect standing(tab, :nearness) == ["Nearness", "Not asked yet."]
}

test "each question that has been asked has a table of its own pairs, headed by its own sides" {
  tab = open_tab("/")
  save_pairs(tab, [Score { kind: :opened, featured: 11, foil: 20 }], question: :meaning)
  save_pairs(tab, [Score { kind: :opened, featured: 30, foil: 13 }], question: :size)
  tab.click("Every pair that you've played")
  expect tab.texts(css("details h3")) == ["Meaning", "Size"]
  expect tab.texts(css("thead th")).filter(cell => not cell.is_empty()) == [
    "Pair", "Passage", "The shortcut", "The other opening", "Pair", "Passage", "The bigger change",
    "The smaller change",
  ]
  expect tab.texts(css("tbody td")).filter(cell => not cell.is_empty())
    == ["1", "opened", "1.1 s", "2.0 s", "1", "opened", "3.0 s", "1.3 s"]
}

test "on a phone, the four questions come one below another, each as wide as the page" {
  tab = open_tab("/")
  tab.resize(each(320, 390), 700)
  save_a_tally_for_each_question(tab)
  tab.click("Every pair that you've played")
  boxes = Question.all.map(question => tab.bounding_box(css("[data-question={question.name}]")))
  for i in 1..4 {
    expect boxes[i].y >= boxes[i - 1].y + boxes[i - 1].height and boxes[i].width >= 290.0
  }

  expect not tab.overflows_horizontally(css("html"))
}

fn ties(tab: BrowserTab) -> List<Int> {
  Question.all.map(question => tab.count(css("[data-question={question.name}] .tied i")))
}

test "one number is a separate evening for each question, and forgetting clears them all" {
  set_time_limit(300s)
  tab = open_tab("/")
  begin_at(tab, "/?evening=7&ask=way_home")
  play_rounds(tab, six_misses)
  begin_at(tab, "/?evening=7&ask=size")
  play_rounds(tab, six_misses)
  expect ties(tab) == [3, 0, 0, 3] and not tab.has_text(css(".summary"), "played these towns")
  begin_at(tab, "/?evening=7&ask=size")
  play_rounds(tab, six_misses)
  expect ties(tab) == [3, 0, 0, 3] and tab.has_text(css(".summary"), "played these towns")

  begin_at(tab, "/?evening=7&ask=meaning")
  play_to_hunt(tab)
  tab.click("Leave")
  tab.click("Leave the evening")
  begin_at(tab, "/?evening=7&ask=meaning")
  play_rounds(tab, six_misses)
  expect ties(tab) == [3, 0, 0, 3] and tab.has_text(css(".summary"), "played these towns")
  begin_at(tab, "/?evening=7&ask=nearness")
  play_rounds(tab, six_misses)
  expect ties(tab) == [3, 0, 3, 3] and not tab.has_text(css(".summary"), "played these towns")

  tab.click("Every pair that you've played")
  forget(tab)
  expect left_in_storage(tab) == [] and tab.count(css(".history")) == 0
}

test "tabs that ask different questions at once each add to their own, and lose nothing of the rest" {
  set_time_limit(180s)
  (first, second) = (open_tab("/"), open_tab("/"))
  save_a_tally_for_each_question(first)
  earlier = Question.all.map(question => saved_entries(first, question: question))
  begin_at(first, "/?evening=7&ask=size")
  play_rounds(first, five_misses)
  begin_at(second, "/?evening=7&ask=nearness")
  play_rounds(second, six_misses)
  play_rounds(first, [none])
  expect ties(first) == [0, 0, 3, 3] and ties(second) == [0, 0, 3, 3]

  later = Question.all.map(question => saved_entries(first, question: question))
  expect later.map(entries => entries.filter(entry => entry.number != 7)) == earlier
}
