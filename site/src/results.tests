import test_tabs { BrowserTab, css, open_tab }
import ./drawing { drawn_route }
import ./evening { Evening }
import ./player { best_way, go_on, play_rounds, play_to_reveal, six_misses, start }
import ./question { Question }

with test_tabs

test "the summary compares the changes that mattered with those that didn't" {
  set_time_limit(120s)
  tab = start()

  // The second, third and fifth rounds matter. Their twins are the fourth, sixth and first.
  play_rounds(tab, [9, 2, 8, none, 4, 3])
  expect tab.texts(css(".summary h2")) == ["Tonight, you were quicker when it altered your way."]
  expect tab.texts(css(".summary .story")) == [
    "You were quicker on the change that altered your way in 2 of 3 pairs, and on the other change in 1.",
  ]
  expect tab.texts(css(".averages .featured dd")) == ["4.7 s", "on average"]
  expect tab.texts(css(".averages .foil dd"))
    == ["24.0 s", "on average, with 1 miss counted as 60 s"]

  tab.click("Play another evening")
  expect tab.is_visible("Round 1 of 6") and tab.is_visible("Find your way home")
}

test "an evening in which one side won every pair is headed by that side" {
  set_time_limit(120s)
  tab = start()
  play_rounds(tab, [5, 3, 8, none, 4, 12])
  expect tab.texts(css(".summary h2")) == ["Tonight, you were quicker when it altered your way."]
}

test "an evening in which nothing was found says so, and is saved as three ties" {
  set_time_limit(120s)
  tab = start()
  play_rounds(tab, six_misses)
  expect tab.texts(css(".summary h2")) == ["Tonight, every change slipped past you."]
  expect tab.has_text(css(".summary .story"), "That leaves 3 tied.")
  tab.reload()
  expect tab.texts(css(".beads li"))
    == ["Quicker when it altered your way: 0", "Quicker when it didn't: 0", "Tied: 3"]
}

test "the copied link is a whole address, and gives a friend the same towns" {
  set_time_limit(120s)
  tab = start()
  way = best_way(tab)
  play_rounds(tab, six_misses)
  tab.click("Copy a link to these towns")
  link = tab.copied() else panic("nothing was copied")
  expect link.starts_with("http") and link.ends_with("/?evening=7")

  friend = open_tab("/?{link.cut('?').1 else ""}", browser: "friend")
  friend.click("Begin the evening")
  expect drawn_route(friend, "walked") == way[..1]
}

// Plays evening 7, with the times of each pair's featured change and foil. Returns the six effects.
fn play_pairs(tab: BrowserTab, question: Question, times: List<(Int?, Int?)>) -> List<Text> {
  evening = Evening(7, question: question)
  tab.click("Begin the evening")
  List.filled_by(6, index => {
    round = evening.round(index)
    at = evening.pairs.find_where(it => it.foil.town == round.trial.town) else panic("no pair")
    seconds = if round.trial == evening.pairs[at].foil { times[at].1 } else { times[at].0 }
    play_to_reveal(tab, seconds)
    effect = tab.texts(css(".effect"))[0]
    go_on(tab)
    effect
  })
}

test "a Size evening is summed up by its own sides, and its link and the next evening ask Size too" {
  set_time_limit(180s)
  tab = open_tab("/?evening=7&ask=size")
  effects = play_pairs(tab, :size, [(3, 6), (5, 4), (8, none)])
  expect effects.all(effect => effect.starts_with("It left your way home alone."))
  expect tab.texts(css(".summary h2")) == ["Tonight, you were quicker on the bigger change."]
  expect tab.texts(css(".summary .story"))
    == ["You were quicker on the bigger change in 2 of 3 pairs, and on the smaller change in 1."]
  expect tab.texts(css(".averages dt")) == ["The bigger change", "The smaller change"]
  expect tab.texts(css(".averages .figure")) == ["5.3 s", "23.3 s"]
  expect tab.texts(css(".pair .featured strong")) == ["3.0 s", "5.0 s", "8.0 s"]
  expect tab.texts(css(".pair .foil strong")) == ["6.0 s", "4.0 s", "Missed"]

  expect tab.texts(css("[data-question=size] .beads li"))
    == ["Quicker on the bigger change: 2", "Quicker on the smaller change: 1"]
  expect tab.texts(css("[data-question=size] .beads + p"))
    == ["That's over 1 evening. It takes at least 9 more pairs to tell a leaning from luck."]
  expect tab.count(css(".standing p", text: "Not asked yet.")) == 3

  tab.click("Copy a link to these towns")
  expect (tab.copied() else "").ends_with("/?evening=7&ask=size")

  tab.set_frame_rate(10)
  tab.click("Play another evening")
  play_rounds(tab, six_misses)
  tab.click("Copy a link to these towns")
  link = tab.copied() else panic("nothing was copied")
  expect link.ends_with("&ask=size") and not link.contains("evening=7&")
}
