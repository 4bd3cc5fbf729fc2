// The tallies, their verdicts and the table of pairs.
import test_tabs { BrowserTab, css, open_tab }
import ./drawing { standing }
import ./stored { save_a_tally_for_each_question, save_pairs, tally }

with test_tabs

fn evidence(tab: BrowserTab) -> Text {
  tab.texts(css(".beads + p"))[0].cut_text(". ").1 else panic("there's no second sentence")
}

test "it's too early until eight pairs have a winner, and a verdict may need more than eight" {
  tab = open_tab("/")
  for (featured, foil, ties, needed) in [
    (6, 0, 0, "2 more pairs"), (7, 0, 2, "1 more pair"), (3, 3, 0, "12 more pairs"),
    (0, 0, 9, "8 more pairs"), (0, 0, 3, "8 more pairs"), (3, 0, 0, "5 more pairs"),
    (7, 0, 0, "1 more pair"), (1, 1, 0, "10 more pairs"), (2, 1, 0, "9 more pairs"),
    (6, 1, 0, "5 more pairs"), (4, 3, 0, "11 more pairs"), (3, 4, 0, "11 more pairs"),
    (4, 3, 2, "11 more pairs"), (3, 4, 5, "11 more pairs"),
  ] {
    save_pairs(tab, tally(featured, foil, ties: ties))
    expect tab.texts(css(".verdict")) == ["It's too early to say."]
    expect evidence(tab) == "It takes at least {needed} to tell a leaning from luck."
  }
}

test "a verdict is for the side that won more pairs, and its chance is under 1%" {
  tab = open_tab("/")
  for (more, fewer) in [(8, 0), (9, 0), (11, 1), (13, 2)] {
    save_pairs(tab, tally(more, fewer))
    expect tab.texts(css(".verdict")) == ["You find a change sooner when it alters your way home."]
    expect evidence(tab) == "Luck alone gives a split at least this uneven under 1% of the time."
    save_pairs(tab, tally(fewer, more))
    expect tab.texts(css(".verdict"))
      == ["You find a change sooner when it leaves your way home alone."]
    expect evidence(tab) == "Luck alone gives a split at least this uneven under 1% of the time."
  }
}

test "only a verdict for the changes that alter the way is followed by what else could explain it" {
  tab = open_tab("/")
  caveat = "That may be because it matters, or because you search along your way first. These rounds can't tell which. Ask Meaning and Nearness to find out."
  for (featured, foil) in [(8, 0), (11, 1), (13, 2)] {
    save_pairs(tab, tally(featured, foil))
    expect tab.texts(css(".verdict + p")) == [caveat]
  }

  for (featured, foil) in [(0, 8), (7, 0), (10, 1)] {
    save_pairs(tab, tally(featured, foil))
    expect not tab.is_visible(caveat)
  }
}

test "a difference that could be luck says how likely that is, and what it takes to call it" {
  tab = open_tab("/")
  the_bar = "Since this is worked out after every evening, it takes under 1% to call it."
  for (featured, foil, percent) in [
    (8, 1, 4), (10, 1, 1), (12, 2, 1), (1, 10, 1), (6, 3, 51), (5, 4, 100),
  ] {
    save_pairs(tab, tally(featured, foil))
    expect tab.texts(css(".verdict")) == ["So far, any difference could be luck."]
    expect evidence(tab)
      == "Luck alone gives a split at least this uneven {percent}% of the time. {the_bar}"
  }

  save_pairs(tab, tally(4, 4))
  expect tab.texts(css(".verdict")) == ["So far, any difference could be luck."]
  expect evidence(tab) == "The split is dead even. {the_bar}"
}

test "the table lists every pair, and sorts a miss last" {
  tab = open_tab("/")
  save_pairs(tab, [
    Score { kind: :closed, foil: 20 },
    Score { kind: :closed, featured: 105, foil: 600 },
    Score { kind: :closed, featured: 95 },
  ])
  tab.click("Every pair that you've played")
  tab.click("Altered your way")
  expect tab.texts(css("tbody td")).filter(cell => not cell.is_empty()) == [
    "3", "closed", "9.5 s", "Missed", "2", "closed", "10.5 s", "60.0 s", "1", "closed", "Missed",
    "2.0 s",
  ]
}

test "a notebook from before there were questions is Way home's, and the others aren't asked yet" {
  tab = open_tab("/")
  (won, lost) = (`{"kind":"opened","meaningful":21,"idle":48}`, `{"kind":"closed","idle":40}`)
  entries = List.filled_by(4, number => {
    "\{\"number\":{number},\"scores\":[{won},{won},{if number == 3 { lost } else { won }}]}"
  })

  tab.store(:local, "notebook", `{"entries":[` + entries.join(",") + "]}")
  tab.reload()
  expect standing(tab, :way_home) == [
    "Way home",
    "You find a change sooner when it alters your way home.",
    "That may be because it matters, or because you search along your way first. These rounds can't tell which. Ask Meaning and Nearness to find out.",
    "Quicker when it altered your way: 11",
    "Quicker when it didn't: 1",
    "That's over 4 evenings. Luck alone gives a split at least this uneven under 1% of the time.",
    "A change that alters your way usually lies near it, so searching along your way first will favor those.",
  ]
  expect standing(tab, :meaning) == ["Meaning", "Not asked yet."]
  expect standing(tab, :nearness) == ["Nearness", "Not asked yet."]
  expect standing(tab, :size) == ["Size", "Not asked yet."]
}

test "each question has its own tally and verdict, and only Way home's has the warnings" {
  tab = open_tab("/")
  save_a_tally_for_each_question(tab)
  expect standing(tab, :way_home)[1] == "You find a change sooner when it alters your way home."
  expect standing(tab, :way_home)[2].ends_with("Ask Meaning and Nearness to find out.")
  expect standing(tab, :meaning) == [
    "Meaning",
    "So far, any difference could be luck.",
    "Quicker on the shortcut: 6",
    "Quicker on the other opening: 3",
    "That's over 3 evenings. Luck alone gives a split at least this uneven 51% of the time. Since this is worked out after every evening, it takes under 1% to call it.",
  ]
  rare =
    "That's over 3 evenings. Luck alone gives a split at least this uneven under 1% of the time."
  expect standing(tab, :nearness) == [
    "Nearness",
    "You find a change sooner when it's near your way.",
    "Quicker on the nearer change: 9",
    "Quicker on the farther change: 0",
    rare,
  ]
  expect standing(tab, :size) == [
    "Size",
    "You find a bigger change later.",
    "Quicker on the bigger change: 0",
    "Quicker on the smaller change: 8",
    rare,
  ]
}

test "when the foil wins Meaning, Nearness or Size, sooner becomes later" {
  tab = open_tab("/")
  (question, verdict) = each(
    (Question.meaning, "You find a shortcut sooner than another opening that's as near your way."),
    (Question.nearness, "You find a change sooner when it's near your way."),
    (Question.size, "You find a bigger change sooner."),
  )
  save_pairs(tab, tally(8, 0), question: question)
  expect tab.texts(css(".verdict")) == [verdict]
  expect standing(tab, :way_home) == ["Way home", "Not asked yet."]
  expect not tab.has_text(css(".history"), "along your way")
  save_pairs(tab, tally(0, 8), question: question)
  expect tab.texts(css(".verdict")) == [verdict.replace("sooner", "later")]
}

test "twelve wins that are spread over three questions give none of them a verdict" {
  tab = open_tab("/")
  for question in [Question.way_home, :meaning, :size] {
    save_pairs(tab, tally(4, 0), question: question)
  }

  expect tab.texts(css(".verdict")) == List.filled(3, "It's too early to say.")
  expect tab.texts(css(".beads + p")) == List.filled(
    3,
    "That's over 2 evenings. It takes at least 4 more pairs to tell a leaning from luck.",
  )
  expect standing(tab, :nearness) == ["Nearness", "Not asked yet."]
}

test "each question that has been asked has a table of its own pairs, headed by its own sides" {
  tab = open_tab("/")
  save_pairs(tab, [Score { kind: :opened, featured: 11, foil: 20 }], question: :meaning)
  save_pairs(tab, [Score { kind: :opened, featured: 30, foil: 13 }], question: :size)
  tab.click("Every pair that you've played")
  expect tab.texts(css("details h3")) == ["Meaning", "Size"]
  expect tab.texts(css("thead th")).filter(cell => not cell.is_empty()) == [
    "Pair", "Passage", "The shortcut", "The other opening", "Pair", "Passage", "The bigger change",
    "The smaller change",
  ]
  expect tab.texts(css("tbody td")).filter(cell => not cell.is_empty())
    == ["1", "opened", "1.1 s", "2.0 s", "1", "opened", "3.0 s", "1.3 s"]
}
