// A finished evening is saved, with all of the earlier ones.
import json
import test_tabs { css, open_tab }
import ./change { Kind }
import ./drawing { beads, ties }
import ./notebook { Entry }
import ./player { begin_at, five_misses, play_rounds, six_misses, start }
import ./question { Question }
import ./score { Score }
import ./stored { save_a_tally_for_each_question, save_pairs, saved_entries, tally }

with test_tabs

test "a finished evening is kept, beside one that another tab finished meanwhile" {
  set_time_limit(120s)
  tab = start()
  save_pairs(tab, tally(2, 0, ties: 1))
  play_rounds(tab, [9, 2, 8, none, 4, 3])
  tab.reload()
  expect beads(tab) == [4, 1, 1]
  expect tab.texts(css(".beads li"))
    == ["Quicker when it altered your way: 4", "Quicker when it didn't: 1", "Tied: 1"]
  expect tab.texts(css(".verdict")) == ["It's too early to say."]
  expect tab.is_visible(
    "That's over 2 evenings. It takes at least 7 more pairs to tell a leaning from luck."
  )
}

// Evenings from 101 on, which differ in their times, their misses and their kinds.
fn earlier_evenings(count: Size) -> List<Entry> {
  List.filled_by(count, i => {
    played = List.filled_by(3, pair => {
      Score {
        kind: Kind.all[(i + pair) % 3],
        featured: if i % 5 == pair { none } else { (7 * i + pair) % 601 },
        foil: if i % 4 == pair { none } else { 600 - (11 * i + pair) % 601 },
      }
    })

    Entry { number: 101 + i, scores: played }
  })
}

// If it isn't heard, the page ends its evening without knowing that the others have been saved.
fn finish_evening_after(count: Size, is_heard: Bool) {
  (tab, earlier) = (start(), earlier_evenings(count))
  tab.set_frame_rate(10)
  tab.store(:local, "notebook", `{"entries":` + json.encode(earlier) + "}", is_heard: is_heard)
  play_rounds(tab, [5, 3, 8, none, 4, 12])
  tab.reload()
  expect tab.has_text(
    css(".history"),
    "That's over {(count + 1).with_noun("evening", "evenings")}.",
  )
  entries = saved_entries(tab)
  expect entries[..entries.size - 1] == earlier and entries[count].number == 7
}

test "finishing an evening keeps forty earlier ones, or a thousand, with the times that they had" {
  set_time_limit(120s)
  finish_evening_after(each(40, 1000), each(true, false))
}

test "finishing an evening loses no earlier one, at each size where a notebook might be cut" {
  set_time_limit(120s)
  finish_evening_after(each(0, 1, 2, 3, 5, 9, 10, 11, 20, 30, 50, 100), true)
}

test "tabs that ask different questions at once each add to their own, and lose nothing of the rest" {
  set_time_limit(180s)
  (first, second) = (open_tab("/"), open_tab("/"))
  save_a_tally_for_each_question(first)
  earlier = Question.all.map(question => saved_entries(first, question: question))
  begin_at(first, "/?evening=7&ask=size")
  play_rounds(first, five_misses)
  begin_at(second, "/?evening=7&ask=nearness")
  play_rounds(second, six_misses)
  play_rounds(first, [none])
  expect ties(first) == [0, 0, 3, 3] and ties(second) == [0, 0, 3, 3]

  later = Question.all.map(question => saved_entries(first, question: question))
  expect later.map(entries => entries.filter(entry => entry.number != 7)) == earlier
}
