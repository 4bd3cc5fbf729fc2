import test_tabs { BrowserTab, css, open_tab }
import ./drawing { drawn_junctions }
import ./evening { Evening }
import ./player { go_on, play_to_reveal }
import ./round { Round }

with test_tabs

// The first screen's questions that are shown as chosen.
fn chosen_questions(tab: BrowserTab) -> List<Text> {
  tab.texts(css(".questions [aria-pressed=true]"))
}

fn shows_town_of(tab: BrowserTab, round: Round) -> Bool {
  drawn_junctions(tab) == round.town().squares.map(square => square.middle())
}

test "a link with no question, or an unknown one, opens Way home and plays the rounds that it had" {
  set_time_limit(120s)
  tab = open_tab("/?evening=7{each("", "&ask=color", "&ask=", "&ask=Size")}")
  tab.set_frame_rate(10)
  expect chosen_questions(tab) == ["Way home"]
  tab.click("Begin the evening")
  for index in 0..6 {
    expect shows_town_of(tab, Evening(7).round(index))
    play_to_reveal(tab, none)
    if index == 0 {
      expect tab.texts(css(".story")) == ["Vinegar Walk opened where two houses had stood."]
      expect tab.has_text(css(".effect"), "The shortest way is still 248 m.")
    }

    go_on(tab)
  }
}

test "a question is chosen by a link or by its button, is explained, and keeps the number" {
  set_time_limit(120s)
  (question, ask, label, line) = each(
    (Question.way_home, "", "Way home", "One change alters your way, and one doesn't."),
    (Question.meaning, "meaning", "Meaning", "Two alleys open, and only one is a shortcut."),
    (Question.nearness, "nearness", "Nearness", "One change is near your way, and one is far."),
    (Question.size, "size", "Size", "One change is bigger, and one is smaller."),
  )
  is_linked = each(true, false)
  another = if question == :size { "nearness" } else { "size" }
  tab = open_tab("/?evening=7&ask={if is_linked { ask } else { another }}")
  if not is_linked { tab.click(label) }
  expect chosen_questions(tab) == [label] and tab.texts(css(".questions p")) == [line]
  tab.click("Begin the evening")
  expect shows_town_of(tab, Evening(7, question: question).round(0))
  expect not tab.is_visible(label)

  tab.click("Leave")
  tab.click("Leave the evening")
  expect chosen_questions(tab) == [label]
}

test "a link may name a question without a number" {
  expect chosen_questions(open_tab("/?ask=nearness")) == ["Nearness"]
}

test "a link with a bad number starts an ordinary evening" {
  tab = open_tab("/?evening={each("-1", "soon", "1000000000", "")}")
  tab.click("Begin the evening")
  expect tab.is_visible("Find your way home")
}
