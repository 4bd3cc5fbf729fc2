import test_tabs { BrowserTab, css, open_tab, wait }
import ./drawing { drawn_difference, drawn_junctions, drawn_way_home, time_views }
import ./evening { Evening }
import ./player { go_on, play_to_hunt, play_to_reveal, walk_by_keys }
import ./round { Round }

with test_tabs

// The first screen's questions that are shown as chosen.
fn chosen_questions(tab: BrowserTab) -> List<Text> {
  tab.texts(css(".questions [aria-pressed=true]"))
}

fn shows_town_of(tab: BrowserTab, round: Round) -> Bool {
  drawn_junctions(tab) == round.town().squares.map(square => square.middle())
}

test "a link with no question, or an unknown one, opens Way home and plays the rounds that it had" {
  set_time_limit(120s)
  tab = open_tab("/?evening=7{each("", "&ask=color", "&ask=", "&ask=Size")}")
  tab.set_frame_rate(10)
  expect chosen_questions(tab) == ["Way home"]
  tab.click("Begin the evening")
  for index in 0..6 {
    expect shows_town_of(tab, Evening(7).round(index))
    play_to_reveal(tab, none)
    if index == 0 {
      expect tab.texts(css(".story")) == ["Vinegar Walk opened where two houses had stood."]
      expect tab.has_text(css(".effect"), "The shortest way is still 248 m.")
    }

    go_on(tab)
  }
}

test "a question is chosen by a link or by its button, is explained, and keeps the number" {
  set_time_limit(120s)
  (question, ask, label, line) = each(
    (Question.way_home, "", "Way home", "One change alters your way, and one doesn't."),
    (Question.meaning, "meaning", "Meaning", "Two alleys open, and only one is a shortcut."),
    (Question.nearness, "nearness", "Nearness", "One change is near your way, and one is far."),
    (Question.size, "size", "Size", "One change is bigger, and one is smaller."),
  )
  is_linked = each(true, false)
  another = if question == :size { "nearness" } else { "size" }
  tab = open_tab("/?evening=7&ask={if is_linked { ask } else { another }}")
  if not is_linked { tab.click(label) }
  expect chosen_questions(tab) == [label] and tab.texts(css(".questions p")) == [line]
  tab.click("Begin the evening")
  expect shows_town_of(tab, Evening(7, question: question).round(0))
  expect not tab.is_visible(label)

  tab.click("Leave")
  tab.click("Leave the evening")
  expect chosen_questions(tab) == [label]
}

test "a link may name a question without a number" {
  expect chosen_questions(open_tab("/?ask=nearness")) == ["Nearness"]
}

test "choosing Meaning and Gentle at a Size link plays that number's six openings, gently" {
  set_time_limit(180s)
  (tab, linked) =
    (open_tab("/?evening=7&ask=size"), open_tab("/?evening=7&ask=meaning", browser: "friend"))
  tab.set_frame_rate(20)
  linked.set_frame_rate(10)
  tab.click("Meaning")
  tab.click("Gentle")
  tab.click("Begin the evening")
  linked.click("Begin the evening")

  var effects = List<Text>()
  for _ in 0..6 {
    // The player would go by the address, which still asks Size.
    walk_by_keys(tab, drawn_way_home(tab))
    tab.click("Wait for dusk")
    expect time_views(tab, 1) == [1500]
    play_to_hunt(linked)
    expect drawn_difference(tab) == drawn_difference(linked)
    wait(2s)
    tab.click("Give up")
    linked.click("Give up")
    expect tab.has_text(css(".story"), "opened where two houses had stood.")
    effects.push(tab.texts(css(".effect"))[0])
    go_on(tab)
    go_on(linked)
  }

  expect effects.count(effect => effect.contains("m shorter")) == 3
  expect effects.count(effect => effect.starts_with("It left your way home alone.")) == 3
}
