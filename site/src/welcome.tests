import test_tabs { BrowserTab, css, open_tab, wait }
import ./evening { Evening }
import ./player { chosen_questions, drawn_difference, drawn_junctions, hunt_in, reveal_in }
import ./round { Round }

with test_tabs

fn shows_town_of(tab: BrowserTab, round: Round) -> Bool {
  drawn_junctions(tab) == round.town().squares.map(square => square.middle())
}

test "a link with no question, or an unknown one, opens Way home and plays the rounds that it had" {
  set_time_limit(120s)
  tab = open_tab("/?evening=7{each("", "&ask=color", "&ask=", "&ask=Size")}")
  tab.set_frame_rate(10)
  expect chosen_questions(tab) == ["Way home"]
  tab.click("Begin the evening")
  evening = Evening(7)
  for index in 0..6 {
    expect shows_town_of(tab, evening.round(index))
    reveal_in(tab, evening.round(index), none)
    if index == 0 {
      expect tab.texts(css(".story")) == ["Vinegar Walk opened where two houses had stood."]
      expect tab.has_text(css(".effect"), "The shortest way is still 248 m.")
    }

    tab.click(css(".primary"))
  }
}

test "a question is chosen by a link or by its button, is explained, and keeps the number" {
  set_time_limit(120s)
  (question, ask, label, line) = each(
    (Question.way_home, "", "Way home", "One change alters your way, and one doesn't."),
    (Question.meaning, "meaning", "Meaning", "Two alleys open, and only one is a shortcut."),
    (Question.nearness, "nearness", "Nearness", "One change is near your way, and one is far."),
    (Question.size, "size", "Size", "One change is bigger, and one is smaller."),
  )
  is_linked = each(true, false)
  another = if question == :size { "nearness" } else { "size" }
  tab = open_tab("/?evening=7&ask={if is_linked { ask } else { another }}")
  if not is_linked { tab.click(label) }
  expect chosen_questions(tab) == [label] and tab.texts(css(".questions p")) == [line]
  tab.click("Begin the evening")
  expect shows_town_of(tab, Evening(7, question: question).round(0))
  expect not tab.is_visible(label)

  tab.click("Leave")
  tab.click("Leave the evening")
  expect chosen_questions(tab) == [label]
}

test "a link may name a question without a number" {
  expect chosen_questions(open_tab("/?ask=nearness")) == ["Nearness"]
}

// How long the day's map stays, once it has come.
fn time_the_day(tab: BrowserTab) -> Int {
  day = css("[data-showing=true] .by-day")
  while tab.count(day) == 0 { wait(50ms) }
  var ms = 0
  while tab.count(day) == 1 {
    wait(50ms)
    ms += 50
  }

  ms
}

test "choosing Meaning and Gentle at a Size link plays that number's six openings, gently" {
  set_time_limit(180s)
  (tab, linked) =
    (open_tab("/?evening=7&ask=size"), open_tab("/?evening=7&ask=meaning", browser: "friend"))
  tab.set_frame_rate(20)
  linked.set_frame_rate(10)
  tab.click("Meaning")
  tab.click("Gentle")
  tab.click("Begin the evening")
  linked.click("Begin the evening")

  evening = Evening(7, question: :meaning)
  var effects = List<Text>()
  for index in 0..6 {
    hunt_in(tab, evening.round(index))
    expect time_the_day(tab) == 1500
    hunt_in(linked, evening.round(index))
    expect drawn_difference(tab) == drawn_difference(linked)
    wait(2s)
    tab.click("Give up")
    linked.click("Give up")
    expect tab.has_text(css(".story"), "opened where two houses had stood.")
    effects.push(tab.texts(css(".effect"))[0])
    tab.click(css(".primary"))
    linked.click(css(".primary"))
  }

  expect effects.count(effect => effect.contains("m shorter")) == 3
  expect effects.count(effect => effect.starts_with("It left your way home alone.")) == 3
}
