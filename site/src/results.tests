import test_tabs { css }
import ./player { play_evening, start }

with test_tabs

test "the summary compares the changes that mattered with those that didn't" {
  tab = start()

  // The second, third and fifth rounds matter. Their twins are the fourth, sixth and first.
  play_evening(tab, [9, 2, 8, none, 4, 3])
  expect tab.texts(css(".summary h2")) == ["Tonight, meaning caught your eye."]
  expect tab.texts(css(".summary .story")) == [
    "You were quicker on the change that altered your way in 2 of 3 pairs, and on the other change in 1.",
  ]
  expect tab.texts(css(".averages .meaningful dd")) == ["4.7 s", "on average"]
  expect tab.texts(css(".averages .idle dd"))
    == ["24.0 s", "on average, with 1 miss counted as 60 s"]

  tab.click("Play another evening")
  expect tab.is_visible("Round 1 of 6") and tab.is_visible("Find your way home")
}

test "an evening in which nothing was found is a draw" {
  tab = start()
  play_evening(tab, [none, none, none, none, none, none])
  expect tab.texts(css(".summary h2")) == ["Tonight, it was a draw."]
  expect tab.has_text(css(".summary .story"), "That leaves 3 tied.")
}
