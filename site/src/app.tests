import test_tabs { css, wait }
import ./player { start, start_hunting }

with test_tabs

test "random clicking breaks nothing" {
  set_time_limit(120s)
  tab = start_hunting()
  tab.set_frame_rate(5)
  tab.run_random_steps(80)
}

test "the example in README.md runs as it's shown" {
  tab = start()
  for (key, times) in [
    ("left", 1), ("up", 7), ("right", 1), ("up", 2), ("right", 1), ("down", 1), ("right", 2),
  ] {
    for _ in 0..times { tab.press(key) }
  }

  expect tab.texts(css("h2")) == ["Home in 248 m"]
  tab.click("Wait for dusk")
  wait(2s)
  for key in List.filled(4, "right") + List.filled(5, "up") + ["enter"] { tab.press(key) }
  expect tab.has_text(css("h2"), "Spotted in")
  expect tab.texts(css(".story, .effect")) == [
    "Vinegar Walk opened where two houses had stood.",
    "It left your way home alone. The shortest way is still 248 m.",
  ]
}
