import test_tabs { css, open_tab }

test "a town is drawn in both lights, with houses on its closed lanes" with test_tabs {
  tab = open_tab("/")

  // Of 180 lanes, 99 make the maze and 20 more give it loops.
  expect tab.count(css(".by-day .infill")) == 61 and tab.count(css(".by-dusk .infill")) == 61
}
