import test_tabs { css, wait }
import ./player { best_way, drawn_difference, drawn_route, meters_along, middle_of, start_hunting }

with test_tabs

test "the change is ringed, and both ways home are drawn and measured" {
  tab = start_hunting()
  change = middle_of(drawn_difference(tab)[0])
  wait(2s)
  tab.click("Give up")
  expect tab.attribute(css(".spotlight"), "cx") == "{change.x}"
  expect tab.attribute(css(".spotlight"), "cy") == "{change.y}"
  expect tab.has_text(css(".story"), "was built over.")
  expect tab.count(css("figure .by-dusk .infill")) == tab.count(css("figure .by-day .infill")) + 1

  expect drawn_route(tab, "former") == best_way()
  (by_day, at_dusk) = (meters_along(best_way()), meters_along(drawn_route(tab, "shortest")))
  expect tab.texts(css(".effect")) == [
    "It altered your way home. The shortest way is {at_dusk - by_day} m longer: {at_dusk} m, where it was {by_day} m.",
  ]
}
