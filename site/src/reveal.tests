import test_tabs { css }
import ./drawing { drawn_difference, drawn_route, meters_along, middle_of }
import ./player { best_way, end_hunt, play_rounds, play_to_hunt, play_to_reveal, start }

with test_tabs

test "the change is ringed, and both ways home are drawn and measured" {
  set_time_limit(120s)
  tab = start()
  play_rounds(tab, [none, none])
  play_to_hunt(tab)
  change = middle_of(drawn_difference(tab)[0])
  end_hunt(tab, none)
  expect tab.attribute(css(".spotlight"), "cx") == "{change.x}"
  expect tab.attribute(css(".spotlight"), "cy") == "{change.y}"
  expect tab.has_text(css(".story"), "was built over.")
  expect tab.count(css("figure .by-dusk .infill")) == tab.count(css("figure .by-day .infill")) + 1

  expect tab.count(css(".map .by-dusk .infill")) == tab.count(css("figure .by-dusk .infill"))

  expect drawn_route(tab, "former") == best_way(tab)
  (by_day, at_dusk) = (meters_along(best_way(tab)), meters_along(drawn_route(tab, "shortest")))
  expect tab.texts(css(".effect")) == [
    "It altered your way home. The shortest way is {at_dusk - by_day} m longer: {at_dusk} m, where it was {by_day} m.",
  ]
}

test "an idle change leaves one way home, and a shortcut is called shorter" {
  set_time_limit(120s)
  tab = start()
  play_to_reveal(tab, none)
  expect tab.has_text(css(".story"), "opened where two houses had stood.")
  expect tab.count(css(".route")) == 1 and drawn_route(tab, "shortest") == best_way(tab)
  meters = meters_along(best_way(tab))
  expect tab.texts(css(".effect"))
    == ["It left your way home alone. The shortest way is still {meters} m."]

  // The fifth round is in the same town.
  tab.click("Next town")
  play_rounds(tab, [none, none, none])
  play_to_reveal(tab, none)
  at_dusk = meters_along(drawn_route(tab, "shortest"))
  expect tab.has_text(
    css(".effect"),
    "{meters - at_dusk} m shorter: {at_dusk} m, where it was {meters} m.",
  )
}
