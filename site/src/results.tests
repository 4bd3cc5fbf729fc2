import test_tabs { css, open_tab }
import ./helpers { model_area }
import ./player { best_way, drawn_route, middle_of, play_evening, read_points, start }

with test_tabs

test "the summary compares the changes that mattered with those that didn't" {
  set_time_limit(120s)
  tab = start()

  // The second, third and fifth rounds matter. Their twins are the fourth, sixth and first.
  play_evening(tab, [9, 2, 8, none, 4, 3])
  expect tab.texts(css(".summary h2")) == ["Tonight, you were quicker when it altered your way."]
  expect tab.texts(css(".summary .story")) == [
    "You were quicker on the change that altered your way in 2 of 3 pairs, and on the other change in 1.",
  ]
  expect tab.texts(css(".averages .featured dd")) == ["4.7 s", "on average"]
  expect tab.texts(css(".averages .foil dd"))
    == ["24.0 s", "on average, with 1 miss counted as 60 s"]

  tab.click("Play another evening")
  expect tab.is_visible("Round 1 of 6") and tab.is_visible("Find your way home")
}

test "an evening in which one side won every pair is headed by that side" {
  set_time_limit(120s)
  tab = start()
  play_evening(tab, [5, 3, 8, none, 4, 12])
  expect tab.texts(css(".summary h2")) == ["Tonight, you were quicker when it altered your way."]
}

test "an evening in which nothing was found says so, and is saved as three ties" {
  set_time_limit(120s)
  tab = start()
  play_evening(tab, [none, none, none, none, none, none])
  expect tab.texts(css(".summary h2")) == ["Tonight, every change slipped past you."]
  expect tab.has_text(css(".summary .story"), "That leaves 3 tied.")
  tab.reload()
  expect tab.texts(css(".beads li"))
    == ["Quicker when it altered your way: 0", "Quicker when it didn't: 0", "Tied: 3"]
}

test "each pair's card has its own times, bars and measurements" {
  set_time_limit(120s)
  tab = start()
  play_evening(tab, [9, 2, 8, none, 4, 3])
  for (title, times, widths) in [
    ("opened", ["4.0 s", "9.0 s"], ["6%", "15%"]),
    ("shifted", ["2.0 s", "Missed"], ["3%", "100%"]),
    ("closed", ["8.0 s", "3.0 s"], ["13%", "5%"]),
  ] {
    position = tab.texts(css(".pair h3")).find("Two alleys {title}") else panic("there's no card")
    card = ".pair:nth-of-type({position + 1})"
    expect tab.texts(css("{card} .result strong")) == [times[0], times[1]]
    orbit = tab.attribute(css("{card} .orbit"), "r")?.to_float() else panic("there's no circle")
    for i, side in ["featured", "foil"] {
      expect (tab.attribute(css("{card} .{side} .bar"), "style") else "").contains(
        "width: {widths[i]}"
      )
      patches = List.filled_by(tab.count(css("{card} .{side} .patch")), n => {
        read_points(
          tab.attribute(css("{card} .{side} .patch:nth-of-type({n + 1})"), "points") else ""
        )
      })

      words = tab.texts(css("{card} .{side} .hint"))[0].words().list()
      area = patches.sum(patch => model_area(patch)) / 100.0
      distance = patches.map(patch => middle_of(patch)).sum(it => F64(it.x).hypot(F64(it.y)))
        / F64(10 * patches.size)
      expect (words[0].to_float() else 0.0).is_near(area, 0.06)
      expect (orbit / 10.0).is_near(distance, 1.15)
      expect (words[2].to_float() else 0.0).is_near(distance, 0.15)
    }
  }

  expect tab.texts(css(".pair .featured .result span")).sorted()
    == ["Added 11 m to your way", "Added 32 m to your way", "Cut your way by 32 m"]
  expect tab.texts(css(".pair .foil .result span")) == List.filled(3, "Left your way alone")
}

test "the copied link is a whole address, and gives a friend the same towns" {
  set_time_limit(120s)
  tab = start()
  play_evening(tab, [none, none, none, none, none, none])
  tab.click("Copy a link to these towns")
  link = tab.copied() else panic("nothing was copied")
  expect link.starts_with("http") and link.ends_with("/?evening=7")

  friend = open_tab("/?{link.cut('?').1 else ""}", browser: "friend")
  friend.click("Begin the evening")
  expect drawn_route(friend, "walked") == best_way()[..1]
}
