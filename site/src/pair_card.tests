// What each pair's card draws and says.
import test_tabs { BrowserTab, css, open_tab }
import ./drawing { drawn_difference, drawn_route, middle_of, read_points }
import ./geometry { Point }
import ./helpers { model_approach, model_area, model_gap }
import ./player { end_hunt, go_on, play_rounds, play_to_hunt, play_to_reveal, six_misses, start }

with test_tabs

// The outlines of the lanes that a card marks for one change.
fn drawn_patches(tab: BrowserTab, side: Str) -> List<List<Point>> {
  List.filled_by(tab.count(css("{side} .patch")), n => {
    read_points(tab.attribute(css("{side} .patch:nth-of-type({n + 1})"), "points") else "")
  })
}

// The number that stands before these words.
fn figure_before(text: Str, words: Str) -> F64 {
  text.cut_text(words).0.words().list().last()?.to_float() else panic("there's no figure")
}

test "each pair's card has its own times, bars and measurements" {
  set_time_limit(120s)
  tab = start()
  play_rounds(tab, [9, 2, 8, none, 4, 3])
  for (title, times, widths) in [
    ("opened", ["4.0 s", "9.0 s"], ["6%", "15%"]),
    ("shifted", ["2.0 s", "Missed"], ["3%", "100%"]),
    ("closed", ["8.0 s", "3.0 s"], ["13%", "5%"]),
  ] {
    position = tab.texts(css(".pair h3")).find("Two alleys {title}") else panic("there's no card")
    card = ".pair:nth-of-type({position + 1})"
    expect tab.texts(css("{card} .result strong")) == [times[0], times[1]]
    orbit = tab.attribute(css("{card} .orbit"), "r")?.to_float() else panic("there's no circle")
    for i, side in ["featured", "foil"] {
      expect (tab.attribute(css("{card} .{side} .bar"), "style") else "").contains(
        "width: {widths[i]}"
      )
      patches = drawn_patches(tab, "{card} .{side}")
      words = tab.texts(css("{card} .{side} .hint"))[0].words().list()
      area = patches.sum(patch => model_area(patch)) / 100.0
      distance = patches.map(patch => middle_of(patch)).sum(it => F64(it.x).hypot(F64(it.y)))
        / F64(10 * patches.size)
      expect (words[0].to_float() else 0.0).is_near(area, 0.06)
      expect (orbit / 10.0).is_near(distance, 1.15)
      expect (words[2].to_float() else 0.0).is_near(distance, 0.15)
    }
  }

  expect tab.texts(css(".pair .featured .result span")).sorted()
    == ["Added 11 m to your way", "Added 32 m to your way", "Cut your way by 32 m"]
  expect tab.texts(css(".pair .foil .result span")) == List.filled(3, "Left your way alone")
}

// The area and the distance from the way that a text gives, which have to be those of the drawing.
fn read_measures(text: Str, lanes: [List<Point>], way: [Point]) -> (F64, F64) {
  (area, distance) = (figure_before(text, " m²"), figure_before(text, " m from your way"))
  from_way = lanes.sum(lane => model_approach(way, middle_of(lane)).from_way) / F64(lanes.size)
  expect area.is_near(lanes.sum(lane => model_area(lane)) / 100.0, 0.06)
  expect distance.is_near(from_way / 10.0, 0.16)
  (area, distance)
}

test "Meaning, Nearness and Size cards name each side, and they and reveals measure what's drawn" {
  set_time_limit(180s)
  (question, names) = each(
    (Question.meaning, ["The shortcut", "The other opening"]),
    (Question.nearness, ["The nearer change", "The farther change"]),
    (Question.size, ["The bigger change", "The smaller change"]),
  )
  tab = start(address: "/?evening=7&ask={question.name}")
  tab.set_frame_rate(10)
  var revealed = List<(F64, F64)>()
  for _ in 0..6 {
    play_to_hunt(tab)
    houses = drawn_difference(tab)
    end_hunt(tab, none)
    way = drawn_route(tab, if tab.count(css(".route-former")) == 1 { "former" } else { "shortest" })
    revealed.push(read_measures(tab.texts(css(".measures"))[0], houses, way))
    go_on(tab)
  }

  for card in 1..=3 {
    at = ".pair:nth-of-type({card})"
    way = read_points(tab.attribute(css("{at} .route-walked .line"), "points") else "")
    expect tab.texts(css("{at} .result span")) == [names[0], names[1]]
    carded = ["featured", "foil"].map(side => {
      patches = drawn_patches(tab, "{at} .{side}")
      read_measures(tab.texts(css("{at} .{side} .hint"))[0], patches, way)
    })

    expect carded.all(it => revealed.has(it))
    if question == :size { expect carded[0].0 > 1.49 * carded[1].0 }
    if question == :nearness { expect carded[0].1 <= 25.0 and carded[1].1 >= 50.0 }
    expect tab.has_text(css("{at} div.featured"), "Cut your way by") == (question == :meaning)
  }
}

test "each card says how far apart its changes were, even on a phone, and no reveal does" {
  set_time_limit(180s)
  tab = start(address: "/?evening=34&ask=size")
  tab.resize(360, 700)
  tab.set_frame_rate(10)
  for _ in 0..6 {
    play_to_reveal(tab, none)
    said = tab.screen()
    expect said.contains("It left your way home alone.")
    expect ["apart", "167 m", "124 m", "100 m"].all(words => not said.contains(words))
    go_on(tab)
  }

  expect tab.texts(css(".pair h3, .pair .apart")) == [
    "Two alleys closed", "The two changes were 167 m apart.",
    "Two alleys opened", "The two changes were 100 m apart.",
    "Two alleys shifted", "The two changes were 124 m apart.",
  ]
  expect not tab.overflows_horizontally(css("html"))
  for card in 1..=3 {
    line = css(".pair:nth-of-type({card}) .apart")
    box = tab.bounding_box(line)
    expect 0.0 <= box.x <= 360.0 - box.width and not tab.overflows_horizontally(line)
  }
}

test "in every question, a card's distance is that between the changes that it draws" {
  set_time_limit(180s)
  question = each(Question.all)
  tab = start(address: "/?evening=7&ask={question.name}")
  tab.set_frame_rate(10)
  play_rounds(tab, six_misses)
  for card in 1..=3 {
    at = ".pair:nth-of-type({card})"
    drawn = model_gap(drawn_patches(tab, "{at} .featured"), drawn_patches(tab, "{at} .foil"))

    // That's half a meter for the card's rounding, and 30 cm for that of the middles.
    expect figure_before(tab.texts(css("{at} .apart"))[0], " m apart").is_near(drawn / 10.0, 0.8)
  }
}

fn ring_figure(tab: BrowserTab, side: Str, name: Str) -> F64 {
  tab.attribute(css("{side} .ring"), name)?.to_float() else panic("there's no ring")
}

fn finish_and_expect_apart(tab: BrowserTab) {
  play_rounds(tab, six_misses)
  for card in 1..=3 {
    at = ".pair:nth-of-type({card})"
    expect figure_before(tab.texts(css("{at} .apart"))[0], " m apart") >= 35.0
    (a, b) = ("{at} .featured", "{at} .foil")
    east = ring_figure(tab, a, "cx") - ring_figure(tab, b, "cx")
    south = ring_figure(tab, a, "cy") - ring_figure(tab, b, "cy")

    // A ring's line is 14 units wide.
    expect east.hypot(south) > ring_figure(tab, a, "r") + ring_figure(tab, b, "r") + 14.0
  }
}

test "however an evening is dealt, its cards give 35 m or more, their rings are apart, and it counts" {
  set_time_limit(300s)
  tab = open_tab("/")
  tab.set_frame_rate(10)
  tab.click("Size")
  tab.click("Begin the evening")
  finish_and_expect_apart(tab)
  tab.click("Play another evening")
  finish_and_expect_apart(tab)
  tab.click("Back to the start")
  tab.click("Meaning")
  tab.click("Begin the evening")
  finish_and_expect_apart(tab)
  expect tab.has_text(css("[data-question=size]"), "That's over 2 evenings.")
  expect tab.has_text(css("[data-question=meaning]"), "That's over 1 evening.")
  expect tab.count(css(".standing p", text: "Not asked yet.")) == 2
}
