// The pace that the hunts blink at.
import test_tabs { css, open_blank_tab, open_tab, wait }
import ./drawing { drawn_difference, drawn_way_home, middle_of, time_views }
import ./geometry { Point }
import ./player { go_on, guess_by_keys, play_to_hunt, walk_by_keys }

with test_tabs

test "the blinks are gentle for someone who asks for less motion, unless they choose otherwise" {
  tab = open_blank_tab()
  tab.set_reduced_motion(true)
  tab.visit("/?evening=7")
  expect tab.attribute("Gentle", "aria-pressed") == "true"
  is_brisk = each(false, true)
  if is_brisk { tab.click("Brisk") }
  tab.click("Begin the evening")
  play_to_hunt(tab)
  wait(1500ms)
  expect tab.count(css("[data-showing=true] .by-{if is_brisk { "dusk" } else { "day" }}")) == 1
}

test "all six hunts blink at the chosen pace, whatever happens in them, and so do the next six" {
  set_time_limit(120s)
  (other, chosen, view_ms) = each(("Brisk", "Gentle", 1500), ("Gentle", "Brisk", 650))
  tab = open_tab("/?evening=7")
  tab.set_frame_rate(20)
  tab.click(other)
  tab.click(chosen)
  tab.click("Begin the evening")
  for played in 0..12 {
    if played == 6 { tab.click("Play another evening") }
    play_to_hunt(tab)
    expect time_views(tab, 2) == [view_ms, view_ms]

    if played % 3 == 0 {
      tab.click("Pause")
    } else {
      tab.click("Leave")
      tab.click("Stay")
    }

    tab.click("Resume")
    expect time_views(tab, 2) == [view_ms, view_ms]

    match played % 4 {
      0 => tab.click("Give up")
      1 => guess_by_keys(tab, middle_of(drawn_difference(tab)[0]))
      2 => for step in [Point { x: -910, y: -910 }, Point { x: 140 }, Point { x: -140, y: 140 }] {
        guess_by_keys(tab, step)
        if tab.is_visible("Pause") { expect time_views(tab, 1) == [view_ms] }
      }
      else => while tab.is_visible("Pause") { wait(1s) }
    }

    go_on(tab)
  }
}

test "choosing Meaning and Gentle at a Size link plays that number's six openings, gently" {
  set_time_limit(180s)
  (tab, linked) =
    (open_tab("/?evening=7&ask=size"), open_tab("/?evening=7&ask=meaning", browser: "friend"))
  tab.set_frame_rate(20)
  linked.set_frame_rate(10)
  tab.click("Meaning")
  tab.click("Gentle")
  tab.click("Begin the evening")
  linked.click("Begin the evening")

  var effects = List<Text>()
  for _ in 0..6 {
    // The player would go by the address, which still asks Size.
    walk_by_keys(tab, drawn_way_home(tab))
    tab.click("Wait for dusk")
    expect time_views(tab, 1) == [1500]
    play_to_hunt(linked)
    expect drawn_difference(tab) == drawn_difference(linked)
    wait(2s)
    tab.click("Give up")
    linked.click("Give up")
    expect tab.has_text(css(".story"), "opened where two houses had stood.")
    effects.push(tab.texts(css(".effect"))[0])
    go_on(tab)
    go_on(linked)
  }

  expect effects.count(effect => effect.contains("m shorter")) == 3
  expect effects.count(effect => effect.starts_with("It left your way home alone.")) == 3
}
