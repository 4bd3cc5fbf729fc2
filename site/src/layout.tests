// What has to be in view, on each size of screen.
import test_tabs { BrowserTab, css, open_tab, role, wait }
import ./evening { Evening }
import ./player { five_misses, play_rounds, play_to_hunt, start, walk_home }
import ./question { Question }
import ./stored { cut_short, save_a_tally_for_each_question }

with test_tabs

// These are what's left of phones, a tablet and a laptop by the browser's own bars.
const screens: List<(Int, Int)> = [
  (375, 553),
  (390, 664),
  (568, 270),
  (667, 320),
  (740, 300),
  (844, 340),
  (932, 370),
  (768, 950),
  (1366, 650),
]

fn is_in_view(tab: BrowserTab, target: Str, height: Int) -> Bool {
  box = tab.bounding_box(target)
  0.0 <= box.y <= F64(height) - box.height
}

// Whether all of these are in view in a window of this height, and nothing spills over its side.
fn fits(tab: BrowserTab, targets: List<Text>, height: Int) -> Bool {
  targets.all(it => is_in_view(tab, it, height)) and not tab.overflows_horizontally(css("html"))
}

test "every screen fits a phone, with its way on in view" {
  set_time_limit(180s)
  tab = open_tab("/?evening=7")
  tab.resize(360, 700)
  expect fits(tab, ["Begin the evening"], 700)
  tab.click("Begin the evening")
  walk_home(tab)
  expect fits(tab, ["Wait for dusk"], 700)
  tab.click("Wait for dusk")
  wait(2s)
  expect fits(tab, ["Give up"], 700)
  tab.click("Give up")
  expect fits(tab, ["Next town"], 700)
  tab.click("Next town")
  play_rounds(tab, five_misses)
  expect fits(tab, ["Play another evening"], 700)
  tab.click("Every pair that you've played")
  expect not tab.overflows_horizontally(css("html"))
}

test "a phone on its side shows the clock and Pause while the map flashes" {
  tab = start()
  tab.resize(667, 375)
  play_to_hunt(tab)
  expect is_in_view(tab, role(:timer), 375) and is_in_view(tab, "Pause", 375)
}

test "whichever way a device is held, a round shows all of its map and its way on" {
  set_time_limit(180s)
  (width, height) = each(screens)
  tab = start()
  tab.resize(width, height)
  expect fits(tab, [css(".map"), "Leave"], height)
  walk_home(tab)
  expect fits(tab, [css(".map"), "Wait for dusk"], height)
  tab.press("enter")
  wait(2s)
  expect fits(tab, [css(".map"), "Pause", role(:timer)], height)
  tab.press_in("Give up", "enter")
  expect fits(tab, [css(".map"), "Next town"], height)
}

test "Meaning's longer reveal still shows all of its map and its way on" {
  set_time_limit(180s)
  (width, height) = each(screens)
  (tab, evening) = (open_tab("/?evening=7&ask=meaning"), Evening(7, question: :meaning))
  tab.set_frame_rate(10)
  tab.resize(width, height)
  tab.click("Begin the evening")

  // One of these is a shortcut, whose reveal is the longest.
  expect evening.round(0).trial.matters() or evening.round(1).trial.matters()
  for _ in 0..2 {
    walk_home(tab)
    tab.press("enter")
    wait(2s)
    tab.press_in("Give up", "enter")
    expect fits(tab, [css(".map"), "Next town"], height)
    tab.click("Next town")
  }
}

const flash_warning = css(".hint", showing: "if flashing pictures affect you")

test "a small phone doesn't offer to begin before it has shown the warning about flashing" {
  tab = open_tab("/")
  tab.resize(375, 553)
  expect is_in_view(tab, flash_warning, 553) or not is_in_view(tab, "Begin the evening", 553)
}

test "on any screen, whoever reaches Begin has the warning about flashing in view above it" {
  set_time_limit(120s)
  (width, height) = each(screens)
  tab = open_tab("/")
  tab.resize(width, height)
  tab.focus("Begin the evening")
  (warning, begin) = (tab.bounding_box(flash_warning), tab.bounding_box("Begin the evening"))
  expect is_in_view(tab, flash_warning, height) and warning.y + warning.height <= begin.y
}

test "the word about an unreadable notebook is in view without scrolling" {
  (width, height) = each((375, 553), (568, 270), (1366, 650))
  tab = open_tab("/")
  tab.resize(width, height)
  tab.store(:local, "notebook", cut_short)
  expect fits(tab, [css(".unread")], height)
}

test "on a phone, the four questions come one below another, each as wide as the page" {
  tab = open_tab("/")
  tab.resize(each(320, 390), 700)
  save_a_tally_for_each_question(tab)
  tab.click("Every pair that you've played")
  boxes = Question.all.map(question => tab.bounding_box(css("[data-question={question.name}]")))
  for i in 1..4 {
    expect boxes[i].y >= boxes[i - 1].y + boxes[i - 1].height and boxes[i].width >= 290.0
  }

  expect not tab.overflows_horizontally(css("html"))
}
