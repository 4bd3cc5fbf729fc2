// The page deals an evening unless a link gives its number.
import json
import test_tabs { BrowserTab, css, open_blank_tab, open_tab }
import ./drawing { drawn_difference, drawn_way_home }
import ./evening { Evening }
import ./geometry { Point }
import ./notebook { Seen }
import ./pair { measure_up }
import ./player { begin_at, end_hunt, go_on, play_to_hunt, walk_by_keys }
import ./question { Question }

with test_tabs

// The page gives no number until an evening's end, but it notes it as seen at the first hunt.
fn begin_and_identify(tab: BrowserTab, question: Question) -> Evening {
  tab.click("Begin the evening")
  walk_by_keys(tab, drawn_way_home(tab))
  tab.click("Wait for dusk")
  noted = json.decode<Seen>(tab.stored(:local, "seen") else "")
  numbers = [noted.way_home, noted.meaning, noted.nearness, noted.size][Int(question)]
  Evening(numbers.last() else panic("it wasn't noted"), question: question)
}

fn expect_a_fair_deal(begun: Evening) {
  for pair in begun.pairs {
    expect pair.gap() >= 350
    expect measure_up(begun.question, pair.featured.measures(), pair.foil.measures())
  }
}

// Loading the page is slow, so the questions take turns. A slip that's too rare for these loads is
// left to `Evening.asking`, which claims for every number that a dealt evening stays dealt.
test "a hundred times over, a question that's chosen at / is dealt with its changes 35 m apart" {
  set_time_limit(600s)
  var numbers = Set<Int>()
  tab = open_blank_tab()
  for load in 0..100 {
    question = Question.all[load % 4]
    tab.visit("/")
    tab.click(question.label)
    begun = begin_and_identify(tab, question)
    expect_a_fair_deal(begun)
    numbers.add(begun.number)
  }

  expect numbers.size == 100
}

// These two ask Size, in which only one number in six may be dealt.
test "a link with no number, or a bad one, is dealt its evening" {
  set_time_limit(120s)
  address = "/?ask=size{each("", "&evening=soon", "&evening=1000000000")}"
  tab = open_blank_tab()
  for _ in 0..4 {
    tab.visit(address)
    expect_a_fair_deal(begin_and_identify(tab, :size))
  }
}

test "a question that's chosen at a link keeps its number, and the evenings after it are dealt" {
  set_time_limit(120s)
  tab = open_tab("/?evening=7")
  tab.click("Size")
  expect begin_and_identify(tab, :size).number == 7
  is_chosen_again = each(false, true)
  for _ in 0..4 {
    tab.click("Leave")
    tab.click("Leave the evening")
    if is_chosen_again {
      tab.click("Nearness")
      tab.click("Size")
    }

    expect_a_fair_deal(begin_and_identify(tab, :size))
  }
}

// Plays a whole evening, and returns what each round's two maps differed in.
fn changes_of_six_rounds(tab: BrowserTab) -> List<List<List<Point>>> {
  List.filled_by(6, _ => {
    play_to_hunt(tab)
    difference = drawn_difference(tab)
    end_hunt(tab, none)
    go_on(tab)
    difference
  })
}

test "a dealt evening's link gives the same six rounds, which then aren't counted again" {
  set_time_limit(300s)
  tab = open_tab("/")
  tab.set_frame_rate(10)
  tab.click(each(Question.all).label)
  tab.click("Begin the evening")
  dealt = changes_of_six_rounds(tab)
  tab.click("Copy a link to these towns")
  link = tab.copied() else panic("nothing was copied")
  begin_at(tab, "/?{link.cut('?').1 else ""}")
  expect changes_of_six_rounds(tab) == dealt
  expect tab.has_text(css(".summary"), "played these towns before")
}
