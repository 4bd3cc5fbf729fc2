// The player for page tests. It plays any evening, from whichever round the tab has reached.
import test_tabs { BrowserTab, css, open_tab, wait }
import ./drawing { drawn_difference, drawn_way_home, middle_of }
import ./evening { Evening, Number }
import ./geometry { Point }
import ./question { Question }
import ./round { waypoints }

pub const five_misses: List<Int?> = List.filled(5, none)
pub const six_misses: List<Int?> = List.filled(6, none)

// Evening 7 has an opening that doesn't matter, a shift and a closing that do, then their twins.
pub fn start(address: Str = "/?evening=7") -> BrowserTab {
  tab = open_tab(address)
  tab.click("Begin the evening")
  tab
}

// The same in a tab that's open already. It has few frames, which makes a long test quicker.
pub fn begin_at(tab: BrowserTab, address: Str) {
  tab.visit(address)
  tab.set_frame_rate(10)
  tab.click("Begin the evening")
}

pub fn start_hunting() -> BrowserTab {
  tab = start()
  play_to_hunt(tab)
  tab
}

fn round_index(tab: BrowserTab) -> Int {
  number = tab.texts(css(".lanterns span"))[0].words().list()[1].to_int()
  (number else panic("the round has no number")) - 1
}

// The evening that the tab's address gives, if it gives a number.
fn linked_evening(tab: BrowserTab) -> Evening? {
  address = tab.address()
  (number, ask) = (try address.strip_prefix("/?evening=")).cut_text("&ask=")
  question = Question.from_name(ask else "") else :way_home
  Evening(try Number.of(try number.to_int()), question: question)
}

// At a link, it's the way that this round should have. A dealt evening's is read from the drawing.
pub fn best_way(tab: BrowserTab) -> List<Point> {
  evening = linked_evening(tab) else return drawn_way_home(tab)
  round = evening.round(round_index(tab))
  waypoints(round.town(), round.trial.day_route)
}

// This and the next three start where a round does, and each plays further than the one before.
pub fn walk_home(tab: BrowserTab) { walk_by_keys(tab, best_way(tab)) }

pub fn play_to_hunt(tab: BrowserTab) {
  walk_home(tab)
  tab.click("Wait for dusk")
}

pub fn play_to_reveal(tab: BrowserTab, seconds: Int?) {
  play_to_hunt(tab)
  end_hunt(tab, seconds)
}

pub fn play_rounds(tab: BrowserTab, times: List<Int?>) {
  for seconds in times {
    play_to_reveal(tab, seconds)
    go_on(tab)
  }
}

// Finds the change after so many seconds. With no time, it's given up on.
pub fn end_hunt(tab: BrowserTab, seconds: Int?) {
  wait(1s * (seconds else 2) + 60ms)
  if seconds is none {
    tab.click("Give up")
  } else {
    guess_by_keys(tab, middle_of(drawn_difference(tab)[0]))
  }
}

// Leaves a reveal.
pub fn go_on(tab: BrowserTab) {
  tab.click(if round_index(tab) < 5 { "Next town" } else { "See what caught your eye" })
}

// Presses the arrow keys that lead along these points.
pub fn walk_by_keys(tab: BrowserTab, points: [Point]) {
  for i in 1..points.size {
    gap = points[i].minus(points[i - 1])
    across = if gap.x > 0 { "right" } else { "left" }
    along = if gap.y > 0 { "down" } else { "up" }
    tab.press(if gap.x.abs() > gap.y.abs() { across } else { along })
  }
}

// Moves the sight, which has to be at the center, and presses Enter.
pub fn guess_by_keys(tab: BrowserTab, point: Point) {
  for _ in 0..(point.x.abs() + 35) / 70 {
    tab.press(if point.x > 0 { "right" } else { "left" })
  }

  for _ in 0..(point.y.abs() + 35) / 70 {
    tab.press(if point.y > 0 { "down" } else { "up" })
  }

  tab.press("enter")
}

pub const board = css(".board")

// A place on the map, in pixels from its top left corner.
pub data Spot { x: F64, y: F64 }

pub fn spot_of(tab: BrowserTab, point: Point) -> Spot {
  scale = tab.bounding_box(board).width / 2000.0
  Spot { x: (F64(point.x + 1000) * scale).round(), y: (F64(point.y + 1000) * scale).round() }
}

pub fn point_at(tab: BrowserTab, point: Point) {
  spot = spot_of(tab, point)
  tab.point_at(board, spot.x, spot.y)
}

pub fn click_at(tab: BrowserTab, point: Point) {
  point_at(tab, point)
  tab.pointer_down()
  tab.pointer_up()
}

pub fn forget(tab: BrowserTab) {
  tab.click("Forget my evenings")
  tab.click("Forget them")
}
