// One search for a change, against the clock.
import ./blink { Glimpse, Pace, blank_ms, first_dusk_ms, glimpse_at }
import ./change { Change }
import ./geometry { Point }
import ./town { Town }

pub const time_limit_ms = 60_000
pub const most_guesses = 3

// A guess counts if it's this near the change, which is a little under half a block.
pub const guess_radius = 75

pub type Elapsed = Int where 0 <= it <= time_limit_ms

pub type Outcome = found(Elapsed) | out_of_time | out_of_guesses | gave_up

pub type Hunt {
  targets: List<Point>,
  pace: Pace,
  pub readonly elapsed_ms: Elapsed = 0,
  pub readonly misses: List<Point> = [],
  pub readonly outcome: Outcome? = none,
}
  claim @misses.size < most_guesses or (@misses.size == most_guesses and @outcome is not none)

pub fn Hunt.new(town: Town, change: Change, pace: Pace) -> Hunt {
  footprints = change.lanes().map(lane => town.footprint(lane))
  var targets = footprints.flat_map(lane => [lane.at(15, 50), lane.at(50, 50), lane.at(85, 50)])

  // Someone who sees a passage shift may well point between its two places.
  targets.push(change.middle(town))
  Hunt { targets, pace }
}

pub fn Hunt.glimpse(self) -> Glimpse { glimpse_at(@elapsed_ms, @pace) }

// Until both maps have been shown, there's nothing that anyone could have spotted.
pub fn Hunt.takes_answers(self) -> Bool { @outcome is none and @elapsed_ms >= first_dusk_ms(@pace) }

// Moves the clock on by one frame. A long gap, as from a hidden tab, counts as a short one.
pub fn Hunt.advance(edit self, frame_ms: Int) {
  // However late a frame is, day and dusk never follow each other without a blank.
  claim old @glimpse() == :blank or @glimpse() == :blank or @glimpse() == old @glimpse()
  claim if old @outcome is not none { identical(self, old self) }

  if @outcome is not none { return }
  @elapsed_ms = min(@elapsed_ms + frame_ms.clamp(0, blank_ms), time_limit_ms)
  if @elapsed_ms == time_limit_ms { @outcome = :out_of_time }
}

pub fn Hunt.guess(edit self, point: Point) {
  claim if old @outcome is not none { identical(self, old self) }

  if not @takes_answers() { return }
  if is_near_any(point, @targets) {
    @outcome = :found(@elapsed_ms)
  } else if not is_near_any(point, @misses) {
    // A second guess at the same wrong place, such as a double click, costs nothing.
    @misses.push(point)
    if @misses.size == most_guesses { @outcome = :out_of_guesses }
  }
}

pub fn Hunt.give_up(edit self) {
  claim if old @outcome is not none { identical(self, old self) }

  if @takes_answers() { @outcome = :gave_up }
}

fn is_near_any(point: Point, places: [Point]) -> Bool {
  places.any(place => place.distance_to(point) <= guess_radius)
}
