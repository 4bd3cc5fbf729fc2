// One search for a change, against the clock.
import ./blink { Glimpse, Pace, first_dusk_ms, glimpse_at }
import ./change { Change }
import ./geometry { Point, squared_distance }
import ./town { Town }

pub const time_limit_ms = 60_000
pub const most_guesses = 3

// A guess counts if it's this near the change, which is a little under half a block.
pub const guess_radius = 75

// One frame moves the clock on by at most this. A longer gap, as from a hidden tab, is time in
// which the player couldn't search.
const longest_clock_step_ms = 250

// One frame moves the blinks on by at most this. A late one could otherwise use up nearly all of a
// blank before it's drawn, and the change would flicker.
const longest_blink_step_ms = 100

pub type Elapsed = Int where 0 <= it <= time_limit_ms

pub type Outcome = found(Elapsed) | out_of_time | out_of_guesses | gave_up

pub type Hunt {
  targets: List<Point>,
  pub readonly pace: Pace,
  pub readonly elapsed_ms: Elapsed = 0,
  // How far the blinking has got. It falls behind the clock when frames are late.
  blink_ms: Elapsed = 0,
  pub readonly misses: List<Point> = [],
  pub readonly outcome: Outcome? = none,
}
  claim @misses.size < most_guesses or (@misses.size == most_guesses and @outcome is not none)
  // Nobody is told that they're out of guesses or time while they have some left.
  claim (@outcome == Outcome.out_of_guesses) == (@misses.size == 3)
  claim (@outcome == Outcome.out_of_time) == (@elapsed_ms == 60_000)
  claim @blink_ms <= @elapsed_ms
  // A find is timed by the clock, and is never made before dusk has been shown.
  claim if @outcome is some(:found(ms)) { ms == @elapsed_ms and @blink_ms >= first_dusk_ms(@pace) }

pub fn Hunt.new(town: Town, change: Change, pace: Pace) -> Hunt {
  claim result.elapsed_ms == 0 and result.misses == [] and result.outcome is none
  claim result.glimpse() == :blank and result.pace == pace

  footprints = change.lanes().map(lane => town.footprint(lane))
  var targets = footprints.flat_map(lane => [lane.at(15, 50), lane.at(50, 50), lane.at(85, 50)])

  // Someone who sees a passage shift may well point between its two places.
  targets.push(change.middle(town))
  Hunt { targets, pace }
}

pub fn Hunt.glimpse(self) -> Glimpse { glimpse_at(@blink_ms, @pace) }

// Until both maps have been shown, there's nothing that anyone could have spotted.
pub fn Hunt.takes_answers(self) -> Bool {
  claim result == (@outcome is none and any ms in 0..=@blink_ms { glimpse_at(ms, @pace) == :dusk })

  prove glimpse_at(first_dusk_ms(@pace), @pace) == :dusk
  @outcome is none and @blink_ms >= first_dusk_ms(@pace)
}

// Moves the clock and the blinks on by one frame.
pub fn Hunt.advance(edit self, frame_ms: Int) {
  // However late a frame is, day and dusk never follow each other without a blank.
  claim old @glimpse() == :blank or @glimpse() == :blank or @glimpse() == old @glimpse()

  // A blank that begins has at least 150 ms to run, and the blinks never run faster than time does.
  claim if old @glimpse() != :blank and @glimpse() == :blank {
    every ms in 0..=150 { glimpse_at(@blink_ms + ms, @pace) == :blank }
  }

  claim 0 <= @blink_ms - old @blink_ms <= max(frame_ms, 0)

  // The clock keeps time down to four frames a second, and the blinks down to ten.
  claim if old @outcome is none {
    @elapsed_ms == min(old @elapsed_ms + frame_ms.clamp(0, 250), 60_000)
      and @outcome == (if @elapsed_ms == 60_000 { some(Outcome.out_of_time) } else { none })
  }

  claim if @outcome is none and 0 <= frame_ms <= 100 { @blink_ms == old @blink_ms + frame_ms }
  claim @pace == old @pace and @targets == old @targets and @misses == old @misses
  claim if old @outcome is not none { identical(self, old self) }

  if @outcome is not none { return }
  step_ms = min(frame_ms.clamp(0, longest_clock_step_ms), time_limit_ms - @elapsed_ms)
  @elapsed_ms += step_ms
  @blink_ms += min(step_ms, longest_blink_step_ms)
  if @elapsed_ms == time_limit_ms { @outcome = :out_of_time }
}

pub fn Hunt.guess(edit self, point: Point) {
  claim if old @outcome is not none { identical(self, old self) }
  claim if old @takes_answers() {
    (@outcome is some(:found(_)))
      == any target in @targets { squared_distance(target, point) < 76 * 76 }
  } else {
    identical(self, old self)
  }

  claim identical(self, Hunt { ..old self, misses: @misses, outcome: @outcome })
  claim if @outcome == Outcome.gave_up { old @outcome == Outcome.gave_up }

  // A wrong guess is always counted, unless it's near an earlier one.
  spec is_new = every miss in old @misses { squared_distance(miss, point) >= 76 * 76 }
  claim if old @takes_answers() and @outcome is not some(:found(_)) and is_new {
    @misses == old @misses + [point]
  } else {
    @misses == old @misses
  }

  if not @takes_answers() { return }
  if is_near_any(point, @targets) {
    @outcome = :found(@elapsed_ms)
  } else if not is_near_any(point, @misses) {
    // A second guess at the same wrong place, such as a double click, costs nothing.
    @misses.push(point)
    if @misses.size == most_guesses { @outcome = :out_of_guesses }
  }
}

pub fn Hunt.give_up(edit self) {
  claim identical(
    self,
    if old @takes_answers() { Hunt { ..old self, outcome: :gave_up } } else { old self },
  )

  if @takes_answers() { @outcome = :gave_up }
}

fn is_near_any(point: Point, places: [Point]) -> Bool {
  places.any(place => place.distance_to(point) <= guess_radius)
}
