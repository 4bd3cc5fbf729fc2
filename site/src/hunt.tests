import random
import ./founding
import ./grid { lane_count }
import ./helpers { plain_town }

// Lane 0 has its middle at (-640, -720), and lane 9 at (-640, -560).
const on_the_change = Point { x: -640, y: -720 }

fn hunt_after(ms: Int, change: Change = :closed(0), town: Town = plain_town([0], 0, 1)) -> Hunt {
  var hunt = Hunt(town, change, :brisk)
  for _ in 0..ms / 100 { hunt.advance(100) }
  hunt
}

fn finds(take hunt: Hunt, point: Point) -> Bool {
  hunt.guess(point)
  hunt.outcome is some(:found(_))
}

test "a right guess stops the clock" {
  var hunt = hunt_after(4200)
  hunt.guess(on_the_change)
  hunt.advance(100)
  expect hunt.outcome == Outcome.found(4200) and hunt.elapsed_ms == 4200
}

test "nothing counts before dusk has been seen" {
  var hunt = hunt_after(1100)
  hunt.guess(on_the_change)
  hunt.guess(Point {})
  hunt.give_up()
  expect hunt.outcome is none and hunt.misses == []
}

test "the third wrong place ends the hunt, and the same place twice counts once" {
  var hunt = hunt_after(2000)
  for x in [0, 5, 200] { hunt.guess(Point { x }) }
  expect hunt.misses.size == 2 and hunt.outcome is none
  hunt.guess(Point { x: 400 })
  expect hunt.outcome == Outcome.out_of_guesses
}

test "a near miss doesn't block the right guess beside it" {
  var hunt = hunt_after(2000)
  hunt.guess(Point { x: -640, y: -640 })
  expect hunt.misses.size == 1 and finds(hunt, Point { x: -640, y: -680 })
}

test "time runs out after a minute" {
  expect hunt_after(59_900).outcome is none
  expect hunt_after(60_000).outcome == Outcome.out_of_time
}

test "a shift is found at either of its places, or between them" {
  y = each(-720, -640, -560)
  expect finds(hunt_after(2000, change: :shifted(0, 9)), Point { x: -640, y })
}

test "all of a changed lane counts, and the middle of the lane across the block doesn't" {
  var rng = random.new(each(0..5))
  town = founding.found_town(edit rng)
  for lane in 0..lane_count {
    hunt = hunt_after(2000, change: :closed(lane), town: town)
    expect town.footprint(lane).corners().all(corner => finds(hunt, corner))
    for other in 0..lane_count {
      if grid.are_side_by_side(lane, other) {
        expect not finds(hunt, town.footprint(other).middle())
      }
    }
  }
}

test "a frame that's late as a view ends doesn't cut the blank short" {
  var hunt = hunt_after(800)
  hunt.advance(99)
  expect hunt.glimpse() == :day
  hunt.advance(each(16, 100, 250, 5000))
  for _ in 0..9 {
    hunt.advance(16)
    expect hunt.glimpse() == :blank
  }
}

type Frames = List<u16> where it.size <= 40

test "whatever frames come, the views take turns, with 150 ms of blank between them" (
  frames: Frames,
) {
  var hunt = Hunt(plain_town([0], 0, 1), :closed(0), each(Pace.brisk, Pace.gentle))
  var last_view = Glimpse.dusk, blank_for_ms = 0, views = 0
  while hunt.outcome is none {
    for frame_ms in frames.map(it => Int(it)) + [16] {
      // What was drawn last stays on the screen until this frame comes.
      before = hunt.glimpse()
      blank_for_ms = if before == :blank { blank_for_ms + frame_ms } else { 0 }
      hunt.advance(frame_ms)
      if hunt.glimpse() != before and hunt.glimpse() != :blank {
        expect hunt.glimpse() != last_view and blank_for_ms >= 150
        last_view = hunt.glimpse()
        views += 1
      }
    }
  }

  expect views >= 12
}
