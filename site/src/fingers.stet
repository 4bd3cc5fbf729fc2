// Tells a finger's tap on the map from a pinch, a swipe or a touch that's canceled.
import ./geometry { Point, squared_distance }

// Places on the screen are in hundredths of a pixel, so that they can be compared exactly.
pub const units_per_pixel = 100
const most_slip: Int = 10 * units_per_pixel

pub type Act = landed | moved | lifted | canceled

// One thing that a finger did.
pub data Touch { finger: Int, act: Act, on_screen: Point, in_town: Point }

pub type Fingers {
  down: Set<Int> = Set(),
  // The landing that may yet turn out to be a tap.
  landing: Touch? = none,
  heard: ProofOnly<List<Touch>> = proof_only([]),
}
  claim every finger: Int { @down.has(finger) == is_down(@heard, finger) }
  claim if @landing is some(landing) {
    any start in 0..@heard.size { stays_alone(@heard, start) and @heard[start] == landing }
  }
  claim every start in 0..@heard.size {
    if stays_alone(@heard, start) { @landing == @heard[start] }
  }

pub fn Fingers.new() -> Fingers { Fingers {} }

// Whether the last that was heard of this finger left it on the map.
spec fn is_down(touches: [Touch], finger: Int) -> Bool {
  last = touches.last() else return false
  if last.finger == finger { return last.act is :landed | :moved }
  is_down(touches[..touches.size - 1], finger)
}

// Whether this is the finger that landed, at most 10 pixels from where it did.
spec fn stays(landing: Touch, later: Touch) -> Bool {
  later.finger == landing.finger
    and squared_distance(later.on_screen, landing.on_screen) <= 1000 * 1000
}

// Whether a finger landed at `start` with no other on the map, and has only slipped a little since.
spec fn stays_alone(touches: [Touch], start: Int) -> Bool {
  landing = touches[start]
  landing.act == :landed
    and (every other: Int {
      other == landing.finger or not is_down(touches[..start], other)
    })
    and every later in start + 1..touches.size {
      touches[later].act == :moved and stays(landing, touches[later])
    }
}

// If this touch ends a tap, returns where in the town its finger landed.
pub fn Fingers.follow(edit self, touch: Touch) -> Point? {
  spec earlier = old @heard
  claim @heard == earlier + [touch]
  claim every spot: Point {
    (result == spot)
      == (touch.act == :lifted and any start in 0..earlier.size {
        stays_alone(earlier, start)
          and stays(earlier[start], touch)
          and earlier[start].in_town == spot
      })
  }

  // A pinch never guesses, whichever of its fingers lifts first.
  claim if result is not none {
    every finger: Int { not is_down(@heard, finger) }
  }

  @heard = proof_only(@heard + [touch])
  _ = @down.swap_remove(touch.finger)
  is_alone = @down.is_empty()
  if touch.act is :landed | :moved { _ = @down.add(touch.finger) }

  earlier_landing = @landing.take()
  if touch.act == :landed and is_alone { @landing = touch }
  landing = try earlier_landing
  if not is_alone or has_strayed(landing, touch) { return none }
  if touch.act == :moved { @landing = landing }
  if touch.act == :lifted { landing.in_town } else { none }
}

fn has_strayed(landing: Touch, later: Touch) -> Bool {
  slip = later.on_screen.minus(landing.on_screen)
  slip.x * slip.x + slip.y * slip.y > most_slip * most_slip
}
