// A town, as it stands by day.
import ./geometry { Point, Quad, Quarters, whole_meters }
import ./grid { Junction, Lane, junction_count, lane_count }
import ./routes { Leg }

// For each lane, whether it's an open alley. A lane that isn't has houses on it.
pub type Plan = List<Bool> where it.size == lane_count

// For each junction, the little square where its lanes meet. Corner `a` is the north-western one.
pub type Squares = List<Quad> where it.size == junction_count

pub type Town {
  pub readonly squares: Squares,
  pub readonly plan: Plan,
  pub readonly gate: Junction,
  pub readonly home: Junction,
  // Every lane in both directions, whether it's open or not.
  pub readonly legs: List<Leg>,
}

pub fn Town.new(take squares: Squares, take plan: Plan, gate: Junction, home: Junction) -> Town {
  var legs = List<Leg>()
  for lane in 0..lane_count {
    (from, to) = grid.ends(lane)
    meters = whole_meters(squares[from].middle().distance_to(squares[to].middle()))
    legs.push(Leg { lane, from, to, meters })
    legs.push(Leg { lane, from: to, to: from, meters })
  }

  Town { squares, plan, gate, home, legs }
}

// The same town, with its map turned clockwise.
pub fn Town.turned(self, quarters: Quarters) -> Town {
  Town { ..self, squares: @squares.map(square => square.turned(quarters)) }
}

pub fn Town.position(self, junction: Junction) -> Point { @squares[junction].middle() }

// The ground that a lane takes up between two squares. It's paved if the lane is open, and roofed
// if it isn't. Side `a` to `b` is one of the long ones.
pub fn Town.footprint(self, lane: Lane) -> Quad {
  (first, second) = (@squares[grid.ends(lane).0], @squares[grid.ends(lane).1])
  if grid.runs_east(lane) {
    Quad { a: first.b, b: second.a, c: second.d, d: first.c }
  } else {
    Quad { a: first.c, b: second.b, c: second.a, d: first.d }
  }
}

pub fn Town.open_legs(self, plan: Plan) -> List<Leg> { @legs.filter(leg => plan[leg.lane]) }

// The shortest route from the gate to home, if the town's alleys were those of `plan`.
pub fn Town.way_home(self, plan: Plan) -> List<Leg>? {
  routes.shortest(@open_legs(plan), @gate, @home)
}
