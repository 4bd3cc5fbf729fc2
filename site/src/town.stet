// A town, as it stands by day.
import ./geometry { Point, Quad, Quarters, Stretch, are_meters_apart }
import ./grid { Junction, Lane, junction_count, lane_count }
import ./routes { Leg, is_unbroken, total }

// For each lane, whether it's an open alley. A lane that isn't has houses on it.
pub type Plan = List<Bool> where it.size == lane_count

// A way home has to be this much shorter than another to be clearly so.
pub const clear_lead_meters = 5

// For each junction, the little square where its lanes meet. Corner `a` is the north-western one.
pub type Squares = List<Quad>
  where it.size == junction_count and it.all(square => square.is_on_map())

pub type Town {
  pub readonly squares: Squares,
  pub readonly plan: Plan,
  pub readonly gate: Junction,
  pub readonly home: Junction,
  // Every lane in both directions, whether it's open or not.
  pub readonly legs: List<Leg>,
}
  // The legs are just the lanes of the map, and none is missing.
  claim every leg: Leg { @legs.has(leg) == follows_its_lane(@squares, leg) }

// Whether a leg goes from one end of its lane to the other, and is as long as that is on the map.
pub spec fn follows_its_lane(squares: Squares, leg: Leg) -> Bool {
  (grid.ends(leg.lane) == (leg.from, leg.to) or grid.ends(leg.lane) == (leg.to, leg.from))
    and are_meters_apart(squares[leg.from].middle(), squares[leg.to].middle(), leg.meters)
}

pub fn Town.new(take squares: Squares, take plan: Plan, gate: Junction, home: Junction) -> Town {
  claim result.squares == squares and result.plan == plan
  claim result.gate == gate and result.home == home

  var legs = List<Leg>()
  for lane in 0..lane_count {
    invariant every leg: Leg {
      legs.has(leg) == (leg.lane < lane and follows_its_lane(squares, leg))
    }

    (from, to) = grid.ends(lane)
    meters = squares[from].middle().meters_to(squares[to].middle())
    legs.push(Leg { lane, from, to, meters })
    legs.push(Leg { lane, from: to, to: from, meters })
  }

  Town { squares, plan, gate, home, legs }
}

// Another town on the same squares, which saves measuring its lanes again.
pub fn Town.rebuilt(self, take plan: Plan, gate: Junction, home: Junction) -> Town {
  Town { ..self, plan, gate, home }
}

// The same town, with its map turned clockwise.
pub fn Town.turned(self, quarters: Quarters) -> Town {
  claim result.plan == @plan and result.gate == @gate and result.home == @home
  claim result.legs == @legs
  claim every junction, square in @squares { result.squares[junction] == square.turned(quarters) }

  Town { ..self, squares: @squares.map(square => square.turned(quarters)) }
}

pub fn Town.position(self, junction: Junction) -> Point { @squares[junction].middle() }

// The ground that a lane takes up between two squares. It's paved if the lane is open, and roofed
// if it isn't. Side `a` to `b` is one of the long ones.
pub fn Town.footprint(self, lane: Lane) -> Quad {
  // Its two ends are the sides by which the lane's squares face each other.
  spec from = @squares[grid.ends(lane).0]
  spec to = @squares[grid.ends(lane).1]
  claim (result.a, result.d)
    == if grid.runs_east(lane) { (from.b, from.c) } else { (from.c, from.d) }
  claim (result.b, result.c) == if grid.runs_east(lane) { (to.a, to.d) } else { (to.b, to.a) }

  (first, second) = (@squares[grid.ends(lane).0], @squares[grid.ends(lane).1])
  if grid.runs_east(lane) {
    Quad { a: first.b, b: second.a, c: second.d, d: first.c }
  } else {
    Quad { a: first.c, b: second.b, c: second.a, d: first.d }
  }
}

// A leg is drawn straight, from the middle of one square to the middle of the next.
pub fn Town.stretch(self, leg: Leg) -> Stretch {
  Stretch { from: @position(leg.from), to: @position(leg.to) }
}

// How far it is from the middle of a lane to the nearest point of a way from the gate.
pub fn Town.distance_from_way(self, lane: Lane, way: [Leg]) -> Int {
  spec spot = @footprint(lane).middle()
  claim every leg in way { result <= @stretch(leg).distance_to(spot) }
  claim if way.is_empty() {
    result == @position(@gate).distance_to(spot)
  } else {
    any leg in way { result == @stretch(leg).distance_to(spot) }
  }

  middle = @footprint(lane).middle()
  way.map(leg => @stretch(leg).distance_to(middle)).min() else @position(@gate).distance_to(middle)
}

// How far it is along that way, from the gate to that nearest point.
pub fn Town.distance_along_way(self, lane: Lane, way: [Leg]) -> Int {
  middle = @footprint(lane).middle()
  var walked = 0, places = List<(Int, Int)>()
  for stretch in way.map(leg => @stretch(leg)) {
    places.push((stretch.distance_to(middle), walked + stretch.distance_along(middle)))
    walked += stretch.length()
  }

  places.min()?.1 else 0
}

pub fn Town.open_legs(self, plan: Plan) -> List<Leg> {
  claim every leg: Leg { result.has(leg) == @can_walk(plan, leg) }

  @legs.filter(leg => plan[leg.lane])
}

// These three speak only of the map, and not of the list of legs that the search is given.
pub spec fn Town.can_walk(self, plan: Plan, leg: Leg) -> Bool {
  plan[leg.lane] and follows_its_lane(@squares, leg)
}

pub spec fn Town.leads_home(self, plan: Plan, route: [Leg]) -> Bool {
  (every leg in route { @can_walk(plan, leg) }) and is_unbroken(route, @gate, @home)
}

pub spec fn Town.is_best_way(self, plan: Plan, route: [Leg]) -> Bool {
  @leads_home(plan, route) and every other: List<Leg> {
    if @leads_home(plan, other) { total(route) <= total(other) }
  }
}

// Whether every way home that leaves out a lane of `route` is at least 5 m longer. Lanes are
// rounded to a meter, so a way that seemed only a little longer could really be the shorter.
pub spec fn Town.has_no_rival(self, plan: Plan, route: [Leg]) -> Bool {
  every leg in route {
    every other: List<Leg> {
      if @leads_home(plan, other) and (every step in other { step.lane != leg.lane }) {
        total(other) >= total(route) + 5
      }
    }
  }
}

// The shortest route from the gate to home, if the town's alleys were those of `plan`.
pub fn Town.way_home(self, plan: Plan) -> List<Leg>? {
  claim if result is some(route) { @is_best_way(plan, route) }
  claim if result is none {
    every route: List<Leg> { not @leads_home(plan, route) }
  }

  routes.shortest(@open_legs(plan), @gate, @home)
}

// The best way round each lane of the route stands for all the ways that leave that lane out.
pub fn Town.leads_clearly(self, plan: Plan, route: [Leg]) -> Bool {
  claim result == @has_no_rival(plan, route)

  route.all(leg => {
    detour = @way_round(plan, leg.lane) else return true
    routes.length(detour) >= routes.length(route) + clear_lead_meters
  })
}

// The shortest way home that doesn't use this lane.
fn Town.way_round(self, plan: Plan, lane: Lane) -> List<Leg>? {
  claim if result is some(way) {
    @leads_home(plan, way) and every step in way { step.lane != lane }
  }

  claim every other: List<Leg> {
    if @leads_home(plan, other) and (every step in other { step.lane != lane }) {
      result is some(way) and total(way) <= total(other)
    }
  }

  var without = plan
  without[lane] = false
  @way_home(without)
}
