// Makes up towns. Nothing here is proved, since whatever it proposes is checked before it's played.
import graph { UnionFind }
import math { pi }
import random { Rng }
import ./geometry { Point, Quad }
import ./grid { Junction, Lane, junction_count, lane_count, side }
import ./routes { Leg }
import ./town { Plan, Squares, Town, clear_lead_meters }

// A maze has only one way between two places. These extra alleys give it loops.
const extra_alleys = 20

pub const fewest_legs_home = 12
pub const most_legs_home = 20

pub fn found_town(edit rng: Rng) -> Town {
  squares = lay_out_squares(edit rng)
  loop {
    (gate, home) = choose_gate_and_home(edit rng)
    town = Town(squares, dig_alleys(edit rng), gate, home)
    if has_one_good_way_home(town) { return town }
  }
}

pub fn has_one_good_way_home(town: Town) -> Bool {
  best = town.way_home(town.plan) else return false
  fewest_legs_home <= best.size <= most_legs_home and is_well_ahead(town, best)
}

// Whether every way home by some other lane is clearly longer. Where no lane is under 5 m, that's
// what `leads_clearly` says, and it takes two searches in place of one for each leg.
fn is_well_ahead(town: Town, best: [Leg]) -> Bool {
  open = town.open_legs(town.plan)
  (to_gate, to_home) = (routes.meters_to(open, town.gate), routes.meters_to(open, town.home))
  clearly_longer = routes.length(best) + clear_lead_meters
  open.all(leg => {
    (some(walked), some(left)) = (to_gate[leg.from], to_home[leg.to]) else return true
    walked + leg.meters + left >= clearly_longer or best.any(it => it.lane == leg.lane)
  })
}

// The gate is in the western wall, and home is over in the east. The map is turned when it's shown.
pub fn choose_gate_and_home(edit rng: Rng) -> (Junction, Junction) {
  gate = grid.junction_at(0, 2 + rng.below(side - 4))
  home = grid.junction_at(side - 3 + rng.below(2), 1 + rng.below(side - 2))
  (gate, home)
}

// This is Kruskal's maze, which joins every junction to every other. It only digs a `spared` lane
// if there's no other way to do that.
pub fn dig_alleys(edit rng: Rng, spared: List<Lane> = []) -> Plan {
  var lanes = List.filled_by(lane_count, lane => lane).filter(lane => not spared.has(lane))
  rng.shuffle(edit lanes)

  var plan = List.filled(lane_count, false), joined = UnionFind()
  for lane in lanes + spared {
    (from, to) = grid.ends(lane)
    plan[lane] = joined.union(from, to)
  }

  for lane in rng.sample(lanes.filter(lane => not plan[lane]), extra_alleys) { plan[lane] = true }
  plan
}

// How one town's grid is pulled out of true.
data Bend { swirl: F64, phase_x: F64, phase_y: F64 }

pub fn lay_out_squares(edit rng: Rng) -> Squares {
  bend = Bend {
    swirl: spread(edit rng, 0.3),
    phase_x: spread(edit rng, pi),
    phase_y: spread(edit rng, pi),
  }

  var squares = List<Quad>()
  for junction in 0..junction_count {
    x = F64(grid.column_of(junction)) + spread(edit rng, 0.15)
    y = F64(grid.row_of(junction)) + spread(edit rng, 0.15)
    (half_width, half_height) = (0.125 + spread(edit rng, 0.015), 0.125 + spread(edit rng, 0.015))
    squares.push(Quad {
      a: bend.place(x - half_width, y - half_height),
      b: bend.place(x + half_width, y - half_height),
      c: bend.place(x + half_width, y + half_height),
      d: bend.place(x - half_width, y + half_height),
    })
  }

  squares
}

// Where a column and a row fall on the map, once the grid has been rounded, rippled and twisted.
fn Bend.place(self, column: F64, row: F64) -> Point {
  half = F64(side - 1) / 2.0
  (u, v) = (column / half - 1.0, row / half - 1.0)
  x = u * (1.0 - 0.3 * v * v).sqrt() + 0.04 * (4.0 * v + @phase_x).sin() * (1.0 - 0.6 * u * u)
  y = v * (1.0 - 0.3 * u * u).sqrt() + 0.04 * (4.0 * u + @phase_y).sin() * (1.0 - 0.6 * v * v)

  angle = @swirl * (1.0 - x * x - y * y)
  radius = 785.0
  Point {
    x: (radius * (x * angle.cos() - y * angle.sin())).to_int_clamped(),
    y: (radius * (x * angle.sin() + y * angle.cos())).to_int_clamped(),
  }
}

fn spread(edit rng: Rng, limit: F64) -> F64 { (rng.float() * 2.0 - 1.0) * limit }
