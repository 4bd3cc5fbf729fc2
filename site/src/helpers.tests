// What several test files share. These work things out in their own way, and must not call the code
// that they check.
import ./geometry { Point, Quad }
import ./grid { junction_count, lane_count, side }
import ./town { Plan, Town }

// A town of straight streets, 16 m apart and 4 m wide, in which only the given lanes are open.
pub fn plain_town(open: [Int], gate: Int, home: Int) -> Town {
  squares = List.filled_by(junction_count, junction => {
    (x, y) = (junction % side * 160 - 720, junction / side * 160 - 720)
    Quad {
      a: Point { x: x - 20, y: y - 20 },
      b: Point { x: x + 20, y: y - 20 },
      c: Point { x: x + 20, y: y + 20 },
      d: Point { x: x - 20, y: y + 20 },
    }
  })

  Town(squares, List.filled_by(lane_count, lane => open.has(lane)), gate, home)
}

// The meters from the gate to home, by Dijkstra's method.
pub fn model_meters_home(town: Town, plan: Plan) -> Int? {
  var frontier = Map<Int, Int>(), done = Set<Int>()
  frontier[town.gate] = 0
  while frontier.keys().min_by(junction => frontier.get(junction) else 0) is some(here) {
    meters = frontier.swap_remove(here) else panic("it was just found")
    if here == town.home { return meters }
    done.add(here)
    for next in model_neighbors(plan, here) {
      if done.has(next) { continue }
      gap = town.position(here).minus(town.position(next))
      step = (F64(gap.x).hypot(F64(gap.y)) / 10.0).round().to_int_clamped()
      frontier[next] = min(meters + step, frontier.get(next) else meters + step)
    }
  }

  none
}

// The junctions on the shortest way home as a ruler would measure it, with nothing rounded.
pub fn ruler_way_home(town: Town, plan: Plan) -> List<Int> {
  var frontier: List<(F64, List<Int>)> = [(0.0, [town.gate])], done = Set<Int>()
  loop {
    frontier.sort_with((a, b) => a.0 > b.0)
    (length, way) = frontier.pop() else panic("there's no way home")
    here = way[way.size - 1]
    if here == town.home { return way }
    if done.has(here) { continue }
    done.add(here)
    for next in model_neighbors(plan, here) {
      gap = town.position(here).minus(town.position(next))
      frontier.push((length + F64(gap.x).hypot(F64(gap.y)), way + [next]))
    }
  }
}

fn model_neighbors(plan: Plan, here: Int) -> List<Int> {
  (column, row) = (here % 10, here / 10)
  var found = List<Int>()
  if column > 0 and plan[row * 9 + column - 1] { found.push(here - 1) }
  if column < 9 and plan[row * 9 + column] { found.push(here + 1) }
  if row > 0 and plan[80 + here] { found.push(here - 10) }
  if row < 9 and plan[90 + here] { found.push(here + 10) }
  found
}

// A polygon's area, by the shoelace formula.
pub fn model_area(corners: [Point]) -> F64 {
  var twice = 0
  for i, corner in corners {
    next = corners[(i + 1) % corners.size]
    twice += corner.x * next.y - corner.y * next.x
  }

  F64(twice) / 2.0
}

// How far apart two changes are, from the corners of their lanes, with nothing rounded.
pub fn model_gap(first: [List<Point>], second: [List<Point>]) -> F64 {
  (a, b) = (model_middle(first), model_middle(second))
  (a.0 - b.0).hypot(a.1 - b.1)
}

fn model_middle(lanes: [List<Point>]) -> (F64, F64) {
  corners = lanes.flat_map(lane => lane)
  count = F64(corners.size)
  (F64(corners.sum(it => it.x)) / count, F64(corners.sum(it => it.y)) / count)
}

// How far a spot is from a way, and how far along the way that nearest point is.
pub data Approach { from_way: F64, along_way: F64 }

// This walks each leg of the way in a hundred steps, and keeps the place that came nearest.
pub fn model_approach(way: [Point], spot: Point) -> Approach {
  var nearest = Approach { from_way: 1e9, along_way: 0.0 }, walked = 0.0
  for i in 1..way.size {
    (x, y) = (F64(way[i - 1].x - spot.x), F64(way[i - 1].y - spot.y))
    (east, south) = (F64(way[i].x - way[i - 1].x), F64(way[i].y - way[i - 1].y))
    length = east.hypot(south)
    for step in 0..=100 {
      part = F64(step) / 100.0
      (gap_x, gap_y) = (x + part * east, y + part * south)
      from_way = (gap_x * gap_x + gap_y * gap_y).sqrt()
      if from_way < nearest.from_way {
        nearest = Approach { from_way, along_way: walked + part * length }
      }
    }

    walked += length
  }

  nearest
}
