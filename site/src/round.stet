// A trial as the player sees it, with its map turned to face some way.
import ./change { is_only_difference }
import ./geometry { Point, Quarters }
import ./grid { Junction, junction_count, side }
import ./routes { Leg }
import ./town { Town }
import ./trial { Trial }

// `look` is the seed of the roofs and the trees.
pub data Round { trial: Trial, turn: Quarters, look: Int }

// Whatever is drawn or pointed at has its place in this town, and not in the trial's own.
pub fn Round.town(self) -> Town {
  // What's claimed of the trial is true of the map that's shown.
  claim is_only_difference(@trial.change, result.plan, @trial.dusk_plan)
  claim result.is_best_way(result.plan, @trial.day_route)
  claim result.is_best_way(@trial.dusk_plan, @trial.dusk_route)
  claim @trial.change.measures(result, @trial.day_route) == @trial.measures()

  proof change.turning_keeps_its_measures(@trial.change, @trial.town, @trial.day_route, @turn)
  @trial.town.turned(@turn)
}

// The next junction in a direction on the screen, such as (0, -1) for up.
pub fn Round.neighbor(self, junction: Junction, direction: Point) -> Junction? {
  step = direction.turned((4 - @turn) % 4)
  (column, row) = (grid.column_of(junction) + step.x, grid.row_of(junction) + step.y)
  if 0 <= column < side and 0 <= row < side { grid.junction_at(column, row) } else { none }
}

pub fn nearest_junction(town: Town, point: Point) -> Junction {
  junctions = List.filled_by(junction_count, junction => junction)
  junctions.min_by(junction => town.position(junction).distance_to(point))
    else panic("a town has junctions")
}

// The points that a route from the gate passes through.
pub fn waypoints(town: Town, route: [Leg]) -> List<Point> {
  [town.position(town.gate)] + route.map(leg => town.position(leg.to))
}
