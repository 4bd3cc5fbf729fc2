// One town by day and at dusk. The page only ever plays a Trial, so its claims hold on every map.
import ./change { Change, Measures, is_only_difference }
import ./routes { Leg, total }
import ./town { Plan, Town }

pub type Trial {
  pub readonly town: Town,
  pub readonly change: Change,
  pub readonly dusk_plan: Plan,
  pub readonly day_route: List<Leg>,
  pub readonly dusk_route: List<Leg>,
}
  // The two maps differ in exactly one passage.
  claim is_only_difference(@change, @town.plan, @dusk_plan)
  // Home can be reached in both, and each map's route is the shortest that it has.
  claim @town.is_best_way(@town.plan, @day_route)
  claim @town.is_best_way(@dusk_plan, @dusk_route)

// It's none if the change makes no sense in this town, or if either map has no way home.
pub fn Trial.of(town: Town, change: Change) -> Trial? {
  claim if result is some(trial) { trial.town == town and trial.change == change }
  claim if result is none {
    every trial: Trial { trial.town != town or trial.change != change }
  }

  dusk_plan = try change.applied_to(town.plan)
  day_route = try town.way_home(town.plan)
  dusk_route = try town.way_home(dusk_plan)
  Trial { town, change, dusk_plan, day_route, dusk_route }
}

// A change matters if the day's shortest route is no longer a shortest route at dusk.
pub fn Trial.matters(self) -> Bool {
  claim result == not @town.is_best_way(@dusk_plan, @day_route)

  // Nobody is told that a change didn't matter when it blocked their way, or changed its length.
  claim result or total(@dusk_route) == total(@day_route)
  claim result or every leg in @day_route { @dusk_plan[leg.lane] }

  is_blocked = @day_route.any(leg => not @dusk_plan[leg.lane])
  is_blocked or @extra_meters() < 0
}

// How much further it is to get home at dusk. A shortcut makes this negative.
pub fn Trial.extra_meters(self) -> Int {
  claim result == total(@dusk_route) - total(@day_route)

  routes.length(@dusk_route) - routes.length(@day_route)
}

pub fn Trial.measures(self) -> Measures { @change.measures(@town, @day_route) }
