import ./helpers { model_area, model_meters_home }

fn pair_from(seed: Int, kind: Kind) -> Pair {
  var rng = random.new(seed)
  find_pair(edit rng, :way_home, kind)
}

// These read a trial's two plans, and never its `change`.
fn differing_lanes(trial: Trial) -> List<Int> {
  List
    .filled_by(lane_count, lane => lane)
    .filter(lane => trial.town.plan[lane] != trial.dusk_plan[lane])
}

fn differing_area(trial: Trial) -> F64 {
  differing_lanes(trial).sum(lane => model_area(trial.town.footprint(lane).corners()))
}

fn differing_distance(trial: Trial) -> F64 {
  middles = differing_lanes(trial).map(lane => trial.town.footprint(lane).middle())
  middles.sum(point => F64(point.x).hypot(F64(point.y))) / F64(middles.size)
}

fn model_extra_meters(trial: Trial) -> Int {
  by_day = model_meters_home(trial.town, trial.town.plan) else panic("no way home by day")
  at_dusk = model_meters_home(trial.town, trial.dusk_plan) else panic("no way home at dusk")
  at_dusk - by_day
}

test "every kind of pair is found, and a plain model agrees that it keeps the rules" {
  kind = each(Kind.opened, Kind.closed, Kind.shifted)
  pair = pair_from(each(0..25), kind)
  (featured, foil) = (pair.featured, pair.foil)
  lanes = if kind == :shifted { 2 } else { 1 }
  expect featured.change.kind() == kind
  expect differing_lanes(featured).size == lanes and differing_lanes(foil).size == lanes

  expect model_extra_meters(featured) == featured.extra_meters()
  expect model_extra_meters(featured).abs() >= 5
  expect model_extra_meters(foil) == 0 and foil.dusk_route == foil.day_route

  // The rules round to whole units, which is what the last digits allow for.
  expect (differing_area(featured) / differing_area(foil)).is_near(1.0, 0.0205)
  expect differing_distance(featured).is_near(differing_distance(foil), 11.5)
}

test "no change is under a marker, and an idle one is away from the way home" {
  pair = pair_from(each(0..10), each(Kind.opened, Kind.closed, Kind.shifted))
  town = pair.foil.town
  for lane in differing_lanes(pair.featured) + differing_lanes(pair.foil) {
    (from, to) = grid.ends(lane)
    expect not [from, to].has(town.gate) and not [from, to].has(town.home)
  }

  walked = pair.foil.day_route.map(leg => leg.to)
  for lane in differing_lanes(pair.foil) {
    expect not walked.has(grid.ends(lane).0) and not walked.has(grid.ends(lane).1)
  }
}
