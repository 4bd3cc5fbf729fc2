import ./evening { Evening }
import ./geometry { Point }
import ./helpers {
  Approach, model_approach, model_area, model_gap, model_meters_home, ruler_way_home,
}

fn pair_from(seed: Int, kind: Kind) -> Pair {
  var rng = random.new(seed)
  find_pair(edit rng, :way_home, kind)
}

// These read a trial's two plans, and never its `change`.
fn differing_lanes(trial: Trial) -> List<Int> {
  List
    .filled_by(lane_count, lane => lane)
    .filter(lane => trial.town.plan[lane] != trial.dusk_plan[lane])
}

fn differing_area(trial: Trial) -> F64 {
  differing_lanes(trial).sum(lane => model_area(trial.town.footprint(lane).corners()))
}

fn differing_distance(trial: Trial) -> F64 {
  middles = differing_lanes(trial).map(lane => trial.town.footprint(lane).middle())
  middles.sum(point => F64(point.x).hypot(F64(point.y))) / F64(middles.size)
}

fn model_extra_meters(trial: Trial) -> Int {
  by_day = model_meters_home(trial.town, trial.town.plan) else panic("no way home by day")
  at_dusk = model_meters_home(trial.town, trial.dusk_plan) else panic("no way home at dusk")
  at_dusk - by_day
}

test "every kind of pair is found, and a plain model agrees that it keeps the rules" {
  kind = each(Kind.opened, Kind.closed, Kind.shifted)
  pair = pair_from(each(0..25), kind)
  (featured, foil) = (pair.featured, pair.foil)
  lanes = if kind == :shifted { 2 } else { 1 }
  expect featured.change.kind() == kind
  expect differing_lanes(featured).size == lanes and differing_lanes(foil).size == lanes

  expect model_extra_meters(featured) == featured.extra_meters()
  expect model_extra_meters(featured).abs() >= 5
  expect model_extra_meters(foil) == 0 and foil.dusk_route == foil.day_route

  // The rules round to whole units, which is what the last digits allow for.
  expect (differing_area(featured) / differing_area(foil)).is_near(1.0, 0.0205)
  expect differing_distance(featured).is_near(differing_distance(foil), 11.5)
}

test "no change is under a marker, and an idle one is away from the way home" {
  pair = pair_from(each(0..10), each(Kind.opened, Kind.closed, Kind.shifted))
  town = pair.foil.town
  for lane in differing_lanes(pair.featured) + differing_lanes(pair.foil) {
    (from, to) = grid.ends(lane)
    expect not [from, to].has(town.gate) and not [from, to].has(town.home)
  }

  walked = pair.foil.day_route.map(leg => leg.to)
  for lane in differing_lanes(pair.foil) {
    expect not walked.has(grid.ends(lane).0) and not walked.has(grid.ends(lane).1)
  }
}

// A change as plain models measure it, in decimeters, and by the way that a ruler finds shortest.
data Modeled { area: F64, from_center: F64, approach: Approach, extra_meters: Int }

fn modeled(trial: Trial, way: [Int]) -> Modeled {
  town = trial.town
  points = way.map(junction => town.position(junction))
  each_lane =
    differing_lanes(trial).map(lane => model_approach(points, town.footprint(lane).middle()))
  Modeled {
    area: differing_area(trial),
    from_center: differing_distance(trial),
    approach: Approach {
      from_way: each_lane.sum(it => it.from_way) / F64(each_lane.size),
      along_way: each_lane.sum(it => it.along_way) / F64(each_lane.size),
    },
    extra_meters: model_extra_meters(trial),
  }
}

// The rules round down to whole units, which is what the last digits allow for.
fn expect_the_table(question: Question, featured: Modeled, foil: Modeled) {
  expect featured.from_center.is_near(foil.from_center, 11.5)
  if question == :size {
    expect featured.area / foil.area >= 1.4995
  } else {
    expect max(featured.area, foil.area) / min(featured.area, foil.area) <= 1.0205
  }

  if question == :nearness {
    expect featured.approach.from_way <= 251.6 and foil.approach.from_way >= 499.99
  } else if question != :way_home {
    expect featured.approach.from_way.is_near(foil.approach.from_way, 21.6)
  }

  expect foil.extra_meters == 0
  expect match question {
    :way_home => featured.extra_meters.abs() >= 5
    :meaning => featured.extra_meters <= -5
    :nearness | :size => featured.extra_meters == 0
  }
}

fn expect_apart_and_off_the_way(pair: Pair, way: [Int]) {
  lanes = differing_lanes(pair.featured) + differing_lanes(pair.foil)
  expect pair.featured.town == pair.foil.town and Set.of(lanes).size == lanes.size
  expect lanes.size == if pair.foil.change.kind() == :shifted { 4 } else { 2 }
  expect lanes.all(lane => not way.has(grid.ends(lane).0) and not way.has(grid.ends(lane).1))
}

fn differing_outlines(trial: Trial) -> List<List<Point>> {
  differing_lanes(trial).map(lane => trial.town.footprint(lane).corners())
}

fn expect_a_thousand_fair_evenings(question: Question, evening_at: fn(Int) -> Evening) {
  var played_first = 0, passed_first = 0, passed_apart = 0, savings = Set<Int>()
  for count in 0..1000 {
    evening = evening_at(count)
    first_half = List.filled_by(3, index => evening.round(index).trial)
    for pair in evening.pairs {
      way = ruler_way_home(pair.foil.town, pair.foil.town.plan)
      (featured, foil) = (modeled(pair.featured, way), modeled(pair.foil, way))
      expect_the_table(question, featured, foil)
      if question != :way_home { expect_apart_and_off_the_way(pair, way) }
      savings.add(-featured.extra_meters)
      if first_half.has(pair.featured) { played_first += 1 }
      lead = foil.approach.along_way - featured.approach.along_way
      if lead.abs() > 0.5 { passed_apart += 1 }
      if lead > 0.5 { passed_first += 1 }
    }
  }

  expect 45 * 3000 <= 100 * played_first <= 55 * 3000
  if question is :meaning | :size {
    expect passed_apart > 2000 and 45 * passed_apart <= 100 * passed_first <= 55 * passed_apart
  }

  // A shortcut of just 5 m is enough.
  if question == :meaning { expect savings.has(5) }
}

test "in a thousand links of Meaning, Nearness or Size, pairs keep their rules, and no side leads" {
  set_time_limit(600s)
  question = each(Question.meaning, Question.nearness, Question.size)
  expect_a_thousand_fair_evenings(question, number => Evening(number, question: question))
}

test "in a thousand deals of any question, every pair is also 35 m apart, and still neither side leads" {
  set_time_limit(900s)
  question = each(Question.all)
  expect_a_thousand_fair_evenings(question, index => {
    evening = Evening.dealt(1000 * index, question)
    for pair in evening.pairs {
      // The middles are rounded, which may take off under 30 cm.
      expect model_gap(differing_outlines(pair.featured), differing_outlines(pair.foil)) > 347.0
    }

    evening
  })
}
