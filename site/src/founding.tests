import ./helpers { model_approach, model_area, model_meters_home, plain_town }
import ./round { waypoints }
import ./routes

fn town_from(seed: Int) -> Town {
  var rng = random.new(seed)
  found_town(edit rng)
}

test "a lane's footprint is the ground between its two squares" {
  town = plain_town([], 0, 1)
  expect town.footprint(0).middle() == Point { x: -640, y: -720 }
  expect town.footprint(90).middle() == Point { x: -720, y: -640 }
  expect town.footprint(0).area() == 120 * 40 and town.footprint(90).area() == 120 * 40
}

test "a town with two equal ways home isn't good enough" {
  along_the_top: List<Int> = [0, 1, 2, 3, 4, 5, 6, 7, 8]
  down_the_side: List<Int> = [99, 109, 119]
  expect has_one_good_way_home(plain_town(along_the_top + down_the_side, 0, 39))
  expect not has_one_good_way_home(plain_town(along_the_top + down_the_side + [98, 17], 0, 39))
}

test "the quick test of a clear lead agrees with the proved one, or links would change" {
  set_time_limit(120s)
  var rng = random.new(0), clear = 0
  for _ in 0..2000 {
    (gate, home) = choose_gate_and_home(edit rng)
    squares = lay_out_squares(edit rng)
    town = Town(squares, dig_alleys(edit rng), gate, home)
    way = town.way_home(town.plan) else panic("there's no way home")
    expect town.legs.all(leg => leg.meters >= 5)
    expect is_well_ahead(town, way) == town.leads_clearly(town.plan, way)
    if is_well_ahead(town, way) { clear += 1 }
  }

  expect 200 < clear < 1800
}

test "the way home is as long as a plain search finds it to be" {
  town = town_from(each(0..20))
  way = town.way_home(town.plan) else panic("there's no way home")
  expect routes.length(way) == model_meters_home(town, town.plan)
  expect 12 <= way.size <= 20
}

test "every lane is on the map, the right way out, and large enough to see" {
  town = town_from(each(0..20))
  for lane in 0..lane_count {
    corners = town.footprint(lane).corners()
    expect corners.all(corner => max(corner.x.abs(), corner.y.abs()) < 900)
    expect model_area(corners) > 1200.0
    expect model_area(corners).is_near(F64(town.footprint(lane).area()), 0.5)
  }
}

test "turning a town keeps each lane's area and its distance from the center" {
  town = town_from(1)
  turned = town.turned(each(1, 2, 3))
  for lane in 0..lane_count {
    (before, after) = (town.footprint(lane), turned.footprint(lane))
    expect after != before and after.area() == before.area()
    expect after.middle().distance_to(Point {}) == before.middle().distance_to(Point {})
  }
}

test "a lane is as far from the way as the nearest place on a walk along it" {
  town = town_from(each(0..10))
  way = town.way_home(town.plan) else panic("there's no way home")
  for lane in 0..lane_count {
    walked = model_approach(waypoints(town, way), town.footprint(lane).middle())

    // The rule rounds down to a whole unit, and the walk's steps are up to 3 units long.
    expect -0.001 <= walked.from_way - F64(town.distance_from_way(lane, way)) < 2.0
  }
}
