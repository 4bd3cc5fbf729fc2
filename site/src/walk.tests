import ./helpers { plain_town }

//     G--1--2--H--4
//     |  |
//     10-11 12
fn new_walk() -> Walk { Walk(plain_town([0, 1, 2, 3, 90, 91, 9], 0, 3)) }

fn stops(walk: Walk) -> List<Int> { walk.legs.map(leg => leg.to) }

test "a walk follows open lanes, as far as its reach" {
  var walk = new_walk()
  expect not walk.head_for(2, 1) and not walk.head_for(12, 9) and stops(walk) == []
  expect walk.head_for(2, 2) and stops(walk) == [1, 2]
  expect walk.ways_on().map(leg => leg.to) == [3]
}

test "a walk stops at home, even on the way to somewhere else" {
  var walk = new_walk()
  expect walk.head_for(4, 4) and walk.is_home() and stops(walk) == [1, 2, 3]
}

test "going back, or round a block, rubs out what was walked since" {
  var walk = new_walk()
  for junction in [1, 11, 10] { expect walk.head_for(junction, 1) }
  walk.step_back()
  expect stops(walk) == [1, 11] and walk.here == 11
  for junction in [10, 0] { expect walk.head_for(junction, 1) }
  expect stops(walk) == []
  walk.step_back()
  expect walk.here == 0
}
