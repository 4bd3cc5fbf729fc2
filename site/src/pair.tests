import ./change { Kind }
import ./geometry { Point }
import ./helpers { plain_town }

// The way home goes along the top row, from junction 0 to 3, and there's a longer way below it.
// Lane 82 is in the bottom row, where it mirrors lane 1. Lane 84 is nearer the center.
fn mirrored_town() -> Town { plain_town([0, 1, 2, 90, 9, 10, 11, 93, 82, 84], 0, 3) }

test "changes that mirror each other make a pair, if just the first one matters" {
  expect Pair.of(:way_home, mirrored_town(), :closed(1), :closed(82)) is not none
  expect Pair.of(:way_home, mirrored_town(), :closed(82), :closed(1)) is none
  expect Pair.of(:way_home, mirrored_town(), :closed(1), :closed(1)) is none
}

test "changes of different kinds, or at different distances from the center, don't" {
  expect Pair.of(:way_home, mirrored_town(), :closed(1), :opened(88)) is none
  expect Pair.of(:way_home, mirrored_town(), :closed(1), :closed(84)) is none
}

test "changes of different sizes don't" {
  town = mirrored_town()
  var squares = town.squares
  squares[91].c.y += 2
  expect Pair.of(:way_home, Town(squares, town.plan, 0, 3), :closed(1), :closed(82)) is none
}

// The area is in square decimeters, and the distances are in decimeters.
fn opening(area: Int, from_center: Int, from_way: Int) -> Measures {
  Measures { kind: :opened, area, from_center, from_way }
}

test "a Meaning pair may be 2% apart in area, 1 m from the center and 2 m from the way, and no more" {
  first = opening(5000, 400, 200)
  for (second, is_match) in [
    (opening(5100, 410, 220), true), (opening(5100, 410, 221), false),
    (opening(5100, 411, 220), false), (opening(5101, 410, 220), false),
  ] {
    expect measure_up(:meaning, first, second) == is_match
    expect measure_up(:meaning, second, first) == is_match
  }

  other_kind = Measures { ..first, kind: each(Kind.closed, Kind.shifted) }
  expect not measure_up(:meaning, other_kind, other_kind)
}

test "the bigger change has at least 1.5 times the area, and is as central and as near the way" {
  smaller = opening(3600, 400, 200)
  expect measure_up(:size, opening(5400, 410, 220), smaller)
  expect not measure_up(:size, opening(5390, 400, 200), smaller)
  expect not measure_up(:size, opening(5400, 411, 200), smaller)
  expect not measure_up(:size, opening(5400, 400, 221), smaller)
  expect not measure_up(:size, smaller, opening(5400, 400, 200))
}

test "the nearer change is at most 25 m from the way, and the farther at least 50 m" {
  expect measure_up(:nearness, opening(5000, 400, 250), opening(5100, 410, 500))
  expect not measure_up(:nearness, opening(5000, 400, 251), opening(5000, 400, 500))
  expect not measure_up(:nearness, opening(5000, 400, 250), opening(5000, 400, 499))
  expect not measure_up(:nearness, opening(5000, 400, 250), opening(5101, 400, 500))
  expect not measure_up(:nearness, opening(5000, 400, 250), opening(5000, 411, 500))
  expect not measure_up(:nearness, opening(5000, 400, 500), opening(5000, 400, 250))
}

// Lane 10 is a row below the way, and lane 73 mirrors it.
test "a Nearness pair has no change that matters" {
  expect Pair.of(:nearness, plain_town([0, 1, 2], 0, 3), :opened(10), :opened(73)) is not none
  expect Pair.of(:nearness, mirrored_town(), :closed(1), :closed(82)) is none
}

// The same town, with these junctions' squares moved east by so many decimeters.
fn moved_east(town: Town, junctions: [Int], by: Int) -> Town {
  var squares = town.squares
  for junction in junctions {
    edit square = squares[junction]
    square.a.x += by
    square.b.x += by
    square.c.x += by
    square.d.x += by
  }

  Town(squares, town.plan, town.gate, town.home)
}

// Lanes 130 to 139 run south across the middle of the town, from junctions 40 to 49, so that their
// middles lie on one line. The way home goes round by lane 132, and lane 133 is a shortcut.
test "two openings may be dealt with their middles 35.0 m apart, but not 34.9 m" {
  (gap, may_be_dealt) = each((350, true), (349, false))
  var town = plain_town([38, 132, 47], 43, 53)
  town = moved_east(town, [43, 53], 65)
  town = moved_east(town, [46, 56], gap - 415)
  pair = Pair.of(:way_home, town, :opened(133), :opened(136)) else panic("they don't match")
  expect pair.gap() == gap and pair.is_well_apart() == may_be_dealt
}

test "two shifts are as far apart as their middles, however near two of their lanes are" {
  (last, gap, may_be_dealt) = each((510, 350, true), (490, 340, false))
  var town = plain_town([133, 39, 48, 136], 43, 53)
  for i, along in [0, 160, 350, last] {
    town = moved_east(town, [43 + i, 53 + i], along - 160 * i - 15)
    expect town.footprint(133 + i).middle() == Point { x: along - 255, y: 0 }
  }

  pair =
    Pair.of(:way_home, town, :shifted(133, 134), :shifted(136, 135)) else panic("they don't match")
  expect pair.gap() == gap and pair.is_well_apart() == may_be_dealt
}

// The block has lane 76 to its north, 85 to its south, 175 to its east and 174 to its west. It's
// made wider, so that the first shift is the bigger.
test "two shifts round one block share no lane, and may match, but are never dealt" {
  var town = plain_town(List.filled_by(9, lane => lane) + [76, 175], 0, 9)
  town = moved_east(moved_east(town, [84, 94], -30), [85, 95], 30)
  pair = Pair.of(:size, town, :shifted(76, 85), :shifted(175, 174)) else panic("they don't match")
  expect pair.gap() == 0 and not pair.is_well_apart()
}
