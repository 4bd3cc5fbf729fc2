// Under its crooked streets, every town is the same square grid. A lane is a place where an alley
// could run, from one junction to the next.

// The number of junctions along each side.
pub const side = 10
pub const junction_count: Int = side * side
const lanes_each_way: Int = side * (side - 1)
pub const lane_count: Int = 2 * lanes_each_way

// Junctions are numbered row by row, from the north-west.
pub type Junction = Int where 0 <= it < junction_count

// The lanes that run east come first, row by row, and then those that run south.
pub type Lane = Int where 0 <= it < lane_count

pub fn junction_at(column: Int, row: Int) -> Junction { row * side + column }
pub fn column_of(junction: Junction) -> Int { junction % side }
pub fn row_of(junction: Junction) -> Int { junction / side }

pub fn runs_east(lane: Lane) -> Bool { lane < lanes_each_way }

// How many columns east, and how many rows south, it is from one junction to the other.
spec fn step_between(from: Junction, to: Junction) -> (Int, Int) {
  (to % side - from % side, to / side - from / side)
}

// The lane's western or northern end, and then its other one.
pub fn ends(lane: Lane) -> (Junction, Junction) {
  claim step_between(result.0, result.1) == if runs_east(lane) { (1, 0) } else { (0, 1) }

  if runs_east(lane) {
    west = junction_at(lane % (side - 1), lane / (side - 1))
    (west, west + 1)
  } else {
    north = lane - lanes_each_way
    (north, north + side)
  }
}

// There's just one lane between a junction and the next one to the east, or to the south.
pub proof fn neighbors_have_one_lane(from: Junction, to: Junction) {
  require step_between(from, to) == (1, 0) or step_between(from, to) == (0, 1)
  claim any lane: Lane { ends(lane) == (from, to) }
  claim every a: Lane {
    every b: Lane {
      if ends(a) == (from, to) and ends(b) == (from, to) { a == b }
    }
  }

  prove ends(if to == from + 1 { from - from / side } else { from + lanes_each_way }) == (from, to)
}

pub fn meets(lane: Lane, junction: Junction) -> Bool {
  ends(lane).0 == junction or ends(lane).1 == junction
}

// Whether the two lanes run along opposite sides of one block.
pub fn are_side_by_side(a: Lane, b: Lane) -> Bool {
  // Then both ends of one are a single step sideways from those of the other.
  spec step = step_between(ends(a).0, ends(b).0)
  claim result
    == (step == step_between(ends(a).1, ends(b).1)
      and (step.0.abs(), step.1.abs()) == if runs_east(a) { (0, 1) } else { (1, 0) })

  (first, second) = (ends(a).0, ends(b).0)
  columns_apart = (column_of(first) - column_of(second)).abs()
  rows_apart = (row_of(first) - row_of(second)).abs()
  runs_east(a) == runs_east(b)
    and (columns_apart, rows_apart) == if runs_east(a) { (0, 1) } else { (1, 0) }
}

expect ends(0) == (0, 1) and ends(9) == (10, 11) and ends(89) == (98, 99)
expect ends(90) == (0, 10) and ends(179) == (89, 99)
expect are_side_by_side(0, 9) and are_side_by_side(91, 90)

// These are end to end, at a corner, and on opposite edges of the town.
expect not are_side_by_side(0, 1) and not are_side_by_side(0, 90) and not are_side_by_side(99, 100)
