// Everything on a map that's the same by day and at dusk. It knows nothing of which lanes are open,
// so it can't give a change away.
import random { Rng }
import ./geometry { Point, Quad, center }
import ./grid { junction_at, side }
import ./paths
import ./roofs { Roofs }
import ./town { Town }

// Each Text is SVG path data.
pub data Scenery {
  roofs: Roofs = Roofs {},
  blocks: Text = "",
  gardens: Text = "",
  ponds: Text = "",
  trees: List<Tree> = [],
  domes: List<Point> = [],
  fields: Text = "",
  wall: Text = "",
  towers: List<Point> = [],
  road: Text = "",
}

pub data Tree { middle: Point, radius: Int }

pub fn Scenery.of(town: Town, seed: Int) -> Scenery {
  var scenery = Scenery {}, rng = random.new(seed)
  for row in 0..side - 1 {
    for column in 0..side - 1 { scenery.add_block(block_at(town, column, row), edit rng) }
  }

  scenery.add_ramparts(town, edit rng)
  scenery.add_countryside(town, edit rng)
  scenery
}

// The block to the south-east of a junction.
fn block_at(town: Town, column: Int, row: Int) -> Quad {
  Quad {
    a: town.squares[junction_at(column, row)].c,
    b: town.squares[junction_at(column + 1, row)].d,
    c: town.squares[junction_at(column + 1, row + 1)].a,
    d: town.squares[junction_at(column, row + 1)].b,
  }
}

fn Scenery.add_block(edit self, block: Quad, edit rng: Rng) {
  @blocks.add(paths.polygon(block.corners()))
  match rng.below(36) {
    0 => @add_church(block)
    1 | 2 => @add_park(block, edit rng)
    3..=11 => @add_courtyard(block, edit rng)
    else => @add_terraces(block, edit rng)
  }
}

fn Scenery.add_terraces(edit self, block: Quad, edit rng: Rng) {
  back_wall = 38 + rng.below(25)
  for (top, bottom) in [(0, back_wall), (back_wall, 100)] {
    walls: List<Int> = if rng.chance(0.5) {
      [0, 35 + rng.below(30), 100]
    } else {
      [0, 28 + rng.below(10), 62 + rng.below(10), 100]
    }

    for i in 1..walls.size {
      @roofs.add_any(block.part(walls[i - 1], top, walls[i], bottom), edit rng)
    }
  }
}

// Four houses stand round a tree, like the sails of a windmill.
fn Scenery.add_courtyard(edit self, block: Quad, edit rng: Rng) {
  for (left, top, right, bottom) in [
    (0, 0, 69, 31), (69, 0, 100, 69), (31, 69, 100, 100), (0, 31, 31, 100),
  ] {
    @roofs.add_any(block.part(left, top, right, bottom), edit rng)
  }

  @gardens.add(paths.polygon(block.part(31, 31, 69, 69).corners()))
  @trees.push(Tree { middle: block.middle(), radius: 15 + rng.below(6) })
}

fn Scenery.add_park(edit self, block: Quad, edit rng: Rng) {
  @gardens.add(paths.polygon(block.corners()))
  @ponds.add(paths.disc(block.middle(), 15))
  for (across, down) in [(23, 23), (77, 23), (77, 77), (23, 77)] {
    @trees.push(Tree { middle: block.at(across, down), radius: 14 + rng.below(5) })
  }
}

fn Scenery.add_church(edit self, block: Quad) {
  @gardens.add(paths.polygon(block.corners()))
  @roofs.add(block.part(0, 28, 100, 72), :slate)
  @roofs.add(block.part(28, 0, 72, 28), :slate)
  @roofs.add(block.part(28, 72, 72, 100), :slate)
  @domes.push(block.middle())
}

// Houses fill the space between the outermost lanes and the wall, except in the gateway.
fn Scenery.add_ramparts(edit self, town: Town, edit rng: Rng) {
  edge = outer_corners(town)
  gateway = town.squares[town.gate]
  for i, corner in edge {
    next = edge[(i + 1) % edge.size]
    plot = Quad { a: on_wall(corner), b: on_wall(next), c: next, d: corner }
    if gateway.corners().has(corner) and gateway.corners().has(next) {
      @towers += [plot.at(-45, 0), plot.at(145, 0)]
      @road = paths.line([plot.at(50, 30), center.toward(plot.at(50, 0), 150)])
      continue
    }

    @add_row_of_houses(plot, edit rng)
    if i % 7 == 0 and corner.distance_to(gateway.middle()) > 200 { @towers.push(plot.a) }
  }

  @wall = paths.polygon(edge.map(on_wall))
}

fn Scenery.add_row_of_houses(edit self, plot: Quad, edit rng: Rng) {
  @blocks.add(paths.polygon(plot.corners()))
  count = 1 + plot.a.distance_to(plot.b) / 85
  for i in 0..count {
    (left, right) = (100 * i / count, 100 * (i + 1) / count)
    back_wall = if plot.a.distance_to(plot.d) > 85 { 36 + rng.below(28) } else { 0 }
    if back_wall > 0 {
      @roofs.add_any(plot.part(left, 0, right, back_wall), edit rng)
    }

    @roofs.add_any(plot.part(left, back_wall, right, 100), edit rng)
  }
}

// The outward corners of the outermost squares, clockwise from the north-west.
fn outer_corners(town: Town) -> List<Point> {
  last = side - 1
  var north = List<Point>(), east = List<Point>(), south = List<Point>(), west = List<Point>()
  for i in 0..side {
    north += [town.squares[junction_at(i, 0)].a, town.squares[junction_at(i, 0)].b]
    east += [town.squares[junction_at(last, i)].b, town.squares[junction_at(last, i)].c]
    south += [
      town.squares[junction_at(last - i, last)].c,
      town.squares[junction_at(last - i, last)].d,
    ]
    west += [town.squares[junction_at(0, last - i)].d, town.squares[junction_at(0, last - i)].a]
  }

  // Each side ends with the corner that the next begins with.
  [north, east, south, west].flat_map(corners => corners[1..])
}

// The wall is a square with well-rounded corners. This is its point that's straight out from
// `point`.
fn on_wall(point: Point) -> Point {
  (x, y) = (F64(point.x), F64(point.y))
  scale = 915.0 / (x.abs().pow(3.4) + y.abs().pow(3.4)).pow(1.0 / 3.4)
  Point { x: (x * scale).to_int_clamped(), y: (y * scale).to_int_clamped() }
}

fn Scenery.add_countryside(edit self, town: Town, edit rng: Rng) {
  wall = outer_corners(town).map(on_wall)
  for i, start in wall {
    end = wall[(i + 1) % wall.size]
    if start.distance_to(town.position(town.gate)) < 200 { continue }
    if i % 4 == 1 {
      @fields.add(paths.polygon([start, end, center.toward(end, 150), center.toward(start, 150)]))
    }

    for _ in 0..rng.below(4) {
      middle = center.toward(start.toward(end, rng.below(100)), 110 + rng.below(20))
      @trees.push(Tree { middle, radius: 16 + rng.below(14) })
    }
  }
}
