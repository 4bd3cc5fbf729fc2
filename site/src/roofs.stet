// Houses as they look from above.
import random { Rng }
import ./geometry { Point, Quad }
import ./paths

// The first three are equally light, and are the only ones on houses that may come or go. So no
// change stands out from its pair by its color.
pub type Tile = clay | brick | ochre | umber | sand | slate

// Path data for many roofs at once.
pub data Roofs {
  // One path for each Tile.
  tiles: List<Text> = Tile.all.map(_ => ""),
  sunny_slopes: Text = "",
  shady_slopes: Text = "",
  ridges: Text = "",
  chimneys: Text = "",
  skylights: Text = "",
}

// Adds a hipped roof that covers exactly `house`. Its ridge runs the long way.
pub fn Roofs.add(edit self, house: Quad, tile: Tile) {
  Quad { a, b, c, d } = lengthwise(house)
  hip = min(50, 42 * a.distance_to(d) / max(a.distance_to(b), 1))
  (start, end) = (lengthwise(house).at(hip, 50), lengthwise(house).at(100 - hip, 50))

  @tiles[Int(tile)].add(paths.polygon(house.corners()))
  @ridges.add(paths.line([a, start, end, b]) + paths.line([d, start]) + paths.line([c, end]))
  @add_slope([a, b, end, start])
  @add_slope([b, c, end])
  @add_slope([c, d, start, end])
  @add_slope([d, a, start])
}

// A slope's first two corners are its eaves, in clockwise order. The sun is in the north-west.
fn Roofs.add_slope(edit self, slope: [Point]) {
  eaves = slope[1].minus(slope[0])
  sunlight = 2 * eaves.x - eaves.y
  if sunlight > slope[0].distance_to(slope[1]) * 3 / 2 {
    @sunny_slopes.add(paths.polygon(slope))
  } else if sunlight < 0 {
    @shady_slopes.add(paths.polygon(slope))
  }
}

// Adds a roof of any tile, which may have a chimney or a skylight.
pub fn Roofs.add_any(edit self, house: Quad, edit rng: Rng) {
  tile = Tile.all[rng.weighted([5.0, 5.0, 4.0, 2.5, 2.0, 0.8]) else 0]
  @add(house, tile)

  spot = house.at(25 + rng.below(50), 25 + 50 * rng.below(2))
  match rng.below(5) {
    0 | 1 => @chimneys.add("M{spot.x - 4},{spot.y - 4}h8v8h-8Z")
    2 => @skylights.add("M{spot.x - 4},{spot.y - 3}h8v6h-8Z")
    else => {}
  }
}

// The two houses that stand on a lane while it's closed. They never reach outside its footprint.
pub fn Roofs.add_infill(edit self, footprint: Quad, lane: Int) {
  party_wall = 36 + lane * 11 % 29
  @add(footprint.part(0, 0, party_wall, 100), Tile.all[lane % 3])
  @add(footprint.part(party_wall, 0, 100, 100), Tile.all[(lane + 1) % 3])
}

fn lengthwise(house: Quad) -> Quad {
  Quad { a, b, c, d } = house
  if a.distance_to(b) >= a.distance_to(d) { house } else { Quad { a: b, b: c, c: d, d: a } }
}
