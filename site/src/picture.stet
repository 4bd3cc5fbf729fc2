// Draws a town. The colors for day and for dusk are in picture.css.
import ./geometry { Point }
import ./grid { junction_count, lane_count }
import ./paths
import ./roofs { Roofs, Tile }
import ./scenery { Scenery }
import ./town { Plan, Town }

pub type Light = day | dusk

// The page draws this once, for all of its maps.
pub view Gradients() {
  <svg class="gradients" aria-hidden="true">
    <radialGradient id="lamplight">
      <stop offset="0" stop-color="#fff3c4"/>
      <stop offset="1" stop-color="#ffc56b" stop-opacity="0"/>
    </radialGradient>
  </svg>
}

pub view Quarter(town: Town, plan: Plan, scenery: Scenery, light: Light) {
  <g class="quarter by-{light.name}">
    <Ground scenery={scenery}/>
    <g class="lamps">
      for junction in 0..junction_count {
        lamp = town.position(junction)
        <circle cx={lamp.x} cy={lamp.y} r="62" fill="url(#lamplight)"/>
      }
    </g>
    <path class="shadows" d={scenery.blocks} transform="translate(5 7)"/>
    <Infill town={town} plan={plan}/>
    <path class="gardens" d={scenery.gardens}/>
    <path class="ponds" d={scenery.ponds}/>
    <Rooftops roofs={scenery.roofs}/>
    <Landmarks scenery={scenery}/>
  </g>
}

view Ground(scenery: Scenery) {
  <rect class="meadow" x="-1000" y="-1000" width="2000" height="2000"/>
  <path class="fields" d={scenery.fields}/>
  <path class="moat" d={scenery.wall}/>
  <path class="paving" d={scenery.wall}/>
}

// The houses on the closed lanes. They're all that depends on the plan, and they cast no shadows,
// so what a change alters on the screen is just its footprint.
view Infill(town: Town, plan: Plan) {
  live closed = List.filled_by(lane_count, lane => lane).filter(lane => not plan[lane])

  for lane in @closed {
    <polygon class="infill" points={paths.points(town.footprint(lane).corners())}/>
  }
  <g class="infill-roofs"><Rooftops roofs={infill_roofs(town, @closed)}/></g>
}

fn infill_roofs(town: Town, closed: [Int]) -> Roofs {
  var roofs = Roofs {}
  for lane in closed { roofs.add_infill(town.footprint(lane), lane) }
  roofs
}

view Rooftops(roofs: Roofs) {
  for tile in Tile.all {
    <path class="roof tile-{tile.name}" d={roofs.tiles[Int(tile)]}/>
  }
  <path class="sunny" d={roofs.sunny_slopes}/>
  <path class="shady" d={roofs.shady_slopes}/>
  <path class="ridges" d={roofs.ridges}/>
  <path class="chimneys" d={roofs.chimneys}/>
  <path class="skylights" d={roofs.skylights}/>
}

view Landmarks(scenery: Scenery) {
  live crowns = scenery.trees.map(tree => paths.disc(tree.middle, tree.radius)).join("")
  live treetops = scenery.trees
    .map(tree => paths.disc(tree.middle.minus(Point { x: 3, y: 4 }), tree.radius * 3 / 5))
    .join("")

  <path class="shadows" d={@crowns} transform="translate(4 6)"/>
  <path class="crowns" d={@crowns}/>
  <path class="treetops" d={@treetops}/>
  <path
    class="domes"
    d={scenery.domes.map(dome => paths.disc(dome, 27) + paths.disc(dome, 8)).join("")}
  />
  <path class="wall" d={scenery.wall}/>
  <path class="battlements" d={scenery.wall}/>
  <path class="road" d={scenery.road}/>
  <path
    class="towers"
    d={scenery.towers.map(tower => paths.disc(tower, 25) + paths.disc(tower, 13)).join("")}
  />
}
