// What's drawn on top of a town.
import ./geometry { Point }
import ./hunt { guess_radius }
import ./paths
import ./round { waypoints }
import ./routes { Leg }
import ./town { Town }

pub type RouteStyle = walked | shortest | former

pub view RouteLine(town: Town, route: List<Leg>, style: RouteStyle) {
  live points = paths.points(waypoints(town, route))

  <g class="route route-{style.name}">
    <polyline class="casing" points={@points} pathLength="1"/>
    <polyline class="line" points={@points} pathLength="1"/>
  </g>
}

pub view Home(at: Point) {
  <g class="home" transform="translate({at.x} {at.y})">
    <circle r="46"/>
    <path d="M0-29 29-2h-9v26H7V7H-7v17h-13V-2h-9Z"/>
  </g>
}

pub view Walker(at: Point) {
  <g class="walker" transform="translate({at.x} {at.y})">
    <circle class="disc" r="38"/>
    <circle cy="-12" r="10"/>
    <path d="M-17 21a17 19 0 0 1 34 0Z"/>
  </g>
}

// A dot on a junction that can be walked to next.
pub view NextStop(at: Point) {
  <circle class="next-stop" cx={at.x} cy={at.y} r="12"/>
}

pub view Miss(at: Point) {
  <g class="miss" transform="translate({at.x} {at.y})">
    <circle r="30"/>
    <path d="M-12-12 12 12M12-12-12 12"/>
  </g>
}

// Where the keyboard is pointing.
pub view Sight(at: Point) {
  <g class="sight" transform="translate({at.x} {at.y})">
    <circle class="edge" r={guess_radius}/>
    <circle r={guess_radius}/>
  </g>
}

// Dims all of the map but a circle.
pub view Spotlight(at: Point, radius: Int) {
  <path class="gloom" d="M-1000-1000H1000V1000H-1000Z{paths.disc(at, radius)}"/>
  <circle class="spotlight" cx={at.x} cy={at.y} r={radius}/>
}
