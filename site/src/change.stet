// What can happen to one passage between day and dusk.
import ./geometry { Point, Quarters, center }
import ./grid { Lane, lane_count }
import ./routes { Leg }
import ./town { Plan, Town }

pub type Kind = opened | closed | shifted

// A passage that shifts leaves its lane, and runs along the other side of the same block.
pub type Change = opened(Lane) | closed(Lane) | shifted(from: Lane, to: Lane)

pub fn Change.kind(self) -> Kind {
  match self {
    :opened(_) => :opened
    :closed(_) => :closed
    :shifted(_, _) => :shifted
  }
}

// The lanes that look different afterward.
pub fn Change.lanes(self) -> List<Lane> {
  match self {
    :opened(lane) | :closed(lane) => [lane]
    :shifted(from, to) => [from, to]
  }
}

// Whether going from `day` to `dusk` makes this change, and no other.
pub spec fn is_only_difference(change: Change, day: Plan, dusk: Plan) -> Bool {
  match change {
    :opened(lane) => not day[lane]
      and dusk[lane]
      and every other in 0..lane_count { other == lane or dusk[other] == day[other] }
    :closed(lane) => day[lane]
      and not dusk[lane]
      and every other in 0..lane_count { other == lane or dusk[other] == day[other] }
    :shifted(from, to) => grid.are_side_by_side(from, to)
      and day[from]
      and not dusk[from]
      and not day[to]
      and dusk[to]
      and every other in 0..lane_count { other == from or other == to or dusk[other] == day[other] }
  }
}

// What's measured below is just what differs between the plans, with no lane counted twice.
pub proof fn its_lanes_are_those_that_differ(change: Change, day: Plan, dusk: Plan) {
  require is_only_difference(change, day, dusk)
  claim every lane: Lane {
    change.lanes().count_of(lane) == if day[lane] == dusk[lane] { 0 } else { 1 }
  }

  claim (change.kind() == :opened) == every lane in change.lanes() { dusk[lane] }
  claim (change.kind() == :closed) == every lane in change.lanes() { day[lane] }
}

// The plan at dusk. It's none if the change makes no sense, such as opening what's already open.
pub fn Change.applied_to(self, day: Plan) -> Plan? {
  claim if result is some(dusk) { is_only_difference(self, day, dusk) }
  claim if result is none {
    every dusk: Plan { not is_only_difference(self, day, dusk) }
  }

  var dusk = day
  match self {
    :opened(lane) if not day[lane] => dusk[lane] = true
    :closed(lane) if day[lane] => dusk[lane] = false
    :shifted(from, to) if day[from] and not day[to] and grid.are_side_by_side(from, to) => {
      dusk[from] = false
      dusk[to] = true
    }
    else => return none
  }

  dusk
}

pub fn Change.middle(self, town: Town) -> Point {
  // It's the average of its lanes' middles, to within half a unit each way.
  spec count = @lanes().size
  claim (count * result.x - @lanes().sum(lane => town.footprint(lane).middle().x)).abs() < count
  claim (count * result.y - @lanes().sum(lane => town.footprint(lane).middle().y)).abs() < count

  match self {
    :opened(lane) | :closed(lane) => town.footprint(lane).middle()
    :shifted(from, to) => town.footprint(from).middle().toward(town.footprint(to).middle(), 50)
  }
}

// How much of the map looks different.
pub fn Change.area(self, town: Town) -> Int {
  claim result == @lanes().sum(lane => town.footprint(lane).area())

  match self {
    :opened(lane) | :closed(lane) => town.footprint(lane).area()
    :shifted(from, to) => town.footprint(from).area() + town.footprint(to).area()
  }
}

// For a shift, this is the average of its two lanes.
pub fn Change.distance_from_center(self, town: Town) -> Int {
  claim result
    == @lanes().sum(lane => town.footprint(lane).middle().distance_to(center)) / @lanes().size

  match self {
    :opened(lane) | :closed(lane) => lane_distance(town, lane)
    :shifted(from, to) => (lane_distance(town, from) + lane_distance(town, to)) / 2
  }
}

fn lane_distance(town: Town, lane: Lane) -> Int {
  town.footprint(lane).middle().distance_to(center)
}

// For a shift, these two are the averages of its lanes too.
pub fn Change.distance_from_way(self, town: Town, way: [Leg]) -> Int {
  claim result == @lanes().sum(lane => town.distance_from_way(lane, way)) / @lanes().size

  match self {
    :opened(lane) | :closed(lane) => town.distance_from_way(lane, way)
    :shifted(from, to) => (town.distance_from_way(from, way) + town.distance_from_way(to, way)) / 2
  }
}

pub fn Change.distance_along_way(self, town: Town, way: [Leg]) -> Int {
  @lanes().sum(lane => town.distance_along_way(lane, way)) / @lanes().size
}

// What the two changes of a pair are compared by.
pub data Measures { kind: Kind, area: Int, from_center: Int, from_way: Int }

pub fn Change.measures(self, town: Town, way: [Leg]) -> Measures {
  claim result.kind == @kind() and result.area == @area(town)
  claim result.from_center == @distance_from_center(town)
  claim result.from_way == @distance_from_way(town, way)

  Measures {
    kind: @kind(),
    area: @area(town),
    from_center: @distance_from_center(town),
    from_way: @distance_from_way(town, way),
  }
}

// A pair is matched before its maps are turned, so turning mustn't spoil the match.
pub proof fn turning_keeps_its_measures(
  change: Change,
  town: Town,
  way: [Leg],
  quarters: Quarters,
) {
  claim change.measures(town.turned(quarters), way) == change.measures(town, way)

  match change {
    :opened(lane) | :closed(lane) => turning_keeps_a_lane(town, lane, way, quarters)
    :shifted(from, to) => {
      turning_keeps_a_lane(town, from, way, quarters)
      turning_keeps_a_lane(town, to, way, quarters)
    }
  }
}

pub proof fn its_middle_turns_with_the_town(change: Change, town: Town, quarters: Quarters) {
  claim change.middle(town).is_on_map()
  claim change.middle(town.turned(quarters)) == change.middle(town).turned(quarters)

  match change {
    :opened(lane) | :closed(lane) => a_lanes_middle_turns(town, lane, quarters)
    :shifted(from, to) => {
      a_lanes_middle_turns(town, from, quarters)
      a_lanes_middle_turns(town, to, quarters)
      geometry.turning_keeps_halfway(
        town.footprint(from).middle(),
        town.footprint(to).middle(),
        quarters,
      )
    }
  }
}

proof fn a_lanes_middle_turns(town: Town, lane: Lane, quarters: Quarters) {
  spec middle = town.footprint(lane).middle()
  claim middle.is_on_map()
  claim town.turned(quarters).footprint(lane).middle() == middle.turned(quarters)

  prove town.turned(quarters).footprint(lane) == town.footprint(lane).turned(quarters)
}

proof fn turning_keeps_a_lane(town: Town, lane: Lane, way: [Leg], quarters: Quarters) {
  claim town.turned(quarters).footprint(lane).area() == town.footprint(lane).area()
  claim lane_distance(town.turned(quarters), lane) == lane_distance(town, lane)
  claim town.turned(quarters).distance_from_way(lane, way) == town.distance_from_way(lane, way)

  prove town.turned(quarters).footprint(lane) == town.footprint(lane).turned(quarters)

  geometry.turning_keeps_size_and_distance(town.footprint(lane), quarters)

  spec turned = town.turned(quarters)
  spec middle = town.footprint(lane).middle()
  prove turned.footprint(lane).middle() == middle.turned(quarters)
  prove every leg in way {
    turned.stretch(leg).distance_to(middle.turned(quarters))
      == town.stretch(leg).distance_to(middle)
  } by {
    turning_keeps_a_leg(town, leg, middle, quarters)
  }
}

proof fn turning_keeps_a_leg(town: Town, leg: Leg, point: Point, quarters: Quarters) {
  require point.is_on_map()
  claim town.turned(quarters).stretch(leg).distance_to(point.turned(quarters))
    == town.stretch(leg).distance_to(point)

  prove town.turned(quarters).position(leg.from) == town.position(leg.from).turned(quarters)
  prove town.turned(quarters).position(leg.to) == town.position(leg.to).turned(quarters)

  geometry.turning_keeps_distance_to(town.stretch(leg), point, quarters)
}
