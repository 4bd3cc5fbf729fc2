// Routes through a town, and the search for the shortest one.
import ./grid { Junction, Lane, junction_count }

pub type Meters = Int where it > 0

// One lane, walked in one direction.
pub data Leg { lane: Lane, from: Junction, to: Junction, meters: Meters }

// Claims speak of `total`, whose sum can't overflow, and code calls `length`.
pub spec fn total(route: [Leg]) -> Int { route.sum(leg => leg.meters) }

pub fn length(route: [Leg]) -> Int {
  claim result == total(route)

  route.sum(leg => leg.meters)
}

// Whether `route` goes from one junction to the other without a gap.
pub spec fn is_unbroken(route: [Leg], from: Junction, to: Junction) -> Bool {
  (every i in 1..route.size { route[i - 1].to == route[i].from })
    and if route.is_empty() {
      from == to
    } else {
      route[0].from == from and route[route.size - 1].to == to
    }
}

pub spec fn is_route(open: [Leg], route: [Leg], from: Junction, to: Junction) -> Bool {
  (every leg in route { open.has(leg) }) and is_unbroken(route, from, to)
}

pub spec fn is_shortest(open: [Leg], route: [Leg], from: Junction, to: Junction) -> Bool {
  is_route(open, route, from, to) and every other: List<Leg> {
    if is_route(open, other, from, to) { total(route) <= total(other) }
  }
}

pub fn shortest(open: [Leg], from: Junction, to: Junction) -> List<Leg>? {
  claim if result is some(route) { is_shortest(open, route, from, to) }
  claim if result is none {
    every other: List<Leg> { not is_route(open, other, from, to) }
  }

  signs = signposts(open, to)
  prove every other: List<Leg> {
    if is_route(open, other, from, to) { signs[from] is some(sign) and sign.meters <= total(other) }
  } by {
    no_route_beats_the_signs(open, signs, other, from, to)
  }

  first = try signs[from]
  var route = List<Leg>(), here = from
  while signs[here]?.leg is some(leg) {
    invariant is_route(open, route, from, here)
    invariant signs[here] is some(sign) and total(route) + sign.meters <= first.meters

    route.push(leg)
    here = leg.to
  }

  route
}

// For each junction, how far it is to the goal, if that can be reached.
pub fn meters_to(open: [Leg], goal: Junction) -> List<Int?> {
  signposts(open, goal).map(sign => sign?.meters)
}

// A signpost says how far it is to the goal, and which leg to take. The goal's own has no leg.
data Signpost { meters: Int, leg: Leg? }

// Whoever follows the signs reaches the goal, and walks no further than they say.
spec fn are_honest(open: [Leg], signs: [Signpost?], goal: Junction) -> Bool {
  signs.size == junction_count
    and signs[goal] == Signpost { meters: 0, leg: none }
    and every here in 0..junction_count {
      if signs[here] is some(sign) {
        sign.meters >= 0 and match sign.leg {
          none => here == goal
          some(leg) => open.has(leg)
            and leg.from == here
            and signs[leg.to] is some(next)
            and leg.meters + next.meters <= sign.meters
        }
      }
    }
}

// No leg is a better way to the goal than its signpost knows of.
spec fn are_settled(legs: [Leg], signs: [Signpost?]) -> Bool {
  signs.size == junction_count and every leg in legs {
    if signs[leg.to] is some(next) {
      signs[leg.from] is some(sign) and sign.meters <= leg.meters + next.meters
    }
  }
}

// This is Bellman and Ford's method. A junction that can't reach the goal gets no signpost.
fn signposts(open: [Leg], goal: Junction) -> List<Signpost?> {
  claim are_honest(open, result, goal) and are_settled(open, result)

  var signs: List<Signpost?> = List.filled(junction_count, none)
  signs[goal] = Signpost { meters: 0, leg: none }
  loop {
    // The signs are honest all along, and each pass can only shorten the distances on them.
    invariant are_honest(open, signs, goal)

    var has_improved = false
    for at, leg in open {
      invariant has_improved or are_settled(open[..at], signs)

      meters = leg.meters + (signs[leg.to]?.meters else continue)
      if signs[leg.from] is some(sign) and sign.meters <= meters { continue }
      signs[leg.from] = Signpost { meters, leg }
      has_improved = true
    }

    if not has_improved { return signs }
  }
}

proof fn no_route_beats_the_signs(
  open: [Leg],
  signs: [Signpost?],
  route: [Leg],
  from: Junction,
  goal: Junction,
) {
  require are_honest(open, signs, goal) and are_settled(open, signs)
  require is_route(open, route, from, goal)
  claim signs[from] is some(sign) and sign.meters <= total(route)

  if route.size > 0 {
    no_route_beats_the_signs(open, signs, route[1..], route[0].to, goal)
  }
}
