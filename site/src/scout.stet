// Makes up towns for Meaning. Very few ordinary towns have a Meaning pair, and looking through
// enough of them would take seconds. Like founding.stet, this only proposes.
import random { Rng }
import ./change { Change }
import ./founding { choose_gate_and_home, dig_alleys, has_one_good_way_home, lay_out_squares }
import ./grid { Lane, lane_count }
import ./pair { are_as_central, are_as_large, measure_up }
import ./routes
import ./town { Town, clear_lead_meters }

// Laying out squares costs more than digging alleys, and that more than choosing a way through
// them, so each is used several times. Changing these numbers would change every Meaning link.
const plans_per_site = 8
const ways_per_plan = 8

// Sparing every twin's houses could leave too few other lanes for a town's loops.
const most_spared_twins = 20

pub fn found_promising_town(edit rng: Rng) -> Town {
  loop {
    site = Town(lay_out_squares(edit rng), List.filled(lane_count, false), 0, 0)
    twins = twin_lanes(site)
    spared = rng.sample(twins, min(twins.size, most_spared_twins))
    spared_lanes: List<Lane> = Set.of(spared.flat_map(((a, b)) => [a, b])).keys()
    for _ in 0..plans_per_site {
      plan = dig_alleys(edit rng, spared: spared_lanes)
      built = twins.filter(((a, b)) => not plan[a] and not plan[b])
      for _ in 0..ways_per_plan {
        (gate, home) = choose_gate_and_home(edit rng)
        town = site.rebuilt(plan, gate, home)
        if is_promising(town, built) and has_one_good_way_home(town) { return town }
      }
    }
  }
}

// The lanes that are alike in area and in distance from the center. Only the squares decide that,
// so it's known before any alley is dug, and their houses can be spared.
fn twin_lanes(site: Town) -> List<(Lane, Lane)> {
  measures = List.filled_by(lane_count, lane => Change.opened(lane).measures(site, []))
  var twins = List<(Lane, Lane)>()
  for a in 0..lane_count {
    for b in 0..a {
      (first, second) = (measures[a], measures[b])
      if are_as_central(first, second) and are_as_large(first, second) { twins.push((a, b)) }
    }
  }

  twins
}

// Whether two twins are off the way and as near it, and just one would be a shortcut.
fn is_promising(town: Town, twins: [(Lane, Lane)]) -> Bool {
  open = town.open_legs(town.plan)
  (to_gate, to_home) = (routes.meters_to(open, town.gate), routes.meters_to(open, town.home))
  likely = twins.filter(((a, b)) => {
    first = meters_saved(town, a, to_gate, to_home) else return false
    second = meters_saved(town, b, to_gate, to_home) else return false
    min(first, second) == 0 and max(first, second) >= clear_lead_meters
  })

  if likely.is_empty() { return false }
  way = town.way_home(town.plan) else return false
  likely.any(((a, b)) => {
    measure_up(:meaning, Change.opened(a).measures(town, way), Change.opened(b).measures(town, way))
  })
}

// What opening the lane would take off the way home. It's none if the lane touches that way.
fn meters_saved(town: Town, lane: Lane, to_gate: [Int?], to_home: [Int?]) -> Int? {
  (a, b) = grid.ends(lane)
  (gate_to_a, a_to_home) = (try to_gate[a], try to_home[a])
  (gate_to_b, b_to_home) = (try to_gate[b], try to_home[b])
  by_day = try to_home[town.gate]
  if gate_to_a + a_to_home == by_day or gate_to_b + b_to_home == by_day { return none }
  across = town.position(a).meters_to(town.position(b))
  max(by_day - across - min(gate_to_a + b_to_home, gate_to_b + a_to_home), 0)
}
