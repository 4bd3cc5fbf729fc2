// Searches for a pair of changes. It only proposes them, and `Pair.of` decides.
import random { Rng }
import ./change { Change, Kind }
import ./founding { found_town }
import ./grid { Junction, lane_count }
import ./pair { Pair, measure_up }
import ./routes { Leg, total }
import ./town { Town, clear_lead_meters }
import ./trial { Trial }

// Beyond the rules of a Pair, this is what makes one fair to play.
pub spec fn is_fair(pair: Pair) -> Bool {
  (featured, foil) = (pair.featured, pair.foil)
  (total(featured.dusk_route) - total(featured.day_route)).abs() >= 5
    and foil.town.has_no_rival(foil.town.plan, foil.day_route)
    and foil.town.has_no_rival(foil.dusk_plan, foil.day_route)
    and (every leg in foil.day_route { not ends_at(foil.change, leg.to) })
    and is_clear_of_markers(featured.change, featured.town)
    and is_clear_of_markers(foil.change, foil.town)
}

spec fn is_clear_of_markers(change: Change, town: Town) -> Bool {
  not ends_at(change, town.gate) and not ends_at(change, town.home)
}

spec fn ends_at(change: Change, junction: Junction) -> Bool {
  any lane in change.lanes() {
    grid.ends(lane).0 == junction or grid.ends(lane).1 == junction
  }
}

// Most towns have a pair, so this seldom goes round more than a few times.
pub fn find_pair(edit rng: Rng, kind: Kind) -> Pair {
  claim result.featured.change.kind() == kind and is_fair(result)

  loop {
    if pair_in(found_town(edit rng), kind, edit rng) is some(pair) { return pair }
  }
}

fn pair_in(town: Town, kind: Kind, edit rng: Rng) -> Pair? {
  claim if result is some(pair) { pair.featured.change.kind() == kind and is_fair(pair) }

  way = try town.way_home(town.plan)
  var changes = possible_changes(town, kind).filter(change => is_in_plain_sight(town, change))
  rng.shuffle(edit changes)
  prove every change in changes { is_clear_of_markers(change, town) }

  // An idle change stays off the way home altogether, so that it can't be met while walking it.
  aside = changes.filter(change => not touches(change, way))
  prove every change in aside {
    every leg in way { not ends_at(change, leg.to) }
  }

  measured = aside.map(change => change.measures(town, way))
  for featured in changes {
    if not clearly_matters(town, featured) { continue }
    measures = featured.measures(town, way)
    for i, foil in aside {
      if not measure_up(:way_home, measures, measured[i]) { continue }
      if Pair.of(:way_home, town, featured, foil) is some(pair) and clearly_does_not_matter(pair.foil) {
        prove pair.foil.day_route == way
        prove is_clear_of_markers(featured, town) and is_clear_of_markers(foil, town)
        prove every leg in way { not ends_at(foil, leg.to) }
        return pair
      }
    }
  }

  none
}

fn possible_changes(town: Town, kind: Kind) -> List<Change> {
  claim every change in result { change.kind() == kind }

  lanes = List.filled_by(lane_count, lane => lane)
  (open, shut) = (lanes.filter(lane => town.plan[lane]), lanes.filter(lane => not town.plan[lane]))
  match kind {
    :opened => shut.map(lane => Change.opened(lane))
    :closed => open.map(lane => Change.closed(lane))
    :shifted => open.flat_map(from => {
      shut.filter(to => grid.are_side_by_side(from, to)).map(to => Change.shifted(from, to))
    })
  }
}

// The markers at the gate and at home would cover part of a lane that ends there.
fn is_in_plain_sight(town: Town, change: Change) -> Bool {
  claim result == is_clear_of_markers(change, town)

  not change.lanes().any(lane => grid.meets(lane, town.gate) or grid.meets(lane, town.home))
}

fn touches(change: Change, way: [Leg]) -> Bool {
  claim result == any leg in way { ends_at(change, leg.to) }

  change.lanes().any(lane => way.any(leg => grid.meets(lane, leg.to)))
}

fn clearly_matters(town: Town, change: Change) -> Bool {
  trial = Trial.of(town, change) else return false
  trial.extra_meters().abs() >= clear_lead_meters
}

fn clearly_does_not_matter(trial: Trial) -> Bool {
  trial.town.leads_clearly(trial.town.plan, trial.day_route)
    and trial.town.leads_clearly(trial.dusk_plan, trial.day_route)
}
