// Searches for a pair of changes. It only proposes them, and `Pair.of` decides.
import random { Rng }
import ./change { Change, Kind }
import ./founding { clear_lead_meters, found_town }
import ./grid { lane_count }
import ./pair { Pair }
import ./routes { Leg }
import ./town { Town }
import ./trial { Trial }

// Most towns have a pair, so this seldom goes round more than a few times.
pub fn find_pair(edit rng: Rng, kind: Kind) -> Pair {
  loop {
    if pair_in(found_town(edit rng), kind, edit rng) is some(pair) { return pair }
  }
}

fn pair_in(town: Town, kind: Kind, edit rng: Rng) -> Pair? {
  way = try town.way_home(town.plan)
  var changes = possible_changes(town, kind).filter(change => is_in_plain_sight(town, change))
  rng.shuffle(edit changes)

  // An idle change stays off the way home altogether, so that it can't be met while walking it.
  aside = changes.filter(change => not touches(change, way))
  for meaningful in changes {
    if not clearly_matters(town, meaningful) { continue }
    for idle in aside {
      if Pair.of(town, meaningful, idle) is some(pair) { return pair }
    }
  }

  none
}

fn possible_changes(town: Town, kind: Kind) -> List<Change> {
  lanes = List.filled_by(lane_count, lane => lane)
  (open, shut) = (lanes.filter(lane => town.plan[lane]), lanes.filter(lane => not town.plan[lane]))
  match kind {
    :opened => shut.map(lane => Change.opened(lane))
    :closed => open.map(lane => Change.closed(lane))
    :shifted => open.flat_map(from => {
      shut.filter(to => grid.are_side_by_side(from, to)).map(to => Change.shifted(from, to))
    })
  }
}

// The markers at the gate and at home would cover part of a lane that ends there.
fn is_in_plain_sight(town: Town, change: Change) -> Bool {
  not change.lanes().any(lane => grid.meets(lane, town.gate) or grid.meets(lane, town.home))
}

fn touches(change: Change, way: [Leg]) -> Bool {
  change.lanes().any(lane => way.any(leg => grid.meets(lane, leg.to)))
}

fn clearly_matters(town: Town, change: Change) -> Bool {
  trial = Trial.of(town, change) else return false
  trial.extra_meters().abs() >= clear_lead_meters
}
