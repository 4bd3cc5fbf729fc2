// Searches for a pair of changes. It only proposes them, and `Pair.of` decides.
import random { Rng }
import ./change { Change, Kind, Measures }
import ./founding { found_town }
import ./grid { Junction, lane_count }
import ./pair { Pair, measure_up }
import ./question { Question, Side }
import ./routes { Leg, total }
import ./scout { found_promising_town }
import ./town { Town, clear_lead_meters }
import ./trial { Trial }

// Beyond the rules of a Pair, this is what makes one fair to play.
pub spec fn is_fair(pair: Pair) -> Bool {
  (featured, foil) = (pair.featured, pair.foil)
  featured_may_touch_the_way = pair.question == :way_home
  foil.town.has_no_rival(foil.town.plan, foil.day_route)
    and is_clear_cut(featured)
    and is_clear_cut(foil)
    and (featured_may_touch_the_way or is_aside(featured.change, featured.day_route))
    and is_aside(foil.change, foil.day_route)
    and is_clear_of_markers(featured.change, featured.town)
    and is_clear_of_markers(foil.change, foil.town)
}

// Whether the change matters isn't down to how the lanes were rounded.
spec fn is_clear_cut(trial: Trial) -> Bool {
  if trial.matters() {
    (total(trial.dusk_route) - total(trial.day_route)).abs() >= 5
  } else {
    trial.town.has_no_rival(trial.dusk_plan, trial.day_route)
  }
}

spec fn is_aside(change: Change, way: [Leg]) -> Bool {
  every leg in way { not ends_at(change, leg.to) }
}

spec fn is_clear_of_markers(change: Change, town: Town) -> Bool {
  not ends_at(change, town.gate) and not ends_at(change, town.home)
}

spec fn ends_at(change: Change, junction: Junction) -> Bool {
  any lane in change.lanes() {
    grid.ends(lane).0 == junction or grid.ends(lane).1 == junction
  }
}

// Nobody who asks one of these meets a change on their walk, or finds the walk longer at dusk.
pub proof fn meaning_nearness_and_size_keep_off_the_way(pair: Pair) {
  require is_fair(pair) and pair.question != :way_home

  spec way = pair.foil.day_route
  claim every leg in way {
    every change in [pair.featured.change, pair.foil.change] {
      not ends_at(change, leg.from) and not ends_at(change, leg.to)
    }
  }

  claim total(pair.foil.dusk_route) <= total(way) and total(pair.featured.dusk_route) <= total(way)
  claim if pair.question == :meaning { total(pair.featured.dusk_route) <= total(way) - 5 }

  prove not pair.foil.matters() and pair.featured.matters() == (pair.question == :meaning)
  prove every i in 0..way.size {
    way[i].from == if i == 0 { pair.foil.town.gate } else { way[i - 1].to }
  }

  prove pair.featured.town.leads_home(pair.featured.dusk_plan, way)
  prove pair.foil.town.leads_home(pair.foil.dusk_plan, way)
}

pub fn find_pair(edit rng: Rng, question: Question, kind: Kind) -> Pair {
  claim result.question == question and result.featured.change.kind() == kind and is_fair(result)

  // Which change someone has to pass first, walking from the gate. The coin is tossed before the
  // search, which would find one order more easily than the other.
  var first: Side? = none
  if question.balances_passing_order() {
    first = if rng.chance(0.5) { :featured } else { :foil }
  }

  loop {
    town = if question.needs_a_shortcut() {
      found_promising_town(edit rng)
    } else {
      found_town(edit rng)
    }

    if pair_in(town, question, kind, first, edit rng) is some(pair) { return pair }
  }
}

data Candidate { change: Change, measures: Measures }

fn pair_in(town: Town, question: Question, kind: Kind, first: Side?, edit rng: Rng) -> Pair? {
  claim if result is some(pair) {
    pair.question == question and pair.featured.change.kind() == kind and is_fair(pair)
  }

  way = try town.way_home(town.plan)
  var changes = possible_changes(town, kind).filter(change => is_in_plain_sight(town, change))
  rng.shuffle(edit changes)

  // A change that's off the way home altogether can't be met while walking it. Measuring the others
  // is slow, so they're left out unless one may be featured.
  must_be_aside = question.controls_distance_from_way()
  candidates = changes
    .filter(change => not must_be_aside or not touches(change, way))
    .map(change => Candidate { change, measures: change.measures(town, way) })
  aside = candidates.filter(it => not touches(it.change, way))
  prove every it in candidates {
    it.change.kind() == kind and is_clear_of_markers(it.change, town)
  }

  prove every it in aside {
    it.change.kind() == kind and is_clear_of_markers(it.change, town) and is_aside(it.change, way)
  }

  for featured in if must_be_aside { aside } else { candidates } {
    for foil in aside {
      if not measure_up(question, featured.measures, foil.measures) { continue }
      if not come_in_order(first, featured.change, foil.change, town, way) { continue }
      pair = Pair.of(question, town, featured.change, foil.change) else continue
      if has_clear_effect(pair.featured)
          and has_clear_effect(pair.foil)
          and town.leads_clearly(town.plan, way) {
        prove pair.foil.day_route == way
        return pair
      }
    }
  }

  none
}

fn come_in_order(first: Side?, featured: Change, foil: Change, town: Town, way: [Leg]) -> Bool {
  side = first else return true
  lead = foil.distance_along_way(town, way) - featured.distance_along_way(town, way)
  if side == :featured { lead > 0 } else { lead < 0 }
}

fn possible_changes(town: Town, kind: Kind) -> List<Change> {
  claim every change in result { change.kind() == kind }

  lanes = List.filled_by(lane_count, lane => lane)
  (open, shut) = (lanes.filter(lane => town.plan[lane]), lanes.filter(lane => not town.plan[lane]))
  match kind {
    :opened => shut.map(lane => Change.opened(lane))
    :closed => open.map(lane => Change.closed(lane))
    :shifted => open.flat_map(from => {
      // Lanes that are side by side are less than a row apart in number, which is quick to test.
      shut
        .filter(to => (to - from).abs() < grid.side and grid.are_side_by_side(from, to))
        .map(to => Change.shifted(from, to))
    })
  }
}

// The markers at the gate and at home would cover part of a lane that ends there.
fn is_in_plain_sight(town: Town, change: Change) -> Bool {
  claim result == is_clear_of_markers(change, town)

  not change.lanes().any(lane => grid.meets(lane, town.gate) or grid.meets(lane, town.home))
}

fn touches(change: Change, way: [Leg]) -> Bool {
  claim result == not is_aside(change, way)

  change.lanes().any(lane => way.any(leg => grid.meets(lane, leg.to)))
}

fn has_clear_effect(trial: Trial) -> Bool {
  claim result == is_clear_cut(trial)

  if trial.matters() { return trial.extra_meters().abs() >= clear_lead_meters }
  trial.town.leads_clearly(trial.dusk_plan, trial.day_route)
}
