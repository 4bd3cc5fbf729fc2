// Two changes to one town that are alike to the eye, of which only one alters the way home.
import ./change { Change, Measures }
import ./town { Town }
import ./trial { Trial }

pub type Pair { pub readonly meaningful: Trial, pub readonly idle: Trial }
  claim @meaningful.town == @idle.town
  claim @meaningful.matters() and not @idle.matters()
  claim @meaningful.change != @idle.change and @meaningful.change.kind() == @idle.change.kind()
  claim are_matched(
    @meaningful.change.measures(@meaningful.town),
    @idle.change.measures(@idle.town),
  )

pub spec fn are_matched(a: Measures, b: Measures) -> Bool {
  a.kind == b.kind
    // Neither change covers over 2% more of the map than the other.
    and 100 * a.area <= 102 * b.area
    and 100 * b.area <= 102 * a.area
    // Neither is over a meter, which is 10 units, further from the center than the other.
    and -10 <= a.distance - b.distance <= 10
}

const area_tolerance_percent = 2
const distance_tolerance = 10

fn look_alike(a: Measures, b: Measures) -> Bool {
  claim result == are_matched(a, b)

  a.kind == b.kind
    and 100 * (a.area - b.area).abs() <= area_tolerance_percent * min(a.area, b.area)
    and (a.distance - b.distance).abs() <= distance_tolerance
}

pub fn Pair.of(town: Town, meaningful: Change, idle: Change) -> Pair? {
  claim if result is some(pair) {
    pair.meaningful.town == town
      and pair.meaningful.change == meaningful
      and pair.idle.change == idle
  }

  if not look_alike(meaningful.measures(town), idle.measures(town)) { return none }
  (first, second) = (try Trial.of(town, meaningful), try Trial.of(town, idle))
  if first.matters() and not second.matters() {
    Pair { meaningful: first, idle: second }
  } else {
    none
  }
}
