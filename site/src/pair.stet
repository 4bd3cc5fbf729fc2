// Two changes to one town that are alike to the eye, of which only one alters the way home.
import ./change { Change }
import ./town { Town }
import ./trial { Trial }

pub type Pair { pub readonly meaningful: Trial, pub readonly idle: Trial }
  claim @meaningful.town == @idle.town
  claim @meaningful.matters() and not @idle.matters()
  claim are_matched(@meaningful.change, @meaningful.town, @idle.change, @idle.town)

// Each change is measured on its own map.
pub spec fn are_matched(a: Change, map_a: Town, b: Change, map_b: Town) -> Bool {
  a.kind() == b.kind()
    // Neither change covers over 2% more of the map than the other.
    and 100 * a.area(map_a) <= 102 * b.area(map_b)
    and 100 * b.area(map_b) <= 102 * a.area(map_a)
    // Neither is over a meter, which is 10 units, further from the center than the other.
    and -10 <= a.distance_from_center(map_a) - b.distance_from_center(map_b) <= 10
}

const area_tolerance_percent = 2
const distance_tolerance = 10

fn look_alike(town: Town, a: Change, b: Change) -> Bool {
  claim result == are_matched(a, town, b, town)

  (area_a, area_b) = (a.area(town), b.area(town))
  a.kind() == b.kind()
    and 100 * (area_a - area_b).abs() <= area_tolerance_percent * min(area_a, area_b)
    and (a.distance_from_center(town) - b.distance_from_center(town)).abs() <= distance_tolerance
}

pub fn Pair.of(town: Town, meaningful: Change, idle: Change) -> Pair? {
  claim if result is some(pair) {
    pair.meaningful.town == town
      and pair.meaningful.change == meaningful
      and pair.idle.change == idle
  }

  if not look_alike(town, meaningful, idle) { return none }
  (first, second) = (try Trial.of(town, meaningful), try Trial.of(town, idle))
  if first.matters() and not second.matters() {
    Pair { meaningful: first, idle: second }
  } else {
    none
  }
}
