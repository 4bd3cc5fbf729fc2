// Two changes to one town that are alike to the eye, of which only one alters the way home.
import ./change { Change }
import ./town { Town }
import ./trial { Trial }

pub type Pair { pub readonly meaningful: Trial, pub readonly idle: Trial }
  claim @meaningful.town == @idle.town
  claim @meaningful.matters() and not @idle.matters()
  claim @meaningful.change.kind() == @idle.change.kind()
  // Neither change covers over 2% more of the map than the other.
  claim 100 * @meaningful.change.area(@meaningful.town) <= 102 * @idle.change.area(@idle.town)
  claim 100 * @idle.change.area(@idle.town) <= 102 * @meaningful.change.area(@meaningful.town)
  // Neither is over a meter, which is 10 units, further from the center than the other.
  claim -10
    <= @meaningful.change.distance_from_center(@meaningful.town)
      - @idle.change.distance_from_center(@idle.town)
    <= 10

const area_tolerance_percent = 2
const distance_tolerance = 10

fn look_alike(town: Town, a: Change, b: Change) -> Bool {
  (area_a, area_b) = (a.area(town), b.area(town))
  a.kind() == b.kind()
    and 100 * (area_a - area_b).abs() <= area_tolerance_percent * min(area_a, area_b)
    and (a.distance_from_center(town) - b.distance_from_center(town)).abs() <= distance_tolerance
}

pub fn Pair.of(town: Town, meaningful: Change, idle: Change) -> Pair? {
  if not look_alike(town, meaningful, idle) { return none }
  (first, second) = (try Trial.of(town, meaningful), try Trial.of(town, idle))
  if first.matters() and not second.matters() {
    Pair { meaningful: first, idle: second }
  } else {
    none
  }
}
