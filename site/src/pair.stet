// Two changes to one town that are alike to the eye, of which only one alters the way home.
import ./change { Change, Measures }
import ./town { Town }
import ./trial { Trial }

// The featured change has what's asked about, and its foil doesn't.
pub type Pair { pub readonly featured: Trial, pub readonly foil: Trial }
  claim @featured.town == @foil.town
  claim @featured.matters() and not @foil.matters()
  claim @featured.change != @foil.change and @featured.change.kind() == @foil.change.kind()
  claim are_matched(@featured.change.measures(@featured.town), @foil.change.measures(@foil.town))

pub spec fn are_matched(a: Measures, b: Measures) -> Bool {
  a.kind == b.kind
    // Neither change covers over 2% more of the map than the other.
    and 100 * a.area <= 102 * b.area
    and 100 * b.area <= 102 * a.area
    // Neither is over a meter, which is 10 units, further from the center than the other.
    and -10 <= a.distance - b.distance <= 10
}

const area_tolerance_percent = 2
const distance_tolerance = 10

fn look_alike(a: Measures, b: Measures) -> Bool {
  claim result == are_matched(a, b)

  a.kind == b.kind
    and 100 * (a.area - b.area).abs() <= area_tolerance_percent * min(a.area, b.area)
    and (a.distance - b.distance).abs() <= distance_tolerance
}

pub fn Pair.of(town: Town, featured: Change, foil: Change) -> Pair? {
  claim if result is some(pair) {
    pair.featured.town == town and pair.featured.change == featured and pair.foil.change == foil
  }

  if not look_alike(featured.measures(town), foil.measures(town)) { return none }
  (first, second) = (try Trial.of(town, featured), try Trial.of(town, foil))
  if first.matters() and not second.matters() {
    Pair { featured: first, foil: second }
  } else {
    none
  }
}
