// How wide the ring round a change is. A shift's has two lanes to take in.
import ./change { Kind }
import ./geometry { Point, squared_distance }
import ./pair { Pair }
import ./question { Side }

pub table reveal_radius(kind: Kind) -> Int {
  :opened or :closed => 130
  :shifted           => 175
}

table usual_card_radius(kind: Kind) -> Int {
  :opened or :closed => 120
  :shifted           => 160
}

// Rings of one size cross cleanly if their middles are this far apart.
const least_crossing_gap = 60

// This is twice the width of a ring's line.
const ring_spacing = 28

// Where a card's two rings would run along each other, as for two shifts round one block, the
// featured change's goes round the outside of the foil's.
pub fn card_radius(pair: Pair, side: Side) -> Int {
  usual = usual_card_radius(pair.featured.change.kind())
  goes_round = side == :featured and pair.gap() < least_crossing_gap
  if goes_round { usual + pair.gap() + ring_spacing } else { usual }
}

// In a pair that may be dealt, no spot is inside the rings of both changes, on its card or in its
// reveals. A link's pair may have a wider ring.
pub proof fn rings_never_overlap(pair: Pair, spot: Point) {
  require pair.is_well_apart()

  spec widest = reveal_radius(:shifted)
  claim every side: Side {
    reveal_radius(pair.trial(side).change.kind()) <= widest and card_radius(pair, side) <= widest
  }

  spec a = pair.featured.change.middle(pair.featured.town)
  spec b = pair.foil.change.middle(pair.foil.town)
  claim squared_distance(spot, a) >= widest * widest or squared_distance(spot, b) >= widest * widest

  geometry.no_spot_is_near_both(a, b, spot)
}
