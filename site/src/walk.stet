// The route that the player traces from the gate.
import ./grid { Junction }
import ./routes { Leg, is_route }
import ./town { Town }

pub type Walk {
  open: List<Leg>,
  gate: Junction,
  home: Junction,
  pub readonly legs: List<Leg> = [],
  pub readonly here: Junction,
}
  // However it's traced, a walk never jumps, and never goes through a house.
  claim is_route(@open, @legs, @gate, @here)

pub fn Walk.new(town: Town) -> Walk {
  claim result.open == town.open_legs(town.plan)
    and result.gate == town.gate
    and result.home == town.home

  Walk { open: town.open_legs(town.plan), gate: town.gate, home: town.home, here: town.gate }
}

// A move keeps the claim above by where it goes, and never by changing the lanes or the gate.
spec fn Walk.is_in_town_of(self, other: Walk) -> Bool {
  @open == other.open and @gate == other.gate and @home == other.home
}

pub fn Walk.is_home(self) -> Bool { @here == @home }

// The legs that lead on from here, leaving out the one that goes straight back.
pub fn Walk.ways_on(self) -> List<Leg> {
  @open.filter(leg => leg.from == @here and leg.to != @legs.last()?.from)
}

pub fn Walk.has_passed(self, junction: Junction) -> Bool { @legs.any(leg => leg.from == junction) }

// Walks to `goal` if it's at most `reach` lanes away, and says whether it was. It stops at home.
pub fn Walk.head_for(edit self, goal: Junction, reach: Int) -> Bool {
  claim @is_in_town_of(old self)
  claim result or identical(self, old self)

  way = routes.shortest(@open, @here, goal) else return false
  if way.size > reach { return false }
  for leg in way {
    if not @is_home() { @step_to(leg.to) }
  }

  true
}

// Coming back to a junction rubs out all that was walked since, so a walk has no loops.
fn Walk.step_to(edit self, next: Junction) {
  if @has_passed(next) {
    @go_back_to(next)
  } else if @open.first_where(leg => leg.from == @here and leg.to == next) is some(leg) {
    @legs.push(leg)
    @here = next
  }
}

pub fn Walk.go_back_to(edit self, junction: Junction) {
  claim @is_in_town_of(old self)

  kept = @legs.find_where(leg => leg.from == junction) else return
  @legs.truncate(kept)
  @here = junction
}

pub fn Walk.step_back(edit self) {
  claim @is_in_town_of(old self)

  if @legs.pop() is some(leg) { @here = leg.from }
}
