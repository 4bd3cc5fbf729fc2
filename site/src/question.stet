// What an evening asks.

// Each pair has a featured change, which alters the way home, or is nearer to it, or is bigger. The
// other change is its foil.
pub type Side = featured | foil

pub fn Side.other(self) -> Side {
  if self == :featured { :foil } else { :featured }
}

// A link names a question as it's spelled here, and a question's place in the list seeds its towns.
pub table Question | label: Str | explanation: Str {
  way_home         | "Way home" | "One change alters your way, and one doesn't."
  meaning          | "Meaning"  | "Two alleys open, and only one is a shortcut."
  nearness         | "Nearness" | "One change is near your way, and one is far."
  size             | "Size"     | "One change is bigger, and one is smaller."
}

// The rest of this file is what sets the questions apart, beyond the measures in pair.stet. Claims
// name the questions outright, and don't call these, so that they can't share a slip here.

// Whether the featured change alters the shortest way home. A foil never does.
pub fn Question.featured_matters(self) -> Bool { self is :way_home | :meaning }

// Whether it has to be a shortcut, which only an opening can be, and few towns have.
pub fn Question.needs_a_shortcut(self) -> Bool { self == :meaning }

// Whether both changes are kept off the day's way, at distances from it that are matched or
// contrasted. If not, the featured one may lie on the way, and be found first just for that.
pub fn Question.controls_distance_from_way(self) -> Bool { self != :way_home }

// Whether each change has to be the one that's passed first about as often. That's where both are
// as near the way, so that someone who searches along it would otherwise favor one.
pub fn Question.balances_passing_order(self) -> Bool { self is :meaning | :size }

// Whether two shifts may have a lane in common. Way home's links were shared before that was
// ruled out, and they keep their rounds.
pub fn Question.may_share_a_lane(self) -> Bool { self == :way_home }
