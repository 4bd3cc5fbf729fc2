// Two changes to one town, which differ in what a question asks and are otherwise alike to the eye.
import ./change { Change, Measures }
import ./geometry { Quarters, squared_distance }
import ./question { Question, Side }
import ./town { Town }
import ./trial { Trial }

pub type Pair {
  pub readonly question: Question,
  pub readonly featured: Trial,
  pub readonly foil: Trial,
}
  claim @featured.town == @foil.town and @featured.day_route == @foil.day_route
  // Only a featured change alters the way home, and only in the two questions that ask about that.
  claim @featured.matters() == (@question is :way_home | :meaning) and not @foil.matters()
  claim @featured.change != @foil.change and @featured.change.kind() == @foil.change.kind()
  claim are_matched(@question, @featured.measures(), @foil.measures())
  // Two shifts may have a lane in common in Way home, whose links were shared before this rule.
  claim @question == :way_home
    or every lane in @featured.change.lanes() { not @foil.change.lanes().has(lane) }

pub fn Pair.trial(self, side: Side) -> read Trial {
  if side == :featured { @featured } else { @foil }
}

// A meter is 10 units.
pub spec fn are_matched(question: Question, featured: Measures, foil: Measures) -> Bool {
  // Neither change covers over 2% more of the map than the other.
  as_large = 100 * featured.area <= 102 * foil.area and 100 * foil.area <= 102 * featured.area
  as_central = -10 <= featured.from_center - foil.from_center <= 10
  as_near = -20 <= featured.from_way - foil.from_way <= 20
  featured.kind == foil.kind and as_central and match question {
    :way_home => as_large
    :meaning => as_large and as_near and featured.kind == :opened
    :nearness => as_large and featured.from_way <= 250 and foil.from_way >= 500
    :size => 10 * featured.area >= 15 * foil.area and as_near
  }
}

const area_tolerance_percent = 2
const center_tolerance = 10
const way_tolerance = 20
const near_the_way = 250
const far_from_the_way = 500
const bigger_percent = 150

pub fn measure_up(question: Question, featured: Measures, foil: Measures) -> Bool {
  claim result == are_matched(question, featured, foil)

  if featured.kind != foil.kind or not are_as_central(featured, foil) { return false }
  match question {
    :way_home => are_as_large(featured, foil)
    :meaning =>
      featured.kind == :opened and are_as_large(featured, foil) and are_as_near(featured, foil)
    :nearness => are_as_large(featured, foil)
      and featured.from_way <= near_the_way
      and foil.from_way >= far_from_the_way
    :size => 100 * featured.area >= bigger_percent * foil.area and are_as_near(featured, foil)
  }
}

pub fn are_as_central(a: Measures, b: Measures) -> Bool {
  (a.from_center - b.from_center).abs() <= center_tolerance
}

pub fn are_as_large(a: Measures, b: Measures) -> Bool {
  100 * (a.area - b.area).abs() <= area_tolerance_percent * min(a.area, b.area)
}

fn are_as_near(a: Measures, b: Measures) -> Bool {
  (a.from_way - b.from_way).abs() <= way_tolerance
}

pub fn Pair.of(question: Question, town: Town, featured: Change, foil: Change) -> Pair? {
  claim if result is some(pair) {
    pair.question == question
      and pair.featured.town == town
      and pair.featured.change == featured
      and pair.foil.change == foil
  }

  shares_a_lane = featured.lanes().any(lane => foil.lanes().has(lane))
  if shares_a_lane and not question.may_share_a_lane() { return none }
  (first, second) = (try Trial.of(town, featured), try Trial.of(town, foil))
  if not measure_up(question, first.measures(), second.measures()) { return none }
  if first.matters() != question.featured_matters() or second.matters() { return none }
  Pair { question, featured: first, foil: second }
}

spec fn Pair.squared_gap(self, town: Town) -> Int {
  squared_distance(@featured.change.middle(town), @foil.change.middle(town))
}

// The straight distance between the middles of the two changes, rounded down.
pub fn Pair.gap(self) -> Int {
  claim result >= 0 and result * result <= @squared_gap(@foil.town) < (result + 1) * (result + 1)

  town = @featured.town
  @featured.change.middle(town).distance_to(@foil.change.middle(town))
}

const least_gap = 350

// Whether the page may deal this pair. Were its changes any nearer, the first one's reveal would
// give away the second.
pub fn Pair.is_well_apart(self) -> Bool {
  claim result == (@squared_gap(@foil.town) >= 350 * 350)

  @gap() >= least_gap
}

// It makes no difference which way the town faces as it's measured.
pub proof fn turning_keeps_the_gap(pair: Pair, quarters: Quarters) {
  spec town = pair.foil.town
  claim pair.squared_gap(town.turned(quarters)) == pair.squared_gap(town)

  change.its_middle_turns_with_the_town(pair.featured.change, town, quarters)
  change.its_middle_turns_with_the_town(pair.foil.change, town, quarters)
}
