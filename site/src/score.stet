// How the player did on pairs of changes, and what can fairly be made of that.
import json { Json }
import ./change { Kind }
import ./hunt { Outcome, time_limit_ms }
import ./luck { is_rare }
import ./question { Side }

pub const limit_tenths: Int = time_limit_ms / 100

// A time in tenths of a second.
pub type Tenths = Int where 0 <= it <= limit_tenths

// How long each change of a pair took to find. It's none for one that was never found.
pub data Score { kind: Kind, featured: Tenths? = none, foil: Tenths? = none }

// These are the names that notebooks have always been saved with.
pub Score is Json {
  featured as "meaningful"
  foil as "idle"
}

pub fn Score.time(self, side: Side) -> Tenths? {
  if side == :featured { @featured } else { @foil }
}

pub fn time_of(outcome: Outcome) -> Tenths? {
  claim match outcome {
    :found(ms) => result is some(tenths) and 100 * tenths <= ms < 100 * tenths + 100
    else => result is none
  }

  if outcome is :found(ms) { ms / 100 } else { none }
}

// Whether `time` is a find, and the other was found later or never.
spec fn beats(time: Tenths?, other: Tenths?) -> Bool {
  tenths = time else return false
  rival = other else return true
  tenths < rival
}

// It's none for a tie.
pub fn Score.winner(self) -> Side? {
  claim (result == :featured) == beats(@featured, @foil)
  claim (result == :foil) == beats(@foil, @featured)

  // A change that was never found doesn't win, however soon the player gave up on it.
  claim if @featured is none { result != :featured }
  claim if @foil is none { result != :foil }

  match (@featured, @foil) {
    (some(first), some(second)) if first < second => :featured
    (some(first), some(second)) if second < first => :foil
    (some(_), none) => :featured
    (none, some(_)) => :foil
    else => none
  }
}

// The rule favors neither sort of change: with the times swapped, so is the winner.
pub proof fn winning_is_even_handed(score: Score) {
  spec swapped = Score { ..score, featured: score.foil, foil: score.featured }
  claim (score.winner() == :featured) == (swapped.winner() == :foil)
}

// A change that was never found counts as the whole minute.
pub fn average(times: [Tenths?]) -> Int {
  require times.size > 0

  // It's the mean, to the nearest tenth.
  claim 2 * (result * times.size - times.sum(time => time else 600)).abs() <= times.size

  (times.sum(time => time else limit_tenths) + times.size / 2) / times.size
}

// How many pairs each sort of change won.
pub data Tally { featured: Size, foil: Size, ties: Size }

pub fn Tally.of(scores: [Score]) -> Tally {
  claim result.featured == scores.count(score => beats(score.featured, score.foil))
  claim result.foil == scores.count(score => beats(score.foil, score.featured))
  claim result.featured + result.foil + result.ties == scores.size

  Tally {
    featured: scores.count(score => score.winner() == :featured),
    foil: scores.count(score => score.winner() == :foil),
    ties: scores.count(score => score.winner() is none),
  }
}

// How often luck would give a split at least this uneven. The sign test leaves ties out.
pub fn Tally.chance_of_luck(self) -> F64 { luck.chance(@featured, @foil) }

// With fewer pairs than this, even a clean sweep happens by luck more than one time in a hundred.
const fewest_to_tell = 8

// The last two say how the featured change is found, compared with its foil.
pub type Verdict = too_early | unclear | sooner | later

pub fn Tally.verdict(self) -> Verdict {
  claim (result == :sooner) == (@featured > @foil and is_rare(@featured, @foil))
  claim (result == :later) == (@foil > @featured and is_rare(@featured, @foil))
  claim (result == :too_early) == (@featured + @foil < 8)

  // Nobody is told of a leaning on a narrow lead, such as 8 to 1, however long they've played.
  claim if (@featured - @foil).abs() < 8 { result is :too_early | :unclear }

  proof luck.a_narrow_lead_is_never_rare(@featured, @foil)
  if @featured + @foil < fewest_to_tell { return :too_early }
  if not luck.is_beyond_luck(@featured, @foil) { return :unclear }
  if @featured > @foil { :sooner } else { :later }
}

// The fewest further pairs that could bring a verdict.
pub fn Tally.pairs_needed(self) -> Size {
  require @verdict() == :too_early

  // They bring one if the side that leads wins them all.
  claim if @featured >= @foil { is_rare(@featured + result, @foil) }
  claim if @foil >= @featured { is_rare(@featured, @foil + result) }

  // Fewer never do, whoever wins them.
  claim every won in 0..result {
    every lost in 0..result - won { not is_rare(@featured + won, @foil + lost) }
  }

  (ahead, behind) = (max(@featured, @foil), min(@featured, @foil))
  var needed = 0
  while not luck.is_beyond_luck(ahead + needed, behind) { needed += 1 }

  needed
}
