// How the player did on pairs of changes, and what can fairly be made of that.
import json { Json }
import ./change { Kind }
import ./hunt { Outcome, time_limit_ms }
import ./luck { is_rare }

pub const limit_tenths: Int = time_limit_ms / 100

// A time in tenths of a second.
pub type Tenths = Int where 0 <= it <= limit_tenths

// How long each change of a pair took to find. It's none for one that was never found.
pub data Score { kind: Kind, meaningful: Tenths? = none, idle: Tenths? = none }
pub Score is Json

pub fn time_of(outcome: Outcome) -> Tenths? {
  claim match outcome {
    :found(ms) => result is some(tenths) and 100 * tenths <= ms < 100 * tenths + 100
    else => result is none
  }

  if outcome is :found(ms) { ms / 100 } else { none }
}

pub type Winner = meaningful | idle | neither

// Whether `time` is a find, and the other was found later or never.
spec fn beats(time: Tenths?, other: Tenths?) -> Bool {
  tenths = time else return false
  rival = other else return true
  tenths < rival
}

pub fn Score.winner(self) -> Winner {
  claim (result == :meaningful) == beats(@meaningful, @idle)
  claim (result == :idle) == beats(@idle, @meaningful)

  // A change that was never found doesn't win, however soon the player gave up on it.
  claim if @meaningful is none { result != :meaningful }
  claim if @idle is none { result != :idle }

  match (@meaningful, @idle) {
    (some(first), some(second)) if first < second => :meaningful
    (some(first), some(second)) if second < first => :idle
    (some(_), none) => :meaningful
    (none, some(_)) => :idle
    else => :neither
  }
}

// The rule favors neither sort of change: with the times swapped, so is the winner.
pub proof fn winning_is_even_handed(score: Score) {
  spec swapped = Score { ..score, meaningful: score.idle, idle: score.meaningful }
  claim (score.winner() == :meaningful) == (swapped.winner() == :idle)
}

// A change that was never found counts as the whole minute.
pub fn average(times: [Tenths?]) -> Int {
  require times.size > 0

  // It's the mean, to the nearest tenth.
  claim 2 * (result * times.size - times.sum(time => time else 600)).abs() <= times.size

  (times.sum(time => time else limit_tenths) + times.size / 2) / times.size
}

// How many pairs each sort of change won.
pub data Tally { meaningful: Size, idle: Size, ties: Size }

pub fn Tally.of(scores: [Score]) -> Tally {
  claim result.meaningful == scores.count(score => beats(score.meaningful, score.idle))
  claim result.idle == scores.count(score => beats(score.idle, score.meaningful))
  claim result.meaningful + result.idle + result.ties == scores.size

  Tally {
    meaningful: scores.count(score => score.winner() == :meaningful),
    idle: scores.count(score => score.winner() == :idle),
    ties: scores.count(score => score.winner() == :neither),
  }
}

// How often luck would give a split at least this uneven. The sign test leaves ties out.
pub fn Tally.chance_of_luck(self) -> F64 { luck.chance(@meaningful, @idle) }

// With fewer pairs than this, even a clean sweep happens by luck more than one time in a hundred.
pub const fewest_to_tell = 8

pub type Verdict = too_early | unclear | meaning_helps | meaning_hinders

pub fn Tally.verdict(self) -> Verdict {
  claim (result == :meaning_helps) == (@meaningful > @idle and is_rare(@meaningful, @idle))
  claim (result == :meaning_hinders) == (@idle > @meaningful and is_rare(@meaningful, @idle))
  claim (result == :too_early) == (@meaningful + @idle < 8)

  // Nobody is told that they have a leaning on the strength of a few pairs, or against the count.
  claim if result == :meaning_helps { @meaningful > @idle and @meaningful + @idle >= 8 }
  claim if result == :meaning_hinders { @idle > @meaningful and @meaningful + @idle >= 8 }

  // Nor on a narrow lead, such as 8 to 1, however many pairs they've played.
  claim if (@meaningful - @idle).abs() < 8 { result is :too_early | :unclear }

  proof luck.a_narrow_lead_is_never_rare(@meaningful, @idle)
  if @meaningful + @idle < fewest_to_tell { return :too_early }
  if not luck.is_beyond_luck(@meaningful, @idle) { return :unclear }
  if @meaningful > @idle { :meaning_helps } else { :meaning_hinders }
}
