// How the player did on pairs of changes, and what can fairly be made of that.
import json { Json }
import ./change { Kind }
import ./hunt { Outcome, time_limit_ms }

pub const limit_tenths: Int = time_limit_ms / 100

// A time in tenths of a second.
pub type Tenths = Int where 0 <= it <= limit_tenths

// How long each change of a pair took to find. It's none for one that was never found.
pub data Score { kind: Kind, meaningful: Tenths? = none, idle: Tenths? = none }
pub Score is Json

pub fn time_of(outcome: Outcome) -> Tenths? {
  if outcome is :found(ms) { ms / 100 } else { none }
}

pub type Winner = meaningful | idle | neither

pub fn Score.winner(self) -> Winner {
  // A change that was never found doesn't win, however soon the player gave up on it.
  claim if @meaningful is none { result != :meaningful }
  claim if @idle is none { result != :idle }

  match (@meaningful, @idle) {
    (some(first), some(second)) if first < second => :meaningful
    (some(first), some(second)) if second < first => :idle
    (some(_), none) => :meaningful
    (none, some(_)) => :idle
    else => :neither
  }
}

// A change that was never found counts as the whole minute.
pub fn average(times: [Tenths?]) -> Int {
  require times.size > 0

  (times.sum(time => time else limit_tenths) + times.size / 2) / times.size
}

// How many pairs each sort of change won.
pub data Tally { meaningful: Size, idle: Size, ties: Size }

pub fn Tally.of(scores: [Score]) -> Tally {
  claim result.meaningful + result.idle + result.ties == scores.size

  Tally {
    meaningful: scores.count(score => score.winner() == :meaningful),
    idle: scores.count(score => score.winner() == :idle),
    ties: scores.count(score => score.winner() == :neither),
  }
}

// How often tossing a coin for each pair would give a split at least this uneven, in either
// direction. This is the sign test, which leaves ties out.
pub fn Tally.chance_of_luck(self) -> F64 {
  tosses = @meaningful + @idle

  // Working in logarithms keeps a long history from underflowing.
  var log_chance = -F64(tosses) * F64(2).ln(), tail = 0.0
  for heads in 0..=min(@meaningful, @idle) {
    tail += log_chance.exp()
    log_chance += (F64(tosses - heads) / F64(heads + 1)).ln()
  }

  min(2.0 * tail, 1.0)
}

// With fewer pairs than this, even a clean sweep happens by luck more than one time in twenty.
pub const fewest_to_tell = 6

pub type Verdict = too_early | unclear | meaning_helps | meaning_hinders

pub fn Tally.verdict(self) -> Verdict {
  // Nobody is told that they have a leaning on the strength of a few pairs, or against the count.
  claim if result == :meaning_helps { @meaningful > @idle and @meaningful + @idle >= 6 }
  claim if result == :meaning_hinders { @idle > @meaningful and @meaningful + @idle >= 6 }

  if @meaningful + @idle < fewest_to_tell { return :too_early }
  if @meaningful == @idle or @chance_of_luck() > 0.05 { return :unclear }
  if @meaningful > @idle { :meaning_helps } else { :meaning_hinders }
}
