// An evening is six rounds: a pair of openings, a pair of closings and a pair of shifts.
import random { Rng }
import ./change { Kind }
import ./geometry { Quarters }
import ./hunt { Outcome }
import ./matchmaker
import ./pair { Pair }
import ./round { Round }
import ./score { Score, time_of }

pub const pair_count = 3
pub const round_count: Int = 2 * pair_count

// An evening's number decides all of its towns, so that it can be shared.
pub const number_limit = 1_000_000_000
pub type Number = Int where 0 <= it < number_limit

// Which trial a round plays, and how its town is disguised.
data Visit { pair: Int, is_meaningful: Bool, turn: Quarters, look: Int }

pub type Evening {
  pub readonly number: Number,
  pub readonly pairs: List<Pair>,
  // There's one for each pair.
  pub readonly scores: List<Score>,
  pub readonly rounds_played: Int = 0,
  visits: List<Visit>,
}

pub fn Evening.new(number: Number) -> Evening {
  var rng = random.new(number), kinds: List<Kind> = Kind.all, pairs = List<Pair>()
  rng.shuffle(edit kinds)
  for kind in kinds { pairs.push(matchmaker.find_pair(edit rng, kind)) }
  Evening {
    number,
    pairs,
    scores: kinds.map(kind => Score { kind }),
    visits: plan_visits(edit rng),
  }
}

// Every town is visited twice, turned and retiled the second time so that it seems new.
fn plan_visits(edit rng: Rng) -> List<Visit> {
  // The towns take turns over which change comes first, so that practice favors neither sort.
  var is_meaningful = rng.chance(0.5), firsts = List<Visit>(), seconds = List<Visit>()
  for pair in 0..pair_count {
    turn = rng.below(4)
    firsts.push(Visit { pair, is_meaningful, turn, look: rng.below(number_limit) })
    is_meaningful = not is_meaningful
    other_turn = (turn + 1 + rng.below(3)) % 4
    seconds.push(Visit { pair, is_meaningful, turn: other_turn, look: rng.below(number_limit) })
  }

  // No town comes twice in a row.
  rng.shuffle(edit firsts)
  rng.shuffle(edit seconds)
  if seconds[0].pair == firsts[pair_count - 1].pair { seconds.reverse() }
  firsts + seconds
}

pub fn Evening.round(self, index: Int) -> Round {
  visit = @visits[index]
  pair = @pairs[visit.pair]
  trial = if visit.is_meaningful { pair.meaningful } else { pair.idle }
  Round { trial, turn: visit.turn, look: visit.look }
}

pub fn Evening.is_over(self) -> Bool { @rounds_played == round_count }

// Records how the current round went, and moves on to the next.
pub fn Evening.finish_round(edit self, outcome: Outcome) {
  visit = @visits.get(@rounds_played) else return
  edit score = @scores[visit.pair]
  if visit.is_meaningful {
    score.meaningful = time_of(outcome)
  } else {
    score.idle = time_of(outcome)
  }

  @rounds_played += 1
}
