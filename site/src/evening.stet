// An evening is six rounds that ask one question: a pair of openings, a pair of closings and a pair
// of shifts. Only an opening makes a shortcut, so Meaning has three pairs of those.
import random { Rng }
import ./change { Kind }
import ./geometry { Quarters }
import ./hunt { Outcome }
import ./matchmaker { is_fair }
import ./pair { Pair, are_matched }
import ./question { Question, Side }
import ./round { Round }
import ./score { Score, time_of }

pub const pair_count = 3
pub const round_count: Int = 2 * pair_count

// An evening's number and its question decide all of its towns, so that it can be shared.
pub const number_limit = 1_000_000_000
pub type Number = Int where 0 <= it < number_limit

// Which trial a round plays, and how its town is disguised.
data Visit { pair: Int, side: Side, turn: Quarters, look: Int }

pub type Evening {
  pub readonly number: Number,
  pub readonly question: Question,
  // Whether the page chose the number. Otherwise a link did.
  pub readonly is_dealt: Bool,
  pub readonly pairs: List<Pair>,
  // There's one for each pair.
  pub readonly scores: List<Score>,
  pub readonly rounds_played: Int = 0,
  visits: List<Visit>,
}
  claim @pairs.size == pair_count and @scores.size == pair_count
  claim 0 <= @rounds_played <= round_count
  claim is_schedule(@visits)
  claim every i, pair in @pairs {
    pair.question == @question and is_fair(pair) and @scores[i].kind == pair.featured.change.kind()
  }
  claim every i in 0..pair_count {
    every j in 0..i {
      @pairs[i].featured.town != @pairs[j].featured.town
        and (@question == :meaning or @scores[i].kind != @scores[j].kind)
    }
  }
  // Links were shared before this rule, and they keep their rounds.
  claim not @is_dealt or every pair in @pairs { pair.is_well_apart() }
  // A change has no time until it has been played.
  claim every visit in @visits[@rounds_played..] {
    match visit.side {
      :featured => @scores[visit.pair].featured is none
      :foil => @scores[visit.pair].foil is none
    }
  }

spec fn are_twins(a: Visit, b: Visit) -> Bool {
  a.pair == b.pair and a.side != b.side and a.turn != b.turn
}

// Two visits to one town play different changes, face different ways, and aren't in a row.
spec fn is_schedule(visits: [Visit]) -> Bool {
  visits.size == round_count
    and (every visit in visits { 0 <= visit.pair < pair_count })
    and every later in 0..round_count {
      every earlier in 0..later {
        if visits[earlier].pair == visits[later].pair {
          are_twins(visits[earlier], visits[later]) and later > earlier + 1
        }
      }
    }
}

// The evening that a link gives.
pub fn Evening.new(number: Number, question: Question = :way_home) -> Evening {
  claim result.number == number and result.question == question and result.rounds_played == 0
  claim not result.is_dealt

  var draft = Draft(number, question)
  while not draft.is_complete() { draft.add_pair() }
  draft.into_evening()
}

// The first evening from this number on whose pairs are all well apart. Passing over whole numbers,
// and not single pairs, leaves each number with the rounds that its link has always given.
pub fn Evening.dealt(first: Number, question: Question) -> Evening {
  claim result.is_dealt and result.question == question and result.rounds_played == 0

  // A number is given up at its first pair that's too near, which saves searching for the rest.
  var draft = Draft(first, question)
  while not draft.is_complete() {
    draft.add_pair()
    if not draft.pairs.all(pair => pair.is_well_apart()) {
      draft = Draft((draft.number + 1) % number_limit, question)
    }
  }

  Evening { ..draft.into_evening(), is_dealt: true }
}

// The evening to play in place of this one, for another question. A number that was dealt for one
// question may have a pair that's too near in the next, so only a link's is sure to be kept.
pub fn Evening.asking(self, question: Question) -> Evening {
  claim result.question == question and result.is_dealt == @is_dealt
  claim @is_dealt or result.number == @number

  if @is_dealt { Evening.dealt(@number, question) } else { Evening(@number, question: question) }
}

// An evening whose pairs are still being found. There's a kind for each that it's to have.
type Draft {
  number: Number,
  question: Question,
  rng: Rng,
  kinds: List<Kind>,
  pairs: List<Pair> = [],
}
  claim @kinds.size == pair_count and @pairs.size <= pair_count
  claim @question == :meaning or every i in 0..pair_count {
    every j in 0..i { @kinds[i] != @kinds[j] }
  }
  claim every i, pair in @pairs {
    pair.question == @question and is_fair(pair) and pair.featured.change.kind() == @kinds[i]
  }
  claim every i, pair in @pairs {
    every j in 0..i { pair.featured.town != @pairs[j].featured.town }
  }

fn Draft.new(number: Number, question: Question) -> Draft {
  // No two evenings have one seed, and Way home's is the number itself.
  var rng = random.new(Int(question) * number_limit + number)
  var kinds: List<Kind> = if question.needs_a_shortcut() {
    [:opened, :opened, :opened]
  } else {
    Kind.all
  }

  rng.shuffle(edit kinds)
  Draft { number, question, rng, kinds }
}

fn Draft.is_complete(self) -> Bool { @pairs.size == pair_count }

// Finds one more pair, and keeps it unless the evening has its town already.
fn Draft.add_pair(edit self) {
  require not @is_complete()

  pair = matchmaker.find_pair(edit @rng, @question, @kinds[@pairs.size])
  if @pairs.all(it => it.featured.town != pair.featured.town) { @pairs.push(pair) }
}

fn Draft.into_evening(take self) -> Evening {
  require @is_complete()

  visits = plan_visits(edit @rng)
  scores = @kinds.map(kind => Score { kind })
  Evening { number: @number, question: @question, is_dealt: false, pairs: @pairs, scores, visits }
}

// Every town is visited twice, turned and retiled the second time so that it seems new.
fn plan_visits(edit rng: Rng) -> List<Visit> {
  claim is_schedule(result)

  // The towns take turns over which change comes first, so that practice favors neither sort.
  var side: Side = if rng.chance(0.5) { :featured } else { :foil }
  var firsts = List<Visit>(), seconds = List<Visit>()
  for pair in 0..pair_count {
    invariant firsts.size == pair and seconds.size == pair
    invariant every i in 0..pair { firsts[i].pair == i and are_twins(firsts[i], seconds[i]) }

    turn = rng.below(4)
    firsts.push(Visit { pair, side, turn, look: rng.below(number_limit) })
    side = side.other()
    other_turn = (turn + 1 + rng.below(3)) % 4
    seconds.push(Visit { pair, side, turn: other_turn, look: rng.below(number_limit) })
  }

  rng.shuffle(edit firsts)
  rng.shuffle(edit seconds)

  // The first half still has each town once.
  prove every visit in firsts { 0 <= visit.pair < pair_count }

  prove firsts[0].pair != firsts[1].pair
    and firsts[1].pair != firsts[2].pair
    and firsts[0].pair != firsts[2].pair

  // So does the second half.
  prove seconds[0].pair != seconds[1].pair
    and seconds[1].pair != seconds[2].pair
    and seconds[0].pair != seconds[2].pair

  // No town comes twice in a row.
  if seconds[0].pair == firsts[pair_count - 1].pair { seconds.reverse() }
  firsts + seconds
}

pub fn Evening.round(self, index: Int) -> Round {
  visit = @visits[index]
  Round { trial: @pairs[visit.pair].trial(visit.side), turn: visit.turn, look: visit.look }
}

// Each of a pair's two changes is played in one round, and in no other.
pub proof fn plays_each_change_once(evening: Evening, index: Int) {
  require 0 <= index < pair_count

  spec pair = evening.pairs[index]
  claim any i in 0..round_count { evening.round(i).trial == pair.featured }
  claim any i in 0..round_count { evening.round(i).trial == pair.foil }
  claim every i in 0..round_count {
    every j in 0..i { evening.round(i).trial != evening.round(j).trial }
  }
}

// The two rounds in one town are a pair's two changes, and but for Meaning, so are any two of one
// kind. They match, and `Round.town` claims that they measure the same on the maps that are shown.
pub proof fn rounds_come_as_twins(evening: Evening, i: Int, j: Int) {
  require 0 <= i < j < round_count

  spec first = evening.round(i)
  spec second = evening.round(j)
  spec a = first.trial
  spec b = second.trial

  require a.town == b.town or (evening.question != :meaning and a.change.kind() == b.change.kind())

  claim a.town == b.town and first.turn != second.turn and j > i + 1
  claim if evening.question is :way_home | :meaning {
    a.matters() != b.matters()
  } else {
    not a.matters() and not b.matters()
  }

  claim are_matched(evening.question, a.measures(), b.measures())
    or are_matched(evening.question, b.measures(), a.measures())

  prove evening.visits[i].pair == evening.visits[j].pair
  prove are_twins(evening.visits[i], evening.visits[j]) and j > i + 1
}

pub fn Evening.is_over(self) -> Bool { @rounds_played == round_count }

// Records how the current round went, and moves on to the next.
pub fn Evening.finish_round(edit self, outcome: Outcome) {
  claim if old @is_over() {
    identical(self, old self)
  } else {
    @rounds_played == old @rounds_played + 1
  }

  claim identical(self, Evening { ..old self, scores: @scores, rounds_played: @rounds_played })

  // The time is filed under the change that was played, and no other time is touched.
  claim if not old @is_over() {
    played = (old self).round(old @rounds_played).trial
    every i, pair in @pairs {
      @scores[i].featured
          == (if played == pair.featured { time_of(outcome) } else { (old @scores)[i].featured })
        and @scores[i].foil
          == (if played == pair.foil { time_of(outcome) } else { (old @scores)[i].foil })
    }
  }

  visit = @visits.get(@rounds_played) else return
  edit score = @scores[visit.pair]
  match visit.side {
    :featured => score.featured = time_of(outcome)
    :foil => score.foil = time_of(outcome)
  }

  @rounds_played += 1
}
