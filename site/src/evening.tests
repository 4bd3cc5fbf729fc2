import ./helpers { ruler_way_home }

fn rounds_of(evening: Evening) -> List<Round> { List.filled_by(6, index => evening.round(index)) }

test "each town comes twice, never in a row, turned another way and with its other change" {
  rounds = rounds_of(Evening(each(0..25)))
  expect Set.of(rounds.map(round => round.trial.change.kind())).size == 3
  for i, first in rounds[..3] {
    twin =
      rounds.find_last_where(round => round.trial.town == first.trial.town) else panic("no twin")
    expect twin >= 3 and twin > i + 1
    expect rounds[twin].turn != first.turn and rounds[twin].trial.matters() != first.trial.matters()
  }

  expect 1 <= rounds[..3].count(round => round.trial.matters()) <= 2
}

// Each of these evenings can be paired with a change that opens a shortcut, or a way just as short.
test "a change that's said not to matter leaves the way home alone, by the ruler too" {
  for pair in Evening(each(55, 82, 241, 370, 427)).pairs {
    (trial, town) = (pair.foil, pair.foil.town)
    expect ruler_way_home(town, trial.dusk_plan) == ruler_way_home(town, town.plan)
    expect trial.dusk_route == trial.day_route
  }
}

test "the change that matters comes first about half the time" {
  var first = 0
  for seed in 0..400 {
    var rng = random.new(seed)
    first += plan_visits(edit rng)[..3].count(visit => visit.side == :featured)
  }

  expect 570 <= first <= 630
}

test "in any question, a time is filed under the very change that its round played" {
  var evening = Evening(each(0..3), question: each(Question.all))
  trials = rounds_of(evening).map(round => round.trial)
  for index in 0..6 { evening.finish_round(:found(100 * index)) }
  for i, pair in evening.pairs {
    expect evening.scores[i].featured == trials.find(pair.featured)
    expect evening.scores[i].foil == trials.find(pair.foil)
  }
}

test "each time is filed under its own pair, and its own sort of change" {
  var evening = Evening(each(0..5))
  for round in rounds_of(evening) {
    expect not evening.is_over()
    ms = 1000 * Int(round.trial.change.kind()) + if round.trial.matters() { 100 } else { 200 }
    evening.finish_round(:found(ms))
  }

  evening.finish_round(:gave_up)
  expect evening.is_over()
  for i, score in evening.scores {
    expect score.kind == evening.pairs[i].foil.change.kind()
    expect score.featured == 10 * Int(score.kind) + 1 and score.foil == 10 * Int(score.kind) + 2
  }
}

test "a number always gives the same evening, and another gives another" {
  expect Evening(12) == Evening(12) and Evening(12).pairs != Evening(13).pairs
}

// Links have been shared, and the notebook knows an evening only by its number.
test "a number gives the rounds that it always has" {
  expect rounds_of(Evening(0)).map(round => round.trial.change)
    == [:closed(114), :shifted(85, 76), :opened(33), :closed(32), :shifted(10, 19), :opened(22)]
  expect rounds_of(Evening(0)).map(round => round.turn) == [1, 2, 2, 0, 1, 0]
  expect rounds_of(Evening(999_999_999)).map(round => round.trial.change)
    == [:closed(124), :shifted(46, 37), :opened(30), :shifted(152, 153), :opened(59), :closed(50)]
}

// This boils the rounds' towns, changes and disguises down to one number.
fn fingerprint(evenings: [Evening]) -> Int {
  var print = 0
  for round in evenings.flat_map(evening => rounds_of(evening)) {
    (town, change) = (round.trial.town, round.trial.change)
    facts = [round.turn, round.look, town.gate, town.home, change.area(town)]
    for fact in change.lanes().map(lane => Int(lane)) + facts {
      print = (print * 31 + fact) % 1_000_000_007
    }
  }

  print
}

test "the first hundred links give the rounds that they always have" {
  set_time_limit(120s)
  expect fingerprint(List.filled_by(100, number => Evening(number))) == 944_020_874
}

test "each question has its own towns for a number, and only Meaning lacks a pair of each kind" {
  set_time_limit(120s)
  evenings = Question.all.map(question => Evening(7, question: question))
  towns = evenings.flat_map(evening => evening.pairs.map(pair => pair.foil.town.plan))
  expect Set.of(towns).size == 12
  for evening in evenings {
    kinds = evening.pairs.map(pair => pair.foil.change.kind().name).sorted()
    expect kinds.join(" ")
      == if evening.question == :meaning { "opened opened opened" } else { "closed opened shifted" }
  }
}

test "the first twenty links of Meaning, Nearness and Size give the rounds that they always have" {
  set_time_limit(120s)
  prints = [Question.meaning, :nearness, :size].map(question => {
    fingerprint(List.filled_by(20, number => Evening(number, question: question)))
  })

  expect prints == [296_626_687, 107_647_380, 574_201_553]
}

test "a deal is the first link from its number on whose pairs are all well apart" {
  set_time_limit(120s)
  (first, question) = (each(0, 7, 34, 500, 999_999_999), each(Question.all))
  var linked = Evening(first, question: question)
  while linked.pairs.any(pair => pair.gap() < 350) {
    linked = Evening((linked.number + 1) % 1_000_000_000, question: question)
  }

  expect Evening.dealt(first, question) == Evening { ..linked, is_dealt: true }
}

test "Size 7 keeps its two shifts round one block for its link, and is never dealt" {
  expect Evening(7, question: :size).pairs.map(pair => pair.gap()) == [2, 140, 423]
  expect Evening.dealt(7, :size).number > 7 and Evening.dealt(34, :size).number == 34
}

test "a deal goes on from the last number to the first" {
  expect Evening.dealt(999_999_999, :size) == Evening.dealt(0, :size)
}
