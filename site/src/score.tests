fn score(meaningful: Tenths?, idle: Tenths?) -> Score { Score { kind: :opened, meaningful, idle } }
fn split(meaningful: Size, idle: Size) -> Tally { Tally { meaningful, idle, ties: 4 } }

expect time_of(:found(4290)) == 42 and time_of(:gave_up) is none
expect average([30, none, 11]) == 214

test "the quicker find wins a pair, and any find beats a miss" {
  scores = [
    score(10, 11), score(600, none), score(0, 5), score(11, 10), score(7, 7), score(none, none),
  ]
  expect Tally.of(scores) == Tally { meaningful: 3, idle: 1, ties: 2 }
  expect score(none, 600).winner() == :idle
}

test "the chance of luck is the sign test's" {
  expect split(0, 0).chance_of_luck() == 1.0 and split(4, 4).chance_of_luck() == 1.0
  expect split(3, 0).chance_of_luck().is_near(2.0 / 8.0, 1e-9)
  expect split(1, 5).chance_of_luck().is_near(14.0 / 64.0, 1e-9)
  expect split(10, 2).chance_of_luck().is_near(158.0 / 4096.0, 1e-9)
  expect split(1000, 1100).chance_of_luck().is_near(0.0307, 0.0001)
}

test "a verdict needs a split that luck would give under one time in twenty" {
  expect split(5, 0).verdict() == :too_early
  expect split(6, 0).verdict() == :meaning_helps and split(0, 6).verdict() == :meaning_hinders
  expect split(7, 1).verdict() == :unclear and split(8, 1).verdict() == :meaning_helps
}

test "a narrow lead gives no verdict, and a long history turns on a single pair" {
  expect split(4, 3).verdict() == :unclear and split(3, 4).verdict() == :unclear
  expect split(60, 40).verdict() == :unclear and split(61, 39).verdict() == :meaning_helps
}

test "the chance of luck is what trying every run of tosses gives" {
  tosses = each(0..13)
  leads = List.filled_by(1 << tosses, run => (2 * Int(u16(run).count_ones()) - tosses).abs())
  for wins in 0..=tosses {
    as_uneven = leads.count(lead => lead >= (2 * wins - tosses).abs())
    expect split(wins, tosses - wins)
      .chance_of_luck()
      .is_near(F64(as_uneven) / F64(leads.size), 1e-9)
  }
}

test "the chance that's shown agrees with the verdict" {
  for meaningful in 0..=60 {
    for idle in 0..=60 {
      tally = split(meaningful, idle)
      expect (tally.chance_of_luck() <= 0.05)
        == (tally.verdict() is :meaning_helps | :meaning_hinders)
    }
  }
}
