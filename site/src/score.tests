fn score(featured: Tenths?, foil: Tenths?) -> Score { Score { kind: :opened, featured, foil } }
fn split(featured: Size, foil: Size) -> Tally { Tally { featured, foil, ties: 4 } }

expect time_of(:found(4290)) == 42 and time_of(:gave_up) is none
expect average([30, none, 11]) == 214

test "the quicker find wins a pair, and any find beats a miss" {
  scores = [
    score(10, 11), score(600, none), score(0, 5), score(11, 10), score(7, 7), score(none, none),
  ]
  expect Tally.of(scores) == Tally { featured: 3, foil: 1, ties: 2 }
  expect score(none, 600).winner() == :foil
}

test "the chance of luck is the sign test's" {
  expect split(0, 0).chance_of_luck() == 1.0 and split(4, 4).chance_of_luck() == 1.0
  expect split(3, 0).chance_of_luck().is_near(2.0 / 8.0, 1e-9)
  expect split(1, 5).chance_of_luck().is_near(14.0 / 64.0, 1e-9)
  expect split(10, 2).chance_of_luck().is_near(158.0 / 4096.0, 1e-9)
  expect split(1000, 1100).chance_of_luck().is_near(0.0307, 0.0001)
}

test "a verdict needs a split that luck would give under one time in a hundred" {
  expect split(7, 0).verdict() == :too_early
  expect split(8, 0).verdict() == :sooner and split(0, 8).verdict() == :later
  expect split(10, 1).verdict() == :unclear and split(11, 1).verdict() == :sooner
}

test "a narrow lead gives no verdict, and a long history turns on a single pair" {
  expect split(5, 4).verdict() == :unclear and split(4, 5).verdict() == :unclear
  expect split(63, 37).verdict() == :unclear and split(64, 36).verdict() == :sooner
}

test "the chance of luck is what trying every run of tosses gives" {
  tosses = each(0..13)
  leads = List.filled_by(1 << tosses, run => (2 * Int(u16(run).count_ones()) - tosses).abs())
  for wins in 0..=tosses {
    as_uneven = leads.count(lead => lead >= (2 * wins - tosses).abs())
    expect split(wins, tosses - wins)
      .chance_of_luck()
      .is_near(F64(as_uneven) / F64(leads.size), 1e-9)
  }
}

test "the chance that's shown agrees with the verdict" {
  for featured in 0..=60 {
    for foil in 0..=60 {
      tally = split(featured, foil)
      expect (tally.chance_of_luck() <= 0.01) == (tally.verdict() is :sooner | :later)
    }
  }
}

test "with no leaning and no ties, 4.5% of players get a verdict in thirty evenings, and more later" {
  // The share of players who have had no verdict yet, by how many pairs one side has won.
  var waiting: List<F64> = [1.0], ever_told = List<F64>()
  for pairs in 1..=300 {
    waiting = List.filled_by(pairs + 1, wins => {
      ((waiting.get(wins - 1) else 0.0) + (waiting.get(wins) else 0.0)) / 2.0
    })

    if pairs % 3 != 0 { continue }
    for wins in 0..=pairs {
      if waiting[wins] == 0.0 { continue }
      if split(wins, pairs - wins).verdict() is :sooner | :later { waiting[wins] = 0.0 }
    }

    ever_told.push(1.0 - waiting.sum())
  }

  expect ever_told[29].is_near(0.045, 0.0005) and ever_told[99].is_near(0.074, 0.0005)
}

test "whenever it's too early, the pairs that are needed are counted, and just reach a verdict" {
  for ahead in 0..8 {
    for behind in 0..=min(ahead, 7 - ahead) {
      needed = split(ahead, behind).pairs_needed()
      expect split(behind, ahead).pairs_needed() == needed
      expect split(ahead + needed, behind).verdict() == :sooner
      expect split(ahead + needed - 1, behind).verdict() is :too_early | :unclear
    }
  }
}
