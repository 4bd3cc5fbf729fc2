// The sign test, which asks how often tossing a coin for each pair would split them as unevenly as
// the player did. A verdict is decided in whole numbers, so that it can be proved.
import big { Integer, power }

// In how many ways so many tosses can give just so many heads. This is Pascal's triangle.
pub spec fn choose(tosses: Int, heads: Int) -> Int {
  claim result >= 0
  claim if heads < 0 or heads > tosses >= 0 { result == 0 }
  claim if heads == 0 { result == 1 }

  if tosses <= 0 {
    return if heads == 0 { 1 } else { 0 }
  }

  choose(tosses - 1, heads - 1) + choose(tosses - 1, heads)
}

// In how many ways they can give at most so many.
pub spec fn at_most(tosses: Int, heads: Int) -> Int {
  if heads < 0 { 0 } else { at_most(tosses, heads - 1) + choose(tosses, heads) }
}

// Whether luck gives a split at least as uneven as `a` to `b`, in either direction, no more than
// one time in a hundred.
pub spec fn is_rare(a: Int, b: Int) -> Bool {
  100 * 2 * at_most(a + b, min(a, b)) <= power(2, a + b)
}

pub fn is_beyond_luck(a: Size, b: Size) -> Bool {
  claim result == is_rare(a, b)

  // Multiplying all three by the same `scale` saves dividing, which is a lot of code to download.
  tosses = a + b
  var ways = Integer.from_int(1), as_uneven = ways, outcomes = ways.shl(tosses)
  spec var scale = 1
  for heads in 0..min(a, b) {
    invariant scale > 0 and outcomes.value() == scale * power(2, tosses)
    invariant ways.value() == scale * choose(tosses, heads)
    invariant as_uneven.value() == scale * at_most(tosses, heads)

    proof along_a_row(tosses, heads)
    ways = ways.mul_int(tosses - heads)
    as_uneven = as_uneven.mul_int(heads + 1).add(ways)
    outcomes = outcomes.mul_int(heads + 1)
    spec scale = scale * (heads + 1)
  }

  as_uneven.mul_int(200).compare(outcomes) <= 0
}

// The chance itself, which is only shown. Working in logarithms keeps a long history from
// underflowing.
pub fn chance(a: Size, b: Size) -> F64 {
  tosses = a + b
  var log_chance = -F64(tosses) * F64(2).ln(), tail = 0.0
  for heads in 0..=min(a, b) {
    tail += log_chance.exp()
    log_chance += (F64(tosses - heads) / F64(heads + 1)).ln()
  }

  min(2.0 * tail, 1.0)
}

// Each number in a row of the triangle follows from the one before it.
proof fn along_a_row(tosses: Int, heads: Int) {
  require tosses >= 0
  claim choose(tosses, heads + 1) * (heads + 1) == choose(tosses, heads) * (tosses - heads)

  if tosses > 0 {
    along_a_row(tosses - 1, heads)
    along_a_row(tosses - 1, heads - 1)
  }
}

pub proof fn a_narrow_lead_is_never_rare(a: Int, b: Int) {
  require a >= 0 and b >= 0
  claim if (a - b).abs() < 8 { not is_rare(a, b) }
  decreases a + b

  // One more win for each side only makes the same lead likelier.
  if a > 0 and b > 0 {
    spec tosses = a + b - 2
    spec fewer = min(a, b) - 1
    a_narrow_lead_is_never_rare(a - 1, b - 1)
    along_a_row(tosses, fewer)
    prove choose(tosses, fewer + 1) >= choose(tosses, fewer) or a == b
    one_more_toss(tosses + 1, fewer + 1)
    one_more_toss(tosses, fewer + 1)
    one_more_toss(tosses, fewer)
  }
}

proof fn one_more_toss(tosses: Int, heads: Int) {
  require tosses >= 0
  claim at_most(tosses + 1, heads) == at_most(tosses, heads) + at_most(tosses, heads - 1)

  if heads >= 0 { one_more_toss(tosses, heads - 1) }
}
