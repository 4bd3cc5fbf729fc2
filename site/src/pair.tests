import ./helpers { plain_town }

// The way home goes along the top row, from junction 0 to 3, and there's a longer way below it.
// Lane 82 is in the bottom row, where it mirrors lane 1. Lane 84 is nearer the center.
fn mirrored_town() -> Town { plain_town([0, 1, 2, 90, 9, 10, 11, 93, 82, 84], 0, 3) }

test "changes that mirror each other make a pair, if just the first one matters" {
  expect Pair.of(mirrored_town(), :closed(1), :closed(82)) is not none
  expect Pair.of(mirrored_town(), :closed(82), :closed(1)) is none
  expect Pair.of(mirrored_town(), :closed(1), :closed(1)) is none
}

test "changes of different kinds, or at different distances from the center, don't" {
  expect Pair.of(mirrored_town(), :closed(1), :opened(88)) is none
  expect Pair.of(mirrored_town(), :closed(1), :closed(84)) is none
}

test "changes of different sizes don't" {
  town = mirrored_town()
  var squares = town.squares
  squares[91].c.y += 2
  expect Pair.of(Town(squares, town.plan, 0, 3), :closed(1), :closed(82)) is none
}
