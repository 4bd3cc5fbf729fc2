import ./helpers { plain_town }

// The gate is G and home is H. The way home goes along the top, and is 4 lanes of 16 m.
//
//     G--1--2--3
//     |        |
//     10 11 12 H
//     |        |
//     20-21-22-23
fn ring_town() -> Town { plain_town([0, 1, 2, 93, 90, 100, 18, 19, 20, 103], 0, 13) }

fn tried(town: Town, change: Change) -> Trial {
  Trial.of(town, change) else panic("the change was refused")
}

test "closing a lane on the way home matters, and the way round is found" {
  trial = tried(ring_town(), :closed(1))
  expect trial.matters() and trial.extra_meters() == 32
  expect trial.dusk_route.map(leg => leg.to) == [10, 20, 21, 22, 23, 13]
}

test "closing or opening a lane elsewhere doesn't matter" {
  trial = tried(ring_town(), each(Change.closed(19), Change.opened(9), Change.shifted(19, 10)))
  expect not trial.matters() and trial.extra_meters() == 0
}

test "a shortcut matters, though it isn't on the old route" {
  trial = tried(plain_town([90, 100, 18, 101, 91], 0, 1), :opened(9))
  expect trial.matters() and trial.extra_meters() == -32
}

test "a new way that's only as short as the old one doesn't matter" {
  expect not tried(plain_town([0, 91, 90], 0, 11), :opened(9)).matters()
}

test "a shift that blocks the way home matters, even if the new way is as short" {
  trial = tried(plain_town([0, 91, 90], 0, 11), :shifted(0, 9))
  expect trial.matters() and trial.extra_meters() == 0
}

test "a change that cuts home off is refused" {
  expect Trial.of(plain_town([0, 1], 0, 2), :closed(1)) is none
}

test "a change that changes nothing, or moves a passage too far, is refused" {
  change = each(Change.opened(0), Change.closed(9), Change.shifted(19, 19), Change.shifted(19, 11))
  expect Trial.of(ring_town(), change) is none
}

test "a change's distance from the way is to the way's nearest point, and a shift has the average" {
  town = ring_town()
  way = tried(town, :closed(19)).day_route
  for (change, from_way, along_way) in [
    // This is level with the middle of a leg, whose ends are both further off.
    (Change.opened(9), 160, 80),
    (Change.closed(1), 0, 240),
    // These are beyond a corner, and beyond home.
    (Change.opened(3), 80, 480),
    (Change.closed(103), 80, 640),
    (Change.shifted(18, 9), 240, 80),
  ] {
    expect change.distance_from_way(town, way) == from_way
    expect change.distance_along_way(town, way) == along_way
  }
}
