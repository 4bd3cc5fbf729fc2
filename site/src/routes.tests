fn leg(from: Junction, to: Junction, meters: Meters) -> Leg { Leg { lane: 0, from, to, meters } }

test "the shortest route is the one with the fewest meters, and not the fewest legs" {
  open = [leg(0, 3, 31), leg(2, 3, 10), leg(0, 1, 10), leg(1, 2, 10)]
  expect shortest(open, 0, 3) == [leg(0, 1, 10), leg(1, 2, 10), leg(2, 3, 10)]
}

test "there's no route to a junction that's cut off, and an empty one to where you stand" {
  open = [leg(0, 1, 10), leg(1, 0, 10)]
  expect shortest(open, 0, 2) is none
  expect shortest(open, 2, 2) == []
}
