fn at(x: Int, y: Int) -> Point { Point { x, y } }

expect at(1, 2).distance_to(at(4, 6)) == 5
expect at(0, 0).toward(at(200, -100), 25) == at(50, -25)
expect whole_meters(174) == 17 and whole_meters(175) == 18

test "a trapezoid has the area and the middle that it should" {
  trapezoid = Quad { a: at(10, 0), b: at(30, 0), c: at(60, 10), d: at(0, 10) }
  expect trapezoid.area() == 400
  expect trapezoid.middle() == at(25, 5)
}

test "a stretch's nearest spot is beside the point, or else at an end" {
  slope = Stretch { from: at(10, 10), to: at(90, 70) }
  expect slope.distance_to(at(20, 80)) == 50 and slope.distance_along(at(20, 80)) == 50
  expect slope.distance_to(at(-20, -30)) == 50 and slope.distance_along(at(-20, -30)) == 0
  expect slope.distance_to(at(120, 110)) == 50 and slope.distance_along(at(120, 110)) == 100
}
