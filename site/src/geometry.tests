fn at(x: Int, y: Int) -> Point { Point { x, y } }

expect at(1, 2).distance_to(at(4, 6)) == 5
expect at(0, 0).toward(at(200, -100), 25) == at(50, -25)
expect whole_meters(174) == 17 and whole_meters(175) == 18

test "a trapezoid has the area and the middle that it should" {
  trapezoid = Quad { a: at(10, 0), b: at(30, 0), c: at(60, 10), d: at(0, 10) }
  expect trapezoid.area() == 400
  expect trapezoid.middle() == at(25, 5)
}
