const square = points([(0.0, 0.0), (10.0, 0.0), (10.0, 10.0), (0.0, 10.0)])

expect Point { x: 5.0, y: 5.0 }.is_inside(square)
expect not Point { x: -1.0, y: 5.0 }.is_inside(square)

test "a cell ends halfway to its neighbor, and a site behind that one doesn't touch it" {
  cell = cell_of(0, points([(1.0, 5.0), (9.0, 5.0), (4.0, 5.0)]), square)
  expect cell.map(side => side.start) == points([(0.0, 0.0), (2.5, 0.0), (2.5, 10.0), (0.0, 10.0)])
  expect cell.map(side => side.neighbor) == [none, 2, none, none]
}

test "the distance to a shape is to its nearest side or corner, and nothing from inside" {
  shape = points([(0.0, 0.0), (10.0, 0.0), (10.0, 0.0), (10.0, 10.0), (0.0, 10.0)])
  expect points([(4.0, 4.0), (4.0, -2.0), (-3.0, 6.0), (13.0, 14.0)])
      .map(it => it.distance_to_shape(shape))
    == [0.0, 2.0, 3.0, 5.0]
}
