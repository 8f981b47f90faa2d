test "the filter leaves nothing of a gradient, even at the edges" {
  ramp = Plane.build(20, 30, (row, column) => F32(100 + 3 * row - 2 * column))
  expect ramp.high_pass(8).values.all(value => value.abs() < 0.001)
}

test "a speck survives the filter" {
  speck = Plane.build(9, 9, (row, column) => if row == 4 and column == 4 { 109.0 } else { 100.0 })
  expect (speck.high_pass(1).at(4, 4) - 8.0).abs() < 0.001
}

test "transposing swaps rows and columns" {
  plane = Plane.build(35, 3, (row, column) => F32(10 * row + column))
  expect plane.transposed() == Plane.build(3, 35, (row, column) => F32(10 * column + row))
}

test "each box's power is the mean of its squares" {
  plane = Plane { rows: 3, columns: 3, values: [1.0, 1.0, 3.0, 1.0, 1.0, 1.0, -5.0, 1.0, 1.0] }
  expect plane.box_power(2, 2).values == [1.0, 3.0, 7.0, 1.0]
}
