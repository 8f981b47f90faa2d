test "a grid has the right number of tiles, seams and squares" {
  grid = Grid { rows: each(1..5), columns: each(1..5) }
  Grid { rows, columns } = grid
  expect grid.spots().map(spot => grid.index_of(spot)) == List.filled_by(rows * columns, i => i)
  expect Set.of(grid.seams()).size == rows * (columns - 1) + columns * (rows - 1)
  expect grid.seams().all(seam => grid.has(seam.first) and grid.has(seam.second()))
  expect grid.squares().size == (rows - 1) * (columns - 1)
}

test "a tile's seams are exactly those that touch it" {
  grid = Grid { rows: 3, columns: 4 }
  spot = each(grid.spots())
  touching = grid.seams().filter(seam => seam.first == spot or seam.second() == spot)
  expect Set.of(grid.seams_of(spot)) == Set.of(touching)
}

test "both ways around a square lead to the same tile" {
  square = Square { top_left: Spot { row: 1, column: 2 } }
  expect square.right().second() == Spot { row: 2, column: 3 }
  expect square.bottom().second() == Spot { row: 2, column: 3 }
}
