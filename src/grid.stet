// The shape of a layer: where its tiles are, which of them share a seam, and which form a square.
import json { Json }

// A number of rows, columns or pixels along one side.
pub type Length = Int where 1 <= it <= 1 << 20
pub type Index = Int where 0 <= it <= 1 << 20

pub data Grid { rows: Length, columns: Length }
pub Grid is Json

// A tile's place in the grid, counted from 0 at the top left.
pub data Spot { row: Index, column: Index }
pub Spot is Json

pub type Direction = right | down

// The overlap between a tile and the one to its right, or below it.
pub data Seam { first: Spot, direction: Direction }

// Four tiles that meet at a corner.
pub data Square { top_left: Spot }

pub fn Grid.tile_count(self) -> Int { @rows * @columns }

pub fn Grid.has(self, spot: Spot) -> Bool { spot.row < @rows and spot.column < @columns }

// Returns the spot's position in `spots`.
pub fn Grid.index_of(self, spot: Spot) -> Int { spot.row * @columns + spot.column }

// Lists every spot, row by row.
pub fn Grid.spots(self) -> List<Spot> {
  claim every spot: Spot {
    result.has(spot) == (spot.row < @rows and spot.column < @columns)
  }

  claim result.size == @rows * @columns and result.all_distinct(spot => spot)

  var spots = List<Spot>()
  for row in 0..@rows {
    for column in 0..@columns {
      invariant every spot: Spot {
        spots.has(spot)
          == ((spot.row < row and spot.column < @columns)
            or (spot.row == row and spot.column < column))
      }

      spots.push(Spot { row, column })
    }
  }

  spots
}

pub fn in_grid_order(spots: Set<Spot>) -> List<Spot> {
  spots.keys().sorted_by(spot => (spot.row, spot.column))
}

pub spec fn Grid.has_seam(self, seam: Seam) -> Bool {
  match seam.direction {
    :right => seam.first.row < @rows and seam.first.column + 1 < @columns
    :down => seam.first.row + 1 < @rows and seam.first.column < @columns
  }
}

pub spec fn Grid.has_square(self, square: Square) -> Bool {
  square.top_left.row + 1 < @rows and square.top_left.column + 1 < @columns
}

pub fn Grid.seams(self) -> List<Seam> {
  claim every seam: Seam { result.has(seam) == @has_seam(seam) }

  spots = @spots()
  var seams = List<Seam>()
  for at, spot in spots {
    invariant every seam: Seam {
      seams.has(seam) == (@has_seam(seam) and spots[..at].has(seam.first))
    }

    if spot.column + 1 < @columns { seams.push(Seam { first: spot, direction: :right }) }
    if spot.row + 1 < @rows { seams.push(Seam { first: spot, direction: :down }) }
  }

  seams
}

pub fn Grid.seams_of(self, spot: Spot) -> List<Seam> {
  Spot { row, column } = spot
  var seams = List<Seam>()
  if row > 0 {
    seams.push(Seam { first: Spot { row: row - 1, column }, direction: :down })
  }

  if column > 0 {
    seams.push(Seam { first: Spot { row, column: column - 1 }, direction: :right })
  }

  if column + 1 < @columns { seams.push(Seam { first: spot, direction: :right }) }
  if row + 1 < @rows { seams.push(Seam { first: spot, direction: :down }) }
  seams
}

pub fn Grid.squares(self) -> List<Square> {
  claim every square: Square { result.has(square) == @has_square(square) }

  @spots()
    .filter(spot => spot.row + 1 < @rows and spot.column + 1 < @columns)
    .map(top_left => Square { top_left })
}

pub fn Seam.second(self) -> Spot {
  match @direction {
    :right => Spot { row: @first.row, column: @first.column + 1 }
    :down => Spot { row: @first.row + 1, column: @first.column }
  }
}

// Given one of the seam's tiles, returns the other.
pub fn Seam.across_from(self, spot: Spot) -> Spot {
  if spot == @first { @second() } else { @first }
}

pub fn Square.top(self) -> Seam { Seam { first: @top_left, direction: :right } }
pub fn Square.left(self) -> Seam { Seam { first: @top_left, direction: :down } }
pub fn Square.right(self) -> Seam { Seam { first: @top().second(), direction: :down } }
pub fn Square.bottom(self) -> Seam { Seam { first: @left().second(), direction: :right } }

pub fn Square.spots(self) -> List<Spot> {
  [@top_left, @top().second(), @left().second(), @right().second()]
}
