// Rectangles of floats, and the filters that matching needs.
import math

pub data Plane { rows: Size, columns: Size, values: List<F32> }

pub fn Plane.zeros(rows: Size, columns: Size) -> Plane {
  Plane { rows, columns, values: List.filled(rows * columns, F32(0)) }
}

pub inline fn Plane.build(rows: Size, columns: Size, value: fn(Int, Int) -> F32) -> Plane {
  var plane = Plane.zeros(rows, columns)
  for row in 0..rows {
    for column in 0..columns { plane.values[row * columns + column] = value(row, column) }
  }

  plane
}

pub inline fn Plane.at(self, row: Int, column: Int) -> F32 { @values[row * @columns + column] }

pub fn Plane.row(self, row: Int) -> [F32] { @values[row * @columns..(row + 1) * @columns] }

pub fn Plane.transposed(self) -> Plane {
  var turned = Plane.zeros(@columns, @rows)

  // Working on 16 rows at a time fills a whole cache line with each visit.
  for first in 0..@rows by 16 {
    for column in 0..@columns {
      for row in first..min(first + 16, @rows) {
        turned.values[column * @rows + row] = @at(row, column)
      }
    }
  }

  turned
}

// Takes each column's amount from every row.
pub simd fn Plane.subtract_from_rows(edit self, amounts: [F32]) {
  for row in 0..@rows {
    edit values = @values[row * @columns..(row + 1) * @columns]
    for at in 0..values.size { values[at] -= amounts[at] }
  }
}

// Subtracts the local mean, which removes brightness and uneven lighting.
pub fn Plane.high_pass(take self, radius: Size) -> Plane {
  background = @smoothed_down(radius).transposed().smoothed_down(radius).transposed()
  for at, edit value in @values { value -= background.values[at] }
  self
}

// Averages each row with its neighbors. The window shrinks near an edge so that it stays centered,
// or a plain gradient would leave a false feature there.
simd fn Plane.smoothed_down(self, radius: Size) -> Plane {
  var smooth = Plane.zeros(@rows, @columns)
  for row in 0..@rows {
    reach = min(radius, min(row, @rows - 1 - row))
    edit sums = smooth.values[row * @columns..(row + 1) * @columns]
    for neighbor in row - reach..=row + reach {
      values = @row(neighbor)
      for at in 0..sums.size { sums[at] += values[at] }
    }

    for edit sum in sums { sum /= F32(2 * reach + 1) }
  }

  smooth
}

// Returns the mean of the squares.
pub fn Plane.power(self) -> F64 { @covariance(0, 0) }

// Returns the mean product of each value with the one that's this far down and to the right.
pub fn Plane.covariance(self, down: Size, right: Size) -> F64 {
  var products = 0.0
  for row in down..@rows {
    products += F64(math.dot(@row(row)[right..], @row(row - down)[..@columns - right]))
  }

  products / F64((@rows - down) * (@columns - right))
}

// Returns the mean of the squares in each box of the given size, indexed by its top left corner.
pub simd fn Plane.box_power(self, rows: Size, columns: Size) -> Plane {
  @box_mean_of(rows, columns, value => F64(value) * F64(value))
}

pub simd fn Plane.box_mean(self, rows: Size, columns: Size) -> Plane {
  @box_mean_of(rows, columns, value => F64(value))
}

inline fn Plane.box_mean_of(self, rows: Size, columns: Size, term: fn(F32) -> F64) -> Plane {
  var means = Plane.zeros(@rows - rows + 1, @columns - columns + 1)
  var column_sums = List.filled(@columns, 0.0)
  for bottom in 0..@rows {
    for at, value in @row(bottom) { column_sums[at] += term(value) }
    top = bottom + 1 - rows
    if top < 0 { continue }

    var sum = math.sum(column_sums[..columns - 1])
    for left in 0..means.columns {
      sum += column_sums[left + columns - 1]
      means.values[top * means.columns + left] = F32(sum / F64(rows * columns))
      sum -= column_sums[left]
    }

    for at, value in @row(top) { column_sums[at] -= term(value) }
  }

  means
}
