import ./fixtures { at, measured_layer, offset_by }
import ./layer { Outcome }

const square = Square { top_left: Spot { row: 0, column: 0 } }

fn verdict_with(odd_seam: Seam, outcome: Outcome) -> Verdict {
  current =
    measured_layer(2, 2, seam => if seam == odd_seam { outcome } else { offset_by(0.0, 0.0) })
  check_square(current, square, 5.0)
}

test "a square passes up to the tolerance, and only with four matches" {
  seam = each(square.top(), square.right(), square.left(), square.bottom())
  expect verdict_with(seam, offset_by(3.0, -4.0)) == :passed
  expect verdict_with(seam, offset_by(3.0, -4.1)) == :failed
  expect verdict_with(seam, :featureless) == :unchecked
  expect verdict_with(seam, :mismatched(:either)) == :unchecked
}

test "tiles that are merely out of place still agree" (xs: [i8; 4], ys: [i8; 4]) {
  current = measured_layer(2, 2, seam => {
    (from, to) =
      (2 * seam.first.row + seam.first.column, 2 * seam.second().row + seam.second().column)
    offset_by(F64(xs[to]) - F64(xs[from]), F64(ys[to]) - F64(ys[from]))
  })

  expect check_square(current, square, 0.001) == :passed
  expect count_passes(current, 0.001).get(at(1, 1)) == 1
}
