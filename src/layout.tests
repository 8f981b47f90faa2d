import random
import ./fixtures { at, measured_layer, offset_by, small_frame }

type Side = Int where 1 <= it <= 6

fn is_close(a: F64, b: F64) -> Bool { (a - b).abs() < 0.001 }

test "tiles are put back where they really were" (rows: Side, columns: Side, seed: u8) {
  var rng = random.new(seed)
  errors = List.filled_by(rows * columns, _ => (6.0 * rng.float(), 6.0 * rng.float()))
  current = measured_layer(rows, columns, seam => {
    (from_x, from_y) = errors[seam.first.row * columns + seam.first.column]
    (to_x, to_y) = errors[seam.second().row * columns + seam.second().column]
    offset_by(to_x - from_x, to_y - from_y)
  })

  mean_x = errors.sum(error => error.0) / F64(errors.size)
  mean_y = errors.sum(error => error.1) / F64(errors.size)
  for index, position in fit(current, small_frame) {
    expect is_close(position.x, F64(48 * (index % columns)) + errors[index].0 - mean_x)
    expect is_close(position.y, F64(40 * (index / columns)) + errors[index].1 - mean_y)
    expect position.group == 0
  }
}

test "a small disagreement is shared by all four seams" {
  current = measured_layer(2, 2, seam => {
    offset_by(if seam.first == at(0, 0) and seam.direction is :right { 1.0 } else { 0.0 }, 0.0)
  })

  positions = fit(current, small_frame)
  expect is_close(positions[1].x - positions[0].x, 48.75)
  expect is_close(positions[3].x - positions[2].x, 48.25)
}

test "a featureless seam ties nothing together" {
  current = measured_layer(1, 3, seam => if seam.first.column == 0 {
    offset_by(4.0, 2.0)
  } else {
    :featureless
  })

  expect fit(current, small_frame) == [
    Position { x: -2.0, y: -1.0, group: 0 },
    Position { x: 50.0, y: 1.0, group: 0 },
    Position { x: 96.0, y: 0.0, group: 2 },
  ]
}

test "the fit ends on a large grid with large, inconsistent offsets and holes" {
  var rng = random.new(1)
  current = measured_layer(40, 40, _ => {
    if rng.chance(0.4) { :featureless } else { offset_by(200_000.0 * rng.float(), rng.float()) }
  })

  positions = fit(current, small_frame)
  expect is_close(positions.sum(position => position.x) / 1600.0, 48.0 * 19.5)
}
