import random

type Side = Int where 1 <= it <= 12
type Slack = Int where 0 <= it <= 9

fn plain_correlation(template: Plane, window: Plane, top: Int, left: Int) -> F32 {
  var sum = F32(0)
  for row in 0..template.rows {
    for column in 0..template.columns {
      sum += template.at(row, column) * window.at(top + row, left + column)
    }
  }

  sum
}

test "it agrees with a plain sum at every shift" (
  rows: Side,
  columns: Side,
  down: Slack,
  across: Slack,
  seed: u8,
) {
  var rng = random.new(seed)
  template = Plane.build(rows, columns, (_, _) => F32(rng.between(-9, 9)))
  window = Plane.build(rows + down, columns + across, (_, _) => F32(rng.between(-9, 9)))
  sums = correlate(template, window)
  expect sums.rows == down + 1 and sums.columns == across + 1
  for top in 0..=down {
    for left in 0..=across {
      expect (sums.at(top, left) - plain_correlation(template, window, top, left)).abs() < 0.01
    }
  }
}
