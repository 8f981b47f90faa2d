// Takes a detector's fixed pattern out of its pictures.
//
// The *pattern* is an offset for each row plus one for each column. Every tile has the same one, so
// it would match itself. Whatever the specimen adds to whole rows or columns can't be told from it,
// and goes too. A pixel's *rest* is what's left of it.
import math
import ./planes { Plane }
import ./strips { Strip }

// A fit has settled once no row or column moves by more than this share of the rest's contrast, or
// of one gray level. Only a pattern that's nearly all clipped takes more than a few dozen rounds.
const precision = 0.01
const max_rounds = 2000

// Returns what the strip shows besides its pattern, even where that's clipped to black or white.
pub fn remove_from(strip: Strip) -> Plane {
  values = strip.pixels.map(pixel => F32(pixel))
  var rest = centered(Plane { rows: values.size / strip.length, columns: strip.length, values })
  if count_clipped(rest, strip) == 0 { return rest }

  for _ in 0..max_rounds {
    if refit(edit rest, strip) { break }
  }

  for at, edit value in rest.values {
    if is_clipped(strip.pixels[at], strip.white, value) { value = 0.0 }
  }

  rest
}

// Where the pattern goes past black or white, a pixel that stops there is just what it should be.
inline fn is_clipped(pixel: u16, white: u16, rest: F32) -> Bool {
  (pixel == 0 and rest > 0.0) or (pixel >= white and rest < 0.0)
}

simd fn count_clipped(rest: Plane, strip: Strip) -> Int {
  require rest.values.size == strip.pixels.size

  var count = 0
  for at, pixel in strip.pixels {
    if is_clipped(pixel, strip.white, rest.values[at]) { count += 1 }
  }

  count
}

// Centers each row and then each column on its pixels that aren't clipped. That changes which ones
// are, so this returns whether the fit has settled.
fn refit(edit rest: Plane, strip: Strip) -> Bool {
  var rows = List.filled(rest.rows, Mean {}), columns = List.filled(rest.columns, Mean {})
  var power = Mean {}
  for row, edit mean in rows {
    pixels = strip.pixels[row * rest.columns..][..rest.columns]
    edit values = rest.values[row * rest.columns..][..rest.columns]
    for at, value in values {
      if not is_clipped(pixels[at], strip.white, value) { mean.add(value) }
    }

    move = F32(mean.value())
    for at, edit value in values {
      value -= move
      if is_clipped(pixels[at], strip.white, value) { continue }
      columns[at].add(value)
      power.add(value * value)
    }
  }

  rest.subtract_from_rows(columns.map(mean => F32(mean.value())))
  limit = precision * max(power.value().sqrt(), 1.0)
  (rows + columns).all(mean => mean.value().abs() <= limit)
}

data Mean { sum: F64 = 0.0, count: Int = 0 }

inline fn Mean.add(edit self, value: F32) {
  @sum += F64(value)
  @count += 1
}

// A row or column that's all clipped stays where it is.
fn Mean.value(self) -> F64 {
  if @count == 0 { 0.0 } else { @sum / F64(@count) }
}

// Subtracts the mean of each column and of each row, which leaves nothing of an unclipped pattern.
pub simd fn centered(take plane: Plane) -> Plane {
  plane.subtract_from_rows(plane.box_mean(plane.rows, 1).values)
  for row in 0..plane.rows {
    edit values = plane.values[row * plane.columns..][..plane.columns]
    mean = math.sum(values) / F32(values.size)
    for edit value in values { value -= mean }
  }

  plane
}

// Returns the power that each box of the given size would have if it were centered by itself.
pub fn centered_power(plane: Plane, rows: Size, columns: Size) -> Plane {
  row_means = plane.box_mean(1, columns)
  of_rows = row_means.box_power(rows, 1)
  of_columns = plane.box_mean(rows, 1).box_power(1, columns)
  means = row_means.box_mean(rows, 1)

  // The rows and the columns both include the box's own mean.
  var power = plane.box_power(rows, columns)
  for at, edit value in power.values {
    value += means.values[at] * means.values[at] - of_rows.values[at] - of_columns.values[at]
  }

  power
}
