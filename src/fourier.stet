// Cross-correlation at every shift at once, by fast Fourier transforms.
import math { pi }
import ./planes { Plane }

type Spectrum { real: Plane, imaginary: Plane }

type Way = forward | inverse

// Lays the template over each part of the window, and returns the sums of the products, indexed by
// the part's top left corner.
pub fn correlate(template: Plane, window: Plane) -> Plane {
  require template.rows <= window.rows, template.columns <= window.columns

  rows = padded(window.rows)
  columns = padded(window.columns)
  var product = Spectrum.of(window, rows, columns)
  product.multiply_by_conjugate(Spectrum.of(template, rows, columns))
  product.transform(:inverse)

  Plane.build(
    window.rows - template.rows + 1,
    window.columns - template.columns + 1,
    (row, column) => product.real.at(row, column) / F32(rows * columns),
  )
}

// Returns the most memory that `correlate` uses for a window of this size: two spectra of two
// planes each, and one more plane while it transposes.
pub fn scratch_bytes(rows: Size, columns: Size) -> Int { 5 * 4 * padded(rows) * padded(columns) }

fn padded(size: Size) -> Size {
  var power = 1
  while power < size { power *= 2 }
  power
}

fn Spectrum.of(plane: Plane, rows: Size, columns: Size) -> Spectrum {
  var real = Plane.zeros(rows, columns)
  for row in 0..plane.rows {
    real.values[row * columns..row * columns + plane.columns].copy_from(plane.row(row))
  }

  var spectrum = Spectrum { real, imaginary: Plane.zeros(rows, columns) }
  spectrum.transform(:forward)
  spectrum
}

simd fn Spectrum.multiply_by_conjugate(edit self, other: Spectrum) {
  for at in 0..@real.values.size {
    (a, b) = (@real.values[at], @imaginary.values[at])
    (c, d) = (other.real.values[at], other.imaginary.values[at])
    @real.values[at] = a * c + b * d
    @imaginary.values[at] = b * c - a * d
  }
}

// The forward transform leaves the frequencies transposed and in bit-reversed order, which is how
// the inverse takes them. Multiplying two spectra doesn't depend on the order.
fn Spectrum.transform(edit self, way: Way) {
  @transform_columns(way)
  @real = @real.transposed()
  @imaginary = @imaginary.transposed()
  @transform_columns(way)
}

// Transforms all the columns together, so that each butterfly is a vector loop over two rows.
fn Spectrum.transform_columns(edit self, way: Way) {
  var spans = List<Int>(), next_span = 1
  while next_span < @real.rows {
    spans.push(next_span)
    next_span *= 2
  }

  if way is :forward { spans.reverse() }
  for span in spans {
    for block in 0..@real.rows by 2 * span {
      for step in 0..span {
        @butterfly(block + step, block + step + span, pi * F64(step) / F64(span), way)
      }
    }
  }
}

fn Spectrum.butterfly(edit self, upper_row: Int, lower_row: Int, angle: F64, way: Way) {
  width = @real.columns
  (upper, lower) = (upper_row * width, lower_row * width)
  mix_rows(
    edit @real.values[..lower][upper..upper + width],
    edit @imaginary.values[..lower][upper..upper + width],
    edit @real.values[lower..][..width],
    edit @imaginary.values[lower..][..width],
    angle,
    way,
  )
}

// The upper row is a + bi, and the lower is c + di.
simd fn mix_rows(edit a: [F32], edit b: [F32], edit c: [F32], edit d: [F32], angle: F64, way: Way) {
  require b.size == a.size, c.size == a.size, d.size == a.size

  (cos, sin) = (F32(angle.cos()), F32(angle.sin()))
  match way {
    :forward => for at in 0..a.size {
      (x, y) = (a[at] - c[at], b[at] - d[at])
      (a[at], b[at]) = (a[at] + c[at], b[at] + d[at])
      (c[at], d[at]) = (x * cos + y * sin, y * cos - x * sin)
    }
    :inverse => for at in 0..a.size {
      (x, y) = (c[at] * cos - d[at] * sin, d[at] * cos + c[at] * sin)
      (c[at], d[at]) = (a[at] - x, b[at] - y)
      (a[at], b[at]) = (a[at] + x, b[at] + y)
    }
  }
}
