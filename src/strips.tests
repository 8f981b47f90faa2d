import ./fixtures { at }
import ./grid { Grid }
import ./pgm

test "each strip runs along its edge, from the outside in" {
  frame = Frame { width: 20, height: 24, overlap: 10, max_shift: 1 }

  // A pixel's value is 256 * y + x.
  var file = copy "P5 20 24 65535\n".bytes
  for y in 0..24 {
    for x in 0..20 { file.extend([u8(y), u8(x)]) }
  }

  picture = pgm.parse(file, 20, 24)
  seams = Grid { rows: 3, columns: 3 }.seams_of(at(1, 1))
  samples = seams.map(seam => {
    Strip { length, pixels, .. } = cut(picture, frame, at(1, 1), seam)
    expect pixels.size == length * 15
    value = Int(pixels[2 * length + 5])
    (value % 256, value / 256)
  })

  // These are the top, left, right and bottom edges.
  expect samples == [(5, 2), (2, 5), (17, 5), (5, 21)]
}
