import ./fixtures { at }
import ./grid { Grid }
import ./pgm

test "each strip runs along its edge, from the outside in" {
  frame = Frame { width: 16, height: 20, overlap: 8, max_shift: 4 }

  // A pixel's value is 256 * y + x.
  var file = copy "P5 16 20 65535\n".bytes
  for y in 0..20 {
    for x in 0..16 { file.extend([u8(y), u8(x)]) }
  }

  picture = pgm.parse(file, 16, 20)
  seams = Grid { rows: 3, columns: 3 }.seams_of(at(1, 1))
  samples = seams.map(seam => {
    Strip { length, pixels } = cut(picture, frame, at(1, 1), seam)
    expect pixels.size == length * 13
    value = Int(pixels[2 * length + 5])
    (value % 256, value / 256)
  })

  // These are the top, left, right and bottom edges.
  expect samples == [(5, 2), (2, 5), (13, 5), (5, 17)]
}
