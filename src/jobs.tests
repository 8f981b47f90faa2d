import ./fixtures { at, photograph, small_frame }

test "a strip takes no more memory than is set aside for it" {
  picture_file = photograph((_, _) => 0)
  picture = pgm.parse(picture_file, small_frame.width, small_frame.height)
  seam = each(Grid { rows: 3, columns: 3 }.seams_of(at(1, 1)))
  expect 2 * strips.cut(picture, small_frame, at(1, 1), seam).pixels.size
    <= strip_bytes(small_frame)
}
