test "8-bit and 16-bit pixels are read, after comments" {
  narrow = concat(["P5\n# made by a test\n2 2\n255\n", [10, 32, 3, 4]])
  expect parse(narrow, 2, 2).pixel(0, 0) == 10 and parse(narrow, 2, 2).pixel(0, 1) == 3

  wide = concat(["P5 2 1 65535 ", [1, 2, 255, 254]])
  expect parse(wide, 2, 1).pixel(0, 0) == 258 and parse(wide, 2, 1).pixel(1, 0) == 65_534
}

expect parse("P2 1 1 255 a", 1, 1) fails Problem.not_pgm
expect parse("P5 1 1 0 a", 1, 1) fails Problem.not_pgm
expect parse("P5 1 99999999999999999999 255 a", 1, 1) fails Problem.not_pgm
expect parse("P5 2 1 255 ab", 1, 2) fails Problem.wrong_size
expect parse("P5 1 1 255 ab", 1, 1) fails Problem.wrong_length

test "a file that's cut short anywhere is refused" {
  file = "P5\n# note\n2 2\n999\naabbccdd".bytes
  expect parse(file[..each(0..file.size)], 2, 2) fails _
}

test "a damaged file is refused, or else has all its pixels" (position: u8, byte: u8) {
  var file = copy "P5\n# note\n2 2\n999\naabbccdd".bytes
  file[Int(position) % file.size] = byte
  picture = parse(file, 2, 2) catch _ { return }
  _ = picture.pixel(1, 1)
}
