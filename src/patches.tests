import ./fixtures { noise, tissue }

fn file_of(width: Int, height: Int, is_wide: Bool, gray: fn(Int, Int) -> Int) -> List<u8> {
  var file = copy "P5 {width} {height} {if is_wide { 65_535 } else { 255 }}\n".bytes
  for y in 0..height {
    for x in 0..width {
      if is_wide { file.put_be16(u16(gray(x, y))) } else { file.push(u8(gray(x, y))) }
    }
  }

  file
}

fn patches_of(width: Int, height: Int, gray: fn(Int, Int) -> Int) -> Patches {
  file = file_of(width, height, true, gray)
  measure(pgm.parse(file, width, height))
}

// The slow model, from the ticket's words. Returns each patch's sum and count of pairs.
fn plain_differences(picture: Picture, distance: Int) -> List<(i128, i128)> {
  var totals = List.filled(16, (i128(0), i128(0)))
  for y in 0..picture.height {
    for x in 0..picture.width {
      patch = plain_patch(picture, x, y)
      for (other_x, other_y) in [(x + distance, y), (x, y + distance)] {
        if other_x >= picture.width or other_y >= picture.height { continue }
        if plain_patch(picture, other_x, other_y) != patch { continue }

        difference = Int(picture.pixel(x, y)) - Int(picture.pixel(other_x, other_y))
        totals[patch] = (totals[patch].0 + difference * difference, totals[patch].1 + 1)
      }
    }
  }

  totals
}

fn plain_patch(picture: Picture, x: Int, y: Int) -> Int {
  4 * (4 * y / picture.height) + 4 * x / picture.width
}

type Side = Int where 20 <= it <= 35

test "each patch is as a plain count of its pairs says" (
  width: Side,
  height: Side,
  is_wide: Bool,
  is_grainy: Bool,
  seed: u8,
) {
  file = file_of(width, height, is_wide, (x, y) => {
    (if is_grainy { tissue(seed, x, y) } else { noise(seed, x, y) }) * if is_wide { 329 } else { 1 }
  })

  picture = pgm.parse(file, width, height)
  (nears, fars) = (plain_differences(picture, 1), plain_differences(picture, 2))
  for index, patch in measure(picture) {
    ((near, near_pairs), (far, far_pairs)) = (nears[index], fars[index])
    expect patch.scale == near_pairs * far_pairs
    expect patch.amount == max(far * near_pairs - near * far_pairs, 0)
    expect patch.is_clear == (far * near_pairs * 100 > near * far_pairs * 110)
  }
}

test "a ramp of one gray level for each pixel has a near of 1 and a far of 4" {
  expect patches_of(23, 21, (x, y) => x + y)
    .all(patch => patch.amount == 3 * patch.scale and patch.is_clear)
}

test "a flat picture has no detail, and nor has a chessboard of the extremes" {
  white = each(0, 65_535)
  expect patches_of(20, 20, (x, y) => (x + y) % 2 * white)
    .all(patch => patch.amount == 0 and not patch.is_clear)
}

test "an edge between two patches belongs to neither" {
  expect patches_of(22, 22, (x, y) => if x < 6 or y >= 17 { 0 } else { 200 })
    .all(patch => patch.amount == 0)
}

test "a patch whose far is just 1.1 times its near isn't clear" {
  // Near is 6 * 50 over 60 pairs, and far is 6 * 44 over 48.
  row = [0, 0, 1, 3, 6, 0]
  expect patches_of(24, 24, (x, _) => row[x % 6])
    .all(patch => 2 * patch.amount == patch.scale and not patch.is_clear)
}
