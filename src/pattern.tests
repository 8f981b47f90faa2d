import ./fixtures { noise }

test "each box's centered power is that of the box, centered by itself" (seed: u8) {
  plane = Plane.build(9, 11, (row, column) => F32(noise(seed, row, column)))
  power = centered_power(plane, 4, 6)
  for top in 0..=5 {
    for left in 0..=5 {
      box = Plane.build(4, 6, (row, column) => plane.at(top + row, left + column))
      expect (F64(power.at(top, left)) - centered(box).power()).abs() < 0.1
    }
  }
}
