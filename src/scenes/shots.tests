// Plays the microscope's camera. Each `shoot` function saves pictures in the tiles folder, and
// returns the lines that announce them.
import server/scenarios { HostProcess, write_file }
import ../fixtures { at, noise, photograph, shot_of, tissue }
import ../grid { Spot }
import ../messages { cut, tile }
import ./rig { exchange, saved_record, start_worker, usual }

// The usual rig's tiles. Where one goes wrong, it's mostly `middle`.
pub const spots: List<Spot> = usual.grid.spots()
pub const middle = Spot { row: 0, column: 1 }
pub const others: List<Spot> = spots.filter(spot => spot != middle)

pub fn shoot(number: Int, spot: Spot, take_number: Int, picture: [u8]) -> List<Text> {
  write_file("in/{shot_of(spot, take_number).file}", picture)
  [tile(number, spot, take_number)]
}

// The stage is off by up to two pixels, and is right on average.
pub fn true_position(spot: Spot) -> (Int, Int) {
  (48 * spot.column + 4 * spot.row - 2, 40 * spot.row + spot.column - 1)
}

pub fn expect_true_positions(number: Int) {
  entries = saved_record(number).tiles
  expect entries.size == spots.size
  for entry in entries {
    (x, y) = true_position(at(entry.row, entry.column))
    expect (entry.x - F64(x)).abs() < 0.2 and (entry.y - F64(y)).abs() < 0.2
    expect entry.placed_by == :square
  }
}

// Each layer has tissue of its own.
pub fn good_picture(number: Int, spot: Spot) -> List<u8> {
  (left, top) = true_position(spot)
  photograph((x, y) => tissue(number, left + x, top + y))
}

pub fn shoot_well(number: Int, places: [Spot], take_number: Int = 1) -> List<Text> {
  places.flat_map(spot => shoot(number, spot, take_number, good_picture(number, spot)))
}

pub type Flaw = blank | elsewhere | drifting | truncated

// Returns a bad picture of the middle tile.
pub fn Flaw.picture(self) -> List<u8> {
  (left, top) = true_position(middle)
  match self {
    :blank => photograph((_, _) => 90)
    :elsewhere => good_picture(99, middle)
    // The specimen moved while the bottom of the tile was scanned.
    :drifting => photograph((x, y) => tissue(1, left + x + (if y >= 40 { 4 } else { 0 }), top + y))
    :truncated => copy good_picture(1, middle)[..1000]
  }
}

// Shoots the first layer, with this picture of the middle tile and good ones of the others.
pub fn shoot_around(picture: [u8]) -> List<Text> {
  shoot(1, middle, 1, picture) + shoot_well(1, others)
}

pub fn shoot_flawed(flaw: Flaw) -> List<Text> { shoot_around(flaw.picture()) }

// The grains are single pixels, so the tissue looks like a detector's noise.
pub fn fine_tissue(spot: Spot, x: Int, y: Int) -> Int {
  (left, top) = true_position(spot)
  noise(1, left + x + 9, top + y + 9)
}

pub fn fine_picture(spot: Spot) -> List<u8> { photograph((x, y) => fine_tissue(spot, x, y)) }

// Good tissue that's the same in every layer. Its gray levels are even, so that halving them rounds
// nothing.
pub fn even_gray(spot: Spot, x: Int, y: Int) -> Int {
  (left, top) = true_position(spot)
  tissue(1, left + x, top + y) / 2 * 2
}

// With half of the contrast, a picture keeps exactly a quarter of its detail, and still matches.
pub type Contrast = full | half

pub fn shoot_at(
  contrast: Contrast,
  number: Int,
  places: [Spot],
  take_number: Int = 1,
) -> List<Text> {
  divisor = if contrast is :half { 2 } else { 1 }
  places.flat_map(spot => {
    shoot(number, spot, take_number, photograph((x, y) => even_gray(spot, x, y) / divisor))
  })
}

pub fn shoot_faint_middle(number: Int) -> List<Text> {
  shoot_at(:half, number, [middle]) + shoot_at(:full, number, others)
}

// Returns a worker that has cut a first layer of full contrast.
pub fn worker_at_second_layer(options: Str) -> HostProcess {
  process = start_worker(options)
  expect exchange(process, shoot_at(:full, 1, spots)) == [cut(1)]
  process
}
