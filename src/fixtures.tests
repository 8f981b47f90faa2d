// Helpers that the tests of several modules share.
import random
import ./grid { Grid, Seam, Spot }
import ./layer { Layer, Measurement, Offset, Outcome, Shot, Take }
import ./patches { Patch, Patches }
import ./strips { Frame }

pub const small_frame = Frame { width: 72, height: 64, overlap: 24, max_shift: 6 }

pub fn at(row: Int, column: Int) -> Spot { Spot { row, column } }

pub fn shot_of(spot: Spot, take_number: Take = 1) -> Shot {
  Shot { spot, take_number, file: "{spot.row}-{spot.column}-{take_number}.pgm" }
}

pub fn offset_by(x: F64, y: F64) -> Outcome { :matched(Offset { x, y, score: 0.9 }) }

// Delivers and reads the tile's next picture.
pub fn deliver(edit current: Layer, spot: Spot) {
  shot = shot_of(spot, current.tile(spot).latest_take() + 1)
  current.apply(:arrived(shot))
  _ = current.mark_readable(shot)
}

// Measures every seam between two readable tiles.
pub fn measure_all(edit current: Layer, outcome: fn(Seam) -> Outcome) {
  for seam in current.grid.seams() {
    first = current.readable_shot(seam.first) else continue
    second = current.readable_shot(seam.second()) else continue
    current.add_measurement(seam, Measurement { first, second, outcome: outcome(seam) })
  }
}

// Returns a settled layer that allows two retakes of each tile.
pub fn measured_layer(rows: Int, columns: Int, outcome: fn(Seam) -> Outcome) -> Layer {
  var current = Layer.new(1, Grid { rows, columns }, 2)
  for spot in current.grid.spots() { deliver(edit current, spot) }
  measure_all(edit current, outcome)
  current
}

// Returns a gray level from 0 to 199 that depends only on the arguments.
pub fn noise(seed: Int, x: Int, y: Int) -> Int { random.stream(seed, y * 10_000 + x).below(200) }

// An endless specimen, with grains of 3 by 3 pixels.
pub fn tissue(seed: Int, x: Int, y: Int) -> Int { noise(seed, (x + 300) / 3, (y + 300) / 3) }

// Returns a PGM file that fits `small_frame`. It has 16 bits if `white` needs them.
pub fn photograph(gray: fn(Int, Int) -> Int, white: Int = 255) -> List<u8> {
  var file = copy "P5 {small_frame.width} {small_frame.height} {white}\n".bytes
  for y in 0..small_frame.height {
    for x in 0..small_frame.width {
      if white > 255 { file.put_be16(u16(gray(x, y))) } else { file.push(u8(gray(x, y))) }
    }
  }

  file
}

// Returns a picture whose first patches are clear and have these details. The rest are flat.
pub fn with_details(amounts: [Int]) -> Patches {
  var picture = [Patch { amount: 0, scale: 1, is_clear: false }; 16]
  for index, amount in amounts {
    picture[index] = Patch { amount, scale: 1, is_clear: amount > 0 }
  }

  picture
}
