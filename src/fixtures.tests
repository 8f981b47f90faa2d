// Helpers that the tests of several modules share.
import ./grid { Grid, Seam, Spot }
import ./layer { Layer, Measurement, Offset, Outcome, Shot, Take }

pub fn at(row: Int, column: Int) -> Spot { Spot { row, column } }

pub fn shot_of(spot: Spot, take_number: Take = 1) -> Shot {
  Shot { spot, take_number, file: "{spot.row}-{spot.column}-{take_number}.pgm" }
}

pub fn offset_by(x: F64, y: F64) -> Outcome { :matched(Offset { x, y, score: 0.9 }) }

// Delivers and reads the tile's next picture.
pub fn deliver(edit current: Layer, spot: Spot) {
  shot = shot_of(spot, (current.tile(spot).shot?.take_number else 0) + 1)
  current.apply(:arrived(shot))
  _ = current.mark_readable(shot)
}

// Measures every seam between two readable tiles.
pub fn measure_all(edit current: Layer, outcome: fn(Seam) -> Outcome) {
  for seam in current.grid.seams() {
    first = current.readable_shot(seam.first) else continue
    second = current.readable_shot(seam.second()) else continue
    current.add_measurement(seam, Measurement { first, second, outcome: outcome(seam) })
  }
}

// Returns a settled layer that allows two retakes of each tile.
pub fn measured_layer(rows: Int, columns: Int, outcome: fn(Seam) -> Outcome) -> Layer {
  var current = Layer.new(1, Grid { rows, columns }, 2)
  for spot in current.grid.spots() { deliver(edit current, spot) }
  measure_all(edit current, outcome)
  current
}
