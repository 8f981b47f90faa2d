// Shoots the pictures in src/pictures/, whose README.md says how they differ.
import ../grid { Grid, Spot }
import ./rig { Rig }
import ./shots { shoot }

pub type Sample =
  | sharp
  | faded
  | grainy
  | blurred
  | clear
  | dim
  | dimmer
  | patterned
  | dark
  | wide
  | sheared
  | deeper
  | blank
  | flat

const files = embed "../pictures/"

// Returns a rig that fits the samples.
pub fn small(rows: Int, columns: Int) -> Rig {
  Rig { grid: Grid { rows, columns }, frame: "--width 40 --height 40 --overlap 20 --max-shift 2" }
}

pub const square = small(2, 2)
pub const corners: List<Spot> = square.grid.spots()

pub fn Sample.picture(self, spot: Spot) -> List<u8> {
  names = ["{@name}-{spot.row}-{spot.column}.pgm", "{@name}.pgm"]
  (_, picture) = files.first_where(((name, _)) => names.any(wanted => wanted == name))
    else panic("there's no {names[0]}")
  copy picture
}

pub fn shoot_sample(
  sample: Sample,
  number: Int,
  places: [Spot],
  take_number: Int = 1,
) -> List<Text> {
  places.flat_map(spot => shoot(number, spot, take_number, sample.picture(spot)))
}
