// The edges of a tile, which are all that's kept of it in memory.
import json { Json }
import ./grid { Length, Seam, Spot }
import ./pgm { Picture }

// The search goes this many pixels further than a tile may shift, so that a match can be compared
// with its surroundings on every side.
pub const margin = 4

// The size of every tile, and how the stage places them, in pixels.
pub data Frame {
  width: Length,
  height: Length,
  overlap: Length,
  max_shift: Length,  // how far a tile may be from its place beside a neighbor, along each axis
} where is_usable(width, height, overlap, max_shift)

pub Frame is Json

// Half of an overlap has to be left at the far end of the search, and only neighbors may overlap.
pub fn is_usable(width: Length, height: Length, overlap: Length, max_shift: Length) -> Bool {
  2 * (max_shift + margin) <= overlap and 2 * overlap <= min(width, height)
}

// How far the search for a match goes.
pub fn Frame.reach(self) -> Int { @max_shift + margin }

// A strip is deep enough to hold the overlap at any shift within reach.
pub fn Frame.strip_depth(self) -> Int { @overlap + @reach() }

// The pixels along one edge. Each row runs along the edge, and the first row is the outermost.
pub data Strip { length: Int, pixels: List<u16>, white: u16 }

// Copies the edge that the tile at `spot` has on `seam`.
pub fn cut(picture: Picture, frame: Frame, spot: Spot, seam: Seam) -> Strip {
  (length, across) = match seam.direction {
    :right => (picture.height, picture.width)
    :down => (picture.width, picture.height)
  }

  var pixels = List<u16>()
  pixels.reserve(length * frame.strip_depth())
  for depth in 0..frame.strip_depth() {
    line = if spot == seam.first { across - 1 - depth } else { depth }
    match seam.direction {
      :right => for y in 0..length { pixels.push(picture.pixel(line, y)) }
      :down => for x in 0..length { pixels.push(picture.pixel(x, line)) }
    }
  }

  Strip { length, pixels, white: picture.white }
}
