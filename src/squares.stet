// The check that the offsets around a square of four tiles agree.
import ./grid { Seam, Spot, Square }
import ./layer { Layer, Offset }
import ./soundness

// A square is unchecked unless all four of its seams matched.
pub type Verdict = passed | failed | unchecked

pub fn matched_offset(current: Layer, seam: Seam) -> Offset? {
  if current.outcome(seam) is some(:matched(offset)) { offset } else { none }
}

// Returns the distance between the two places that the two ways around the square give for its
// bottom right tile.
fn disagreement(current: Layer, square: Square) -> F64? {
  top = try matched_offset(current, square.top())
  right = try matched_offset(current, square.right())
  left = try matched_offset(current, square.left())
  bottom = try matched_offset(current, square.bottom())
  ((top.x + right.x) - (left.x + bottom.x)).hypot((top.y + right.y) - (left.y + bottom.y))
}

pub fn check_square(current: Layer, square: Square, tolerance: F64) -> Verdict {
  proved require current.grid.has_square(square)
  claim (result is :failed) == soundness.is_failed(current, square, tolerance)

  // A featureless overlap never helps a square to pass, or makes one fail.
  claim (result is :unchecked)
    == [square.top(), square.right(), square.left(), square.bottom()].any(
      seam => current.outcome(seam) is not some(:matched(_))
    )

  distance = disagreement(current, square) else return :unchecked
  if distance <= tolerance { :passed } else { :failed }
}

// Counts the passed squares of each tile that's in any.
pub fn count_passes(current: Layer, tolerance: F64) -> Map<Spot, Int> {
  var passes = Map<Spot, Int>()
  for square in current.grid.squares() {
    if check_square(current, square, tolerance) is :passed {
      for spot in square.spots() { passes.increment(spot) }
    }
  }

  passes
}
