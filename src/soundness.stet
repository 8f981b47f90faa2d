// What has to be true of a layer before it's cut. Only claims use these definitions. They repeat
// the geometry and the arithmetic on purpose, so that a slip in the code doesn't change them too.
import ./grid { Direction, Index, Seam, Spot, Square }
import ./layer { Layer, Outcome }

pub spec fn is_sound(current: Layer, tolerance: F64) -> Bool {
  layer.has_no_open_gap(current) and is_fully_measured(current) and has_no_fault(current, tolerance)
}

// Every seam between two readable tiles has an outcome.
pub spec fn is_fully_measured(current: Layer) -> Bool {
  every seam: Seam {
    if current.grid.has_seam(seam) and joins_readable_tiles(current, seam) {
      current.outcome(seam) is not none
    }
  }
}

spec fn joins_readable_tiles(current: Layer, seam: Seam) -> Bool {
  Spot { row, column } = seam.first
  second = match seam.direction {
    :right => Spot { row, column: column + 1 }
    :down => Spot { row: row + 1, column }
  }

  current.tile(seam.first).status is :readable and current.tile(second).status is :readable
}

pub spec fn has_no_fault(current: Layer, tolerance: F64) -> Bool {
  has_no_unreadable_tile(current)
    and has_no_failed_square(current, tolerance)
    and has_no_mismatch(current)
    and not is_blank(current)
}

pub spec fn has_no_unreadable_tile(current: Layer) -> Bool {
  every spot: Spot {
    if current.grid.has(spot) { current.tile(spot).status is not :unreadable }
  }
}

pub spec fn has_no_failed_square(current: Layer, tolerance: F64) -> Bool {
  every square: Square {
    if current.grid.has_square(square) { not is_failed(current, square, tolerance) }
  }
}

// All four seams matched, and the two ways around don't end within the tolerance of each other.
pub spec fn is_failed(current: Layer, square: Square, tolerance: F64) -> Bool {
  Spot { row, column } = square.top_left
  current.grid.has_square(square)
    and outcome_at(current, row, column, :right) is some(:matched(top))
    and outcome_at(current, row, column + 1, :down) is some(:matched(right))
    and outcome_at(current, row, column, :down) is some(:matched(left))
    and outcome_at(current, row + 1, column, :right) is some(:matched(bottom))
    and not (((top.x + right.x) - (left.x + bottom.x)).hypot(
      (top.y + right.y) - (left.y + bottom.y)
    ) <= tolerance)
}

spec fn outcome_at(current: Layer, row: Index, column: Index, direction: Direction) -> Outcome? {
  current.outcome(Seam { first: Spot { row, column }, direction })
}

pub spec fn has_no_mismatch(current: Layer) -> Bool {
  every seam: Seam {
    if current.grid.has_seam(seam) { current.outcome(seam) is not some(:mismatched(_)) }
  }
}

// Something was measured, and all of it was featureless.
pub spec fn is_blank(current: Layer) -> Bool {
  (any seam: Seam {
    current.grid.has_seam(seam) and current.outcome(seam) is some(:featureless)
  })
    and every seam: Seam {
      if current.grid.has_seam(seam) { current.outcome(seam) is none | some(:featureless) }
    }
}
