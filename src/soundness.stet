// What has to be true of a layer before it's cut, or a tile is given up. Only claims use these
// definitions. They repeat the geometry and the arithmetic on purpose, so that a slip in the code
// doesn't change them too.
import ./grid { Direction, Grid, Index, Seam, Spot, Square }
import ./layer { Layer, Outcome, only_forgets }
import ./patches { Patches }
import ./references { Reference }

pub spec fn is_sound(current: Layer, tolerance: F64) -> Bool {
  layer.has_no_open_gap(current)
    and is_fully_measured(current)
    and has_no_fault(current, tolerance)
    and has_no_faded_tile(current)
    and every spot: Spot { not is_owed_second_look(current, spot) }
}

pub spec fn has_no_faded_tile(current: Layer) -> Bool {
  every spot: Spot { not is_faded(current, spot) }
}

// The tile is faded, and its picture hasn't been accepted.
pub spec fn is_faded(current: Layer, spot: Spot) -> Bool {
  current.tile(spot).status is :readable
    and current.tile(spot).accepted is none
    and current.min_detail is some(percent)
    and current.expected.get(spot) is some(reference)
    and current.details.get(spot) is some(picture)
    and has_lost_detail(reference, picture, percent)
}

// Some watched patch has less than this percentage of the detail that it had.
pub spec fn has_lost_detail(reference: Reference, picture: Patches, percent: Int) -> Bool {
  any index in 0..16 {
    reference.watched[index] is some(had) and 100 * picture[index].amount < percent * had
  }
}

// Every seam between two readable tiles has an outcome.
pub spec fn is_fully_measured(current: Layer) -> Bool {
  every seam: Seam {
    if current.grid.has_seam(seam) and joins_readable_tiles(current, seam) {
      current.outcome(seam) is not none
    }
  }
}

spec fn joins_readable_tiles(current: Layer, seam: Seam) -> Bool {
  Spot { row, column } = seam.first
  second = match seam.direction {
    :right => Spot { row, column: column + 1 }
    :down => Spot { row: row + 1, column }
  }

  current.tile(seam.first).status is :readable and current.tile(second).status is :readable
}

pub spec fn has_no_fault(current: Layer, tolerance: F64) -> Bool {
  has_no_unreadable_tile(current)
    and has_no_failed_square(current, tolerance)
    and has_no_mismatch(current)
    and not is_blank(current)
}

pub spec fn has_no_unreadable_tile(current: Layer) -> Bool {
  every spot: Spot {
    if current.grid.has(spot) { current.tile(spot).status is not :unreadable }
  }
}

pub spec fn has_no_failed_square(current: Layer, tolerance: F64) -> Bool {
  every square: Square {
    if current.grid.has_square(square) { not is_failed(current, square, tolerance) }
  }
}

// All four seams matched, and the two ways around don't end within the tolerance of each other.
pub spec fn is_failed(current: Layer, square: Square, tolerance: F64) -> Bool {
  Spot { row, column } = square.top_left
  current.grid.has_square(square)
    and outcome_at(current, row, column, :right) is some(:matched(top))
    and outcome_at(current, row, column + 1, :down) is some(:matched(right))
    and outcome_at(current, row, column, :down) is some(:matched(left))
    and outcome_at(current, row + 1, column, :right) is some(:matched(bottom))
    and not (((top.x + right.x) - (left.x + bottom.x)).hypot(
      (top.y + right.y) - (left.y + bottom.y)
    ) <= tolerance)
}

spec fn outcome_at(current: Layer, row: Index, column: Index, direction: Direction) -> Outcome? {
  current.outcome(Seam { first: Spot { row, column }, direction })
}

pub spec fn has_no_mismatch(current: Layer) -> Bool {
  every seam: Seam {
    if current.grid.has_seam(seam) { current.outcome(seam) is not some(:mismatched(_)) }
  }
}

// Something was measured, and all of it was featureless.
pub spec fn is_blank(current: Layer) -> Bool {
  (any seam: Seam {
    current.grid.has_seam(seam) and current.outcome(seam) is some(:featureless)
  })
    and every seam: Seam {
      if current.grid.has_seam(seam) { current.outcome(seam) is none | some(:featureless) }
    }
}

pub spec fn are_neighbors(shape: Grid, one: Spot, other: Spot) -> Bool {
  shape.has(one)
    and shape.has(other)
    and (one.row - other.row).abs() + (one.column - other.column).abs() == 1
}

// The tiles are neighbors, and the seam between them matched.
pub spec fn are_matched(current: Layer, one: Spot, other: Spot) -> Bool {
  direction: Direction = if one.row == other.row { :right } else { :down }
  are_neighbors(current.grid, one, other)
    and outcome_at(current, min(one.row, other.row), min(one.column, other.column), direction)
      is some(:matched(_))
}

pub spec fn is_abandoned(current: Layer, spot: Spot) -> Bool {
  current.tile(spot).status is :abandoned(_)
}

// The tile matches nothing, among neighbors that all match something, and could have been retaken
// but hasn't been. Gaps are left out.
pub spec fn is_owed_second_look(current: Layer, spot: Spot) -> Bool {
  current.grid.has(spot)
    and current.max_retakes >= 1
    and current.tile(spot).retakes == 0
    and not is_abandoned(current, spot)
    and not has_match(current, spot)
    and (any other: Spot { is_neighbor_left(current, spot, other) })
    and every other: Spot {
      if is_neighbor_left(current, spot, other) { has_match(current, other) }
    }
}

pub spec fn is_neighbor_left(current: Layer, spot: Spot, other: Spot) -> Bool {
  are_neighbors(current.grid, spot, other) and not is_abandoned(current, other)
}

pub spec fn has_match(current: Layer, spot: Spot) -> Bool {
  any partner: Spot { are_matched(current, spot, partner) }
}

// The rest of this file is about gaps, and which of them the worker may make.

pub spec fn gap_count(current: Layer) -> Int { abandoned_among(current, current.grid.spots()) }

spec fn abandoned_among(current: Layer, spots: [Spot]) -> Int {
  spots.count(spot => is_abandoned(current, spot))
}

// The worker gives up only tiles that have had all their retakes, and never so many that the layer
// has more gaps than the allowance. It accepts nothing by itself.
pub spec fn abandons_within(was: Layer, now: Layer, allowance: Int) -> Bool {
  now.grid == was.grid
    and now.max_retakes == was.max_retakes
    and gap_count(now) <= max(gap_count(was), allowance)
    and every spot: Spot {
      now.tile(spot).retakes >= was.tile(spot).retakes
        and now.tile(spot).accepted == was.tile(spot).accepted
        and if is_abandoned(now, spot) and not is_abandoned(was, spot) {
          now.tile(spot).retakes >= now.max_retakes
        }
    }
}

// The layer's gaps are those that it had, and these spots.
pub spec fn adds_gaps(was: Layer, now: Layer, spots: [Spot]) -> Bool {
  only_forgets(was, now) and every spot: Spot {
    is_abandoned(now, spot) == (is_abandoned(was, spot) or spots.has(spot))
  }
}

// These tiles were read, and without them each neighbor that's left would match another that's
// left.
pub spec fn can_spare(current: Layer, spots: Set<Spot>) -> Bool {
  (every spot in spots { current.tile(spot).status is :readable })
    and every spot in spots, neighbor: Spot {
      if are_neighbors(current.grid, spot, neighbor) and is_left(current, spots, neighbor) {
        keeps_a_match(current, spots, neighbor)
      }
    }
}

pub spec fn keeps_a_match(current: Layer, given_up: Set<Spot>, spot: Spot) -> Bool {
  any partner: Spot {
    are_matched(current, spot, partner) and is_left(current, given_up, partner)
  }
}

spec fn is_left(current: Layer, given_up: Set<Spot>, spot: Spot) -> Bool {
  not is_abandoned(current, spot) and not given_up.has(spot)
}

// Each tile that's left beside a new gap had matched another tile that's left.
pub spec fn strands_no_tile(was: Layer, now: Layer) -> Bool {
  every gap: Spot, neighbor: Spot {
    is_new_gap = is_abandoned(now, gap) and not is_abandoned(was, gap)
    if is_new_gap and are_neighbors(was.grid, gap, neighbor) and not is_abandoned(now, neighbor) {
      any partner: Spot {
        are_matched(was, neighbor, partner) and not is_abandoned(now, partner)
      }
    }
  }
}

// Each new gap is a tile whose latest file had been read.
pub spec fn loses_no_unread_tile(was: Layer, now: Layer) -> Bool {
  every gap: Spot {
    if is_abandoned(now, gap) and not is_abandoned(was, gap) { was.tile(gap).status is :readable }
  }
}

// Giving up tiles that can be spared strands nothing, even if an earlier gap's neighbor had
// matched only one of them.
pub proof fn sparing_strands_no_tile(first: Layer, was: Layer, now: Layer, spots: Set<Spot>) {
  require only_forgets(first, was), strands_no_tile(first, was)
  require can_spare(was, spots)
  require every spot: Spot {
    is_abandoned(now, spot) == (is_abandoned(was, spot) or spots.has(spot))
  }

  claim strands_no_tile(first, now)
}
