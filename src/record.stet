// The file that's kept for each finished layer.
import json { Json }
import ./grid { Direction, Seam, Spot }
import ./layer { Clearance, Layer, Status }
import ./layout { Position }
import ./squares
import ./strips { Frame }

pub data Record { layer: Int, tiles: List<TileEntry>, seams: List<SeamEntry> }
pub Record is Json { is_saved = true }

pub data TileEntry {
  row: Int,
  column: Int,
  x: F64,
  y: F64,
  placed_by: Placement,
  group: Int,
  file: Text?,
  take_number: Int?,
  retakes: Int,
  abandoned: Text?,  // the reason
  detail_kept: Int?,
  accepted: Text?,  // the reason
}

pub TileEntry is Json { take_number as "take" }

// How well a position is supported: by a square that passed, by matches that no square could check,
// or only by where the stage was sent.
pub type Placement = square | seam | stage

pub data SeamEntry {
  row: Int,
  column: Int,
  direction: Direction,
  outcome: SeamOutcome,
  x: F64? = none,
  y: F64? = none,
  score: F64? = none,
}

pub type SeamOutcome = matched | featureless | mismatched | unmeasured

pub fn record_of(cleared: Clearance, frame: Frame, tolerance: F64) -> Record {
  claim result.layer == cleared.layer.number
  claim result.tiles.size == cleared.layer.grid.tile_count()
  claim every spot: Spot {
    if cleared.layer.grid.has(spot) {
      any entry in result.tiles { entry.describes(cleared.layer, spot) }
    }
  }

  // The record shows no match but those that were measured.
  claim every entry in result.seams {
    any seam: Seam { entry.describes(cleared.layer, seam) }
  }

  current = cleared.layer
  positions = layout.fit(current, frame)
  passes = squares.count_passes(current, tolerance)
  tiles = current.grid.spots().map(spot => {
    tile_entry(current, spot, positions[current.grid.index_of(spot)], passes.has(spot))
  })

  seams = current.grid.seams().map(seam => seam_entry(current, seam))
  Record { layer: current.number, tiles, seams }
}

spec fn TileEntry.describes(self, current: Layer, spot: Spot) -> Bool {
  tile = current.tile(spot)
  @row == spot.row
    and @column == spot.column
    and @retakes == tile.retakes
    and @detail_kept == current.detail_kept(spot)
    and @accepted == (if tile.status is :abandoned(_) { none } else { tile.accepted })
    and @file == tile.shot?.file
    and @take_number == tile.shot?.take_number
    and if tile.status is :abandoned(reason) { @abandoned == reason } else { @abandoned is none }
}

spec fn SeamEntry.describes(self, current: Layer, seam: Seam) -> Bool {
  @row == seam.first.row
    and @column == seam.first.column
    and @direction == seam.direction
    and match current.outcome(seam) {
      some(:matched(_)) => @outcome is :matched
      some(:featureless) => @outcome is :featureless
      some(:mismatched(_)) => @outcome is :mismatched
      none => @outcome is :unmeasured
    }
}

fn tile_entry(
  current: Layer,
  spot: Spot,
  position: Position,
  is_in_passed_square: Bool,
) -> TileEntry {
  claim result.describes(current, spot)

  tile = current.tile(spot)
  has_match =
    current.grid.seams_of(spot).any(seam => squares.matched_offset(current, seam) is not none)

  TileEntry {
    row: spot.row,
    column: spot.column,
    x: rounded(position.x),
    y: rounded(position.y),
    placed_by: if is_in_passed_square { :square } else if has_match { :seam } else { :stage },
    group: position.group,
    file: tile.shot?.file,
    take_number: tile.shot?.take_number,
    retakes: tile.retakes,
    abandoned: if tile.status is :abandoned(reason) { reason } else { none },
    detail_kept: current.detail_kept(spot),
    accepted: if tile.status is :abandoned(_) { none } else { tile.accepted },
  }
}

fn seam_entry(current: Layer, seam: Seam) -> SeamEntry {
  claim result.describes(current, seam)

  Spot { row, column } = seam.first
  entry = SeamEntry { row, column, direction: seam.direction, outcome: :unmeasured }
  match current.outcome(seam) else return entry {
    :matched(found) => SeamEntry {
      ..entry,
      outcome: :matched,
      x: rounded(found.x),
      y: rounded(found.y),
      score: rounded(found.score),
    }
    :featureless => SeamEntry { ..entry, outcome: :featureless }
    :mismatched(_) => SeamEntry { ..entry, outcome: :mismatched }
  }
}

// Rounds to hundredths. Adding 0 turns -0 into 0.
fn rounded(number: F64) -> F64 { (number * 100.0).round() / 100.0 + 0.0 }
