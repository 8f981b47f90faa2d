// What's known about the layer under the microscope: the state of each tile, and what was measured
// across each seam. The rules about cuts and retakes are kept here, where nothing can bypass them.
import json { Json }
import ./grid { Grid, Seam, Spot }
import ./patches { Patches }
import ./references { Percent, References }
import ./soundness

pub type LayerNumber = Int where it >= 1

// The microscope numbers its pictures of each tile from 1. A higher take replaces a lower one.
pub type Take = Int where it >= 1

// Above this, a take has to be just one more than the tile's latest, as a retake's is.
const max_take = 1_000_000_000

// One picture of one tile.
pub data Shot { spot: Spot, take_number: Take, file: Text }

pub type Status = missing | unread | readable | unreadable | retake_pending | abandoned(Text)

pub data Tile {
  status: Status = :missing,
  shot: Shot? = none,
  retakes: Size = 0,
  accepted: Text? = none,     // an operator's reason why this shot may be faded
  owes_retake: Bool = false,  // one was ordered and hasn't arrived, even if the tile was abandoned
}

// Returns 0 if no picture has arrived.
pub fn Tile.latest_take(self) -> Int { @shot?.take_number else 0 }

// How far a seam's second tile is from where the stage should have put it, in pixels, and how well
// the two overlaps correlate there.
pub data Offset { x: F64, y: F64, score: F64 }

// The tiles that may be at fault when an overlap has features and still doesn't match.
pub type Culprit = first | second | either

pub type Outcome = matched(Offset) | featureless | mismatched(Culprit)

pub data Measurement { first: Shot, second: Shot, outcome: Outcome }

// The changes that a restart has to remember. The rest can be measured again.
pub type Change =
  | arrived(Shot)
  | retake_ordered(Spot)
  | abandoned(Gap)
  | accepted(Excuse)
  | restored(Spot)

pub data Gap { spot: Spot, reason: Text }
pub data Excuse { spot: Spot, take_number: Int, reason: Text }
pub Change is Json

// A take that's too high gets the same reply as one that's too low, which `protocol.AnnouncedTake`
// refuses. It has to be refused here, because the limit depends on the tile's latest take.
pub table Refusal | message: Str {
  outside_grid    | "there's no such tile in the grid"
  old_take        | "that take, or a later one, has already arrived"
  take_too_high   | "\"take\": must be 1 to {max_take}"
  no_retakes_left | "the tile has no retakes left"
  not_current     | "that isn't the tile's current picture"
  not_abandoned   | "that tile isn't abandoned"
}

pub type Layer {
  pub readonly number: LayerNumber,
  pub readonly grid: Grid,
  pub readonly max_retakes: Size,
  pub readonly min_detail: Percent?,
  pub readonly expected: References,  // from the layers before
  tiles: Map<Spot, Tile> = Map(),
  measurements: Map<Seam, Measurement> = Map(),
  pub readonly details: Map<Spot, Patches> = Map(),
}
  // Every offset comes from the current pictures of two tiles, neither of which awaits a retake.
  claim every seam, measured in @measurements { is_current(@tiles, seam, measured) }
  claim every spot, tile in @tiles { @grid.has(spot) and tile.retakes <= @max_retakes }

  // Only a gap stands in for a retake that hasn't come, and only for as long as it lasts.
  claim every _, tile in @tiles { tile.keeps_its_retake() }

  // If fading is checked, each readable tile has its detail, and no other tile does.
  claim every spot: Spot {
    @details.has(spot)
      == (@min_detail is not none and @tiles.get(spot) is some(tile) and tile.status is :readable)
  }

spec fn Tile.keeps_its_retake(self) -> Bool {
  @status is :abandoned(_) or @owes_retake == (@status is :retake_pending)
}

// Proof that the layer has no open gap. Only `Layer.clearance` makes one.
pub check Clearance { pub layer: read Layer }

pub fn Layer.new(
  number: LayerNumber,
  grid: Grid,
  max_retakes: Size,
  min_detail: Percent? = none,
  take expected: References = Map(),
) -> Layer {
  claim every spot: Spot { result.tile(spot) == Tile {} }

  Layer { number, grid, max_retakes, min_detail, expected }
}

pub fn Layer.tile(self, spot: Spot) -> Tile { @tiles.get(spot) else Tile {} }

pub fn Layer.is_untouched(self) -> Bool {
  claim if result {
    every spot: Spot { @tile(spot) == Tile {} }
  }

  @tiles.is_empty()
}

pub fn Layer.has_retakes_left(self, spot: Spot) -> Bool { @tile(spot).retakes < @max_retakes }

// Returns the tile's picture, if it has been read and is still wanted.
pub fn Layer.readable_shot(self, spot: Spot) -> Shot? {
  tile = @tile(spot)
  if tile.status is :readable { tile.shot } else { none }
}

pub fn Layer.outcome(self, seam: Seam) -> Outcome? { @measurements.get(seam)?.outcome }

// Returns none unless the tile has a readable picture, and a watched patch to compare it with.
pub fn Layer.detail_kept(self, spot: Spot) -> Int? {
  reference = try @expected.get(spot)
  reference.detail_kept(try @details.get(spot))
}

// Lists the faded tiles that aren't accepted, row by row.
pub fn Layer.faded(self) -> List<Spot> {
  claim every spot: Spot { result.has(spot) == soundness.is_faded(self, spot) }

  percent = @min_detail else return []
  @grid.spots().filter(spot => {
    @detail_kept(spot) is some(kept) and kept < percent and @tile(spot).accepted is none
  })
}

// Lists the tiles that the microscope still owes.
pub fn Layer.awaited(self) -> List<Spot> {
  @grid.spots().filter(spot => @tile(spot).status is :missing | :retake_pending)
}

pub fn Layer.abandoned_count(self) -> Int {
  claim result == soundness.gap_count(self)

  @grid.spots().count(spot => @tile(spot).status is :abandoned(_))
}

// True once nothing is left to arrive, read or measure, so that the layer can be judged.
pub fn Layer.is_settled(self) -> Bool {
  claim result
    == (soundness.is_fully_measured(self) and every spot: Spot {
      if @grid.has(spot) {
        @tile(spot).status is :readable | :unreadable | :abandoned(_)
      }
    })

  // The count tells whether every spot has a tile.
  spec spots = @grid.spots()
  proof pigeonhole(@tiles.keys(), spot => spot, spots)
  prove if (every spot in spots { @tiles.has(spot) }) { @tiles.size >= spots.size } by {
    pigeonhole(spots, spot => spot, @tiles.keys())
  }

  if @tiles.size < @grid.tile_count() { return false }
  if @tiles.any((_, tile) => tile.status is :missing | :unread | :retake_pending) { return false }

  @grid.seams().all(seam => {
    is_measurable = [seam.first, seam.second()].all(spot => @tile(spot).status is :readable)
    @measurements.has(seam) or not is_measurable
  })
}

pub fn Layer.clearance(self) -> Clearance? {
  claim (result is not none) == has_no_open_gap(self)
  claim if result is some(cleared) { identical(cleared.layer, self) }

  for row in 0..@grid.rows {
    for column in 0..@grid.columns {
      if @tile(Spot { row, column }).status is not :readable | :abandoned(_) { return none }
    }
  }

  Clearance { layer: self }
}

pub spec fn has_no_open_gap(layer: Layer) -> Bool {
  every row in 0..layer.grid.rows, column in 0..layer.grid.columns {
    layer.tile(Spot { row, column }).status is :readable | :abandoned(_)
  }
}

pub fn Change.spot(self) -> Spot {
  match self {
    :arrived(shot) => shot.spot
    :retake_ordered(spot) | :restored(spot) => spot
    :abandoned(gap) => gap.spot
    :accepted(excuse) => excuse.spot
  }
}

// Makes the change. Unless that accepts the tile's picture, it forgets what was measured from it.
pub fn Layer.apply(edit self, change: Change) {
  claim succeeds == is_allowed(old self, change)
  claim if fails { identical(self, old self) }
  claim if succeeds { not @is_untouched() }
  claim only_forgets(old self, self)
  claim every other: Spot {
    other == change.spot() or @tile(other) == (old self).tile(other)
  }

  claim if succeeds {
    follows(change, (old self).tile(change.spot()), @tile(change.spot()))
  }

  claim if succeeds and change is not :accepted(_) {
    every seam, _ in @measurements {
      seam.first != change.spot() and seam.second() != change.spot()
    }
  }

  claim if change is :accepted(_) {
    identical(@measurements, old @measurements) and identical(@details, old @details)
  }

  spot = change.spot()
  if not @grid.has(spot) { fail Refusal.outside_grid }

  var tile = @tile(spot)
  match change {
    :arrived(shot) => {
      latest = tile.latest_take()
      if shot.take_number <= latest { fail Refusal.old_take }
      if shot.take_number > max(max_take, latest + 1) { fail Refusal.take_too_high }
      tile.status = :unread
      tile.shot = shot
      tile.accepted = none
      tile.owes_retake = false
    }
    :retake_ordered(_) => {
      if not @has_retakes_left(spot) { fail Refusal.no_retakes_left }
      tile.status = :retake_pending
      tile.retakes += 1
      tile.owes_retake = true
    }
    :abandoned(gap) => tile.status = :abandoned(gap.reason)
    :accepted(excuse) => {
      if tile.shot?.take_number != excuse.take_number
          or tile.status is :abandoned(_) | :retake_pending {
        fail Refusal.not_current
      }

      @tiles[spot] = Tile { ..tile, accepted: excuse.reason }
      return
    }
    :restored(_) => {
      if tile.status is not :abandoned(_) { fail Refusal.not_abandoned }
      tile.status = if tile.owes_retake {
        :retake_pending
      } else if tile.shot is none {
        :missing
      } else {
        :unread
      }
    }
  }

  @replace_tile(spot, tile)
}

// No tile has become readable, and each seam has the outcome that it had, or none.
pub spec fn only_forgets(was: Layer, now: Layer) -> Bool {
  now.grid == was.grid
    and (every spot: Spot {
      if now.tile(spot).status is :readable { was.tile(spot).status is :readable }
    })
    and every seam: Seam {
      now.outcome(seam) is none or identical(now.outcome(seam), was.outcome(seam))
    }
}

pub spec fn is_allowed(layer: Layer, change: Change) -> Bool {
  was = layer.tile(change.spot())
  layer.grid.has(change.spot()) and match change {
    :arrived(shot) => {
      latest = was.shot?.take_number else 0
      shot.take_number == latest + 1 or latest < shot.take_number <= 1_000_000_000
    }
    :retake_ordered(_) => was.retakes < layer.max_retakes
    :abandoned(_) => true
    :accepted(excuse) => {
      was.shot is some(last)
        and last.take_number == excuse.take_number
        and was.status is not :abandoned(_) | :retake_pending
    }
    :restored(_) => was.status is :abandoned(_)
  }
}

pub spec fn follows(change: Change, was: Tile, now: Tile) -> Bool {
  match change {
    :arrived(shot) => now == Tile { status: :unread, shot, retakes: was.retakes, accepted: none }
    :retake_ordered(_) => {
      now.status == :retake_pending
        and now.shot == was.shot
        and now.retakes == was.retakes + 1
        and now.accepted == was.accepted
        and now.owes_retake
    }
    :abandoned(gap) => now == Tile { ..was, status: :abandoned(gap.reason) }
    :accepted(excuse) => now == Tile { ..was, accepted: excuse.reason }
    :restored(_) => now == Tile { ..was, status: now.status } and match now.status {
      :retake_pending => was.owes_retake
      :missing => not was.owes_retake and was.shot is none
      :unread => not was.owes_retake and was.shot is not none
      else => false
    }
  }
}

// Notes that a picture was read. Returns false if it was replaced or given up in the meantime.
pub fn Layer.mark_readable(edit self, shot: Shot, detail: Patches? = none) -> Bool {
  require (detail is none) == (@min_detail is none)

  claim every spot: Spot {
    @details.get(spot)
      == if result and spot == shot.spot { detail } else { (old @details).get(spot) }
  }

  // Reading an old picture never closes a gap.
  claim every spot: Spot {
    was = (old self).tile(spot)
    is_wanted = spot == shot.spot and was.status == :unread and was.shot == shot
    @tile(spot) == if is_wanted { Tile { ..was, status: :readable } } else { was }
  }

  tile = @tile(shot.spot)
  if tile.status is not :unread or tile.shot != shot { return false }
  @replace_tile(shot.spot, Tile { ..tile, status: :readable }, detail)
  true
}

// Notes that a picture's file is unusable, unless the picture is no longer wanted.
pub fn Layer.mark_unreadable(edit self, shot: Shot) {
  claim every spot: Spot {
    was = (old self).tile(spot)
    is_wanted = spot == shot.spot and was.status is :unread | :readable and was.shot == shot
    @tile(spot) == if is_wanted { Tile { ..was, status: :unreadable } } else { was }
  }

  tile = @tile(shot.spot)
  if tile.status is :unread | :readable and tile.shot == shot {
    @replace_tile(shot.spot, Tile { ..tile, status: :unreadable })
  }
}

// Keeps a measurement, unless one of its pictures was replaced while it was being made.
pub fn Layer.add_measurement(edit self, seam: Seam, measured: Measurement) {
  claim identical(@tiles, old @tiles)
  claim if @readable_shot(seam.first) == measured.first
      and @readable_shot(seam.second()) == measured.second {
    @outcome(seam) is some(kept) and identical(kept, measured.outcome)
  } else {
    identical(self, old self)
  }

  claim every other: Seam {
    other == seam or identical(@outcome(other), (old self).outcome(other))
  }

  if is_current(@tiles, seam, measured) { @measurements[seam] = measured }
}

fn is_current(tiles: Map<Spot, Tile>, seam: Seam, measured: Measurement) -> Bool {
  shows(tiles, seam.first, measured.first) and shows(tiles, seam.second(), measured.second)
}

fn shows(tiles: Map<Spot, Tile>, spot: Spot, shot: Shot) -> Bool {
  tiles.get(spot) is some(tile) and tile.status is :readable and tile.shot == shot
}

fn Layer.replace_tile(edit self, spot: Spot, tile: Tile, detail: Patches? = none) {
  proved require @grid.has(spot), tile.retakes <= @max_retakes, tile.keeps_its_retake()
  proved require (detail is not none) == (@min_detail is not none and tile.status is :readable)
  claim every other: Spot {
    @tile(other) == if other == spot { tile } else { (old self).tile(other) }
  }

  for seam in @grid.seams_of(spot) { @measurements.swap_remove(seam) }
  if detail is some(measured) { @details[spot] = measured } else { @details.swap_remove(spot) }
  @tiles[spot] = tile
}
