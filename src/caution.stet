// Rules for what the pixels can't settle. They go by which tiles have matched their neighbors.
import ./grid { Spot }
import ./layer { Layer }
import ./soundness { are_matched, is_abandoned }
import ./squares

// A file that can't be read says nothing about the specimen. And a gap drops its seams, which may
// be all that showed its neighbors to be bad, so each one that's left has to match another that's
// left.
pub fn can_give_up(current: Layer, exhausted: Set<Spot>) -> Bool {
  proved require every spot in exhausted { current.grid.has(spot) }
  claim result == soundness.can_spare(current, exhausted)

  exhausted.all(spot => {
    current.tile(spot).status is :readable and neighbors_left(current, spot).all(neighbor => {
      exhausted.has(neighbor) or matches_another(current, neighbor, exhausted)
    })
  })
}

fn matches_another(current: Layer, spot: Spot, excluded: Set<Spot>) -> Bool {
  proved require current.grid.has(spot)
  claim result == soundness.keeps_a_match(current, excluded, spot)

  partners(current, spot).any(partner => not excluded.has(partner))
}

// Lists the tiles to retake before a cut, row by row. In fine or noisy tissue, a bad tile's seams
// look featureless, so the only sign of it is that its neighbors match something and it doesn't.
pub fn second_looks(current: Layer) -> List<Spot> {
  claim every spot: Spot {
    result.has(spot) == soundness.is_owed_second_look(current, spot)
  }

  spots = current.grid.spots()
  var owed = List<Spot>()
  for at, spot in spots {
    invariant every other: Spot {
      owed.has(other) == (spots[..at].has(other) and soundness.is_owed_second_look(current, other))
    }

    if needs_second_look(current, spot) { owed.push(spot) }
  }

  owed
}

fn needs_second_look(current: Layer, spot: Spot) -> Bool {
  proved require current.grid.has(spot)
  claim result == soundness.is_owed_second_look(current, spot)

  tile = current.tile(spot)
  if tile.status is :abandoned(_) or tile.retakes > 0 or not current.has_retakes_left(spot) {
    return false
  }

  if has_match(current, spot) { return false }

  neighbors = neighbors_left(current, spot)
  prove if neighbors.first() is some(first) { soundness.is_neighbor_left(current, spot, first) }
  not neighbors.is_empty() and neighbors.all(neighbor => has_match(current, neighbor))
}

fn has_match(current: Layer, spot: Spot) -> Bool {
  proved require current.grid.has(spot)
  claim result == soundness.has_match(current, spot)

  not partners(current, spot).is_empty()
}

fn neighbors_left(current: Layer, spot: Spot) -> List<Spot> {
  proved require current.grid.has(spot)
  claim every other: Spot {
    result.has(other) == soundness.is_neighbor_left(current, spot, other)
  }

  current.grid.seams_of(spot)
    .map(seam => seam.across_from(spot))
    .filter(neighbor => current.tile(neighbor).status is not :abandoned(_))
}

// Lists the neighbors that the tile matched. None is abandoned, since a gap has no offsets.
fn partners(current: Layer, spot: Spot) -> List<Spot> {
  proved require current.grid.has(spot)
  claim every other: Spot { result.has(other) == are_matched(current, spot, other) }
  claim every partner in result { not is_abandoned(current, partner) }

  current.grid.seams_of(spot)
    .filter(seam => squares.matched_offset(current, seam) is not none)
    .map(seam => seam.across_from(spot))
}
