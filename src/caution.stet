// Rules for what the pixels can't settle. They go by which tiles have matched their neighbors.
import ./grid { Spot }
import ./layer { Layer }
import ./soundness { are_matched, are_neighbors, is_abandoned }
import ./squares

// A file that can't be read says nothing about the specimen. And a gap drops its seams, which may
// be all that showed its neighbors to be bad, so each one that's left has to match another that's
// left.
pub fn can_give_up(current: Layer, exhausted: Set<Spot>) -> Bool {
  proved require every spot in exhausted { current.grid.has(spot) }
  claim result == soundness.can_spare(current, exhausted)

  exhausted.all(spot => {
    current.tile(spot).status is :readable and neighbors_left(current, spot).all(neighbor => {
      exhausted.has(neighbor) or matches_another(current, neighbor, exhausted)
    })
  })
}

fn matches_another(current: Layer, spot: Spot, excluded: Set<Spot>) -> Bool {
  proved require current.grid.has(spot)
  claim result == soundness.keeps_a_match(current, excluded, spot)

  partners(current, spot).any(partner => not excluded.has(partner))
}

fn neighbors_left(current: Layer, spot: Spot) -> List<Spot> {
  proved require current.grid.has(spot)
  claim every other: Spot {
    result.has(other)
      == (are_neighbors(current.grid, spot, other) and not is_abandoned(current, other))
  }

  current.grid.seams_of(spot)
    .map(seam => seam.across_from(spot))
    .filter(neighbor => current.tile(neighbor).status is not :abandoned(_))
}

// Lists the neighbors that the tile matched. None is abandoned, since a gap has no offsets.
fn partners(current: Layer, spot: Spot) -> List<Spot> {
  proved require current.grid.has(spot)
  claim every other: Spot { result.has(other) == are_matched(current, spot, other) }
  claim every partner in result { not is_abandoned(current, partner) }

  current.grid.seams_of(spot)
    .filter(seam => squares.matched_offset(current, seam) is not none)
    .map(seam => seam.across_from(spot))
}
