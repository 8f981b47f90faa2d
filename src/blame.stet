// Picks the tiles that most likely explain a layer's faults.
import ./grid { Spot }
import ./layer { Layer }
import ./squares

// The tiles to retake, and the suspects that have no retakes left.
pub data Suspects { to_retake: Set<Spot> = Set(), exhausted: Set<Spot> = Set() }

// Something that's wrong, as the tiles that could have caused it.
type Fault = List<Spot>

// Takes the tile that explains the most faults, again and again, until all are explained.
pub fn find_suspects(current: Layer, tolerance: F64) -> Suspects {
  faults = find_faults(current, tolerance)
  passes = squares.count_passes(current, tolerance)
  var faults_of = Map<Spot, List<Int>>()
  for index, fault in faults {
    for spot in fault { faults_of.get_or_insert(spot, []).push(index) }
  }

  // Among equals, a tile that hasn't been retaken yet goes first, so that a wrong guess isn't
  // repeated.
  candidates = faults_of.keys().sorted_by(spot => {
    (current.tile(spot).retakes, passes.get(spot) else 0, mean_score(current, spot))
  })

  var suspects = Suspects {}, is_explained = List.filled(faults.size, false)
  most_faults = faults_of.map((_, indexes) => indexes.size).max() else return suspects
  for needed in reverse 1..=most_faults {
    for spot in candidates {
      open = faults_of[spot].filter(index => not is_explained[index])
      if open.size < needed { continue }

      for index in open { is_explained[index] = true }
      suspects.add(current, spot, open.flat_map(index => faults[index]), passes)
    }
  }

  suspects
}

// An innocent tile between two bad ones can look worse than either. So before a suspect counts as
// exhausted, each tile that shares its faults gets one retake, unless a square vouches for it.
fn Suspects.add(edit self, current: Layer, spot: Spot, others: [Spot], passes: Map<Spot, Int>) {
  if current.has_retakes_left(spot) {
    @to_retake.add(spot)
    return
  }

  untried = others.filter(other => {
    current.tile(other).retakes == 0 and current.has_retakes_left(other) and not passes.has(other)
  })

  if untried.is_empty() { @exhausted.add(spot) } else { @to_retake.extend(untried) }
}

fn find_faults(current: Layer, tolerance: F64) -> List<Fault> {
  var faults = List<Fault>()
  for spot in current.grid.spots() {
    if current.tile(spot).status is :unreadable { faults.push([spot]) }
  }

  for square in current.grid.squares() {
    if squares.check_square(current, square, tolerance) is :failed { faults.push(square.spots()) }
  }

  measured = current.grid.seams().filter(seam => current.outcome(seam) is not none)
  for seam in measured {
    if current.outcome(seam) is some(:mismatched(culprit)) {
      faults.push(match culprit {
        :first => [seam.first]
        :second => [seam.second()]
        :either => [seam.first, seam.second()]
      })
    }
  }

  // A layer with no features anywhere is what a dead beam or detector gives.
  if measured.all(seam => current.outcome(seam) is some(:featureless)) {
    for spot in Set.of(measured.flat_map(seam => [seam.first, seam.second()])) {
      faults.push([spot])
    }
  }

  faults
}

// A distorted tile tends to correlate less with its neighbors. One with no match scores 0.
fn mean_score(current: Layer, spot: Spot) -> F64 {
  offsets = current.grid.seams_of(spot).filter_map(seam => squares.matched_offset(current, seam))
  if offsets.is_empty() { 0.0 } else { offsets.sum(offset => offset.score) / F64(offsets.size) }
}
