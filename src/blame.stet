// Picks the tiles that most likely explain a layer's faults.
import ./grid { Spot }
import ./layer { Layer }
import ./soundness
import ./squares

// The tiles to retake, and the suspects that have no retakes left.
pub data Suspects { to_retake: Set<Spot> = Set(), exhausted: Set<Spot> = Set() }

pub spec fn Suspects.is_empty(self) -> Bool { @to_retake.is_empty() and @exhausted.is_empty() }

pub spec fn Suspects.agrees_with_limit(self, current: Layer) -> Bool {
  (every spot in @to_retake { current.tile(spot).retakes < current.max_retakes })
    and every spot in @exhausted { current.tile(spot).retakes >= current.max_retakes }
}

pub spec fn Suspects.are_pictured(self, current: Layer) -> Bool {
  (every spot in @to_retake { is_pictured(current, spot) })
    and every spot in @exhausted { is_pictured(current, spot) }
}

// Only a tile whose picture is still wanted can be at fault, and never a gap.
spec fn is_pictured(current: Layer, spot: Spot) -> Bool {
  current.grid.has(spot) and current.tile(spot).status is :readable | :unreadable
}

spec fn can_explain(current: Layer, fault: [Spot]) -> Bool {
  not fault.is_empty() and every spot in fault { is_pictured(current, spot) }
}

// Something that's wrong, as the tiles that could have caused it.
type Fault = List<Spot>

// Takes the tile that explains the most faults, again and again, until all are explained.
pub fn find_suspects(current: Layer, tolerance: F64) -> Suspects {
  claim result.is_empty() == soundness.has_no_fault(current, tolerance)
  claim result.agrees_with_limit(current) and result.are_pictured(current)

  faults = find_faults(current, tolerance)
  passes = squares.count_passes(current, tolerance)
  var faults_of = Map<Spot, List<Int>>()
  for index, fault in faults {
    invariant faults_of.is_empty() == (index == 0)
    invariant every spot, indexes in faults_of {
      is_pictured(current, spot) and not indexes.is_empty()
    }

    for spot in fault { faults_of.get_or_insert(spot, []).push(index) }
  }

  // Among equals, a tile that hasn't been retaken yet goes first, so that a wrong guess isn't
  // repeated.
  candidates = faults_of.keys().sorted_by(spot => {
    (current.tile(spot).retakes, passes.get(spot) else 0, mean_score(current, spot))
  })

  var suspects = Suspects {}, is_explained = List.filled(faults.size, false)
  most_faults = faults_of.map((_, indexes) => indexes.size).max() else return suspects
  for needed in reverse 1..most_faults + 1 {
    invariant if suspects.is_empty() { needed > 1 and not is_explained.has(true) }

    for at, spot in candidates {
      invariant if suspects.is_empty() { (needed > 1 or at == 0) and not is_explained.has(true) }

      open = faults_of[spot].filter(index => not is_explained[index])
      if open.size < needed { continue }

      for index in open { is_explained[index] = true }
      suspects.add(current, spot, open.flat_map(index => faults[index]), passes)
    }
  }

  suspects
}

// An innocent tile between two bad ones can look worse than either. So before a suspect counts as
// exhausted, each tile that shares its faults gets one retake, unless a square vouches for it.
fn Suspects.add(edit self, current: Layer, spot: Spot, others: [Spot], passes: Map<Spot, Int>) {
  proved require is_pictured(current, spot), every other in others { is_pictured(current, other) }
  claim not @is_empty()
  claim if (old self).are_pictured(current) { @are_pictured(current) }
  claim if (old self).agrees_with_limit(current) { @agrees_with_limit(current) }

  if current.has_retakes_left(spot) {
    @to_retake.add(spot)
    return
  }

  untried = others.filter(other => {
    current.tile(other).retakes == 0 and current.has_retakes_left(other) and not passes.has(other)
  })

  if untried.is_empty() { @exhausted.add(spot) } else { @to_retake.extend(untried) }
}

fn find_faults(current: Layer, tolerance: F64) -> List<Fault> {
  claim result.is_empty() == soundness.has_no_fault(current, tolerance)
  claim every fault in result { can_explain(current, fault) }

  unreadable_tiles(current)
    + failed_squares(current, tolerance)
    + mismatches(current)
    + blank_layer(current)
}

fn unreadable_tiles(current: Layer) -> List<Fault> {
  claim result.is_empty() == soundness.has_no_unreadable_tile(current)
  claim every fault in result { can_explain(current, fault) }

  current.grid.spots().filter(spot => current.tile(spot).status is :unreadable).map(spot => [spot])
}

fn failed_squares(current: Layer, tolerance: F64) -> List<Fault> {
  claim result.is_empty() == soundness.has_no_failed_square(current, tolerance)
  claim every fault in result { can_explain(current, fault) }

  all_squares = current.grid.squares()
  var faults = List<Fault>()
  for at, square in all_squares {
    invariant faults.is_empty()
      == every done in all_squares[..at] { not soundness.is_failed(current, done, tolerance) }

    if squares.check_square(current, square, tolerance) is :failed { faults.push(square.spots()) }
  }

  faults
}

fn mismatches(current: Layer) -> List<Fault> {
  claim result.is_empty() == soundness.has_no_mismatch(current)
  claim every fault in result { can_explain(current, fault) }

  seams = current.grid.seams()
  var faults = List<Fault>()
  for at, seam in seams {
    invariant faults.is_empty()
      == every done in seams[..at] { current.outcome(done) is not some(:mismatched(_)) }

    if current.outcome(seam) is some(:mismatched(culprit)) {
      faults.push(match culprit {
        :first => [seam.first]
        :second => [seam.second()]
        :either => [seam.first, seam.second()]
      })
    }
  }

  faults
}

// A layer with no features anywhere is what a dead beam or detector gives.
fn blank_layer(current: Layer) -> List<Fault> {
  claim result.is_empty() == not soundness.is_blank(current)
  claim every fault in result { can_explain(current, fault) }

  measured = current.grid.seams().filter(seam => current.outcome(seam) is not none)
  if not measured.all(seam => current.outcome(seam) is some(:featureless)) { return [] }

  var blank = Set<Spot>()
  for at, seam in measured {
    invariant blank.is_empty() == (at == 0)
    invariant every spot in blank { is_pictured(current, spot) }

    blank.add(seam.first)
    blank.add(seam.second())
  }

  blank.keys().map(spot => [spot])
}

// A distorted tile tends to correlate less with its neighbors. One with no match scores 0.
fn mean_score(current: Layer, spot: Spot) -> F64 {
  offsets = current.grid.seams_of(spot).filter_map(seam => squares.matched_offset(current, seam))
  if offsets.is_empty() { 0.0 } else { offsets.sum(offset => offset.score) / F64(offsets.size) }
}
