import ./fixtures { at, deliver, measure_all, measured_layer, offset_by }
import ./grid { Seam }
import ./layer { Outcome }

const tolerance = 2.0

// Each bad tile was drifting while it was scanned, so that its top and bottom disagree.
fn with_drift(seam: Seam, bad: [Spot]) -> Outcome {
  drift =
    [seam.first, seam.second()].filter(spot => bad.has(spot)).sum(spot => 3.0.powi(spot.column + 1))
  offset_by(if seam.direction is :down { drift } else { 0.0 }, 0.0)
}

fn retakes(spots: [Spot]) -> Suspects { Suspects { to_retake: Set.of(spots) } }

// Retakes suspects until there's none to retake. A retake mends a tile only if `is_curable`.
fn retake_rounds(
  rows: Int,
  columns: Int,
  take bad: List<Spot>,
  is_curable: Bool,
) -> (List<Spot>, Suspects) {
  var current = measured_layer(rows, columns, seam => with_drift(seam, bad))
  var retaken = List<Spot>()
  loop {
    suspects = find_suspects(current, tolerance)
    if suspects.to_retake.is_empty() { return (retaken, suspects) }

    for spot in suspects.to_retake {
      current.apply(:retake_ordered(spot))
      deliver(edit current, spot)
      retaken.push(spot)
      if is_curable { bad.retain(other => other != spot) }
    }

    measure_all(edit current, seam => with_drift(seam, bad))
  }
}

test "a sound layer has no suspects" {
  expect find_suspects(measured_layer(each(1..4), each(1..4), _ => offset_by(1.0, 0.0)), tolerance)
    == Suspects {}
}

test "one distorted tile is singled out, wherever it is" {
  bad = at(each(0..4), each(0..4))
  expect retake_rounds(4, 4, [bad], true) == ([bad], Suspects {})
}

test "a tile that stays bad uses up its own retakes, and not its neighbors'" {
  bad = at(2, 2)
  expect retake_rounds(5, 5, [bad], false) == ([bad, bad], Suspects { exhausted: Set.of([bad]) })
}

test "two bad tiles are both mended, even if the one between them looks worse" {
  (retaken, left) = retake_rounds(3, 3, [at(1, 0), at(1, 2)], true)
  expect retaken.has(at(1, 0)) and retaken.has(at(1, 2))
  expect left == Suspects {}
}

test "retakes always end, within the limit" (marks: [Bool; 12], is_curable: Bool) {
  bad = List.filled_by(12, i => at(i / 4, i % 4)).filter(spot => marks[spot.row * 4 + spot.column])
  (retaken, _) = retake_rounds(3, 4, bad, is_curable)
  expect retaken.all(spot => retaken.count(other => other == spot) <= 2)
}

test "a tile that matches none of its neighbors is retaken, even with no squares" {
  bad = at(0, 2)
  current = measured_layer(each(1, 3), 5, seam => {
    if seam.first == bad or seam.second() == bad {
      :mismatched(:either)
    } else {
      offset_by(0.0, 0.0)
    }
  })

  expect find_suspects(current, tolerance) == retakes([bad])
}

test "a blank tile and an unreadable one are retaken" {
  expect find_suspects(measured_layer(1, 2, _ => :mismatched(:first)), tolerance)
    == retakes([at(0, 0)])
  expect find_suspects(measured_layer(1, 2, _ => :mismatched(:second)), tolerance)
    == retakes([at(0, 1)])

  var current = measured_layer(2, 2, _ => offset_by(0.0, 0.0))
  current.mark_unreadable(fixtures.shot_of(at(1, 0)))
  expect find_suspects(current, tolerance) == retakes([at(1, 0)])
}

test "bare resin costs no retakes, unless the whole layer is bare" {
  partly = measured_layer(3, 3, seam => if seam.first.row == 0 {
    offset_by(0.0, 0.0)
  } else {
    :featureless
  })

  expect find_suspects(partly, tolerance) == Suspects {}

  wholly = measured_layer(2, 2, _ => :featureless)
  expect find_suspects(wholly, tolerance) == retakes(wholly.grid.spots())
}
