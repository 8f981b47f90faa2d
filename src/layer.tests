import ./fixtures { at, deliver, measure_all, measured_layer, offset_by, shot_of }

fn perfect_layer() -> Layer { measured_layer(3, 3, _ => offset_by(0.0, 0.0)) }

fn Layer.is_cleared(self) -> Bool { @clearance() is not none }

test "a missing tile blocks the cut until it's abandoned" {
  var current = Layer.new(1, Grid { rows: 1, columns: 2 }, 2)
  deliver(edit current, at(0, 0))
  expect current.awaited() == [at(0, 1)]
  expect not current.is_cleared() and not current.is_settled()

  current.apply(:abandoned(Gap { spot: at(0, 1), reason: "dust" }))
  expect current.is_cleared() and current.is_settled()
}

test "a retake blocks the cut until its picture has been read" {
  var current = perfect_layer()
  current.apply(:retake_ordered(at(1, 1)))
  expect not current.mark_readable(shot_of(at(1, 1)))
  expect current.apply(:arrived(shot_of(at(1, 1)))) fails Refusal.old_take
  expect not current.is_cleared()

  current.apply(:arrived(shot_of(at(1, 1), 2)))
  expect not current.is_cleared()
  expect current.mark_readable(shot_of(at(1, 1), 2))
  expect current.is_cleared() and not current.is_settled()

  measure_all(edit current, _ => :featureless)
  expect current.is_settled()
}

test "any change to a tile drops its offsets, and no others" {
  var current = perfect_layer()
  spot = each(current.grid.spots())
  changes: List<Change> = [
    :retake_ordered(spot),
    :arrived(shot_of(spot, 2)),
    :abandoned(Gap { spot, reason: "torn" }),
  ]
  current.apply(each(changes))
  for seam in current.grid.seams() {
    expect (current.outcome(seam) is none) == (seam.first == spot or seam.second() == spot)
  }
}

test "results for the old picture are ignored after a retake" {
  var current = perfect_layer()
  seam = Seam { first: at(0, 0), direction: :right }
  late = Measurement { first: shot_of(at(0, 0)), second: shot_of(at(0, 1)), outcome: :featureless }
  retaken = each(at(0, 0), at(0, 1))
  deliver(edit current, retaken)
  current.add_measurement(seam, late)
  current.mark_unreadable(shot_of(retaken))
  expect current.outcome(seam) is none
  expect current.tile(retaken).status == :readable
}

test "a file that turns out to be unreadable blocks the cut" {
  var current = perfect_layer()
  current.mark_unreadable(shot_of(at(2, 2)))
  expect current.is_settled() and not current.is_cleared()
}

test "retakes are limited, and tiles have to be in the grid" {
  var current = perfect_layer()
  for _ in 0..2 {
    current.apply(:retake_ordered(at(0, 0)))
    deliver(edit current, at(0, 0))
  }

  expect current.apply(:retake_ordered(at(0, 0))) fails Refusal.no_retakes_left
  expect current.apply(:arrived(shot_of(each(at(3, 0), at(0, 3))))) fails Refusal.outside_grid
}

test "restoring keeps the tile's picture, retakes and acceptance, and changes no other tile" {
  var current = perfect_layer()
  spot = at(1, 1)
  current.apply(:retake_ordered(spot))
  deliver(edit current, spot)
  for accepted in [spot, at(0, 1)] {
    take_number = current.tile(accepted).latest_take()
    current.apply(:accepted(Excuse { spot: accepted, take_number, reason: "a fold" }))
  }

  for gap in [spot, at(1, 0)] { current.apply(:abandoned(Gap { spot: gap, reason: "torn" })) }

  others = current.grid.spots().filter(other => other != spot)
  were = others.map(other => current.tile(other))
  current.apply(:restored(spot))
  expect current.tile(spot)
    == Tile { status: :unread, shot: shot_of(spot, 2), retakes: 1, accepted: "a fold" }
  expect others.map(other => current.tile(other)) == were
  expect not current.is_cleared() and not current.is_settled()
}
