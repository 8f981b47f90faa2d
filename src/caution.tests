import ./fixtures { at, deliver, measure_all, measured_layer, offset_by }
import ./layer { Gap }

fn matched_row(columns: Int) -> Layer { measured_layer(1, columns, _ => offset_by(0.0, 0.0)) }

test "a match with a tile that's about to be given up vouches for nothing" {
  expect can_give_up(matched_row(5), Set.of([at(0, 2)]))
  expect not can_give_up(matched_row(5), Set.of([at(0, 2), at(0, 4)]))
  expect not can_give_up(matched_row(5), Set.of([at(0, 1)]))
}

test "one unreadable tile keeps all the exhausted ones from being given up" {
  var current = matched_row(8)
  exhausted = Set.of([at(0, 2), at(0, 5)])
  expect can_give_up(current, exhausted)

  current.mark_unreadable(fixtures.shot_of(each(exhausted.keys())))
  expect not can_give_up(current, exhausted)
}

test "a neighbor that's abandoned, or is about to be, needs no match" {
  var current = matched_row(4)
  expect can_give_up(current, Set.of([at(0, 0), at(0, 1)]))

  current.apply(:abandoned(Gap { spot: at(0, 0), reason: "dust" }))
  expect can_give_up(current, Set.of([at(0, 1)]))
}

// Every seam matches, except those of these tiles, which are featureless.
fn with_unmatched(rows: Int, columns: Int, spots: [Spot]) -> Layer {
  measured_layer(rows, columns, seam => {
    if spots.has(seam.first) or spots.has(seam.second()) {
      :featureless
    } else {
      offset_by(0.0, 0.0)
    }
  })
}

test "second looks are ordered by row and then column" {
  unmatched = [at(0, 4), at(1, 2), at(3, 0), at(3, 3)]
  expect second_looks(with_unmatched(4, 5, unmatched)) == unmatched
}

test "two unmatched tiles side by side pass as resin, until one is abandoned" {
  var current = with_unmatched(1, 4, [at(0, 2), at(0, 3)])
  expect second_looks(current) == []

  current.apply(:abandoned(Gap { spot: at(0, 3), reason: "dust" }))
  expect second_looks(current) == [at(0, 2)]
}

test "a tile with no neighbor left gets no second look" {
  expect second_looks(matched_row(1)) == []

  var current = matched_row(4)
  current.apply(:abandoned(Gap { spot: at(0, 2), reason: "dust" }))
  expect second_looks(current) == []
}

test "a retake that was ordered stands for the second look, and a take that wasn't doesn't" {
  var current = with_unmatched(1, 3, [at(0, 2)])
  is_ordered = each(true, false)
  if is_ordered { current.apply(:retake_ordered(at(0, 2))) }
  deliver(edit current, at(0, 2))
  measure_all(edit current, seam => if seam.first == at(0, 0) {
    offset_by(0.0, 0.0)
  } else {
    :featureless
  })

  expect second_looks(current) == if is_ordered { [] } else { [at(0, 2)] }
}
