import ./fixtures { at, measured_layer, offset_by }
import ./layer { Gap }

fn matched_row(columns: Int) -> Layer { measured_layer(1, columns, _ => offset_by(0.0, 0.0)) }

test "a match with a tile that's about to be given up vouches for nothing" {
  expect can_give_up(matched_row(5), Set.of([at(0, 2)]))
  expect not can_give_up(matched_row(5), Set.of([at(0, 2), at(0, 4)]))
  expect not can_give_up(matched_row(5), Set.of([at(0, 1)]))
}

test "one unreadable tile keeps all the exhausted ones from being given up" {
  var current = matched_row(8)
  exhausted = Set.of([at(0, 2), at(0, 5)])
  expect can_give_up(current, exhausted)

  current.mark_unreadable(fixtures.shot_of(each(exhausted.keys())))
  expect not can_give_up(current, exhausted)
}

test "a neighbor that's abandoned, or is about to be, needs no match" {
  var current = matched_row(4)
  expect can_give_up(current, Set.of([at(0, 0), at(0, 1)]))

  current.apply(:abandoned(Gap { spot: at(0, 0), reason: "dust" }))
  expect can_give_up(current, Set.of([at(0, 1)]))
}
