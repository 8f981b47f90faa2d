import ./fixtures { at, measured_layer, offset_by, small_frame }
import ./layer { Gap }

fn record_for(current: Layer) -> Record {
  record_of(current.clearance() else panic("the layer has no gaps"), small_frame, 2.0)
}

test "a record has each tile's position, and each seam's offset" {
  expect json.encode(record_for(measured_layer(1, 2, _ => offset_by(1.234, -0.001))))
    == `{"layer":1,"tiles":[`
      + `{"row":0,"column":0,"x":-0.62,"y":0,"placed_by":"seam","group":0,"file":"0-0-1.pgm","take":1,"retakes":0},`
      + `{"row":0,"column":1,"x":48.62,"y":0,"placed_by":"seam","group":0,"file":"0-1-1.pgm","take":1,"retakes":0}`
      + `],"seams":[{"row":0,"column":0,"direction":"right","outcome":"matched","x":1.23,"y":0,"score":0.9}]}`
}

test "a record says which tiles were abandoned, and how the rest were placed" {
  var current = measured_layer(2, 3, _ => offset_by(0.0, 0.0))
  current.apply(:abandoned(Gap { spot: at(0, 2), reason: "torn" }))
  record = record_for(current)
  expect record.tiles.map(tile => tile.abandoned) == [none, none, "torn", none, none, none]
  expect record.tiles.map(tile => tile.placed_by.name).join(" ")
    == "square square stage square square seam"
  expect record.seams.count(seam => seam.outcome is :unmeasured) == 2
}

test "a featureless seam is recorded as one, and supports no position" {
  record = record_for(
    measured_layer(2, 2, seam => if seam.first == at(0, 0) and seam.direction is :right {
      offset_by(2.0, 0.0)
    } else {
      :featureless
    })
  )

  expect record.seams.map(seam => seam.outcome)
    == [:matched, :featureless, :featureless, :featureless]
  expect record.seams[1..].all(seam => seam.x is none and seam.y is none and seam.score is none)
  expect record.tiles.map(tile => tile.placed_by) == [:seam, :seam, :stage, :stage]
  expect record.tiles.map(tile => (tile.x, tile.y))
    == [(-1.0, 0.0), (49.0, 0.0), (0.0, 40.0), (48.0, 40.0)]
  expect Set.of(record.tiles.map(tile => tile.group)).size == 3
}
