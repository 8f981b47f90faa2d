// Tiles whose files are missing, cut short, too large or hung.
import server/scenarios
import ../fixtures { at }
import ../main { with_machine }
import ../messages { abandon, abandoned, ask, cut, restore, restored, retake, tile, waiting }
import ./rig { exchange, start_worker }
import ./samples { Sample, shoot_sample, small }
import ./shots { good_picture, middle, shoot, shoot_around, shoot_flawed, shoot_well, spots }

test "a missing or truncated file costs a retake, which a restored tile still owes" with scenarios {
  (row, truncated, missing) = (small(1, 4), at(0, 0), at(0, 3))
  with_machine(() => {
    var input = [tile(1, missing)] + shoot_sample(:wide, 1, [at(0, 2), at(0, 1)])
    input += shoot(1, truncated, 1, Sample.wide.picture(truncated)[..900])
    ended = row.run("", input)
    expect ended.stderr.contains("0-0-1.pgm")
    expect ended.transcript()
      == (1, [waiting(1, row.grid.spots()), retake(1, truncated), retake(1, missing)])

    input = [abandon(1, truncated, "typo"), ask(1), restore(1, truncated), ask(1)]
    expect row.run("", input).transcript()
      == (
        1,
        [
          waiting(1, [truncated, missing], 2),
          abandoned(1, truncated, "typo"),
          waiting(1, [missing], 2),
          restored(1, truncated),
          waiting(1, [truncated, missing], 2),
        ],
      )
  })
}

test "a neighbor whose file has gone is retaken too" with scenarios {
  with_machine(() => {
    process = start_worker()
    _ = exchange(process, shoot_flawed(:blank))
    scenarios.remove_file("in/1-1-1.pgm")
    expect exchange(process, shoot_well(1, [middle], 2)) == [retake(1, at(1, 1))]
    expect process.stderr().contains("can't use")
    expect exchange(process, shoot_well(1, [at(1, 1)], 2)) == [cut(1)]
  })
}

test "a file that's larger than a tile can be isn't read into memory" with scenarios {
  with_machine(() => {
    process = start_worker()
    padded = concat([good_picture(1, middle), List.filled(80_000, u8(0))])
    expect exchange(process, shoot_around(padded)) == [retake(1, middle)]
    expect process.stderr().contains("too large")
  })
}

test "a file that can't be read in 30 seconds costs a retake" with scenarios {
  with_machine(() => {
    process = start_worker()
    lines = shoot_well(1, spots)
    scenarios.set_disk_fault(:stalled("in/0-1-1.pgm"))
    expect exchange(process, lines, 29s) == []
    expect exchange(process, [], 2s) == [retake(1, middle)]
    scenarios.set_disk_fault(:ok)
  })
}

test "a comparison that hangs holds up the cut, but not the other jobs" with scenarios {
  with_machine(() => {
    process = start_worker()
    expect exchange(process, shoot_flawed(:blank)) == [retake(1, middle)]

    // The new picture is compared with three neighbors, whose files are read again.
    lines = shoot_well(1, [middle], 2)
    scenarios.remove_file("in/1-1-1.pgm")
    scenarios.set_disk_fault(:stalled("in/0-0-1.pgm"))
    expect exchange(process, lines, 1s) == []
    expect process.stderr().contains("1-1-1.pgm")
    expect exchange(process, shoot_well(1, [at(1, 1)], 2), 1s) == []

    scenarios.set_disk_fault(:ok)
    expect exchange(process, []) == [cut(1)]
  })
}
