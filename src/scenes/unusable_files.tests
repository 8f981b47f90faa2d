// Tiles whose files are missing, too large or hung.
import server/scenarios
import ../fixtures { at }
import ../main { with_machine }
import ../messages { cut, retake }
import ./rig { exchange, start_worker }
import ./shots { good_picture, middle, shoot_around, shoot_flawed, shoot_well, spots }

test "a neighbor whose file has gone is retaken too" with scenarios {
  with_machine(() => {
    process = start_worker()
    _ = exchange(process, shoot_flawed(:blank))
    scenarios.remove_file("in/1-1-1.pgm")
    expect exchange(process, shoot_well(1, [middle], 2)) == [retake(1, at(1, 1))]
    expect process.stderr().contains("can't use")
    expect exchange(process, shoot_well(1, [at(1, 1)], 2)) == [cut(1)]
  })
}

test "a file that's larger than a tile can be isn't read into memory" with scenarios {
  with_machine(() => {
    process = start_worker()
    padded = concat([good_picture(1, middle), List.filled(80_000, u8(0))])
    expect exchange(process, shoot_around(padded)) == [retake(1, middle)]
    expect process.stderr().contains("too large")
  })
}

test "a file that can't be read in 30 seconds costs a retake" with scenarios {
  with_machine(() => {
    process = start_worker()
    lines = shoot_well(1, spots)
    scenarios.set_disk_fault(:stalled("in/0-1-1.pgm"))
    expect exchange(process, lines, 29s) == []
    expect exchange(process, [], 2s) == [retake(1, middle)]
    scenarios.set_disk_fault(:ok)
  })
}

test "a comparison that hangs holds up the cut, but not the other jobs" with scenarios {
  with_machine(() => {
    process = start_worker()
    expect exchange(process, shoot_flawed(:blank)) == [retake(1, middle)]

    // The new picture is compared with three neighbors, whose files are read again.
    lines = shoot_well(1, [middle], 2)
    scenarios.remove_file("in/1-1-1.pgm")
    scenarios.set_disk_fault(:stalled("in/0-0-1.pgm"))
    expect exchange(process, lines, 1s) == []
    expect process.stderr().contains("1-1-1.pgm")
    expect exchange(process, shoot_well(1, [at(1, 1)], 2), 1s) == []

    scenarios.set_disk_fault(:ok)
    expect exchange(process, []) == [cut(1)]
  })
}
