// Tiles that have lost detail since the layer before, with --min-detail.
import server/scenarios { read_file }
import ../fixtures { at, photograph }
import ../main { with_machine }
import ../messages {
  abandon, abandoned, ask, cut, faded_retake, faded_stuck, retake, stuck, waiting,
}
import ./rig {
  details_kept, exchange, record_text, refusal, said_so_far, saved_record, sized, start_worker,
  usual,
}
import ./samples { corners, shoot_sample, square }
import ./shots {
  Flaw, even_gray, middle, others, shoot, shoot_at, shoot_faint_middle, spots,
  worker_at_second_layer,
}

test "without the option, no tile is compared" with scenarios {
  with_machine(() => {
    expect exchange(worker_at_second_layer(""), shoot_faint_middle(2)) == [cut(2)]
    expect details_kept(2).all(kept => kept is none)
  })
}

test "at --min-detail 0, each record after the first says how much detail was kept" with scenarios {
  with_machine(() => {
    process = worker_at_second_layer("--min-detail 0")
    expect exchange(process, shoot_faint_middle(2)) == [cut(2)]
    expect exchange(process, shoot_at(:half, 3, spots)) == [cut(3)]
    expect details_kept(1).all(kept => kept is none)
    expect details_kept(2) == [100, 25, 100, 100, 100, 100]

    // The faint tile had under half of its layer's median detail, so none of its patches is
    // watched.
    expect details_kept(3) == [25, none, 25, 25, 25, 25]
  })
}

test "a tile is faded only below --min-detail" with scenarios {
  (percent, expected) =
    each((25, cut(2)), (26, faded_retake(2, middle)), (100, faded_retake(2, middle)))
  with_machine(() => {
    process = worker_at_second_layer("--min-detail {percent}")
    expect exchange(process, shoot_faint_middle(2)) == [expected]
  })
}

test "a whole layer out of focus is retaken, row by row" with scenarios {
  with_machine(() => {
    process = worker_at_second_layer("--min-detail 50")
    blurred = spots.reversed().flat_map(spot => shoot(2, spot, 1, photograph((x, y) => {
      [0, 1, 2, 3, 4, 5, 6, 7, 8].sum(i => even_gray(spot, x + i % 3 - 1, y + i / 3 - 1)) / 9
    })))

    expect exchange(process, blurred) == spots.map(spot => faded_retake(2, spot))
    expect exchange(process, shoot_at(:full, 2, spots, 2)) == [cut(2)]
    expect saved_record(2).tiles.all(tile => tile.retakes == 1 and tile.detail_kept == 100)
  })
}

test "a tile with a black middle is retaken, even in a grid of one" with scenarios {
  (single, corner) = (sized(1, 1), at(0, 0))
  holed =
    photograph((x, y) => if 18 <= x < 54 and 16 <= y < 48 { 0 } else { even_gray(corner, x, y) })
  with_machine(() => {
    expect single.run("--min-detail 1", shoot_at(:full, 1, [corner])).replies() == (0, [cut(1)])
    expect single.run("--min-detail 1", shoot(2, corner, 1, holed)).replies()
      == (1, [faded_retake(2, corner)])
  })
}

test "faded tiles come first, and other faults wait for a later round" with scenarios {
  (corner, rest) = (others[0], others[1..])
  with_machine(() => {
    process = worker_at_second_layer("--min-detail 50")
    broken = shoot(2, corner, 1, Flaw.truncated.picture())
    expect exchange(process, broken + shoot_at(:half, 2, [middle]) + shoot_at(:full, 2, rest))
      == [faded_retake(2, middle)]
    expect exchange(process, shoot_at(:full, 2, [middle], 2)) == [retake(2, corner)]
  })
}

test "faded tiles are stuck only when none has a retake left, and aren't given up" with scenarios {
  corner = at(1, 0)
  with_machine(() => {
    process = worker_at_second_layer("--min-detail 50 --max-retakes 1 --max-abandoned 5")
    expect exchange(process, shoot_faint_middle(2)) == [faded_retake(2, middle)]
    expect exchange(process, shoot_at(:half, 2, [corner, middle], 2))
      == [faded_retake(2, corner, 3)]

    both = faded_stuck(2, [middle, corner])
    expect exchange(process, shoot_at(:half, 2, [corner], 3)) == [both]
    expect exchange(process, [ask(2)]) == [both]

    expect exchange(process, shoot_at(:full, 2, [corner], 4)) == [faded_stuck(2, [middle])]
    expect exchange(process, [abandon(2, middle)]) == [abandoned(2, middle), cut(2)]
  })
}

test "a faded tile whose next file is unusable is stuck for that, and not for fading"
    with scenarios {
  with_machine(() => {
    process = worker_at_second_layer("--min-detail 50 --max-retakes 0")
    expect exchange(process, shoot_faint_middle(2)) == [faded_stuck(2, [middle])]
    expect exchange(process, shoot(2, middle, 2, Flaw.truncated.picture())) == [stuck(2, [middle])]
    expect exchange(process, [ask(2)]) == [stuck(2, [middle])]
  })
}

// Leaves the second layer stuck with a faded tile, and cuts the power.
fn stop_at_faded_layer() {
  process = worker_at_second_layer("--max-retakes 0 --min-detail 50")
  expect exchange(process, shoot_faint_middle(2)) == [faded_stuck(2, [middle])]
  scenarios.power_loss()
}

test "a restart in the middle of a layer judges it by the new --min-detail" with scenarios {
  (percent, expected) = each((26, faded_stuck(2, [middle])), (25, cut(2)), (0, cut(2)))
  with_machine(() => {
    stop_at_faded_layer()
    expect said_so_far(start_worker("--max-retakes 0 --min-detail {percent}"))[1..] == [expected]
  })
}

test "a restart that forgets --min-detail is refused, and changes nothing" with scenarios {
  with_machine(() => {
    stop_at_faded_layer()
    journal_before = read_file("out/journal.jsonl")
    for _ in 0..2 {
      expect usual.run("--max-retakes 0", [ask(2)]) == refusal(
        "can't use out: --min-detail can be dropped only between layers, "
          + "but --min-detail 0 lets the faded tiles pass"
      )
      expect read_file("out/journal.jsonl") == journal_before
    }

    expect record_text(2) is none
  })
}

test "--min-detail 0 lets a faded layer pass, and the option can be dropped after it"
    with scenarios {
  with_machine(() => {
    expect square.run("--min-detail 50", shoot_sample(:patterned, 1, corners)).transcript()
      == (0, [waiting(1, corners), cut(1)])
    expect square.run("--min-detail 50 --max-retakes 0", shoot_sample(:dim, 2, corners))
        .transcript()
      == (1, [waiting(2, corners), faded_stuck(2, corners)])
    expect square.run("--min-detail 0 --max-retakes 0").transcript()
      == (0, [waiting(2, []), cut(2)])

    // This layer is finished without the option, so the next has no references to fade from.
    expect square.run("", shoot_sample(:clear, 3, corners)).transcript()
      == (0, [waiting(3, corners), cut(3)])
    expect square.run("--min-detail 50", shoot_sample(:dimmer, 4, corners)).transcript()
      == (0, [waiting(4, corners), cut(4)])
  })
}
