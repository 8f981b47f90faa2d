// When a cut is sent, and what's on the disk by then.
import server/scenarios
import ../fixtures { at }
import ../main { with_machine }
import ../messages { abandon, abandoned, ask, cut, refused, retake, waiting }
import ./rig { exchange, said_so_far, saved_record, start_worker, usual }
import ./samples { shoot_sample, small }
import ./shots { expect_true_positions, middle, others, shoot_flawed, shoot_well, spots }

test "layer after layer is placed, recorded and cut" with scenarios {
  with_machine(() => {
    process = start_worker()
    expect said_so_far(process) == [waiting(1, spots)]
    for number in 1..=3 {
      expect exchange(process, shoot_well(number, spots[1..])) == []
      expect exchange(process, shoot_well(number, spots[..1])) == [cut(number)]
      expect_true_positions(number)
    }

    process.close_input()
    expect process.wait_for_exit(1m) == 0
  })
}

test "input that ends in the middle of a layer gets no cut" with scenarios {
  with_machine(() => {
    ended = usual.run("", shoot_well(1, spots[1..]))
    expect ended.replies() == (1, [])
    expect ended.stderr == "seams: the input ended before layer 1 was finished\n"
  })
}

test "an abandoned retake is in the record that precedes the cut" with scenarios {
  with_machine(() => {
    process = start_worker()
    _ = exchange(process, shoot_flawed(:blank))
    expect exchange(process, [abandon(1, middle)]) == [abandoned(1, middle), cut(1)]
    expect saved_record(1).tiles[1].abandoned == "debris"
  })
}

test "a cut is repeated only on request, and only until the next layer begins" with scenarios {
  with_machine(() => {
    expect exchange(start_worker(), shoot_well(1, spots)) == [cut(1)]
    scenarios.power_loss()

    process = start_worker()
    expect said_so_far(process) == [waiting(2, spots)]
    expect exchange(process, [ask(1)]) == [cut(1)]
    expect exchange(process, [ask(2)]) == [waiting(2, spots)]
    expect exchange(process, [ask(3)]) == [refused(3, "the current layer is 2")]
    expect exchange(process, shoot_well(2, [middle]) + [ask(1)])
      == [refused(5, "the current layer is 2")]
  })
}

test "a failed square is mended and its cut repeated, over three runs" with scenarios {
  (nine, center, tolerance) = (small(3, 3), at(1, 1), "--tolerance 0.4")
  places = nine.grid.spots()
  with_machine(() => {
    var input = places.flat_map(
      spot => shoot_sample(if spot == center { :sheared } else { :wide }, 1, [spot])
    )
    expect nine.run(tolerance, input).transcript() == (1, [waiting(1, places), retake(1, center)])
    expect nine.run(tolerance, shoot_sample(:wide, 1, [center], 2)).transcript()
      == (0, [waiting(1, [center], 2), cut(1)])

    input = [ask(1), ask(3)] + shoot_sample(:deeper, 2, places[..1]) + [ask(1), ask(2)]
    ended = nine.run(tolerance, input)
    expect ended.stderr.contains("layer 2")
    expect ended.transcript()
      == (
        1,
        [
          waiting(2, places),
          cut(1),
          refused(2, "the current layer is 2"),
          refused(4, "the current layer is 2"),
          waiting(2, places[1..]),
        ],
      )
  })
}

test "nothing of a layer is measured in the next, though the file names are the same"
    with scenarios {
  with_machine(() => {
    process = start_worker()

    // The strips that face the middle tile are still waiting for it when the layer is cut.
    expect exchange(process, shoot_well(1, others) + [abandon(1, middle)])
      == [abandoned(1, middle), cut(1)]
    order = each([middle] + others, others + [middle])
    expect exchange(process, shoot_well(2, order)) == [cut(2)]
    expect_true_positions(2)
  })
}

test "a full disk stops the worker without a cut, and the next run finishes" with scenarios {
  with_machine(() => {
    process = start_worker()
    _ = exchange(process, shoot_well(1, others))
    last = shoot_well(1, [middle])
    scenarios.set_disk_fault(:full)
    expect exchange(process, last) == []
    expect process.exit_code() == 3

    scenarios.set_disk_fault(:ok)
    expect exchange(start_worker(), last) == [cut(1)]
  })
}

test "whatever fails, a cut follows only a whole record with the retake in it" with scenarios {
  with_machine(() => {
    expect usual.run("", shoot_flawed(:drifting)).replies() == (1, [retake(1, middle)])
    input = shoot_well(1, [middle], 2)
    was_cut = simulate(() => usual.run("", input).stdout.contains(cut(1)))
    if was_cut { expect_true_positions(1) }

    // A fault in reading a file costs a retake, which this microscope supplies.
    process = start_worker()
    _ = exchange(process, shoot_well(1, spots, 9))
    expect exchange(process, [ask(1)]) == [cut(1)]
    expect_true_positions(1)
  })
}
