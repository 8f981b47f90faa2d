// Which pictures a layer is compared with, and that no crash or mistyped start changes that.
import server/scenarios
import ../fixtures { shot_of }
import ../main { with_machine }
import ../messages { abandon, abandoned, cut, faded_retake, refused, tile }
import ./rig { details_kept, exchange, sized, start_worker, usual }
import ./shots { middle, others, shoot_at, shoot_faint_middle, spots, worker_at_second_layer }

test "a picture that was replaced or abandoned doesn't become a reference" with scenarios {
  with_machine(() => {
    process = start_worker("--min-detail 0")
    expect exchange(process, shoot_at(:half, 1, [middle])) == []
    expect exchange(process, shoot_at(:full, 1, [middle], 2) + shoot_at(:full, 1, others))
      == [cut(1)]

    expect exchange(process, shoot_at(:half, 2, [middle])) == []
    expect exchange(process, [abandon(2, middle)] + shoot_at(:full, 2, others))
      == [abandoned(2, middle), cut(2)]
    expect details_kept(2) == [100, none, 100, 100, 100, 100]

    expect exchange(process, shoot_faint_middle(3)) == [cut(3)]
    expect details_kept(3)[1] == 25
  })
}

test "references survive a power cut, though the pictures and the record are gone" with scenarios {
  with_machine(() => {
    _ = worker_at_second_layer("--min-detail 90")
    scenarios.remove_file("out/layer-000001.json")
    for spot in spots { scenarios.remove_file("in/{shot_of(spot).file}") }
    scenarios.power_loss()

    expect exchange(start_worker("--min-detail 0"), shoot_faint_middle(2)) == [cut(2)]
    expect details_kept(2) == [100, 25, 100, 100, 100, 100]
  })
}

test "whatever fails, a layer is compared with the one before, and never with itself"
    with scenarios {
  checking = "--min-detail 0"
  with_machine(() => {
    _ = usual.run(checking, shoot_at(:full, 1, spots))
    input = shoot_at(:half, 2, spots)
    simulate(() => { _ = usual.run(checking, input) })
    scenarios.power_loss()

    // These are refused if the layer has been finished.
    _ = usual.run(checking, shoot_at(:half, 2, spots, 9))
    expect details_kept(2) == [25, 25, 25, 25, 25, 25]
    _ = usual.run(checking, shoot_at(:full, 3, spots))
    expect details_kept(3) == [400, 400, 400, 400, 400, 400]
  })
}

test "a start with a mistyped --rows doesn't switch off the check for fading" with scenarios {
  checking = "--min-detail 50"
  with_machine(() => {
    expect usual.run(checking, shoot_at(:full, 1, spots)).replies() == (0, [cut(1)])

    // A line that's refused records nothing.
    expect sized(3, 3).run(checking, [tile(1, middle)]).replies()
      == (0, [refused(1, "the current layer is 2")])
    scenarios.power_loss()
    expect usual.run(checking, shoot_at(:half, 2, spots)).replies()
      == (1, spots.map(spot => faded_retake(2, spot)))
  })
}
