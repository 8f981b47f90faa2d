// Taking back an abandonment.
import server/scenarios { read_file }
import ../fixtures { at }
import ../grid { Spot }
import ../main { with_machine }
import ../messages {
  abandon, abandoned, accept, accepted, ask, cut, faded_retake, given_up, refused, restore,
  restored, retake, stuck, waiting,
}
import ./rig { Rig, exchange, expect_whole_square, record_text, start_worker, usual }
import ./samples { corners, shoot_sample, small, square }
import ./shots { expect_true_positions, middle, others, shoot_well, spots }

// An operator abandons the wrong tile, and takes that back.
fn mistake(number: Int, spot: Spot) -> List<Text> {
  [abandon(number, spot, "wrong tile"), restore(number, spot)]
}

fn answers_to_mistake(number: Int, spot: Spot) -> List<Text> {
  [abandoned(number, spot, "wrong tile"), restored(number, spot)]
}

test "the record shows no trace of a gap that was taken back" with scenarios {
  with_machine(() => {
    _ = Rig { out: "plain" }.run("", shoot_well(1, spots))

    // Each step has been dealt with before the next is sent.
    process = start_worker()
    _ = exchange(process, shoot_well(1, spots[..5]))
    for line in mistake(1, middle) { _ = exchange(process, [line]) }

    expect exchange(process, shoot_well(1, spots[5..])) == [cut(1)]
    expect record_text(1) == read_file("plain/layer-000001.json")
  })
}

test "whatever fails, a restore that was answered still holds" with scenarios {
  with_machine(() => {
    _ = usual.run("", shoot_well(1, [middle]) + [abandon(1, middle)])
    was_answered =
      simulate(() => usual.run("", [restore(1, middle)]).stdout.contains(restored(1, middle)))
    scenarios.power_loss()
    expect exchange(start_worker(), shoot_well(1, others)) == [cut(1)]
    if was_answered { expect_true_positions(1) }
  })
}

test "only a gap can be restored, even one from an earlier run" with scenarios {
  (first, second, last) = (at(0, 0), at(0, 1), at(1, 1))
  with_machine(() => {
    var input = [restore(1, last)] + mistake(1, last)
    input += [restore(1, last), restore(1, at(2, 0)), restore(2, last), ask(1)]
    expect square.run("", input).transcript()
      == (
        1,
        [
          waiting(1, corners),
          refused(1, "that tile isn't abandoned"),
          abandoned(1, last, "wrong tile"),
          restored(1, last),
          refused(4, "that tile isn't abandoned"),
          refused(5, "there's no such tile in the grid"),
          refused(6, "the current layer is 1"),
          waiting(1, corners),
        ],
      )

    input = shoot_sample(:grainy, 1, [first]) + [restore(1, first)]
    input += shoot_sample(:grainy, 1, [second, at(1, 0)]) + [abandon(1, second)]
    expect square.run("", input).transcript()
      == (1, [waiting(1, corners), refused(2, "that tile isn't abandoned"), abandoned(1, second)])

    expect square.run("", [restore(1, second)] + shoot_sample(:grainy, 1, [last])).transcript()
      == (0, [waiting(1, [last]), restored(1, second), cut(1)])
    expect_whole_square()
  })
}

test "a restored tile whose file has gone is retaken" with scenarios {
  with_machine(() => {
    process = start_worker()
    _ = exchange(process, shoot_well(1, spots[..5]))
    _ = exchange(process, [abandon(1, middle)])
    scenarios.remove_file("in/0-1-1.pgm")
    expect exchange(process, [restore(1, middle)]) == [restored(1, middle)]
    expect exchange(process, shoot_well(1, spots[5..])) == [retake(1, middle)]
  })
}

test "a bad tile that's restored is stuck" with scenarios {
  bad = at(0, 0)
  with_machine(() => {
    input =
      shoot_sample(:blank, 1, [bad]) + mistake(1, bad) + shoot_sample(:grainy, 1, corners[1..])
    expect square.run("--max-retakes 0", input).transcript()
      == (1, [waiting(1, corners)] + answers_to_mistake(1, bad) + [stuck(1, [bad])])
  })
}

test "restored tiles leave the allowance free for the worker" with scenarios {
  (bad, good) = (at(0, 0), at(1, 1))
  with_machine(() => {
    var input = shoot_sample(:grainy, 1, [good]) + mistake(1, good)
    input += shoot_sample(:blank, 1, [bad]) + mistake(1, bad)
    input += shoot_sample(:grainy, 1, [at(0, 1), at(1, 0)])
    answers = answers_to_mistake(1, good) + answers_to_mistake(1, bad)
    expect square.run("--max-retakes 0 --max-abandoned 1", input).transcript()
      == (0, [waiting(1, corners)] + answers + [given_up(1, bad), cut(1)])
  })
}

test "restored tiles are checked for fading, even after a mistyped start" with scenarios {
  checking = "--min-detail 50"
  with_machine(() => {
    var input = shoot_sample(:grainy, 1, corners[..2]) + mistake(1, at(0, 0))
    input += shoot_sample(:grainy, 1, corners[2..])
    expect square.run(checking, input).transcript()
      == (0, [waiting(1, corners)] + answers_to_mistake(1, at(0, 0)) + [cut(1)])
    expect_whole_square()

    // This start records nothing.
    mistyped = small(3, 2)
    expect mistyped.run(checking).transcript() == (0, [waiting(2, mistyped.grid.spots())])

    // Two tiles have faded, and one of them keeps its acceptance.
    (excused, faded) = (at(0, 1), at(1, 0))
    input = shoot_sample(:blurred, 2, [excused]) + [accept(2, excused)] + mistake(2, excused)
    input += shoot_sample(:blurred, 2, [faded]) + mistake(2, faded)
    input += shoot_sample(:grainy, 2, [at(0, 0), at(1, 1)])
    answers = [accepted(2, excused)] + answers_to_mistake(2, excused) + answers_to_mistake(2, faded)
    expect square.run(checking, input).transcript()
      == (1, [waiting(2, corners)] + answers + [faded_retake(2, faded)])
  })
}
