// An operator's excuse for a faded picture.
import server/scenarios
import ../fixtures { at }
import ../main { with_machine }
import ../messages {
  abandon, accept, accepted, cut, faded_retake, faded_stuck, refused, tile, waiting,
}
import ./rig { details_kept, exchange, record_text, refusal, saved_record, start_worker, usual }
import ./samples { corners, shoot_sample, square }
import ./shots { middle, others, shoot_at, shoot_faint_middle, spots, worker_at_second_layer }

const checking = "--min-detail 50"

test "an accepted tile is cut, and the record says why" with scenarios {
  with_machine(() => {
    process = worker_at_second_layer("{checking} --max-retakes 0")
    expect exchange(process, shoot_faint_middle(2)) == [faded_stuck(2, [middle])]
    expect exchange(process, [accept(2, middle)]) == [accepted(2, middle), cut(2)]
    expect (record_text(2) else "").contains(`"retakes":0,"detail_kept":25,"accepted":"a fold"}`)
    expect saved_record(2).tiles.count(entry => entry.accepted is not none) == 1
  })
}

test "the record has the last reason, unless that picture was replaced or abandoned"
    with scenarios {
  option = each("", checking)
  cases: List<(Text, Text?)> = [
    ("", "a fold"),
    (accept(2, middle, 1, "a vessel"), "a vessel"),
    (tile(2, middle, 2), none),
    (abandon(2, middle), none),
  ]
  (line, reason) = each(cases)
  with_machine(() => {
    process = worker_at_second_layer(option)
    _ = shoot_at(:full, 2, [middle], 2)
    expect exchange(process, shoot_at(:full, 2, [middle]) + [accept(2, middle)])
      == [accepted(2, middle)]
    _ = exchange(process, [line])
    scenarios.power_loss()
    expect exchange(start_worker(option), shoot_at(:full, 2, others)) == [cut(2)]
    expect saved_record(2).tiles[1].accepted == reason
  })
}

test "an acceptance excuses neither a later take nor the next layer" with scenarios {
  with_machine(() => {
    process = worker_at_second_layer(checking)
    expect exchange(process, shoot_at(:half, 2, [middle]) + [accept(2, middle)])
      == [accepted(2, middle)]
    expect exchange(process, shoot_at(:half, 2, [middle], 2) + shoot_at(:full, 2, others))
      == [faded_retake(2, middle, 3)]

    expect exchange(process, shoot_at(:full, 2, [middle], 3) + [accept(2, middle, 3)])
      == [accepted(2, middle, 3), cut(2)]
    expect exchange(process, shoot_at(:half, 3, [middle], 3) + shoot_at(:full, 3, others))
      == [faded_retake(3, middle, 4)]
  })
}

test "whatever fails, an acceptance that was announced still holds" with scenarios {
  with_machine(() => {
    _ = usual.run(checking, shoot_at(:full, 1, spots))
    _ = usual.run(checking, shoot_at(:half, 2, [middle]))
    was_announced =
      simulate(() => usual.run(checking, [accept(2, middle)]).stdout.contains(accepted(2, middle)))
    scenarios.power_loss()
    (_, said) = usual.run(checking, shoot_at(:full, 2, others)).replies()
    expect said == [cut(2)] or (said == [faded_retake(2, middle)] and not was_announced)
  })
}

test "three layers fade, are accepted and get stuck, over seven runs" with scenarios {
  (first, mended, vessel, last) = (at(0, 0), at(0, 1), at(1, 0), at(1, 1))
  with_machine(() => {
    // A first layer isn't compared.
    expect square.run(checking, shoot_sample(:sharp, 1, corners)).transcript()
      == (0, [waiting(1, corners), cut(1)])

    // Two tiles have faded.
    var input = shoot_sample(:sharp, 2, [last]) + shoot_sample(:faded, 2, [vessel, mended])
    input += shoot_sample(:sharp, 2, [first])
    expect square.run(checking, input).transcript()
      == (1, [waiting(2, corners), faded_retake(2, mended), faded_retake(2, vessel)])

    // Only the current picture can be accepted.
    (outdated, current) =
      (accept(2, vessel, 1, "blood vessel"), accept(2, vessel, 2, "blood vessel"))
    input = [outdated] + shoot_sample(:faded, 2, [vessel], 2) + [outdated, current]
    expect square.run(checking, input).transcript()
      == (
        1,
        [
          waiting(2, [mended, vessel], 2),
          refused(1, "that isn't the tile's current picture"),
          refused(3, "that isn't the tile's current picture"),
          accepted(2, vessel, 2, "blood vessel"),
        ],
      )

    // The acceptance has survived the restart.
    expect square.run(checking, shoot_sample(:sharp, 2, [mended], 2)).transcript()
      == (0, [waiting(2, [mended], 2), cut(2)])
    expect details_kept(2) == [100, 100, 0, 100]
    expect saved_record(2).tiles.map(entry => entry.accepted) == [none, none, "blood vessel", none]

    // An acceptance is for one take, and a faded tile isn't given up.
    input = shoot_sample(:faded, 3, [first]) + [accept(3, first)]
    input += shoot_sample(:faded, 3, [first], 2) + shoot_sample(:sharp, 3, [mended])
    input += shoot_sample(:faded, 3, [vessel]) + shoot_sample(:sharp, 3, [last])
    expect square.run("{checking} --max-retakes 0 --max-abandoned 2", input).transcript()
      == (1, [waiting(3, corners), accepted(3, first), faded_stuck(3, [first])])

    // The option can't be dropped now, so the layer isn't cut.
    expect square.run("--max-retakes 0").transcript() == (2, [])

    // So it's still the current layer, whose limit on retakes can't change.
    expect square.run(checking) == refusal(
      "can't use out: its current layer was begun with another grid, frame or limit on retakes"
    )
  })
}
