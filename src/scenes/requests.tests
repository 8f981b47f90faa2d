// Lines of input that are refused, and those at the limits: the longest, and the highest takes.
import server/scenarios { write_file }
import ../fixtures { at }
import ../main { with_machine }
import ../messages { abandon, abandoned, ask, cut, refused, retake, tile_in_file, waiting }
import ./rig { Run, exchange, saved_record, sized, start_worker, usual }
import ./samples { shoot_sample, small }
import ./shots { Flaw, good_picture, middle, others, shoot_well }

test "each bad line is refused by its number, with a reason" with scenarios {
  (first, second) = (at(0, 0), at(0, 1))
  with_machine(() => {
    good = shoot_sample(:wide, 1, [first])
    bad: List<Text> = [
      "[]",
      "",
      tile_in_file(1, first, 0, "0-0-1.pgm"),
      tile_in_file(1, first, 1_000_000_001, "0-0-1.pgm"),
      tile_in_file(1, first, 1, "../a.pgm"),
      abandon(1, second, " "),
    ]
    expect small(1, 2).run("", bad + good + good + [ask(1)]).transcript()
      == (
        1,
        [
          waiting(1, [first, second]),
          refused(1, "must be an object"),
          refused(3, `\"take\": must be 1 to 1000000000`),
          refused(4, `\"take\": must be 1 to 1000000000`),
          refused(5, `\"file\": must be a path inside the tiles folder`),
          refused(6, `\"reason\": can't be blank`),
          refused(8, "that take, or a later one, has already arrived"),
          waiting(1, [second]),
        ],
      )
  })
}

test "a line of any length is one request, and counts as one line" with scenarios {
  length = each(4095, 4096, 4097, 8192, 8193)
  reason = "x".repeat(length - abandon(1, middle, "").size)
  with_machine(() => {
    expect usual.run("", [abandon(1, middle, reason), ask(2)]).replies()
      == (1, [abandoned(1, middle, reason), refused(2, "the current layer is 1")])
  })
}

test "the retake of take 1000000000 is taken, after a restart" with scenarios {
  (single, corner) = (sized(1, 1), at(0, 0))
  with_machine(() => {
    write_file("in/a.pgm", Flaw.truncated.picture())
    expect single.run("", [tile_in_file(1, corner, 1_000_000_000, "a.pgm")]).replies()
      == (1, [retake(1, corner, 1_000_000_001)])

    write_file("in/a.pgm", good_picture(1, corner))
    expect single.run("", [tile_in_file(1, corner, 1_000_000_001, "a.pgm")])
      == Run { exit_code: 0, stdout: "{waiting(1, [corner], 1_000_000_001)}\n{cut(1)}\n" }
  })
}

test "a take above 1,000,000,000 outlasts a power cut, and is in the record" with scenarios {
  with_machine(() => {
    lines = shoot_well(1, [middle], 1_000_000_000) + shoot_well(1, [middle], 1_000_000_001)
    expect exchange(start_worker(), lines) == []
    scenarios.power_loss()
    expect exchange(start_worker(), shoot_well(1, others)) == [cut(1)]
    expect saved_record(1).tiles[1].take_number == 1_000_000_001
  })
}
