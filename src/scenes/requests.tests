// Lines of input at their limits: the longest, and the highest takes.
import server/scenarios { write_file }
import ../fixtures { at }
import ../main { with_machine }
import ../messages { abandon, abandoned, ask, cut, refused, retake, tile_in_file, waiting }
import ./rig { Run, exchange, saved_record, sized, start_worker, usual }
import ./shots { Flaw, good_picture, middle, others, shoot_well }

test "a line of any length is one request, and counts as one line" with scenarios {
  length = each(4095, 4096, 4097, 8192, 8193)
  reason = "x".repeat(length - abandon(1, middle, "").size)
  with_machine(() => {
    expect usual.run("", [abandon(1, middle, reason), ask(2)]).replies()
      == (1, [abandoned(1, middle, reason), refused(2, "the current layer is 1")])
  })
}

test "the retake of take 1000000000 is taken, after a restart" with scenarios {
  (single, corner) = (sized(1, 1), at(0, 0))
  with_machine(() => {
    write_file("in/a.pgm", Flaw.truncated.picture())
    expect single.run("", [tile_in_file(1, corner, 1_000_000_000, "a.pgm")]).replies()
      == (1, [retake(1, corner, 1_000_000_001)])

    write_file("in/a.pgm", good_picture(1, corner))
    expect single.run("", [tile_in_file(1, corner, 1_000_000_001, "a.pgm")])
      == Run { exit_code: 0, stdout: "{waiting(1, [corner], 1_000_000_001)}\n{cut(1)}\n" }
  })
}

test "a take above 1,000,000,000 outlasts a power cut, and is in the record" with scenarios {
  with_machine(() => {
    lines = shoot_well(1, [middle], 1_000_000_000) + shoot_well(1, [middle], 1_000_000_001)
    expect exchange(start_worker(), lines) == []
    scenarios.power_loss()
    expect exchange(start_worker(), shoot_well(1, others)) == [cut(1)]
    expect saved_record(1).tiles[1].take_number == 1_000_000_001
  })
}
