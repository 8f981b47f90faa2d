// Which tiles the worker may abandon by itself, with --max-abandoned.
import server/scenarios
import ../fixtures { at, photograph }
import ../main { with_machine }
import ../messages { abandon, abandoned, cut, given_up, stuck, tile, waiting }
import ./rig { Rig, exchange, said_so_far, saved_record, sized, start_worker }
import ./samples { corners, shoot_sample, square }
import ./shots {
  Flaw, expect_true_positions, good_picture, middle, shoot, shoot_flawed, shoot_well, spots,
}

// Shoots a grid that's drawn with a character for each tile: # for a good picture, . for a black
// one, and ? for one of the wrong place. Any other tile is announced, but has no file.
fn shoot_drawing(drawing: [Text]) -> List<Text> {
  rig_for(drawing).grid.spots().flat_map(spot => match drawing[spot.row][spot.column] {
    '#' => shoot_well(1, [spot])
    '.' => shoot(1, spot, 1, photograph((_, _) => 0))
    '?' => shoot(1, spot, 1, good_picture(99 + spot.column, spot))
    else => [tile(1, spot)]
  })
}

fn rig_for(drawing: [Text]) -> Rig { sized(drawing.size, drawing[0].size) }

fn replies_with_allowance(allowance: Int, drawing: [Text]) -> (Int, List<Text>) {
  options = "--max-retakes 0 --max-abandoned {allowance}"
  rig_for(drawing).run(options, shoot_drawing(drawing)).replies()
}

test "with --max-abandoned, an exhausted tile is recorded as a gap before the cut" with scenarios {
  with_machine(() => {
    process = start_worker("--max-retakes 0 --max-abandoned 1")
    expect exchange(process, shoot_flawed(:blank)) == [given_up(1, middle), cut(1)]
    expect saved_record(1).tiles[1].abandoned == "it was still suspect after its last retake"
  })
}

test "a black tile is given up if the tiles beside it match others" with scenarios {
  with_machine(() => {
    expect replies_with_allowance(1, ["##.##"]) == (0, [given_up(1, at(0, 2)), cut(1)])
  })
}

test "a beam that dies in mid-row leaves the layer stuck" with scenarios {
  with_machine(() => {
    expect replies_with_allowance(1, ["##.."]) == (1, [stuck(1, [at(0, 2)])])
  })
}

test "three gaps don't stand in for 98 black tiles" with scenarios {
  with_machine(() => {
    expect replies_with_allowance(3, ["##........"] + List.filled(9, ".........."))
      == (1, [stuck(1, [at(0, 2), at(1, 0), at(1, 1)])])
  })
}

test "a good tile isn't given up in place of the two bad ones beside it" with scenarios {
  with_machine(() => {
    expect replies_with_allowance(1, ["?#?"]) == (1, [stuck(1, [at(0, 1)])])
  })
}

test "an operator may abandon a tile whose neighbor matches nothing" with scenarios {
  gap = at(0, 2)
  with_machine(() => {
    pictures = shoot_well(1, [at(0, 0), at(0, 1)]) + shoot(1, at(0, 3), 1, Flaw.blank.picture())
    expect sized(1, 4).run("", [abandon(1, gap)] + pictures).replies()
      == (0, [abandoned(1, gap), cut(1)])
  })
}

test "an allowance for every tile doesn't give up a whole layer" with scenarios {
  allowance = each(4, 99)
  with_machine(() => {
    expect replies_with_allowance(allowance, ["..", ".."])
      == (1, [stuck(1, [at(0, 0), at(0, 1), at(1, 0), at(1, 1)])])
  })
}

test "nor does it give up all that an operator has left" with scenarios {
  gap = at(0, 2)
  with_machine(() => {
    input = [abandon(1, gap)] + shoot_drawing([".."])
    expect sized(1, 3).run("--max-retakes 0 --max-abandoned 3", input).replies()
      == (1, [abandoned(1, gap), stuck(1, [at(0, 0), at(0, 1)])])
  })
}

test "a flat layer is stuck, though the allowance covers it" with scenarios {
  with_machine(() => {
    ended = square.run("--max-retakes 0 --max-abandoned 4", shoot_sample(:flat, 1, corners))
    expect ended.transcript() == (1, [waiting(1, corners), stuck(1, corners)])
  })
}

test "a tile whose file can't be read isn't given up" with scenarios {
  with_machine(() => {
    expect replies_with_allowance(1, ["##x##"]) == (1, [stuck(1, [at(0, 2)])])
  })
}

test "a disk outage leaves the layer stuck, and a restart after it loses nothing" with scenarios {
  with_machine(() => {
    options = "--max-retakes 0 --max-abandoned 6"
    process = start_worker(options)
    lines = shoot_well(1, spots)
    scenarios.set_disk_fault(:stalled("in/0-0-1.pgm"))
    expect exchange(process, lines) == [stuck(1, [at(0, 0)])]

    scenarios.set_disk_fault(:ok)
    scenarios.power_loss()
    expect said_so_far(start_worker(options)).last() == cut(1)
    expect_true_positions(1)
  })
}
