// The one retake of a tile that matches nothing, among neighbors that all match something.
import server/scenarios
import ../fixtures { at, noise, photograph }
import ../grid { Spot }
import ../main { with_machine }
import ../messages { abandon, abandoned, cut, given_up, restore, restored, retake, stuck }
import ./rig { saved_record, sized }
import ./shots { Flaw, fine_picture, fine_tissue, shoot }

const nine = sized(3, 3)
const center = Spot { row: 1, column: 1 }

// Bad pictures whose seams with fine tissue are featureless, and not mismatched.
type HiddenFlaw = elsewhere | blurred | beamless

fn HiddenFlaw.picture(self) -> List<u8> {
  photograph((x, y) => match self {
    :elsewhere => noise(2, x, y)
    :blurred => {
      [0, 1, 2, 3, 4, 5, 6, 7, 8].sum(i => fine_tissue(center, x + i % 3 - 1, y + i / 3 - 1)) / 9
        + noise(2, x, y) / 2
    }
    :beamless => noise(2, x, y) / 2
  })
}

// Shoots fine tissue, with this flaw in the center tile.
fn shoot_hidden(flaw: HiddenFlaw) -> List<Text> {
  nine.grid.spots().flat_map(spot => {
    shoot(1, spot, 1, if spot == center { flaw.picture() } else { fine_picture(spot) })
  })
}

test "a bad tile in fine tissue gets a second look, which can mend it" with scenarios {
  flaw = each(HiddenFlaw.all)
  with_machine(() => {
    expect nine.run("", shoot_hidden(flaw)).replies() == (1, [retake(1, center)])
    expect nine.run("", shoot(1, center, 2, fine_picture(center))).replies() == (0, [cut(1)])
    expect saved_record(1).tiles[4].placed_by == :square
  })
}

test "a second look survives a restart, and passes if it's featureless too" with scenarios {
  options = each("", "--max-retakes 1", "--max-retakes 1 --max-abandoned 1")
  with_machine(() => {
    expect nine.run(options, shoot_hidden(:elsewhere)).replies() == (1, [retake(1, center)])
    scenarios.power_loss()

    again = shoot(1, center, 2, photograph((x, y) => noise(3, x, y)))
    expect nine.run(options, again).replies() == (0, [cut(1)])
    entry = saved_record(1).tiles[4]
    expect entry.take_number == 2 and entry.retakes == 1 and entry.placed_by == :stage
    expect entry.abandoned is none
  })
}

test "abandoning and restoring a tile doesn't get its layer cut without the second look"
    with scenarios {
  with_machine(() => {
    expect nine.run("", shoot_hidden(:elsewhere)).replies() == (1, [retake(1, center)])
    expect nine.run("", [abandon(1, center), restore(1, center)]).replies()
      == (1, [abandoned(1, center), restored(1, center)])
    expect nine.run("", shoot(1, center, 2, fine_picture(center))).replies() == (0, [cut(1)])
  })
}

test "with no retakes allowed, there's no second look" with scenarios {
  flaw = each(HiddenFlaw.all)
  with_machine(() => {
    expect nine.run("--max-retakes 0", shoot_hidden(flaw)).replies() == (0, [cut(1)])
  })
}

test "a second look that's worse is judged like any other picture" with scenarios {
  (options, expected) =
    each(("--max-retakes 1", stuck(1, [center])), ("--max-retakes 2", retake(1, center, 3)))
  with_machine(() => {
    expect nine.run(options, shoot_hidden(:elsewhere)).replies() == (1, [retake(1, center)])
    expect nine.run(options, shoot(1, center, 2, Flaw.blank.picture())).replies() == (1, [expected])
  })
}

test "a second look waits until the faults are settled, even by giving a tile up" with scenarios {
  (row, options) = (sized(1, 6), "--max-retakes 1 --max-abandoned 1")
  with_machine(() => {
    lines = row.grid.spots().flat_map(spot => shoot(1, spot, 1, match spot.column {
      0 => Flaw.blank.picture()
      5 => HiddenFlaw.elsewhere.picture()
      else => fine_picture(spot)
    }))

    expect row.run(options, lines).replies() == (1, [retake(1, at(0, 0))])
    expect row.run(options, shoot(1, at(0, 0), 2, Flaw.blank.picture())).replies()
      == (1, [given_up(1, at(0, 0)), retake(1, at(0, 5))])
  })
}
