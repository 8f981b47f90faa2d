// Generated histories of several layers. A controller keeps its own account of each tile, and
// checks all that the worker says against that.
import json
import server/scenarios { HostProcess }
import ../fixtures { at }
import ../grid { Spot }
import ../main { with_machine }
import ../messages { abandon, ask, cut, restore, restored }
import ../protocol { Message }
import ./rig { exchange, said_so_far, saved_record, start_worker }
import ./shots { Flaw, expect_true_positions, good_picture, shoot, spots }

type Place = Int where 0 <= it < 6  // an index into `spots`

type Step =
  | shoot_owed
  | shoot_good(Place)
  | shoot_broken(Place)
  | give_up(Place)
  | take_back(Place)  // This counts among the gaps, if there are any.
  | ask_again
  | power_loss

type Steps = List<Step> where it.size <= 16

// What the controller knows of a tile, from what it has sent and heard.
data Known {
  take_number: Int = 0,
  retakes: Int = 0,
  state: KnownState = :owed,
  before_gap: KnownState? = none,  // its state when it was last abandoned
}

type KnownState = owed | good | broken | abandoned

type Controller {
  process: HostProcess,
  number: Int = 1,
  tiles: List<Known> = List.filled(6, Known {}),
}

fn Controller.take_step(edit self, step: Step) {
  match step {
    :shoot_owed => {
      owed = [0, 1, 2, 3, 4, 5].filter(place => @tiles[place].state is :owed)
      @send(owed.flat_map(place => @shoot(place, :good)))
    }
    :shoot_good(place) => @send(@shoot(place, :good))
    :shoot_broken(place) => @send(@shoot(place, :broken))
    :give_up(place) => @send([abandon(@number, spots[place])])
    :take_back(place) => {
      gaps = @spots_in(:abandoned)
      spot = if gaps.is_empty() { spots[place] } else { gaps[place % gaps.size] }
      reply = exchange(@process, [restore(@number, spot)])
      if gaps.is_empty() {
        expect reply is [line]
          and json.decode<Message>(line) is :refused(refused)
          and refused.reason == "that tile isn't abandoned"
      } else {
        expect reply.first() == restored(@number, spot)
        @hear(reply)
      }
    }
    :ask_again => if @number > 1 {
      reply = exchange(@process, [ask(@number - 1)])
      expect (reply == [cut(@number - 1)]) == @tiles.all(tile => tile == Known {})
    }
    :power_loss => {
      scenarios.power_loss()
      @process = start_worker("--max-retakes 1")
      @hear(said_so_far(@process))
    }
  }
}

fn Controller.shoot(edit self, place: Int, state: KnownState) -> List<Text> {
  edit tile = @tiles[place]
  tile.take_number += 1
  tile.state = state
  picture = if state is :good {
    good_picture(@number, spots[place])
  } else {
    Flaw.truncated.picture()
  }

  shoot(@number, spots[place], tile.take_number, picture)
}

fn Controller.send(edit self, lines: [Text]) { @hear(exchange(@process, lines)) }

fn Controller.spots_in(self, state: KnownState) -> List<Spot> {
  spots.filter(spot => @tiles[3 * spot.row + spot.column].state == state)
}

fn Controller.hear(edit self, said: [Text]) {
  for line in said {
    match json.decode<Message>(line) {
      :waiting(waiting) => {
        expect waiting.layer == @number
        expect waiting.tiles.map(tile => at(tile.row, tile.column)) == @spots_in(:owed)
      }
      :retake(order) => {
        edit tile = @tiles[3 * order.row + order.column]
        expect order.layer == @number and order.take_number == tile.take_number + 1
        expect tile.state is :broken and tile.retakes == 0
        tile.retakes += 1
        tile.state = :owed
      }
      :abandoned(gap) => {
        edit tile = @tiles[3 * gap.row + gap.column]
        if tile.state is not :abandoned { tile.before_gap = tile.state }
        tile.state = :abandoned
      }
      :restored(told) => {
        edit tile = @tiles[3 * told.row + told.column]
        tile.state = tile.before_gap else panic("only a gap is restored")
      }
      :stuck(stuck) => expect stuck.tiles == @spots_in(:broken)
      :cut(permit) => {
        expect permit.layer == @number
        @cut()
      }
      :hold | :resume | :accepted(_) | :refused(_) =>
        panic("the worker had no reason to say {line}")
    }
  }

  // A layer with nothing wrong isn't kept waiting.
  expect @tiles.any(tile => tile.state is :owed | :broken)
}

fn Controller.cut(edit self) {
  entries = saved_record(@number).tiles
  for place, tile in @tiles {
    entry = entries[place]
    expect tile.state is :good | :abandoned
    expect (entry.abandoned is not none) == (tile.state is :abandoned)
    expect (entry.take_number else 0) == tile.take_number and entry.retakes == tile.retakes
  }

  @number += 1
  @tiles = List.filled(6, Known {})
}

fn check_history(steps: [Step]) {
  with_machine(() => {
    var controller = Controller { process: start_worker("--max-retakes 1") }
    for step in steps { controller.take_step(step) }

    // Whatever has happened, good pictures finish the layer.
    number = controller.number
    controller.send([0, 1, 2, 3, 4, 5].flat_map(place => controller.shoot(place, :good)))
    expect controller.number == number + 1
    expect_true_positions(number)
  })
}

test "in any history, a layer is cut once, when each tile is good or abandoned" (steps: Steps)
    with scenarios {
  check_history(steps)
}

test "a retake, a stuck tile and a gap that's filled after all each survive a power cut"
    with scenarios {
  check_history([
    :shoot_broken(4),
    :shoot_owed,
    :power_loss,
    :shoot_broken(4),
    :power_loss,
    :give_up(4),
    :ask_again,
    :power_loss,
    :ask_again,
    :give_up(2),
    :power_loss,
    :ask_again,
    :shoot_good(2),
    :shoot_owed,
  ])
}

test "a restored tile is owed, awaits its retake or is judged, before and after a power cut"
    with scenarios {
  restart = each(Step.power_loss, Step.ask_again)
  check_history([
    :shoot_owed,
    :give_up(0),
    :take_back(0),
    restart,
    :ask_again,
    :shoot_broken(1),
    :shoot_broken(4),
    :shoot_owed,
    :give_up(4),
    restart,
    :take_back(0),
    restart,
    :shoot_broken(1),
    :shoot_broken(4),
    :give_up(4),
    :take_back(0),
    restart,
  ])
}
