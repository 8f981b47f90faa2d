// What a restart remembers, and which journals it refuses. The tests of references, acceptances and
// restored tiles have restarts of their own.
import server/scenarios { read_file, write_file }
import ../main { with_machine }
import ../messages { abandon, ask, retake, stuck, waiting }
import ./rig { exchange, refusal, said_so_far, sized, start_worker, usual }
import ./shots { Flaw, middle, others, shoot, shoot_flawed, shoot_well, spots }

// Cuts the power, and returns the first thing that the next run says.
fn first_message_after_power_loss() -> Text {
  scenarios.power_loss()
  start_worker().stdout().cut('\n').0
}

test "a power cut forgets neither a pending retake nor the limit" with scenarios {
  with_machine(() => {
    expect exchange(start_worker("--max-retakes 1"), shoot_flawed(:truncated))
      == [retake(1, middle)]
    scenarios.power_loss()

    process = start_worker("--max-retakes 1")
    expect process.stdout() == "{waiting(1, [middle], 2)}\n"
    expect exchange(process, shoot(1, middle, 2, Flaw.truncated.picture())) == [stuck(1, [middle])]
  })
}

test "whatever fails, a retake that was ordered is still awaited" with scenarios {
  with_machine(() => {
    _ = usual.run("", shoot_well(1, others))
    input = shoot(1, middle, 1, Flaw.truncated.picture())
    was_ordered = simulate(() => usual.run("", input).stdout.contains(retake(1, middle)))
    owed = first_message_after_power_loss()
    if was_ordered { expect owed.contains(`{"row":0,"column":1,"take":2}`) }
  })
}

test "a gap that can't be saved isn't announced" with scenarios {
  with_machine(() => {
    process = start_worker()
    scenarios.set_disk_fault(:full)
    expect exchange(process, [abandon(1, middle)]) == []
    expect process.exit_code() == 3
    scenarios.set_disk_fault(:ok)
  })
}

test "whatever fails, a gap that was announced is still abandoned" with scenarios {
  with_machine(() => {
    was_announced = simulate(() => usual.run("", [abandon(1, middle)]).stdout.contains("abandoned"))
    owed = first_message_after_power_loss()
    expect owed == waiting(1, others) or (owed == waiting(1, spots) and not was_announced)
  })
}

test "whatever fails, a gap that was announced early in a burst is still abandoned" with scenarios {
  // One `waiting` for this grid is enough to have the replies sent.
  large = sized(1, 4100)
  burst = [abandon(1, middle), ask(1), ask(1)]
  with_machine(() => {
    was_announced = simulate(() => large.run("", burst).stdout.contains("abandoned"))
    scenarios.power_loss()
    if was_announced {
      expect not large.run().stdout.contains(`"row":0,"column":1,`)
    }
  })
}

test "a journal that can't be trusted stops the worker before it says anything" with scenarios {
  with_machine(() => {
    expect usual.run("", shoot_flawed(:truncated)).replies() == (1, [retake(1, middle)])
    expect usual.run("--max-retakes 3") == refusal(
      "can't use out: its current layer was begun with another grid, frame or limit on retakes"
    )

    write_file("out/journal.jsonl", "\{}\n")
    expect usual.run() == refusal("can't use out: its journal is damaged")
  })
}

test "an old journal that's put back doesn't permit a cut, or replace later records"
    with scenarios {
  with_machine(() => {
    _ = usual.run("", shoot_well(1, spots))
    backup = read_file("out/journal.jsonl") else panic("the worker keeps a journal")
    for number in 2..=3 { _ = usual.run("", shoot_well(number, spots)) }

    write_file("out/journal.jsonl", backup)
    expect usual.run("", [ask(1)])
      == refusal("can't use out: it has the record of a later layer than its journal is for")
  })
}
