import random
import ./fixtures { at, deliver, measure_all, offset_by }
import ./grid { Grid }
import ./layer { Outcome }
import ./messages {
  abandon, abandoned, about, accept, accepted, ask, given_up, restore, restored, retake, stuck,
  tile, tile_in_file, waiting,
}

// The tile that goes wrong in most of these tests.
const suspect = Spot { row: 0, column: 1 }
const first_takes: List<Text> = [tile(1, at(0, 0)), tile(1, suspect)]

fn second_row(columns: Int) -> List<Text> {
  List.filled_by(columns, column => tile(1, at(1, column)))
}

fn new_session(rows: Int, columns: Int, max_abandoned: Size = 0) -> Session {
  policy = Policy { tolerance: 2.0, max_abandoned, max_comparisons: 2, capacity: 16 }
  var session = Session.new(Layer.new(1, Grid { rows, columns }, 1), none, policy)
  _ = session.take_output()
  session
}

// Does a job without any pixels. A picture is blank if `is_blank` says so.
fn result_of(job: Job, shape: Grid, is_blank: fn(Shot) -> Bool) -> JobResult {
  match job {
    :load(shot) => {
      :loaded(
        shot,
        shape.seams_of(shot.spot).map(seam => (seam, Strip { length: 1, pixels: [], white: 255 })),
        none,
      )
    }
    :compare(pair) => {
      (first, second) = (pair.first.shot, pair.second.shot)
      outcome: Outcome = match (is_blank(first), is_blank(second)) {
        (false, false) => offset_by(F64(second.take_number - first.take_number), 0.0)
        (true, false) => :mismatched(:first)
        (false, true) => :mismatched(:second)
        (true, true) => :featureless
      }

      :compared(pair.seam, Measurement { first, second, outcome })
    }
  }
}

fn Session.finish_work(edit self, is_blank: fn(Shot) -> Bool) {
  while not @is_idle() {
    for job in @start_jobs() { @handle_result(result_of(job, @layer.grid, is_blank)) }
  }
}

// Handles the lines and all the work that follows, and returns what was sent. Each take of
// `suspect` is blank, up to `blank_takes`.
fn Session.reply(edit self, lines: [Text], blank_takes: Int = 0) -> List<Text> {
  for line in lines { @handle_line(line) }
  @finish_work(shot => shot.spot == suspect and shot.take_number <= blank_takes)

  is_sound = @review()
  var sent = @take_output().messages.map(message => json.encode(message))
  if is_sound { sent.push("sound") }
  sent
}

// Returns the reason why the line is refused.
fn Session.refusal_of(edit self, line: Str) -> Text {
  @handle_line(line)
  output = @take_output()
  expect output.changes == []
  [:refused(refused)] = output.messages else panic("{line} wasn't refused")
  refused.reason
}

test "a bad tile is retaken, and the layer is sound once the retake fits" {
  var session = new_session(1, 2)
  expect session.reply(first_takes, blank_takes: 1) == [retake(1, suspect)]
  expect session.reply([ask(1)]) == [waiting(1, [suspect], 2)]
  expect session.reply([tile(1, suspect, 2)]) == ["sound"]
}

test "with its retakes used up, a tile waits for the operator" {
  var session = new_session(1, 3)
  _ = session.reply(first_takes + [tile(1, at(0, 2))], blank_takes: 2)
  expect session.reply([tile(1, suspect, 2)], blank_takes: 2) == [stuck(1, [suspect])]
  expect session.reply([]) == []
  expect session.reply([ask(1)]) == [stuck(1, [suspect])]

  (line, expected) = each(
    (abandon(1, suspect), [abandoned(1, suspect), "sound"].join(" ")),
    (tile(1, suspect, 3), "sound"),
  )
  expect session.reply([line]).join(" ") == expected
}

test "within its allowance, the worker abandons such a tile itself" {
  var session = new_session(2, 2, max_abandoned: 1)
  _ = session.reply(first_takes + second_row(2), blank_takes: 2)
  expect session.reply([tile(1, suspect, 2)], blank_takes: 2) == [given_up(1, suspect), "sound"]
}

test "only the operator abandons a tile whose neighbor matches nothing else" {
  var session = new_session(1, 2, max_abandoned: 1)
  _ = session.reply(first_takes, blank_takes: 2)
  expect session.reply([tile(1, suspect, 2)], blank_takes: 2) == [stuck(1, [suspect])]
  expect session.reply([abandon(1, suspect)]) == [abandoned(1, suspect), "sound"]
}

test "only the operator abandons a tile that never came" {
  var session = new_session(1, 2, max_abandoned: 9)
  expect session.reply([first_takes[0]]) == []
  expect session.reply([abandon(1, suspect)]) == [abandoned(1, suspect), "sound"]
}

test "a line that makes no sense is refused, and changes nothing" {
  var session = new_session(1, 2)
  _ = session.reply([first_takes[0], ""])
  cases: List<(Text, Text)> = [
    (first_takes[0], "has already arrived"),
    (tile(2, suspect), "the current layer is 1"),
    (tile(1, at(1, 0)), "no such tile"),
    (tile_in_file(1, suspect, 1, "../secret.pgm"), "inside the tiles folder"),
    (tile_in_file(1, suspect, 0, "0-1-1.pgm"), "take"),
    (abandon(1, suspect, " "), "can't be blank"),
    (abandon(2, suspect), "the current layer is 1"),
    (`{"type":"cut","layer":1}`, "type"),
    ("tile 0 1", ""),
  ]
  (line, reason) = each(cases)
  session.handle_line(line)
  output = session.take_output()
  expect output.changes == []
  expect output.messages is [:refused(refused)]
    and refused.line == 3
    and refused.reason.contains(reason)
}

test "however retakes and jobs interleave, only the last takes' offsets are kept" (seed: u16) {
  var rng = random.new(seed), session = new_session(3, 3)
  spots = session.layer.grid.spots()
  var to_send = spots + rng.sample(spots, 5), takes = Map<Spot, Int>(), running = List<Job>()
  rng.shuffle(edit to_send)
  while not to_send.is_empty() or not session.is_idle() {
    if rng.chance(0.3) and to_send.pop() is some(spot) {
      takes.increment(spot)
      session.handle_line(tile(1, spot, takes[spot]))
    } else if not running.is_empty() {
      job = running.swap_remove(rng.below(running.size))
      session.handle_result(result_of(job, session.layer.grid, _ => false))
    }

    running.append(session.start_jobs())
  }

  expect session.review()
  for seam in session.layer.grid.seams() {
    expect session.layer.outcome(seam)
      == offset_by(F64(takes[seam.second()] - takes[seam.first]), 0.0)
  }

  sent = session.take_output().messages
  expect sent.count(message => message is :hold) == sent.count(message => message is :resume)
}

test "a layer isn't judged while a job is running, even one whose result is no longer wanted" {
  var session = new_session(1, 2)
  for line in first_takes { session.handle_line(line) }

  // This is the first load, the second load, or the comparison.
  for _ in 0..each(0..3) {
    for job in session.start_jobs() {
      session.handle_result(result_of(job, session.layer.grid, _ => false))
    }
  }

  [job] = session.start_jobs() else panic("one job can start")
  session.handle_line(abandon(1, suspect))
  session.handle_line(abandon(1, at(0, 0)))
  expect session.start_jobs() == [] and session.layer.is_settled()
  expect not session.review()

  session.handle_result(result_of(job, session.layer.grid, _ => false))
  expect session.start_jobs() == [] and session.review()
}

test "the allowance covers the operator's gaps and the exhausted tiles together" {
  (allowance, is_enough) = each((1, false), (2, true))
  var session = new_session(2, 3, max_abandoned: allowance)
  gap = abandon(1, at(0, 2))
  _ = session.reply(first_takes + [gap] + second_row(3), blank_takes: 2)
  sent = session.reply([tile(1, suspect, 2)], blank_takes: 2)
  expect sent == if is_enough { [given_up(1, suspect), "sound"] } else { [stuck(1, [suspect])] }
}

test "if the exhausted tiles don't all fit in the allowance, none is abandoned" {
  var session = new_session(1, 2, max_abandoned: 1)
  for take_number in 1..=2 {
    for spot in session.layer.grid.spots() { session.handle_line(tile(1, spot, take_number)) }
    session.finish_work(_ => true)
    expect not session.review()
  }

  expect session.output.messages.last()
    == Message.stuck(Stuck { layer: 1, tiles: [at(0, 0), at(0, 1)] })
  expect session.layer.abandoned_count() == 0
}

type Picture = good | black | misplaced

// What's measured across a seam in ordinary tissue.
table outcome_between(first: Picture, second: Picture) -> Outcome {
  :good  | :good  => offset_by(0.0, 0.0)
  :black | :black => :featureless
  :black | _      => :mismatched(:first)
  _      | :black => :mismatched(:second)
  _      | _      => :mismatched(:either)
}

// Returns a session whose layer has these pictures, row by row, and is ready for its review. It
// allows no retakes, and has an allowance for every tile.
fn session_with(shape: Grid, pictures: [Picture]) -> Session {
  var current = Layer.new(1, shape, 0)
  for spot in shape.spots() { deliver(edit current, spot) }
  measure_all(edit current, seam => {
    outcome_between(pictures[shape.index_of(seam.first)], pictures[shape.index_of(seam.second())])
  })

  Session.new(current, none, new_session(1, 1, max_abandoned: pictures.size).policy)
}

test "whichever tiles are bad, each is recorded as a gap, or else the layer is stuck" {
  shape =
    each(Grid { rows: 1, columns: 6 }, Grid { rows: 2, columns: 3 }, Grid { rows: 3, columns: 2 })
  kinds = Picture.all
  for number in 0..kinds.size.pow(6) {
    pictures = List.filled_by(6, place => kinds[number / kinds.size.pow(place) % kinds.size])
    var session = session_with(shape, pictures)
    if session.review() {
      expect session.layer.abandoned_count() < pictures.size
      for place, spot in shape.spots() {
        expect pictures[place] is :good or session.layer.tile(spot).status is :abandoned(_)
      }
    } else {
      expect session.output.changes == [] and session.output.messages.last() is some(:stuck(_))
    }
  }
}

test "an accept is refused wherever an abandon would be, whatever its take" {
  var session = new_session(1, 2)
  _ = session.reply([first_takes[1]])
  (number, row, reason) = each((2, 0, "dust"), (1, 1, "dust"), (1, -1, "dust"), (1, 0, " "))
  expect session.refusal_of(about("accept", number, row, 1, each(0, 1, 2), reason: reason))
    == session.refusal_of(about("abandon", number, row, 1, reason: reason))
}

test "only the tile's current picture can be accepted" {
  cases: List<(List<Text>, Int)> = [
    ([], 1),
    ([first_takes[1]], 0),
    ([first_takes[1]], 2),
    ([first_takes[1]], 1_000_000_001),
    ([first_takes[1], tile(1, suspect, 2)], 1),
    ([first_takes[1], abandon(1, suspect)], 1),
    (first_takes, 1),  // A retake is owed.
  ]
  (lines, take_number) = each(cases)
  var session = new_session(1, 2)
  _ = session.reply(lines, blank_takes: 1)
  expect session.refusal_of(accept(1, suspect, take_number))
    == "that isn't the tile's current picture"
}

test "accepting excuses no other fault" {
  var session = new_session(1, 2)
  expect session.reply(first_takes + [accept(1, suspect)], blank_takes: 2)
    == [accepted(1, suspect), retake(1, suspect)]
  expect session.reply([tile(1, suspect, 2)], blank_takes: 2) == [stuck(1, [suspect])]
  expect session.reply([accept(1, suspect, 2)]) == [accepted(1, suspect, 2), stuck(1, [suspect])]
}

test "a picture can be accepted while it's being read or compared" {
  var session = new_session(1, 2)
  for line in first_takes { session.handle_line(line) }
  while not session.is_idle() {
    for job in session.start_jobs() {
      session.handle_line(accept(1, suspect))
      session.handle_result(result_of(job, session.layer.grid, _ => false))
    }
  }

  expect session.review() and session.layer.tile(suspect).accepted == "a fold"
}

test "a restore is refused wherever an abandon would be" {
  var session = new_session(1, 2)
  _ = session.reply(if each(true, false) { [abandon(1, suspect)] } else { [ask(1)] })
  (number, row, column) = each((2, 0, 1), (0, 0, 1), (1, 1, 1), (1, -1, 1), (1, 0, 2))
  expect session.refusal_of(about("restore", number, row, column))
    == session.refusal_of(about("abandon", number, row, column, reason: "dust"))
}

test "only a tile that's abandoned can be restored" {
  cases: List<List<Text>> = [
    [],
    [first_takes[1]],
    first_takes,  // A retake is owed.
    [abandon(1, suspect), restore(1, suspect)],
    [abandon(1, suspect), first_takes[1]],
  ]
  var session = new_session(1, 2)
  _ = session.reply(each(cases), blank_takes: 1)
  expect session.refusal_of(restore(1, suspect)) == "that tile isn't abandoned"
}

test "a restored tile that has no picture is owed, and its layer has still begun" {
  var session = new_session(1, 2)
  expect session.reply([abandon(1, suspect), restore(1, suspect)])
    == [abandoned(1, suspect), restored(1, suspect)]
  expect not session.layer.is_untouched()
  expect session.reply([first_takes[0]]) == []
  expect session.reply([ask(1)]) == [waiting(1, [suspect], 1)]
  expect session.reply([first_takes[1]]) == ["sound"]
}

test "abandoning and restoring a tile doesn't cancel its retake" {
  var session = new_session(1, 2)
  expect session.reply(first_takes, blank_takes: 1) == [retake(1, suspect)]
  _ = session.reply(List.filled(each(1, 2), abandon(1, suspect)) + [restore(1, suspect)])
  expect session.reply([ask(1)]) == [waiting(1, [suspect], 2)]
  expect session.reply([tile(1, suspect, 2), abandon(1, suspect), restore(1, suspect)])
    == [abandoned(1, suspect), restored(1, suspect), "sound"]
}

test "a restored tile is judged again, with no more retakes than it had" {
  var session = new_session(1, 2)
  _ = session.reply(first_takes, blank_takes: 2)
  expect session.reply([tile(1, suspect, 2)], blank_takes: 2) == [stuck(1, [suspect])]
  expect session.reply([abandon(1, suspect), restore(1, suspect)], blank_takes: 2)
    == [abandoned(1, suspect), restored(1, suspect), stuck(1, [suspect])]
}

test "the worker's own gap can be restored, and it may give the tile up again" {
  (blank_takes, expected) =
    each((2, [restored(1, suspect), given_up(1, suspect)].join(" ")), (0, restored(1, suspect)))
  var session = new_session(2, 2, max_abandoned: 1)
  _ = session.reply(first_takes + second_row(2), blank_takes: 2)
  expect session.reply([tile(1, suspect, 2)], blank_takes: 2) == [given_up(1, suspect), "sound"]
  expect session.reply([restore(1, suspect)], blank_takes).join(" ") == "{expected} sound"
}

test "restoring a tile frees its share of the allowance, for a layer that's stuck" {
  var session = new_session(2, 3, max_abandoned: 1)
  gap = at(1, 1)
  lines = first_takes + [tile(1, at(0, 2))] + second_row(3) + [abandon(1, gap)]
  _ = session.reply(lines, blank_takes: 2)
  expect session.reply([tile(1, suspect, 2)], blank_takes: 2) == [stuck(1, [suspect])]
  expect session.reply([restore(1, gap)], blank_takes: 2)
    == [restored(1, gap), given_up(1, suspect), "sound"]
}

test "however gaps, restores, takes and jobs interleave, every seam is measured" (seed: u16) {
  var rng = random.new(seed), session = new_session(3, 3)
  spots = session.layer.grid.spots()
  var to_send = spots + rng.sample(spots, 3), takes = Map<Spot, Int>(), running = List<Job>()
  var to_abandon = rng.sample(spots, 6) + rng.sample(spots, 6), gaps = List<Spot>()
  rng.shuffle(edit to_send)
  while to_send.size + to_abandon.size + gaps.size > 0 or not session.is_idle() {
    if rng.chance(0.2) and to_send.pop() is some(spot) {
      takes.increment(spot)
      session.handle_line(tile(1, spot, takes[spot]))
    } else if rng.chance(0.15) and to_abandon.pop() is some(spot) {
      session.handle_line(abandon(1, spot))
      gaps.push(spot)
    } else if rng.chance(0.4) and gaps.pop() is some(spot) {
      session.handle_line(restore(1, spot))
    } else if not running.is_empty() {
      job = running.swap_remove(rng.below(running.size))
      session.handle_result(result_of(job, session.layer.grid, _ => false))
    }

    running.append(session.start_jobs())
  }

  expect session.review() and session.layer.abandoned_count() == 0
  for seam in session.layer.grid.seams() {
    expect session.layer.outcome(seam)
      == offset_by(F64(takes[seam.second()] - takes[seam.first]), 0.0)
  }
}

test "above 1,000,000,000, only the take after the tile's latest is let in" {
  (latest, take_number) =
    (each(0, 1, 999_999_999, 1_000_000_000), each(1_000_000_001, 1_000_000_002, Int.max_value()))
  var session = new_session(1, 2)
  if latest > 0 { _ = session.reply([tile(1, suspect, latest)]) }

  line = tile(1, suspect, take_number)
  if take_number - 1 == latest {
    expect session.reply([line]) == []
  } else {
    expect session.refusal_of(line) == `"take": must be 1 to 1000000000`
  }
}

test "such a take is like any other" {
  var session = new_session(1, 2)
  for take_number in 1_000_000_000..=1_000_000_002 {
    line = tile(1, suspect, take_number)
    expect session.reply([line]) == []
    expect session.refusal_of(line) == "that take, or a later one, has already arrived"

    expect session.reply([accept(1, suspect, take_number)]) == [accepted(1, suspect, take_number)]
  }
}
