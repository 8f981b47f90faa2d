import sim
import system { FakeDisk }
import ./fixtures { at, measured_layer, offset_by, shot_of, small_frame, with_details }
import ./layer { Gap }

with Fs, Disk, FileInfo, FileControl = FakeDisk.new()

fn open_journal(columns: Int = 2) -> Journal {
  io.make_folders("out")
  Journal.new("out", Setup { grid: Grid { rows: 1, columns }, frame: small_frame, max_retakes: 2 })
}

fn finish_first_layer(journal: Journal) -> Permit {
  current = measured_layer(1, 2, _ => offset_by(0.0, 0.0))
  journal.finish(current.clearance() else panic("the layer has no gaps"), 2.0).1
}

// Returns a journal in which the first tile awaits a retake, and the second is abandoned.
fn busy_journal() -> Journal {
  journal = open_journal()
  _ = journal.resume()
  journal.add(1, [:arrived(shot_of(at(0, 0))), :retake_ordered(at(0, 0))])
  journal.add(1, [:abandoned(Gap { spot: at(0, 1), reason: "dust" })])
  journal
}

fn overwrite(change: fn(Str) -> Text) {
  io.save("out/journal.jsonl", change(io.read_text("out/journal.jsonl")))
}

test "a restart remembers retakes and abandoned tiles" {
  journal = busy_journal()
  for _ in 0..2 {
    (current, permit) = journal.resume()
    expect current.awaited() == [at(0, 0)] and current.tile(at(0, 0)).retakes == 1
    expect current.tile(at(0, 1)).status == :abandoned("dust")
    expect permit is none
  }
}

test "a torn end is dropped, and later batches still count" {
  journal = busy_journal()
  tail = each(
    `{"layer":1,"chan`,
    "\0\0\n\0",
    `{"layer":7,"changes":[{"retake_ordered":{"row":0,"column":1}}]}`,
  )
  overwrite(text => text + tail)
  expect journal.resume().0.awaited() == [at(0, 0)]

  journal.add(1, [:arrived(shot_of(at(0, 0), 2))])
  expect journal.resume().0.awaited() == []
}

test "damage anywhere else is refused" {
  journal = busy_journal()
  (good, bad) = each(("setup", "s"), ("arrived", "a"), (`"column":1`, `"column":9`))
  overwrite(text => text.replace(good, bad))
  expect journal.resume() fails Problem.damaged
}

test "a restart doesn't turn damage into a torn end" {
  journal = busy_journal()
  _ = journal.resume()
  overwrite(text => text.replace("arrived", "a"))
  expect journal.resume() fails Problem.damaged
}

test "what a restart has saved is read back whole or refused, wherever it's cut or spoiled" {
  journal = busy_journal()
  _ = journal.resume()
  var saved = io.read(journal.path())
  changes = parse(saved).1

  position = each(0..saved.size)
  if each(true, false) { saved.truncate(position) } else { saved[position] = 0 }
  (_, found) = parse(saved) catch Problem.damaged { return }
  expect found == changes
}

test "a journal whose header has no count is still read" {
  journal = busy_journal()
  overwrite(text => text.replace(`,"carried":0`, ""))
  expect not io.read_text(journal.path()).contains("carried")
  expect journal.resume().0.awaited() == [at(0, 0)]
}

test "the setup can change only between layers" {
  journal = busy_journal()
  expect open_journal(columns: 3).resume() fails Problem.other_setup

  _ = finish_first_layer(journal)
  (current, permit) = open_journal(columns: 3).resume()
  expect current.number == 2 and current.awaited().size == 3 and permit?.layer == 1
}

test "nor can the frame or the limit on retakes change within a layer" {
  setup = busy_journal().setup
  other = each(
    Setup { ..setup, frame: Frame { ..small_frame, max_shift: 5 } },
    Setup { ..setup, frame: Frame { ..small_frame, overlap: 26 } },
    Setup { ..setup, max_retakes: 3 },
  )
  expect Journal.new("out", other).resume() fails Problem.other_setup
}

test "without its journal, a folder's records aren't overwritten" {
  journal = busy_journal()
  _ = finish_first_layer(journal)
  io.remove("out/journal.jsonl")
  expect journal.resume() fails Problem.lost
}

test "a run never starts below a layer that has a record" {
  (current, recorded) = (each(1, 2, 9, 10, 1_000_000), each(1, 2, 9, 10, 1_000_000))
  journal = open_journal()
  journal.begin(current, [], none)
  io.save(journal.record_path(recorded), "")
  io.save("out/layer-9999999-0-0.pgm", "")

  // A crash can leave the current layer's own record, just before the journal moves on.
  starts = (journal.resume().0.number == current) catch Problem(_) { false }
  expect starts == (recorded <= current)
}

test "whatever fails, there's no permit without a record" {
  journal = busy_journal()
  was_permitted = simulate(() => sim.with_crashes(() => {
    (finish_first_layer(journal).layer == 1) catch _ { false }
  }))

  Disk.restart(Sim.below(9))
  (_, permit) = journal.resume()
  if was_permitted { expect permit?.layer == 1 }
  if permit is not none {
    expect io.read_text("out/layer-000001.json").ends_with("]}\n")
  }
}

test "a finished layer's record is saved under its number" {
  journal = busy_journal()
  _ = finish_first_layer(journal)
  expect io.list_names("out") == ["journal.jsonl", "layer-000001.json"]
  expect json.decode<record.Record>(io.read("out/layer-000001.json")).layer == 1
}

test "if the record can't be saved, the journal stays at its layer" {
  journal = busy_journal()
  io.make_folders("out/layer-000001.json")
  expect finish_first_layer(journal) fails io.Error { .. }

  (current, permit) = journal.resume()
  expect current.number == 1 and permit is none
}

test "any batches are read back, and a tear loses only the last" (
  batches: List<List<Change>>,
  last_batch: List<Change>,
  lost_bytes: u16,
) {
  journal = open_journal()
  journal.begin(3, batches.first() else [], none)
  for index in 1..batches.size { journal.add(3, batches[index]) }
  whole_size = io.read(journal.path()).size
  journal.add(3, last_batch)

  saved = io.read(journal.path())
  header = Header { layer: 3, setup: journal.setup, carried: batches.first()?.size else 0 }
  earlier = batches.flat_map(batch => batch)
  expect parse(saved) == (header, earlier + last_batch)

  // A batch that lacks only its line's end is still whole.
  torn_size = saved.size - 2 - lost_bytes % (saved.size - whole_size - 1)
  expect parse(saved[..torn_size]) == (header, earlier)
}

test "once the next layer has a change of any kind, a restart gives no permit" {
  journal = busy_journal()
  _ = finish_first_layer(journal)
  expect journal.resume().1?.layer == 1

  changes: List<Change> = [
    :arrived(shot_of(at(0, 0))),
    :abandoned(Gap { spot: at(0, 0), reason: "dust" }),
  ]
  journal.add(2, [each(changes)])
  expect journal.resume().1 is none
}

fn checking_journal() -> Journal { Journal.new("out", open_journal().setup, 50) }

// Finishes the current layer. The first tile's picture has this much detail, and the second tile is
// abandoned unless this is the first layer.
fn finish_with_detail(journal: Journal, amount: Int) -> Layer {
  var (current, _) = journal.resume()
  for spot in current.grid.spots() {
    shot = shot_of(spot, 2)
    current.apply(:arrived(shot))
    _ = current.mark_readable(shot, journal.min_detail.map(_ => with_details([amount])))
  }

  fixtures.measure_all(edit current, _ => offset_by(0.0, 0.0))
  if current.number > 1 {
    current.apply(:abandoned(Gap { spot: at(0, 1), reason: "dust" }))
  }

  journal.finish(current.clearance() else panic("the layer has no gaps"), 2.0).0
}

fn expected_amounts(current: Layer) -> List<Int> {
  current.expected.filter_map((_, reference) => reference.watched[0].map(amount => Int(amount)))
}

test "references survive restarts, with the option or without, and a gap keeps its own" {
  journal = checking_journal()
  for amount in [10, 20, 30] {
    expect expected_amounts(finish_with_detail(journal, amount)) == [amount, 10]
    expect expected_amounts(open_journal().resume().0) == []
    expect expected_amounts(journal.resume().0) == [amount, 10]
  }
}

test "references lapse when a layer is finished without the option" {
  journal = checking_journal()
  for amount in [10, 20] { _ = finish_with_detail(journal, amount) }
  _ = finish_with_detail(open_journal(), 30)
  expect expected_amounts(journal.resume().0) == []
  expect expected_amounts(finish_with_detail(journal, 40)) == [40]
}

test "references don't fit another grid, tile size or overlap, but are kept until a layer begins" {
  journal = checking_journal()
  _ = finish_with_detail(journal, 10)
  setup = journal.setup
  (other, fits) = each(
    (Setup { ..setup, grid: Grid { rows: 2, columns: 2 } }, false),
    (Setup { ..setup, grid: Grid { rows: 1, columns: 3 } }, false),
    (Setup { ..setup, frame: Frame { ..small_frame, width: 73 } }, false),
    (Setup { ..setup, frame: Frame { ..small_frame, height: 65 } }, false),
    (Setup { ..setup, frame: Frame { ..small_frame, overlap: 26 } }, false),
    (Setup { ..setup, frame: Frame { ..small_frame, max_shift: 5 } }, true),
    (Setup { ..setup, max_retakes: 3 }, true),
  )
  changed = Journal.new("out", other, 60)
  for _ in 0..2 {
    expect expected_amounts(changed.resume().0) == if fits { [10, 10] } else { [] }
  }

  expect expected_amounts(journal.resume().0) == [10, 10]
}

fn mistyped_journal(columns: Int = 3) -> Journal {
  Journal.new("out", open_journal(columns).setup, 50)
}

test "references outlast several mistyped starts, with the option or without" {
  journal = checking_journal()
  _ = finish_with_detail(journal, 10)
  for mistyped in [mistyped_journal(3), open_journal(4), open_journal(), mistyped_journal(4)] {
    expect mistyped.resume().0.expected.is_empty()
  }

  expect expected_amounts(journal.resume().0) == [10, 10]
}

test "references lapse for good once a tile or a gap is recorded with another grid" {
  (journal, other) = (checking_journal(), mistyped_journal())
  _ = finish_with_detail(journal, 10)
  _ = other.resume()
  changes: List<Change> = [
    :arrived(shot_of(at(0, 1))),
    :abandoned(Gap { spot: at(0, 1), reason: "dust" }),
  ]
  other.add(2, [each(changes)])
  expect journal.resume() fails Problem.other_setup
  expect other.resume().0.expected.is_empty()

  // Even the tile that's abandoned doesn't keep its old reference.
  _ = finish_with_detail(other, 20)
  expect expected_amounts(journal.resume().0) == []
  expect expected_amounts(other.resume().0) == [20, 20]
}

test "whatever fails, a mistyped start loses no reference" {
  (journal, mistyped) = (checking_journal(), mistyped_journal())
  _ = finish_with_detail(journal, 10)
  simulate(() => sim.with_crashes(() => {
    for started in [mistyped, journal, mistyped] {
      _ = started.resume() catch _ { continue }
    }
  }))

  Disk.restart(Sim.below(9))
  expect expected_amounts(journal.resume().0) == [10, 10]
}

test "references that are missing, damaged or another layer's stop only a run that needs them" {
  journal = checking_journal()
  _ = finish_with_detail(journal, 10)
  path = journal.references_path(2)
  saved = io.read_text(path)
  io.remove(path)
  spoiled: Text? = each(none, "", saved.replace("10", "0"), saved.replace(`"layer":2`, `"layer":4`))
  if spoiled is some(text) { io.save(path, text) }

  expect journal.resume() fails Problem.no_references
  expect open_journal().resume().0.number == 2
  expect mistyped_journal().resume().0.number == 2
  expect journal.resume() fails Problem.no_references
}

test "whatever fails, a layer has the references from the one before it" {
  journal = checking_journal()
  _ = finish_with_detail(journal, 10)
  simulate(() => sim.with_crashes(() => {
    {
      while journal.resume().0.number < 4 {
        _ = finish_with_detail(journal, 10 * journal.resume().0.number)
      }
    } catch _ {}
  }))

  Disk.restart(Sim.below(9))
  (current, _) = journal.resume()
  expect expected_amounts(current) == [10 * (current.number - 1), 10]
}

test "a journal from before there were references is read as having none" {
  _ = finish_first_layer(busy_journal())
  overwrite(text => text.replace(`,"has_references":false`, ""))
  expect not io.read_text("out/journal.jsonl").contains("references")
  expect checking_journal().resume().0.expected.is_empty()
}

data Start { has_option: Bool, is_wider: Bool }
type Turn = start(Start) | record_gap | finish_layer | lose_references
type Turns = List<Turn> where it.size <= 12

fn Start.journal(self) -> Journal {
  setup = open_journal(if @is_wider { 3 } else { 2 }).setup
  Journal.new("out", setup, if @has_option { 50 } else { none })
}

// What an operator knows of the output folder.
data History {
  last_start: Start = Start { has_option: true, is_wider: false },  // that wasn't refused
  has_begun: Bool = false,
  references_are_wider: Bool? = none,
  references_are_lost: Bool = false,
}

fn History.refuses(self, start: Start) -> Bool {
  if @has_begun and start.is_wider != @last_start.is_wider { return true }
  if @references_are_wider != start.is_wider { return false }
  if @references_are_lost { return start.has_option }
  @has_begun and @last_start.has_option and not start.has_option
}

fn History.take_turn(edit self, turn: Turn) {
  journal = @last_start.journal()
  saved = io.read(journal.path())
  number = parse(saved).0.layer
  match turn {
    :start(start) => {
      is_refused = (start.journal().resume().0.number != number) catch Problem(_) { true }
      expect is_refused == @refuses(start)
      if is_refused { expect io.read(journal.path()) == saved } else { @last_start = start }
    }
    :record_gap => {
      journal.add(number, [:abandoned(Gap { spot: at(0, 1), reason: "dust" })])
      @has_begun = true
    }
    :finish_layer => if not @refuses(@last_start) {
      _ = finish_with_detail(journal, 10)
      @has_begun = false
      @references_are_wider = if @last_start.has_option { @last_start.is_wider } else { none }
      @references_are_lost = false
    }
    :lose_references => {
      io.remove(journal.references_path(number))
      @references_are_lost = true
    }
  }
}

test "in any history, the option can be dropped only where no tile is being checked for fading" (
  turns: Turns,
) {
  var history = History {}
  _ = history.last_start.journal().resume()
  if each(true, false) { history.take_turn(:finish_layer) }
  for turn in turns { history.take_turn(turn) }

  history.take_turn(:record_gap)
  history.take_turn(:start(Start { ..history.last_start, has_option: false }))
}

// Returns a journal whose second layer has begun, and is being checked for fading.
fn checked_layer() -> Journal {
  journal = checking_journal()
  _ = finish_with_detail(journal, 10)
  journal.add(2, [:arrived(shot_of(at(0, 0)))])
  journal
}

test "the option can be dropped in mid-layer if the references are damaged" {
  path = checked_layer().references_path(2)
  expect open_journal().resume() fails Problem.dropped_option

  saved = io.read_text(path)
  io.save(path, each("", saved.replace("10", "0"), saved.replace(`"layer":2`, `"layer":4`)))
  expect open_journal().resume().0.number == 2
}

test "and on a journal that doesn't say whether the last start had it" {
  _ = checked_layer()
  overwrite(text => text.replace(`,"checks_detail":true`, ""))
  expect open_journal().resume().0.number == 2
}

test "a start that drops it on a damaged journal is told of the damage" {
  checked_layer().add(2, [:restored(at(0, 1))])
  expect open_journal().resume() fails Problem.damaged
}

test "whatever fails, it can't be dropped while the references are intact" {
  (journal, without) = (checked_layer(), open_journal())
  simulate(() => sim.with_crashes(() => {
    for started in [without, journal, without] {
      _ = started.resume() catch _ { continue }
      expect started.min_detail is not none
    }
  }))

  Disk.restart(Sim.below(9))
  expect without.resume() fails Problem.dropped_option
}
