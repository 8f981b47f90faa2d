// The output folder: a record for each finished layer, and a journal of the current one.
//
// The journal's first line says which layer it's for, and each later line is a batch of changes.
// Starting the next layer's journal is the moment at which a cut becomes permitted.
//
// Odd and even layers keep their references in different files. So the next layer's can be saved
// without touching the current one's, and they take effect at that same moment.
import io
import json { Json }
import ./grid { Grid, Length, Spot }
import ./layer { Change, Clearance, Layer, LayerNumber, Shot, Status }
import ./record
import ./references { Percent, References }
import ./soundness
import ./strips { Frame }

// The settings that can't change in the middle of a layer.
pub data Setup { grid: Grid, frame: Frame, max_retakes: Size }

// The settings that decide what part of the specimen each tile shows. References fit only one view.
data View { grid: Grid, width: Length, height: Length, overlap: Length }

// Code says which view the references are for with a `View?`. The header saves that in two fields,
// because older journals have only `has_references`, and still have to open. Only `Journal.header`
// writes the two, and only `Header.referenced_view` reads them.
data Header {
  layer: LayerNumber,
  setup: Setup,
  carried: Size = 0,  // the changes that were saved in one piece with the header, by a restart
  has_references: Bool = false,  // for this setup's view
  set_aside: View? = none,  // the view that the references are for, if it's another
  checks_detail: Bool = false,  // the latest start had --min-detail
}

Header is Json { is_saved = true }

data Batch { layer: LayerNumber, changes: List<Change> }
Batch is Json { is_saved = true }

// The references that this layer is compared with.
data Expected { layer: LayerNumber, tiles: References }
Expected is Json { is_saved = true }

pub type Journal { folder: Path, setup: Setup, pub readonly min_detail: Percent? }

// Permission to cut a layer away. Only this module makes one, once the layer's record is on disk.
pub type Permit { pub readonly layer: LayerNumber }
pub Permit is Json

pub table Problem | message: Str {
  lost            | "it has records but no journal, so the current layer isn't known"
  outdated        | "it has the record of a later layer than its journal is for"
  damaged         | "its journal is damaged"
  no_references   | "the references for its current layer are missing or damaged"
  other_setup     | "its current layer was begun with another grid, frame or limit on retakes"
  dropped_option  | "--min-detail can be dropped only between layers, but --min-detail 0 lets the faded tiles pass"
}

pub fn Journal.new(folder: Path, setup: Setup, min_detail: Percent? = none) -> Journal {
  Journal { folder, setup, min_detail }
}

fn Journal.path(self) -> Path { "{@folder}/journal.jsonl" }

fn Journal.record_path(self, number: LayerNumber) -> Path {
  "{@folder}/layer-{number.zero_pad(6)}.json"
}

fn Journal.references_path(self, number: LayerNumber) -> Path {
  "{@folder}/references-{if number % 2 == 0 { "even" } else { "odd" }}.jsonl"
}

// Returns the highest layer that has a record, or 0.
fn Journal.last_recorded(self) -> Int {
  numbers = io.list_names(@folder)
    .filter_map(name => { name.strip_prefix("layer-")?.strip_suffix(".json")?.to_int() })

  numbers.max() else 0
}

// Returns the layer that an earlier run was working on, or the first if there was no such run. If
// that run finished a layer and nothing has happened since, this returns its permit too.
pub fn Journal.resume(self) -> (Layer, Permit?) {
  claim never uses files except [files.read, Journal.begin]

  // A restart neither moves the journal on nor drops a change from it. So a journal names a later
  // layer than the first only if `finish` has saved the record of the one before.
  // Nor does it forget the references, or which view they're for, whatever its own settings are.
  claim before Journal.begin(_, number, changes, referenced) {
    @has_read(number, changes, referenced)
      or (number == 1 and changes.is_empty() and io.read failed io.Error { reason: :missing, .. })
  }

  claim if succeeds {
    (current, permit) = result
    any Journal.begin(_, number, changes, _) returned _ {
      current.number == number
        and is_replay_of(current, changes)
        and (permit is not none) == (number > 1 and changes.is_empty())
    }
  }

  claim if succeeds { result.0.min_detail == @min_detail }

  // Only the loss of its references lets a layer that's being checked go on without the option.
  claim before Journal.begin(_, number, _, _) {
    if @min_detail is none and @has_read_checked_layer() {
      Journal.read_references(self, number) failed Problem.no_references
    }
  }

  // A run with the option uses the references exactly when they're for its own view.
  claim if succeeds {
    any Journal.begin(_, number, _, referenced) returned _ {
      if @min_detail is not none and referenced is some(view) and view.is_that_of(@setup) {
        any Journal.read_references(_, asked) returned found {
          asked == number and identical(result.0.expected, found)
        }
      } else {
        result.0.expected.is_empty()
      }
    }
  }

  claim if succeeds and result.1 is some(permit) {
    permit.layer + 1 == result.0.number and result.0.is_untouched()
  }

  (header, changes) = @read()
  current = @rebuild(header, changes)

  // This drops a torn end, and makes sure that what was just read is really on the disk.
  @begin(header.layer, changes, header.referenced_view())
  is_between_layers = header.layer > 1 and changes.is_empty()
  (current, if is_between_layers { Permit { layer: header.layer - 1 } } else { none })
}

// Reads the journal, and refuses one that doesn't belong with the records or with this run's setup.
// A new folder reads as a first layer that hasn't begun.
fn Journal.read(self) -> (Header, List<Change>) {
  saved = io.read(@path()) catch io.Error { reason: :missing, .. } {
    if io.list_names(@folder).any(name => name.starts_with("layer-")) { fail Problem.lost }
    return (Header { layer: 1, setup: @setup }, [])
  }

  (header, changes) = parse(saved)
  if @last_recorded() > header.layer { fail Problem.outdated }
  if header.setup != @setup and not changes.is_empty() { fail Problem.other_setup }
  (header, changes)
}

// What a start would do with its layer's references, if there are any.
type ReferenceUse =
  | compare  // check the tiles against them
  | keep     // leave them for a run that can use them
  | drop     // stop checking in the middle of the layer

// Once the layer has begun, its view is fixed, so no run goes back to references for another.
fn Journal.reference_use(self, header: Header, has_begun: Bool) -> ReferenceUse {
  if not @setup.fits(header.referenced_view()) { return :keep }
  if @min_detail is not none { return :compare }
  if header.checks_detail and has_begun { :drop } else { :keep }
}

// Returns the layer as the journal left it, with its references if this run compares with them.
fn Journal.rebuild(self, header: Header, changes: [Change]) -> Layer {
  match @reference_use(header, has_begun: not changes.is_empty()) {
    :compare => @replay(header.layer, changes, @read_references(header.layer))
    :keep => @replay(header.layer, changes, Map())
    :drop => {
      // The replay goes first, so that a damaged journal is refused as damaged.
      current = @replay(header.layer, changes, Map())
      if @has_intact_references(header.layer) { fail Problem.dropped_option }
      current
    }
  }
}

fn Setup.view(self) -> View {
  View { grid: @grid, width: @frame.width, height: @frame.height, overlap: @frame.overlap }
}

// True if there are references, and they're for this setup's view.
fn Setup.fits(self, referenced: View?) -> Bool { referenced == @view() }

spec fn View.is_that_of(self, setup: Setup) -> Bool {
  @grid == setup.grid
    and @width == setup.frame.width
    and @height == setup.frame.height
    and @overlap == setup.frame.overlap
}

fn Journal.read_references(self, number: LayerNumber) -> References {
  line = io.read(@references_path(number)) catch io.Error { reason: :missing, .. } {
    fail Problem.no_references
  }

  saved = json.decode<Expected>(line) catch _ { fail Problem.no_references }
  if saved.layer != number { fail Problem.no_references }
  take saved.tiles
}

// A file that can't be read just now may well be intact, so that's a failure.
fn Journal.has_intact_references(self, number: LayerNumber) -> Bool {
  _ = @read_references(number) catch Problem(_) { return false }
  true
}

// The journal that was read is for a layer that has begun, and is being checked for fading.
spec fn Journal.has_read_checked_layer(self) -> Bool {
  any io.read(path, _) returned saved {
    path == @path()
      and parse(saved) returns found
      and found.0.checks_detail
      and found.0.referenced_view() is some(view)
      and view.is_that_of(@setup)
      and not found.1.is_empty()
  }
}

spec fn Journal.has_read(self, number: LayerNumber, changes: [Change], referenced: View?) -> Bool {
  any io.read(path, _) returned saved {
    path == @path()
      and parse(saved) returns found
      and found.0.layer == number
      and found.0.referenced_view() == referenced
      and found.1 == changes
  }
}

fn Journal.replay(
  self,
  number: LayerNumber,
  changes: [Change],
  take expected: References,
) -> Layer {
  claim if succeeds { result.number == number and is_replay_of(result, changes) }
  claim if succeeds and changes.is_empty() { result.is_untouched() }
  claim if succeeds {
    result.min_detail == @min_detail and identical(result.expected, old expected)
  }

  var current = @new_layer(number, expected)
  for at, change in changes {
    invariant current.number == number and is_replay_of(current, changes[..at])

    current.apply(change) catch _ { fail Problem.damaged }
  }

  current
}

// Each retake that was ordered counts toward its tile's limit, and each tile is as its last change
// left it.
spec fn is_replay_of(current: Layer, changes: [Change]) -> Bool {
  every spot: Spot {
    current.tile(spot).retakes
        == changes.count(change => change is :retake_ordered(ordered) and ordered == spot)
      and current.tile(spot).status == status_after(changes, spot)
      and current.tile(spot).accepted == accepted_after(changes, spot)
      and current.tile(spot).shot == shot_after(changes, spot)
      and current.tile(spot).owes_retake == owes_retake_after(changes, spot)
  }
}

spec fn shot_after(changes: [Change], spot: Spot) -> Shot? {
  latest = changes.last() else return none
  match latest {
    :arrived(shot) if shot.spot == spot => shot
    else => shot_after(changes[..changes.size - 1], spot)
  }
}

spec fn owes_retake_after(changes: [Change], spot: Spot) -> Bool {
  latest = changes.last() else return false
  match latest {
    :arrived(shot) if shot.spot == spot => false
    :retake_ordered(ordered) if ordered == spot => true
    else => owes_retake_after(changes[..changes.size - 1], spot)
  }
}

spec fn accepted_after(changes: [Change], spot: Spot) -> Text? {
  latest = changes.last() else return none
  match latest {
    :arrived(shot) if shot.spot == spot => none
    :accepted(excuse) if excuse.spot == spot => excuse.reason
    else => accepted_after(changes[..changes.size - 1], spot)
  }
}

spec fn status_after(changes: [Change], spot: Spot) -> Status {
  latest = changes.last() else return :missing
  match latest {
    :arrived(shot) if shot.spot == spot => :unread
    :retake_ordered(ordered) if ordered == spot => :retake_pending
    :abandoned(gap) if gap.spot == spot => :abandoned(gap.reason)
    :restored(restored) if restored == spot => {
      earlier = changes[..changes.size - 1]
      if owes_retake_after(earlier, spot) { return :retake_pending }
      if shot_after(earlier, spot) is none { :missing } else { :unread }
    }
    else => status_after(changes[..changes.size - 1], spot)
  }
}

pub fn Journal.add(self, number: LayerNumber, changes: [Change]) {
  claim never uses files except [io.append_lines]
  claim io.append_lines.calls.size <= 1
  claim if succeeds {
    any io.append_lines(path, line, _, _) returned _ {
      path == @path() and line == batch_line(number, changes).bytes
    }
  }

  io.append_lines(@path(), batch_line(number, changes))
}

// Saves the layer's record, and returns the next layer with the permit to cut this one.
pub fn Journal.finish(self, cleared: Clearance, tolerance: F64) -> (Layer, Permit) {
  proved require soundness.is_sound(cleared.layer, tolerance)
  claim never uses files except [io.save]

  // The journal moves on only once the record is on disk, and a permit is given only once it has.
  claim before Journal.begin(_, next, changes, referenced) {
    next == cleared.layer.number + 1
      and (if @min_detail is none { referenced is none } else { referenced == @setup.view() })
      and (referenced is none or Journal.save_references(self, cleared) returned _)
      and changes.is_empty()
      and @has_saved_record(cleared, tolerance)
  }

  claim if succeeds {
    (next, permit) = result
    permit.layer == cleared.layer.number
      and next.number == permit.layer + 1
      and next.is_untouched()
      and @has_saved_record(cleared, tolerance)
      and Journal.begin(self) returned _
  }

  // The next layer is compared with the pictures that this one kept.
  claim if succeeds {
    (next, _) = result
    next.min_detail == @min_detail
      and if @min_detail is none {
        next.expected.is_empty()
      } else {
        references.is_renewal(cleared.layer.expected, cleared.layer.details, next.expected)
      }
  }

  claim if succeeds {
    io.save.calls.size == (if @min_detail is none { 2 } else { 3 }) and io.save never failed
  }

  number = cleared.layer.number
  contents = json.encode(record.record_of(cleared, @setup.frame, tolerance))
  io.save(@record_path(number), "{contents}\n")

  referenced: View? = if @min_detail is none { none } else { @setup.view() }
  expected: References = if referenced is none { Map() } else { @save_references(cleared) }
  @begin(number + 1, [], referenced)
  (@new_layer(number + 1, expected), Permit { layer: number })
}

// Saves the references for the layer after this one, and returns them.
fn Journal.save_references(self, cleared: Clearance) -> References {
  claim if succeeds {
    references.is_renewal(cleared.layer.expected, cleared.layer.details, result)
      and any io.save(path, line, is_durable) returned _ {
        next = cleared.layer.number + 1
        path == @references_path(next)
          and is_durable
          and is_line_of(line, Expected { layer: next, tiles: result })
      }
  }

  finished = cleared.layer
  tiles = references.renew(finished.expected, finished.details)
  next = Expected { layer: finished.number + 1, tiles }
  io.save(@references_path(next.layer), "{json.encode(next)}\n")
  take next.tiles
}

spec fn Journal.has_saved_record(self, cleared: Clearance, tolerance: F64) -> Bool {
  any io.save(path, line, is_durable) returned _ {
    path == @record_path(cleared.layer.number)
      and is_durable
      and is_line_of(line, record.record_of(cleared, @setup.frame, tolerance))
  }
}

spec fn is_line_of<T: Json>(line: [u8], value: T) -> Bool {
  line.last() == '\n' and json.spells(line[..line.size - 1], value)
}

fn Journal.new_layer(self, number: LayerNumber, take expected: References) -> Layer {
  Layer.new(number, @setup.grid, @setup.max_retakes, @min_detail, expected)
}

fn Journal.begin(self, number: LayerNumber, changes: [Change], referenced: View?) {
  claim if succeeds { io.save returned _ and io.save.calls.size == 1 }
  claim before io.save(path, text, is_durable) {
    header = "{json.encode(@header(number, changes.size, referenced))}\n"
    batch = if changes.is_empty() { "" } else { batch_line(number, changes) }
    path == @path() and is_durable and text == header.bytes + batch.bytes
  }

  var text = "{json.encode(@header(number, changes.size, referenced))}\n"
  if not changes.is_empty() { text += batch_line(number, changes) }
  io.save(@path(), text)
}

fn Journal.header(self, number: LayerNumber, carried: Size, referenced: View?) -> Header {
  claim result.layer == number and result.setup == @setup and result.carried == carried
  claim result.referenced_view() == referenced
  claim result.checks_detail == (@min_detail is not none)

  has_references = @setup.fits(referenced)
  set_aside: View? = if has_references { none } else { referenced }
  checks_detail = @min_detail is not none
  Header { layer: number, setup: @setup, carried, has_references, set_aside, checks_detail }
}

// Returns the view that the layer's references are for, if it has any.
fn Header.referenced_view(self) -> View? {
  if @has_references { @setup.view() } else { @set_aside }
}

fn batch_line(number: LayerNumber, changes: [Change]) -> Text {
  claim is_line_of(result.bytes, Batch { layer: number, changes })

  "{json.encode(Batch { layer: number, changes })}\n"
}

// A crash can leave anything at the end, even lines of an earlier journal. Nobody was told about
// that batch, so it's dropped. But no crash leaves a bad line before a good one, or tears the
// changes that were saved with the header.
fn parse(saved: [u8]) -> (Header, List<Change>) {
  text = saved.utf8_lossy()
  lines = text.split('\n').list()
  header = json.try_decode<Header>(lines[0]) else fail Problem.damaged

  var changes = List<Change>(), is_torn = false
  for line in lines[1..] {
    if json.try_decode<Batch>(line) is some(batch) and batch.layer == header.layer {
      if is_torn { fail Problem.damaged }
      changes.extend(batch.changes)
    } else {
      is_torn = true
    }
  }

  if changes.size < header.carried { fail Problem.damaged }
  (header, changes)
}
