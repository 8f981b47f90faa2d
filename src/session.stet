// The worker's decisions. A session takes events, and says what to start, save and send. It uses no
// ports, so the order of events is all that it depends on.
import json
import ./backlog { Backlog, Capacity, Comparison }
import ./grid { Seam, Spot, in_grid_order }
import ./journal { Permit }
import ./layer { Change, Excuse, Gap, Layer, Measurement, Shot, Take, only_forgets }
import ./patches { Patches }
import ./protocol {
  Abandonment, Cause, Message, Reason, Refused, Request, Retake, Stuck, Waiting, Wanted,
}
import ./rulings
import ./soundness { abandons_within, adds_gaps, gap_count, is_abandoned }
import ./strips { Strip }

pub type JobCount = Int where 1 <= it <= 256

// Each write may need a sync first, so replies are gathered until they list this many tiles.
const max_listed = 4096

pub data Policy {
  tolerance: F64,       // how far the offsets around a square may disagree, in pixels
  max_abandoned: Size,  // the worker abandons no tile that would take a layer past this many
  max_comparisons: JobCount,
  capacity: Capacity,
}

pub type Job = load(Shot) | compare(Comparison)

pub type JobResult =
  | loaded(Shot, List<(Seam, Strip)>, Patches?)
  | load_failed(Shot)
  | compared(Seam, Measurement)
  | reload_failed(Shot)

// The changes have to be saved before the messages are sent.
pub data Output { changes: List<Change> = [], messages: List<Message> = [] }

pub type Session {
  pub readonly layer: Layer,
  pub readonly policy: Policy,
  backlog: Backlog,
  last_permit: Permit?,
  is_loading: Bool = false,
  running_comparisons: Size = 0,
  stuck: Stuck? = none,  // what the operator was told, until the layer next changes
  lines_read: Int = 0,
  pub readonly output: Output = Output {},
}
  // No more strips wait, and no more comparisons run, than the memory was reserved for.
  claim @backlog.capacity == @policy.capacity and @running_comparisons <= @policy.max_comparisons

  // The only layer that a message ever says to cut is the one just before the current one.
  claim if @last_permit is some(permit) { permit.layer + 1 == @layer.number }
  claim every message in @output.messages {
    if message is :cut(permit) { @last_permit == permit }
  }

  // Each retake, gap, restoration and acceptance that's announced comes with a change to save.
  claim every spot: Spot { @output.retakes_sent(spot) <= @output.retakes_kept(spot) }
  claim every message in @output.messages { @output.supports(message, @layer.number) }

spec fn Output.retakes_sent(self, spot: Spot) -> Int {
  @messages.count(
    message => message is :retake(order) and order.row == spot.row and order.column == spot.column
  )
}

spec fn Output.retakes_kept(self, spot: Spot) -> Int {
  @changes.count(change => change is :retake_ordered(ordered) and ordered == spot)
}

spec fn Output.supports(self, message: Message, number: Int) -> Bool {
  match message {
    :retake(order) => order.layer == number
    :abandoned(told) => told.layer == number and any change in @changes {
      change is :abandoned(gap)
        and gap.spot.row == told.row
        and gap.spot.column == told.column
        and gap.reason == told.reason
    }
    :restored(told) => told.layer == number and any change in @changes {
      change is :restored(spot) and spot.row == told.row and spot.column == told.column
    }
    :accepted(told) => told.layer == number and any change in @changes {
      change is :accepted(excuse)
        and excuse.spot.row == told.row
        and excuse.spot.column == told.column
        and excuse.take_number == told.take_number
        and excuse.reason == told.reason
    }
    else => true
  }
}

// True once the replies have to be sent before another request is handled. A `waiting` or a `stuck`
// may list the whole grid. Any other reply is about as long as its request.
pub fn Output.is_full(self) -> Bool {
  listed = @messages.sum(message => match message {
    :waiting(waiting) => waiting.tiles.size
    :stuck(stuck) => stuck.tiles.size
    else => 0
  })

  listed > max_listed
}

type Rejection { reason: Text }

pub fn Session.new(take current: Layer, last_permit: Permit?, policy: Policy) -> Session {
  proved require if last_permit is some(permit) { permit.layer + 1 == current.number }
  claim result.cuts_sent() == 0

  var waiting_work = Backlog.new(policy.capacity)
  for spot in current.grid.spots() {
    if current.tile(spot).status is :unread { waiting_work.add_unread(spot) }
  }

  var session = Session { layer: current, policy, backlog: waiting_work, last_permit }
  session.send_waiting()
  session
}

pub fn Session.is_idle(self) -> Bool {
  @backlog.is_empty() and not @is_loading and @running_comparisons == 0
}

// The jobs that `start_jobs` has returned, and whose results haven't been handled.
spec fn Session.running_jobs(self) -> Int {
  @running_comparisons + if @is_loading { 1 } else { 0 }
}

pub spec fn Session.has_no_work(self) -> Bool { @running_jobs() == 0 and @backlog.is_empty() }

spec fn Session.cuts_sent(self) -> Int { @output.messages.count(message => message is :cut(_)) }

pub spec fn Output.is_empty(self) -> Bool { @changes.is_empty() and @messages.is_empty() }

pub fn Session.take_output(edit self) -> Output {
  claim result == old @output and @output.is_empty()

  replace(edit @output, Output {})
}

pub fn Session.handle_line(edit self, line: [u8]) {
  // However many requests come at once, their replies never pile up.
  proved require not @output.is_full()
  claim @output.messages.size <= (old @output).messages.size + 1

  @lines_read += 1
  if line.trim().is_empty() { return }

  @handle_request(json.decode_strict<Request>(line)) catch e {
    reason: Text = match e {
      json.Error(problem) => "{problem}"
      layer.Refusal(refusal) => refusal.message
      Rejection(rejection) => rejection.reason
    }

    @send(:refused(Refused { line: @lines_read, reason }))
  }
}

fn Session.handle_request(edit self, request: Request) {
  // A cut is repeated exactly when that's the layer asked about, and the next hasn't begun.
  spec is_repeat = request is :ask(question)
    and question.layer + 1 == (old @layer).number
    and (old @last_permit) is not none
    and (old @layer).is_untouched()
  claim @cuts_sent() == (old self).cuts_sent() + if is_repeat { 1 } else { 0 }

  // Any gap in this layer can be restored. That's answered, and it touches no other tile.
  claim if request is :restore(told) {
    spot = Spot { row: told.row, column: told.column }
    succeeds == (told.layer == (old @layer).number and is_abandoned(old @layer, spot))
      and (every other: Spot {
        other == spot or @layer.tile(other) == (old @layer).tile(other)
      })
      and if succeeds {
        layer.follows(:restored(spot), (old @layer).tile(spot), @layer.tile(spot))
          and @output.messages == old @output.messages + [:restored(told)]
      } else {
        identical(self, old self)
      }
  }

  match request {
    :tile(arrival) => {
      @expect_layer(arrival.layer)
      spot = Spot { row: arrival.row, column: arrival.column }
      @change(:arrived(Shot { spot, take_number: arrival.take_number, file: arrival.file }))
      @backlog.add_unread(spot)
    }
    :abandon(gap) => {
      @expect_layer(gap.layer)
      @abandon(Spot { row: gap.row, column: gap.column }, gap.reason)
    }
    :restore(told) => {
      @expect_layer(told.layer)
      spot = Spot { row: told.row, column: told.column }
      @change(:restored(spot))
      if @layer.tile(spot).status is :unread { @backlog.add_unread(spot) }
      @send(:restored(told))
    }
    :accept(told) => {
      @expect_layer(told.layer)
      spot = Spot { row: told.row, column: told.column }
      @change(:accepted(Excuse { spot, take_number: told.take_number, reason: told.reason }))
      @send(:accepted(told))
    }
    :ask(question) => {
      if @last_permit is some(permit) and permit.layer == question.layer and @layer.is_untouched() {
        return @send_cut(permit)
      }

      @expect_layer(question.layer)
      if @stuck is some(report) { @send(:stuck(report)) } else { @send_waiting() }
    }
  }
}

fn Session.expect_layer(self, number: Int) {
  if number != @layer.number {
    fail Rejection { reason: "the current layer is {@layer.number}" }
  }
}

pub fn Session.handle_result(edit self, take outcome: JobResult) {
  claim if (old outcome) is :loaded(_, _, _) | :load_failed(_) {
    not @is_loading and @running_comparisons == old @running_comparisons
  } else {
    @is_loading == old @is_loading and @running_comparisons == old @running_comparisons - 1
  }

  match take outcome {
    :loaded(shot, cut, detail) => {
      @is_loading = false
      if @layer.mark_readable(shot, detail) { @backlog.add_strips(@layer, shot, cut) }
    }
    :load_failed(shot) => {
      @is_loading = false
      @layer.mark_unreadable(shot)
    }
    :compared(seam, measured) => {
      @running_comparisons -= 1
      @layer.add_measurement(seam, measured)
    }
    :reload_failed(shot) => {
      @running_comparisons -= 1
      @layer.mark_unreadable(shot)
    }
  }
}

// Returns the jobs that can start now: one load at a time, and several comparisons.
pub fn Session.start_jobs(edit self) -> List<Job> {
  claim @running_jobs() == (old self).running_jobs() + result.size
  claim @running_comparisons == old @running_comparisons + result.count(job => job is :compare(_))

  // Work never waits, and the microscope is never held, unless a job is running.
  claim if @running_jobs() == 0 { @backlog.is_empty() and not @backlog.is_holding }
  claim if not @backlog.has_room() { @backlog.is_holding and @is_loading == old @is_loading }
  claim @output.messages
    == old @output.messages + match (old @backlog.is_holding, @backlog.is_holding) {
      (false, true) => [Message.hold]
      (true, false) => [Message.resume]
      else => []
    }

  var jobs = List<Job>()
  while @running_comparisons < @policy.max_comparisons {
    jobs.push(:compare(@backlog.next_comparison(@layer) else break))
    @running_comparisons += 1
  }

  if not @is_loading and @backlog.next_unread(@layer) is some(shot) {
    jobs.push(:load(shot))
    @is_loading = true
  }

  was_holding = @backlog.is_holding
  @backlog.update_hold()
  if @backlog.is_holding != was_holding {
    @send(if was_holding { :resume } else { :hold })
  }

  jobs
}

// Judges the layer if it has settled, and returns true if nothing is wrong with it. It waits until
// no job is running, since a late result could be mistaken for one from the next layer.
pub fn Session.review(edit self) -> Bool {
  claim if result {
    soundness.is_sound(@layer, @policy.tolerance) and @has_no_work()
  }

  claim if (old self).is_ready_to_cut() { result }
  claim if not (old self).is_ready_to_judge() { not result and identical(self, old self) }
  claim @cuts_sent() == (old self).cuts_sent()
  claim abandons_within(old @layer, @layer, @policy.max_abandoned)
  claim gap_count(@layer) <= max(gap_count(old @layer), @layer.grid.tile_count() - 1)
  claim soundness.strands_no_tile(old @layer, @layer)
  claim soundness.loses_no_unread_tile(old @layer, @layer)

  // While a tile is faded, no tile is given up.
  spec has_faded_tile = not soundness.has_no_faded_tile(old @layer)
  claim if has_faded_tile { adds_gaps(old @layer, @layer, []) }

  // Only a fault or fading makes a tile stuck or abandoned, and never a second look alone.
  spec is_faultless =
    soundness.has_no_fault(old @layer, (old @policy).tolerance) and not has_faded_tile
  claim if is_faultless {
    adds_gaps(old @layer, @layer, []) and (@stuck is none or @stuck == old @stuck)
  }

  while @stuck is none and @is_idle() and @layer.is_settled() {
    invariant if is_faultless or has_faded_tile or not (old self).is_ready_to_judge() {
      identical(self, old self)
    }

    invariant @cuts_sent() == (old self).cuts_sent()
    invariant only_forgets(old @layer, @layer) and soundness.strands_no_tile(old @layer, @layer)
    invariant soundness.loses_no_unread_tile(old @layer, @layer)

    spec judged = @layer
    ruling = rulings.rule_on(@layer, @policy.tolerance, @policy.max_abandoned)
    match ruling {
      :sound => return true
      :retake(spots, reason) => @order_retakes(spots, reason)
      :stuck(spots, reason) => @get_stuck(spots, reason)
      :give_up(spots) => @abandon_exhausted(in_grid_order(spots))
    }

    proof soundness.sparing_strands_no_tile(old @layer, judged, @layer, ruling.new_gaps())

    // Only new gaps leave something to judge at once. The rest wait for an answer.
    if ruling is not :give_up(_) { break }
  }

  false
}

fn Session.get_stuck(edit self, spots: [Spot], reason: Cause?) {
  report = Stuck { layer: @layer.number, tiles: copy spots, reason }
  @stuck = report
  @send(:stuck(report))
}

spec fn Session.is_ready_to_judge(self) -> Bool { @has_no_work() and @layer.is_settled() }

spec fn Session.is_ready_to_cut(self) -> Bool {
  @has_no_work() and @stuck is none and soundness.is_sound(@layer, @policy.tolerance)
}

pub fn Session.permit_cut(edit self, permit: Permit, take next: Layer) {
  // A shot doesn't name its layer, so no job, picture or strip may be left over from the last one.
  proved require @has_no_work()
  claim @running_jobs() == 0 and @backlog.holds_nothing()

  // The permit is for the layer that was judged, and its cut is announced once.
  proved require permit.layer == @layer.number, next.number == @layer.number + 1
  proved require next.is_untouched(), @output.is_empty()
  claim @output.messages == [:cut(permit)] and identical(@layer, old next)

  @layer = next
  @backlog.forget_parked()
  @last_permit = permit
  @send_cut(permit)
}

fn Session.order_retakes(edit self, spots: [Spot], reason: Cause?) {
  proved require every spot in spots { not is_abandoned(@layer, spot) }
  claim @cuts_sent() == (old self).cuts_sent() and abandons_within(old @layer, @layer, 0)
  claim adds_gaps(old @layer, @layer, []) and (@stuck is none or @stuck == old @stuck)

  for spot in spots {
    invariant adds_gaps(old @layer, @layer, []) and (@stuck is none or @stuck == old @stuck)

    @order_retake(spot, reason)
  }
}

fn Session.abandon_exhausted(edit self, spots: [Spot]) {
  proved require every spot in spots { @layer.tile(spot).retakes >= @layer.max_retakes }
  claim @cuts_sent() == (old self).cuts_sent()
  claim abandons_within(old @layer, @layer, gap_count(old @layer) + spots.size)
  claim adds_gaps(old @layer, @layer, spots)

  for done, spot in spots {
    invariant abandons_within(old @layer, @layer, gap_count(old @layer) + done)
    invariant adds_gaps(old @layer, @layer, spots[..done])

    @abandon(spot, "it was still suspect after its last retake") catch _ {
      panic("a suspect is in the grid")
    }
  }
}

fn Session.order_retake(edit self, spot: Spot, reason: Cause?) {
  claim @output.retakes_sent(spot) == (old @output).retakes_sent(spot) + 1
  claim @cuts_sent() == (old self).cuts_sent() and abandons_within(old @layer, @layer, 0)
  claim if not is_abandoned(old @layer, spot) { adds_gaps(old @layer, @layer, []) }

  @change(:retake_ordered(spot)) catch _ { panic("only a tile with retakes left is picked") }
  Wanted { row, column, take_number } = @wanted(spot)
  @send(:retake(Retake { layer: @layer.number, row, column, take_number, reason }))
}

fn Session.abandon(edit self, spot: Spot, reason: Reason) {
  claim @cuts_sent() == (old self).cuts_sent()
  claim every other: Spot {
    @layer.tile(other).retakes == (old @layer).tile(other).retakes
  }

  claim if @layer.tile(spot).retakes >= @layer.max_retakes {
    abandons_within(old @layer, @layer, gap_count(old @layer) + 1)
  }

  claim if succeeds { adds_gaps(old @layer, @layer, [spot]) }

  @change(:abandoned(Gap { spot, reason }))
  @send(:abandoned(Abandonment {
    layer: @layer.number,
    row: spot.row,
    column: spot.column,
    reason,
  }))
}

fn Session.change(edit self, change: Change) {
  claim if succeeds {
    @output.changes == old @output.changes + [change]
      and layer.follows(change, (old @layer).tile(change.spot()), @layer.tile(change.spot()))
  } else {
    identical(self, old self)
  }

  claim gap_count(@layer) <= gap_count(old @layer) + if change is :abandoned(_) { 1 } else { 0 }

  @layer.apply(change)
  @output.changes.push(change)
  @stuck = none
}

fn Session.wanted(self, spot: Spot) -> Wanted {
  // The worker never asks for a take that it would refuse.
  claim result.row == spot.row and result.column == spot.column
  claim if @layer.grid.has(spot) {
    Take.of(result.take_number) is some(take_number) and every file: Text {
      layer.is_allowed(@layer, :arrived(Shot { spot, take_number, file }))
    }
  }

  Wanted { row: spot.row, column: spot.column, take_number: @layer.tile(spot).latest_take() + 1 }
}

fn Session.send_waiting(edit self) {
  tiles = @layer.awaited().map(spot => @wanted(spot))
  @send(:waiting(Waiting { layer: @layer.number, tiles }))
}

fn Session.send_cut(edit self, permit: Permit) {
  // Once the next layer has begun, a cut would destroy it.
  proved require @last_permit == permit, @layer.is_untouched()

  @output.messages.push(:cut(permit))
}

fn Session.send(edit self, take message: Message) {
  proved require message is not :cut(_)
  proved require @output.supports(message, @layer.number)
  proved require if message is :retake(order) {
    spot = Spot { row: order.row, column: order.column }
    @output.retakes_sent(spot) < @output.retakes_kept(spot)
  }

  @output.messages.push(message)
}
