// The event loop. One task owns the session, one reads standard input, and a pool does the jobs.
import io
import json
import queue
import tasks
import ./jobs { Bench }
import ./journal { Journal }
import ./protocol { Message }
import ./session { Job, JobResult, Policy, Session }
import ./soundness

// A long line comes in parts, so that a full queue holds only so many bytes.
type Event =
  | part_of_line(List<u8>)
  | rest_of_line(List<u8>)
  | end_of_input(io.Error?)
  | finished(JobResult)

const max_events = 256
const max_part_bytes = 4096

shared port Events = queue.Queue<Event> { handle }
shared port Jobs = queue.Queue<Job> { handle }

fn events(take request: queue.Request<Event>) -> queue.Response<Event> { Events.handle(request) }
fn job_queue(take request: queue.Request<Job>) -> queue.Response<Job> { Jobs.handle(request) }

// Works until the input has ended and nothing is left to do. Returns the number of the layer that's
// left unfinished, if one is.
pub fn run(log: Journal, bench: Bench, policy: Policy) -> Int? {
  // The pool has a task for every job that the session can start, so no job ever waits in its
  // queue.
  pool_size = policy.max_comparisons + 1
  with Events = queue.Queue<Event>.new(max_events), Jobs = queue.Queue<Job>.new(pool_size) {
    tasks.cancel_when(
      () => coordinate(log, policy),
      () => {
        _ = tasks.all(() => read_input(), () => tasks.each_index(pool_size, _ => do_jobs(bench)))
      },
    )
  }
}

fn coordinate(log: Journal, policy: Policy) -> Int? {
  claim before Session.new(first, permit, limits) {
    identical(limits, policy)
      and any Journal.resume(_) returned resumed {
        identical(resumed.0, first) and resumed.1 == permit
      }
  }

  (current, last_permit) = log.resume()
  var state = Session.new(current, last_permit, policy), has_input = true, line = List<u8>()
  loop {
    for job in take state.start_jobs() {
      if not queue.put(job_queue, job) { fail NoAnswer {} }
    }

    is_sound = state.review()
    flush(edit state, log)
    if is_sound { finish_layer(edit state, log) }
    if not has_input and state.is_idle() { break }

    :ok(batch) = queue.pop_many(events, max_events) else fail NoAnswer {}
    for event in take batch {
      match take event {
        :part_of_line(part) => line.extend(part)
        :rest_of_line(rest) => {
          if state.output.is_full() { flush(edit state, log) }
          state.handle_line(replace(edit line, []) + rest)
        }
        :finished(outcome) => state.handle_result(outcome)
        :end_of_input(none) => has_input = false
        :end_of_input(some(problem)) => fail problem
      }

      // A burst mustn't keep a read waiting until its time is up.
      if not tasks.yield_now() { fail NoAnswer {} }
    }
  }

  if state.layer.is_untouched() { none } else { state.layer.number }
}

fn finish_layer(edit state: Session, log: Journal) {
  proved require soundness.is_sound(state.layer, state.policy.tolerance), state.has_no_work()
  proved require state.output.is_empty()
  claim before Journal.finish(_, judged, _) { identical(judged.layer, (old state).layer) }
  claim before Session.permit_cut(_, given, _) {
    any Journal.finish(_, _, _) returned finished { finished.1 == given }
  }

  claim if succeeds { Session.permit_cut called and state.output.is_empty() }

  cleared = state.layer.clearance() else panic("a sound layer has no open gap")
  (next, permit) = log.finish(cleared, state.policy.tolerance)
  state.permit_cut(permit, next)
  flush(edit state, log)
}

// Saves the session's changes, and only then tells the microscope.
fn flush(edit state: Session, log: Journal) {
  claim before io.write_stdout(lines) {
    has_saved_changes(old state, log) and lines == lines_of((old state).output.messages).bytes
  }

  claim io.write_stdout.calls.size <= 1 and state.output.is_empty()
  claim if succeeds {
    has_saved_changes(old state, log)
      and ((old state).output.messages.is_empty() or io.write_stdout returned _)
  }

  output = state.take_output()
  if not output.changes.is_empty() { log.add(state.layer.number, output.changes) }
  if not output.messages.is_empty() { io.write_stdout(lines_of(output.messages)) }
}

spec fn has_saved_changes(state: Session, log: Journal) -> Bool {
  state.output.changes.is_empty()
    or any Journal.add(to, number, changes) returned _ {
      identical(to, log) and number == state.layer.number and changes == state.output.changes
    }
}

fn lines_of(messages: [Message]) -> Text {
  messages.map(message => "{json.encode(message)}\n").join("")
}

fn read_input() {
  io.each_stdin_line(line => put_line(line)) catch problem {
    _ = queue.put(events, :end_of_input(problem))
    return
  }

  _ = queue.put(events, :end_of_input(none))
}

fn put_line(line: [u8]) {
  var rest = line
  while rest.size > max_part_bytes {
    _ = queue.put(events, :part_of_line(copy rest[..max_part_bytes]))
    rest = rest[max_part_bytes..]
  }

  _ = queue.put(events, :rest_of_line(copy rest))
}

fn do_jobs(bench: Bench) {
  while queue.pop(job_queue) is :ok(job) {
    outcome = bench.run(job) catch NoAnswer(_) { return }
    _ = queue.put(events, :finished(outcome))
  }
}
