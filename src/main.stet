// seams --tiles FOLDER --out FOLDER --rows N --columns N --width N --height N --overlap N
//
// Talks to a microscope's controller over standard input and output, as README.md describes.
import cli
import io
import settings
import system
import ./backlog { Capacity }
import ./grid { Grid, Length }
import ./jobs { Bench }
import ./journal { Journal, Setup }
import ./layer
import ./matching { Thresholds }
import ./references { Percent }
import ./session { JobCount, Policy }
import ./strips { Frame }
import ./worker

// There's no other way to tell the microscope something, to change a layer, or to write a file.
claim never uses Stdout except [worker.flush, cli.read, cli.report]
claim never uses session.Session.take_output except [worker.flush]

claim never uses session.Session.send_cut except [
  session.Session.handle_request,
  session.Session.permit_cut,
]

claim never uses session.Session.permit_cut except [worker.finish_layer]
claim never uses backlog.Backlog.update_hold except [session.Session.start_jobs]
claim never uses layer.Layer.apply except [session.Session.change, Journal.replay]

claim never uses files except [
  files.read,
  io.make_folders,
  io.lock,
  Journal.resume,
  Journal.add,
  Journal.finish,
]

claim never uses Journal.begin except [Journal.resume, Journal.finish]

// Fits microscope tiles together as they arrive, orders retakes, and permits each cut.
data Options {
  tiles: cli.File,  // where the microscope saves its PGM files
  out: cli.File,  // where to keep the journal and each layer's record
  rows: Length,  // tiles down the grid
  columns: Length,  // tiles across the grid
  width: Length,  // of a tile, in pixels
  height: Length,  // of a tile, in pixels
  overlap: Length,  // between neighbors, in pixels
  max_shift: Length?,  // pixels that a tile may be off (default: a quarter of the overlap)
  tolerance: Positive = 2.0,  // pixels by which a square's offsets may disagree
  min_score: Score = 0.5,  // the correlation that a match has to reach
  min_contrast: Positive = 2.0,  // gray levels below which an overlap is featureless
  // of the layer before's detail, below which a tile is faded (default: no check)
  min_detail: Percent?,
  max_retakes: Size = 2,    // for each tile of a layer
  max_abandoned: Size = 0,  // tiles of a layer that may be given up without an operator
  memory: Text = "1G",      // the memory to work within
  jobs: JobCount = 4,       // seams to measure at once
}

Options is cli.Cli {
  tiles as "--tiles FOLDER"
  out as "--out FOLDER"
  min_detail as "--min-detail PERCENT"
  memory as "--memory SIZE"
}

type Positive = F64 where 0.0 < it < F64.infinity(), "must be above 0"
type Score = F64 where 0.0 < it <= 1.0, "must be above 0, and at most 1"

type BadOptions { message: Text }

// What's kept about each tile besides its pixels, at its largest, while a record is written.
const bookkeeping_bytes = 4096

// With --min-detail, each tile also has its detail and its reference, and the next reference while
// that's saved.
const detail_bytes = 2560

// The program itself, and memory that's been freed but not yet given back. On four cores, they
// took up to 43M more than the rest of the estimate. slow/memory.py measures that.
const overhead_bytes = 64 * 1024 * 1024

fn frame_of(options: Options) -> Frame {
  Options { width, height, overlap, .. } = options
  max_shift = options.max_shift else overlap.ceil_div(4)
  if not strips.is_usable(width, height, overlap, max_shift) {
    least = 2 * (max_shift + strips.margin)
    fail BadOptions {
      message: "--overlap must be at most half of a tile, and at least {least} for a shift of {max_shift}",
    }
  }

  Frame { width, height, overlap, max_shift }
}

// Returns how many strips can wait in the memory that the running jobs leave.
fn capacity_of(options: Options, shape: Grid, frame: Frame) -> Capacity {
  claim if succeeds {
    settings.SizeBase.binary.parse_size(options.memory) is some(allowed)
      and result * jobs.strip_bytes(frame)
          + jobs.working_bytes(frame, options.jobs)
          + shape.tile_count() * (
            bookkeeping_bytes + if options.min_detail is none { 0 } else { detail_bytes }
          )
          + overhead_bytes
        <= allowed
  }

  budget = settings.SizeBase.binary.parse_size(options.memory)
    else fail BadOptions { message: "--memory must be a size, such as 512M" }
  tile_bytes = bookkeeping_bytes + if options.min_detail is none { 0 } else { detail_bytes }
  reserved =
    jobs.working_bytes(frame, options.jobs) + shape.tile_count() * tile_bytes + overhead_bytes
  Capacity.of((budget - reserved) / jobs.strip_bytes(frame)) else {
    least = (reserved + backlog.min_capacity * jobs.strip_bytes(frame)).ceil_div(1024)
    fail BadOptions { message: "--memory must be at least {least}K for this grid and --jobs" }
  }
}

fn run(options: Options) -> u8 {
  // The worker gets the limits that were asked for, and that the memory was divided up for.
  claim before worker.run(log, bench, policy) {
    log.min_detail == options.min_detail
      and bench.measures_detail == (options.min_detail is not none)
      and policy.max_comparisons == options.jobs
      and policy.max_abandoned == options.max_abandoned
      and identical(policy.tolerance, options.tolerance)
      and capacity_of(options, bench.grid, bench.frame) returns allowance
      and policy.capacity == allowance
  }

  Options { tolerance, min_score, min_contrast, max_retakes, max_abandoned, .. } = options
  shape = Grid { rows: options.rows, columns: options.columns }
  frame = frame_of(options)
  capacity = capacity_of(options, shape, frame)

  // Without this, a mistyped folder would cost every tile its retakes.
  if io.stat(options.tiles.path())?.kind != :folder {
    fail BadOptions { message: "--tiles must be a folder" }
  }

  out = options.out.path()
  io.make_folders(out)
  _lock = io.lock("{out}/", 0s) catch io.Error { reason: :busy, .. } {
    return report(2, "another worker is using {out.display()}")
  }

  thresholds = Thresholds { min_contrast, min_score }
  measures_detail = options.min_detail is not none
  unfinished = worker.run(
    Journal.new(out, Setup { grid: shape, frame, max_retakes }, options.min_detail),
    Bench { folder: options.tiles.path(), grid: shape, frame, thresholds, measures_detail },
    Policy { tolerance, max_abandoned, max_comparisons: options.jobs, capacity },
  )

  number = unfinished else return 0
  report(1, "the input ended before layer {number} was finished")
}

fn report(exit_code: u8, message: Str) -> u8 {
  io.report(exit_code, "seams: {system.unquoted_line(message)}")
}

fn main() -> u8 {
  options = cli.read<Options>("seams") catch e { return cli.report(e) }
  run(options) catch e {
    match e {
      BadOptions(bad) => report(2, bad.message)
      journal.Problem(problem) => report(2, "can't use {options.out}: {problem.message}")
      io.Error(problem) => report(3, problem.unquoted())
      NoAnswer(_) => report(3, "the work was interrupted")
    }
  }
}
