// Does the session's jobs, on helper threads, and works out how much memory they take.
import cores
import io
import tasks
import ./backlog { Comparison }
import ./grid { Grid, Seam }
import ./layer { Measurement, Shot }
import ./matching { Thresholds }
import ./patches { Patches }
import ./pgm
import ./session { Job, JobResult }
import ./strips { Frame, Strip }

pub data Bench {
  folder: Path,
  grid: Grid,
  frame: Frame,
  thresholds: Thresholds,
  measures_detail: Bool,
}

type Unusable { shot: Shot }

// Room for a PGM file's header, with its comments.
const header_bytes = 64 * 1024

const max_read_time = 30s

// Fails with NoAnswer if the task is canceled.
pub fn Bench.run(self, take job: Job) -> JobResult {
  match take job {
    :load(shot) => {
      (cut, detail) = @load(shot, @grid.seams_of(shot.spot), @measures_detail) catch Unusable(_) {
        return :load_failed(shot)
      }

      :loaded(shot, cut, detail)
    }
    :compare(pair) => @compare(pair) catch Unusable(unusable) { :reload_failed(unusable.shot) }
  }
}

fn Bench.compare(self, take pair: Comparison) -> JobResult {
  Comparison { seam, first, second } = take pair
  first_strip = take first.strip else @reload(first.shot, seam)
  second_strip = take second.strip else @reload(second.shot, seam)
  outcome = cores.compute(() => {
    matching.measure(first_strip, second_strip, seam.direction, @frame, @thresholds)
  }) else fail NoAnswer {}

  :compared(seam, Measurement { first: first.shot, second: second.shot, outcome })
}

fn Bench.reload(self, shot: Shot, seam: Seam) -> Strip { @load(shot, [seam], false).0[0].1 }

// Reads a picture, and keeps only its strips on these seams, and its detail if that's wanted.
fn Bench.load(
  self,
  shot: Shot,
  seams: [Seam],
  wants_detail: Bool,
) -> (List<(Seam, Strip)>, Patches?) {
  path = @folder.inside(shot.file) else unusable(shot, "it isn't inside the tiles folder")
  limit = file_bytes(@frame)

  // Only this limit ends a call that the system never answers. The read's own doesn't.
  file = tasks.limit_waits(max_read_time, () => {
    cores.without_blocking(() => io.read(path, limit))
  }) catch e {
    match e {
      io.Error(problem) => unusable(shot, "{problem.reason}")
      cores.Interrupted(_) if tasks.is_canceled() => fail NoAnswer {}
      cores.Interrupted(_) => unusable(shot, "it couldn't be read within {max_read_time}")
    }
  }

  kept = cores.compute(() => {
    picture = pgm.parse(file, @frame.width, @frame.height)
    detail: Patches? = if wants_detail { patches.measure(picture) } else { none }
    (seams.map(seam => (seam, strips.cut(picture, @frame, shot.spot, seam))), detail)
  }) catch problem {
    unusable(shot, problem.message)
  }

  kept else fail NoAnswer {}
}

fn unusable(shot: Shot, reason: Str) -> never {
  Log.line("can't use {shot.file}: {reason}")
  fail Unusable { shot }
}

fn file_bytes(frame: Frame) -> Int { header_bytes + 2 * frame.width * frame.height }

pub fn strip_bytes(frame: Frame) -> Int { 2 * frame.strip_depth() * max(frame.width, frame.height) }

// Returns the most memory that one load and this many comparisons take at once. A strip that's
// loaded is counted twice, because it's copied from its helper thread.
pub fn working_bytes(frame: Frame, comparisons: Size) -> Int {
  // Each job may be reading a whole 16-bit picture, and each comparison may be matching.
  claim result >= (1 + comparisons) * 2 * frame.width * frame.height
  claim result >= 2 * frame.width * frame.height + comparisons * matching.scratch_bytes(frame)

  load = file_bytes(frame) + 2 * 4 * strip_bytes(frame)
  comparison = max(file_bytes(frame), matching.scratch_bytes(frame)) + 2 * 2 * strip_bytes(frame)
  load + comparisons * comparison
}
