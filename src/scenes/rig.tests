// Runs the real worker on a simulated machine, and reads what it saved. The tests in this folder
// use it, with a file for each group of rules.
import json
import server/scenarios { HostProcess, read_file, run_command, start_command }
import ../grid { Grid }
import ../record { Record }

// The options that every start needs. The default fits the pictures of shots.tests.
pub data Rig {
  grid: Grid = Grid { rows: 2, columns: 3 },
  frame: Text = "--width 72 --height 64 --overlap 24",
  tiles: Text = "in",
  out: Text = "out",
}

pub const usual = Rig {}

pub fn sized(rows: Int, columns: Int) -> Rig { Rig { grid: Grid { rows, columns } } }

fn Rig.command(self, options: Str) -> Text {
  folders = "--tiles {@tiles} --out {@out}"
  "{folders} --rows {@grid.rows} --columns {@grid.columns} {@frame} {options}".trim()
}

// How a run ended.
pub data Run { exit_code: Int, stdout: Text = "", stderr: Text = "" }

// Runs the worker to the end of this input.
pub fn Rig.run(self, options: Str = "", input: [Text] = []) -> Run {
  ended = run_command(@command(options), input: as_input(input))
  Run { exit_code: ended.exit_code, stdout: ended.stdout, stderr: ended.stderr }
}

// Returns the exit code, and all that the worker said.
pub fn Run.transcript(self) -> (Int, List<Text>) { (@exit_code, lines_in(@stdout)) }

// The same, without the `waiting` that begins every run.
pub fn Run.replies(self) -> (Int, List<Text>) { (@exit_code, copy lines_in(@stdout)[1..]) }

pub fn refusal(message: Str) -> Run { Run { exit_code: 2, stderr: "seams: {message}\n" } }

// Starts a worker on the usual rig, and waits until it has nothing to do.
pub fn start_worker(options: Str = "") -> HostProcess {
  process = start_command(usual.command(options))
  scenarios.wait(1m)
  process
}

// Sends the lines, and returns all that the worker says in response.
pub fn exchange(process: HostProcess, input: [Text], patience: Duration = 1m) -> List<Text> {
  before = process.stdout().size
  process.type_text(as_input(input))
  scenarios.wait(patience)
  lines_in(process.stdout()[before..])
}

pub fn said_so_far(process: HostProcess) -> List<Text> { lines_in(process.stdout()) }

fn as_input(lines: [Text]) -> Text { lines.map(line => "{line}\n").join("") }

fn lines_in(output: Str) -> List<Text> { output.lines().map(line => "{line}") }

pub fn record_text(number: Int) -> Text? { read_file("out/layer-{number.zero_pad(6)}.json") }

pub fn saved_record(number: Int) -> Record {
  json.decode<Record>(record_text(number) else "") catch e {
    panic("layer {number} has no record: {e}")
  }
}

pub fn details_kept(number: Int) -> List<Int?> {
  saved_record(number).tiles.map(tile => tile.detail_kept)
}

// The first layer's record has four tiles and no gap, and all four seams matched.
pub fn expect_whole_square() {
  Record { tiles, seams, .. } = saved_record(1)
  expect tiles.size == 4 and tiles.all(tile => tile.abandoned is none)
  expect seams.size == 4 and seams.all(seam => seam.outcome is :matched)
}
