// These tests run the real main on a simulated machine, and play the microscope.
import server/scenarios {
  CommandResult, HostProcess, read_file, run_command, start_command, write_file,
}

const command = "--tiles in --out out --rows 2 --columns 3 --width 72 --height 64 --overlap 24"

pub fn with_machine(scene: fn()) {
  scenarios.run(main, autostart: false, files: [("in/notes", "")], scene)
}

fn start_worker(more_options: Str = "") -> HostProcess {
  process = start_command("{command} {more_options}".trim())
  scenarios.wait(1m)
  process
}

fn refusal(message: Str) -> CommandResult {
  CommandResult { exit_code: 2, stderr: "seams: {message}\n" }
}

test "options that can't work are refused" with scenarios {
  with_machine(() => {
    expect run_command("{command} --max-shift 9")
      == refusal("--overlap must be at most half of a tile, and at least 26 for a shift of 9")
    expect run_command("{command} --memory lots")
      == refusal("--memory must be a size, such as 512M")
    expect run_command("{command} --memory 10K").stderr.contains("--memory must be at least")
    expect run_command(command.replace("tiles in", "tiles typo"))
      == refusal("--tiles must be a folder")
    expect run_command("{command} --min-contrast 0").exit_code == 2
    expect run_command("--help").stdout.contains("usage")
  })
}

test "a --memory that the program itself wouldn't fit in is refused" with scenarios {
  with_machine(() => {
    expect run_command("{command} --memory 2M").stderr.contains("--memory must be at least")
  })
}

test "--min-detail needs more of --memory for a large grid" with scenarios {
  large = command.replace("--rows 2 --columns 3", "--rows 100 --columns 100") + " --memory 110M"
  with_machine(() => {
    expect run_command("{large} --min-detail 0").stderr.contains("--memory must be at least")
    expect run_command(large).exit_code == 0
  })
}

test "only one worker at a time uses an output folder" with scenarios {
  with_machine(() => {
    _ = start_worker()
    expect run_command(command) == refusal("another worker is using out")
  })
}

test "--min-detail is a whole number from 0 to 100" with scenarios {
  (percent, exit_code) = each(("0", 0), ("100", 0), ("101", 2), ("-1", 2), ("50.5", 2), ("half", 2))
  with_machine(() => {
    expect run_command("{command} --min-detail {percent}").exit_code == exit_code
  })
}
