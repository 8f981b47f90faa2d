// The command line. The other tests of the whole worker are in scenes/, by the rules that they
// check.
import server/scenarios { run_command }
import ./grid { Grid }
import ./scenes/rig { Rig, refusal, sized, start_worker, usual }

// Installs the real main on a simulated machine that has a tiles folder.
pub fn with_machine(scene: fn()) {
  scenarios.run(main, autostart: false, files: [("in/notes", "")], scene)
}

test "options that can't work are refused" with scenarios {
  with_machine(() => {
    expect usual.run("--max-shift 9")
      == refusal("--overlap must be at most half of a tile, and at least 26 for a shift of 9")
    expect usual.run("--memory lots") == refusal("--memory must be a size, such as 512M")
    expect usual.run("--memory 10K").stderr.contains("--memory must be at least")
    expect Rig { tiles: "typo" }.run() == refusal("--tiles must be a folder")
    expect usual.run("--min-contrast 0").exit_code == 2
    expect run_command("--help").stdout.contains("usage")
  })
}

test "an overlap of more than half a tile is refused" with scenarios {
  frame = "--width 40 --height 40 --overlap 21 --max-shift 2"
  with_machine(() => {
    expect Rig { grid: Grid { rows: 1, columns: 2 }, frame }.run()
      == refusal("--overlap must be at most half of a tile, and at least 12 for a shift of 2")
  })
}

test "--min-detail is a whole number from 0 to 100" with scenarios {
  (percent, exit_code) = each(("0", 0), ("100", 0), ("101", 2), ("-1", 2), ("50.5", 2), ("half", 2))
  with_machine(() => {
    expect usual.run("--min-detail {percent}").exit_code == exit_code
  })
}

test "a --memory that the program itself wouldn't fit in is refused" with scenarios {
  with_machine(() => {
    expect usual.run("--memory 2M").stderr.contains("--memory must be at least")
  })
}

test "--min-detail needs more of --memory for a large grid" with scenarios {
  large = sized(100, 100)
  with_machine(() => {
    expect large.run("--memory 110M --min-detail 0").stderr.contains("--memory must be at least")
    expect large.run("--memory 110M").exit_code == 0
  })
}

test "only one worker at a time uses an output folder" with scenarios {
  with_machine(() => {
    _ = start_worker()
    expect usual.run() == refusal("another worker is using out")
  })
}
