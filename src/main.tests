// These tests run the real main on a simulated machine, and play the microscope.
import json
import server/scenarios {
  CommandResult, HostProcess, read_file, run_command, start_command, write_file,
}
import ./fixtures { at, noise, photograph, shot_of, tile_line, tissue }
import ./grid { Spot }
import ./record { Record, SeamOutcome }

const command = "--tiles in --out out --rows 2 --columns 3 --width 72 --height 64 --overlap 24"
const spots: List<Spot> = Grid { rows: 2, columns: 3 }.spots()

pub fn with_machine(scene: fn()) {
  scenarios.run(main, autostart: false, files: [("in/notes", "")], scene)
}

// The stage is off by up to two pixels, and is right on average.
fn true_position(spot: Spot) -> (Int, Int) {
  (48 * spot.column + 4 * spot.row - 2, 40 * spot.row + spot.column - 1)
}

// Saves a picture, and returns the line that announces it.
fn shoot(number: Int, spot: Spot, take_number: Int, picture: [u8]) -> Text {
  write_file("in/{shot_of(spot, take_number).file}", picture)
  tile_line(number, spot, take_number)
}

// Sends the lines, and returns all that the worker says in response.
fn exchange(process: HostProcess, lines: Str, patience: Duration = 1m) -> Text {
  before = process.stdout().size
  process.type_text(lines)
  scenarios.wait(patience)
  copy process.stdout()[before..].trim()
}

fn start_worker(more_options: Str = "") -> HostProcess {
  process = start_command("{command} {more_options}".trim())
  scenarios.wait(1m)
  process
}

fn cut(number: Int) -> Text { "\{\"type\":\"cut\",\"layer\":{number}}" }

fn saved_record(number: Int) -> Record {
  json.decode<Record>(read_file("out/layer-{number.zero_pad(6)}.json") else "") catch e {
    panic("layer {number} has no record: {e}")
  }
}

fn refusal(message: Str) -> CommandResult {
  CommandResult { exit_code: 2, stderr: "seams: {message}\n" }
}

test "options that can't work are refused" with scenarios {
  with_machine(() => {
    expect run_command("{command} --max-shift 9")
      == refusal("--overlap must be at most half of a tile, and at least 26 for a shift of 9")
    expect run_command("{command} --memory lots")
      == refusal("--memory must be a size, such as 512M")
    expect run_command("{command} --memory 10K").stderr.contains("--memory must be at least")
    expect run_command(command.replace("tiles in", "tiles typo"))
      == refusal("--tiles must be a folder")
    expect run_command("{command} --min-contrast 0").exit_code == 2
    expect run_command("--help").stdout.contains("usage")
  })
}

test "a --memory that the program itself wouldn't fit in is refused" with scenarios {
  with_machine(() => {
    expect run_command("{command} --memory 2M").stderr.contains("--memory must be at least")
  })
}

test "--min-detail needs more of --memory for a large grid" with scenarios {
  large = command.replace("--rows 2 --columns 3", "--rows 100 --columns 100") + " --memory 110M"
  with_machine(() => {
    expect run_command("{large} --min-detail 0").stderr.contains("--memory must be at least")
    expect run_command(large).exit_code == 0
  })
}

test "only one worker at a time uses an output folder" with scenarios {
  with_machine(() => {
    _ = start_worker()
    expect run_command(command) == refusal("another worker is using out")
  })
}

const middle = Spot { row: 0, column: 1 }
const others: List<Spot> = spots.filter(spot => spot != middle)
const abandon = `{"type":"abandon","layer":1,"row":0,"column":1,"reason":"debris"}`

// A good picture at an even gray level, so that halving its contrast rounds nothing.
fn even_gray(spot: Spot, x: Int, y: Int) -> Int {
  (left, top) = true_position(spot)
  tissue(1, left + x, top + y) / 2 * 2
}

// With half of the contrast, a picture keeps exactly a quarter of its detail, and still matches.
type Look = sharp | dim

fn shoot_as(look: Look, number: Int, places: [Spot], take_number: Int = 1) -> Text {
  divisor = if look is :dim { 2 } else { 1 }
  places
    .map(spot => {
      shoot(number, spot, take_number, photograph((x, y) => even_gray(spot, x, y) / divisor))
    })
    .join("")
}

fn dim_middle(number: Int) -> Text {
  shoot_as(:dim, number, [middle]) + shoot_as(:sharp, number, others)
}

fn in_layer(number: Int, line: Str) -> Text { line.replace(`"layer":1`, "\"layer\":{number}") }

fn details_kept(number: Int) -> List<Int?> {
  saved_record(number).tiles.map(tile => tile.detail_kept)
}

test "--min-detail is a whole number from 0 to 100" with scenarios {
  (percent, exit_code) = each(("0", 0), ("100", 0), ("101", 2), ("-1", 2), ("50.5", 2), ("half", 2))
  with_machine(() => {
    expect run_command("{command} --min-detail {percent}").exit_code == exit_code
  })
}

fn faded_retake(spot: Spot, take_number: Int = 2) -> Text {
  place = "\"row\":{spot.row},\"column\":{spot.column},\"take\":{take_number}"
  `{"type":"retake","layer":2,` + place + `,"reason":"faded"}`
}

const stuck_faded = `{"type":"stuck","layer":2,"tiles":[{"row":0,"column":1}],"reason":"faded"}`

// Returns a worker that has cut a sharp first layer.
fn worker_at_second_layer(options: Str) -> HostProcess {
  process = start_worker(options)
  expect exchange(process, shoot_as(:sharp, 1, spots)) == cut(1)
  process
}

const accept = `{"type":"accept","layer":2,"row":0,"column":1,"take":1,"reason":"a fold"}`
const accepted = accept.replace("accept", "accepted")

test "an accepted tile is cut, and the record says why" with scenarios {
  with_machine(() => {
    process = worker_at_second_layer("--min-detail 50 --max-retakes 0")
    expect exchange(process, dim_middle(2)) == stuck_faded
    expect exchange(process, "{accept}\n") == "{accepted}\n{cut(2)}"
    expect (read_file("out/layer-000002.json") else "").contains(
      `"retakes":0,"detail_kept":25,"accepted":"a fold"}`
    )
    expect saved_record(2).tiles.count(tile => tile.accepted is not none) == 1
  })
}

test "the record has the last reason, unless that picture was replaced or abandoned"
    with scenarios {
  option = each("", "--min-detail 50")
  cases: List<(Text, Text?)> = [
    ("", "a fold"),
    (accept.replace("a fold", "a vessel"), "a vessel"),
    (tile_line(2, middle, 2), none),
    (in_layer(2, abandon), none),
  ]
  (line, reason) = each(cases)
  with_machine(() => {
    process = worker_at_second_layer(option)
    _ = shoot_as(:sharp, 2, [middle], 2)
    expect exchange(process, shoot_as(:sharp, 2, [middle]) + "{accept}\n") == accepted
    _ = exchange(process, "{line}\n")
    scenarios.power_loss()
    expect exchange(start_worker(option), shoot_as(:sharp, 2, others)) == cut(2)
    expect saved_record(2).tiles[1].accepted == reason
  })
}

test "an acceptance excuses neither a later take nor the next layer" with scenarios {
  with_machine(() => {
    process = worker_at_second_layer("--min-detail 50")
    expect exchange(process, shoot_as(:dim, 2, [middle]) + "{accept}\n") == accepted
    expect exchange(process, shoot_as(:dim, 2, [middle], 2) + shoot_as(:sharp, 2, others))
      == faded_retake(middle, 3)

    third = accept.replace(`"take":1`, `"take":3`)
    expect exchange(process, shoot_as(:sharp, 2, [middle], 3) + "{third}\n").ends_with(cut(2))
    expect exchange(process, shoot_as(:dim, 3, [middle], 3) + shoot_as(:sharp, 3, others))
      == faded_retake(middle, 4).replace(`"layer":2`, `"layer":3`)
  })
}

test "whatever fails, an acceptance that was announced still holds" with scenarios {
  checking = "{command} --min-detail 50"
  with_machine(() => {
    _ = run_command(checking, input: shoot_as(:sharp, 1, spots))
    _ = run_command(checking, input: shoot_as(:dim, 2, [middle]))
    was_announced =
      simulate(() => run_command(checking, input: "{accept}\n").stdout.contains(accepted))
    scenarios.power_loss()
    said = run_command(checking, input: shoot_as(:sharp, 2, others)).stdout.lines()[1..].join("")
    expect said == cut(2) or (said == faded_retake(middle) and not was_announced)
  })
}

const pictures = embed "pictures/"

// Runs a grid of 40-pixel tiles in two columns, with these files copied from pictures/.
fn run_small(options: Str, files: [(Str, Str)], input: [Text], rows: Int = 2) -> (Int, List<Text>) {
  for (file, source) in files {
    (_, picture) =
      pictures.first_where(((name, _)) => name == "{source}.pgm") else panic("there's no {source}")
    write_file("in/{file}.pgm", picture)
  }

  frame = "--rows {rows} --columns 2 --width 40 --height 40 --overlap 20 --max-shift 2"
  ended = run_command(
    "--tiles in --out out {frame} {options}",
    input: input.map(line => "{line.trim()}\n").join(""),
  )
  (ended.exit_code, ended.stdout.lines().map(line => "{line}"))
}

fn waiting_for_four(number: Int) -> Text {
  in_layer(
    number,
    `{"type":"waiting","layer":1,"tiles":[{"row":0,"column":0,"take":1},{"row":0,"column":1,"take":1},`
      + `{"row":1,"column":0,"take":1},{"row":1,"column":1,"take":1}]}`,
  )
}

test "three layers fade, are accepted and get stuck, over seven runs" with scenarios {
  with_machine(() => {
    // A first layer isn't compared.
    expect run_small(
      "--min-detail 50",
      [
        ("0-0-1", "sharp-0-0"),
        ("0-1-1", "sharp-0-1"),
        ("1-0-1", "sharp-1-0"),
        ("1-1-1", "sharp-1-1"),
      ],
      [
        tile_line(1, at(0, 0)),
        tile_line(1, at(0, 1)),
        tile_line(1, at(1, 0)),
        tile_line(1, at(1, 1)),
      ],
    ) == (0, [waiting_for_four(1), cut(1)])

    // Two tiles have faded.
    expect run_small(
      "--min-detail 50",
      [
        ("0-0-1", "sharp-0-0"),
        ("0-1-1", "faded-0-1"),
        ("1-0-1", "faded-1-0"),
        ("1-1-1", "sharp-1-1"),
      ],
      [
        tile_line(2, at(1, 1)),
        tile_line(2, at(1, 0)),
        tile_line(2, at(0, 1)),
        tile_line(2, at(0, 0)),
      ],
    )
      == (
        1,
        [
          waiting_for_four(2),
          `{"type":"retake","layer":2,"row":0,"column":1,"take":2,"reason":"faded"}`,
          `{"type":"retake","layer":2,"row":1,"column":0,"take":2,"reason":"faded"}`,
        ],
      )

    // Only the current picture can be accepted.
    expect run_small(
      "--min-detail 50",
      [("1-0-2", "faded-1-0")],
      [
        `{"type":"accept","layer":2,"row":1,"column":0,"take":1,"reason":"blood vessel"}`,
        tile_line(2, at(1, 0), 2),
        `{"type":"accept","layer":2,"row":1,"column":0,"take":1,"reason":"blood vessel"}`,
        `{"type":"accept","layer":2,"row":1,"column":0,"take":2,"reason":"blood vessel"}`,
      ],
    )
      == (
        1,
        [
          `{"type":"waiting","layer":2,"tiles":[{"row":0,"column":1,"take":2},{"row":1,"column":0,"take":2}]}`,
          `{"type":"refused","line":1,"reason":"that isn't the tile's current picture"}`,
          `{"type":"refused","line":3,"reason":"that isn't the tile's current picture"}`,
          `{"type":"accepted","layer":2,"row":1,"column":0,"take":2,"reason":"blood vessel"}`,
        ],
      )

    // The acceptance has survived the restart.
    expect run_small("--min-detail 50", [("0-1-2", "sharp-0-1")], [tile_line(2, at(0, 1), 2)])
      == (0, [`{"type":"waiting","layer":2,"tiles":[{"row":0,"column":1,"take":2}]}`, cut(2)])
    expect details_kept(2) == [100, 100, 0, 100]
    expect saved_record(2).tiles.map(tile => tile.accepted) == [none, none, "blood vessel", none]

    // An acceptance is for one take, and a faded tile isn't given up.
    expect run_small(
      "--min-detail 50 --max-retakes 0 --max-abandoned 2",
      [
        ("0-0-1", "faded-0-0"),
        ("0-1-1", "sharp-0-1"),
        ("1-0-1", "faded-1-0"),
        ("1-1-1", "sharp-1-1"),
        ("0-0-2", "faded-0-0"),
      ],
      [
        tile_line(3, at(0, 0)),
        `{"type":"accept","layer":3,"row":0,"column":0,"take":1,"reason":"a fold"}`,
        tile_line(3, at(0, 0), 2),
        tile_line(3, at(0, 1)),
        tile_line(3, at(1, 0)),
        tile_line(3, at(1, 1)),
      ],
    )
      == (
        1,
        [
          waiting_for_four(3),
          `{"type":"accepted","layer":3,"row":0,"column":0,"take":1,"reason":"a fold"}`,
          `{"type":"stuck","layer":3,"tiles":[{"row":0,"column":0}],"reason":"faded"}`,
        ],
      )

    // The option can't be dropped now, so the layer isn't cut.
    expect run_small("--max-retakes 0", [], []) == (2, [])

    // So it's still the current layer, whose limit on retakes can't change.
    expect run_small(
      "--min-detail 50",
      [
        ("0-0-1", "faded-0-0"),
        ("0-1-1", "faded-0-1"),
        ("1-0-1", "faded-1-0"),
        ("1-1-1", "faded-1-1"),
      ],
      [
        tile_line(4, at(0, 0)),
        tile_line(4, at(0, 1)),
        tile_line(4, at(1, 0)),
        tile_line(4, at(1, 1)),
      ],
    ) == (2, [])
  })
}
