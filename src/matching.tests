import random
import ./fixtures { at, noise, photograph, small_frame, tissue }
import ./grid { Seam }
import ./pgm
import ./strips

type Shift = Int where -6 <= it <= 6

// Each function gives the gray level that its tile sees at a point of the specimen. The second tile
// is `x` and `y` away from its nominal place.
fn outcome_of(
  direction: Direction,
  x: Int,
  y: Int,
  first: fn(Int, Int) -> Int,
  second: fn(Int, Int) -> Int,
  min_score: F64 = 0.5,
  white: Int = 255,
) -> Outcome {
  Frame { width, height, overlap, .. } = small_frame
  (left, top) = if direction is :right {
    (width - overlap + x, y)
  } else {
    (x, height - overlap + y)
  }

  seam = Seam { first: at(0, 0), direction }
  files = [photograph(first, white), photograph((i, j) => second(left + i, top + j), white)]
  measure(
    strips.cut(pgm.parse(files[0], width, height), small_frame, seam.first, seam),
    strips.cut(pgm.parse(files[1], width, height), small_frame, seam.second(), seam),
    direction,
    small_frame,
    Thresholds { min_contrast: 2.0, min_score },
  )
}

fn outcome_of_scene(
  direction: Direction,
  x: Int,
  y: Int,
  scene: readonly fn(Int, Int) -> Int,
) -> Outcome {
  outcome_of(direction, x, y, scene, scene)
}

fn is_near(outcome: Outcome, x: F64, y: F64) -> Bool {
  outcome is :matched(found) and (found.x - x).abs() < 0.25 and (found.y - y).abs() < 0.25
}

test "every allowed shift is found, despite noise and a change of exposure" (
  direction: Direction,
  x: Shift,
  y: Shift,
  seed: u8,
) {
  outcome = outcome_of(
    direction,
    x,
    y,
    (i, j) => tissue(seed, i, j) + noise(1001, i, j) / 5,
    (i, j) => 60 + tissue(seed, i, j) / 2 + noise(1002, i, j) / 10,
  )
  expect is_near(outcome, F64(x), F64(y))
}

test "tissue as fine as a pixel matches too" {
  expect is_near(outcome_of_scene(:right, 3, -2, (x, y) => noise(1, x, y + 9)), 3.0, -2.0)
}

test "an offset is measured to a fraction of a pixel" {
  outcome = outcome_of(
    each(Direction.all),
    2,
    -1,
    (x, y) => tissue(1, x, y),
    (x, y) => (tissue(1, x, y) + tissue(1, x + 1, y)) / 2,
  )
  expect is_near(outcome, 2.5, -1.0)
}

type Scene =
  | black     // nothing at all
  | gradient  // uneven lighting
  | vignette  // dark corners
  | faint     // tissue of a single gray level
  | stripes   // knife marks
  | edge      // one straight edge
  | diagonal  // a slanting edge
  | lattice   // a repeating pattern

fn Scene.gray(self, x: Int, y: Int) -> Int {
  match self {
    :black => 0
    :gradient => 20 + x + y / 2
    :vignette => 200 - ((x - 50) * (x - 50) + (y - 50) * (y - 50)) / 60
    :faint => 100 + tissue(1, x, y) / 100
    :stripes => tissue(1, 0, y)
    :edge => if x < 58 { 40 } else { 180 }
    :diagonal => if x + y < 95 { 40 } else { 180 }
    :lattice => noise(1, x.floor_mod(5), y.floor_mod(5))
  }
}

test "an overlap that can't fix an offset is featureless, however well it correlates" (
  scene: Scene,
  direction: Direction,
  x: Shift,
  y: Shift,
) {
  expect outcome_of_scene(direction, x, y, (i, j) => scene.gray(i, j)) == :featureless
}

test "a slanting edge is featureless at the corner of the search too" {
  expect outcome_of_scene(:down, each(5, 6), 6, (x, y) => Scene.diagonal.gray(x, y)) == :featureless
}

// Returns the outcome for a lone edge that crosses the seam, with a little noise in each tile.
fn outcome_of_edge(height: Int, slope: Int, seed: Int) -> Outcome {
  outcome_of(
    :right,
    0,
    0,
    (x, y) => edge_gray(height, slope, x, y) + noise(seed, x, y) / 70,
    (x, y) => edge_gray(height, slope, x, y) + noise(seed + 256, x, y) / 70,
  )
}

fn edge_gray(height: Int, slope: Int, x: Int, y: Int) -> Int {
  if slope * (x - 58) + 4 * (y - 32) < 0 { 100 } else { 100 + height }
}

test "a lone edge with just the least contrast is featureless" {
  expect outcome_of_edge(height: 10, slope: 0, seed: 10) == :featureless
}

test "and so is one of any strength, from flat to plain" {
  (height, slope) = (each(6..=16), each(-2..=2))
  for seed in 0..24 { expect outcome_of_edge(height, slope, seed) == :featureless }
}

test "stripes are featureless at any strength too" {
  direction = each(Direction.all)
  slope = each(3..=5)
  for hundredths in 250..=290 {
    outcome = outcome_of_scene(direction, 0, 0, (x, y) => {
      wave = F64(hundredths) / 100.0 * (F64(slope * x + 5 * y) / 12.0).sin()
      (100.5 + wave).to_int_clamped(0, 255)
    })

    expect outcome == :featureless
  }
}

test "bare resin is featureless, however noisy the detector" (direction: Direction, seed: u8) {
  outcome =
    outcome_of(direction, 0, 0, (x, y) => noise(seed, x, y), (x, y) => noise(seed + 256, x, y))
  expect outcome == :featureless
}

type HitCount = Int where 0 <= it <= 3

// Returns the points of the specimen where a detector shows stray bright spots, of up to 2 by 2
// pixels. They're all where a tile at the origin overlaps both of its neighbors.
fn stray_hits(edit rng: random.Rng, count: HitCount) -> Set<(Int, Int)> {
  var points = Set<(Int, Int)>()
  for _ in 0..count {
    (left, top, side) = (48 + rng.below(24), 40 + rng.below(14), 1 + rng.below(2))
    for x in left..left + side {
      for y in top..top + side { points.add((x, y)) }
    }
  }

  points
}

// The detector's noise is divided by `divisor`.
fn outcome_of_hits(
  direction: Direction,
  counts: [HitCount; 2],
  seed: u16,
  divisor: Int,
) -> Outcome {
  var rng = random.new(seed)
  hits = [stray_hits(edit rng, counts[0]), stray_hits(edit rng, counts[1])]
  outcome_of(
    direction,
    0,
    0,
    (x, y) => if hits[0].has((x, y)) { 255 } else { noise(1001, x, y) / divisor },
    (x, y) => if hits[1].has((x, y)) { 255 } else { noise(1002, x, y) / divisor },
  )
}

test "stray bright spots neither match nor cost a retake" (
  direction: Direction,
  counts: [HitCount; 2],
  seed: u16,
) {
  expect outcome_of_hits(direction, counts, seed, divisor: each(200, 20)) == :featureless
}

test "nor does a spot that lies just outside the core" {
  expect outcome_of_hits(:down, [2, 2], seed: 17, divisor: 20) == :featureless
}

test "one particle on bare resin is enough for a match" {
  outcome = outcome_of_scene(each(Direction.all), 2, -1, (x, y) => {
    if (x - 58).pow(2) + (y - 49).pow(2) <= 9 { 220 } else { 40 }
  })

  expect is_near(outcome, 2.0, -1.0)
}

test "a blank tile beside tissue is the one at fault" {
  direction = each(Direction.all)
  gain = each(0, 1)
  expect outcome_of(direction, 1, 2, (x, y) => tissue(1, x, y), (x, y) => gain * noise(2, x, y))
    == :mismatched(:second)
  expect outcome_of(direction, 1, 2, (x, y) => gain * noise(2, x, y), (x, y) => tissue(1, x, y))
    == :mismatched(:first)
}

// What a detector shows with the beam off.
type Artifact = static | hum | blotches

// Returns a gray level from 0 to `range`.
fn Artifact.gray(self, range: Int, x: Int, y: Int) -> Int {
  match self {
    :static => noise(1001, x + 9, y + 9) * range / 200
    :hum => if (x + y).floor_mod(16) < 8 { 0 } else { range }
    :blotches => noise(1001, (x + 9) / 4, (y + 9) / 4) * range / 200
  }
}

type Grain = Int where 1 <= it <= 3

// The outcome of a seam that has tissue with grains of this size on only one side.
fn outcome_with_dead_tile(
  direction: Direction,
  is_first_dead: Bool,
  grain: Grain,
  dead: readonly fn(Int, Int) -> Int,
) -> Outcome {
  if is_first_dead {
    outcome_of(direction, 0, 0, dead, (x, y) => noise(1, x / grain, y / grain))
  } else {
    outcome_of(direction, 0, 0, (x, y) => noise(1, x / grain, y / grain), dead)
  }
}

type FaintRange = Int where 0 <= it <= 30

test "a dead tile beside any tissue is a fault, whatever faint thing it shows" (
  direction: Direction,
  is_first_dead: Bool,
  grain: Grain,
  artifact: Artifact,
  range: FaintRange,
) {
  expect outcome_with_dead_tile(
    direction,
    is_first_dead,
    grain,
    (x, y) => artifact.gray(range, x, y),
  ) is :mismatched(_)
}

test "so is one beside tissue that's only a little stronger" {
  range = each(0..=8)
  outcome = outcome_of(
    each(Direction.all),
    0,
    0,
    (x, y) => tissue(1, x, y) / 9,
    (x, y) => Artifact.hum.gray(range, x, y),
  )
  expect outcome is :mismatched(_)
}

test "tissue never takes the whole blame for a dead tile with half its contrast or less" {
  (is_first_dead, grain, artifact) = (each(true, false), each(1..=3), each(Artifact.all))
  live = if is_first_dead { Culprit.second } else { Culprit.first }
  for range in 0..=60 by 5 {
    outcome =
      outcome_with_dead_tile(:right, is_first_dead, grain, (x, y) => artifact.gray(range, x, y))
    expect outcome != :mismatched(live)
  }
}

test "pictures of different places don't match" (direction: Direction, seed: u8) {
  outcome =
    outcome_of(direction, 0, 0, (x, y) => tissue(seed, x, y), (x, y) => tissue(seed + 256, x, y))
  expect outcome == :mismatched(:either)
}

test "nor does any of these pairs, though one scores 0.57 by chance once it's centered" {
  direction = each(Direction.all)
  for seed in 0..256 {
    outcome =
      outcome_of(direction, 0, 0, (x, y) => tissue(seed, x, y), (x, y) => tissue(seed + 256, x, y))
    expect outcome == :mismatched(:either)
  }
}

test "a shift beyond the limit doesn't match" {
  shift = each(-12, -8, -7, 7, 8, 12)
  expect outcome_of_scene(each(Direction.all), shift, 0, (x, y) => tissue(1, x, y))
    == :mismatched(:either)
}

test "a tile with too little contrast doesn't match, though it shows the same specimen" {
  direction = each(Direction.all)
  expect outcome_of(direction, 1, 2, (x, y) => tissue(1, x, y), (x, y) => Scene.faint.gray(x, y))
    == :mismatched(:second)
  expect outcome_of(direction, 1, 2, (x, y) => Scene.faint.gray(x, y), (x, y) => tissue(1, x, y))
    == :mismatched(:first)
}

test "an overlap just above the least contrast can match, but costs no retake if it doesn't" {
  direction = each(Direction.all)
  expect is_near(outcome_of_scene(direction, 1, 2, (x, y) => tissue(1, x, y) / 20), 1.0, 2.0)
  expect outcome_of(direction, 1, 2, (x, y) => tissue(1, x, y) / 20, (x, y) => tissue(2, x, y) / 20)
    == :featureless
}

test "noise doesn't match, however low --min-score is" {
  seed = each(0..40)
  outcome = outcome_of(
    :right,
    0,
    0,
    (x, y) => noise(seed, x, y),
    (x, y) => noise(seed + 256, x, y),
    min_score: 0.01,
  )
  expect outcome == :featureless
}

test "a rival is a shift that's 4 pixels or more from the best" {
  (row, column, is_rival) = each((3, 3, false), (-3, 0, false), (4, 0, true), (-1, -4, true))
  var scores = Plane.zeros(21, 21)
  scores.values[10 * 21 + 10] = 1.0
  scores.values[(10 + row) * 21 + 10 + column] = 0.5
  expect find_peak(scores).rival_score == if is_rival { 0.5 } else { 0.0 }
}

// A detector adds an offset for each of its rows and one for each of its columns, and then noise.
// What falls outside its range is recorded as black or white.
data Detector {
  seed: u16,
  is_16_bit: Bool,
  level: Share,  // with the beam off
  row_spread: Spread,
  column_spread: Spread,
  band: BandWidth,  // this many lines in a row have the same offset
  noise_range: NoiseRange,
}

// These two are in hundredths of the range from black to white.
type Share = Int where 0 <= it <= 100
type Spread = Int where 0 <= it <= 400
type BandWidth = Int where 1 <= it <= 6
type NoiseRange = Int where 0 <= it <= 12

fn Detector.white(self) -> Int {
  if @is_16_bit { 65_535 } else { 255 }
}

// Returns what pixel (x, y) of a tile records, when the specimen adds `signal`.
fn Detector.gray(self, tile: Int, x: Int, y: Int, signal: Int) -> Int {
  row = (noise(@seed, 0, y / @band) - 100) * @row_spread * @white() / 10_000
  column = (noise(@seed, 1, x / @band) - 100) * @column_spread * @white() / 10_000
  static = (noise(100_000 + 2 * Int(@seed) + tile, x, y) - 100) * @noise_range / 200
  (@level * @white() / 100 + row + column + static + signal).clamp(0, @white())
}

// The pattern moves with the second tile, and the specimen doesn't. `signal` is given the tile, as
// 0 or 1, and a point of the specimen.
fn Detector.outcome(
  self,
  direction: Direction,
  x: Int,
  y: Int,
  signal: readonly fn(Int, Int, Int) -> Int,
  min_score: F64 = 0.5,
) -> Outcome {
  (left, top) = if direction is :right { (48 + x, y) } else { (x, 40 + y) }
  outcome_of(
    direction,
    x,
    y,
    (i, j) => @gray(0, i, j, signal(0, i, j)),
    (i, j) => @gray(1, i - left, j - top, signal(1, i, j)),
    min_score,
    @white(),
  )
}

test "a detector's pattern and noise are featureless, however strong the pattern" (
  detector: Detector,
  direction: Direction,
) {
  expect detector.outcome(direction, 0, 0, (_, _, _) => 0, each(0.5, 0.01)) == :featureless
}

test "so are they for a hundred detectors of each kind, even if the pattern is clipped" {
  (level, spread) = each((25, 5), (50, 25), (0, 10), (100, 30), (50, 200))
  (is_16_bit, band) = (each(false, true), each(1, 4))
  for seed in 0..100 {
    detector = Detector {
      seed: u16(seed),
      is_16_bit,
      level,
      row_spread: spread / 2,
      column_spread: spread,
      band,
      noise_range: 7,
    }

    expect detector.outcome(Direction.all[seed % 2], 0, 0, (_, _, _) => 0) == :featureless
  }
}

// The pattern may be stronger than the tissue, but it leaves room for it between black and white.
type MildSpread = Int where 0 <= it <= 19

fn mild_detector(seed: u16, is_16_bit: Bool, spreads: [MildSpread; 2]) -> Detector {
  [row_spread, column_spread] = spreads
  Detector { seed, is_16_bit, level: 40, row_spread, column_spread, band: 1, noise_range: 7 }
}

test "tissue under a pattern matches at its true offset" (
  seed: u16,
  is_16_bit: Bool,
  spreads: [MildSpread; 2],
  direction: Direction,
  x: Shift,
  y: Shift,
) {
  outcome = mild_detector(seed, is_16_bit, spreads)
    .outcome(direction, x, y, (_, i, j) => tissue(200_000 + Int(seed), i, j) / 5)
  expect is_near(outcome, F64(x), F64(y))
}

test "a dark tile is at fault beside tissue, under any such pattern" (
  seed: u16,
  is_16_bit: Bool,
  spreads: [MildSpread; 2],
  direction: Direction,
) {
  (dark, culprit) = each((0, Culprit.first), (1, Culprit.second))
  outcome = mild_detector(seed, is_16_bit, spreads).outcome(direction, 0, 0, (tile, i, j) => {
    if tile == dark { 0 } else { tissue(200_000 + Int(seed), i, j) / 5 }
  })

  expect outcome == :mismatched(culprit)
}

test "an edge or knife marks that run nearly along the rows or columns are featureless too" {
  (direction, is_upright, is_edge) = (each(Direction.all), each(true, false), each(true, false))
  for slope in -12..=12 {
    outcome = outcome_of_scene(direction, 1, -2, (x, y) => {
      (across, along) = if is_upright { (x - 58, y - 50) } else { (y - 50, x - 58) }
      distance = F64(across) + F64(slope * along) / 100.0
      wave = if not is_edge { (distance / 2.0).sin() } else if distance < 0.0 { -1.0 } else { 1.0 }
      (128.0 + 60.0 * wave).to_int_clamped(0, 255)
    })

    expect outcome == :featureless
  }
}
