// Measures the offset across one seam.
//
// Each strip is *filtered*, to take out the detector's pattern and the lighting. Its *core* is the
// part of that which lies inside the other tile at every shift within reach. The strip whose core
// has more to show is the *template*, and its core is looked for in the whole of the other strip.
//
// Taking out the pattern takes some of the specimen too, and not the same from both. So the core,
// and what it covers at each shift, are *centered* again.
import math
import ./fourier
import ./grid { Direction }
import ./layer { Culprit, Offset, Outcome }
import ./pattern
import ./planes { Plane }
import ./strips { Frame, Strip }

pub data Thresholds {
  min_contrast: F64,  // in gray levels: the root mean square below which an overlap is flat
  min_score: F64,     // the correlation that a match has to reach
} where min_score > 0.0

// Anything much wider than this is taken for lighting, and not for the specimen.
const lighting_radius = 8

// A match has to stand clear of every shift that's this many pixels away, or more.
const rival_distance = strips.margin
const max_rival_share = 0.8

// Unrelated noise correlates by about 1 / sqrt(pixels), and a match needs this many times as much.
const min_significance = 6.0

// Centering leaves less to compare, so different places could match by chance. A match has to score
// this much without it too, unless --min-score is lower.
const min_plain_score = 0.5

// What rests on fewer pixels than this is a detector's stray bright spots, and not the specimen.
const min_support = 20.0

// What lies along fewer rows or columns than this is the jagged side of one edge.
const min_lines = 4.0

// Below this, a core is mostly noise.
const min_structure = 0.25

// A core with less structure than this is blank, unless it has this many times the template's
// contrast. Then it may be very fine tissue.
const max_blank_structure = min_structure / 2.0
const max_blank_contrast_ratio = 1.5

// Only a core with this many times --min-contrast can put a seam at fault.
const min_vivid_ratio = 2.0

// Two pictures of one place differ in contrast by less than this factor.
const max_contrast_ratio = 3.0

// `structure` is the correlation between diagonal neighbors, which is 0 for noise.
// `least_score` is that between direct neighbors. The core should score about as much, or more,
// against another picture of the same place.
// `support` is the number of pixels that its contrast rests on.
data Texture { contrast: F64, structure: F64, least_score: F64, support: F64, is_one_edge: Bool }

// A strip that's ready to be compared.
data Prepared { filtered: Plane, core: Plane, centered_core: Plane, texture: Texture }

// The strip that the template is looked for in.
data Window { filtered: Plane, texture: Texture }

const planes_per_strip = 3  // in a Prepared
const bytes_per_value = 4   // in a Plane

// The best shift. `across` is away from the template's tile, and `along` is down the seam.
// `shift` is its index among the scores.
data Peak { shift: Int, across: F64, along: F64, score: F64, rival_score: F64, is_too_far: Bool }

data Evidence {
  template: Texture,
  other: Texture,
  peak: Peak,
  chance_score: F64,
  covered_contrast: F64,  // of what the template covers at the peak
  plain_score: F64,       // at the peak, without centering
  support: F64,           // the number of pixels that the peak's score rests on
}

type Verdict =
  | matched
  | featureless  // the template is flat, or fits too many places, or on too few pixels
  | too_far      // it fits, but beyond --max-shift
  | no_fit

// Why nothing fit.
type Fault = other_is_blank | different

pub fn measure(
  first: Strip,
  second: Strip,
  direction: Direction,
  frame: Frame,
  thresholds: Thresholds,
) -> Outcome {
  // Neither tile is flat at the shift that matched.
  claim if result is :matched(found) {
    (one, another) = (prepare(first, frame), prepare(second, frame))
    found.score >= thresholds.min_score
      and (has_contrast_at(found.score, one, another, thresholds)
        or has_contrast_at(found.score, another, one, thresholds))
  }

  (is_first_chosen, template, other) =
    choose_template(prepare(first, frame), prepare(second, frame), thresholds)
  evidence = search(template, other, thresholds)
  peak = evidence.peak

  match judge(evidence, thresholds) {
    :matched => {
      along = if is_first_chosen { peak.along } else { -peak.along }
      (x, y) = if direction is :right { (peak.across, along) } else { (along, peak.across) }
      :matched(Offset { x, y, score: peak.score })
    }
    :featureless => :featureless
    :too_far => :mismatched(:either)
    :no_fit => match fault_of(evidence, thresholds) {
      some(:other_is_blank) =>
        :mismatched(if is_first_chosen { Culprit.second } else { Culprit.first })
      some(:different) => :mismatched(:either)
      none => :featureless
    }
  }
}

// One tile's core has enough contrast, and so has the part of the other that it covers at a shift
// with this score.
spec fn has_contrast_at(
  score: F64,
  one: Prepared,
  other: Prepared,
  thresholds: Thresholds,
) -> Bool {
  power = pattern.centered_power(other.filtered, one.core.rows, one.core.columns)
  one.texture.contrast >= thresholds.min_contrast
    and any shift, value in scores_of(one, other.filtered, power, thresholds).values {
      F64(value) == score
        and power.values.get(shift) is some(covered)
        and F64(covered).sqrt() >= thresholds.min_contrast
    }
}

// Returns the most memory that `measure` uses, apart from the strips themselves. It allows for a
// correlation and for both Prepared strips, none of whose planes is larger than a strip.
pub fn scratch_bytes(frame: Frame) -> Int {
  (depth, length) = (frame.strip_depth(), max(frame.width, frame.height))
  fourier.scratch_bytes(depth, length) + 2 * planes_per_strip * bytes_per_value * depth * length
}

// Returns whether the first strip is the template, then the template, and what's needed of the
// other. Its cores are freed here, before the search takes the most memory.
fn choose_template(
  take first: Prepared,
  take second: Prepared,
  thresholds: Thresholds,
) -> (Bool, Prepared, Window) {
  if first.texture.rank(second.texture, thresholds)
      >= second.texture.rank(first.texture, thresholds) {
    (true, first, Window { filtered: take second.filtered, texture: second.texture })
  } else {
    (false, second, Window { filtered: take first.filtered, texture: first.texture })
  }
}

// Looks for the template's core in the other strip.
fn search(template: Prepared, other: Window, thresholds: Thresholds) -> Evidence {
  power = pattern.centered_power(other.filtered, template.core.rows, template.core.columns)
  peak = find_peak(scores_of(template, other.filtered, power, thresholds))
  (top, left) = (peak.shift / power.columns, peak.shift % power.columns)
  Evidence {
    template: template.texture,
    other: other.texture,
    peak,
    chance_score: min_significance / F64(template.core.values.size).sqrt(),
    covered_contrast: F64(power.values[peak.shift]).sqrt(),
    plain_score: score_at(template.core, other.filtered, top, left),
    support: support_of(template.centered_core, other.filtered, top, left),
  }
}

// Says whether the peak is a match.
fn judge(evidence: Evidence, thresholds: Thresholds) -> Verdict {
  // A match is never flat, never as weak as noise, and never one of several equally good shifts.
  claim if result is :matched {
    evidence.template.contrast >= thresholds.min_contrast
      and evidence.covered_contrast >= thresholds.min_contrast
      and evidence.peak.score >= thresholds.min_score
      and evidence.peak.score >= evidence.chance_score
      and evidence.support >= 20.0
      and not evidence.template.is_one_edge
      and evidence.peak.rival_score <= 0.8 * evidence.peak.score
  }

  Evidence { template, peak, chance_score, covered_contrast, plain_score, support, .. } = evidence
  if template.is_flat(thresholds) { return :featureless }

  is_strong = peak.score >= thresholds.min_score
    and peak.score >= chance_score
    and plain_score >= min(min_plain_score, thresholds.min_score)
    and covered_contrast >= thresholds.min_contrast
  if not is_strong { return :no_fit }

  // Stripes, a lone straight edge and a repeating pattern all fit in more than one place.
  is_distinct = peak.rival_score <= max_rival_share * peak.score and not template.is_one_edge
  is_supported = support >= min_support and template.support >= min_support
  if not (is_distinct and is_supported) { return :featureless }

  if peak.is_too_far { :too_far } else { :matched }
}

// Says whose fault it is that nothing fit. It's nobody's unless the template plainly had something
// to show, so that a faint or speckled overlap doesn't cost a retake.
fn fault_of(evidence: Evidence, thresholds: Thresholds) -> Fault? {
  Evidence { template, other, peak, .. } = evidence
  if not template.is_vivid(thresholds) { return none }
  if other.is_flat(thresholds) { return :other_is_blank }
  if template.has_features(thresholds) and peak.score < template.least_score {
    return if other.is_blank_beside(template) { :other_is_blank } else { :different }
  }

  // Very fine tissue can't be told from noise, except by how much fainter the other tile is.
  if template.outshines(other, thresholds) { :different } else { none }
}

fn Texture.is_flat(self, thresholds: Thresholds) -> Bool {
  not (@contrast >= thresholds.min_contrast)
}

fn Texture.is_vivid(self, thresholds: Thresholds) -> Bool {
  @contrast >= min_vivid_ratio * thresholds.min_contrast and @support >= min_support
}

fn Texture.has_features(self, thresholds: Thresholds) -> Bool {
  @is_vivid(thresholds) and @structure >= min_structure
}

fn Texture.is_blank_beside(self, template: Texture) -> Bool {
  @structure < max_blank_structure and @contrast < max_blank_contrast_ratio * template.contrast
}

fn Texture.outshines(self, other: Texture, thresholds: Thresholds) -> Bool {
  @is_vivid(thresholds) and @contrast >= max_contrast_ratio * other.contrast
}

// Only the template can show that a seam is at fault, so a core that could goes first. A dead
// tile's faint hum may well have more structure than tissue has.
fn Texture.rank(self, other: Texture, thresholds: Thresholds) -> (Bool, Bool, Bool, F64) {
  (not @is_flat(thresholds), @outshines(other, thresholds), @has_features(thresholds), @structure)
}

fn prepare(strip: Strip, frame: Frame) -> Prepared {
  filtered = pattern.remove_from(strip).high_pass(lighting_radius)
  core = core_of(filtered, frame)
  centered_core = pattern.centered(core)
  texture = texture_of(filtered, core, centered_core)
  Prepared { filtered, core, centered_core, texture }
}

// The rows are reversed, because going out of one tile is going into the other.
fn core_of(filtered: Plane, frame: Frame) -> Plane {
  reach = frame.reach()
  rows = filtered.rows - 2 * reach
  Plane.build(
    rows,
    filtered.columns - 2 * reach,
    (row, column) => filtered.at(rows - 1 - row, column + reach),
  )
}

fn texture_of(filtered: Plane, core: Plane, centered_core: Plane) -> Texture {
  power = centered_core.power()
  Texture {
    contrast: power.sqrt(),
    // Centering a thin core makes even coarse tissue look like noise, so this is taken without.
    structure: share(core.covariance(1, 1), core.power()),
    least_score: share(
      centered_core.covariance(1, 0) + centered_core.covariance(0, 1),
      2.0 * power,
    ),
    // The whole strip counts too, since a spot just outside the core leaves a wide halo in it.
    support: min(
      support_of(centered_core, centered_core, 0, 0),
      support_of(filtered, filtered, 0, 0),
    ),
    // A thin core has few rows, so it's enough for the contrast to lie along half of them.
    is_one_edge: lines_of(core) < min(min_lines, F64(core.rows) / 2.0),
  }
}

fn share(part: F64, whole: F64) -> F64 {
  if whole > 0.0 { part / whole } else { 0.0 }
}

// Returns about how many rows the contrast lies along, or how many columns if they're fewer.
fn lines_of(core: Plane) -> F64 {
  counts = [core.box_power(1, core.columns), core.box_power(core.rows, 1)].map(powers => {
    total = powers.values.sum(power => F64(power))
    share(total * total, powers.values.sum(power => F64(power) * F64(power)))
  })

  min(counts[0], counts[1])
}

// Returns about how many pixels the correlation at one shift rests on. It's n if n pixels each add
// the same amount, and the rest add nothing.
simd fn support_of(core: Plane, window: Plane, top: Int, left: Int) -> F64 {
  var sum = 0.0, squares = 0.0, products = List.filled(core.columns, F32(0))
  for row in 0..core.rows {
    covered = window.row(top + row)[left..left + core.columns]
    values = core.row(row)
    for at in 0..products.size { products[at] = values[at] * covered[at] }
    sum += F64(math.sum(products))
    squares += F64(math.dot(products, products))
  }

  share(sum * sum, squares)
}

// Returns the normalized correlation at one shift.
fn score_at(core: Plane, window: Plane, top: Int, left: Int) -> F64 {
  var products = 0.0, squares = 0.0
  for row in 0..core.rows {
    covered = window.row(top + row)[left..left + core.columns]
    products += F64(math.dot(core.row(row), covered))
    squares += F64(math.dot(covered, covered))
  }

  share(products, (squares * core.power() * F64(core.values.size)).sqrt())
}

// Returns the normalized correlation at each shift. `power` is the window's, under the core.
// Below the least contrast a score fades, and mustn't drop to 0, or that would hide a match's
// rivals.
fn scores_of(template: Prepared, window: Plane, power: Plane, thresholds: Thresholds) -> Plane {
  sums = fourier.correlate(template.centered_core, window)
  template_contrast = max(template.texture.contrast, thresholds.min_contrast)
  values = List.filled_by(sums.values.size, shift => {
    contrast = max(F64(power.values[shift]).abs().sqrt(), thresholds.min_contrast)
    covariance = F64(sums.values[shift]) / F64(template.centered_core.values.size)
    F32(covariance / contrast / template_contrast)
  })

  Plane { rows: sums.rows, columns: sums.columns, values }
}

fn find_peak(scores: Plane) -> Peak {
  claim scores.values.get(result.shift) is some(value) and identical(F64(value), result.score)

  best = scores.values.find_max_by(score => score) else panic("there's always a shift to try")
  (row, column) = (best / scores.columns, best % scores.columns)
  score = F64(scores.values[best])

  var rival_score = -1.0
  for at, value in scores.values {
    distance = max((at / scores.columns - row).abs(), (at % scores.columns - column).abs())
    if distance >= rival_distance { rival_score = max(rival_score, F64(value)) }
  }

  reach = scores.rows / 2
  is_too_far = max((row - reach).abs(), (column - reach).abs()) > reach - strips.margin
  var across = F64(reach - row), along = F64(reach - column)
  if not is_too_far {
    across -= vertex(scores.at(row - 1, column), score, scores.at(row + 1, column))
    along -= vertex(scores.at(row, column - 1), score, scores.at(row, column + 1))
  }

  Peak { shift: best, across, along, score, rival_score, is_too_far }
}

// Returns where the parabola through three neighboring scores peaks, from -0.5 to 0.5.
fn vertex(before: F64, middle: F64, after: F64) -> F64 {
  curvature = before - 2.0 * middle + after
  if curvature < 0.0 { (before - after) / (2.0 * curvature) } else { 0.0 }
}
