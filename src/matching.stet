// Measures the offset across one seam.
//
// The *core* of a strip is the part that lies inside the other tile at every shift within reach.
// The core with more detail is the *template*, and it's looked for in the whole of the other strip.
//
// The detector's pattern is taken out of each strip first. That takes some of the specimen too, and
// not the same from both. So the template, and what it covers at each shift, are centered again.
import math
import ./fourier
import ./grid { Direction }
import ./layer { Culprit, Offset, Outcome }
import ./pattern
import ./planes { Plane }
import ./strips { Frame, Strip }

pub data Thresholds {
  min_contrast: F64,  // in gray levels: the root mean square below which an overlap is flat
  min_score: F64,     // the correlation that a match has to reach
} where min_score > 0.0

// Anything much wider than this is taken for lighting, and not for the specimen.
const detail_radius = 8

// A match has to stand clear of every shift that's this many pixels away, or more.
const rival_distance = strips.margin
const max_rival_share = 0.8

// Unrelated noise correlates by about 1 / sqrt(pixels), and a match needs this many times as much.
const min_significance = 6.0

// Centering leaves less to compare, so different places could match by chance. A match has to score
// this much without it too, unless --min-score is lower.
const min_plain_score = 0.5

// What rests on fewer pixels than this is a detector's stray bright spots, and not the specimen.
const min_support = 20.0

// What lies along fewer rows or columns than this is the jagged side of one edge.
const min_lines = 4.0

// Below this, a core is mostly noise.
const min_structure = 0.25

// A core with less structure than this is blank, unless it has this many times the template's
// contrast. Then it may be very fine tissue.
const max_blank_structure = min_structure / 2.0
const max_blank_contrast_ratio = 1.5

// Only a core with this many times --min-contrast can put a seam at fault.
const min_vivid_ratio = 2.0

// Two pictures of one place differ in contrast by less than this factor.
const max_contrast_ratio = 3.0

// `structure` is the correlation between diagonal neighbors, which is 0 for noise.
// `least_score` is that between direct neighbors. The core should score about as much, or more,
// against another picture of the same place.
// `support` is the number of pixels that its contrast rests on.
data Texture { contrast: F64, structure: F64, least_score: F64, support: F64, is_one_edge: Bool }

// The best shift. `across` is away from the template's tile, and `along` is down the seam.
// `shift` is its index among the scores.
data Peak { shift: Int, across: F64, along: F64, score: F64, rival_score: F64, is_too_far: Bool }

data Evidence {
  template: Texture,
  other: Texture,
  peak: Peak,
  chance_score: F64,
  covered_contrast: F64,  // of what the template covers at the peak
  plain_score: F64,       // at the peak, without centering
  support: F64,           // the number of pixels that the peak's score rests on
}

type Verdict =
  | matched
  | featureless  // the template is flat, or fits too many places, or on too few pixels
  | too_far      // it fits, but beyond --max-shift
  | no_fit

// Why nothing fit.
type Fault = other_is_blank | different

pub fn measure(
  first: Strip,
  second: Strip,
  direction: Direction,
  frame: Frame,
  thresholds: Thresholds,
) -> Outcome {
  // Neither tile is flat at the shift that matched.
  claim if result is :matched(found) {
    found.score >= thresholds.min_score
      and (has_contrast_at(found.score, detail_of(first), detail_of(second), frame, thresholds)
        or has_contrast_at(found.score, detail_of(second), detail_of(first), frame, thresholds))
  }

  details = [detail_of(first), detail_of(second)]
  cores = details.map(detail => core_of(detail, frame))
  textures = [texture_of(cores[0], details[0], frame), texture_of(cores[1], details[1], frame)]
  is_first_chosen =
    textures[0].rank(textures[1], thresholds) >= textures[1].rank(textures[0], thresholds)
  (chosen, other) = if is_first_chosen { (0, 1) } else { (1, 0) }

  power = pattern.centered_power(details[other], cores[chosen].rows, cores[chosen].columns)
  peak = find_peak(scores_of(cores[chosen], textures[chosen], details[other], power, thresholds))
  (top, left) = (peak.shift / power.columns, peak.shift % power.columns)
  evidence = Evidence {
    template: textures[chosen],
    other: textures[other],
    peak,
    chance_score: min_significance / F64(cores[chosen].values.size).sqrt(),
    covered_contrast: F64(power.values[peak.shift]).sqrt(),
    plain_score: score_at(crop(details[chosen], frame), details[other], top, left),
    support: support_of(cores[chosen], details[other], top, left),
  }

  match judge(evidence, thresholds) {
    :matched => {
      along = if is_first_chosen { peak.along } else { -peak.along }
      (x, y) = if direction is :right { (peak.across, along) } else { (along, peak.across) }
      :matched(Offset { x, y, score: peak.score })
    }
    :featureless => :featureless
    :too_far => :mismatched(:either)
    :no_fit => match fault_of(evidence, thresholds) {
      some(:other_is_blank) =>
        :mismatched(if is_first_chosen { Culprit.second } else { Culprit.first })
      some(:different) => :mismatched(:either)
      none => :featureless
    }
  }
}

// One tile's core has enough contrast, and so has the part of the other that it covers at a shift
// with this score.
spec fn has_contrast_at(
  score: F64,
  one: Plane,
  other: Plane,
  frame: Frame,
  thresholds: Thresholds,
) -> Bool {
  core = core_of(one, frame)
  power = pattern.centered_power(other, core.rows, core.columns)
  texture = texture_of(core, one, frame)
  texture.contrast >= thresholds.min_contrast
    and any shift, value in scores_of(core, texture, other, power, thresholds).values {
      F64(value) == score
        and power.values.get(shift) is some(covered)
        and F64(covered).sqrt() >= thresholds.min_contrast
    }
}

// Returns the most memory that `measure` uses, apart from the strips themselves.
pub fn scratch_bytes(frame: Frame) -> Int {
  (depth, length) = (frame.strip_depth(), max(frame.width, frame.height))
  fourier.scratch_bytes(depth, length) + 6 * 4 * depth * length
}

// Says whether the peak is a match.
fn judge(evidence: Evidence, thresholds: Thresholds) -> Verdict {
  // A match is never flat, never as weak as noise, and never one of several equally good shifts.
  claim if result is :matched {
    evidence.template.contrast >= thresholds.min_contrast
      and evidence.covered_contrast >= thresholds.min_contrast
      and evidence.peak.score >= thresholds.min_score
      and evidence.peak.score >= evidence.chance_score
      and evidence.support >= 20.0
      and not evidence.template.is_one_edge
      and evidence.peak.rival_score <= 0.8 * evidence.peak.score
  }

  Evidence { template, peak, chance_score, covered_contrast, plain_score, support, .. } = evidence
  if template.is_flat(thresholds) { return :featureless }

  is_strong = peak.score >= thresholds.min_score
    and peak.score >= chance_score
    and plain_score >= min(min_plain_score, thresholds.min_score)
    and covered_contrast >= thresholds.min_contrast
  if not is_strong { return :no_fit }

  // Stripes, a lone straight edge and a repeating pattern all fit in more than one place.
  is_distinct = peak.rival_score <= max_rival_share * peak.score and not template.is_one_edge
  is_supported = support >= min_support and template.support >= min_support
  if not (is_distinct and is_supported) { return :featureless }

  if peak.is_too_far { :too_far } else { :matched }
}

// Says whose fault it is that nothing fit. It's nobody's unless the template plainly had something
// to show, so that a faint or speckled overlap doesn't cost a retake.
fn fault_of(evidence: Evidence, thresholds: Thresholds) -> Fault? {
  Evidence { template, other, peak, .. } = evidence
  if not template.is_vivid(thresholds) { return none }
  if other.is_flat(thresholds) { return :other_is_blank }
  if template.has_features(thresholds) and peak.score < template.least_score {
    return if other.is_blank_beside(template) { :other_is_blank } else { :different }
  }

  // Very fine tissue can't be told from noise, except by how much fainter the other tile is.
  if template.outshines(other, thresholds) { :different } else { none }
}

fn Texture.is_flat(self, thresholds: Thresholds) -> Bool {
  not (@contrast >= thresholds.min_contrast)
}

fn Texture.is_vivid(self, thresholds: Thresholds) -> Bool {
  @contrast >= min_vivid_ratio * thresholds.min_contrast and @support >= min_support
}

fn Texture.has_features(self, thresholds: Thresholds) -> Bool {
  @is_vivid(thresholds) and @structure >= min_structure
}

fn Texture.is_blank_beside(self, template: Texture) -> Bool {
  @structure < max_blank_structure and @contrast < max_blank_contrast_ratio * template.contrast
}

fn Texture.outshines(self, other: Texture, thresholds: Thresholds) -> Bool {
  @is_vivid(thresholds) and @contrast >= max_contrast_ratio * other.contrast
}

// Only the template can show that a seam is at fault, so a core that could goes first. A dead
// tile's faint hum may well have more structure than tissue has.
fn Texture.rank(self, other: Texture, thresholds: Thresholds) -> (Bool, Bool, Bool, F64) {
  (not @is_flat(thresholds), @outshines(other, thresholds), @has_features(thresholds), @structure)
}

fn detail_of(strip: Strip) -> Plane { pattern.remove_from(strip).high_pass(detail_radius) }

fn core_of(detail: Plane, frame: Frame) -> Plane { pattern.centered(crop(detail, frame)) }

// The rows are reversed, because going out of one tile is going into the other.
fn crop(detail: Plane, frame: Frame) -> Plane {
  reach = frame.reach()
  rows = detail.rows - 2 * reach
  Plane.build(
    rows,
    detail.columns - 2 * reach,
    (row, column) => detail.at(rows - 1 - row, column + reach),
  )
}

fn texture_of(core: Plane, detail: Plane, frame: Frame) -> Texture {
  // Centering a thin core makes even coarse tissue look like noise, so its shape is taken without.
  shape = crop(detail, frame)
  power = core.power()
  Texture {
    contrast: power.sqrt(),
    structure: share(shape.covariance(1, 1), shape.power()),
    least_score: share(core.covariance(1, 0) + core.covariance(0, 1), 2.0 * power),
    // The whole strip counts too, since a spot just outside the core leaves a wide halo in it.
    support: min(support_of(core, core, 0, 0), support_of(detail, detail, 0, 0)),
    is_one_edge: lines_of(shape) < min(min_lines, F64(shape.rows) / 2.0),
  }
}

fn share(part: F64, whole: F64) -> F64 {
  if whole > 0.0 { part / whole } else { 0.0 }
}

// Returns about how many rows the contrast lies along, or how many columns if they're fewer.
fn lines_of(core: Plane) -> F64 {
  counts = [core.box_power(1, core.columns), core.box_power(core.rows, 1)].map(powers => {
    total = powers.values.sum(power => F64(power))
    share(total * total, powers.values.sum(power => F64(power) * F64(power)))
  })

  min(counts[0], counts[1])
}

// Returns about how many pixels the correlation at one shift rests on. It's n if n pixels each add
// the same amount, and the rest add nothing.
simd fn support_of(template: Plane, window: Plane, top: Int, left: Int) -> F64 {
  var sum = 0.0, squares = 0.0, products = List.filled(template.columns, F32(0))
  for row in 0..template.rows {
    covered = window.row(top + row)[left..left + template.columns]
    values = template.row(row)
    for at in 0..products.size { products[at] = values[at] * covered[at] }
    sum += F64(math.sum(products))
    squares += F64(math.dot(products, products))
  }

  share(sum * sum, squares)
}

// Returns the normalized correlation at one shift.
fn score_at(template: Plane, window: Plane, top: Int, left: Int) -> F64 {
  var products = 0.0, squares = 0.0
  for row in 0..template.rows {
    covered = window.row(top + row)[left..left + template.columns]
    products += F64(math.dot(template.row(row), covered))
    squares += F64(math.dot(covered, covered))
  }

  share(products, (squares * template.power() * F64(template.values.size)).sqrt())
}

// Returns the normalized correlation at each shift. `power` is the window's, under the template.
// Below the least contrast a score fades, and mustn't drop to 0, or that would hide a match's
// rivals.
fn scores_of(
  template: Plane,
  texture: Texture,
  window: Plane,
  power: Plane,
  thresholds: Thresholds,
) -> Plane {
  sums = fourier.correlate(template, window)
  template_contrast = max(texture.contrast, thresholds.min_contrast)
  values = List.filled_by(sums.values.size, shift => {
    contrast = max(F64(power.values[shift]).abs().sqrt(), thresholds.min_contrast)
    covariance = F64(sums.values[shift]) / F64(template.values.size)
    F32(covariance / contrast / template_contrast)
  })

  Plane { rows: sums.rows, columns: sums.columns, values }
}

fn find_peak(scores: Plane) -> Peak {
  claim scores.values.get(result.shift) is some(value) and identical(F64(value), result.score)

  best = scores.values.find_max_by(score => score) else panic("there's always a shift to try")
  (row, column) = (best / scores.columns, best % scores.columns)
  score = F64(scores.values[best])

  var rival_score = -1.0
  for at, value in scores.values {
    distance = max((at / scores.columns - row).abs(), (at % scores.columns - column).abs())
    if distance >= rival_distance { rival_score = max(rival_score, F64(value)) }
  }

  reach = scores.rows / 2
  is_too_far = max((row - reach).abs(), (column - reach).abs()) > reach - strips.margin
  var across = F64(reach - row), along = F64(reach - column)
  if not is_too_far {
    across -= vertex(scores.at(row - 1, column), score, scores.at(row + 1, column))
    along -= vertex(scores.at(row, column - 1), score, scores.at(row, column + 1))
  }

  Peak { shift: best, across, along, score, rival_score, is_too_far }
}

// Returns where the parabola through three neighboring scores peaks, from -0.5 to 0.5.
fn vertex(before: F64, middle: F64, after: F64) -> F64 {
  curvature = before - 2.0 * middle + after
  if curvature < 0.0 { (before - after) / (2.0 * curvature) } else { 0.0 }
}
