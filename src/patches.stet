// Measures the detail in each of a picture's 4 by 4 patches.
//
// Noise makes pixels differ as much at any distance, and tissue makes them differ more the further
// apart they are. So the growth from 1 pixel apart to 2 measures the tissue, and not the noise.
import ./pgm { Picture }

const side = 4
pub const patch_count = side * side

// The detail is `amount / scale`. The scale depends only on the patch's size, so the amounts of two
// pictures of a tile can be compared, with nothing rounded.
pub data Patch { amount: i128, scale: i128, is_clear: Bool } where amount >= 0

// Row by row.
pub type Patches = [Patch; patch_count]

// Squared differences between pixels, added up over some pairs.
data Differences { sum: i128 = 0, pairs: Int = 0 }

pub fn measure(picture: Picture) -> Patches {
  var measured = [Patch { amount: 0, scale: 1, is_clear: false }; patch_count]
  for index in 0..patch_count {
    measured[index] = measure_patch(picture, index / side, index % side)
  }

  measured
}

fn measure_patch(picture: Picture, row: Int, column: Int) -> Patch {
  (left, right) = span(column, picture.width)
  (top, bottom) = span(row, picture.height)

  var near = Differences {}, far = Differences {}
  var line = List.filled(right - left, u16(0)), one_up = copy line, two_up = copy line
  for y in top..bottom {
    picture.copy_pixels(left, y, edit line)
    near.add(line[1..], line[..line.size - 1])
    far.add(line[2..], line[..line.size - 2])
    if y >= top + 1 { near.add(line, one_up) }
    if y >= top + 2 { far.add(line, two_up) }

    swap(edit two_up, edit one_up)
    swap(edit one_up, edit line)
  }

  // These are the two means, over a common denominator.
  (scaled_near, scaled_far) = (near.sum * far.pairs, far.sum * near.pairs)
  Patch {
    amount: max(scaled_far - scaled_near, 0),
    scale: i128(near.pairs) * far.pairs,
    is_clear: 10 * scaled_far > 11 * scaled_near,
  }
}

// Returns where a row or a column of patches begins and ends, in pixels.
fn span(index: Int, length: Int) -> (Int, Int) {
  ((index * length).ceil_div(side), ((index + 1) * length).ceil_div(side))
}

simd fn Differences.add(edit self, first: [u16], second: [u16]) {
  require first.size == second.size <= 1 << 20

  var sum = 0
  for at in 0..first.size {
    difference = u32(max(first[at], second[at]) - min(first[at], second[at]))
    sum += difference * difference
  }

  @sum += sum
  @pairs += first.size
}
