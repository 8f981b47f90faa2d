// How much detail to expect of each tile, going by the pictures of a finished layer.
import big { Integer }
import json { Json }
import sorted
import ./grid { Spot }
import ./patches { Patch, Patches, patch_count }
import ./soundness

pub type Percent = Int where 0 <= it <= 100
pub type Amount = i128 where it > 0

// The amount of detail that each watched patch had.
pub data Reference { watched: [Amount?; patch_count] }
pub Reference is Json

pub type References = Map<Spot, Reference>

// Gives each pictured tile a new reference. The others keep theirs.
pub fn renew(take earlier: References, pictures: Map<Spot, Patches>) -> References {
  claim is_renewal(old earlier, pictures, result)

  median = median_of_clear(pictures)
  for spot, picture in pictures { earlier[spot] = reference_from(picture, median) }
  earlier
}

pub spec fn is_renewal(was: References, pictures: Map<Spot, Patches>, now: References) -> Bool {
  every spot: Spot {
    if pictures.get(spot) is some(picture) {
      now.get(spot) is some(reference) and comes_from(reference, picture)
    } else {
      now.get(spot) == was.get(spot)
    }
  }
}

spec fn comes_from(reference: Reference, picture: Patches) -> Bool {
  every index in 0..16 {
    if reference.watched[index] is some(amount) {
      picture[index].is_clear and amount == picture[index].amount
    }
  }
}

fn reference_from(picture: Patches, median: Patch?) -> Reference {
  claim comes_from(result, picture)

  var watched: [Amount?; patch_count] = [none; patch_count]
  for index in 0..patch_count {
    if is_watched(picture[index], median) { watched[index] = picture[index].amount }
  }

  Reference { watched }
}

fn is_watched(patch: Patch, median: Patch?) -> Bool {
  patch.is_clear
    and median is some(middle)
    and not has_less_detail(Patch { ..patch, amount: 2 * patch.amount }, middle)
}

// For an even count, this is the lower of the two in the middle.
fn median_of_clear(pictures: Map<Spot, Patches>) -> Patch? {
  var clear = List<Patch>()
  clear.reserve(patch_count * pictures.size)
  for _, picture in pictures { clear.extend(picture.filter(patch => patch.is_clear)) }
  if clear.is_empty() { return none }

  middle = (clear.size - 1) / 2
  sorted.select_nth(edit clear, middle, has_less_detail)
  clear[middle]
}

fn has_less_detail(first: Patch, second: Patch) -> Bool {
  if first.scale == second.scale { return first.amount < second.amount }

  // The patches differ in size. In a large tile, these products wouldn't fit in an i128.
  product(first.amount, second.scale).compare(product(second.amount, first.scale)) < 0
}

fn product(first: i128, second: i128) -> Integer {
  Integer.from_i128(first).mul(Integer.from_i128(second))
}

// Returns the lowest percentage of its detail that a watched patch has kept, or none if no patch is
// watched.
pub fn Reference.detail_kept(self, picture: Patches) -> Int? {
  claim every percent: Percent {
    (result is some(kept) and kept < percent) == soundness.has_lost_detail(self, picture, percent)
  }

  var lowest: i128? = none
  for index in 0..patch_count {
    invariant every percent: Percent {
      (lowest is some(least) and least < percent) == any done in 0..index {
        @watched[done] is some(had) and 100 * picture[done].amount < percent * had
      }
    }

    expected = @watched[index] else continue
    kept = 100 * picture[index].amount / expected
    lowest = min(kept, lowest else kept)
  }

  Int(try lowest)
}
