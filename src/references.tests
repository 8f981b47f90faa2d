import ./fixtures { at, with_details }

fn renewed_row(earlier: References, pictures: [Patches]) -> References {
  renew(
    earlier,
    Map.of_pairs(List.filled_by(pictures.size, column => (at(0, column), pictures[column]))),
  )
}

fn reference_of(picture: Patches) -> Reference { renewed_row(Map(), [picture])[at(0, 0)] }

fn Reference.amounts(self) -> List<Int> { @watched.filter_map(amount => amount.map(it => Int(it))) }

test "a patch is watched if it has half of the median, or more" {
  expect reference_of(with_details([49, 50, 100, 200, 300])).amounts() == [50, 100, 200, 300]
  expect reference_of(with_details([49, 50, 101, 200, 300])).amounts() == [101, 200, 300]
}

test "of an even count, the median is the lower middle one" {
  expect reference_of(with_details([900, 50, 100, 800])).amounts() == [900, 50, 100, 800]
}

test "a patch that isn't clear is neither watched nor counted" {
  var picture = with_details([10, 1000, 1000, 1000])
  for index in 1..4 { picture[index] = Patch { ..picture[index], is_clear: false } }
  expect reference_of(picture).amounts() == [10]
}

test "the median is the whole layer's, so a tile of resin may have no watched patch" {
  renewed = renewed_row(Map(), [with_details([100, 100, 100]), with_details([4, 4])])
  expect renewed[at(0, 1)].detail_kept(with_details([])) is none
}

test "a tile with no new picture keeps its reference, which doesn't count toward the median" {
  earlier = renewed_row(Map(), [with_details([900, 900]), with_details([900, 900, 900])])
  amounts = each([5], List<Int>())
  renewed = renewed_row(earlier, [with_details(amounts)])
  expect renewed[at(0, 0)].amounts() == amounts
  expect renewed[at(0, 1)] == earlier[at(0, 1)]
}

test "patches of different sizes are compared exactly, however large they are" {
  scale = each(i128(1), i128(1) << 70)
  var picture = with_details([])
  for index in 0..3 {
    picture[index] = Patch { amount: 2000 * scale, scale: 2 * scale, is_clear: true }
  }

  picture[3] = Patch { amount: 1500 * scale, scale: 3 * scale, is_clear: true }
  picture[4] = Patch { amount: 1500 * scale - 1, scale: 3 * scale, is_clear: true }
  expect reference_of(picture).watched[..5].map(amount => amount is not none)
    == [true, true, true, true, false]
}

test "the watched patches are those that sorting by detail finds" (drawn: List<(u8, Bool, Bool)>) {
  var pictures = List.filled(drawn.size.ceil_div(16), with_details([]))
  for index, (amount, is_large, is_clear) in drawn {
    pictures[index / 16][index % 16] = Patch {
      amount: Int(amount) + 1,
      scale: if is_large { 3 } else { 2 },
      is_clear,
    }
  }

  sixths = pictures
    .flat_map(picture => picture.filter(patch => patch.is_clear))
    .map(patch => Int(6 * patch.amount / patch.scale))
    .sorted()
  for spot, reference in renewed_row(Map(), pictures) {
    for index, patch in pictures[spot.column] {
      is_expected =
        patch.is_clear and 12 * patch.amount / patch.scale >= sixths[sixths.size.ceil_div(2) - 1]
      expect reference.watched[index] == if is_expected { patch.amount } else { none }
    }
  }
}

test "a tile has kept what its worst watched patch has, rounded down" {
  reference = reference_of(with_details([300, 300, 300, 1]))
  expect reference.detail_kept(with_details([300, 300, 300, 0])) == 100
  expect reference.detail_kept(with_details([900, 299, 300])) == 99
  expect reference.detail_kept(with_details([900, 600, 750])) == 200
  expect reference.detail_kept(with_details([900, 600, 0])) == 0
}
