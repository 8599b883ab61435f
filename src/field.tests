// The plain version, which has no histogram.
fn pairwise_place(ratings: [Rating], rating: Int) -> Int {
  one_place / 2 + ratings.sum(other => chance.of_winning(other - rating))
}

fn expect_pairwise_places(ratings: [Rating], part_size: Size, top: Int, bottom: Int) {
  whole = Field.of(ratings)
  joined = Field.join(ratings.chunks(part_size).map(part => Field.of(part)))
  expect (joined.size, joined.lowest, joined.highest) == (whole.size, whole.lowest, whole.highest)
  expect joined.expected_places(top, 40)
    == List.filled_by(40, k => pairwise_place(ratings, top - k * spacing))
  for rating in bottom..=top {
    expect whole.expected_place(rating) == pairwise_place(ratings, rating)
    expect joined.expected_place(rating) == whole.expected_place(rating)
  }
}

test "the histogram gives the places that pairwise sums do" (
  first: i16,
  others: List<i16>,
  top: i16,
  count: u8,
) {
  ratings = (others + [first]).map(rating => Rating(rating))
  expect_pairwise_places(ratings, 2, top, Int(top) - count)
}

test "a crowded field gives the places that pairwise sums do, even at the edges of a rating's reach" {
  ratings = List.filled_by(900, i => Rating(1000 + i * i % 1201))
  (top, bottom) = each((1900, 1200), (-2000, -2020), (-800, -820), (4020, 4000), (5220, 5200))
  expect_pairwise_places(ratings, 400, top, bottom)
}

test "equals expect the middle place, and a runaway favorite expects to win" {
  expect Field.of([1500, 1500, 1500]).expected_place(1500) == 2 * one_place
  expect Field.of([9000, 1500, -6000]).expected_place(9000) == one_place
}

test "a field that's too large for 16 bits gives the same places together as one at a time" {
  (size, spread) = each((40_000, 1), (131_071, 9), (200_000, 9))
  field = Field.of(List.filled_by(size, i => Rating(1500 + i % spread)))
  expect field.expected_places(1900, 30)
    == List.filled_by(30, k => field.expected_place(1900 - k * spacing))
}
