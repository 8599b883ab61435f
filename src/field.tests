// The plain version, which has no histogram.
fn pairwise_place(ratings: [Rating], rating: Int) -> Int {
  one_place / 2 + ratings.sum(other => chance.of_winning(other - rating))
}

fn expect_pairwise_places(ratings: [Rating], top: Int, bottom: Int) {
  field = Field.of(ratings) else panic("there are entrants")
  places = field.expected_places(top, bottom)
  expect places.size > top - bottom and places.is_sorted()
  for k, place in places {
    expect place == pairwise_place(ratings, top - k)
    expect place == field.expected_place(top - k)
  }
}

test "the histogram gives the places that pairwise sums do" (
  first: i16,
  others: List<i16>,
  top: i16,
  count: u8,
) {
  ratings = (others + [first]).map(rating => Rating(rating))
  expect_pairwise_places(ratings, top, Int(top) - count)
}

test "a field that takes several passes gives those places too" {
  ratings = List.filled_by(900, i => Rating(1000 + i * i % 1201))
  expect_pairwise_places(ratings, 1900, 1200)
}

test "equals expect the middle place, and a runaway favorite expects to win" {
  expect Field.of([1500, 1500, 1500])?.expected_place(1500) == 2 * one_place
  expect Field.of([9000, 1500, -6000])?.expected_place(9000) == one_place
  expect Field.of([]) is none
}
