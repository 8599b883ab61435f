const day = Date { year: 2024, month: 1, day: 6 }

// Student i took places[i].
fn contest_of(places: [u32]) -> Contest {
  Contest.of_columns("round", day, places, List.filled_by(places.size, i => Student(i)))
}

test "a tie shares the mean of its places, however the judge numbers them" {
  expect contest_of([1, 2, 2, each(3, 4, 99)]).places() == [2, 5, 5, 8]
  expect contest_of([]).places().is_empty()
}

test "a place depends only on who is ahead and who is level" (bytes: List<u8>) {
  places = bytes.map(byte => u32(byte % 8))
  contest = contest_of(places)
  expect contest.students.sorted() == List.filled_by(places.size, i => Student(i))
  expect contest.places().is_sorted()
  for entry in contest.entries() {
    own = places[entry.student]
    expect entry.place == 2 * places.count(p => p < own) + places.count(p => p == own) + 1
  }
}
