import random
import ./model { Entrant }

// Ratings may be close, or so far apart that a result is certain. Few places make for many ties.
type Strength = usual(u8) | wild(i16)
type Finish = Int where 1 <= it <= 6
type Entries = List<(Strength, Finish)> where it.size <= 24

fn entrants_of(entries: Entries) -> List<Entrant> {
  entries.map(((strength, place)) => match strength {
    :usual(n) => Entrant { rating: 1000 + 7 * Int(n), place }
    :wild(n) => Entrant { rating: n, place }
  })
}

fn rated(entrants: [Entrant]) -> List<Int> {
  order = entrants.sorted_indexes((a, b) => a.place < b.place)
  incoming = order.map(k => Rating(entrants[k].rating))
  var after = entrants.map(own => own.rating)
  for at, change in Outcome.of(incoming, ties.of(order.map(k => u32(entrants[k].place))))
      .changes() {
    after[order[at]] += change
  }

  after
}

fn rate(ratings: [Int], places: [Int]) -> List<Int> {
  rated(List.filled_by(ratings.size, k => Entrant { rating: ratings[k], place: places[k] }))
}

test rate {
  [], []                        => []
  [1700], [2]                   => [1700]
  [1500, 1500], [2, 4]          => [1541, 1459]
  [1500, 1500, 1500], [4, 4, 4] => [1500, 1500, 1500]
  [9000, 1500], [2, 4]          => [9000, 1500]
}

test "a contest's new ratings agree with the plain version" (entries: Entries) {
  entrants = entrants_of(entries)
  expect rated(entrants) == model.new_ratings(entrants)
}

test "a contest that's large enough to split agrees with the plain version" {
  set_time_limit(120s)
  entrants = List.filled_by(band_size + 20, i => {
    Entrant { rating: 1000 + i * i % 1201, place: i * 7 % 601 }
  })

  expect rated(entrants) == model.new_ratings(entrants)
}

test "a contest that's large enough for a survey agrees with the plain version" (
  entries: Entries,
  seed: u64,
) {
  var rng = random.new(seed), entrants = entrants_of(entries)
  (spread, places) = (1 + rng.below(2000), 1 + rng.below(300))
  while entrants.size < least_for_survey {
    entrants.push(Entrant { rating: 1500 + rng.below(spread), place: rng.below(places) })
  }

  expect rated(entrants) == model.new_ratings(entrants)
}

test "a table of changes has those of the formula" (good: u16, bad: u16, below: u8, above: u8) {
  totals = Totals { good, bad }
  expect totals.changes(-i32(below), above).map(change => Int(change))
    == List.filled_by(Int(below) + above + 1, k => totals.change(k - below))
}

test "nobody is treated unfairly" (entries: Entries) {
  entrants = entrants_of(entries)
  after = rated(entrants)
  for i, own in entrants {
    others = entrants[..i] + entrants[i + 1..]
    if others.all(rival => own.place < rival.place) { expect after[i] >= own.rating }
    if others.all(rival => own.place > rival.place) { expect after[i] <= own.rating }
    for j, rival in entrants {
      if own.rating == rival.rating and own.place <= rival.place { expect after[i] >= after[j] }
    }
  }
}

test "points are neither made nor lost, apart from rounding" (entries: Entries) {
  entrants = entrants_of(entries)
  expect (rated(entrants).sum() - entrants.sum(own => own.rating)).abs() <= entrants.size
}

test "the drifts are just the changes that differ" (good: u32, bad: u32, step: i8, last: u16) {
  earlier = Totals { good: good % 900_000, bad: bad % 900_000 }
  totals = Totals { ..earlier, good: max(earlier.good + step, 0) }
  greatest = Surprise(last % 900)
  plain = List
    .filled_by(2 * greatest + 1, k => Surprise(k - greatest))
    .map(surprise => (surprise, i32(totals.change(surprise) - earlier.change(surprise))))
  expect totals.drifts_from(earlier, -greatest, greatest).sorted() == plain.filter(it => it.1 != 0)
}
