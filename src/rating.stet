// The rating formula: what one contest does to its entrants' ratings.
import parallel
import ./field { Field, Rating, one_place }

pub const newcomer: Rating = 1500

// Twice the place that an entrant took, since a tie shares the mean of the places that it covers.
// The winner has 2, and two who tie behind the winner each have 5.
pub type HalfPlaces = u32

// A smaller contest isn't worth splitting among threads.
const large_contest = 2048

// Returns each entrant's rating after the contest.
pub fn rate(incoming: [Rating], places: [HalfPlaces]) -> List<Rating> {
  require incoming.size == places.size
  claim result.size == incoming.size

  // Students who enter with equal ratings and tie receive equal changes.
  claim every i in 0..incoming.size {
    every j in 0..incoming.size {
      if incoming[i] == incoming[j] and places[i] == places[j] { result[i] == result[j] }
    }
  }

  field = Field.of(incoming) else return []
  curve = Curve.of(field, incoming.size)
  surprises = for_each_entrant(incoming.size, i => curve.surprise(incoming[i], places[i]))
  totals = Totals.of(surprises)
  for_each_entrant(incoming.size, i => Rating(incoming[i] + totals.change(surprises[i])))
}

inline fn for_each_entrant<T>(count: Size, f: pure fn(Int) -> T) -> List<T> {
  if count < large_contest { List.filled_by(count, f) } else { parallel.filled_by(count, f) }
}

// places[k] is the expected place of the rating `top - k`.
type Curve { top: Int, places: List<Int> }

// The curve covers every performance that's possible, which is from the favorite's if they win to
// the outsider's if they come last.
fn Curve.of(field: Field, entrants: Size) -> Curve {
  best = target(field.expected_place(field.highest), 2)
  worst = target(field.expected_place(field.lowest), HalfPlaces(2 * entrants))
  var above = 256, below = 256
  while not is_ahead(field.expected_place(field.highest + above), best) { above *= 2 }
  while is_ahead(field.expected_place(field.lowest - below), worst) { below *= 2 }
  top = field.highest + above
  Curve { top, places: field.expected_places(top, field.lowest - below) }
}

// How far an entrant's performance was above their rating. A performance is the highest rating that
// isn't expected to finish ahead of the entrant's target.
fn Curve.surprise(self, rating: Rating, place: HalfPlaces) -> Int {
  aim = target(@places[@top - rating], place)
  performance = @top - @places.partition_point(expected => is_ahead(expected, aim))
  performance - rating
}

// The geometric mean of the expected place and the real one. It's kept squared, so that it's exact.
type Target { squared: i128 }

fn target(expected: Int, place: HalfPlaces) -> Target {
  Target { squared: i128(expected) * (Int(place) * (one_place / 2)) }
}

fn is_ahead(expected: Int, aim: Target) -> Bool { i128(expected) * expected < aim.squared }

// The sums of a contest's good surprises, and of its bad ones.
type Totals { good: Int, bad: Int }

fn Totals.of(surprises: [Int]) -> Totals {
  Totals { good: surprises.sum(it => max(it, 0)), bad: surprises.sum(it => max(-it, 0)) }
}

// Half of the surprise, rounded toward 0. Whichever side has the larger total is scaled down to the
// other's, so that ratings don't inflate. Shifting everyone would do that too, but it could take
// points from the winner.
fn Totals.change(self, surprise: Int) -> Int {
  claim if @good >= 0 and @bad >= 0 { min(surprise, 0) <= 2 * result <= max(surprise, 0) }

  if surprise == 0 { return 0 }
  own_side = if surprise > 0 { @good } else { @bad }
  surprise * min(@good, @bad) / (2 * own_side)
}
