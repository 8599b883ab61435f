import random
import ./chance { reach }

test "interpolating misses no entrant's chance by more than the bound" {
  for k in 0..spacing {
    expect weights.sum(row => Int(row[k]).abs()) < 3 << (weight_bits - 1)

    // Past these leads, all of the chances that go into an estimate are the same.
    for lead in -reach - taps * spacing..=reach + taps * spacing {
      var total = 0
      for t in 0..taps {
        total += weights[t][k] * chance.of_winning(lead + (t - 2) * spacing)
      }

      expect (total - (chance.of_winning(lead + k) << weight_bits)).abs()
        <= error_per_entrant << weight_bits
    }
  }
}

// `crowd` entrants have each of these ratings.
fn field_of(ratings: [i16], crowd: Size) -> Field {
  Field.of(ratings.flat_map(rating => List.filled(crowd, Rating(rating / 16))))
}

type Few = List<i16> where 1 <= it.size <= 5

test "every estimate is within the error of the exact place" (ratings: Few, crowd: u8) {
  curve = Curve.of(field_of(ratings, 1 + 9 * Int(crowd)))
  for k in 0..curve.estimates.size by 7 {
    miss = (Int(curve.estimates[k]) << curve.shift) - curve.field.expected_place(curve.top - k)
    expect miss.abs() <= Int(curve.error) << curve.shift
  }
}

test "any guess is settled as exact sums would" (ratings: Few, crowd: u8, guess: Surprise) {
  field = field_of(ratings, 1 + Int(crowd))
  curve = Curve.of(field)
  for drawn in ratings {
    rating = Rating(drawn / 16)
    for place in [2, field.size + 1, 2 * field.size].map(place => HalfPlaces(place)) {
      exact = exact_surprise(field, rating, place, rating, 64)
      for near in [guess % 10_000, exact - 1, exact, exact + 1] {
        expect curve.surprise(rating, place, near) == exact
      }
    }
  }
}

test "a surprise stands unless the curve moves by as much as its fragility allows for" (seed: u64) {
  var rng = random.new(seed)
  size = 300 + rng.below(3000)
  incoming = List.filled_by(size, _ => Rating(1000 + rng.below(500) + rng.below(500)))
  places = List.filled_by(size, _ => HalfPlaces(2 + rng.below(2 * size - 1)))
  curve = Curve.of(Field.of(incoming))
  var surprises = List<Surprise>.filled(size, 0), moved = copy incoming
  fragile = curve.survey(curve.guide(), 0, incoming, places, edit surprises)
  for at in 0..size by 1 + size / 20 {
    expect surprises[at] == exact_surprise(curve.field, incoming[at], places[at], incoming[at], 64)
  }

  for _ in 0..1 << rng.below(6) { moved[rng.below(size)] += Rating(rng.below(4) - 1) }
  after = Curve.from(Field.of(moved), curve.top, curve.sums.size)
  level = after.level_from(curve.sums) else return
  risky = Set.of(at_risk(fragile, level))
  for at, surprise in surprises {
    if not risky.has(at) {
      expect after.surprise(incoming[at], places[at], surprise) == surprise
    }
  }
}

test "a curve is still right for ratings and performances that it doesn't cover" {
  field = Field.of(List.filled_by(50, i => Rating(1000 + 20 * i)))
  curve = Curve.from(field, 1520, taps + 1)
  (rating, place) = (Rating(each(1000, 1456, 1457, 1520, 1521, 1980)), HalfPlaces(each(2, 51, 100)))
  expect curve.surprise(rating, place, 0) == exact_surprise(field, rating, place, rating, 64)
}
