import ./chance { reach }

test "interpolating misses no entrant's chance by more than the bound" {
  for k in 0..spacing {
    expect weights.sum(row => Int(row[k]).abs()) < 3 << (weight_bits - 1)

    // Past these leads, all of the chances that go into an estimate are the same.
    for lead in -reach - taps * spacing..=reach + taps * spacing {
      var total = 0
      for t in 0..taps {
        total += weights[t][k] * chance.of_winning(lead + (t - 2) * spacing)
      }

      expect (total - (chance.of_winning(lead + k) << weight_bits)).abs()
        <= error_per_entrant << weight_bits
    }
  }
}

// `crowd` entrants have each of these ratings.
fn field_of(ratings: [i16], crowd: Size) -> Field {
  Field.of(ratings.flat_map(rating => List.filled(crowd, Rating(rating / 16))))
}

type Few = List<i16> where 1 <= it.size <= 5

test "every estimate is within the error of the exact place" (ratings: Few, crowd: u8) {
  curve = Curve.of(field_of(ratings, 1 + 9 * Int(crowd)))
  for k in 0..curve.estimates.size by 7 {
    miss = (Int(curve.estimates[k]) << curve.shift) - curve.field.expected_place(curve.top - k)
    expect miss.abs() <= Int(curve.error) << curve.shift
  }
}

test "any guess is settled as exact sums would" (ratings: Few, crowd: u8, guess: Surprise) {
  field = field_of(ratings, 1 + Int(crowd))
  curve = Curve.of(field)
  for drawn in ratings {
    rating = Rating(drawn / 16)
    for place in [2, field.size + 1, 2 * field.size].map(place => HalfPlaces(place)) {
      exact = exact_surprise(field, rating, place, rating, 64)
      var surprises = [guess, exact - 1, exact, exact + 1], missed = List<Surprise>()
      wrong = surprises.filter(surprise => surprise != exact)
      curve.settle([rating; 4], [place; 4], edit surprises, (_, was) => { missed.push(was) })
      expect surprises == [exact; 4] and missed == wrong
    }
  }
}
