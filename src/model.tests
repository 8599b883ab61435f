// The plain version, written from README.md. It shares no code with the program: it has no
// histograms, no links between contests, no threads and nothing saved.

// A lower place is better, and equal places tie.
pub data Entrant { rating: Int, place: Int }

const unit = 16_777_216

fn chance_to_beat(rating: Int, rival: Int) -> Int {
  exact = F64(unit) / (1.0 + F64(10).pow(F64(rival - rating) / 400.0))
  exact.round().to_int() else panic("a chance is small")
}

fn expected_place(entrants: [Entrant], rating: Int) -> Int {
  unit / 2 + entrants.sum(rival => chance_to_beat(rival.rating, rating))
}

fn performance(entrants: [Entrant], own: Entrant) -> Int {
  ahead = entrants.count(rival => rival.place < own.place)
  level = entrants.count(rival => rival.place == own.place)
  place = unit * ahead + unit * (level + 1) / 2
  product = i128(expected_place(entrants, own.rating)) * place
  var low = -100_000, high = 100_000
  while high - low > 1 {
    middle = low + (high - low) / 2
    expected = i128(expected_place(entrants, middle))
    if expected * expected >= product { low = middle } else { high = middle }
  }

  low
}

pub fn new_ratings(entrants: [Entrant]) -> List<Int> {
  surprises = entrants.map(own => performance(entrants, own) - own.rating)
  good = surprises.filter(surprise => surprise > 0).sum()
  bad = -surprises.filter(surprise => surprise < 0).sum()
  List.filled_by(entrants.size, i => {
    surprise = surprises[i]
    change = if surprise > 0 and good > bad {
      surprise * bad / good / 2
    } else if surprise < 0 and bad > good {
      surprise * good / bad / 2
    } else {
      surprise / 2
    }

    entrants[i].rating + change
  })
}
