// The place that a rating is expected to take in a contest, from a histogram of the entrants'
// ratings. The work depends on how many different ratings there are, and not on how many entrants.
import ./chance { run_size }

pub type Rating = i32

// Expected places are fixed-point numbers, and this stands for one place.
pub const one_place = chance.certain

// About how many multiplications make it worth waking another thread.
const work_per_pass = 1 << 17

data Bin { rating: Rating, count: u32 }

// The entrants of a contest. Only the ratings that somebody has get a bin.
pub type Field { bins: List<Bin>, pub readonly lowest: Rating, pub readonly highest: Rating }

// Returns none if there are no entrants.
pub fn Field.of(ratings: [Rating]) -> Field? {
  lowest = try ratings.min()
  highest = try ratings.max()
  var counts = List<u32>.filled(Int(highest) - lowest + 1, 0)
  for rating in ratings { counts[Int(rating) - lowest] += 1 }

  var bins = List<Bin>()
  for offset, count in counts {
    if count > 0 { bins.push(Bin { rating: Rating(lowest + offset), count }) }
  }

  Field { bins, lowest, highest }
}

// Half a place, plus each entrant's chance of beating this rating. An entrant has an even chance
// against their own rating, so for them it comes to 1 plus the rivals who are expected to be ahead.
pub fn Field.expected_place(self, rating: Int) -> Int {
  one_place / 2 + @bins.sum(bin => bin.count * chance.of_winning(bin.rating - rating))
}

// The expected places of `top`, `top - 1` and so on, at least as far as `bottom`. They never fall.
// A large field is split among threads.
pub fn Field.expected_places(self, top: Int, bottom: Int) -> List<Int> {
  require bottom <= top

  var places = List.filled((top - bottom + 1).round_up(run_size), 0)
  pass_size = work_per_pass.ceil_div(@bins.size).round_up(run_size)
  places.parallel_chunks(pass_size, (start, edit part) => fill(edit part, @bins, top - start))
  places
}

// The hot loop. A run of ratings is summed side by side, in vector registers.
simd fn fill(edit places: [Int], bins: [Bin], top: Int) {
  for start in 0..places.size by run_size {
    var sums = [u64(one_place / 2); run_size]
    for bin in bins {
      chances = chance.run_from(bin.rating - (top - start))

      // Fewer than 2^32 entrants add at most 2^24 each, so this never wraps.
      for k in 0..run_size { sums[k] = sums[k] +% u64(bin.count) * u64(chances[k]) }
    }

    for k in 0..run_size { places[start + k] = Int(sums[k]) }
  }
}
