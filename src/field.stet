// The place that a rating is expected to take in a contest, from a histogram of the entrants'
// ratings. The work depends on how far apart the ratings are, and not on how many entrants.
import ./chance { reach, spacing }

pub type Rating = i32

// Expected places are fixed-point numbers, and this stands for one place.
pub const one_place = chance.certain

// Looking up one rating's chance takes about as long as this many bins do in vector registers.
const bins_per_lookup = 8

// counts[k] entrants have the rating `lowest + k`. If nearly all would be 0, the ratings are
// listed.
type Histogram = counts(List<u32>) | listed(List<Rating>)

// The entrants of a contest.
pub type Field {
  histogram: Histogram,
  pub readonly size: Size,
  pub readonly lowest: Rating,
  pub readonly highest: Rating,
}

pub fn Field.of(ratings: [Rating]) -> Field {
  require not ratings.is_empty()

  (lowest, highest) = extremes(ratings)
  span = Int(highest) - lowest + 1
  if ratings.size * bins_per_lookup < span {
    return Field { histogram: :listed(ratings), size: ratings.size, lowest, highest }
  }

  var counts = List<u32>.filled(span, 0)
  for rating in ratings { counts[Int(rating) - lowest] += 1 }
  Field { histogram: :counts(counts), size: ratings.size, lowest, highest }
}

// The field of all the parts' entrants. Threads can count a part each.
pub fn Field.join(take parts: List<Field>) -> Field {
  require not parts.is_empty()

  if parts.size == 1 { return parts.remove(0) }
  var lowest = parts[0].lowest, highest = parts[0].highest
  for part in parts {
    (lowest, highest) = (min(lowest, part.lowest), max(highest, part.highest))
  }

  var counts = List<u32>.filled(Int(highest) - lowest + 1, 0)
  for part in parts {
    match part.histogram {
      :counts(more) => add_counts(edit counts[Int(part.lowest) - lowest..][..more.size], more)
      :listed(ratings) => for rating in ratings { counts[Int(rating) - lowest] += 1 }
    }
  }

  Field { histogram: :counts(counts), size: parts.sum(part => part.size), lowest, highest }
}

// counts[k] entrants have the rating `lowest + k`.
pub fn Field.counts(self) -> List<u32> {
  match @histogram {
    :counts(counts) => counts
    :listed(ratings) => {
      var counts = List<u32>.filled(Int(@highest) - @lowest + 1, 0)
      for rating in ratings { counts[Int(rating) - @lowest] += 1 }
      counts
    }
  }
}

// Returns none if there are no such ratings.
pub simd fn Field.of_counts(lowest: Rating, take counts: List<u32>) -> Field? {
  highest = try Rating.of(lowest + counts.size - 1)
  var size = 0
  for count in counts { size = size +% count }
  if counts.is_empty() { return none }
  Field { histogram: :counts(counts), size: try Size.of(size), lowest, highest }
}

// The field once an entrant has gone from the first rating of each pair to the second. Nobody may
// be left at `lowest` or `highest`. Returns none if there's no such entrant.
pub fn Field.moved(self, moves: [(Rating, Rating)]) -> Field? {
  var lowest = @lowest, highest = @highest
  for (_, to) in moves { (lowest, highest) = (min(lowest, to), max(highest, to)) }
  var counts = List<u32>.filled(Int(@lowest) - lowest, 0)
  counts.append(@counts())
  counts.grow_to(Int(highest) - lowest + 1, 0)
  for (from, to) in moves {
    edit count = counts.get(Int(from) - lowest) else return none
    count = try count.checked_sub(1)
    counts[Int(to) - lowest] += 1
  }

  Field { histogram: :counts(counts), size: @size, lowest, highest }
}

// Half a place, plus each entrant's chance of beating this rating. An entrant has an even chance
// against their own rating, so for them it comes to 1 plus the rivals who are expected to be ahead.
pub fn Field.expected_place(self, rating: Int) -> Int {
  one_place / 2 + match @histogram {
    :listed(ratings) => ratings.sum(rival => chance.of_winning(rival - rating))
    :counts(counts) => {
      // The bins before these have no chance, and those after them are certain to win.
      start = (rating - reach - @lowest).clamp(0, counts.size)
      end = (rating + reach - @lowest).clamp(start, counts.size)
      certain = counts[end..].sum(count => Int(count)) * chance.certain
      if start == end { return one_place / 2 + certain }
      certain
        + weighted_sum(counts[start..end], chance.run_from(@lowest + start - rating, end - start))
    }
  }
}

// The expected places of that many ratings, from `top` down, with `spacing` between them. Each
// follows from the three before and a sum of bends, which takes a quarter of the time.
pub fn Field.expected_places(self, top: Int, count: Size) -> List<Int> {
  narrow = @narrow_counts()
  var places = List<Int>()
  for k in 0..count {
    lead = @lowest - (top - (k - 3) * spacing)
    if k >= 3 and not narrow.is_empty() and chance.bends_from(lead, narrow.size) is some(bends) {
      places.push(places[k - 3] + 3 * (places[k - 1] - places[k - 2]) + bend_sum(narrow, bends))
    } else {
      places.push(@expected_place(top - k * spacing))
    }
  }

  places
}

// The counts in 16 bits, and then zeros. It's empty if they or a sum of bends might not fit.
simd fn Field.narrow_counts(self) -> List<i16> {
  :counts(counts) = @histogram else return []
  var narrow = List<i16>.filled(counts.size.round_up(32), 0), greatest: u32 = 0
  for k, count in counts {
    (narrow[k], greatest) = (i16.wrap(count), max(greatest, count))
  }

  if greatest < 1 << 15 and @size * chance.greatest_bend < 1 << 31 { narrow } else { [] }
}

simd fn bend_sum(counts: [i16], bends: [i16]) -> Int {
  require counts.size == bends.size

  var sums = [i32(0); 16]
  for at in 0..counts.size - 31 by 32 {
    for k in 0..16 {
      (even, odd) = (at + 2 * k, at + 2 * k + 1)
      sums[k] =
        sums[k] +% (i32(counts[even]) *% i32(bends[even]) +% i32(counts[odd]) *% i32(bends[odd]))
    }
  }

  var sum: i32 = 0
  for k in 0..16 { sum = sum +% sums[k] }
  sum
}

// The least and the greatest of some numbers.
pub simd fn extremes(values: [i32]) -> (i32, i32) {
  var least = i32.max_value(), greatest = i32.min_value()
  for value in values {
    (least, greatest) = (min(least, value), max(greatest, value))
  }

  (least, greatest)
}

simd fn add_counts(edit counts: [u32], more: [u32]) {
  require counts.size == more.size

  for k in 0..counts.size { counts[k] += more[k] }
}

// Fewer than 2^32 entrants add at most 2^24 each, so no sum wraps.
simd fn weighted_sum(counts: [u32], chances: [u32]) -> Int {
  require counts.size == chances.size

  var sums = [u64(0); 16], at = 0
  while at + 16 <= counts.size {
    for k in 0..16 {
      sums[k] = sums[k] +% u64(counts[at + k]) * u64(chances[at + k])
    }

    at += 16
  }

  var sum: u64 = 0
  for k in 0..16 { sum = sum +% sums[k] }
  for k in at..counts.size { sum = sum +% u64(counts[k]) * u64(chances[k]) }
  Int(sum)
}
