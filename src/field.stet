// The place that a rating is expected to take in a contest, from a histogram of the entrants'
// ratings. The work depends on how far apart the ratings are, and not on how many entrants.
part proofs/field

import ./chance { reach, spacing }

pub type Rating = i32

// Expected places are fixed-point numbers, and this stands for one place.
pub const one_place = chance.certain

// Looking up one rating's chance takes about as long as this many bins do in vector registers.
const bins_per_lookup = 8

// counts[k] entrants have the rating `lowest + k`. If nearly all would be 0, the ratings are
// listed.
type Histogram = counts(List<u32>) | listed(List<Rating>)

// With no more entrants than this, twice a place fits in 32 bits, and no sum of chances wraps.
pub const most_entrants = (1 << 31) - 1
type Headcount = Int where 0 <= it <= most_entrants

// The entrants of a contest. Only proofs have the list of their ratings.
pub type Field {
  histogram: Histogram,
  pub readonly size: Headcount,
  pub readonly lowest: Rating,
  pub readonly highest: Rating,
  pub readonly entrants: ProofOnly<List<Rating>>,
}
  claim @entrants.size == @size and @lowest <= @highest
  claim every rating in @entrants { @lowest <= rating <= @highest }
  claim match @histogram {
    :counts(counts) =>
      counts.size == @highest - @lowest + 1 and is_tally(counts, @lowest, @entrants)
    :listed(ratings) => ratings == @entrants
  }

pub spec fn is_tally(counts: [u32], lowest: Int, ratings: [Rating]) -> Bool {
  every k in 0..counts.size { counts[k] == how_many(ratings, lowest + k) }
}

pub spec fn how_many(ratings: [Rating], wanted: Int) -> Int {
  ratings.count(rating => rating == wanted)
}

// Step 2 of the formula: half a place, plus each entrant's chance of beating this rating.
pub spec fn place_among(entrants: [Rating], rating: Int) -> Int {
  one_place / 2 + entrants.sum(rival => chance.at(rival - rating))
}

pub fn Field.of(ratings: [Rating]) -> Field {
  require not ratings.is_empty()
  claim result.entrants == ratings

  (lowest, highest) = extremes(ratings)
  span = Int(highest) - lowest + 1
  if ratings.size * bins_per_lookup < span {
    return Field {
      histogram: :listed(ratings),
      size: ratings.size,
      lowest,
      highest,
      entrants: proof_only(ratings),
    }
  }

  var counts = List<u32>.filled(span, 0)
  count_in(edit counts, lowest, ratings)
  Field {
    histogram: :counts(counts),
    size: ratings.size,
    lowest,
    highest,
    entrants: proof_only(ratings),
  }
}

inline fn count_in(edit counts: [u32], lowest: Rating, ratings: [Rating]) {
  claim every k in 0..counts.size { counts[k] == (old counts)[k] + how_many(ratings, lowest + k) }

  for rating in ratings { counts[Int(rating) - lowest] += 1 }
}

// The field of all the parts' entrants. Threads can count a part each.
pub fn Field.join(take parts: List<Field>) -> Field {
  require not parts.is_empty()
  claim result.entrants == (old parts).flat_map(part => part.entrants)

  if parts.size == 1 { return parts.remove(0) }
  var lowest = parts[0].lowest, highest = parts[0].highest
  for part in parts {
    (lowest, highest) = (min(lowest, part.lowest), max(highest, part.highest))
  }

  var counts = List<u32>.filled(Int(highest) - lowest + 1, 0)
  for at, part in parts {
    invariant parts[..at].flat_map(it => it.entrants).size == parts[..at].sum(it => it.size)

    match part.histogram {
      :counts(more) => add_counts(edit counts[Int(part.lowest) - lowest..][..more.size], more)
      :listed(ratings) => count_in(edit counts, lowest, ratings)
    }
  }

  spec entrants = parts.flat_map(part => part.entrants)
  Field {
    histogram: :counts(counts),
    size: parts.sum(part => part.size),
    lowest,
    highest,
    entrants: proof_only(entrants),
  }
}

// counts[k] entrants have the rating `lowest + k`.
pub fn Field.counts(self) -> List<u32> {
  claim result.size == @highest - @lowest + 1 and is_tally(result, @lowest, @entrants)

  match @histogram {
    :counts(counts) => counts
    :listed(ratings) => {
      var counts = List<u32>.filled(Int(@highest) - @lowest + 1, 0)
      count_in(edit counts, @lowest, ratings)
      counts
    }
  }
}

// Returns none if there are no such ratings.
pub simd fn Field.of_counts(lowest: Rating, take counts: List<u32>) -> Field? {
  claim if result is some(field) {
    field.lowest == lowest
      and field.highest == lowest + (old counts).size - 1
      and is_tally(old counts, lowest, field.entrants)
  }

  highest = try Rating.of(lowest + counts.size - 1)
  if counts.is_empty() or counts.size > 1 << 30 { return none }
  var size = 0
  for at, count in counts {
    invariant size == counts[..at].sum() and 0 <= size <= at << 32

    size = size +% count
  }

  spec entrants = spread(counts, lowest)
  proof spread_is_tallied(counts, lowest)
  Field {
    histogram: :counts(counts),
    size: try Headcount.of(size),
    lowest,
    highest,
    entrants: proof_only(entrants),
  }
}

// The field once an entrant has gone from the first rating of each pair to the second. Nobody may
// be left at `lowest` or `highest`. Returns none if there's no such entrant.
pub fn Field.moved(self, moves: [(Rating, Rating)]) -> Field? {
  claim if result is some(field) {
    field.size == @size and every rating: Rating {
      how_many(field.entrants, rating) == how_many(@entrants, rating) + gain(moves, rating)
    }
  }

  var lowest = @lowest, highest = @highest
  for (_, to) in moves { (lowest, highest) = (min(lowest, to), max(highest, to)) }
  var counts = List<u32>.filled(Int(@lowest) - lowest, 0)
  counts.append(@counts())
  counts.grow_to(Int(highest) - lowest + 1, 0)
  prove every k in 0..counts.size { counts[k] == how_many(@entrants, lowest + k) }
  proof tally_size(counts, lowest, @entrants)
  for at, (from, to) in moves {
    invariant counts.size == highest - lowest + 1 and counts.sum() == @size
    invariant every k in 0..counts.size {
      counts[k] == how_many(@entrants, lowest + k) + gain(moves[..at], lowest + k)
    }

    invariant every move in moves[..at] { lowest <= move.0 <= highest }

    edit count = counts.get(Int(from) - lowest) else return none
    count = try count.checked_sub(1)
    counts[Int(to) - lowest] += 1
  }

  spec entrants = spread(counts, lowest)
  proof spread_is_tallied(counts, lowest)
  prove every rating: Rating {
    how_many(entrants, rating) == how_many(@entrants, rating) + gain(moves, rating)
  }

  Field { histogram: :counts(counts), size: @size, lowest, highest, entrants: proof_only(entrants) }
}

// How many more entrants have this rating after the moves.
pub spec fn gain(moves: [(Rating, Rating)], rating: Int) -> Int {
  moves.count(move => move.1 == rating) - moves.count(move => move.0 == rating)
}

// Half a place, plus each entrant's chance of beating this rating. An entrant has an even chance
// against their own rating, so for them it comes to 1 plus the rivals who are expected to be ahead.
pub fn Field.expected_place(self, rating: Int) -> Int {
  claim result == place_among(@entrants, rating)

  one_place / 2 + match @histogram {
    :listed(ratings) => ratings.sum(rival => chance.of_winning(rival - rating))
    :counts(counts) => {
      // The bins before these have no chance, and those after them are certain to win.
      start = (rating - reach - @lowest).clamp(0, counts.size)
      end = (rating + reach - @lowest).clamp(start, counts.size)
      certain = counts[end..].sum(count => Int(count)) * chance.certain
      proof place_by_bins(counts, @lowest, @entrants, rating, start, end)
      if start == end { return one_place / 2 + certain }
      chances = chance.run_from(@lowest + start - rating, end - start)
      proof products_of_run(counts, chances, @lowest - rating, start, end)
      certain + weighted_sum(counts[start..end], chances)
    }
  }
}

// The expected places of that many ratings, from `top` down, with `spacing` between them. Each
// follows from the three before and a sum of bends, which takes a quarter of the time.
pub fn Field.expected_places(self, top: Int, count: Size) -> List<Int> {
  claim result.size == count
  claim every k in 0..count { result[k] == place_among(@entrants, top - k * spacing) }

  narrow = @narrow_counts()
  var places = List<Int>()
  for k in 0..count {
    invariant places.size == k

    lead = @lowest - (top - (k - 3) * spacing)
    if k >= 3 and not narrow.is_empty() and chance.bends_from(lead, narrow.size) is some(bends) {
      proof place_by_bends(narrow, @lowest, @entrants, top - k * spacing, bends)
      places.push(places[k - 3] + 3 * (places[k - 1] - places[k - 2]) + bend_sum(narrow, bends))
    } else {
      places.push(@expected_place(top - k * spacing))
    }
  }

  places
}

// The counts in 16 bits, and then zeros. It's empty if they or a sum of bends might not fit.
simd fn Field.narrow_counts(self) -> List<i16> {
  claim result.is_empty() or is_narrow_tally(result, @lowest, @entrants)

  :counts(counts) = @histogram else return []
  var narrow = List<i16>.filled(counts.size.round_up(32), 0), greatest: u32 = 0
  for k, count in counts {
    invariant every j in 0..k { counts[j] <= greatest and narrow[j] == i16.wrap(counts[j]) }

    (narrow[k], greatest) = (i16.wrap(count), max(greatest, count))
  }

  if greatest < 1 << 15 and @size * chance.greatest_bend < 1 << 31 { narrow } else { [] }
}

simd fn bend_sum(counts: [i16], bends: [i16]) -> Int {
  require counts.size == bends.size
  proved require counts.size % 32 == 0 and counts.all(count => count >= 0)
  proved require counts.sum() * chance.greatest_bend < 1 << 31
  proved require bends.all(bend => -chance.greatest_bend <= bend <= chance.greatest_bend)
  claim result == bent(counts, bends, counts.size)

  var sums = [i32(0); 16]
  spec var done = 0
  for at in 0..counts.size - 31 by 32 {
    invariant (sums.sum() - bent(counts, bends, at)) % (1 << 32) == 0 and done == at

    for k in 0..16 {
      invariant (sums.sum() - bent(counts, bends, at + 2 * k)) % (1 << 32) == 0

      (even, odd) = (at + 2 * k, at + 2 * k + 1)
      sums[k] =
        sums[k] +% (i32(counts[even]) *% i32(bends[even]) +% i32(counts[odd]) *% i32(bends[odd]))
    }

    spec done += 32
  }

  var sum: i32 = 0
  for k in 0..16 {
    invariant (sum - sums[..k].sum()) % (1 << 32) == 0

    sum = sum +% sums[k]
  }

  proof bent_is_small(counts, bends, counts.size)
  sum
}

// The least and the greatest of some numbers.
pub simd fn extremes(values: [i32]) -> (i32, i32) {
  claim every value in values { result.0 <= value <= result.1 }

  var least = i32.max_value(), greatest = i32.min_value()
  for value in values {
    (least, greatest) = (min(least, value), max(greatest, value))
  }

  (least, greatest)
}

simd fn add_counts(edit counts: [u32], more: [u32]) {
  require counts.size == more.size
  claim every k in 0..counts.size { counts[k] == (old counts)[k] + more[k] }

  for k in 0..counts.size { counts[k] += more[k] }
}

simd fn weighted_sum(counts: [u32], chances: [u32]) -> Int {
  require counts.size == chances.size
  proved require counts.sum() <= most_entrants and chances.all(it => it <= chance.certain)
  claim result == products(counts, chances, counts.size)

  var sums = [u64(0); 16], at = 0
  proof products_are_small(counts, chances)
  while at + 16 <= counts.size {
    invariant 0 <= at <= counts.size and sums.sum() == products(counts, chances, at)

    for k in 0..16 {
      invariant sums.sum() == products(counts, chances, at + k)

      sums[k] = sums[k] +% u64(counts[at + k]) * u64(chances[at + k])
    }

    at += 16
  }

  var sum: u64 = 0
  for k in 0..16 {
    invariant sum == sums[..k].sum()

    sum = sum +% sums[k]
  }

  for k in at..counts.size {
    invariant sum == products(counts, chances, k)

    sum = sum +% u64(counts[k]) * u64(chances[k])
  }

  Int(sum)
}
