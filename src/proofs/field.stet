// Why sums over a histogram's bins equal sums over its entrants.
part of field

// A list of entrants that has these counts.
spec fn spread(counts: [u32], lowest: Rating) -> [Rating] {
  if counts.size == 0 { return [] }
  rating = Rating(min(lowest + counts.size - 1, Rating.max_value()))
  spread(counts[..counts.size - 1], lowest) + copies(rating, counts[counts.size - 1])
}

spec fn copies(rating: Rating, count: Int) -> [Rating] {
  claim result.size == max(count, 0) and result.all(it => it == rating)

  if count <= 0 { [] } else { copies(rating, count - 1) + [rating] }
}

proof fn spread_is_tallied(counts: [u32], lowest: Rating) {
  require lowest + counts.size - 1 <= Rating.max_value()
  claim spread(counts, lowest).size == counts.sum()
  claim every rating in spread(counts, lowest) { lowest <= rating < lowest + counts.size }
  claim is_tally(counts, lowest, spread(counts, lowest))

  if counts.size > 0 {
    last = counts.size - 1
    spread_is_tallied(counts[..last], lowest)
    (before, added) = (spread(counts[..last], lowest), copies(Rating(lowest + last), counts[last]))
    prove every k in 0..counts.size {
      counts[k] == how_many(before, lowest + k) + how_many(added, lowest + k)
    }
  }
}

proof fn one_bin(ratings: [Rating], bin: Int, lowest: Int, f: fn(Int) -> Int) {
  require lowest <= bin
  claim ratings.sum(r => if lowest <= r < bin + 1 { f(r) } else { 0 })
    == ratings.sum(r => if lowest <= r < bin { f(r) } else { 0 }) + how_many(ratings, bin) * f(bin)

  if ratings.size > 0 { one_bin(ratings[..ratings.size - 1], bin, lowest, f) }
}

// The sum of `f` over the ratings from `low` up to `high`.
spec fn within(ratings: [Rating], low: Int, high: Int, f: fn(Int) -> Int) -> Int {
  ratings.sum(r => if low <= r < high { f(r) } else { 0 })
}

proof fn bins_size(counts: [u32], lowest: Int, ratings: [Rating], start: Int, end: Int) {
  require is_tally(counts, lowest, ratings), 0 <= start <= end <= counts.size
  claim counts[start..end].sum() == ratings.count(r => lowest + start <= r < lowest + end)
  decreases end

  if start < end { bins_size(counts, lowest, ratings, start, end - 1) }
}

proof fn tally_size(counts: [u32], lowest: Int, ratings: [Rating]) {
  require is_tally(counts, lowest, ratings), ratings.all(r => lowest <= r < lowest + counts.size)
  claim counts.sum() == ratings.size

  bins_size(counts, lowest, ratings, 0, counts.size)
}

// The sum of the first `end` counts, each times its chance.
spec fn products(counts: [u32], chances: [u32], end: Int) -> Int {
  if not (0 < end <= min(counts.size, chances.size)) { return 0 }
  products(counts, chances, end - 1) + counts[end - 1] * chances[end - 1]
}

proof fn products_are_small(counts: [u32], chances: [u32]) {
  require counts.size == chances.size, chances.all(it => it <= chance.certain)
  claim every end in 0..=counts.size {
    0 <= products(counts, chances, end) <= counts.sum() * chance.certain
  }

  prove every end in 0..counts.size + 1 {
    0 <= products(counts, chances, end) <= counts[..end].sum() * chance.certain
  }
}

// The chances of the entrants in the bins from `start` up to `end`, where bin 0 has this lead.
spec fn bin_chances(counts: [u32], lead: Int, start: Int, end: Int) -> Int {
  if not (0 <= start < end <= counts.size) { return 0 }
  bin_chances(counts, lead, start, end - 1) + counts[end - 1] * chance.at(lead + end - 1)
}

proof fn products_of_run(counts: [u32], chances: [u32], lead: Int, start: Int, end: Int) {
  require 0 <= start <= end <= counts.size, chances.size == end - start
  require every k in 0..chances.size { chances[k] == chance.at(lead + start + k) }
  claim products(counts[start..end], chances, end - start) == bin_chances(counts, lead, start, end)
}

proof fn chances_by_bins(
  counts: [u32],
  lowest: Int,
  ratings: [Rating],
  rating: Int,
  start: Int,
  end: Int,
) {
  require is_tally(counts, lowest, ratings), 0 <= start <= end <= counts.size
  claim bin_chances(counts, lowest - rating, start, end)
    == within(ratings, lowest + start, lowest + end, r => chance.at(r - rating))
  decreases end

  if start < end {
    chances_by_bins(counts, lowest, ratings, rating, start, end - 1)
    one_bin(ratings, lowest + end - 1, lowest + start, r => chance.at(r - rating))
  }
}

proof fn place_by_bins(
  counts: [u32],
  lowest: Int,
  ratings: [Rating],
  rating: Int,
  start: Int,
  end: Int,
) {
  require is_tally(counts, lowest, ratings), ratings.all(r => lowest <= r < lowest + counts.size)
  require 0 <= start <= end <= counts.size
  require start == 0 or lowest + start - rating <= -reach
  require end == counts.size or lowest + end - rating >= reach
  claim place_among(ratings, rating)
    == one_place / 2
      + bin_chances(counts, lowest - rating, start, end)
      + counts[end..].sum(count => Int(count)) * chance.certain
  claim counts[start..end].sum() <= ratings.size

  chances_by_bins(counts, lowest, ratings, rating, start, end)
  bins_size(counts, lowest, ratings, start, end)
  bins_size(counts, lowest, ratings, end, counts.size)
}

spec fn is_narrow_tally(counts: [i16], lowest: Int, ratings: [Rating]) -> Bool {
  counts.size % 32 == 0
    and ratings.size * chance.greatest_bend < 1 << 31
    and ratings.all(r => lowest <= r < lowest + counts.size)
    and every k in 0..counts.size { counts[k] == how_many(ratings, lowest + k) }
}

// The sum of the first `end` counts, each times its bend.
spec fn bent(counts: [i16], bends: [i16], end: Int) -> Int {
  if not (0 < end <= min(counts.size, bends.size)) { return 0 }
  bent(counts, bends, end - 1) + counts[end - 1] * bends[end - 1]
}

proof fn bent_is_small(counts: [i16], bends: [i16], end: Int) {
  require 0 <= end <= counts.size, counts.size == bends.size, counts.all(count => count >= 0)
  require bends.all(bend => -chance.greatest_bend <= bend <= chance.greatest_bend)
  claim bent(counts, bends, end).abs() <= counts[..end].sum() * chance.greatest_bend

  if end > 0 { bent_is_small(counts, bends, end - 1) }
}

proof fn bends_by_bins(
  counts: [i16],
  lowest: Int,
  ratings: [Rating],
  base: Int,
  bends: [i16],
  end: Int,
) {
  require is_narrow_tally(counts, lowest, ratings),
    bends.size == counts.size,
    0 <= end <= counts.size
  require every k in 0..bends.size { bends[k] == chance.bend_at(lowest + k - base) }
  claim bent(counts, bends, end)
    == within(ratings, lowest, lowest + end, r => chance.bend_at(r - base))
  claim counts[..end].sum() == ratings.count(r => lowest <= r < lowest + end)

  if end > 0 {
    bends_by_bins(counts, lowest, ratings, base, bends, end - 1)
    one_bin(ratings, lowest + end - 1, lowest, r => chance.bend_at(r - base))
  }
}

proof fn third_difference(ratings: [Rating], rating: Int) {
  claim place_among(ratings, rating)
    == place_among(ratings, rating + 3 * spacing)
      + 3 * (place_among(ratings, rating + spacing) - place_among(ratings, rating + 2 * spacing))
      + ratings.sum(r => chance.bend_at(r - (rating + 3 * spacing)))

  if ratings.size > 0 { third_difference(ratings[..ratings.size - 1], rating) }
}

proof fn place_by_bends(counts: [i16], lowest: Int, ratings: [Rating], rating: Int, bends: [i16]) {
  require is_narrow_tally(counts, lowest, ratings), bends.size == counts.size
  require every k in 0..bends.size {
    bends[k] == chance.bend_at(lowest + k - (rating + 3 * spacing))
  }

  claim place_among(ratings, rating)
    == place_among(ratings, rating + 3 * spacing)
      + 3 * (place_among(ratings, rating + spacing) - place_among(ratings, rating + 2 * spacing))
      + bent(counts, bends, counts.size)
  claim counts.sum() <= ratings.size and counts.all(count => count >= 0)

  bends_by_bins(counts, lowest, ratings, rating + 3 * spacing, bends, counts.size)
  third_difference(ratings, rating)
}

// A higher rating never expects a worse place.
pub proof fn place_falls(entrants: [Rating], rating: Int, higher: Int) {
  require rating <= higher
  claim place_among(entrants, higher) <= place_among(entrants, rating)
}

// An entrant expects a real place, and with one more point would expect a better one.
pub proof fn own_place(entrants: [Rating], index: Int) {
  require 0 <= index < entrants.size
  claim one_place <= place_among(entrants, entrants[index]) <= entrants.size * one_place
  claim place_among(entrants, entrants[index] + 1) < place_among(entrants, entrants[index])
}
