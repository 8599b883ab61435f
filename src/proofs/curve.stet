// Why an estimate is within its error, and why a surprise that the estimates decide is exact.
part of curve

// How the estimates are scaled for a contest of this size.
spec fn shift_for(size: Int) -> Int {
  if 0 <= size <= field.most_entrants { max(size.bit_width() - 7, 0) } else { 0 }
}

spec fn unit_for(size: Int) -> Int {
  opaque

  claim result >= 1

  1 << shift_for(size)
}

spec fn per_half_place(size: Int) -> Int {
  opaque

  claim result >= 1

  1 << (24 - shift_for(size))
}

spec fn error_for(size: Int) -> Int {
  opaque

  ((error_per_entrant * size) >> shift_for(size)) + rounding_error
}

proof fn scale_fits(size: Int) {
  require 0 <= size <= field.most_entrants
  claim 0 <= shift_for(size) <= 24 and unit_for(size) * per_half_place(size) == one_place
  claim size + 1 <= 128 * unit_for(size)
  claim (size + 1) * per_half_place(size) <= 1 << 31 by { cases shift_for(size) }
  claim 4 <= error_for(size) < 1 << 9 by { cases shift_for(size) }
  claim (error_for(size) - 3) * unit_for(size) >= error_per_entrant * size by {
    cases shift_for(size)
  }
}

spec fn estimate_count(sums: [i32]) -> Int { (sums.size - taps + 1) * spacing }

spec fn weight(t: Int, k: Int) -> Int {
  opaque

  if 0 <= t < taps and 0 <= k < spacing { weights[t][k] } else { 0 }
}

// The first `count` terms of the estimate that's k ratings past sum `start + 2`.
spec fn blend(sums: [i32], start: Int, k: Int, count: Int) -> Int {
  if count <= 0 { return 0 }
  blend(sums, start, k, count - 1) + (sums.get(start + count - 1) else 0) * weight(count - 1, k)
}

spec fn estimate_at(sums: [i32], index: Int) -> Int {
  opaque

  claim result >= 0

  max(blend(sums, index / spacing, index % spacing, taps), 0) >> weight_bits
}

// The first `count` weights' sizes together.
spec fn heft(k: Int, count: Int) -> Int {
  if count <= 0 { 0 } else { heft(k, count - 1) + weight(count - 1, k).abs() }
}

spec fn weight_sum(k: Int) -> Int {
  weight(0, k) + weight(1, k) + weight(2, k) + weight(3, k) + weight(4, k) + weight(5, k)
}

proof fn weights_are_light(k: Int) {
  require 0 <= k < spacing
  claim heft(k, taps) < 3 << (weight_bits - 1)
  claim (weight_sum(k) - (1 << weight_bits)).abs() <= 8
}

proof fn term_is_small(value: Int, limit: Int, factor: Int) {
  require value.abs() <= limit
  claim (value * factor).abs() <= limit * factor.abs()
}

proof fn blend_is_small(sums: [i32], start: Int, k: Int, count: Int) {
  claim blend(sums, start, k, count).abs() <= (1 << 31) * heft(k, count)

  if count > 0 { blend_is_small(sums, start, k, count - 1) }
}

// No total wraps, whatever the sums are.
proof fn blend_step(sums: [i32], start: Int, k: Int, t: Int) {
  require 0 <= k < spacing, 0 <= t < taps, 0 <= start, start + t < sums.size
  claim blend(sums, start, k, t + 1) == blend(sums, start, k, t) + sums[start + t] * weights[t][k]
  claim blend(sums, start, k, t + 1).abs() < 3 << 60

  weights_are_light(k)
  blend_is_small(sums, start, k, t + 1)
}

// How far interpolating one entrant's chances is from the chance itself, in 2^-54ths.
spec fn miss(lead: Int, k: Int) -> Int {
  opaque

  weight(0, k) * chance.at(lead - 2 * spacing)
    + weight(1, k) * chance.at(lead - spacing)
    + weight(2, k) * chance.at(lead)
    + weight(3, k) * chance.at(lead + spacing)
    + weight(4, k) * chance.at(lead + 2 * spacing)
    + weight(5, k) * chance.at(lead + 3 * spacing)
    - (1 << weight_bits) * chance.at(lead + k)
}

// Past this lead, all of the chances that go into an estimate are the same.
const farthest_lead = chance.reach + 3 * spacing

// The build makes one of these, so it tries every case.
type Bound { holds: Bool }
  claim if @holds {
    every k in 0..spacing {
      every lead in -farthest_lead..farthest_lead {
        miss(lead, k).abs() <= error_per_entrant << weight_bits
      }
    }
  }

const bound = Bound { holds: misses_are_small() }

fn misses_are_small() -> Bool {
  claim if result {
    every k in 0..spacing {
      every lead in -farthest_lead..farthest_lead {
        miss(lead, k).abs() <= error_per_entrant << weight_bits
      }
    }
  }

  for k in 0..spacing {
    for lead in -farthest_lead..farthest_lead {
      invariant every other in -farthest_lead..lead {
        miss(other, k).abs() <= error_per_entrant << weight_bits
      }

      if miss_of(lead, k).abs() > error_per_entrant << weight_bits { return false }
    }
  }

  true
}

fn miss_of(lead: Int, k: Int) -> Int {
  claim result == miss(lead, k)

  weights[0][k] * chance.of_winning(lead - 2 * spacing)
    + weights[1][k] * chance.of_winning(lead - spacing)
    + weights[2][k] * chance.of_winning(lead)
    + weights[3][k] * chance.of_winning(lead + spacing)
    + weights[4][k] * chance.of_winning(lead + 2 * spacing)
    + weights[5][k] * chance.of_winning(lead + 3 * spacing)
    - (1 << weight_bits) * chance.of_winning(lead + k)
}

proof fn miss_is_small(lead: Int, k: Int) {
  require 0 <= k < spacing
  claim miss(lead, k).abs() <= error_per_entrant << weight_bits

  prove bound.holds

  weights_are_light(k)
  prove if lead <= -farthest_lead { miss(lead, k) == 0 }
}

// The estimate that exact sums would give for the rating `base - k`, in 2^-54ths.
spec fn exact_blend(entrants: [Rating], base: Int, k: Int) -> Int {
  weight(0, k) * place_among(entrants, base + 2 * spacing)
    + weight(1, k) * place_among(entrants, base + spacing)
    + weight(2, k) * place_among(entrants, base)
    + weight(3, k) * place_among(entrants, base - spacing)
    + weight(4, k) * place_among(entrants, base - 2 * spacing)
    + weight(5, k) * place_among(entrants, base - 3 * spacing)
}

proof fn misses_add_up(entrants: [Rating], base: Int, k: Int) {
  require 0 <= k < spacing
  claim (
    exact_blend(entrants, base, k) - (1 << weight_bits) * place_among(entrants, base - k)
  ).abs() <= entrants.size * (error_per_entrant << weight_bits) + 4 * one_place

  if entrants.size == 0 {} else {
    (rest, lead) = (entrants[..entrants.size - 1], entrants[entrants.size - 1] - base)
    misses_add_up(rest, base, k)
    miss_is_small(lead, k)
    prove exact_blend(entrants, base, k)
      == exact_blend(rest, base, k) + miss(lead, k) + (1 << weight_bits) * chance.at(lead + k)
  }
}

// The first `count` terms of `exact_blend`, where the first sum is for the rating `first`.
spec fn exact_terms(entrants: [Rating], first: Int, k: Int, count: Int) -> Int {
  if count <= 0 { return 0 }
  exact_terms(entrants, first, k, count - 1)
    + weight(count - 1, k) * place_among(entrants, first - (count - 1) * spacing)
}

proof fn scaling_loses_little(
  entrants: [Rating],
  first: Int,
  sums: [i32],
  start: Int,
  k: Int,
  count: Int,
  unit: Int,
) {
  require 0 <= count, 0 <= start, start + count <= sums.size
  require every t in 0..count {
    0 <= place_among(entrants, first - t * spacing) - unit * sums[start + t] <= unit
  }

  claim (exact_terms(entrants, first, k, count) - unit * blend(sums, start, k, count)).abs()
    <= unit * heft(k, count)

  if count > 0 {
    t = count - 1
    scaling_loses_little(entrants, first, sums, start, k, t, unit)
    term_is_small(
      place_among(entrants, first - t * spacing) - unit * sums[start + t],
      unit,
      weight(t, k),
    )
  }
}

proof fn errors_add_up(
  exact: Int,
  blended: Int,
  total: Int,
  unit: Int,
  size: Int,
  weight: Int,
  error: Int,
) {
  require unit >= 1, exact >= 0, size >= 0, (error - 3) * unit >= error_per_entrant * size
  require (blended - (1 << weight_bits) * exact).abs()
    <= size * (error_per_entrant << weight_bits) + 4 * one_place
  require (blended - unit * total).abs() <= unit * weight, weight < 3 << (weight_bits - 1)
  claim ((max(total, 0) >> weight_bits) - error) * unit
    <= exact
    <= ((max(total, 0) >> weight_bits) + error) * unit
}

proof fn estimate_is_near(entrants: [Rating], top: Int, sums: [i32], index: Int) {
  require entrants.size <= field.most_entrants, 0 <= index < estimate_count(sums)
  require every j in 0..sums.size {
    sums[j] == place_among(entrants, top + 2 * spacing - j * spacing) >> shift_for(entrants.size)
  }

  claim is_near(entrants, top - index, estimate_at(sums, index), error_for(entrants.size))

  (start, k, unit) = (index / spacing, index % spacing, unit_for(entrants.size))
  base = top - start * spacing
  first = base + 2 * spacing

  scaling_loses_little(entrants, first, sums, start, k, taps, unit)
  prove exact_terms(entrants, first, k, taps) == exact_blend(entrants, base, k) by {
    unfold exact_terms(entrants, first, k, taps) 7
  }

  misses_add_up(entrants, base, k)
  weights_are_light(k)
  errors_add_up(
    place_among(entrants, top - index),
    exact_blend(entrants, base, k),
    blend(sums, start, k, taps),
    unit,
    entrants.size,
    heft(k, taps),
    error_for(entrants.size),
  )
}

proof fn estimate_is_small(entrants: [Rating], rating: Int, estimate: Int) {
  require entrants.size <= field.most_entrants,
    is_near(entrants, rating, estimate, error_for(entrants.size))
  claim estimate <= most_estimate

  scale_fits(entrants.size)
}

spec fn is_decided(
  ahead_most: Int,
  behind_least: Int,
  own_least: Int,
  own_most: Int,
  scaled: Int,
) -> Bool {
  opaque

  2 * ahead_most * ahead_most < own_least * scaled
    and own_most * scaled <= 2 * behind_least * behind_least
}

proof fn square_rises(low: Int, high: Int) {
  require 0 <= low <= high
  claim low * low <= high * high
}

proof fn below_target(
  next: Int,
  most: Int,
  own: Int,
  least: Int,
  place: Int,
  unit: Int,
  per_half: Int,
) {
  require unit >= 1,
    unit * per_half == one_place,
    place >= 0,
    0 <= next <= most * unit,
    least * unit <= own
  require 2 * most * most < least * (place * per_half)
  claim next * next < own * place * (one_place / 2)

  scaling_keeps_order(2 * most * most, least * (place * per_half), unit * unit)
}

proof fn reaches_target(
  found: Int,
  least: Int,
  own: Int,
  most: Int,
  place: Int,
  unit: Int,
  per_half: Int,
) {
  require unit >= 1,
    unit * per_half == one_place,
    place >= 0,
    least >= 0,
    least * unit <= found,
    own <= most * unit
  require most * (place * per_half) <= 2 * least * least
  claim own * place * (one_place / 2) <= found * found

  scaling_keeps_order(most * (place * per_half), 2 * least * least, unit * unit)
}

proof fn decided_is_exact(
  entrants: [Rating],
  rating: Int,
  place: Int,
  surprise: Int,
  ahead: Int,
  ahead_leeway: Int,
  behind: Int,
  behind_leeway: Int,
  own: Int,
  own_leeway: Int,
) {
  require entrants.size <= field.most_entrants, place >= 0
  require is_near(entrants, rating + surprise + 1, ahead, ahead_leeway)
  require is_near(entrants, rating + surprise, behind, behind_leeway)
  require is_near(entrants, rating, own, own_leeway)
  require is_decided(
    ahead + ahead_leeway,
    max(behind - behind_leeway, 0),
    max(own - own_leeway, 0),
    own + own_leeway,
    place * per_half_place(entrants.size),
  )
  claim is_surprise(entrants, rating, place, surprise)

  (unit, per_half, expected) =
    (unit_for(entrants.size), per_half_place(entrants.size), place_among(entrants, rating))
  scale_fits(entrants.size)
  below_target(
    place_among(entrants, rating + surprise + 1),
    ahead + ahead_leeway,
    expected,
    max(own - own_leeway, 0),
    place,
    unit,
    per_half,
  )
  reaches_target(
    place_among(entrants, rating + surprise),
    max(behind - behind_leeway, 0),
    expected,
    own + own_leeway,
    place,
    unit,
    per_half,
  )
}

// An entrant has just one surprise, so however it's found, equals who tie get the same.
pub proof fn surprise_is_unique(entrants: [Rating], rating: Int, place: Int, one: Int, other: Int) {
  require is_surprise(entrants, rating, place, one), is_surprise(entrants, rating, place, other)
  claim one == other

  (low, high) = (min(one, other), max(one, other))
  if low < high {
    square_rises(place_among(entrants, rating + high), place_among(entrants, rating + low + 1))
  }
}

// Whoever wins outright did at least as well as expected, and whoever is last alone did no better.
pub proof fn ends_are_no_surprise(entrants: [Rating], index: Int, place: Int, surprise: Int) {
  require 0 <= index < entrants.size, is_surprise(entrants, entrants[index], place, surprise)
  claim if place == 2 { surprise >= 0 }
  claim if place == 2 * entrants.size { surprise <= 0 }

  rating = Int(entrants[index])
  (expected, own, next) = (
    place_among(entrants, rating),
    place_among(entrants, rating + surprise),
    place_among(entrants, rating + surprise + 1),
  )
  field.own_place(entrants, index)
  if place == 2 and surprise < 0 { field.place_falls(entrants, rating + surprise + 1, rating) }

  if place == 2 * entrants.size and surprise > 0 {
    field.place_falls(entrants, rating + 1, rating + surprise)
    square_rises(own, expected - 1)
  }
}

pub proof fn order_is_ignored(
  entrants: [Rating],
  reordered: [Rating],
  rating: Int,
  place: Int,
  surprise: Int,
) {
  require is_permutation(entrants, reordered), is_surprise(entrants, rating, place, surprise)
  claim is_surprise(reordered, rating, place, surprise)
}
