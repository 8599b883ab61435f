// Finds the entrants' surprises: how far each one's performance was above their rating.
//
// Summing the histogram for every rating would take most of a contest's time. So it's summed for
// every 32nd, and the rest are interpolated, with a known bound on the error. That decides nearly
// every surprise, and the few that are too close to call get exact sums.
part leeway, survey, proofs/curve, proofs/leeway, proofs/survey

import masks
import ./bits
import ./chance { spacing }
import ./field { Field, Rating, one_place, place_among }

// Twice the place that an entrant took, since a tie shares the mean of the places that it covers.
// The winner has 2, and two who tie behind the winner each have 5.
pub type HalfPlaces = u32

pub type Surprise = i32

// Steps 3 and 4 of the formula. With this surprise, the rating is the highest that isn't expected
// to finish ahead of the target, which is the geometric mean of the expected place and the real
// one.
pub spec fn is_surprise(entrants: [Rating], rating: Int, place: Int, surprise: Int) -> Bool {
  opaque

  squared_target = place_among(entrants, rating) * place * (one_place / 2)
  (own, next) =
    (place_among(entrants, rating + surprise), place_among(entrants, rating + surprise + 1))
  next * next < squared_target <= own * own
}

// How many sums an estimate is made from.
pub const taps = 6

// weights[t][k] is the share of sum t in the estimate that's k ratings past sum 2, in 2^-30ths.
const weight_bits = 30
const weights: [[i32; spacing]; taps] = lagrange_weights()

// The most that interpolating misses one entrant's chance by, in 2^-24ths. The build tries every
// case. An estimate is linear in the histogram, so a field's error is at most its entrants'
// together.
const error_per_entrant = 3

// What scaling the sums down and rounding an estimate can add to that.
const rounding_error = 4

// estimates[k] is within `error` of the expected place of the rating `top - k`, once that has been
// divided by 2^shift to fit in 31 bits. They're made from `sums`, which are divided likewise.
pub type Curve {
  pub readonly field: Field,
  pub readonly top: Int,
  pub readonly sums: List<i32>,
  shift: Int where 0 <= it <= 24,
  error: u32,
  estimates: List<u32>,
}
  claim @shift == shift_for(@field.size) and @error == error_for(@field.size)
  claim @sums.size >= taps and @estimates.size == estimate_count(@sums) <= Surprise.max_value()
  claim every k in 0..@estimates.size { @estimates[k] == estimate_at(@sums, k) <= most_estimate }
  claim every k in 0..@estimates.size { is_near(@field.entrants, @top - k, @estimates[k], @error) }

// Whether a rating's expected place is within `leeway` of the estimate, in the estimates' units.
spec fn is_near(entrants: [Rating], rating: Int, estimate: Int, leeway: Int) -> Bool {
  opaque

  unit = unit_for(entrants.size)
  (estimate - leeway) * unit <= place_among(entrants, rating) <= (estimate + leeway) * unit
}

// The curve covers every performance that's possible, which is from the favorite's if they win to
// the outsider's if they come last.
pub fn Curve.of(take field: Field) -> Curve {
  claim result.field.entrants == (old field).entrants

  best = target(field.expected_place(field.highest), 2)
  worst = target(field.expected_place(field.lowest), HalfPlaces(2 * field.size))
  var top = field.highest + 4 * spacing, bottom = Int(field.lowest)
  while not is_ahead(field.expected_place(top), best) { top += 4 * spacing }
  while is_ahead(field.expected_place(bottom), worst) { bottom -= 4 * spacing }
  Curve.from(field, top, (top - bottom) / spacing + taps)
}

// A curve with that many sums. It's still right for ratings that it doesn't cover, but slower.
pub fn Curve.from(take field: Field, top: Int, sum_count: Size) -> Curve {
  require sum_count >= taps, sum_count * spacing <= Surprise.max_value()
  claim result.field.entrants == (old field).entrants
  claim result.top == top and result.sums.size == sum_count

  shift = max(field.size.bit_width() - 7, 0)
  error = u32(((error_per_entrant * field.size) >> shift) + rounding_error)
  places = field.expected_places(top + 2 * spacing, sum_count)
  sums = places.map(sum => i32(sum >> shift))

  prove every k in 0..estimate_count(sums) {
    is_near(field.entrants, top - k, estimate_at(sums, k), error)
  } by {
    estimate_is_near(field.entrants, top, sums, k)
  }

  prove every k in 0..estimate_count(sums) { estimate_at(sums, k) <= most_estimate } by {
    estimate_is_small(field.entrants, top - k, estimate_at(sums, k))
  }

  Curve { field, top, shift, error, estimates: interpolate(sums), sums }
}

simd fn interpolate(sums: [i32]) -> List<u32> {
  proved require sums.size >= taps
  claim result.size == estimate_count(sums)
  claim every k in 0..result.size { result[k] == estimate_at(sums, k) }

  var estimates = List<u32>.filled((sums.size - taps + 1) * spacing, 0)
  for start in 0..=sums.size - taps {
    var totals = [0; spacing]
    for t in 0..taps {
      invariant every k in 0..spacing { totals[k] == blend(sums, start, k, t) }

      sum = sums[start + t]
      for k in 0..spacing {
        invariant every j in 0..spacing { totals[j] == blend(sums, start, j, t + Int(j < k)) }

        proof blend_step(sums, start, k, t)
        totals[k] = totals[k] +% Int(sum) * Int(weights[t][k])
      }
    }

    prove every k in 0..spacing {
      u32.wrap(max(totals[k], 0) >> weight_bits) == estimate_at(sums, start * spacing + k)
    } by {
      blend_step(sums, start, k, taps - 1)
    }

    edit run = estimates.chunk(start, spacing)
    for k in 0..spacing { run[k] = u32.wrap(max(totals[k], 0) >> weight_bits) }
  }

  estimates
}

fn lagrange_weights() -> [[i32; spacing]; taps] {
  var table = [[i32(0); spacing]; taps]
  for t in 0..taps {
    for k in 0..spacing {
      var above: i128 = 1 << weight_bits, below: i128 = 1
      for other in 0..taps {
        if other == t { continue }
        above *= k - (other - 2) * spacing
        below *= (t - other) * spacing
      }

      table[t][k] = i32(above / below)
    }
  }

  table
}

// The surprise of an entrant with this rating and place. It's quickest if `guess` is nearly right.
pub fn Curve.surprise(self, rating: Rating, place: HalfPlaces, guess: Surprise) -> Surprise {
  claim is_surprise(@field.entrants, rating, place, result)

  own = @top - rating
  if not (0 <= own < @estimates.size) {
    return exact_surprise(@field, rating, place, rating + guess, 1)
  }

  k = @nearest(own, place, own - guess)
  proof scale_fits(@field.size)
  if @is_sure(own, place, k, _ => @error) {
    proof decided_is_exact(
      @field.entrants,
      rating,
      place,
      own - k,
      @estimates[k - 1],
      @error,
      @estimates[k],
      @error,
      @estimates[own],
      @error,
    )
    return Surprise(own - k)
  }

  exact_surprise(@field, rating, place, @top - k, 1)
}

// The index that the estimates give for the performance of the rating at index `own`.
inline fn Curve.nearest(self, own: Int, place: HalfPlaces, near: Int) -> Int {
  aim = u64(@estimates[own]) * @scaled(place)
  if 2 <= near < @estimates.size - 1 {
    k = near
      + Int(doubled_square(@estimates[near]) < aim)
      - Int(doubled_square(@estimates[near - 1]) >= aim)
    if doubled_square(@estimates[k - 1]) < aim <= doubled_square(@estimates[k]) { return k }
  }

  @estimates.partition_point(estimate => doubled_square(estimate) < aim)
}

// Whether the rating at index `own`, with this place, performs at index `k`, whatever the expected
// places are within `leeway` of their estimates.
inline fn Curve.is_sure(self, own: Int, place: HalfPlaces, k: Int, leeway: fn(u32) -> u32) -> Bool {
  if not (0 < k < @estimates.size) { return false }
  (ahead, behind, expected) = (@estimates[k - 1], @estimates[k], @estimates[own])
  (own_leeway, scaled) = (leeway(expected), @scaled(place))
  decides(
    ahead + leeway(ahead),
    less(behind, leeway(behind)),
    less(expected, own_leeway),
    expected + own_leeway,
    scaled,
  )
}

// Whether the target is between two ratings' expected places, given the most that the better one
// can be, the least for the other, and the range of the entrant's own.
inline fn decides(
  ahead_most: u32,
  behind_least: u32,
  own_least: u32,
  own_most: u32,
  scaled: u64,
) -> Bool {
  claim if result and max(ahead_most, behind_least) <= most_estimate + most_leeway {
    is_decided(ahead_most, behind_least, own_least, own_most, scaled)
  }

  (doubled_square(ahead_most) < u64(own_least) * scaled)
    & (u64(own_most) * scaled <= doubled_square(behind_least))
}

// Twice a place, in the units of the estimates.
inline fn Curve.scaled(self, place: HalfPlaces) -> u64 {
  claim result == place * per_half_place(@field.size)

  u64(place) << (24 - @shift)
}

// No estimate is more than `most_estimate`, and no leeway is more than `most_leeway`.
const most_estimate = (1 << 31) + (1 << 9)
const most_leeway = 1 << 17

inline fn doubled_square(estimate: u32) -> u64 {
  claim if estimate <= most_estimate + most_leeway { result == 2 * estimate * estimate }

  (u64(estimate) * u64(estimate)) <<% 1
}

// An expected place is never negative.
inline fn less(estimate: u32, leeway: u32) -> u32 { max(estimate, leeway) - leeway }

// The search for the performance starts at `near`, with steps of `first_step` that double.
pub fn exact_surprise(
  field: Field,
  rating: Rating,
  place: HalfPlaces,
  near: Int,
  first_step: Int,
) -> Surprise {
  proved require first_step > 0
  claim is_surprise(field.entrants, rating, place, result)

  aim = target(field.expected_place(rating), place)
  var low = near, high = near, step = first_step
  if is_ahead(field.expected_place(near), aim) {
    low -= step
    while is_ahead(field.expected_place(low), aim) {
      invariant low < high and step > 0 and aims_ahead(field.entrants, high, aim)

      (high, low, step) = (low, low - step, 2 * step)
    }
  } else {
    high += step
    while not is_ahead(field.expected_place(high), aim) {
      invariant low < high and step > 0 and not aims_ahead(field.entrants, low, aim)

      (low, high, step) = (high, high + step, 2 * step)
    }
  }

  while high - low > 1 {
    invariant aims_ahead(field.entrants, high, aim) and not aims_ahead(field.entrants, low, aim)

    middle = low + (high - low) / 2
    if is_ahead(field.expected_place(middle), aim) { high = middle } else { low = middle }
  }

  Surprise(low - rating)
}

// The geometric mean of the expected place and the real one. It's kept squared, so that it's exact.
type Target { squared: i128 }

fn target(expected: Int, place: HalfPlaces) -> Target {
  Target { squared: i128(expected) * (Int(place) * (one_place / 2)) }
}

spec fn aims_ahead(entrants: [Rating], rating: Int, aim: Target) -> Bool {
  place_among(entrants, rating) * place_among(entrants, rating) < aim.squared
}

fn is_ahead(expected: Int, aim: Target) -> Bool { i128(expected) * expected < aim.squared }
