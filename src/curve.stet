// Finds the entrants' surprises: how far each one's performance was above their rating.
//
// Summing the histogram for every rating would take most of a contest's time. So it's summed for
// every 32nd, and the rest are interpolated, with a known bound on the error. That decides nearly
// every surprise, and the few that are too close to call get exact sums.
part guess

import ./chance { spacing }
import ./field { Field, Rating, one_place }

// Twice the place that an entrant took, since a tie shares the mean of the places that it covers.
// The winner has 2, and two who tie behind the winner each have 5.
pub type HalfPlaces = u32

pub type Surprise = i32

// How many sums an estimate is made from.
const taps = 6

// weights[t][k] is the share of sum t in the estimate that's k ratings past sum 2, in 2^-30ths.
const weight_bits = 30
const weights: [[i32; spacing]; taps] = lagrange_weights()

// The most that interpolating misses one entrant's chance by, in 2^-24ths. A test tries every case.
// An estimate is linear in the histogram, so a field's error is at most its entrants' together.
const error_per_entrant = 3

// What scaling the sums down and rounding an estimate can add to that.
const rounding_error = 4

// Bounds on twice the square of a scaled expected place: the most that it can be for the next
// higher rating, and the least for this one. A target between them has this rating as its
// performance.
data Bracket { after: u64 = 0, up_to: u64 = 0 }

// estimates[k] is within `error` of the expected place of the rating `top - k`, once that has been
// divided by 2^shift to fit in 31 bits.
pub type Curve {
  field: Field,
  top: Int,
  shift: Int where 0 <= it <= 24,
  error: u32,
  estimates: List<u32>,
  brackets: List<Bracket>,
}

// The curve covers every performance that's possible, which is from the favorite's if they win to
// the outsider's if they come last.
pub fn Curve.of(take field: Field) -> Curve {
  best = target(field.expected_place(field.highest), 2)
  worst = target(field.expected_place(field.lowest), HalfPlaces(2 * field.size))

  var top = field.highest + 4 * spacing, bottom = Int(field.lowest)
  while not is_ahead(field.expected_place(top), best) { top += 4 * spacing }
  while is_ahead(field.expected_place(bottom), worst) { bottom -= 4 * spacing }
  sums = field.expected_places(top + 2 * spacing, (top - bottom) / spacing + taps)
  shift = max(field.size.bit_width() - 7, 0)
  error = u32(((error_per_entrant * field.size) >> shift) + rounding_error)
  estimates = interpolate(sums.map(sum => i32(sum >> shift)))
  Curve { field, top, shift, error, brackets: brackets_of(estimates, error), estimates }
}

simd fn interpolate(sums: [i32]) -> List<u32> {
  var estimates = List<u32>.filled((sums.size - taps + 1) * spacing, 0)
  for start in 0..=sums.size - taps {
    // The weights' sizes add up to less than 2^31, so no total wraps.
    var totals = [0; spacing]
    for t in 0..taps {
      sum = sums[start + t]
      for k in 0..spacing { totals[k] = totals[k] +% Int(sum) * Int(weights[t][k]) }
    }

    // A place is never negative, and its estimate is less than 2^31 + error.
    edit run = estimates.chunk(start, spacing)
    for k in 0..spacing { run[k] = u32.wrap(max(totals[k], 0) >> weight_bits) }
  }

  estimates
}

// An estimate and its error are less than 2^31.5, so twice their square doesn't wrap.
simd fn brackets_of(estimates: [u32], error: u32) -> List<Bracket> {
  var brackets = List.filled(estimates.size, Bracket {})
  for k in 1..estimates.size {
    most = u64(estimates[k - 1] +% error)
    least = u64(max(estimates[k], error) -% error)
    brackets[k] = Bracket { after: (most * most) <<% 1, up_to: (least * least) <<% 1 }
  }

  brackets
}

fn lagrange_weights() -> [[i32; spacing]; taps] {
  var table = [[i32(0); spacing]; taps]
  for t in 0..taps {
    for k in 0..spacing {
      var above: i128 = 1 << weight_bits, below: i128 = 1
      for other in 0..taps {
        if other == t { continue }
        above *= k - (other - 2) * spacing
        below *= (t - other) * spacing
      }

      table[t][k] = i32(above / below)
    }
  }

  table
}

// Takes a guess at each entrant's surprise, and corrects those that are wrong. It tells `on_miss`
// their indexes, and what the guesses were.
pub inline fn Curve.settle(
  self,
  incoming: [Rating],
  places: [HalfPlaces],
  edit surprises: [Surprise],
  on_miss: fn(Int, Surprise),
) {
  var at = @next_doubt(incoming, places, surprises, 0)
  while at < surprises.size {
    guess = replace(edit surprises[at], @surprise(incoming[at], places[at]))
    if guess != surprises[at] { on_miss(at, guess) }
    at = @next_doubt(incoming, places, surprises, at + 1)
  }
}

// The hot loop. Returns the first entrant from `start` on whose surprise may not be the one given.
simd fn Curve.next_doubt(
  self,
  incoming: [Rating],
  places: [HalfPlaces],
  surprises: [Surprise],
  start: Size,
) -> Size {
  require incoming.size == surprises.size, places.size == surprises.size

  for at in start..surprises.size {
    own = @top -% incoming[at]
    if not @is_sure(own, places[at], own -% surprises[at]) { return at }
  }

  surprises.size
}

// Whether the estimates show that the rating at index `own`, with this place, performs at index
// `k`.
inline fn Curve.is_sure(self, own: Int, place: HalfPlaces, k: Int) -> Bool {
  bracket = @brackets.get(k) else return false
  estimate = @estimates[own]
  scaled = @scaled(place)
  (aim, doubt) = (u64(estimate) *% scaled, u64(@error) *% scaled)

  // `after` is below 2^63.1 and `doubt` below 2^42, so neither sum wraps.
  bracket.after +% doubt < aim and aim +% doubt <= bracket.up_to
}

// Twice a place, in the units of the estimates. It's less than 2^32.
inline fn Curve.scaled(self, place: HalfPlaces) -> u64 { u64(place) << (24 - @shift) }

fn Curve.surprise(self, rating: Rating, place: HalfPlaces) -> Surprise {
  own = @top - rating
  aim = u64(@estimates[own]) * @scaled(place)
  k = @brackets.partition_point(bracket => bracket.up_to < aim)
  if @is_sure(own, place, k) { return Surprise(own - k) }
  exact_surprise(@field, rating, place, @top - k, 1)
}

// A performance is the highest rating that isn't expected to finish ahead of the entrant's target.
// The search for it starts at `near`, with steps of `first_step` that double.
pub fn exact_surprise(
  field: Field,
  rating: Rating,
  place: HalfPlaces,
  near: Int,
  first_step: Int,
) -> Surprise {
  aim = target(field.expected_place(rating), place)
  var low = near, high = near, step = first_step
  if is_ahead(field.expected_place(near), aim) {
    low -= step
    while is_ahead(field.expected_place(low), aim) {
      (high, low, step) = (low, low - step, 2 * step)
    }
  } else {
    high += step
    while not is_ahead(field.expected_place(high), aim) {
      (low, high, step) = (high, high + step, 2 * step)
    }
  }

  while high - low > 1 {
    middle = low + (high - low) / 2
    if is_ahead(field.expected_place(middle), aim) { high = middle } else { low = middle }
  }

  Surprise(low - rating)
}

// The geometric mean of the expected place and the real one. It's kept squared, so that it's exact.
type Target { squared: i128 }

fn target(expected: Int, place: HalfPlaces) -> Target {
  Target { squared: i128(expected) * (Int(place) * (one_place / 2)) }
}

fn is_ahead(expected: Int, aim: Target) -> Bool { i128(expected) * expected < aim.squared }
