// The rating formula: what one contest does to its entrants' ratings.
import parallel
import ./curve { Curve, Fragile, HalfPlaces, Surprise, most_for_watch }
import ./field { Field, Rating }
import ./ties

pub const newcomer: Rating = 1500

// A larger contest is split among threads, in bands of this many entrants.
pub const band_size = 4096

// A smaller contest isn't worth a curve, a survey of its curve, or a watch.
const least_for_curve = 10
const least_for_survey = 128
const least_for_watch = 1024

// What a contest did to its entrants, in the order of its standings.
pub data Outcome {
  incoming: List<Rating>,
  surprises: List<Surprise>,
  totals: Totals,
  watch: Box<Watch>? = none,
}

// What lets a correction check just a few entrants of a large contest. It has the curve's top and
// its sums, and the entrants whose surprises a small move of that curve could change, in order.
pub data Watch { field: Field, top: Int, sums: List<i32>, fragile: List<Fragile> }

// Takes the entrants' ratings in the order that they finished, and their ties.
pub fn Outcome.of(take incoming: List<Rating>, tie_bits: [u8]) -> Outcome {
  require tie_bits.size == incoming.size / 8 + 1
  claim result.incoming == old incoming and result.surprises.size == result.incoming.size

  // Students who enter with equal ratings and tie receive equal changes.
  tested claim is_fair(result, ties.places(tie_bits, 0, result.incoming.size))

  if incoming.size < least_for_survey {
    few = small_surprises(incoming, ties.places(tie_bits, 0, incoming.size))
    return Outcome { totals: Totals.of(few), incoming, surprises: few }
  }

  field = Field.join(parallel.map(incoming.chunks(band_size).list(), band => Field.of(band)))
  curve = Curve.of(field)
  guide = curve.guide()
  var surprises = List<Surprise>.filled(incoming.size, 0)
  bounds =
    List.filled_by(incoming.size.ceil_div(band_size) + 1, k => min(k * band_size, incoming.size))
  bands = parallel.map_parts(edit surprises, bounds, (k, edit band) => {
    (start, end) = (bounds[k], bounds[k + 1])
    fragile =
      curve.survey(guide, start, incoming[start..end], ties.places(tie_bits, start, end), edit band)
    (fragile, Totals.of(band))
  })

  totals = Totals { good: bands.sum(band => band.1.good), bad: bands.sum(band => band.1.bad) }
  if not (least_for_watch <= incoming.size <= most_for_watch) {
    return Outcome { incoming, surprises, totals }
  }

  fragile = bands.flat_map(band => copy band.0)
  watch = Watch { field: curve.field, top: curve.top, sums: curve.sums, fragile }
  Outcome { incoming, surprises, totals, watch: Box.of(watch) }
}

spec fn is_fair(outcome: Outcome, places: [HalfPlaces]) -> Bool {
  every i in 0..places.size {
    every j in 0..places.size {
      if outcome.incoming[i] == outcome.incoming[j] and places[i] == places[j] {
        outcome.totals.change(outcome.surprises[i]) == outcome.totals.change(outcome.surprises[j])
      }
    }
  }
}

fn small_surprises(incoming: [Rating], places: [HalfPlaces]) -> List<Surprise> {
  if incoming.is_empty() { return [] }
  field = Field.of(incoming)
  if incoming.size < least_for_curve {
    return List.filled_by(incoming.size, i => {
      curve.exact_surprise(field, incoming[i], places[i], incoming[i], 128)
    })
  }

  estimated = Curve.of(field)
  List.filled_by(incoming.size, i => estimated.surprise(incoming[i], places[i], 0))
}

// The sums of a contest's good surprises, and of its bad ones.
pub data Totals { good: Int = 0, bad: Int = 0 }

// Fewer than 2^32 surprises add at most 2^31 each, so neither sum wraps.
pub simd fn Totals.of(surprises: [Surprise]) -> Totals {
  var good = 0, all = 0
  for surprise in surprises { (good, all) = (good +% max(surprise, 0), all +% surprise) }
  Totals { good, bad: good - all }
}

pub fn Totals.replace(edit self, was: Surprise, now: Surprise) {
  @good += Int(max(now, 0)) - max(was, 0)
  @bad += Int(min(was, 0)) - min(now, 0)
}

// Half of the surprise, rounded toward 0. Whichever side has the larger total is scaled down to the
// other's, so that ratings don't inflate. Shifting everyone would do that too, but it could take
// points from the winner.
pub fn Totals.change(self, surprise: Int) -> Int {
  claim if @good >= 0 and @bad >= 0 { min(surprise, 0) <= 2 * result <= max(surprise, 0) }

  own_side = if surprise > 0 { @good } else { @bad }
  if own_side == 0 { return 0 }
  surprise * min(@good, @bad) / (2 * own_side)
}

// The change for each surprise from `least` to `greatest`, without a division for each.
fn Totals.changes(self, least: Surprise, greatest: Surprise) -> List<i32> {
  require least <= 0 <= greatest

  var changes = List<i32>.filled(Int(greatest) - least + 1, 0)
  zero = -Int(least)
  scale(min(@good, @bad), 2 * @good, greatest, (k, change) => { changes[zero + k] = change })
  scale(min(@good, @bad), 2 * @bad, zero, (k, change) => { changes[zero - k] = -change })
  changes
}

// The surprises from `least` to `greatest` that earn another change than they did with the earlier
// totals, and how much more.
pub fn Totals.drifts_from(
  self,
  earlier: Totals,
  least: Surprise,
  greatest: Surprise,
) -> List<(Surprise, i32)> {
  var drifts = List<(Surprise, i32)>()
  for (sign, last) in [(1, Int(greatest)), (-1, -Int(least))] {
    // Both rates are from `low` up to `high`. Where those give the same whole number, so do they.
    (now, was) = (@rate(sign), earlier.rate(sign))
    (low, high) = (min(now, was), max(now, was) + 1)
    for size in 1..=last {
      if (size * low) >> 32 == (size * high) >> 32 { continue }
      drift = @change(sign * size) - earlier.change(sign * size)
      if drift != 0 { drifts.push((Surprise(sign * size), i32(drift))) }
    }
  }

  drifts
}

// What a point of surprise with that sign earns, in 2^-32nds, rounded down.
fn Totals.rate(self, sign: Int) -> Int {
  own_side = if sign > 0 { @good } else { @bad }
  if own_side == 0 { 0 } else { Int((i128(min(@good, @bad)) << 31) / own_side) }
}

// Visits each k from 1 to `last`, with k * above / below, which is a fraction of at most a half.
inline fn scale(above: Int, below: Int, last: Int, visit: fn(Int, i32)) {
  if below == 0 { return }
  var whole: i32 = 0, rest = 0
  for k in 1..=last {
    rest += above
    carry = Int(rest >= below)
    rest -= below & -carry
    whole += i32(carry)
    visit(k, whole)
  }
}

pub fn Outcome.changes(self) -> List<i32> {
  var changes = List<i32>.filled(@surprises.size, 0)
  @each_change((at, change) => { changes[at] = change })
  changes
}

// Visits each entrant's index, and how far their rating moves.
pub inline fn Outcome.each_change(self, visit: fn(Int, i32)) {
  if @surprises.size < least_for_survey {
    for at, surprise in @surprises { visit(at, i32(@totals.change(surprise))) }
    return
  }

  (least, greatest) = field.extremes(@surprises)
  first = min(least, 0)
  changes = @totals.changes(first, max(greatest, 0))
  for at, surprise in @surprises { visit(at, changes[Int(surprise) - first]) }
}
