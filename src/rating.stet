// The rating formula: what one contest does to its entrants' ratings.
part proofs/rating

import parallel
import ./curve {
  Chart, Curve, Fragile, Guide, HalfPlaces, Surprise, is_surprise, lists_fragile, most_for_watch,
}
import ./field { Field, Rating }
import ./ties

pub const newcomer: Rating = 1500

// A larger contest is split among threads, in bands of this many entrants.
pub const band_size = 4096

// A smaller contest isn't worth a curve, a survey of its curve, or a watch.
const least_for_curve = 10
const least_for_survey = 128
const least_for_watch = 1024

// In a smaller contest, each change is worked out by itself, and not looked up in a table of them.
const least_for_table = 128

// What a contest did to its entrants, in the order of its standings.
pub data Outcome {
  incoming: List<Rating>,
  surprises: List<Surprise>,
  totals: Totals,
  watch: Box<Watch>? = none,
}

// What lets a correction check just a few entrants of a large contest. It has the curve's top and
// its sums, and the entrants whose surprises a small move of that curve could change, in order.
pub data Watch { field: Field, top: Int, sums: List<i32>, fragile: List<Fragile> }

pub spec fn Watch.is_for(self, incoming: [Rating], tie_bits: [u8], surprises: [Surprise]) -> Bool {
  incoming.size <= most_for_watch
    and is_permutation(@field.entrants, incoming)
    and is_watched(@chart(), @fragile, incoming, tie_bits, surprises, incoming.size)
}

pub spec fn Watch.chart(self) -> Chart { Chart { size: @field.size, top: @top, sums: @sums } }

// Takes the entrants' ratings in the order that they finished, and their ties.
pub fn Outcome.of(take incoming: List<Rating>, tie_bits: [u8]) -> Outcome {
  require ties.are_for(tie_bits, incoming.size)
  claim result.incoming == old incoming
  claim result.is_exact(tie_bits)
  claim if result.watch is some(watch) { watch.is_for(result.incoming, tie_bits, result.surprises) }

  // Students who enter with equal ratings and tie receive equal changes.
  claim result.is_fair(tie_bits) by { exact_is_fair(result, tie_bits) }

  // Winning outright never costs rating, and coming last alone never earns any.
  claim result.is_just(tie_bits) by { exact_is_just(result, tie_bits) }

  if incoming.size < least_for_survey {
    few = small_surprises(incoming, ties.places(tie_bits, 0, incoming.size))
    return Outcome { totals: Totals.of(few), incoming, surprises: few }
  }

  curve = Curve.of(field_of(incoming))
  guide = curve.guide()
  var surprises = List<Surprise>.filled(incoming.size, 0)
  bounds =
    List.filled_by(incoming.size.ceil_div(band_size) + 1, k => min(k * band_size, incoming.size))
  bands = parallel.map_parts(edit surprises, bounds, (k, edit band) => {
    survey_band(curve, guide, incoming, tie_bits, bounds[k], edit band)
  })

  prove every k in 0..bands.size {
    bands[k].is_for(curve, incoming, tie_bits, bounds[k], surprises[bounds[k]..bounds[k + 1]])
  }

  totals = Totals {
    good: bands.sum(band => band.totals.good),
    bad: bands.sum(band => band.totals.bad),
  }

  proof bands_add_up(bands, bands.size, curve, incoming, tie_bits, surprises)
  if not (least_for_watch <= incoming.size <= most_for_watch) {
    return Outcome { incoming, surprises, totals }
  }

  fragile = bands.flat_map(band => copy band.fragile)
  watch = Watch { field: curve.field, top: curve.top, sums: curve.sums, fragile }
  Outcome { incoming, surprises, totals, watch: Box.of(watch) }
}

// Whether each surprise is the formula's, and the totals are theirs.
pub spec fn Outcome.is_exact(self, tie_bits: [u8]) -> Bool {
  @surprises.size == @incoming.size
    and @totals.are_of(@surprises)
    and every i in 0..@incoming.size {
      is_surprise(@incoming, @incoming[i], ties.place_at(tie_bits, i), @surprises[i])
    }
}

pub spec fn Outcome.is_fair(self, tie_bits: [u8]) -> Bool {
  @surprises.size == @incoming.size and every i in 0..@incoming.size {
    every j in 0..@incoming.size {
      if @incoming[i] == @incoming[j] and ties.place_at(tie_bits, i) == ties.place_at(tie_bits, j) {
        @totals.earned(@surprises[i]) == @totals.earned(@surprises[j])
      }
    }
  }
}

pub proof fn exact_is_fair(outcome: Outcome, tie_bits: [u8]) {
  require outcome.is_exact(tie_bits)
  claim outcome.is_fair(tie_bits)

  (incoming, surprises) = (outcome.incoming, outcome.surprises)
  prove every i in 0..incoming.size {
    every j in 0..incoming.size {
      if incoming[i] == incoming[j] and ties.place_at(tie_bits, i) == ties.place_at(tie_bits, j) {
        surprises[i] == surprises[j]
      }
    }
  } by {
    curve.surprise_is_unique(
      incoming,
      incoming[i],
      ties.place_at(tie_bits, i),
      surprises[i],
      surprises[j],
    )
  }
}

pub spec fn Outcome.is_just(self, tie_bits: [u8]) -> Bool {
  every i, surprise in @surprises {
    (if ties.place_at(tie_bits, i) == 2 { @totals.earned(surprise) >= 0 })
      and (if ties.place_at(tie_bits, i) == 2 * @surprises.size { @totals.earned(surprise) <= 0 })
  }
}

pub proof fn exact_is_just(outcome: Outcome, tie_bits: [u8]) {
  require outcome.is_exact(tie_bits)
  claim outcome.is_just(tie_bits)

  prove every i, surprise in outcome.surprises {
    (if ties.place_at(tie_bits, i) == 2 { surprise >= 0 })
      and (if ties.place_at(tie_bits, i) == 2 * outcome.surprises.size { surprise <= 0 })
  } by {
    curve.ends_are_no_surprise(outcome.incoming, i, ties.place_at(tie_bits, i), surprise)
  }
}

// Threads count a band each.
fn field_of(incoming: [Rating]) -> Field {
  claim result.entrants == incoming

  parts = parallel.filled_by(
    incoming.size.ceil_div(band_size),
    k => Field.of(incoming.chunk_up_to(k, band_size)),
  )
  proof parts_cover(parts, parts.size, incoming)
  Field.join(parts)
}

data BandSurvey { fragile: List<Fragile>, totals: Totals }

// Fills in the surprises of the entrants from `start` on.
fn survey_band(
  curve: Curve,
  guide: Guide,
  incoming: [Rating],
  tie_bits: [u8],
  start: Size,
  edit surprises: [Surprise],
) -> BandSurvey {
  proved require curve.has_guide(guide) and curve.field.entrants == incoming
  proved require ties.fit(tie_bits, incoming.size)
  claim result.is_for(curve, incoming, tie_bits, start, surprises)

  end = start + surprises.size
  (own, places) = (incoming[start..end], ties.places(tie_bits, start, end))
  prove every i in 0..places.size { places[i] <= 2 * incoming.size } by {
    ties.tie_ends_in_time(tie_bits, incoming.size, start + i)
  }

  BandSurvey {
    fragile: curve.survey(guide, start, own, places, edit surprises),
    totals: Totals.of(surprises),
  }
}

fn small_surprises(incoming: [Rating], places: [HalfPlaces]) -> List<Surprise> {
  proved require places.size == incoming.size
  claim result.size == incoming.size
  claim every i in 0..incoming.size { is_surprise(incoming, incoming[i], places[i], result[i]) }

  if incoming.is_empty() { return [] }
  field = Field.of(incoming)
  if incoming.size < least_for_curve {
    return List.filled_by(incoming.size, i => {
      curve.exact_surprise(field, incoming[i], places[i], incoming[i], 128)
    })
  }

  estimated = Curve.of(field)
  List.filled_by(incoming.size, i => estimated.surprise(incoming[i], places[i], 0))
}

// The sums of a contest's good surprises, and of its bad ones.
pub data Totals { good: Int where it >= 0 = 0, bad: Int where it >= 0 = 0 }

pub spec fn Totals.are_of(self, surprises: [Surprise]) -> Bool {
  @good == surprises.sum(surprise => max(surprise, 0))
    and @bad == surprises.sum(surprise => max(-surprise, 0))
}

pub simd fn Totals.of(surprises: [Surprise]) -> Totals {
  require surprises.size <= field.most_entrants
  claim result.are_of(surprises)

  var good = 0, all = 0
  for at, surprise in surprises {
    // Neither sum wraps.
    invariant 0 <= good <= at << 31 and 0 <= good - all <= at << 31

    (good, all) = (good +% max(surprise, 0), all +% surprise)
  }

  Totals { good, bad: good - all }
}

pub fn Totals.replace(edit self, was: Surprise, now: Surprise) {
  claim @good == old @good + max(now, 0) - max(was, 0)
  claim @bad == old @bad + max(-now, 0) - max(-was, 0)

  @good += Int(max(now, 0)) - max(was, 0)
  @bad += Int(min(was, 0)) - min(now, 0)
}

// Half of the surprise, rounded toward 0. Whichever side has the larger total is scaled down to the
// other's, so that ratings don't inflate. Shifting everyone would do that too, but it could take
// points from the winner.
pub fn Totals.change(self, surprise: Int) -> Int {
  claim result == @earned(surprise)
  claim min(surprise, 0) <= 2 * result <= max(surprise, 0)

  own_side = if surprise > 0 { @good } else { @bad }
  if own_side == 0 { return 0 }
  surprise * min(@good, @bad) / (2 * own_side)
}

// Step 5 of the formula.
pub spec fn Totals.earned(self, surprise: Int) -> Int {
  opaque

  claim min(surprise, 0) <= 2 * result <= max(surprise, 0)

  if surprise > 0 and @good > 0 {
    surprise * min(@good, @bad) / (2 * @good)
  } else if surprise < 0 and @bad > 0 {
    -(-surprise * min(@good, @bad) / (2 * @bad))
  } else {
    0
  }
}

// The change for each surprise from `least` to `greatest`, without a division for each.
fn Totals.changes(self, least: Surprise, greatest: Surprise) -> List<i32> {
  require least <= 0 <= greatest
  claim result.size == greatest - least + 1
  claim every k in 0..result.size { result[k] == @earned(least + k) }

  var changes = List<i32>.filled(Int(greatest) - least + 1, 0)
  zero = -Int(least)
  scale(min(@good, @bad), 2 * @good, greatest, edit changes, zero, 1)
  scale(min(@good, @bad), 2 * @bad, zero, edit changes, zero, -1)
  changes
}

// The surprises from `least` to `greatest` that earn another change than they did with the earlier
// totals, and how much more.
pub fn Totals.drifts_from(
  self,
  earlier: Totals,
  least: Surprise,
  greatest: Surprise,
) -> List<(Surprise, i32)> {
  claim result.all_distinct(drift => drift.0)
  claim every drift in result {
    drift.1 != 0 and drift.1 == @earned(drift.0) - earlier.earned(drift.0)
  }

  claim every surprise in Int(least)..greatest + 1 {
    @earned(surprise) == earlier.earned(surprise) or any drift in result { drift.0 == surprise }
  }

  (good, bad) = (@side_drifts(earlier, 1, greatest), @side_drifts(earlier, -1, -Int(least)))
  good + bad
}

// The same, for the surprises with that sign whose sizes are from 1 to `last`.
inline fn Totals.side_drifts(self, earlier: Totals, sign: Int, last: Int) -> List<(Surprise, i32)> {
  proved require sign == 1 or sign == -1
  claim result.all_distinct(drift => drift.0)
  claim every drift in result {
    sign * drift.0 > 0 and drift.1 != 0 and drift.1 == @earned(drift.0) - earlier.earned(drift.0)
  }

  claim every surprise in -last..last + 1 {
    sign * surprise <= 0
      or @earned(surprise) == earlier.earned(surprise)
      or any drift in result { drift.0 == surprise }
  }

  // Both rates are from `low` up to `high`. Where those give the same whole number, so do they.
  (now, was) = (@rate(sign), earlier.rate(sign))
  (low, high) = (min(now, was), max(now, was) + 1)
  var drifts = List<(Surprise, i32)>()
  for size in 1..last + 1 {
    invariant every drift in drifts {
      0 < sign * drift.0 < size
        and drift.1 != 0
        and drift.1 == @earned(drift.0) - earlier.earned(drift.0)
    }

    invariant every surprise in 1 - size..size {
      sign * surprise <= 0
        or @earned(surprise) == earlier.earned(surprise)
        or any drift in drifts { drift.0 == surprise }
    }

    proof rate_brackets(self, sign, size, low, high)
    proof rate_brackets(earlier, sign, size, low, high)
    if (size * low) >> 32 == (size * high) >> 32 { continue }
    drift = @change(sign * size) - earlier.change(sign * size)
    if drift != 0 { drifts.push((Surprise(sign * size), i32(drift))) }
  }

  drifts
}

// What a point of surprise with that sign earns, in 2^-32nds, rounded down.
fn Totals.rate(self, sign: Int) -> Int {
  claim result == @rate_of(sign)

  own_side = if sign > 0 { @good } else { @bad }
  if own_side == 0 { 0 } else { Int((i128(min(@good, @bad)) << 31) / own_side) }
}

// For each k from 1 to `last`, puts k * above / below that far from `zero`, with that sign and on
// that side. The fraction is at most a half.
inline fn scale(above: Int, below: Int, last: Int, edit changes: [i32], zero: Int, sign: i32) {
  proved require 0 <= 2 * above <= below and (sign == 1 or sign == -1) and last >= 0
  claim every at in 0..changes.size {
    k = sign * (at - zero)
    changes[at]
      == if below > 0 and 1 <= k <= last { sign * (k * above / below) } else { (old changes)[at] }
  }

  if below == 0 { return }
  var whole: i32 = 0, rest = 0
  for k in 1..last + 1 {
    invariant 0 <= rest < below and whole * below + rest == (k - 1) * above
    invariant every at in 0..changes.size {
      j = sign * (at - zero)
      changes[at] == if 1 <= j < k { sign * (j * above / below) } else { (old changes)[at] }
    }

    rest += above
    carry = Int(rest >= below)
    rest -= below & -carry
    whole += i32(carry)
    prove whole == k * above / below
    changes[zero + sign * k] = sign * whole
  }
}

pub fn Outcome.changes(self) -> List<i32> {
  claim result.size == @surprises.size
  claim every at in 0..result.size { result[at] == @totals.earned(@surprises[at]) }

  var changes = List<i32>.filled(@surprises.size, 0)
  @each_change((at, change) => { changes[at] = change })
  changes
}

// Visits each entrant's index, and how far their rating moves.
pub inline fn Outcome.each_change(self, visit: fn(Int, i32)) {
  if @surprises.size < least_for_table {
    for at, surprise in @surprises { visit(at, i32(@totals.change(surprise))) }
    return
  }

  (least, greatest) = field.extremes(@surprises)
  first = min(least, 0)
  changes = @totals.changes(first, max(greatest, 0))
  for at, surprise in @surprises { visit(at, changes[Int(surprise) - first]) }
}
