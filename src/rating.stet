// The rating formula: what one contest does to its entrants' ratings.
import parallel
import ./curve { Curve, HalfPlaces, Surprise }
import ./field { Field, Rating }

pub const newcomer: Rating = 1500

// A larger contest is split among threads, in bands of this many entrants.
pub const band_size = 4096

// A smaller contest isn't worth a curve, or a guide to its curve.
const least_for_curve = 10
const least_for_guide = 128

// Returns each entrant's rating after the contest.
pub fn rate(incoming: [Rating], places: [HalfPlaces]) -> List<Rating> {
  require incoming.size == places.size
  tested claim result.size == incoming.size

  // Students who enter with equal ratings and tie receive equal changes.
  tested claim every i in 0..incoming.size {
    every j in 0..incoming.size {
      if incoming[i] == incoming[j] and places[i] == places[j] { result[i] == result[j] }
    }
  }

  Outcome.of(incoming, places).outgoing()
}

// What a contest did to its entrants, in the order of its standings.
pub data Outcome { incoming: List<Rating>, surprises: List<Surprise>, totals: Totals }

pub fn Outcome.of(take incoming: List<Rating>, places: [HalfPlaces]) -> Outcome {
  surprises = surprises_of(incoming, places)
  Outcome { totals: Totals.of(surprises), incoming, surprises }
}

pub fn Outcome.outgoing(self) -> List<Rating> { @totals.outgoing(@incoming, @surprises) }

fn surprises_of(incoming: [Rating], places: [HalfPlaces]) -> List<Surprise> {
  require incoming.size == places.size

  if incoming.is_empty() { return [] }
  field = Field.join(parallel.map(incoming.chunks(band_size).list(), band => Field.of(band)))
  if incoming.size < least_for_curve {
    return List.filled_by(incoming.size, i => {
      curve.exact_surprise(field, incoming[i], places[i], incoming[i], 128)
    })
  }

  curve = Curve.of(field)
  guide = if incoming.size < least_for_guide { none } else { some(curve.guide()) }
  var surprises = List<Surprise>.filled(incoming.size, 0)
  surprises.parallel_chunks(band_size, (start, edit band) => {
    end = start + band.size
    if guide is some(known) {
      curve.guess(known, incoming[start..end], places[start..end], edit band)
    }

    curve.settle(incoming[start..end], places[start..end], edit band, (_, _) => {})
  })

  surprises
}

// The sums of a contest's good surprises, and of its bad ones.
pub data Totals { good: Int = 0, bad: Int = 0 }

// Fewer than 2^32 surprises add at most 2^31 each, so neither sum wraps.
pub simd fn Totals.of(surprises: [Surprise]) -> Totals {
  var good = 0, all = 0
  for surprise in surprises { (good, all) = (good +% max(surprise, 0), all +% surprise) }
  Totals { good, bad: good - all }
}

// Half of the surprise, rounded toward 0. Whichever side has the larger total is scaled down to the
// other's, so that ratings don't inflate. Shifting everyone would do that too, but it could take
// points from the winner.
pub fn Totals.change(self, surprise: Int) -> Int {
  claim if @good >= 0 and @bad >= 0 { min(surprise, 0) <= 2 * result <= max(surprise, 0) }

  own_side = if surprise > 0 { @good } else { @bad }
  if own_side == 0 { return 0 }
  surprise * min(@good, @bad) / (2 * own_side)
}

// The change for each surprise from `least` to `greatest`, without a division for each.
fn Totals.changes(self, least: Surprise, greatest: Surprise) -> List<i32> {
  require least <= 0 <= greatest

  var changes = List<i32>.filled(Int(greatest) - least + 1, 0)
  zero = -Int(least)
  scale(min(@good, @bad), 2 * @good, greatest, (k, change) => { changes[zero + k] = change })
  scale(min(@good, @bad), 2 * @bad, zero, (k, change) => { changes[zero - k] = -change })
  changes
}

// How much more each of those surprises earns than it did with other totals. It's empty if none
// does.
pub fn Totals.drifts_from(self, earlier: Totals, least: Surprise, greatest: Surprise) -> List<i32> {
  if self == earlier { return [] }
  var drifts = @changes(least, greatest)
  was = earlier.changes(least, greatest)
  if drifts == was { return [] }
  for k, change in was { drifts[k] -= change }
  drifts
}

// Visits each k from 1 to `last`, with k * above / below, which is a fraction of at most a half.
inline fn scale(above: Int, below: Int, last: Int, visit: fn(Int, i32)) {
  if below == 0 { return }
  var whole: i32 = 0, rest = 0
  for k in 1..=last {
    rest += above
    carry = Int(rest >= below)
    rest -= below & -carry
    whole += i32(carry)
    visit(k, whole)
  }
}

fn Totals.outgoing(self, incoming: [Rating], surprises: [Surprise]) -> List<Rating> {
  require incoming.size == surprises.size

  if surprises.size < least_for_guide {
    return List.filled_by(surprises.size, i => Rating(incoming[i] + @change(surprises[i])))
  }

  (least, greatest) = field.extremes(surprises)
  first = min(least, 0)
  changes = @changes(first, max(greatest, 0))
  List.filled_by(surprises.size, i => incoming[i] + changes[Int(surprises[i]) - first])
}
