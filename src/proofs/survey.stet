// Why a guess that the guide's bounds confirm is sure, and how a survey's list grows.
part of curve

spec fn is_pair_at(bounds: [u8], at: Int, pair: u64) -> Bool {
  0 <= at and at + 8 <= bounds.size and pair == bounds.load_le64(at)
}

spec fn Curve.has_bounds(self, bounds: [u8], k: Int) -> Bool {
  0 <= k
    and 8 * k + 12 <= bounds.size
    and bounds.load_le64(8 * k + 4) == @chart().least(k, 0) + (@chart().most(k, 0) << 32)
}

pub spec fn Curve.has_guide(self, guide: Guide) -> Bool {
  opaque

  claim if result { guide.bounds.size == 8 * @estimates.size + 4 }

  guide.bounds.size == 8 * @estimates.size + 4 and @has_halves(guide.bounds)
}

spec fn Curve.has_halves(self, bounds: [u8]) -> Bool {
  bounds.size == 8 * @estimates.size + 4 and every k in 0..@estimates.size {
    bounds.load_le32(8 * k + 4) == (if k == 0 { 0 } else { @chart().least(k, 0) })
      and bounds.load_le32(8 * k + 8) == @chart().most(k, 0)
  }
}

proof fn halves(bytes: [u8], at: Int) {
  require 0 <= at, at + 8 <= bytes.size
  claim bytes.load_le64(at) == bytes.load_le32(at) + (bytes.load_le32(at + 4) << 32)
}

proof fn bounds_are_small(curve: Curve, k: Int) {
  require 0 <= k < curve.estimates.size
  claim 0 <= curve.chart().least(k, 0) <= curve.chart().most(k, 0) <= most_estimate + most_leeway

  leeway_is_small(curve.field.size, curve.estimates[k], 0)
}

proof fn top_is_cleared(curve: Curve, before: [u8], after: [u8]) {
  require before.size == 8 * curve.estimates.size + 4, after.size == before.size
  require every k in 0..curve.estimates.size { curve.has_bounds(before, k) }
  require after.load_le32(4) == 0, every i in 8..after.size { after[i] == before[i] }
  claim curve.has_halves(after)
}

proof fn place_fits(curve: Curve, place: HalfPlaces) {
  require place <= 2 * curve.field.size
  claim place <<% (24 - curve.shift) == place * per_half_place(curve.field.size)
}

proof fn confirmed_is_sure(
  curve: Curve,
  guide: Guide,
  rating: Rating,
  place: HalfPlaces,
  guess: Int,
  own: u64,
  found: u64,
) {
  require curve.has_guide(guide), place <= 2 * curve.field.size
  require is_pair_at(guide.bounds, 8 * (curve.top - rating) + 4, own),
    is_pair_at(guide.bounds, 8 * guess, found)
  require curve.confirms(own, found, place)
  claim curve.chart().is_sure(0, rating, place, curve.top - rating - guess)

  (chart, at, scaled) =
    (curve.chart(), curve.top - rating, place * per_half_place(curve.field.size))
  prove curve.has_halves(guide.bounds)
  halves(guide.bounds, 8 * at + 4)
  halves(guide.bounds, 8 * guess)
  place_fits(curve, place)
  bounds_are_small(curve, guess)
  prove u32(own >> 32) == chart.most(at, 0)
    and u32.wrap(own) == if at == 0 { 0 } else { chart.least(at, 0) }
  prove u32(found >> 32) == if guess == 0 { 0 } else { chart.least(guess, 0) }
  prove guess > 0 and at > 0
  bounds_are_small(curve, guess - 1)
  prove u32.wrap(found) == chart.most(guess - 1, 0)
}

// What's true of the entrants before `done`.
spec fn Curve.has_surveyed(
  self,
  first: Int,
  incoming: [Rating],
  places: [HalfPlaces],
  surprises: [Surprise],
  fragile: [Fragile],
  done: Int,
) -> Bool {
  opaque

  claim if result {
    0 <= done <= surprises.size
      and incoming.size == surprises.size
      and places.size == surprises.size
  }

  0 <= done <= surprises.size
    and incoming.size == surprises.size
    and places.size == surprises.size
    and (every at in 0..done {
      is_surprise(@field.entrants, incoming[at], places[at], surprises[at])
    })
    and (first + surprises.size > most_for_watch
      or lists_fragile(
        fragile,
        first,
        first + done,
        (index, level) => @chart().is_sure_at(level, incoming, places, surprises, index - first),
      ))
}

proof fn sure_run(
  curve: Curve,
  first: Int,
  incoming: [Rating],
  places: [HalfPlaces],
  before: [Surprise],
  surprises: [Surprise],
  fragile: [Fragile],
  done: Int,
  end: Int,
) {
  require curve.has_surveyed(first, incoming, places, before, fragile, done)
  require surprises.size == before.size, done <= end <= surprises.size
  require every at in 0..done { surprises[at] == before[at] }
  require every at in done..end { curve.chart().is_sure_at(0, incoming, places, surprises, at) }
  claim curve.has_surveyed(first, incoming, places, surprises, fragile, end)

  prove every at in done..end {
    is_surprise(curve.field.entrants, incoming[at], places[at], surprises[at])
  } by {
    sure_is_exact(curve, 0, incoming[at], places[at], surprises[at])
  }
}

proof fn one_is_settled(
  curve: Curve,
  first: Int,
  incoming: [Rating],
  places: [HalfPlaces],
  surprises: [Surprise],
  before: [Fragile],
  fragile: [Fragile],
  at: Int,
  level: Int,
) {
  require curve.has_surveyed(first, incoming, places, surprises, before, at),
    first >= 0,
    at < surprises.size
  require is_surprise(curve.field.entrants, incoming[at], places[at], surprises[at])
  require 0 <= level <= level_count
  require level == level_count
    or curve.chart().is_sure(level, incoming[at], places[at], surprises[at])
  require fragile
    == if level > 0 { before + [Fragile.wrap(8 * (first + at) + level)] } else { before }
  claim curve.has_surveyed(first, incoming, places, surprises, fragile, at + 1)
}
