// How far a curve can move before a surprise does.
//
// Each level allows the expected places some leeway around their estimates, and the next level half
// as much. If a surprise is sure at some level, and a correction keeps the curve within that
// level's leeway, the surprise stands. Some nine entrants in ten are sure at level 0. The rest are
// fragile.
part of curve

const level_count = 7

pub type Level = Int where 0 <= it < level_count

// An entrant's index times 8, plus the first level at which their surprise is sure, or 7 if none.
pub type Fragile = u32

pub inline fn fragile_at(index: Int, level: Int = level_count) -> Fragile {
  Fragile.wrap(8 * index + level)
}

pub inline fn index_of(entrant: Fragile) -> Int { entrant / 8 }

// The indexes of the entrants whose surprises may not stand at that level.
pub fn at_risk(fragile: [Fragile], level: Level) -> List<Int> {
  var indexes = List.filled(fragile.size, 0), count = 0
  for entrant in fragile {
    indexes[count] = index_of(entrant)
    count += Int(entrant % 8 > level)
  }

  indexes.truncate(count)
  indexes
}

// How far another curve's estimate may be from this one's. Like the curve's slope, it's least at
// the two ends. Level 0 is like a move of a fiftieth of a point. Saved ledgers depend on this
// formula.
inline fn Curve.play(self, estimate: u32, level: Int) -> u32 {
  last_place = u32.wrap((@field.size + 1) << (24 - @shift))
  slope = u32.wrap((u64(estimate) * u64(less(last_place, estimate))) >> 31)
  4 +% (slope >> ((13 + level) & 31))
}

// The other curve's expected places are within its error of its own estimates.
inline fn Curve.leeway(self, estimate: u32, level: Int) -> u32 { @error +% @play(estimate, level) }

// The first level at which a performance is sure, or `level_count`.
inline fn Curve.first_sure_level(self, own: Int, place: HalfPlaces, k: Int) -> Int {
  for level in 0..level_count {
    if @is_sure(own, place, k, estimate => @leeway(estimate, level)) { return level }
  }

  level_count
}

// Takes the sums of an earlier curve, with the same top and as many entrants. Returns the last
// level whose leeway this curve is within, or none if it has moved too far.
pub simd fn Curve.level_from(self, earlier_sums: [i32]) -> Level? {
  require earlier_sums.size == @sums.size

  earlier = interpolate(earlier_sums)
  var level = level_count - 1, row = 0
  while row < earlier.size / lanes {
    (was, now) = (earlier.chunk(row, lanes), @estimates.chunk(row, lanes))
    too_far =
      masks.bitmask_x16(k => max(was[k], now[k]) - min(was[k], now[k]) > @play(was[k], level))
    if too_far == 0 { row += 1 } else if level == 0 { return none } else { level -= 1 }
  }

  level
}
