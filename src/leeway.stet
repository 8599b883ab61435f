// How far a curve can move before a surprise does.
//
// Each level allows the expected places some leeway around their estimates, and the next level half
// as much. If a surprise is sure at some level, and a correction keeps the curve within that
// level's leeway, the surprise stands. Some nine entrants in ten are sure at level 0. The rest are
// fragile.
part of curve

pub const level_count = 7

pub type Level = Int where 0 <= it < level_count

// An entrant's index times 8, plus the first level at which their surprise is sure, or 7 if none.
pub type Fragile = u32

pub inline fn fragile_at(index: Int, level: Int = level_count) -> Fragile {
  Fragile.wrap(8 * index + level)
}

pub inline fn index_of(entrant: Fragile) -> Int { entrant / 8 }

// A Fragile can't number more entrants than this.
pub const most_for_watch = 1 << 28

// A curve's top and its sums, for a contest of that size.
pub spec data Chart { size: Int, top: Int, sums: List<i32> }

pub spec fn Curve.chart(self) -> Chart { Chart { size: @field.size, top: @top, sums: @sums } }

// Whether an entrant has this surprise wherever the expected places are within that level's leeway.
pub spec fn Chart.is_sure(self, level: Int, rating: Int, place: Int, surprise: Int) -> Bool {
  opaque

  (own, k) = (@top - rating, @top - rating - surprise)
  0 <= own < estimate_count(@sums)
    and 0 < k < estimate_count(@sums)
    and is_decided(
      @most(k - 1, level),
      @least(k, level),
      @least(own, level),
      @most(own, level),
      place * per_half_place(@size),
    )
}

pub spec fn Chart.is_sure_at(
  self,
  level: Int,
  incoming: [Rating],
  places: [HalfPlaces],
  surprises: [Surprise],
  at: Int,
) -> Bool {
  0 <= at < min(incoming.size, min(places.size, surprises.size))
    and @is_sure(level, incoming[at], places[at], surprises[at])
}

// Whether the list is right for the entrants from `start` up to `end`. It's in order, each entrant
// in it is sure at the level that it gives, and the others are sure at level 0.
pub spec fn lists_fragile(
  fragile: [Fragile],
  start: Int,
  end: Int,
  is_sure: fn(Int, Int) -> Bool,
) -> Bool {
  is_in_order(fragile)
    and (every entrant in fragile {
      start <= entrant / 8 < end
        and (entrant % 8 == level_count or is_sure(entrant / 8, entrant % 8))
    })
    and every index in start..end {
      is_sure(index, 0) or any entrant in fragile { entrant / 8 == index }
    }
}

pub spec fn is_in_order(fragile: [Fragile]) -> Bool {
  every j in 0..fragile.size {
    every i in 0..j { fragile[i] / 8 < fragile[j] / 8 }
  }
}

// The indexes of the entrants whose surprises may not stand at that level.
pub fn at_risk(fragile: [Fragile], level: Level) -> List<Int> {
  claim result == fragile.filter(entrant => entrant % 8 > level).map(entrant => index_of(entrant))

  var indexes = List.filled(fragile.size, 0), count = 0
  for entrant in fragile {
    indexes[count] = index_of(entrant)
    count += Int(entrant % 8 > level)
  }

  indexes.truncate(count)
  indexes
}

// How far another curve's estimate may be from this one's. Like the curve's slope, it's least at
// the two ends. Level 0 is like a move of a fiftieth of a point. Saved ledgers depend on this
// formula.
inline fn Curve.play(self, estimate: u32, level: Int) -> u32 {
  proved require 0 <= level < level_count
  claim result == play_for(@field.size, estimate, level)

  proof scale_fits(@field.size)
  prove (@field.size + 1) << (24 - @shift) == (@field.size + 1) * per_half_place(@field.size)
  proof slope_is_small(@field.size, estimate)
  last_place = u32.wrap((@field.size + 1) << (24 - @shift))
  slope = u32.wrap((u64(estimate) * u64(less(last_place, estimate))) >> 31)
  4 +% (slope >> ((13 + level) & 31))
}

// The other curve's expected places are within its error of its own estimates.
inline fn Curve.leeway(self, estimate: u32, level: Int) -> u32 {
  proved require 0 <= level < level_count
  claim result == leeway_for(@field.size, estimate, level) <= most_leeway

  proof leeway_is_small(@field.size, estimate, level)
  @error +% @play(estimate, level)
}

// The first level at which a performance is sure, or `level_count`.
inline fn Curve.first_sure_level(self, own: Int, place: HalfPlaces, k: Int) -> Int {
  claim 0 <= result <= level_count
  claim result == level_count or @chart().is_sure(result, @top - own, place, own - k)

  for level in 0..level_count {
    if @is_sure(own, place, k, estimate => @leeway(estimate, level)) { return level }
  }

  level_count
}

// Takes the sums of an earlier curve, with the same top and as many entrants. Returns the last
// level whose leeway this curve is within, or none if it has moved too far.
pub simd fn Curve.level_from(self, earlier_sums: [i32]) -> Level? {
  require earlier_sums.size == @sums.size
  claim if result is some(level) { @is_within(earlier_sums, level) }

  earlier = interpolate(earlier_sums)
  var level = level_count - 1, row = 0
  while row < earlier.size / lanes {
    invariant 0 <= level < level_count and 0 <= row <= earlier.size / lanes

    // The rows that are done stay within the level as it drops, since a lower one has more play.
    invariant every k in 0..row * lanes {
      gap(@estimates[k], earlier[k]) <= play_for(@field.size, earlier[k], level)
    }

    prove every k in 0..row * lanes {
      play_for(@field.size, earlier[k], level)
        <= play_for(@field.size, earlier[k], max(level - 1, 0))
    }

    (was, now) = (earlier.chunk(row, lanes), @estimates.chunk(row, lanes))
    too_far =
      masks.bitmask_x16(k => max(was[k], now[k]) - min(was[k], now[k]) > @play(was[k], level))
    if too_far == 0 { row += 1 } else if level == 0 { return none } else { level -= 1 }
  }

  level
}

// Whether this curve's estimates are within that level's play of an earlier curve's.
pub spec fn Curve.is_within(self, earlier_sums: [i32], level: Int) -> Bool {
  earlier_sums.size == @sums.size and every k in 0..@estimates.size {
    earlier = estimate_at(earlier_sums, k)
    gap(@estimates[k], earlier) <= play_for(@field.size, earlier, level)
  }
}

// What the levels are for: a surprise that was sure at this level or an earlier one is still exact.
pub proof fn surprise_stands(
  moved: Curve,
  earlier: Chart,
  level: Int,
  sure_level: Int,
  rating: Int,
  place: Int,
  surprise: Int,
) {
  require earlier.size == moved.field.size, earlier.top == moved.top, place >= 0
  require 0 <= sure_level <= level < level_count
  require moved.is_within(earlier.sums, level), earlier.is_sure(sure_level, rating, place, surprise)
  claim is_surprise(moved.field.entrants, rating, place, surprise)

  (own, k) = (moved.top - rating, moved.top - rating - surprise)
  prove 0 <= own < moved.estimates.size and 0 < k < moved.estimates.size
  is_still_near(moved, earlier.sums, level, sure_level, k - 1)
  is_still_near(moved, earlier.sums, level, sure_level, k)
  is_still_near(moved, earlier.sums, level, sure_level, own)
  (ahead, behind, expected) =
    (estimate_at(earlier.sums, k - 1), estimate_at(earlier.sums, k), estimate_at(earlier.sums, own))
  decided_is_exact(
    moved.field.entrants,
    rating,
    place,
    surprise,
    ahead,
    leeway_for(earlier.size, ahead, sure_level),
    behind,
    leeway_for(earlier.size, behind, sure_level),
    expected,
    leeway_for(earlier.size, expected, sure_level),
  )
}
