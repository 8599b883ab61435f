// The levels in exact arithmetic.
part of curve

spec fn gap(a: Int, b: Int) -> Int { max(a - b, b - a) }

spec fn slope_for(size: Int, estimate: Int) -> Int {
  (max(estimate, 0) * max((size + 1) * per_half_place(size) - estimate, 0)) >> 31
}

spec fn play_for(size: Int, estimate: Int, level: Int) -> Int {
  opaque

  claim result >= 4

  4 + (slope_for(size, estimate) >> (13 + max(level, 0)))
}

spec fn leeway_for(size: Int, estimate: Int, level: Int) -> Int {
  error_for(size) + play_for(size, estimate, level)
}

spec fn Chart.most(self, k: Int, level: Int) -> Int {
  estimate_at(@sums, k) + leeway_for(@size, estimate_at(@sums, k), level)
}

spec fn Chart.least(self, k: Int, level: Int) -> Int {
  max(estimate_at(@sums, k) - leeway_for(@size, estimate_at(@sums, k), level), 0)
}

proof fn slope_is_small(size: Int, estimate: Int) {
  require 0 <= size <= field.most_entrants, estimate >= 0
  claim 0 <= slope_for(size, estimate) <= 1 << 29

  scale_fits(size)
  rest = max((size + 1) * per_half_place(size) - estimate, 0)
  if rest > 0 {
    scaling_keeps_order(rest, (1 << 31) - estimate, estimate)
    square_rises(0, (estimate - (1 << 30)).abs())
  }
}

proof fn leeway_is_small(size: Int, estimate: Int, level: Int) {
  require 0 <= size <= field.most_entrants, estimate >= 0, 0 <= level < level_count
  claim 0 <= leeway_for(size, estimate, level) <= most_leeway

  scale_fits(size)
  slope_is_small(size, estimate)
}

proof fn play_shrinks(size: Int, estimate: Int, level: Int, later: Int) {
  require 0 <= level <= later < level_count
  claim play_for(size, estimate, later) <= play_for(size, estimate, level)
  decreases later

  if level < later { play_shrinks(size, estimate, level, later - 1) }
}

proof fn near_is_wider(
  entrants: [Rating],
  rating: Int,
  estimate: Int,
  leeway: Int,
  other: Int,
  wider: Int,
) {
  require is_near(entrants, rating, estimate, leeway), leeway + (estimate - other).abs() <= wider
  claim is_near(entrants, rating, other, wider)
}

proof fn is_still_near(moved: Curve, sums: [i32], level: Int, sure_level: Int, k: Int) {
  require moved.is_within(sums, level), 0 <= sure_level <= level < level_count
  require 0 <= k < moved.estimates.size
  claim is_near(
    moved.field.entrants,
    moved.top - k,
    estimate_at(sums, k),
    leeway_for(moved.field.size, estimate_at(sums, k), sure_level),
  )

  earlier = estimate_at(sums, k)
  play_shrinks(moved.field.size, earlier, sure_level, level)
  near_is_wider(
    moved.field.entrants,
    moved.top - k,
    moved.estimates[k],
    moved.error,
    earlier,
    leeway_for(moved.field.size, earlier, sure_level),
  )
}

// A curve is within every level of itself.
proof fn sure_is_exact(curve: Curve, level: Int, rating: Int, place: Int, surprise: Int) {
  require 0 <= level < level_count,
    place >= 0,
    curve.chart().is_sure(level, rating, place, surprise)
  claim is_surprise(curve.field.entrants, rating, place, surprise)

  surprise_stands(curve, curve.chart(), level, level, rating, place, surprise)
}
