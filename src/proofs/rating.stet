// How the bands of a large contest add up to the whole.
part of rating

spec fn BandSurvey.is_for(
  self,
  curve: Curve,
  incoming: [Rating],
  tie_bits: [u8],
  start: Int,
  surprises: [Surprise],
) -> Bool {
  opaque

  0 <= start
    and start + surprises.size <= incoming.size
    and @totals.are_of(surprises)
    and (every i in start..start + surprises.size {
      is_surprise(incoming, incoming[i], ties.place_at(tie_bits, i), surprises[i - start])
    })
    and (incoming.size > most_for_watch
      or lists_fragile(@fragile, start, start + surprises.size, (i, level) => {
        start <= i < start + surprises.size
          and curve.chart()
            .is_sure(level, incoming[i], ties.place_at(tie_bits, i), surprises[i - start])
      }))
}

// Whether the list is right for the entrants before `end`.
pub spec fn is_watched(
  chart: Chart,
  fragile: [Fragile],
  incoming: [Rating],
  tie_bits: [u8],
  surprises: [Surprise],
  end: Int,
) -> Bool {
  lists_fragile(fragile, 0, end, (i, level) => {
    0 <= i < min(incoming.size, surprises.size)
      and chart.is_sure(level, incoming[i], ties.place_at(tie_bits, i), surprises[i])
  })
}

spec fn bound(number: Int, size: Int) -> Int { min(number * band_size, size) }

proof fn parts_cover(parts: [Field], count: Int, incoming: [Rating]) {
  require 0 <= count <= parts.size
  require every k, part in parts {
    part.entrants == incoming[bound(k, incoming.size)..bound(k + 1, incoming.size)]
  }

  claim parts[..count].flat_map(part => part.entrants) == incoming[..bound(count, incoming.size)]

  if count > 0 { parts_cover(parts, count - 1, incoming) }
}

proof fn bands_add_up(
  bands: [BandSurvey],
  count: Int,
  curve: Curve,
  incoming: [Rating],
  tie_bits: [u8],
  surprises: [Surprise],
) {
  require 0 <= count <= bands.size, surprises.size == incoming.size
  require every k in 0..bands.size {
    bands[k].is_for(
      curve,
      incoming,
      tie_bits,
      bound(k, incoming.size),
      surprises[bound(k, incoming.size)..bound(k + 1, incoming.size)],
    )
  }

  spec end = bound(count, incoming.size)
  claim bands[..count].sum(band => band.totals.good) == surprises[..end].sum(it => max(it, 0))
  claim bands[..count].sum(band => band.totals.bad) == surprises[..end].sum(it => max(-it, 0))
  claim every i in 0..end {
    is_surprise(incoming, incoming[i], ties.place_at(tie_bits, i), surprises[i])
  }

  claim if incoming.size <= most_for_watch {
    is_watched(
      curve.chart(),
      bands[..count].flat_map(band => band.fragile),
      incoming,
      tie_bits,
      surprises,
      end,
    )
  }

  if count > 0 {
    (last, start) = (bands[count - 1], bound(count - 1, incoming.size))
    bands_add_up(bands, count - 1, curve, incoming, tie_bits, surprises)
    prove last.is_for(curve, incoming, tie_bits, start, surprises[start..end])
  }
}

spec fn Totals.side(self, sign: Int) -> Int {
  if sign > 0 { @good } else { @bad }
}

spec fn Totals.rate_of(self, sign: Int) -> Int {
  if @side(sign) == 0 { 0 } else { (min(@good, @bad) << 31) / @side(sign) }
}

proof fn rate_brackets(totals: Totals, sign: Int, size: Int, low: Int, high: Int) {
  require sign == 1 or sign == -1, size > 0, 0 <= low <= totals.rate_of(sign) < high
  claim (size * low) >> 32 <= sign * totals.earned(sign * size) <= (size * high) >> 32

  if totals.side(sign) > 0 {
    fraction_is_between(min(totals.good, totals.bad), totals.side(sign), size, low, high)
  }
}

proof fn fraction_is_between(shared: Int, side: Int, size: Int, low: Int, high: Int) {
  require shared >= 0, side > 0, size > 0, 0 <= low <= (shared << 31) / side < high
  claim (size * low) >> 32 <= size * shared / (2 * side) <= (size * high) >> 32

  (rate, whole) = ((shared << 31) / side, size * shared / (2 * side))
  prove low * side <= shared << 31 <= high * side
  scaling_keeps_order(size * high, whole << 32, side)
}
