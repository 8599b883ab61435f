// How the bands of a large contest add up to the whole.
part of rating

spec fn Band.is_for(
  self,
  curve: Curve,
  incoming: [Rating],
  tie_bits: [u8],
  start: Int,
  surprises: [Surprise],
) -> Bool {
  opaque

  0 <= start
    and start + surprises.size <= incoming.size
    and @totals.are_of(surprises)
    and (every i in start..start + surprises.size {
      is_surprise(incoming, incoming[i], ties.place_at(tie_bits, i), surprises[i - start])
    })
    and (incoming.size > most_for_watch
      or lists_fragile(@fragile, start, start + surprises.size, (i, level) => {
        start <= i < start + surprises.size
          and curve.chart()
            .is_sure(level, incoming[i], ties.place_at(tie_bits, i), surprises[i - start])
      }))
}

// Whether the list is right for the entrants before `end`.
pub spec fn is_watched(
  chart: Chart,
  fragile: [Fragile],
  incoming: [Rating],
  tie_bits: [u8],
  surprises: [Surprise],
  end: Int,
) -> Bool {
  lists_fragile(fragile, 0, end, (i, level) => {
    0 <= i < min(incoming.size, surprises.size)
      and chart.is_sure(level, incoming[i], ties.place_at(tie_bits, i), surprises[i])
  })
}

spec fn bound(number: Int, size: Int) -> Int { min(number * band_size, size) }

proof fn bands_add_up(
  bands: [Band],
  count: Int,
  curve: Curve,
  incoming: [Rating],
  tie_bits: [u8],
  surprises: [Surprise],
) {
  require 0 <= count <= bands.size, surprises.size == incoming.size
  require every k in 0..bands.size {
    bands[k].is_for(
      curve,
      incoming,
      tie_bits,
      bound(k, incoming.size),
      surprises[bound(k, incoming.size)..bound(k + 1, incoming.size)],
    )
  }

  spec end = bound(count, incoming.size)
  claim bands[..count].sum(band => band.totals.good) == surprises[..end].sum(it => max(it, 0))
  claim bands[..count].sum(band => band.totals.bad) == surprises[..end].sum(it => max(-it, 0))
  claim every i in 0..end {
    is_surprise(incoming, incoming[i], ties.place_at(tie_bits, i), surprises[i])
  }

  claim if incoming.size <= most_for_watch {
    is_watched(
      curve.chart(),
      bands[..count].flat_map(band => band.fragile),
      incoming,
      tie_bits,
      surprises,
      end,
    )
  }

  if count > 0 {
    (last, start) = (bands[count - 1], bound(count - 1, incoming.size))
    bands_add_up(bands, count - 1, curve, incoming, tie_bits, surprises)
    prove last.is_for(curve, incoming, tie_bits, start, surprises[start..end])
    prove surprises[..end] == surprises[..start] + surprises[start..end]
    prove bands[..count].flat_map(band => band.fragile)
      == bands[..count - 1].flat_map(band => band.fragile) + last.fragile
    if incoming.size <= most_for_watch {
      one_more_band(
        bands[..count - 1].flat_map(band => band.fragile),
        last,
        curve,
        incoming,
        tie_bits,
        surprises,
        start,
        end,
      )
    }
  }
}

proof fn one_more_band(
  fragile: [Fragile],
  band: Band,
  curve: Curve,
  incoming: [Rating],
  tie_bits: [u8],
  surprises: [Surprise],
  start: Int,
  end: Int,
) {
  require 0 <= start <= end <= surprises.size, surprises.size == incoming.size <= most_for_watch
  require is_watched(curve.chart(), fragile, incoming, tie_bits, surprises, start)
  require band.is_for(curve, incoming, tie_bits, start, surprises[start..end])
  claim is_watched(curve.chart(), fragile + band.fragile, incoming, tie_bits, surprises, end)

  prove every entrant in band.fragile { (fragile + band.fragile).has(entrant) }
}
