// Why a watch is still right once a patch has been folded into its sheet.
part of sheet

proof fn patched_are_fragile(
  watch: Watch,
  fragile: [Fragile],
  others: [Fragile],
  lines: [Line],
  tie_bits: [u8],
  first: Outcome,
  last: Outcome,
) {
  spec size = first.incoming.size

  require watch.is_for(first.incoming, tie_bits, first.surprises), are_lines(lines, size)
  require first.surprises.size == size, last.incoming.size == size, last.surprises.size == size
  require every i in 0..size {
    lines.any(line => line.index == i)
      or (last.incoming[i] == first.incoming[i] and last.surprises[i] == first.surprises[i])
  }

  require curve.is_in_order(others)
  require every entrant in others {
    watch.fragile.has(entrant) and lines.all(line => line.index != entrant / 8)
  }

  require every entrant in watch.fragile {
    others.has(entrant) or lines.any(line => line.index == entrant / 8)
  }

  require fragile.is_sorted(),
    is_permutation(fragile, others + lines.map(line => curve.fragile_at(line.index)))

  claim watch.field.size == size
  claim rating.is_watched(watch.chart(), fragile, last.incoming, tie_bits, last.surprises, size)

  added = lines.map(line => curve.fragile_at(line.index))
  prove every k in 0..lines.size {
    added[k] / 8 == lines[k].index and added[k] % 8 == curve.level_count
  }

  prove curve.is_in_order(fragile)
}
