// Why a revision finds every shifted entrant.
part of revision

// Whether these are the moves of just the shifted entrants from `start` up to `end`, in order.
spec fn are_moves(moves: [Move], bands: Bands, shifted: Marks, start: Int, end: Int) -> Bool {
  opaque

  bits.rise(moves.map(move => Int(move.index)))
    and (every move in moves {
      start <= move.index < end
        and move.amount != 0
        and move.amount == shifted.value(bands.student(move.index))
    })
    and every index in start..end {
      shifted.value(bands.student(index)) == 0 or any move in moves { move.index == index }
    }
}

proof fn moves_join(a: [Move], b: [Move], bands: Bands, shifted: Marks, middle: Int, end: Int) {
  require 0 <= middle <= end,
    are_moves(a, bands, shifted, 0, middle),
    are_moves(b, bands, shifted, middle, end)
  claim are_moves(a + b, bands, shifted, 0, end)
}

proof fn bands_join(by_band: [List<Move>], count: Int, bands: Bands, shifted: Marks) {
  require 0 <= count <= by_band.size, by_band.size == bands.list.size
  require every number, moves in by_band {
    are_moves(moves, bands, shifted, number * band_size, min((number + 1) * band_size, bands.size))
  }

  claim are_moves(
    by_band[..count].flat_map(moves => moves),
    bands,
    shifted,
    0,
    min(count * band_size, bands.size),
  )

  if count > 0 {
    (earlier, last) = (by_band[..count - 1].flat_map(moves => moves), by_band[count - 1])
    bands_join(by_band, count - 1, bands, shifted)
    prove by_band[..count].flat_map(moves => moves) == earlier + last
    moves_join(
      earlier,
      last,
      bands,
      shifted,
      (count - 1) * band_size,
      min(count * band_size, bands.size),
    )
  }
}
