// Why a revision finds every shifted entrant.
part of revision

// Whether these are the moves of just the shifted entrants from `start` up to `end`, in order.
spec fn are_moves(moves: [Move], bands: Bands, shifted: Marks, start: Int, end: Int) -> Bool {
  opaque

  bits.rise(moves.map(move => Int(move.index)))
    and (every move in moves {
      start <= move.index < end
        and move.amount != 0
        and move.amount == shifted.value(bands.student(move.index))
    })
    and every index in start..end {
      shifted.value(bands.student(index)) == 0 or any move in moves { move.index == index }
    }
}

proof fn moves_join(a: [Move], b: [Move], bands: Bands, shifted: Marks, middle: Int, end: Int) {
  require 0 <= middle <= end,
    are_moves(a, bands, shifted, 0, middle),
    are_moves(b, bands, shifted, middle, end)
  claim are_moves(a + b, bands, shifted, 0, end)
}

proof fn bands_join(by_band: [List<Move>], count: Int, bands: Bands, shifted: Marks) {
  require 0 <= count <= by_band.size, by_band.size == bands.list.size
  require every number, moves in by_band {
    are_moves(moves, bands, shifted, number * band_size, min((number + 1) * band_size, bands.size))
  }

  claim are_moves(
    by_band[..count].flat_map(moves => moves),
    bands,
    shifted,
    0,
    min(count * band_size, bands.size),
  )

  if count > 0 {
    (earlier, last) = (by_band[..count - 1].flat_map(moves => moves), by_band[count - 1])
    bands_join(by_band, count - 1, bands, shifted)
    moves_join(
      earlier,
      last,
      bands,
      shifted,
      (count - 1) * band_size,
      min(count * band_size, bands.size),
    )
  }
}

spec fn are_in_order(moves: [Move], size: Int) -> Bool {
  every j in 0..moves.size {
    moves[j].index < size and every i in 0..j { moves[i].index < moves[j].index }
  }
}

spec fn amount_at(moves: [Move], index: Int) -> Int {
  opaque

  claim (any move in moves { move.index == index and move.amount == result })
    or (result == 0 and moves.all(move => move.index != index))

  moves.first_where(move => move.index == index)?.amount else 0
}

// Whether the list has each entrant that's done once, with their amount, unless that's 0.
spec fn lists_shifts(
  shifts: [Shift],
  size: Int,
  is_done: fn(Int) -> Bool,
  amount: fn(Int) -> Int,
) -> Bool {
  shifts.all_distinct(shift => shift.index)
    and (every shift in shifts {
      shift.index < size
        and is_done(shift.index)
        and shift.amount != 0
        and shift.amount == amount(shift.index)
    })
    and every i in 0..size {
      if is_done(i) and amount(i) != 0 {
        any shift in shifts { shift.index == i }
      }
    }
}
