// Why looking again at the suspects gives what rating the whole contest would.
part of revision

spec fn are_rising(suspects: [Suspect]) -> Bool {
  every j in 0..suspects.size {
    every i in 0..j { suspects[i].now.index < suspects[j].now.index }
  }
}

spec fn is_suspected(suspects: [Suspect], index: Int) -> Bool {
  any suspect in suspects { suspect.now.index == index }
}

spec fn Suspect.is_for(self, bands: Bands, lines: [Line], moves: [Move]) -> Bool {
  @now.index < bands.size
    and @first == bands.line(@now.index)
    and @last == bands.patched_line(lines, @now.index)
    and @now.incoming == @last.incoming + amount_at(moves, @now.index)
}

// Whether they're in order, and have everyone who is in the last patch or has moved.
spec fn are_suspects(suspects: [Suspect], bands: Bands, lines: [Line], moves: [Move]) -> Bool {
  are_rising(suspects)
    and (every suspect in suspects { suspect.is_for(bands, lines, moves) })
    and (every line in lines { is_suspected(suspects, line.index) })
    and every move in moves { is_suspected(suspects, move.index) }
}

// The same, for that many of the lines and of the moves.
spec fn has_merged(
  suspects: [Suspect],
  bands: Bands,
  lines: [Line],
  moves: [Move],
  line_count: Int,
  move_count: Int,
) -> Bool {
  0 <= line_count <= lines.size
    and 0 <= move_count <= moves.size
    and are_rising(suspects)
    and (every it in suspects {
      it.is_for(bands, lines, moves)
        and (line_count == lines.size or it.now.index < lines[line_count].index)
        and (move_count == moves.size or it.now.index < moves[move_count].index)
    })
    and (every k in 0..line_count { is_suspected(suspects, lines[k].index) })
    and every k in 0..move_count { is_suspected(suspects, moves[k].index) }
}

proof fn merge_step(
  suspects: [Suspect],
  added: Suspect,
  bands: Bands,
  lines: [Line],
  moves: [Move],
  l: Int,
  m: Int,
  has_line: Bool,
  has_move: Bool,
) {
  require are_lines(lines, bands.size), are_in_order(moves, bands.size), has_line or has_move
  require has_merged(suspects, bands, lines, moves, l, m)
  require added.now.index < bands.size, added.first == bands.line(added.now.index)
  require if has_line {
    l < lines.size and added.last == lines[l] and lines[l].index == added.now.index
  } else {
    added.last == added.first and (l == lines.size or added.now.index < lines[l].index)
  }

  require if has_move {
    m < moves.size
      and moves[m].index == added.now.index
      and added.now.incoming == added.last.incoming + moves[m].amount
  } else {
    added.now.incoming == added.last.incoming
      and (m == moves.size or added.now.index < moves[m].index)
  }

  claim has_merged(suspects + [added], bands, lines, moves, l + Int(has_line), m + Int(has_move))
}

spec fn Suspect.is_like(self, other: Suspect) -> Bool {
  @first == other.first
    and @last == other.last
    and @now.index == other.now.index
    and @now.incoming == other.now.incoming
}

spec fn Suspect.is_settled(self, moved: Curve, tie_bits: [u8]) -> Bool {
  is_surprise(
    moved.field.entrants,
    @now.incoming,
    ties.place_at(tie_bits, @now.index),
    @now.surprise,
  )
}

proof fn settling_keeps_suspects(
  before: [Suspect],
  after: [Suspect],
  bands: Bands,
  lines: [Line],
  moves: [Move],
) {
  require are_suspects(before, bands, lines, moves), after.size == before.size
  require every k in 0..after.size { after[k].is_like(before[k]) }
  claim are_suspects(after, bands, lines, moves)
  claim every it in before { is_suspected(after, it.now.index) }
}

spec fn are_changed_lines(lines: [Line], suspects: [Suspect]) -> Bool {
  (every j in 0..lines.size {
    every i in 0..j { lines[i].index < lines[j].index }
  })
    and (every line in lines {
      any suspect in suspects { suspect.now == line }
    })
    and every suspect in suspects { suspect.now == suspect.first or lines.has(suspect.now) }
}

spec fn Suspect.is_between(self, before: Outcome, after: Outcome) -> Bool {
  index = @now.index
  before.surprises.get(index) == @last.surprise
    and after.surprises.get(index) == @now.surprise
    and after.incoming.get(index) == @now.incoming
}

// Whether both outcomes have the suspects' numbers, and the sheet's for everyone else.
spec fn differ_by(suspects: [Suspect], bands: Bands, before: Outcome, after: Outcome) -> Bool {
  are_rising(suspects)
    and before.surprises.size == bands.size
    and after.surprises.size == bands.size
    and after.incoming.size == bands.size
    and (every suspect in suspects { suspect.is_between(before, after) })
    and every i in 0..bands.size {
      is_suspected(suspects, i)
        or (after.incoming[i] == bands.line(i).incoming
          and after.surprises[i] == bands.line(i).surprise
          and before.surprises[i] == bands.line(i).surprise)
    }
}

proof fn kept_lines_are_right(
  suspects: [Suspect],
  kept: [Line],
  bands: Bands,
  lines: [Line],
  moves: [Move],
  earlier: Totals,
  totals: Totals,
) {
  require are_suspects(suspects, bands, lines, moves), are_changed_lines(kept, suspects)
  claim are_lines(kept, bands.size)
  claim differ_by(suspects, bands, bands.outcome(lines, earlier), bands.outcome(kept, totals))
  claim has_moved(bands.outcome(lines, earlier), bands.outcome(kept, totals), moves)
}

spec fn drift_at(bands: Bands, earlier: Totals, totals: Totals, index: Int) -> Int {
  if not (0 <= index < bands.size) { return 0 }
  totals.earned(bands.line(index).surprise) - earlier.earned(bands.line(index).surprise)
}

spec fn has_drifts(
  drifts: [(Surprise, i32)],
  bands: Bands,
  earlier: Totals,
  totals: Totals,
) -> Bool {
  opaque

  drifts.all_distinct(drift => drift.0)
    and (every drift in drifts {
      drift.1 != 0 and drift.1 == totals.earned(drift.0) - earlier.earned(drift.0)
    })
    and every i in 0..bands.size {
      drift_at(bands, earlier, totals, i) == 0
        or any drift in drifts { drift.0 == bands.line(i).surprise }
    }
}

// Whether these are the shifts of the entrants from `start` up to `end` who aren't suspects.
spec fn are_drifts(
  shifts: [Shift],
  bands: Bands,
  suspects: [Suspect],
  earlier: Totals,
  totals: Totals,
  start: Int,
  end: Int,
) -> Bool {
  opaque

  lists_shifts(
    shifts,
    bands.size,
    i => start <= i < end and not is_suspected(suspects, i),
    i => drift_at(bands, earlier, totals, i),
  )
}

proof fn drifts_join(
  by_band: [List<Shift>],
  count: Int,
  bands: Bands,
  suspects: [Suspect],
  earlier: Totals,
  totals: Totals,
) {
  require 0 <= count <= by_band.size
  require every number, shifts in by_band {
    are_drifts(
      shifts,
      bands,
      suspects,
      earlier,
      totals,
      number * band_size,
      (number + 1) * band_size,
    )
  }

  claim are_drifts(
    by_band[..count].flat_map(shifts => shifts),
    bands,
    suspects,
    earlier,
    totals,
    0,
    count * band_size,
  )

  if count > 0 {
    drifts_join(by_band, count - 1, bands, suspects, earlier, totals)
  }
}

proof fn all_drifts_join(
  by_band: [List<Shift>],
  bands: Bands,
  suspects: [Suspect],
  earlier: Totals,
  totals: Totals,
) {
  require by_band.size == bands.list.size
  require every number, shifts in by_band {
    are_drifts(
      shifts,
      bands,
      suspects,
      earlier,
      totals,
      number * band_size,
      (number + 1) * band_size,
    )
  }

  claim are_drifts(
    by_band.flat_map(shifts => shifts),
    bands,
    suspects,
    earlier,
    totals,
    0,
    bands.size,
  )

  drifts_join(by_band, by_band.size, bands, suspects, earlier, totals)
}

// Two lists that differ only at the suspects have sums that differ by the suspects' terms.
proof fn sparse_sum(
  suspects: [Suspect],
  a: [i32],
  b: [i32],
  was: fn(Suspect) -> i32,
  now: fn(Suspect) -> i32,
  f: fn(i32) -> Int,
) {
  require are_rising(suspects), a.size == b.size
  require every it in suspects {
    it.now.index < a.size and a[it.now.index] == was(it) and b[it.now.index] == now(it)
  }

  require every i in 0..a.size { a[i] == b[i] or is_suspected(suspects, i) }
  claim b.sum(f) == a.sum(f) + suspects.sum(it => f(now(it)) - f(was(it)))
  decreases suspects.size

  if suspects.last() is some(last) {
    (rest, undone) = (suspects[..suspects.size - 1], b.with_item_at(last.now.index, was(last)))
    sparse_sum(rest, a, undone, was, now, f)
  }
}

proof fn totals_are_right(suspects: [Suspect], bands: Bands, before: Outcome, after: Outcome) {
  require differ_by(suspects, bands, before, after), before.totals.are_of(before.surprises)
  require after.totals.good
    == before.totals.good + suspects.sum(it => max(it.now.surprise, 0) - max(it.last.surprise, 0))
  require after.totals.bad
    == before.totals.bad + suspects.sum(it => max(-it.now.surprise, 0) - max(-it.last.surprise, 0))
  claim after.totals.are_of(after.surprises)

  sparse_sum(
    suspects,
    before.surprises,
    after.surprises,
    it => it.last.surprise,
    it => it.now.surprise,
    surprise => max(surprise, 0),
  )
  sparse_sum(
    suspects,
    before.surprises,
    after.surprises,
    it => it.last.surprise,
    it => it.now.surprise,
    surprise => max(-surprise, 0),
  )
}

proof fn count_is_sum(ratings: [Rating], wanted: Rating) {
  claim how_many(ratings, wanted) == ratings.sum(rating => Int(rating == wanted))
  claim how_many(ratings, wanted) == ratings.count_of(wanted)

  if ratings.size > 0 { count_is_sum(ratings[..ratings.size - 1], wanted) }
}

proof fn gain_is_sum(altered: [Suspect], wanted: Rating) {
  claim field.gain(altered.map(it => (it.first.incoming, it.now.incoming)), wanted)
    == altered.sum(it => Int(it.now.incoming == wanted) - Int(it.first.incoming == wanted))

  if altered.size > 0 { gain_is_sum(altered[..altered.size - 1], wanted) }
}

proof fn moved_field_is_right(
  watched: [Rating],
  moved: [Rating],
  altered: [Suspect],
  bands: Bands,
  lines: [Line],
  moves: [Move],
  totals: Totals,
  after: Outcome,
) {
  require are_suspects(altered, bands, lines, moves),
    has_moved(bands.outcome(lines, totals), after, moves)
  require is_permutation(watched, bands.outcome([], totals).incoming)
  require every rating: Rating {
    how_many(moved, rating)
      == how_many(watched, rating)
        + field.gain(altered.map(it => (it.first.incoming, it.now.incoming)), rating)
  }

  claim is_permutation(moved, after.incoming)

  first = bands.outcome([], totals).incoming
  prove every i in 0..bands.size { first[i] == bands.line(i).incoming }
  prove every i in 0..bands.size { first[i] == after.incoming[i] or is_suspected(altered, i) }
  prove every wanted: Rating { moved.count_of(wanted) == after.incoming.count_of(wanted) } by {
    sparse_sum(
      altered,
      first,
      after.incoming,
      it => it.first.incoming,
      it => it.now.incoming,
      rating => Int(rating == wanted),
    )
    gain_is_sum(altered, wanted)
    permutation_count_of(watched, first, wanted)
    count_is_sum(after.incoming, wanted)
  }
}

proof fn surprises_are_exact(
  suspects: [Suspect],
  bands: Bands,
  watch: Watch,
  moved: Curve,
  level: Level,
  tie_bits: [u8],
  totals: Totals,
  before: Outcome,
  after: Outcome,
) {
  require differ_by(suspects, bands, before, after),
    is_permutation(moved.field.entrants, after.incoming)
  require watch.is_for(
    bands.outcome([], totals).incoming,
    tie_bits,
    bands.outcome([], totals).surprises,
  )
  require moved.field.size == watch.field.size,
    moved.top == watch.top,
    moved.is_within(watch.sums, level)
  require every it in suspects { it.is_settled(moved, tie_bits) }
  require every entrant in watch.fragile {
    if entrant % 8 > level { is_suspected(suspects, entrant / 8) }
  }

  claim every i in 0..bands.size {
    is_surprise(after.incoming, after.incoming[i], ties.place_at(tie_bits, i), after.surprises[i])
  } by {
    (rating, place, surprise) = (after.incoming[i], ties.place_at(tie_bits, i), after.surprises[i])
    if not is_suspected(suspects, i) {
      prove bands.patched_line([], i) == bands.line(i)
      sure_level = (watch.fragile.first_where(entrant => entrant / 8 == i) else 0) % 8
      curve.surprise_stands(moved, watch.chart(), level, sure_level, rating, place, surprise)
    }

    curve.order_is_ignored(moved.field.entrants, after.incoming, rating, place, surprise)
  }
}
