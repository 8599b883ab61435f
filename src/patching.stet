// Revises a large contest by looking again at just a few of its entrants.
part of revision

// A patch is for at most one entrant in this many, and for at most this many drifts.
const entrants_per_line = 8
const most_drifts = 32

fn is_worth_patching(size: Size, line_count: Int) -> Bool { line_count * entrants_per_line <= size }

// It replaces the contest's last patch. The shifts are from the changes that that one gave.
data Patch { totals: Totals, lines: List<Line>, shifts: List<Shift> }

// An entrant who gets a new look. `first` is as the sheet has them, and `last` as its patch does.
data Suspect { first: Line, last: Line, now: Line }

// Takes a sheet's parts, and the lines and totals of its last patch. Returns none if too much has
// changed for a patch.
fn patch_for(
  bands: Bands,
  tie_bits: [u8],
  watch: Watch,
  lines: [Line],
  totals: Totals,
  moves: [Move],
) -> Patch? {
  proved require are_lines(lines, bands.size) and are_in_order(moves, bands.size)
  spec sheet = bands.outcome([], totals)
  spec before = bands.outcome(lines, totals)

  // `Outcome.of` is proved to leave a sheet like this, and a patch changes neither it nor its
  // watch.
  spec is_sound =
    watch.is_for(sheet.incoming, tie_bits, sheet.surprises) and totals.are_of(before.surprises)

  claim if succeeds and result is some(patch) {
    after = bands.outcome(patch.lines, patch.totals)
    are_lines(patch.lines, bands.size)
      and has_moved(before, after, moves)
      and are_shifts(patch.shifts, before, after)
  }

  // The patched contest is just as if it had been rated afresh, so rules 2 and 3 hold for it too.
  claim if is_sound and succeeds and result is some(patch) {
    after = bands.outcome(patch.lines, patch.totals)
    after.is_exact(tie_bits) and after.is_fair(tie_bits) and after.is_just(tie_bits)
  }

  altered = altered_entrants(bands, lines, moves)
  pairs = altered.map(it => (it.first.incoming, it.now.incoming))
  moved =
    Curve.from(watch.field.moved(pairs) else fail Unreadable.damaged, watch.top, watch.sums.size)
  level = try moved.level_from(watch.sums)
  risky = curve.at_risk(watch.fragile, level)
  var suspects = with_others(bands, altered, risky, proof_only(lines), proof_only(moves))
  spec unsettled = suspects
  settle(edit suspects, moved, tie_bits)
  proof settling_keeps_suspects(unsettled, suspects, bands, lines, moves)

  new_totals = totals_after(suspects, totals)
  kept = changed_lines(suspects)
  spec after = bands.outcome(kept, new_totals)
  proof kept_lines_are_right(suspects, kept, bands, lines, moves, totals, new_totals)
  var shifts = try drifted(bands, suspects, totals, new_totals)
  add_shifts(edit shifts, suspects, proof_only(before), proof_only(after), totals, new_totals)

  proof if is_sound {
    moved_field_is_right(
      watch.field.entrants, moved.field.entrants, altered, bands, lines, moves, totals, after,
    )
    prove every entrant in watch.fragile {
      if entrant % 8 > level {
        risky.has(entrant / 8) and is_suspected(suspects, entrant / 8)
      }
    }

    surprises_are_exact(suspects, bands, watch, moved, level, tie_bits, totals, before, after)
    totals_are_right(suspects, bands, before, after)
    rating.exact_is_fair(after, tie_bits)
    rating.exact_is_just(after, tie_bits)
  }

  Patch { totals: new_totals, lines: kept, shifts }
}

// The entrants who are in the patch or have moved, in order.
fn altered_entrants(bands: Bands, lines: [Line], moves: [Move]) -> List<Suspect> {
  proved require are_lines(lines, bands.size) and are_in_order(moves, bands.size)
  claim if succeeds { are_suspects(result, bands, lines, moves) }

  var suspects = List<Suspect>(), next = 0
  suspects.reserve(lines.size + moves.size)
  for done, move in moves {
    // It's a merge, with one suspect for an entrant who is in both lists.
    invariant has_merged(suspects, bands, lines, moves, next, done)

    while next < lines.size and lines[next].index < move.index {
      suspect = in_patch(bands, lines[next])
      suspects.push(suspect)
      next += 1
    }

    is_in_patch = next < lines.size and lines[next].index == move.index
    var suspect = if is_in_patch {
      in_patch(bands, lines[next])
    } else {
      unpatched(bands, move.index)
    }

    suspect.now.incoming += move.amount
    proof merge_step(suspects, suspect, bands, lines, moves, next, done, is_in_patch, true)
    suspects.push(suspect)
    next += Int(is_in_patch)
  }

  for rest in next..lines.size {
    invariant has_merged(suspects, bands, lines, moves, rest, moves.size)

    suspect = in_patch(bands, lines[rest])
    suspects.push(suspect)
  }

  suspects
}

// Those entrants and the ones at these indexes, in order.
fn with_others(
  bands: Bands,
  altered: [Suspect],
  indexes: [Int],
  lines: ProofOnly<List<Line>>,
  moves: ProofOnly<List<Move>>,
) -> List<Suspect> {
  proved require are_suspects(altered, bands, lines, moves)
  claim if succeeds {
    are_suspects(result, bands, lines, moves)
      and every index in indexes { is_suspected(result, index) }
  }

  var suspects = List<Suspect>(), next = 0, last = -1
  suspects.reserve(altered.size + indexes.size)
  for index in indexes {
    invariant 0 <= next <= altered.size and are_rising(suspects)

    if index <= last { fail Unreadable.damaged }
    while next < altered.size and altered[next].now.index <= index {
      invariant every it in suspects { it.is_for(bands, lines, moves) and it.now.index <= last }
      invariant every k in 0..altered.size {
        if k < next {
          suspects.has(altered[k]) and altered[k].now.index <= last
        } else {
          altered[k].now.index > last
        }
      }

      invariant last < index or (last == index and is_suspected(suspects, index))

      suspects.push(altered[next])
      (last, next) = (altered[next].now.index, next + 1)
    }

    if last != index {
      suspect = unpatched(bands, index)
      suspects.push(suspect)
    }

    last = index
  }

  suspects.extend(altered[next..])
  suspects
}

inline fn in_patch(bands: Bands, line: Line) -> Suspect {
  Suspect { first: bands.line_at(line.index), last: line, now: line }
}

inline fn unpatched(bands: Bands, index: Size) -> Suspect {
  line = bands.line_at(index)
  Suspect { first: line, last: line, now: line }
}

// Finds the suspects' surprises on the moved curve.
fn settle(edit suspects: [Suspect], moved: Curve, tie_bits: [u8]) {
  proved require are_rising(suspects)
  claim every k in 0..suspects.size {
    suspects[k].is_like((old suspects)[k]) and suspects[k].is_settled(moved, tie_bits)
  }

  places = ties.places_at(tie_bits, suspects.map(suspect => suspect.now.index))
  for k, edit suspect in suspects {
    suspect.now.surprise = moved.surprise(suspect.now.incoming, places[k], suspect.last.surprise)
  }
}

fn totals_after(suspects: [Suspect], earlier: Totals) -> Totals {
  claim result.good
    == earlier.good + suspects.sum(it => max(it.now.surprise, 0) - max(it.last.surprise, 0))
  claim result.bad
    == earlier.bad + suspects.sum(it => max(-it.now.surprise, 0) - max(-it.last.surprise, 0))

  var totals = earlier
  for suspect in suspects { totals.replace(suspect.last.surprise, suspect.now.surprise) }
  totals
}

// An entrant who is back to what the sheet has needs no line.
fn changed_lines(suspects: [Suspect]) -> List<Line> {
  proved require are_rising(suspects)
  claim are_changed_lines(result, suspects)

  var lines = List<Line>()
  for suspect in suspects {
    if suspect.now != suspect.first { lines.push(suspect.now) }
  }

  lines
}

// Adds the suspects' shifts to the others'.
fn add_shifts(
  edit shifts: List<Shift>,
  suspects: [Suspect],
  before: ProofOnly<Outcome>,
  after: ProofOnly<Outcome>,
  earlier: Totals,
  totals: Totals,
) {
  proved require are_rising(suspects) and before.totals == earlier and after.totals == totals
  proved require every it in suspects { it.is_between(before, after) }
  proved require lists_shifts(
    shifts,
    before.surprises.size,
    i => not is_suspected(suspects, i),
    i => shift_at(before, after, i),
  )
  claim are_shifts(shifts, before, after)

  for done, suspect in suspects {
    invariant lists_shifts(
      shifts,
      before.surprises.size,
      i => not is_suspected(suspects, i) or done == suspects.size or i < suspects[done].now.index,
      i => shift_at(before, after, i),
    )

    if totals == earlier and suspect.now.surprise == suspect.last.surprise { continue }
    amount = totals.change(suspect.now.surprise) - earlier.change(suspect.last.surprise)
    if amount != 0 {
      shifts.push(Shift { index: u32(suspect.now.index), amount: i32(amount) })
    }
  }
}

// New totals may round a few surprises' changes the other way. Returns the shifts of the other
// entrants who have those surprises, or none if there are too many to look for.
fn drifted(bands: Bands, suspects: [Suspect], earlier: Totals, totals: Totals) -> List<Shift>? {
  proved require are_rising(suspects)
  claim if result is some(shifts) {
    are_drifts(shifts, bands, suspects, earlier, totals, 0, bands.size)
  }

  if totals == earlier { return [] }
  (least, greatest) = surprise_bounds(bands)
  drifts = totals.drifts_from(earlier, least, greatest)
  if drifts.is_empty() { return [] }
  if drifts.size > most_drifts { return none }
  both: ProofOnly<(Totals, Totals)> = proof_only((earlier, totals))
  by_band = parallel.filled_by(
    bands.list.size,
    number => drifted_in_band(bands, number, suspects, drifts, both),
  )
  proof all_drifts_join(by_band, bands, suspects, earlier, totals)
  by_band.flatten()
}

fn surprise_bounds(bands: Bands) -> (Surprise, Surprise) {
  claim every i in 0..bands.size { result.0 <= bands.line(i).surprise <= result.1 }

  var least: Surprise = 0, greatest: Surprise = 0
  for number, band in bands.list {
    invariant every i in 0..min(number * band_size, bands.size) {
      least <= bands.line(i).surprise <= greatest
    }

    (low, high) = band.surprises.bounds()
    (least, greatest) = (min(least, low), max(greatest, high))
  }

  (least, greatest)
}

fn drifted_in_band(
  bands: Bands,
  number: Size,
  suspects: [Suspect],
  drifts: [(Surprise, i32)],
  both: ProofOnly<(Totals, Totals)>,
) -> List<Shift> {
  spec earlier = both.0
  spec totals = both.1
  proved require are_rising(suspects) and has_drifts(drifts, bands, earlier, totals)
  claim are_drifts(
    result,
    bands,
    suspects,
    earlier,
    totals,
    number * band_size,
    (number + 1) * band_size,
  )

  (start, surprises) = (number * band_size, bands.list[number].surprises)
  found = surprises.find(drifts)
  prove every i in start..start + surprises.size {
    bands.line(i).surprise == surprises.signed_at(i - start)
  }

  var shifts = List<Shift>()
  for done, (at, amount) in found {
    invariant lists_shifts(
      shifts,
      bands.size,
      i => not is_suspected(suspects, i) and any k in 0..done { start + found[k].0 == i },
      i => drift_at(bands, earlier, totals, i),
    )

    if not has_suspect(suspects, start + at) {
      shifts.push(Shift { index: u32(start + at), amount })
    }
  }

  prove every i in start..start + surprises.size {
    if drift_at(bands, earlier, totals, i) != 0 {
      surprises.is_wanted(i - start, drifts) and any k in 0..found.size { start + found[k].0 == i }
    }
  }

  shifts
}

inline fn has_suspect(suspects: [Suspect], index: Int) -> Bool {
  proved require are_rising(suspects)
  claim result == is_suspected(suspects, index)

  suspects.get(suspects.partition_point(it => it.now.index < index)) is some(found)
    and found.now.index == index
}
