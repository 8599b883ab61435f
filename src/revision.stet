// What a correction does to a saved contest whose standings haven't changed.
//
// Usually few of its entrants come in with a new rating, so its curve hardly moves. Then only they
// and the most fragile entrants need new surprises, and the contest gets a patch. Otherwise it's
// rated afresh, and gets a new sheet.
part patching, proofs/revision, proofs/patching

import parallel
import ./bits
import ./curve { Curve, Fragile, Level, Surprise, is_surprise }
import ./field { Rating, how_many }
import ./marks { Marks }
import ./names { Student }
import ./rating { Outcome, Totals, Watch, band_size }
import ./sheet { Bands, Line, Sheet, are_lines }
import ./store { Sealed, Unreadable }
import ./ties

// `shifts` says how much more, or less, the contest now changes some students' ratings.
pub data Revision { part: Sealed, is_patch: Bool, shifts: List<(Student, i32)> }

// An entrant's index, and how far their incoming rating has shifted.
data Move { index: Size, amount: i32 }

// An entrant's index, and how much more the contest now changes their rating.
data Shift { index: u32, amount: i32 }

// `shifted` has how far each student's rating is from what it was before the correction. Returns
// none, with nothing computed, if every entrant's is the same.
pub fn revise(saved: Sheet, shifted: Marks) -> Revision? {
  // A contest is computed again just when an entrant's incoming rating has changed.
  claim if succeeds and saved.bands() returns found {
    (result is none) == is_unshifted(found, shifted)
  }

  claim if saved.bands() returns found and is_unshifted(found, shifted) {
    patch_for never called and Outcome.of never called
  }

  bands = saved.bands()
  moves = moves_in(bands, shifted)
  prove moves.is_empty() == is_unshifted(bands, shifted)
  if moves.is_empty() { return none }
  lines = saved.lines()
  if is_worth_patching(bands.size, lines.size + moves.size)
      and saved.watch() is some(watch)
      and patch_for(bands, saved.ties(), watch, lines, saved.totals, moves) is some(patch) {
    shifts = patch.shifts.map(shift => (bands.student_at(shift.index), shift.amount))
    return Revision {
      part: Sealed.of(sheet.patch(patch.totals, patch.lines)),
      is_patch: true,
      shifts,
    }
  }

  (after, found) = rated_afresh(bands.unpack(lines, saved.totals), saved.ties(), moves)
  students = saved.entrants(shifted.student_count())
  shifts = found.map(shift => (students[shift.index], shift.amount))
  Revision { part: Sealed.of(sheet.pack(students, saved.ties(), after)), is_patch: false, shifts }
}

spec fn is_unshifted(bands: Bands, shifted: Marks) -> Bool {
  every index in 0..bands.size { shifted.value(bands.student(index)) == 0 }
}

fn moves_in(bands: Bands, shifted: Marks) -> List<Move> {
  claim if succeeds {
    are_moves(result, bands, shifted, 0, bands.size) and are_in_order(result, bands.size)
  }

  claim if succeeds {
    every index in 0..bands.size {
      amount_at(result, index) == shifted.value(bands.student(index))
    }
  }

  by_band = parallel.filled_by(bands.list.size, number => moves_in_band(bands, number, shifted))
  proof bands_join(by_band, by_band.size, bands, shifted)
  by_band.flatten()
}

fn moves_in_band(bands: Bands, number: Size, shifted: Marks) -> List<Move> {
  claim if succeeds {
    are_moves(result, bands, shifted, number * band_size, min((number + 1) * band_size, bands.size))
  }

  students = bands.list[number].students
  marked = shifted.find_in(students)
  var moves = List<Move>()
  moves.reserve_exact(marked.size)
  spec start = number * band_size
  prove every index in start..start + students.size {
    bands.student(index) == students.at(index - start)
  }

  for k, at in marked {
    invariant are_moves(moves, bands, shifted, start, start + (marked.get(k) else students.size))

    amount = shifted.of(students.bits_at(at))
    if amount != 0 { moves.push(Move { index: number * band_size + at, amount }) }
    prove every index in start + at + 1..start + (marked.get(k + 1) else students.size) {
      not marked.has(index - start) and shifted.value(bands.student(index)) == 0
    }
  }

  moves
}

fn rated_afresh(before: Outcome, tie_bits: [u8], moves: [Move]) -> (Outcome, List<Shift>) {
  proved require before.surprises.size == before.incoming.size
    and are_in_order(moves, before.incoming.size)
  claim has_moved(before, result.0, moves) and result.0.is_exact(tie_bits)
  claim are_shifts(result.1, before, result.0)

  var incoming = copy before.incoming
  for done, move in moves {
    invariant every i in 0..incoming.size {
      incoming[i]
        == before.incoming[i]
          + if done == moves.size or i < moves[done].index { amount_at(moves, i) } else { 0 }
    }

    incoming[move.index] += move.amount
  }

  after = Outcome.of(incoming, tie_bits)
  (after, shifts_between(before, after))
}

fn shifts_between(before: Outcome, after: Outcome) -> List<Shift> {
  require before.surprises.size == after.surprises.size
  claim are_shifts(result, before, after)

  (was, now) = (before.changes(), after.changes())
  var shifts = List<Shift>()
  for at, change in now {
    if change != was[at] {
      shifts.push(Shift { index: u32(at), amount: change - was[at] })
    }
  }

  shifts
}

// Whether each entrant comes in with their old rating plus their move, if they have one.
spec fn has_moved(before: Outcome, after: Outcome, moves: [Move]) -> Bool {
  after.incoming.size == before.incoming.size and every i in 0..after.incoming.size {
    after.incoming[i] == before.incoming[i] + amount_at(moves, i)
  }
}

// Whether these are just the entrants whose changes differ, once each, with the differences.
spec fn are_shifts(shifts: [Shift], before: Outcome, after: Outcome) -> Bool {
  lists_shifts(shifts, before.surprises.size, _ => true, i => shift_at(before, after, i))
}

spec fn shift_at(before: Outcome, after: Outcome, index: Int) -> Int {
  after.totals.earned(after.surprises.get(index) else 0)
    - before.totals.earned(before.surprises.get(index) else 0)
}
