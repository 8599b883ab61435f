// What a correction does to a saved contest whose standings haven't changed.
//
// Usually few of its entrants come in with a new rating, so its curve hardly moves. Then only they
// and the most fragile entrants need new surprises, and the contest gets a patch. Otherwise it's
// rated afresh, and gets a new sheet.
part proofs/revision

import parallel
import ./bits
import ./curve { Curve, Surprise }
import ./field { Rating }
import ./marks { Marks }
import ./names { Student }
import ./rating { Outcome, Totals, Watch, band_size }
import ./sheet { Band, Bands, Line, Sheet }
import ./store { Sealed, Unreadable }
import ./ties

// A patch is for at most one entrant in this many, and for at most this many drifts.
const entrants_per_line = 8
const most_drifts = 32

// `shifts` says how much more, or less, the contest now changes some students' ratings.
pub data Revision { part: Sealed, is_patch: Bool, shifts: List<(Student, i32)> }

// An entrant's index, and how far their incoming rating has shifted.
data Move { index: Size, amount: i32 }

// `shifted` has how far each student's rating is from what it was before the correction. Returns
// none, with nothing computed, if every entrant's is the same.
pub fn revise(saved: Sheet, shifted: Marks) -> Revision? {
  // A contest is computed again just when an entrant's incoming rating has changed.
  claim if succeeds and saved.bands() returns found {
    (result is none) == is_unshifted(found, shifted)
  }

  claim if saved.bands() returns found and is_unshifted(found, shifted) {
    patched never called and Outcome.of never called
  }

  bands = saved.bands()
  moves = moves_in(bands, shifted)
  if moves.is_empty() { return none }
  patched(saved, bands.list, moves) else rated_afresh(saved, moves, shifted.student_count())
}

spec fn is_unshifted(bands: Bands, shifted: Marks) -> Bool {
  every index in 0..bands.size { shifted.value(bands.student(index)) == 0 }
}

fn moves_in(bands: Bands, shifted: Marks) -> List<Move> {
  claim if succeeds { are_moves(result, bands, shifted, 0, bands.size) }

  by_band = parallel.filled_by(bands.list.size, number => moves_in_band(bands, number, shifted))
  proof bands_join(by_band, by_band.size, bands, shifted)
  by_band.flatten()
}

fn moves_in_band(bands: Bands, number: Size, shifted: Marks) -> List<Move> {
  claim if succeeds {
    are_moves(result, bands, shifted, number * band_size, min((number + 1) * band_size, bands.size))
  }

  students = bands.list[number].students
  marked = shifted.find_in(students)
  var moves = List<Move>()
  moves.reserve_exact(marked.size)
  spec start = number * band_size
  prove every index in start..start + students.size {
    bands.student(index) == students.at(index - start)
  }

  for k, at in marked {
    invariant are_moves(moves, bands, shifted, start, start + (marked.get(k) else students.size))

    amount = shifted.of(students.bits_at(at))
    if amount != 0 { moves.push(Move { index: number * band_size + at, amount }) }
    prove every index in start + at + 1..start + (marked.get(k + 1) else students.size) {
      not marked.has(index - start) and shifted.value(bands.student(index)) == 0
    }
  }

  moves
}

fn rated_afresh(saved: Sheet, moves: [Move], student_count: Size) -> Revision {
  before = saved.outcome()
  var incoming = copy before.incoming, shifts = List<(Student, i32)>()
  for move in moves { incoming[move.index] += move.amount }
  after = Outcome.of(incoming, saved.ties())

  students = saved.entrants(student_count)
  was = before.changes()
  after.each_change((at, change) => {
    if change != was[at] { shifts.push((students[at], change - was[at])) }
  })

  Revision { part: Sealed.of(sheet.pack(students, saved.ties(), after)), is_patch: false, shifts }
}

// An entrant who gets a new look. `first` is as the sheet has them, and `last` as its patch does.
data Suspect { first: Line, last: Line, now: Line }

// Returns none if too much has changed for a patch.
fn patched(saved: Sheet, bands: [Band], moves: [Move]) -> Revision? {
  lines = saved.lines()
  if (lines.size + moves.size) * entrants_per_line > saved.size { return none }
  Watch { field, top, sums, fragile } = try saved.watch()
  altered = altered_entrants(bands, lines, moves)

  shifts = altered.map(it => (it.first.incoming, it.now.incoming))
  moved = Curve.from(field.moved(shifts) else fail Unreadable.damaged, top, sums.size)
  var suspects = with_others(bands, altered, curve.at_risk(fragile, try moved.level_from(sums)))

  var totals = saved.totals
  places = ties.places_at(saved.ties(), suspects.map(suspect => suspect.now.index))
  for k, edit suspect in suspects {
    suspect.now.surprise = moved.surprise(suspect.now.incoming, places[k], suspect.last.surprise)
    totals.replace(suspect.last.surprise, suspect.now.surprise)
  }

  var changes = try drifted(bands, suspects, saved.totals, totals)
  for suspect in suspects {
    if totals == saved.totals and suspect.now.surprise == suspect.last.surprise { continue }
    shift = totals.change(suspect.now.surprise) - saved.totals.change(suspect.last.surprise)
    if shift != 0 {
      changes.push((student_at(bands, suspect.now.index), i32(shift)))
    }
  }

  kept = suspects.filter_map(it => if it.now == it.first { none } else { some(it.now) })
  Revision { part: Sealed.of(sheet.patch(totals, kept)), is_patch: true, shifts: changes }
}

// The entrants who are in the patch or have moved, in order.
fn altered_entrants(bands: [Band], lines: [Line], moves: [Move]) -> List<Suspect> {
  var suspects = List<Suspect>(), next = 0
  suspects.reserve(lines.size + moves.size)
  for move in moves {
    while next < lines.size and lines[next].index <= move.index {
      suspects.push(Suspect {
        first: line_at(bands, lines[next].index),
        last: lines[next],
        now: lines[next],
      })

      next += 1
    }

    if suspects.last()?.now.index != move.index { suspects.push(unpatched(bands, move.index)) }
    suspects[suspects.size - 1].now.incoming += move.amount
  }

  for line in lines[next..] {
    suspects.push(Suspect { first: line_at(bands, line.index), last: line, now: line })
  }

  suspects
}

// Those entrants and the ones at these indexes, in order.
fn with_others(bands: [Band], altered: [Suspect], indexes: [Int]) -> List<Suspect> {
  var suspects = List<Suspect>(), next = 0
  suspects.reserve(altered.size + indexes.size)
  for index in indexes {
    while next < altered.size and altered[next].now.index <= index {
      suspects.push(altered[next])
      next += 1
    }

    if suspects.last()?.now.index != index { suspects.push(unpatched(bands, index)) }
  }

  suspects.extend(altered[next..])
  suspects
}

// New totals may round a few surprises' changes the other way. Returns the shifts of the other
// entrants who have those surprises, or none if there are too many to look for.
fn drifted(
  bands: [Band],
  suspects: [Suspect],
  earlier: Totals,
  totals: Totals,
) -> List<(Student, i32)>? {
  var least: Surprise = 0, greatest: Surprise = 0
  if totals == earlier { return [] }
  for band in bands {
    (low, high) = band.surprises.bounds()
    (least, greatest) = (min(least, low), max(greatest, high))
  }

  drifts = totals.drifts_from(earlier, least, greatest)
  if drifts.is_empty() { return [] }
  if drifts.size > most_drifts { return none }
  parallel
    .filled_by(bands.size, number => {
      var shifts = List<(Student, i32)>()
      for (at, amount) in bands[number].surprises.find(drifts) {
        index = number * band_size + at
        if suspects.get(suspects.partition_point(it => it.now.index < index))?.now.index != index {
          shifts.push((student_at(bands, index), amount))
        }
      }

      shifts
    })
    .flatten()
}

inline fn unpatched(bands: [Band], index: Size) -> Suspect {
  line = line_at(bands, index)
  Suspect { first: line, last: line, now: line }
}

inline fn line_at(bands: [Band], index: Size) -> Line {
  band = bands.get(index / band_size) else fail Unreadable.damaged
  at = index % band_size
  if at >= band.incoming.size { fail Unreadable.damaged }
  Line {
    index,
    incoming: i32.wrap(band.incoming.bits_at(at)),
    surprise: i32.wrap(band.surprises.bits_at(at)),
  }
}

fn student_at(bands: [Band], index: Size) -> Student {
  bands[index / band_size].students.bits_at(index % band_size)
}
