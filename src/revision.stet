// What a correction does to a saved contest whose standings haven't changed.
//
// Few of its entrants come in with a new rating, and that moves few surprises. So the saved ones
// are checked against the new curve, and only the differences are kept.
import parallel
import ./curve { Curve, Surprise }
import ./field { Field, Rating }
import ./marks { Marks }
import ./names { Student }
import ./rating { Totals, band_size }
import ./sheet { Line, Sheet }
import ./ties

// `shifts` says how much more, or less, the contest now changes some students' ratings. A student
// may be there twice.
pub data Revision { totals: Totals, lines: List<Line>, shifts: List<(Student, i32)> }

// The entrants that one thread works on. `altered` has the indexes of those with new numbers.
type Band {
  students: List<Student>,
  altered: List<Int>,
  incoming: List<Rating> = [],
  surprises: List<Surprise> = [],
  shifts: List<(Student, i32)> = [],
}

// `shifted` has how far each student's rating is from what it was before the correction. Returns
// none, with nothing computed, if every entrant's is the same.
pub fn revise(sheet: Sheet, shifted: Marks) -> Revision? {
  var bands = parallel.filled_by(sheet.band_count(), k => {
    students = sheet.students(k)
    Band { altered: shifted.find_in(students), students }
  })

  if bands.all(band => band.altered.is_empty()) { return none }
  field = Field.join(map_bands(edit bands, (k, edit band) => band.load(sheet, k, shifted)))
  curve = Curve.of(field)
  sums = map_bands(edit bands, (k, edit band) => band.settle(sheet, k, curve))
  totals = Totals { good: sums.sum(sum => sum.totals.good), bad: sums.sum(sum => sum.totals.bad) }

  // The new totals may round a few surprises' changes the other way.
  least = sums.map(sum => sum.least).min() else 0
  drifts = totals.drifts_from(sheet.totals, least, sums.map(sum => sum.greatest).max() else 0)
  if not drifts.is_empty() {
    bands.parallel_each((_, edit band) => band.drift(drifts, least))
  }

  var revision = Revision { totals, lines: [], shifts: [] }
  for k, band in bands {
    revision.shifts.extend(band.shifts)
    for at in band.altered {
      index = k * band_size + at
      revision.lines.push(Line { index, incoming: band.incoming[at], surprise: band.surprises[at] })
    }
  }

  revision
}

inline fn map_bands<T: Owned, E>(
  edit bands: [Band],
  f: pure fn(Int, edit Band) -> T fails E,
) -> List<T> fails E {
  parallel.map_parts(
    edit bands,
    List.filled_by(bands.size + 1, k => k),
    (k, edit one) => f(k, edit one[0]),
  )
}

fn Band.load(edit self, sheet: Sheet, number: Size, shifted: Marks) -> Field {
  (@incoming, @surprises) = sheet.numbers(number)
  for at in @altered { @incoming[at] += shifted.of(@students[at]) }
  Field.of(@incoming)
}

// A band's part of the totals, and a range that has its surprises and 0.
data Sums { totals: Totals, least: Surprise, greatest: Surprise }

fn Band.settle(edit self, sheet: Sheet, number: Size, curve: Curve) -> Sums {
  first = number * band_size
  places = ties.places(sheet.ties(), first, first + @students.size)
  var misses = List<(Int, Surprise)>()
  curve.settle(@incoming, places, edit @surprises, (at, was) => { misses.push((at, was)) })

  moved = @altered.size
  for (at, was) in misses {
    if @altered[..moved].get(@altered[..moved].partition_point(other => other < at)) != at {
      @altered.push(at)
    }

    shift = sheet.totals.change(@surprises[at]) - sheet.totals.change(was)
    if shift != 0 { @shifts.push((@students[at], i32(shift))) }
  }

  (least, greatest) = field.extremes(@surprises)
  Sums { totals: Totals.of(@surprises), least: min(least, 0), greatest: max(greatest, 0) }
}

// drifts[k] is how much more the surprise `least + k` now earns.
fn Band.drift(edit self, drifts: [i32], least: Surprise) {
  for at, surprise in @surprises {
    shift = drifts[Int(surprise) - least]
    if shift != 0 { @shifts.push((@students[at], shift)) }
  }
}
