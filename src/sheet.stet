// A rated contest as the ledger keeps it, in about five bytes an entry.
//
// A sheet has the totals, the number of entrants, the ties, and where each band and the watch
// start. A band has columns of its students, their incoming ratings and their surprises.
// Corrections seldom change more than a few of those, so they save a patch, with new totals and the
// lines that differ.
part proofs/sheet

import ./column { Column }
import ./curve { Fragile, Surprise }
import ./field { Field, Rating }
import ./marks { Marks }
import ./names { Student }
import ./rating { Outcome, Totals, Watch, band_size }
import ./store { Unreadable }
import ./ties

const totals_size = 16
const ties_start = totals_size + 4
const line_size = 12

// `patch` is empty if there's none.
pub type Sheet {
  pub readonly size: Size,
  pub readonly totals: Totals,
  bytes: List<u8>,
  patch: List<u8>,
}

// An entrant's numbers, by their index in the contest.
pub data Line { index: Size, incoming: Rating, surprise: Surprise }

pub data Band { students: Column, incoming: Column, surprises: Column }

// A sheet's entrants as they are without the patch.
pub type Bands { pub readonly size: Int where 0 <= it < 1 << 32, pub readonly list: List<Band> }
  claim @list.size == @size.ceil_div(band_size) and every number, band in @list {
    band.students.size == min(band_size, @size - number * band_size)
      and band.incoming.size == band.students.size
      and band.surprises.size == band.students.size
  }

pub spec fn Bands.student(self, index: Int) -> Student {
  if 0 <= index < @size { @list[index / band_size].students.at(index % band_size) } else { 0 }
}

pub spec fn Bands.line(self, index: Size) -> Line {
  opaque

  claim result.index == index

  if index >= @size { return Line { index, incoming: 0, surprise: 0 } }
  (band, at) = (@list[index / band_size], index % band_size)
  Line { index, incoming: band.incoming.signed_at(at), surprise: band.surprises.signed_at(at) }
}

// An entrant's line once a patch with these lines has been applied.
pub spec fn Bands.patched_line(self, lines: [Line], index: Size) -> Line {
  opaque

  claim result.index == index
  claim lines.has(result) or (result == @line(index) and lines.all(line => line.index != index))

  lines.first_where(line => line.index == index) else @line(index)
}

// The whole contest, likewise.
pub spec fn Bands.outcome(self, lines: [Line], totals: Totals) -> Outcome {
  opaque

  claim result.totals == totals and result.incoming.size == @size and result.surprises.size == @size
  claim every index in 0..@size {
    result.incoming[index] == @patched_line(lines, index).incoming
      and result.surprises[index] == @patched_line(lines, index).surprise
  }

  Outcome {
    incoming: range_list(0, @size).map(index => @patched_line(lines, index).incoming),
    surprises: range_list(0, @size).map(index => @patched_line(lines, index).surprise),
    totals,
  }
}

// Whether these can be the lines of a patch for that many entrants.
pub spec fn are_lines(lines: [Line], size: Int) -> Bool {
  every j in 0..lines.size {
    lines[j].index < size and every i in 0..j { lines[i].index < lines[j].index }
  }
}

pub inline fn Bands.line_at(self, index: Size) -> Line {
  claim if succeeds { index < @size and result == @line(index) }

  if index >= @size { fail Unreadable.damaged }
  (band, at) = (@list[index / band_size], index % band_size)
  Line {
    index,
    incoming: i32.wrap(band.incoming.bits_at(at)),
    surprise: i32.wrap(band.surprises.bits_at(at)),
  }
}

pub inline fn Bands.student_at(self, index: Size) -> Student {
  claim if index < @size { result == @student(index) }

  @list[index / band_size].students.bits_at(index % band_size)
}

pub fn pack(students: [Student], tie_bits: [u8], outcome: Outcome) -> List<u8> {
  var bytes = List<u8>()
  bytes.reserve(6 * students.size + 64)
  put_totals(edit bytes, outcome.totals)
  bytes.put_le32(u32(students.size))
  bytes.extend(tie_bits)
  (starts, band_count) = (bytes.size, students.size.ceil_div(band_size))
  bytes.grow_by(8 * (band_count + 1), 0)
  for k in 0..band_count {
    bytes.store_le64(starts + 8 * k, u64(bytes.size))
    column.put_unsigned(edit bytes, students.chunk_up_to(k, band_size))
    column.put(edit bytes, outcome.incoming.chunk_up_to(k, band_size))
    column.put(edit bytes, outcome.surprises.chunk_up_to(k, band_size))
  }

  bytes.store_le64(starts + 8 * band_count, u64(bytes.size))
  if outcome.watch is some(watch) {
    counts = watch.field.counts()
    for number in [
      watch.top,
      Int(watch.field.lowest),
      counts.size,
      watch.sums.size,
      watch.fragile.size,
    ] {
      bytes.put_le32(u32.wrap(i32(number)))
    }

    column.put_unsigned(edit bytes, counts)
    column.put(edit bytes, watch.sums)
    column.put_unsigned(edit bytes, watch.fragile)
  }

  bytes
}

// Takes the lines in order.
pub fn patch(totals: Totals, lines: [Line]) -> List<u8> {
  var bytes = List<u8>()
  bytes.reserve(totals_size + lines.size * line_size)
  put_totals(edit bytes, totals)
  for line in lines {
    bytes.put_le32(u32(line.index))
    bytes.put_le32(u32.wrap(line.incoming))
    bytes.put_le32(u32.wrap(line.surprise))
  }

  bytes
}

fn put_totals(edit bytes: List<u8>, totals: Totals) {
  bytes.put_le_i64(totals.good)
  bytes.put_le_i64(totals.bad)
}

pub fn Sheet.of(take bytes: List<u8>, take patch: List<u8>) -> Sheet {
  size = bytes.le32(totals_size) else fail Unreadable.damaged
  newest = if patch.is_empty() { bytes[..] } else { patch[..] }
  good = newest.le_i64(0) else fail Unreadable.damaged
  bad = newest.le_i64(8) else fail Unreadable.damaged
  tie_bits =
    bytes.slice(ties_start, ties_start + ties.byte_count(size)) else fail Unreadable.damaged
  if good < 0 or bad < 0 or not ties.are_for(tie_bits, size) { fail Unreadable.damaged }
  Sheet { size, totals: Totals { good, bad }, bytes, patch }
}

fn Sheet.band_count(self) -> Size { @size.ceil_div(band_size) }

pub fn Sheet.ties(self) -> [u8] { @bytes[ties_start..][..ties.byte_count(@size)] }

// Where a band starts, or after the last of those, the watch.
fn Sheet.start(self, number: Size) -> Int {
  start = @bytes.le_i64(ties_start + @ties().size + 8 * number) else fail Unreadable.damaged
  if 0 <= start <= @bytes.size { start } else { fail Unreadable.damaged }
}

fn Sheet.column(self, edit at: Int, size: Int) -> Column {
  claim if succeeds { result.size == size }

  if size < 0 { fail Unreadable.damaged }
  Column.read(@bytes, edit at, size) else fail Unreadable.damaged
}

pub fn Sheet.bands(self) -> Bands {
  claim if succeeds { result.size == @size }

  var list = List<Band>()
  list.reserve_exact(@band_count())
  for number in 0..@band_count() {
    var at = @start(number)
    size = min(band_size, @size - number * band_size)
    students = @column(edit at, size)
    incoming = @column(edit at, size)
    list.push(Band { students, incoming, surprises: @column(edit at, size) })
  }

  Bands { size: @size, list }
}

// The patch's lines, in order.
pub fn Sheet.lines(self) -> List<Line> {
  claim if succeeds { are_lines(result, @size) }

  var lines = List<Line>(), next = 0
  lines.reserve(@patch.size / line_size)
  for at in totals_size..=@patch.size - line_size by line_size {
    invariant are_lines(lines, @size) and lines.all(it => it.index < next)

    line = @patch[at..at + line_size]
    index = line.load_le32(0)
    if not (next <= index < @size) { fail Unreadable.damaged }
    lines.push(Line {
      index,
      incoming: i32.wrap(line.load_le32(4)),
      surprise: i32.wrap(line.load_le32(8)),
    })

    next = Int(index) + 1
  }

  lines
}

// The watch as it is without the patch.
pub fn Sheet.watch(self) -> Watch? {
  var at = @start(@band_count()), numbers = [i32(0); 5]
  if at == @bytes.size { return none }
  for edit number in numbers {
    number = i32.wrap(@bytes.le32(at) else fail Unreadable.damaged)
    at += 4
  }

  [top, lowest, count_size, sum_count, fragile_count] = numbers
  field =
    Field.of_counts(lowest, @column(edit at, count_size).unsigned()) else fail Unreadable.damaged
  sums = @column(edit at, sum_count).signed()
  if field.size != @size or sums.size < curve.taps or fragile_count > @size {
    fail Unreadable.damaged
  }

  Watch { field, top, sums, fragile: @column(edit at, fragile_count).unsigned() }
}

// All of the entrants, who have to be among that many students.
pub fn Sheet.entrants(self, student_count: Size) -> List<Student> {
  var students = List<Student>()
  students.reserve_exact(@size)
  for band in @bands().list { students.append(band.students.unsigned()) }
  if students.max() is some(last) and last >= student_count { fail Unreadable.damaged }
  students
}

// The marked entrants, and their incoming ratings.
pub fn Sheet.incoming_of(self, wanted: Marks) -> List<(Student, Rating)> {
  var found = List<(Student, Rating)>()
  lines = @lines()
  for number, band in @bands().list {
    for at in wanted.find_in(band.students) {
      index = number * band_size + at
      rating = match lines.get(lines.partition_point(line => line.index < index)) {
        some(line) if line.index == index => line.incoming
        else => i32.wrap(band.incoming.bits_at(at))
      }

      found.push((band.students.bits_at(at), rating))
    }
  }

  found
}

// The outcome with the patch applied, and no watch.
pub fn Sheet.outcome(self) -> Outcome { @bands().unpack(@lines(), @totals) }

pub fn Bands.unpack(self, lines: [Line], totals: Totals) -> Outcome {
  proved require are_lines(lines, @size)
  claim result.incoming == @outcome(lines, totals).incoming
  claim result.surprises == @outcome(lines, totals).surprises and result.totals == totals

  var incoming = List<Rating>(), surprises = List<Surprise>()
  incoming.reserve_exact(@size)
  surprises.reserve_exact(@size)
  for number, band in @list {
    invariant incoming.size == min(number * band_size, @size) and surprises.size == incoming.size
    invariant every i in 0..incoming.size {
      incoming[i] == @line(i).incoming and surprises[i] == @line(i).surprise
    }

    incoming.append(band.incoming.signed())
    surprises.append(band.surprises.signed())
  }

  for done, line in lines {
    invariant every it in lines[..done] {
      incoming[it.index] == it.incoming and surprises[it.index] == it.surprise
    }

    invariant every i in 0..@size {
      lines.any(it => it.index == i)
        or (incoming[i] == @line(i).incoming and surprises[i] == @line(i).surprise)
    }

    (incoming[line.index], surprises[line.index]) = (line.incoming, line.surprise)
  }

  Outcome { incoming, surprises, totals }
}

// The same, with a watch if the sheet has one.
pub fn Sheet.watched_outcome(self) -> Outcome {
  (bands, lines) = (@bands(), @lines())
  var outcome = bands.unpack(lines, @totals), watch = @watch() else return outcome
  if not lines.is_empty() {
    watch = with_patch(watch, bands, proof_only(@ties()), lines, outcome)
  }

  outcome.watch = Box.of(watch)
  outcome
}

// A watch for a sheet that has its patch folded in. The sums know nothing of the patched entrants,
// so those are as fragile as can be.
fn with_patch(
  watch: Watch,
  bands: Bands,
  tie_bits: ProofOnly<List<u8>>,
  lines: [Line],
  outcome: Outcome,
) -> Watch {
  spec sheet = bands.outcome([], outcome.totals)
  proved require are_lines(lines, bands.size)
  proved require outcome.incoming == bands.outcome(lines, outcome.totals).incoming
  proved require outcome.surprises == bands.outcome(lines, outcome.totals).surprises
  claim if watch.is_for(sheet.incoming, tie_bits, sheet.surprises) {
    result.is_for(outcome.incoming, tie_bits, outcome.surprises)
  }

  patched = Set.of(lines.map(line => Int(line.index)))
  others = watch.fragile.filter(entrant => not patched.has(curve.index_of(entrant)))
  fragile = (others[..] + lines.map(line => curve.fragile_at(line.index))).sorted()
  proof if watch.is_for(sheet.incoming, tie_bits, sheet.surprises) {
    patched_are_fragile(watch, fragile, others, lines, tie_bits, sheet, outcome)
  }

  Watch { field: Field.of(outcome.incoming), top: watch.top, sums: watch.sums, fragile }
}
