// A rated contest as the ledger keeps it, in about five bytes an entry.
//
// A sheet has the number of entrants, the totals, the ties and where each band starts. A band has
// columns of its students, their incoming ratings and their surprises. A correction seldom changes
// more than a few of those, so it saves a patch, which has new totals and then the changed lines.
import ./column { Column }
import ./curve { Surprise }
import ./field { Rating }
import ./names { Student }
import ./rating { Outcome, Totals, band_size }
import ./store { Unreadable }
import ./ties

const totals_size = 16
const ties_start = totals_size + 4
const line_size = 12

pub type Sheet {
  pub readonly size: Size,
  pub readonly totals: Totals,
  pub readonly bytes: List<u8>,
  pub readonly patches: List<List<u8>>,  // from the oldest on
}

// An entrant's new numbers, by their index in the contest.
pub data Line { index: Size, incoming: Rating, surprise: Surprise }

pub fn pack(students: [Student], tie_bits: [u8], outcome: Outcome) -> List<u8> {
  var bytes = List<u8>()
  bytes.reserve(6 * students.size + 64)
  put_totals(edit bytes, outcome.totals)
  bytes.put_le32(u32(students.size))
  bytes.extend(tie_bits)
  (starts, band_count) = (bytes.size, students.size.ceil_div(band_size))
  bytes.grow_by(8 * band_count, 0)
  for k in 0..band_count {
    bytes.store_le64(starts + 8 * k, u64(bytes.size))
    column.put_unsigned(edit bytes, students.chunk_up_to(k, band_size))
    column.put(edit bytes, outcome.incoming.chunk_up_to(k, band_size))
    column.put(edit bytes, outcome.surprises.chunk_up_to(k, band_size))
  }

  bytes
}

// The lines have to be in the order of their bands.
pub fn patch(totals: Totals, lines: [Line]) -> List<u8> {
  var bytes = List<u8>()
  bytes.reserve(totals_size + lines.size * line_size)
  put_totals(edit bytes, totals)
  for line in lines {
    bytes.put_le32(u32(line.index))
    bytes.put_le32(u32.wrap(line.incoming))
    bytes.put_le32(u32.wrap(line.surprise))
  }

  bytes
}

fn put_totals(edit bytes: List<u8>, totals: Totals) {
  bytes.put_le_i64(totals.good)
  bytes.put_le_i64(totals.bad)
}

pub fn Sheet.of(take bytes: List<u8>, take patches: List<List<u8>>) -> Sheet {
  size = bytes.le32(totals_size) else fail Unreadable.damaged
  newest = (patches.last() else bytes)[..]
  good = newest.le_i64(0) else fail Unreadable.damaged
  bad = newest.le_i64(8) else fail Unreadable.damaged
  if good < 0 or bad < 0 or ties_start + ties.byte_count(size) > bytes.size {
    fail Unreadable.damaged
  }

  Sheet { size, totals: Totals { good, bad }, bytes, patches }
}

pub fn Sheet.band_count(self) -> Size { @size.ceil_div(band_size) }

pub fn Sheet.ties(self) -> [u8] { @bytes[ties_start..][..ties.byte_count(@size)] }

// One of a band's three columns.
fn Sheet.column(self, band: Size, which: Int) -> Column {
  var at = @bytes.le_i64(ties_start + @ties().size + 8 * band) else fail Unreadable.damaged
  size = min(band_size, @size - band * band_size)
  for _ in 0..which {
    _ = Column.read(@bytes, edit at, size) else fail Unreadable.damaged
  }

  Column.read(@bytes, edit at, size) else fail Unreadable.damaged
}

pub fn Sheet.students(self, band: Size) -> List<Student> { @column(band, 0).unsigned() }

// A band's incoming ratings and surprises.
pub fn Sheet.numbers(self, band: Size) -> (List<Rating>, List<Surprise>) {
  var incoming = @column(band, 1).signed(), surprises = @column(band, 2).signed()
  first = band * band_size
  for bytes in @patches {
    lines = bytes.slice(totals_size, bytes.size) else fail Unreadable.damaged
    for number in first_line_from(lines, first)..lines.size / line_size {
      line = lines.chunk(number, line_size)
      at = Int(line.load_le32(0)) - first
      if not (0 <= at < incoming.size) { break }
      (incoming[at], surprises[at]) = (i32.wrap(line.load_le32(4)), i32.wrap(line.load_le32(8)))
    }
  }

  (incoming, surprises)
}

fn first_line_from(lines: [u8], index: Size) -> Int {
  var low = 0, high = if index == 0 { 0 } else { lines.size / line_size }
  while low < high {
    middle = (low + high) / 2
    if lines.load_le32(middle * line_size) < index { low = middle + 1 } else { high = middle }
  }

  low
}

// All of the entrants, who have to be among that many students.
pub fn Sheet.entrants(self, student_count: Size) -> List<Student> {
  var students = List<Student>()
  for band in 0..@band_count() { students.append(@students(band)) }
  if students.max() is some(last) and last >= student_count { fail Unreadable.damaged }
  students
}

pub fn Sheet.outcome(self) -> Outcome {
  var outcome = Outcome { incoming: [], surprises: [], totals: @totals }
  for band in 0..@band_count() {
    (incoming, surprises) = @numbers(band)
    outcome.incoming.append(incoming)
    outcome.surprises.append(surprises)
  }

  outcome
}
