// Reads standings such as these, on all cores:
//
//     contest 2024-01-06 Winter Open
//     1 ann
//     2 bob
part piece

import cores
import io
import masks
import parallel
import time { Date }
import ./contest { Contest }
import ./names { Cell, Names, Student }
import ./roster { Probe, Roster }

pub table Mistake  | message: Str {
  bad_header       | "expected `contest YYYY-MM-DD NAME`"
  bad_entry        | "expected `PLACE STUDENT`, with a place from 1 to 4294967295"
  bad_name         | "a name has to be UTF-8, with no tabs or other control characters"
  bad_comment      | "a comment has a CR inside it (lines end with LF or CR LF)"
  no_contest       | "an entry comes before the first `contest` line"
  repeated_contest | "an earlier contest has this name"
  repeated_student | "a student is in this contest twice"
}

// Lines count from 1. `name` is the one that's repeated, if any.
pub data BadLine { line: Int, mistake: Mistake, name: Text? = none }

pub BadLine is Shown {
  fn text(self) -> Text {
    culprit = if @name is some(name) { ": {name}" } else { "" }
    "line {@line}: {@mistake.message}{culprit}"
  }
}

const batch_bytes = 4 << 20
const piece_bytes = 128 << 10
const byte_order_mark = "\u{feff}"
const gap = ascii_set(" \t")
const printable = ascii_set_where(c => c is ' '..='~')

// The contests are in the input's order, and their names differ. So do their students'.
pub data Standings { contests: List<Contest>, names: Names }

// Whether a `contest` line could hold this name exactly.
pub fn is_contest_name(name: Str) -> Bool {
  not name.is_empty() and name.trim() == name and is_name(name)
}

// Reads standard input if there's no path.
pub fn read(path: Path?, hash_seed: u64) -> Standings {
  if path is some(file)
      and io.stat(file) is some(stat)
      and stat.kind is :file
      and stat.size > batch_bytes {
    return read_file(io.open(file), hash_seed)
  }

  read_all(io.reader_or_stdin(path), hash_seed)
}

fn read_all(take input: io.Reader, hash_seed: u64) -> Standings {
  _ = input.fill(byte_order_mark.size)
  if input.buffered().starts_with(byte_order_mark) { input.skip(byte_order_mark.size) }

  var parser = Parser { roster: Roster.new(hash_seed) }
  while input.fill(batch_bytes) > 0 {
    parser.add_text(input.buffered(), piece_bytes)
    input.skip(input.buffered().size)
  }

  parser.finish()
}

// Each thread reads the pieces that it parses.
fn read_file(file: io.File, hash_seed: u64) -> Standings {
  size = file.size()
  has_mark = file.read_exact(0, byte_order_mark.size) is some(top) and top == byte_order_mark.bytes
  var parser = Parser { roster: Roster.new(hash_seed) }
  for batch in (if has_mark { byte_order_mark.size } else { 0 })..size by batch_bytes {
    count = min(size - batch, batch_bytes).ceil_div(piece_bytes)
    pieces = cores.map(List.filled_by(count, k => batch + k * piece_bytes), start => {
      // The file has become shorter if there's no such piece.
      text = file.read_exact(start, min(size - start, piece_bytes)) else fail file.error(:busy)
      Piece.parse(text, parser.roster)
    })

    parser.add(pieces)
  }

  parser.finish()
}

data Header { line: Int, name: Text, date: Date }

// Some of the entries of one of the parser's pieces.
data Span { piece: Int, start: Int, end: Int }

// A contest whose entries are still in pieces.
data OpenContest { header: Header, spans: List<Span> = [] }

type Parser {
  roster: Roster,
  partial_line: List<u8> = [],
  line_count: Int = 0,
  pieces: List<Piece> = [],
  open_contests: List<OpenContest> = [],
  contests: List<Contest> = [],
  contest_names: Set<Text> = Set(),
  repeat: BadLine? = none,  // A mistake in any line is reported before a repeated student is.
}

fn Parser.add_text(edit self, text: [u8], piece_size: Size) {
  @add(parallel.map(text.chunks(piece_size).list(), part => Piece.parse(part, @roster)))
}

// The threads only read the roster, which already has most of the students. The rest are enrolled
// here, in order, so their numbers don't depend on timing.
fn Parser.add(edit self, take pieces: List<Piece>) {
  // The last contest may go on in these pieces.
  (first, ended) = (@pieces.size, max(@open_contests.size - 1, 0))
  for piece in take pieces {
    @partial_line.extend(piece.before)
    if piece.before.ends_with("\n") {
      @end_line()
      @partial_line.extend(piece.after)
      @add_piece(piece)
    }
  }

  @enroll_and_close(first, ended)
}

// Enrolls the strangers of the pieces from `first` on. Meanwhile, other threads make contests of
// that many open contests, which have to end before those pieces.
fn Parser.enroll_and_close(edit self, first: Size, ended: Size) {
  strangers = Names.join(
    List.filled_by(
      @pieces.size - first,
      k => replace(edit @pieces[first + k].stranger_names, Names.new()),
    )
  )
  (open_contests, pieces) = (@open_contests[..ended], @pieces[..])
  (students, closed) = parallel.both_complete(
    () => @roster.enroll(strangers),
    () => parallel.map(open_contests, contest => contest.close(pieces)),
  )

  var starts: List<Int> = [0]
  for k, piece in @pieces[first..] { starts.push(starts[k] + piece.strangers.size) }
  @pieces[first..].parallel_each((k, edit piece) => {
    for n, at in piece.strangers { piece.students[at] = students[starts[k] + n] }
  })

  for k, (contest, repeated) in take closed {
    @contests.push(contest)
    if @repeat is none and repeated is some(student) {
      name = @roster.names.name(student).utf8_lossy()
      @repeat = BadLine { line: @open_contests[k].header.line, mistake: :repeated_student, name }
    }
  }

  @open_contests.remove_range(0, ended)
  done = @open_contests.first_where(contest => not contest.spans.is_empty())?.spans.first()?.piece
    else @pieces.size
  if done == 0 { return }
  @pieces.remove_range(0, done)
  for edit contest in @open_contests {
    for edit span in contest.spans { span.piece -= done }
  }
}

// Parses the line that two pieces share.
fn Parser.end_line(edit self) {
  var piece = Piece {}
  _ = piece.add_lines(@partial_line, 0, @roster)
  @partial_line.clear()
  @add_piece(piece)
}

fn Parser.add_piece(edit self, take piece: Piece) {
  bad_line = piece.mistake?.line else Int.max_value()
  if @contest_names.is_empty() and piece.headless_line is some(line) and line < bad_line {
    fail BadLine { line: @line_count + line, mistake: :no_contest }
  }

  var done = 0
  for (start, header) in piece.headers {
    if header.line > bad_line { break }
    @add_span(done, start)
    done = start
    line = @line_count + header.line
    if not @contest_names.add(header.name) {
      fail BadLine { line, mistake: :repeated_contest, name: header.name }
    }

    @open_contests.push(OpenContest { header: Header { ..header, line } })
  }

  if piece.mistake is some(bad) { fail BadLine { ..bad, line: @line_count + bad.line } }
  @add_span(done, piece.students.size)
  @line_count += piece.line_count
  @pieces.push(piece)
}

// Gives the latest contest these entries of the piece that's about to be added.
fn Parser.add_span(edit self, start: Int, end: Int) {
  if start < end {
    @open_contests[@open_contests.size - 1].spans.push(Span { piece: @pieces.size, start, end })
  }
}

// Returns the contest, and the first student who is in it twice.
fn OpenContest.close(self, pieces: [Piece]) -> (Contest, Student?) {
  var places = List<u32>(), students = List<Student>()
  size = @spans.sum(span => span.end - span.start)
  places.reserve_exact(size)
  students.reserve_exact(size)
  for span in @spans {
    places.extend(pieces[span.piece].places[span.start..span.end])
    students.extend(pieces[span.piece].students[span.start..span.end])
  }

  repeated = first_repeated(students)
  (Contest.of_columns(@header.name, @header.date, places, students), repeated)
}

fn Parser.finish(take self) -> Standings {
  if not @partial_line.is_empty() { @add([Piece { before: ['\n'] }]) }
  @enroll_and_close(@pieces.size, @open_contests.size)
  if @repeat is some(bad) { fail bad }
  Standings { contests: take @contests, names: (take @roster).into_names() }
}

simd fn first_repeated(students: [Student]) -> Student? {
  var least = Student.max_value(), greatest: Student = 0
  for student in students {
    (least, greatest) = (min(least, student), max(greatest, student))
  }

  if students.size < 2 { return none }

  // A few students whose numbers are far apart aren't worth a bit for each number.
  word_count = Int(greatest - least) / 64 + 1
  if word_count > 64 * students.size {
    var seen = Set<Student>()
    return students.first_where(student => not seen.add(student))
  }

  var seen = List<u64>.filled(word_count, 0)
  for student in students {
    offset = student -% least
    (word, bit) = (Int(offset / 64), u64(1) << (offset % 64))
    if seen[word] & bit != 0 { return student }
    seen[word] |= bit
  }

  none
}
