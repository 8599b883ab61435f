// Reads standings such as these, on all cores:
//
//     contest 2024-01-06 Winter Open
//     1 ann
//     2 bob
import io
import parallel
import time { Date }
import ./contest { Contest, Entry }
import ./names { Names, Student }
import ./roster { Roster }

pub table Mistake  | message: Str {
  bad_header       | "expected `contest YYYY-MM-DD NAME`"
  bad_entry        | "expected `PLACE STUDENT`, with a place from 1 to 4294967295"
  bad_name         | "a name has to be UTF-8, with no tabs or other control characters"
  no_contest       | "an entry comes before the first `contest` line"
  repeated_contest | "an earlier contest has this name"
  repeated_student | "a student is in this contest twice"
}

// Lines count from 1. `name` is the one that's repeated, if any.
pub data BadLine { line: Int, mistake: Mistake, name: Text? = none }

pub BadLine is Shown {
  fn text(self) -> Text {
    culprit = if @name is some(name) { ": {name}" } else { "" }
    "line {@line}: {@mistake.message}{culprit}"
  }
}

const batch_bytes = 4 << 20
const piece_bytes = 64 << 10
const byte_order_mark = "\u{feff}"
const gap = ascii_set(" \t")

// The contests are in the input's order, and their names differ. The roster names their students.
pub data Standings { contests: List<Contest>, roster: Roster }

pub fn read_all(take input: io.Reader, hash_seed: u64) -> Standings {
  _ = input.fill(byte_order_mark.size)
  if input.buffered().starts_with(byte_order_mark) { input.skip(byte_order_mark.size) }

  var parser = Parser {}, roster = Roster.new(hash_seed), wanted = batch_bytes
  while input.fill(wanted) >= wanted {
    if input.buffered().find_last('\n') is some(last) {
      parser.add(input.buffered()[..last + 1], edit roster, piece_bytes)
      input.skip(last + 1)
    } else {
      wanted *= 2
    }
  }

  parser.add(input.buffered(), edit roster, piece_bytes)
  Standings { contests: parser.finish(roster), roster }
}

data Header { line: Int, name: Text, date: Date }
data Draft { header: Header, entries: List<Entry> = [] }

type Parser { drafts: List<Draft> = [], names: Set<Text> = Set(), line_count: Int = 0 }

// Takes whole lines. The threads only read the roster, which already has most of the students. The
// rest are enrolled afterward, in order, so their numbers don't depend on timing.
fn Parser.add(edit self, text: [u8], edit roster: Roster, piece_size: Size) {
  texts = split_at_lines(text, piece_size)
  for piece in take parallel.map(texts, lines => Piece.parse(lines, roster)) {
    @add_piece(piece, edit roster)
  }
}

fn split_at_lines(text: [u8], piece_size: Size) -> List<[u8]> {
  var pieces = List<[u8]>(), rest = text
  while rest.size > piece_size and rest[piece_size..].find('\n') is some(at) {
    pieces.push(rest[..piece_size + at + 1])
    rest = rest[piece_size + at + 1..]
  }

  pieces.push(rest)
  pieces
}

fn Parser.add_piece(edit self, take piece: Piece, edit roster: Roster) {
  if @drafts.is_empty() and piece.headless_line is some(line) {
    fail BadLine { line: @line_count + line, mistake: :no_contest }
  }

  var names = Names.new()
  for (_, name) in piece.strangers { names.push(name) }
  for k, student in roster.enroll(names) { piece.entries[piece.strangers[k].0].student = student }

  var done = 0
  for (start, header) in piece.headers {
    @add_entries(piece.entries[done..start])
    done = start
    line = @line_count + header.line
    if @names.has(header.name) {
      fail BadLine { line, mistake: :repeated_contest, name: header.name }
    }

    @names.add(header.name)
    @drafts.push(Draft { header: Header { ..header, line } })
  }

  @add_entries(piece.entries[done..])
  @line_count += piece.line_count
  if piece.mistake is some(mistake) { fail BadLine { line: @line_count, mistake } }
}

fn Parser.add_entries(edit self, entries: [Entry]) {
  if not entries.is_empty() { @drafts[@drafts.size - 1].entries.extend(entries) }
}

fn Parser.finish(take self, roster: Roster) -> List<Contest> {
  var entered = List.filled(roster.size(), false)
  for draft in @drafts {
    for entry in draft.entries {
      if entered[entry.student] {
        name = roster.names.name(entry.student).utf8_lossy()
        fail BadLine { line: draft.header.line, mistake: :repeated_student, name }
      }

      entered[entry.student] = true
    }

    for entry in draft.entries { entered[entry.student] = false }
  }

  parallel.map(@drafts, draft => Contest.of(draft.header.name, draft.header.date, draft.entries))
}

// What one thread makes of some lines, which it counts from the start of the piece.
type Piece {
  entries: List<Entry> = [],
  headers: List<(Int, Header)> = [],  // Each has the index of its first entry.
  strangers: List<(Int, [u8])> = [],  // The entries whose students aren't on the roster yet.
  headless_line: Int? = none,         // The first entry's line, if no header comes before it.
  line_count: Int = 0,
  mistake: Mistake? = none,  // If there's one, it's on the last line that was counted.
}

fn Piece.parse(text: [u8], roster: Roster) -> Piece {
  from text

  var piece = Piece {}, names = List<[u8]>(), rest = text
  while not rest.is_empty() and piece.mistake is none {
    (line, after) = rest.cut('\n')
    rest = after else []
    piece.line_count += 1
    piece.add_line(line.trim(), edit names) catch mistake { piece.mistake = mistake }
  }

  var students = List<Student>.filled(names.size, 0), doubts = List<Int>()
  roster.find_most(names.map(name => roster.probe(name)), edit students, edit doubts)
  for at in doubts {
    if roster.find(names[at]) is some(known) {
      students[at] = known
    } else {
      piece.strangers.push((at, names[at]))
    }
  }

  for at, student in students { piece.entries[at].student = student }
  piece
}

// An entry's student is left to be looked up, by the name that's added to `names`.
inline fn Piece.add_line(edit self, line: [u8], edit names: List<[u8]>) {
  from line

  if line.is_empty() or line[0] == '#' { return }
  (word, rest) = first_word(line)
  if word == "contest".bytes {
    (day, name) = first_word(rest)
    date = Date.parse(day) else fail Mistake.bad_header
    if name.is_empty() { fail Mistake.bad_header }
    if not is_name(name) { fail Mistake.bad_name }
    @headers.push((@entries.size, Header { line: @line_count, name: name.utf8_lossy(), date }))
    return
  }

  number = word.parse_digits(10) else fail Mistake.bad_entry
  place = u32.of(number) else fail Mistake.bad_entry
  if place == 0 or rest.is_empty() { fail Mistake.bad_entry }
  if not is_name(rest) { fail Mistake.bad_name }
  if @entries.is_empty() and @headers.is_empty() { @headless_line = @line_count }
  @entries.push(Entry { place, student: 0 })
  names.push(rest)
}

inline fn first_word(line: [u8]) -> ([u8], [u8]) {
  end = line.find_in_or_end(gap)
  (line[..end], line[line.skip(end, gap)..])
}

inline fn is_name(name: [u8]) -> Bool {
  name.all(byte => byte is ' '..='~')
    or (name.utf8() is some(text) and not text.chars.any(c => c.is_unsafe_to_print()))
}
