// The lines that show what a contest did to each entry.
import parallel
import time { Date }
import ./field { Rating }
import ./names { Student }
import ./rating { Outcome }
import ./roll { Roll }
import ./ties

// A thread writes up to this many lines at a time, and this many such pieces are printed at once.
const lines_per_piece = 2048
const pieces_at_once = 32

// Only a list of changes has lines that are `dropped`.
pub type Status = placed(place: u32, before: Rating, after: Rating) | disqualified | dropped

pub data EntryLine { student: Student, status: Status }

// Some of a contest's lines, in any order.
pub data Listing { date: Date, contest: Text, lines: List<EntryLine> }

// Takes the entrants in the order that they finished.
pub fn placed(students: [Student], tie_bits: [u8], outcome: Outcome) -> List<EntryLine> {
  // Each entrant has a line, with their own place, and the ratings that the outcome gives them.
  claim result.size == students.size and every at, line in result {
    line.student == students[at]
      and line.status is :placed(place, before, after)
      and place == 1 + ties.tie_start(tie_bits, at)
      and outcome.incoming.get(at) == before
      and outcome.surprises.get(at) is some(surprise)
      and after == before + outcome.totals.earned(surprise)
  }

  (places, changes) = (ties.whole_places(tie_bits, students.size), outcome.changes())
  List.filled_by(students.size, at => {
    before = outcome.incoming[at]
    EntryLine { student: students[at], status: :placed(places[at], before, before + changes[at]) }
  })
}

// Just this student's part of it.
pub fn Listing.of(self, student: Student) -> Listing {
  Listing { date: @date, contest: @contest, lines: @lines.filter(line => line.student == student) }
}

// What turns a copy of the contest's earlier lines into these.
pub fn Listing.changes_from(self, earlier: Listing) -> Listing {
  claim result.date == @date and result.contest == @contest

  // It has the lines that are new or differ, and one for each student who is gone, and no others.
  claim every line: EntryLine {
    result.lines.has(line)
      == ((@lines.has(line) and not (earlier.date == @date and earlier.lines.has(line)))
        or (line.status is :dropped and earlier.names(line.student) and not @names(line.student)))
  }

  // A copy that takes it in ends up with just these lines, under this date.
  claim if @is_whole() and earlier.is_whole() {
    every line: EntryLine {
      is_kept = earlier.lines.has(line) and not result.names(line.student)
      @lines.has(line) == (is_kept or (result.lines.has(line) and line.status is not :dropped))
        and if is_kept { earlier.date == @date }
    }
  }

  (known, present) = (Set.of(earlier.lines), Set.of(@lines.map(line => line.student)))
  changed = @lines.filter(line => @date != earlier.date or not known.has(line))
  gone = earlier.lines.filter(line => not present.has(line.student))
  lines = changed + gone.map(line => EntryLine { student: line.student, status: :dropped })
  Listing { date: @date, contest: @contest, lines }
}

spec fn Listing.names(self, student: Student) -> Bool {
  any line in @lines { line.student == student }
}

// Whether it can be what `results` gives for a contest.
spec fn Listing.is_whole(self) -> Bool {
  @lines.all_distinct(line => line.student) and every line in @lines { line.status is not :dropped }
}

// Passes the text to `print` a little at a time. The contests stay in the order that they're given.
pub fn write<E>(take listings: List<Listing>, roll: Roll, print: fn([u8]) fails E) {
  listings.parallel_each((_, edit listing) => listing.sort(roll))
  var pieces = List<(Int, [EntryLine])>()
  for k, listing in listings {
    for lines in listing.lines.chunks(lines_per_piece) { pieces.push((k, lines)) }
  }

  for group in pieces.chunks(pieces_at_once) {
    print(parallel.map(group, ((k, lines)) => listings[k].text_of(lines, roll)).flatten())
  }
}

// By place and then name, with the disqualified after those, and the dropped last.
fn Listing.sort(edit self, roll: Roll) {
  student_count = roll.names.size()
  @lines.sort_by_int(line => {
    group = match line.status {
      :placed(place, _, _) => Int(place)
      :disqualified => student_count + 1  // No place is as high.
      :dropped => student_count + 2
    }

    group * student_count + roll.position(line.student)
  })
}

fn Listing.text_of(self, lines: [EntryLine], roll: Roll) -> List<u8> {
  (start, names) = ("{@date}\t{@contest}\t", roll.names.pick(lines.map(line => line.student)))
  var out = List<u8>()
  out.reserve(lines.size * (start.size + 32))
  for k, line in lines {
    out.extend(start)
    out.extend(names.name(k))
    match line.status {
      :placed(place, before, after) => for number in [Int(place), Int(before), Int(after)] {
        out.push('\t')
        out.extend_number(number, 10)
      }
      :disqualified => out.extend("\tdisqualified\t-\t-")
      :dropped => out.extend("\tdropped\t-\t-")
    }

    out.push('\n')
  }

  out
}
