// A rated contest in about seven bytes an entry. A ledger keeps its contests this way, so that the
// ones before a correction only have to be copied.
import leb128
import time { Date }
import ./contest { Contest, Entry }
import ./field { Rating }
import ./replay { Outcome, Record }
import ./names { Student }

// Each entry is three varints: twice the student's number, plus 1 if they tied with the one before,
// then their incoming rating, and then its change.
pub data Packed { name: Text, date: Date, entries: List<u8> }

pub fn Packed.of(record: Record) -> Packed {
  contest = record.contest
  outcome = record.outcome else panic("a contest is rated before it's packed")
  var entries = List<u8>()
  entries.reserve(7 * contest.students.size)
  for i, student in contest.students {
    is_tied = (contest.ties[i / 8] >> (i % 8)) & 1
    leb128.put(edit entries, u64(2 * Int(student) + Int(is_tied)))
    leb128.put_zigzag(edit entries, outcome.incoming[i])
    leb128.put_zigzag(edit entries, Int(outcome.outgoing[i]) - outcome.incoming[i])
  }

  Packed { name: contest.name, date: contest.date, entries }
}

// Returns none if the bytes are malformed, or name a student who isn't among that many.
pub fn Packed.unpack(self, student_count: Int) -> Record? {
  var entries = List<Entry>(), outcome = Outcome { incoming: [], outgoing: [] }
  var at = 0, place: u32 = 0
  while at < @entries.size {
    word = try leb128.read(@entries, edit at)
    student = try Student.of(word >> 1)
    if student >= student_count { return none }
    place += u32(1 - (word & 1))
    entries.push(Entry { place, student })

    incoming = try read_rating(@entries, edit at)
    change = try read_rating(@entries, edit at)
    outcome.incoming.push(incoming)
    outcome.outgoing.push(try incoming.checked_add(change))
  }

  Record.rated(Contest.of(@name, @date, entries), outcome)
}

inline fn read_rating(bytes: [u8], edit at: Int) -> Rating? {
  Rating.of(leb128.from_zigzag(try leb128.read(bytes, edit at)))
}
