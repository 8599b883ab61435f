// A rated contest as the first release saved it.
import leb128
import time { Date }
import ./contest { Contest, Entry }
import ./field { Rating }
import ./rating { Outcome, Totals }
import ./replay { Record }
import ./names { Student }

// Each entry is three varints: twice the student's number, plus 1 if they tied with the one before,
// then their incoming rating, and then its change.
pub data Packed { name: Text, date: Date, entries: List<u8> }

// Returns none if the bytes are malformed, or name a student who isn't among that many.
pub fn Packed.unpack(self, student_count: Int) -> Record? {
  var entries = List<Entry>(), at = 0, place: u32 = 0

  // Surprises weren't saved. These stand-ins give the same changes, and a correction that reaches
  // the contest takes them for wrong guesses.
  var outcome = Outcome { incoming: [], surprises: [], totals: Totals { good: 1, bad: 1 } }
  while at < @entries.size {
    word = try leb128.read(@entries, edit at)
    student = try Student.of(word >> 1)
    if student >= student_count { return none }
    place += u32(1 - (word & 1))
    entries.push(Entry { place, student })

    incoming = try read_rating(@entries, edit at)
    change = try read_rating(@entries, edit at)
    _ = try incoming.checked_add(change)
    outcome.incoming.push(incoming)
    outcome.surprises.push(try change.checked_mul(2))
  }

  Record { contest: Contest.of(@name, @date, entries), outcome }
}

inline fn read_rating(bytes: [u8], edit at: Int) -> Rating? {
  Rating.of(leb128.from_zigzag(try leb128.read(bytes, edit at)))
}
