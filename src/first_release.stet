// Reads a ledger of the first release: a signature, a LedgerV1 in Stet's binary format, and a
// CRC-32C of both. Nothing writes this layout any more.
import bytes { Bytes }
import crc
import leb128
import parallel
import time { Date }
import ./contest { Contest, Entry }
import ./field { Rating }
import ./latest { StudentRating }
import ./names { Names, Student }
import ./rating { Outcome, Totals }
import ./replay { Record }
import ./store { Unreadable }

// Each name is followed by a newline.
pub type LedgerV1 { names: List<u8>, history: List<ContestV1>, latest: RatingsV1 }

// Each entry is three varints: twice the student's number, plus 1 if they tied with the one before,
// then their incoming rating, and then its change.
data ContestV1 { name: Text, date: Date, entries: List<u8> }

// Every student's rating, and how many contests it comes from.
type RatingsV1 { values: List<Rating> = [], contest_counts: List<u32> = [] }
  where values.size == contest_counts.size

LedgerV1 is Bytes { is_saved = true }
RatingsV1 is Bytes

pub fn LedgerV1.of(file: [u8]) -> LedgerV1 {
  end = file.size - 4
  encoded = file.slice(store.signature.size, end) else fail Unreadable.damaged
  if file.le32(end) != crc.crc32c(0, file[..end]) { fail Unreadable.damaged }
  bytes.try_decode<LedgerV1>(encoded) else fail Unreadable.damaged
}

pub fn LedgerV1.student_names(self) -> Names {
  var names = Names.new(), rest = @names[..]
  while rest.cut('\n') is (name, some(after)) {
    names.push(name)
    rest = after
  }

  names
}

pub fn LedgerV1.latest_ratings(self, student_count: Size) -> List<StudentRating> {
  if student_count != @latest.values.size { fail Unreadable.damaged }
  List.filled_by(student_count, k => StudentRating {
    rating: @latest.values[k],
    contest_count: @latest.contest_counts[k],
  })
}

// The contests are in date order.
pub fn LedgerV1.into_records(take self, student_count: Size) -> List<Record> {
  parallel.map(@history, saved => saved.unpack(student_count) else fail Unreadable.damaged)
}

// Returns none if the bytes are malformed, or name a student who isn't among that many.
fn ContestV1.unpack(self, student_count: Int) -> Record? {
  var entries = List<Entry>(), at = 0, place: u32 = 0

  // Surprises weren't saved. These stand-ins give the same changes, and a correction that reaches
  // the contest takes them for wrong guesses.
  var outcome = Outcome { incoming: [], surprises: [], totals: Totals { good: 1, bad: 1 } }
  while at < @entries.size {
    word = try leb128.read(@entries, edit at)
    student = try Student.of(word >> 1)
    if student >= student_count { return none }
    place += u32(1 - (word & 1))
    entries.push(Entry { place, student })

    incoming = try read_rating(@entries, edit at)
    change = try read_rating(@entries, edit at)
    _ = try incoming.checked_add(change)
    outcome.incoming.push(incoming)
    outcome.surprises.push(try change.checked_mul(2))
  }

  Record { contest: Contest.of(@name, @date, entries), outcome }
}

inline fn read_rating(bytes: [u8], edit at: Int) -> Rating? {
  Rating.of(leb128.from_zigzag(try leb128.read(bytes, edit at)))
}
