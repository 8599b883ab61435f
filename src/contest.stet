// One contest's standings.
import time { Date }
import ./curve { HalfPlaces }
import ./names { Student }
import ./ties

// A line of the standings. Only the order of the places matters, and which of them are equal.
pub data Entry { place: u32, student: Student }

// The entrants are in the order that they finished.
pub data Contest { name: Text, date: Date, students: List<Student>, ties: List<u8> }
  where ties.size == students.size / 8 + 1

// The entries may be in any order.
pub fn Contest.of(name: Str, date: Date, take entries: List<Entry>) -> Contest {
  if not entries.is_sorted_by(entry => entry.place) { entries.sort_by_int(entry => entry.place) }
  students = entries.map(entry => entry.student)
  Contest { name, date, students, ties: ties.of(entries.map(entry => entry.place)) }
}

// The same, for entries whose places and students are in separate lists.
pub fn Contest.of_columns(
  name: Str,
  date: Date,
  places: [u32],
  take students: List<Student>,
) -> Contest {
  require places.size == students.size

  if is_sorted(places) {
    return Contest { name, date, students, ties: ties.of(places) }
  }

  Contest.of(name, date, entries_of(places, students))
}

pub fn Contest.places(self) -> List<HalfPlaces> { ties.places(@ties, 0, @students.size) }

// The contest as if these students had never entered. Those behind them move up.
pub fn Contest.without(self, removed: [Student]) -> Contest {
  sorted = removed.sorted()
  kept = @entries().filter(entry => {
    sorted.get(sorted.partition_point(student => student < entry.student)) != entry.student
  })

  Contest.of(@name, @date, kept)
}

// Puts `numbers[s]` in place of each student s.
pub fn Contest.renumber(edit self, numbers: [Student]) {
  for edit student in @students { student = numbers[student] }
}

// The order in which a tie is listed doesn't count.
pub fn Contest.has_standings_of(self, other: Contest) -> Bool {
  @students.size == other.students.size
    and @ties == other.ties
    and (@students == other.students or @has_ties_of(other))
}

fn Contest.has_ties_of(self, other: Contest) -> Bool {
  var start = 0
  for tie in @places().chunks_by(place => place) {
    end = start + tie.size
    if @students[start..end].sorted() != other.students[start..end].sorted() { return false }
    start = end
  }

  true
}

fn Contest.entries(self) -> List<Entry> { entries_of(@places(), @students) }

fn entries_of(places: [u32], students: [Student]) -> List<Entry> {
  List.filled_by(students.size, i => Entry { place: places[i], student: students[i] })
}

simd fn is_sorted(places: [u32]) -> Bool {
  var falls: u32 = 0
  for at in 1..places.size { falls |= u32(places[at] < places[at - 1]) }
  falls == 0
}
