// One contest's standings.
part proofs/contest

import time { Date }
import ./curve { HalfPlaces }
import ./names { Student }
import ./ties

// A line of the standings. Only the order of the places matters, and which of them are equal.
pub data Entry { place: u32, student: Student }

// The entrants are in the order that they finished.
pub data Contest { name: Text, date: Date, students: List<Student>, ties: List<u8> }
  where has_ties_for(ties, students.size)

fn has_ties_for(tie_bits: [u8], size: Size) -> Bool { ties.are_for(tie_bits, size) }

// Whether the contest has just these entries, each with a place that depends only on how many of
// them are ahead of it and how many are level. So equal places tie, and no others do.
pub spec fn Contest.has_entries(self, entries: [Entry]) -> Bool {
  @students.size == entries.size and every entry in entries {
    any i in 0..@students.size {
      @students[i] == entry.student and ties.place_at(@ties, i) == half_place(entries, entry.place)
    }
  }
}

spec fn half_place(entries: [Entry], place: u32) -> Int {
  entries.count(other => other.place < place) + 1 + entries.count(other => other.place <= place)
}

// The entries may be in any order.
pub fn Contest.of(name: Str, date: Date, take entries: List<Entry>) -> Contest {
  claim result.has_entries(old entries)
  claim result.name == name
  claim every student in result.students {
    any entry in old entries { entry.student == student }
  }

  if not entries.is_sorted_by(entry => entry.place) { entries.sort_by_int(entry => entry.place) }
  students = entries.map(entry => entry.student)
  places = entries.map(entry => entry.place)
  tie_bits = ties.of(places)
  proof places_are_right(entries, places, tie_bits)
  prove every entry in old entries {
    entries.has(entry) and half_place(entries, entry.place) == half_place(old entries, entry.place)
  }

  Contest { name, date, students, ties: tie_bits }
}

// The same, for entries whose places and students are in separate lists.
pub fn Contest.of_columns(
  name: Str,
  date: Date,
  places: [u32],
  take students: List<Student>,
) -> Contest {
  require places.size == students.size
  claim result.has_entries(paired(places, old students))

  if is_sorted(places) {
    tie_bits = ties.of(places)
    proof places_are_right(paired(places, students), places, tie_bits)
    return Contest { name, date, students, ties: tie_bits }
  }

  Contest.of(name, date, entries_of(places, students))
}

pub fn Contest.places(self) -> List<HalfPlaces> {
  claim result.size == @students.size
    and every i in 0..result.size { result[i] == ties.place_at(@ties, i) }

  ties.places(@ties, 0, @students.size)
}

// The contest as if these students had never entered. Those behind them move up.
pub fn Contest.without(self, removed: [Student]) -> Contest {
  claim result.name == @name
  claim every student: Student {
    result.students.has(student) == (@students.has(student) and not removed.has(student))
  }

  sorted = removed.sorted()
  kept = @entries().filter(entry => {
    sorted.get(sorted.partition_point(student => student < entry.student)) != entry.student
  })

  Contest.of(@name, @date, kept)
}

// Puts `numbers[s]` in place of each student s.
pub fn Contest.renumber(edit self, numbers: [Student]) {
  for edit student in @students { student = numbers[student] }
}

// Whether both have the same places, with the same students at each. The order in which a tie is
// listed doesn't count.
pub spec fn Contest.is_ranked_like(self, other: Contest) -> Bool {
  @students.size == other.students.size and every i in 0..@students.size {
    ties.place_at(@ties, i) == ties.place_at(other.ties, i)
      and is_permutation(@tie_at(i), other.tie_at(i))
  }
}

// The students who share this entrant's place.
spec fn Contest.tie_at(self, index: Int) -> [Student] {
  end = min(ties.next_start(@ties, max(index, 0) + 1), @students.size)
  @students[min(ties.tie_start(@ties, index), end)..end]
}

pub fn Contest.has_standings_of(self, other: Contest) -> Bool {
  claim result == @is_ranked_like(other)

  proof if @is_ranked_like(other) { ties.places_decide_bits(@ties, other.ties, @students.size) }
  @students.size == other.students.size
    and @ties == other.ties
    and (@students == other.students or @has_ties_of(other))
}

fn Contest.has_ties_of(self, other: Contest) -> Bool {
  proved require @students.size == other.students.size and @ties == other.ties
  claim result == @is_ranked_like(other)

  var start = 0
  places = @places()
  while start < places.size {
    invariant every i in 0..start { is_permutation(@tie_at(i), other.tie_at(i)) }

    // A place is the sum of its tie's first place and its last.
    end = Int(places[start]) - (start + 1)
    proof one_tie(self, start, end)
    proof one_tie(other, start, end)
    (own, others) = (@students[start..end], other.students[start..end])
    if own.sorted() != others.sorted() { return false }
    start = end
  }

  true
}

fn Contest.entries(self) -> List<Entry> { entries_of(@places(), @students) }

fn entries_of(places: [u32], students: [Student]) -> List<Entry> {
  require places.size == students.size
  claim result == paired(places, students)

  List.filled_by(students.size, i => Entry { place: places[i], student: students[i] })
}

pub spec fn paired(places: [u32], students: [Student]) -> [Entry] {
  range_list(0, min(places.size, students.size))
    .map(i => Entry { place: places[i], student: students[i] })
}

simd fn is_sorted(places: [u32]) -> Bool {
  claim if result { places.is_sorted() }

  var falls: u32 = 0
  for at in 1..places.size { falls |= u32(places[at] < places[at - 1]) }

  falls == 0
}
