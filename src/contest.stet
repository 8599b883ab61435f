// One contest's standings.
import time { Date }
import ./curve { HalfPlaces }
import ./roster { Student }

// A line of the standings. Only the order of the places matters, and which of them are equal.
pub data Entry { place: u32, student: Student }

// The entrants are in the order that they finished.
pub type Contest {
  pub readonly name: Text,
  pub date: Date,
  pub readonly students: List<Student>,
  pub readonly places: List<HalfPlaces>,
} where students.size == places.size

// The entries may be in any order.
pub fn Contest.of(name: Str, date: Date, take entries: List<Entry>) -> Contest {
  if not entries.is_sorted_by(entry => entry.place) { entries.sort_by_int(entry => entry.place) }
  var places = List<HalfPlaces>.filled(entries.size, 0), ahead = 0
  for at, entry in entries {
    ends_tie = at + 1 == entries.size or entries[at + 1].place != entry.place
    if ends_tie {
      places[ahead..at + 1].fill(HalfPlaces((ahead + 1) + (at + 1)))
      ahead = at + 1
    }
  }

  Contest { name, date, students: entries.map(entry => entry.student), places }
}

// The contest as if these students had never entered. Those behind them move up.
pub fn Contest.without(self, removed: Set<Student>) -> Contest {
  Contest.of(@name, @date, @entries().filter(entry => not removed.has(entry.student)))
}

// The same contest, with `numbers[s]` in place of each student s.
pub fn Contest.renumbered(self, numbers: [Student]) -> Contest {
  Contest { ..self, students: @students.map(student => numbers[student]) }
}

// The order in which a tie is listed doesn't count.
pub fn Contest.has_standings_of(self, other: Contest) -> Bool {
  @places == other.places
    and (@students == other.students or @sorted_entries() == other.sorted_entries())
}

fn Contest.sorted_entries(self) -> List<Entry> {
  @entries().sorted_by(entry => (entry.place, entry.student))
}

fn Contest.entries(self) -> List<Entry> {
  List.filled_by(@students.size, i => Entry { place: @places[i], student: @students[i] })
}
