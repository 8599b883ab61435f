// A judge's whole history: its students, its contests and the ratings that came of them.
part ledger_file

import bytes { Bytes }
import crc
import ./contest { Contest }
import ./field { Rating }
import ./rating
import ./replay { Record }
import ./roster { Roster, Student }
import ./standings { Standings }

pub type Ledger {
  pub readonly roster: Roster,
  records: List<Record> = [],  // in date order, and all rated
  pub readonly latest: Ratings = Ratings {},
}

// Every student's rating, and how many contests it comes from.
pub type Ratings { values: List<Rating> = [], contest_counts: List<u32> = [] }
  where values.size == contest_counts.size

// A student who is in no contest has no rating.
pub fn Ratings.of(self, student: Student) -> Rating? {
  if student < @values.size and @contest_counts[student] > 0 { @values[student] } else { none }
}

// Rates every contest.
pub fn Ledger.of(take standings: Standings) -> Ledger {
  Standings { contests, roster } = take standings
  var ledger = Ledger { roster }
  _ = ledger.amend(contests)
  ledger
}

pub fn Ledger.contest_count(self) -> Int { @records.size }

// Each contest replaces the one with its name, or is added if there's none. Returns how many
// contests had to be computed.
pub fn Ledger.correct(edit self, standings: Standings) -> Int {
  names = standings.roster
  numbers = List.filled_by(names.size(), student => @roster.enroll(names.name(Student(student))))
  @amend(standings.contests.map(contest => contest.renumbered(numbers)))
}

pub type Refusal = unknown_contest(Text) | not_an_entrant(Text)

// Removes the students from a contest. Returns how many contests had to be computed.
pub fn Ledger.disqualify(edit self, contest_name: Str, student_names: [Text]) -> Int {
  record = @records.first_where(known => known.contest.name == contest_name)
    else fail Refusal.unknown_contest(contest_name)
  entrants = Set.of(record.contest.students)
  var removed = Set<Student>()
  for name in student_names {
    student = @roster.find(name) else fail Refusal.not_an_entrant(name)
    if not entrants.has(student) { fail Refusal.not_an_entrant(name) }
    removed.add(student)
  }

  @amend([record.contest.without(removed)])
}

// Rewinds to the first contest that's affected, and replays from there.
fn Ledger.amend(edit self, take contests: List<Contest>) -> Int {
  index_of = Map.of_pairs(List.filled_by(@records.size, i => (copy @records[i].contest.name, i)))
  var first = @records.size
  for contest in contests {
    first = min(first, @first_affected(contest, index_of.get(contest.name)))
  }

  var values = @latest.values, counts = @latest.contest_counts
  values.grow_to(@roster.size(), rating.newcomer)
  counts.grow_to(@roster.size(), 0)
  replay.rewind(@records[first..], edit values)
  for contest in take contests {
    for student in contest.students { counts[student] += 1 }
    if index_of.get(contest.name) is some(index) {
      for student in @records[index].contest.students { counts[student] -= 1 }
      @records[index].amend(contest)
    } else {
      @records.push(Record.new(contest))
    }
  }

  @records[first..].sort_by(record => record.contest.order())
  computed = replay.run(edit @records[first..], edit values)
  @latest = Ratings { values, contest_counts: counts }
  computed
}

// The index of the first record that this contest could affect, given that of the one it replaces.
fn Ledger.first_affected(self, contest: Contest, replaced: Int?) -> Int {
  position = @records.partition_point(record => record.contest.order() < contest.order())
  index = replaced else return position
  known = @records[index].contest
  is_same = known.date == contest.date and known.has_standings_of(contest)
  if is_same { @records.size } else { min(index, position) }
}
