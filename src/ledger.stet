// A judge's whole history: its students, its contests and the ratings that came of them.
part ledger_file

import bytes { Bytes }
import crc
import parallel
import time { Date }
import ./contest { Contest }
import ./field { Rating }
import ./packed { Packed }
import ./rating
import ./replay { Record }
import ./names { Names, Student }
import ./report
import ./roster { Roster }
import ./standings { Standings }
import ./store { Unreadable }

pub type Ledger {
  pub readonly roster: Roster,
  history: List<Packed> = [],  // in the order that they're replayed
  pub readonly latest: Ratings = Ratings {},
}

// Every student's rating, and how many contests it comes from.
pub type Ratings { values: List<Rating> = [], contest_counts: List<u32> = [] }
  where values.size == contest_counts.size

// A student who is in no contest has no rating.
pub fn Ratings.of(self, student: Student) -> Rating? {
  if student < @values.size and @contest_counts[student] > 0 { @values[student] } else { none }
}

pub fn Ledger.list(self) -> List<u8> {
  rated = @roster.names.order().filter(student => @latest.of(student) is not none)
  report.ratings(@roster.names, rated, @latest.values).flatten()
}

pub fn Ledger.changes_since(self, before: Ratings) -> List<u8> {
  var changes = List<report.Change>()
  for number in 0..@roster.size() {
    student = Student(number)
    change = report.Change { student, before: before.of(student), after: @latest.of(student) }
    if change.before != change.after { changes.push(change) }
  }

  report.changes(@roster.names, changes)
}

// Rates every contest.
pub fn Ledger.of(take standings: Standings, hash_seed: u64) -> Ledger {
  Standings { contests, names } = take standings
  var roster = Roster.new(hash_seed)
  _ = roster.enroll(names)
  var ledger = Ledger { roster }
  _ = ledger.amend(contests)
  ledger
}

pub fn Ledger.contest_count(self) -> Int { @history.size }

// Each contest replaces the one with its name, or is added if there's none. Returns how many
// contests had to be computed.
pub fn Ledger.correct(edit self, standings: Standings) -> Int {
  numbers = @roster.enroll(standings.names)
  var contests = standings.contests
  for edit contest in contests { contest.renumber(numbers) }
  @amend(contests)
}

pub type Refusal = unknown_contest(Text) | not_an_entrant(Text)

// Removes the students from a contest. Returns how many contests had to be computed.
pub fn Ledger.disqualify(edit self, contest_name: Str, student_names: [Text]) -> Int {
  index = @history.find_where(known => known.name == contest_name)
    else fail Refusal.unknown_contest(contest_name)
  contest = @record(index).contest
  entrants = Set.of(contest.students)
  var removed = Set<Student>()
  for name in student_names {
    student = @roster.find(name) else fail Refusal.not_an_entrant(name)
    if not entrants.has(student) { fail Refusal.not_an_entrant(name) }
    removed.add(student)
  }

  @amend([contest.without(removed.keys())])
}

// Rewinds to the first contest that's affected, and replays from there.
fn Ledger.amend(edit self, take contests: List<Contest>) -> Int {
  index_of = Map.of_pairs(List.filled_by(@history.size, i => (copy @history[i].name, i)))
  starts = parallel.map(contests, contest => @first_affected(contest, index_of.get(contest.name)))
  first = starts.filter_map(start => start).min() else return 0

  var records = parallel.filled_by(@history.size - first, i => @record(first + i))
  var values = @latest.values, counts = @latest.contest_counts
  values.grow_to(@roster.size(), rating.newcomer)
  counts.grow_to(@roster.size(), 0)
  replay.rewind(records, edit values)

  for i, contest in take contests {
    if starts[i] is none { continue }
    for student in contest.students { counts[student] += 1 }
    if index_of.get(contest.name) is some(index) {
      edit record = records[index - first]
      for student in record.contest.students { counts[student] -= 1 }
      record.amend(contest)
    } else {
      records.push(Record.new(contest))
    }
  }

  records.sort_by(record => order(record.contest.date, record.contest.name))
  computed = replay.run(edit records, edit values)
  @history.replace_range(first, @history.size, parallel.map(records, record => Packed.of(record)))
  @latest = Ratings { values, contest_counts: counts }
  computed
}

// The first index in the history that a contest could affect, given the index of the one that it
// replaces. Returns none if it's the same as that one.
fn Ledger.first_affected(self, contest: Contest, replaced: Int?) -> Int? {
  own = order(contest.date, contest.name)
  position = @history.partition_point(other => order(other.date, other.name) < own)
  index = replaced else return position
  known = @record(index).contest
  if known.date == contest.date and known.has_standings_of(contest) { return none }
  min(index, position)
}

fn Ledger.record(self, index: Int) -> Record {
  @history[index].unpack(@roster.size()) else fail Unreadable.damaged
}

// Contests are replayed by date, and those of one date by name.
fn order(date: Date, name: Str) -> (Date, Str) { (date, name) }
