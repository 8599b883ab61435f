// A judge's whole history: its students, its contests and the ratings that came of them.
import ./contest { Contest }
import ./field { Rating }
import ./rating
import ./replay { Record }
import ./roster { Roster, Student }

pub type Ledger {
  pub readonly roster: Roster,
  records: List<Record>,  // in date order
  ratings: List<Rating>,  // each student's, after the last contest
}

pub fn Ledger.of(take roster: Roster, take contests: List<Contest>) -> Ledger {
  contests.sort_by(contest => contest.order())
  var records = List<Record>(), ratings = List.filled(roster.size(), rating.newcomer)
  for contest in take contests { records.push(Record.new(contest)) }
  replay.run(edit records, edit ratings)
  Ledger { roster, records, ratings }
}

pub fn Ledger.rating_of(self, student: Student) -> Rating { @ratings[student] }
