// Rates a run of contests, with unrelated ones side by side.
import parallel
import ./contest { Contest }
import ./field { Rating }
import ./rating
import ./schedule

// The entrants' ratings before and after a contest, in the order of its standings.
pub data Outcome { incoming: List<Rating>, outgoing: List<Rating> }

// A contest has no outcome until it has been rated.
pub type Record { pub readonly contest: Contest, pub readonly outcome: Outcome? }

pub fn Record.new(take contest: Contest) -> Record { Record { contest, outcome: none } }

// Takes every student's rating from before the records, which are in date order, to after them.
pub fn run(edit records: [Record], edit ratings: [Rating]) {
  for round in schedule.rounds(records.map(record => record.contest.students[..]), ratings.size) {
    // No student is in two contests of a round, so none of them needs another's result.
    outcomes = parallel.map(round, index => records[index].rate(ratings))
    for k, outcome in take outcomes {
      edit record = records[round[k]]
      for i, student in record.contest.students { ratings[student] = outcome.outgoing[i] }
      record.outcome = outcome
    }
  }
}

fn Record.rate(self, ratings: [Rating]) -> Outcome {
  incoming = @contest.students.map(student => ratings[student])
  outgoing = rating.rate(incoming, @contest.places)
  Outcome { incoming, outgoing }
}
