// Rates a run of contests, with unrelated ones side by side.
import parallel
import ./contest { Contest }
import ./field { Rating }
import ./rating
import ./schedule

// The entrants' ratings before and after a contest, in the order of its standings.
pub data Outcome { incoming: List<Rating>, outgoing: List<Rating> }

// A contest has no outcome until it has been rated.
pub type Record { pub readonly contest: Contest, pub readonly outcome: Outcome? }

pub fn Record.new(take contest: Contest) -> Record { Record { contest, outcome: none } }

pub fn Record.rated(take contest: Contest, take outcome: Outcome) -> Record {
  Record { contest, outcome }
}

// Replaces the contest. The outcome is kept if only the date has changed.
pub fn Record.amend(edit self, take contest: Contest) {
  if @contest.has_standings_of(contest) {
    @contest.date = contest.date
  } else {
    self = Record.new(contest)
  }
}

// Takes every student's rating from before the records, which are in date order, to after them.
// Returns how many contests had to be computed.
pub fn run(edit records: [Record], edit ratings: [Rating]) -> Int {
  var computed = 0
  for round in schedule.rounds(records.map(record => record.contest.students[..]), ratings.size) {
    // No student is in two contests of a round, so none of them needs another's result.
    updates = parallel.map(round, index => records[index].new_outcome(ratings))
    for k, update in take updates {
      edit record = records[round[k]]
      if update is not none {
        record.outcome = update
        computed += 1
      }

      if record.outcome is some(outcome) { record.write(outcome.outgoing, edit ratings) }
    }
  }

  computed
}

// Undoes `run`, so that a correction needn't look at the contests before these.
pub fn rewind(records: [Record], edit ratings: [Rating]) {
  for record in reverse records {
    if record.outcome is some(outcome) { record.write(outcome.incoming, edit ratings) }
  }
}

// Returns none if the outcome that the record has still stands.
fn Record.new_outcome(self, ratings: [Rating]) -> Outcome? {
  // The contest is computed only if it has no outcome, or an entrant's incoming rating has changed.
  claim (result is none) == @is_current(ratings)
  claim if @is_current(ratings) { rating.rate never called }
  claim if result is some(fresh) {
    fresh.incoming == @contest.students.map(student => ratings[student])
      and fresh.outgoing == rating.rate(fresh.incoming, @contest.places())
  }

  incoming = @contest.students.map(student => ratings[student])
  if @outcome is some(known) and known.incoming == incoming { return none }
  outgoing = rating.rate(incoming, @contest.places())
  Outcome { incoming, outgoing }
}

spec fn Record.is_current(self, ratings: [Rating]) -> Bool {
  @outcome is some(known)
    and known.incoming.size == @contest.students.size
    and every i in 0..known.incoming.size { ratings.get(@contest.students[i]) == known.incoming[i] }
}

fn Record.write(self, by_entrant: [Rating], edit ratings: [Rating]) {
  for i, student in @contest.students { ratings[student] = by_entrant[i] }
}
