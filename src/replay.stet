// Rates a whole history, with unrelated contests side by side.
import parallel
import ./contest { Contest }
import ./field { Rating }
import ./names { Student }
import ./rating { Outcome }
import ./schedule

// A contest has no outcome until it has been rated.
pub data Record { contest: Contest, outcome: Outcome? = none }

// `index` is the contest's position in date order.
pub data Rated { index: Int, round: Int, contest: Contest, outcome: Outcome }

// A record is taken out when its round has run, so that its memory can be freed.
pub type Replay {
  records: List<Record?>,
  rounds: List<List<Int>>,
  rounds_run: Size = 0,
  pub readonly ratings: List<Rating>,  // every student's, after those rounds
}

// Takes the records in date order, and the rounds for them.
pub fn Replay.new(
  take records: List<Record>,
  take rounds: List<List<Int>>,
  student_count: Size,
) -> Replay {
  var waiting = List<Record?>()
  for record in take records { waiting.push(record) }
  Replay { records: waiting, rounds, ratings: List.filled(student_count, rating.newcomer) }
}

pub fn rounds_of(records: [Record], student_count: Size) -> List<List<Int>> {
  schedule.rounds(records.map(record => record.contest.students[..]), student_count)
}

pub fn Replay.is_done(self) -> Bool { @rounds_run == @rounds.size }

// Runs rounds until they've had that many entries, or there are no more.
pub fn Replay.run(edit self, entry_count: Size) -> List<Rated> {
  var rated = List<Rated>(), entries = 0
  while entries < entry_count and not @is_done() {
    var records = List<Record>()
    for index in @rounds[@rounds_run] {
      records.push(@records[index].take() else panic("a contest is in just one round"))
    }

    // No student is in two contests of a round, so none of them needs another's result.
    bounds = List.filled_by(records.size + 1, k => k)
    outgoing = parallel.map_parts(edit records, bounds, (_, edit one) => one[0].rate(@ratings))
    for k, record in take records {
      Record { contest, outcome } = take record
      write(contest.students, outgoing[k], edit @ratings)
      entries += 1 + contest.students.size
      index = @rounds[@rounds_run][k]
      rated.push(Rated {
        index,
        round: @rounds_run,
        contest,
        outcome: take outcome else panic("it was rated"),
      })
    }

    @rounds_run += 1
  }

  rated
}

// Computes the outcome unless there's one already, and returns the entrants' new ratings.
fn Record.rate(edit self, ratings: [Rating]) -> List<Rating> {
  if @outcome is some(known) { return known.outgoing() }
  outcome = Outcome.of(@contest.students.map(student => ratings[student]), @contest.places())
  outgoing = outcome.outgoing()
  @outcome = outcome
  outgoing
}

fn write(students: [Student], by_entrant: [Rating], edit ratings: [Rating]) {
  require students.size == by_entrant.size

  for i, student in students { ratings[student] = by_entrant[i] }
}
