// Rates a whole history, with unrelated contests side by side.
import ./contest { Contest }
import ./field { Rating }
import ./names { Student }
import ./rating { Outcome }
import ./schedule

// A contest takes about as much time and memory as this many more entries.
const contest_weight = 32

// A contest has no outcome until it has been rated.
pub data Record { contest: Contest, outcome: Outcome? = none }

// `index` is the contest's position in date order.
pub data Rated { index: Int, round: Int, contest: Contest, outcome: Outcome }

// A record is taken out when its round has run, so that its memory can be freed.
pub type Replay {
  records: List<Record?>,
  rounds: List<List<Int>>,
  rounds_run: Size = 0,
  pub readonly ratings: List<Rating>,  // every student's, after those rounds
}

// Takes the records in date order, and the rounds for them.
pub fn Replay.new(
  take records: List<Record>,
  take rounds: List<List<Int>>,
  student_count: Size,
) -> Replay {
  var waiting = List<Record?>()
  for record in take records { waiting.push(record) }
  Replay { records: waiting, rounds, ratings: List.filled(student_count, rating.newcomer) }
}

pub fn rounds_of(records: [Record], student_count: Size) -> List<List<Int>> {
  schedule.rounds(records.map(record => record.contest.students[..]), student_count)
}

pub fn Replay.is_done(self) -> Bool { @rounds_run == @rounds.size }

// Runs rounds until they've had that many entries, or there are no more.
pub fn Replay.run(edit self, entry_count: Size) -> List<Rated> {
  var rated = List<Rated>(), entries = 0
  while entries < entry_count and not @is_done() {
    var records = List<Record>()
    for index in @rounds[@rounds_run] {
      records.push(@records[index].take() else panic("a contest is in just one round"))
    }

    // Only this thread touches the ratings, so that they stay in its cache.
    var jobs = List<Job>()
    for record in take records {
      jobs.push(Job { incoming: record.incoming(@ratings), record })
    }

    // No student is in two contests of a round, so none of them needs another's result.
    jobs.parallel_each((_, edit job) => {
      if job.record.outcome is none {
        job.record.outcome = Outcome.of(job.incoming.take(), job.record.contest.ties)
      }
    })

    for k, job in take jobs {
      Record { contest, outcome } = take job.record
      result = take outcome else panic("it was rated")
      write(contest.students, result, edit @ratings)
      entries += contest_weight + contest.students.size
      rated.push(Rated {
        index: @rounds[@rounds_run][k],
        round: @rounds_run,
        contest,
        outcome: result,
      })
    }

    @rounds_run += 1
  }

  rated
}

type Job { record: Record, incoming: List<Rating> }

// It's empty if there's an outcome already.
fn Record.incoming(self, ratings: [Rating]) -> List<Rating> {
  if @outcome is none { @contest.students.map(student => ratings[student]) } else { [] }
}

fn write(students: [Student], outcome: Outcome, edit ratings: [Rating]) {
  incoming = outcome.incoming[..]
  outcome.each_change((at, change) => { ratings[students[at]] = incoming[at] + change })
}
