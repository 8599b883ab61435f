// Rates a whole history, with unrelated contests side by side.
import parallel
import ./contest { Contest }
import ./field { Rating }
import ./names { Student }
import ./rating { Outcome }

// A contest takes about as much time and memory as this many more entries.
const contest_weight = 32

// A round of very many contests is cut up, so that their work stays in the cache.
const most_at_once = 1024

// A saved contest.
pub data Record { contest: Contest, outcome: Outcome }

// `index` is the contest's position in date order.
pub data Rated { index: Int, round: Int, contest: Contest, outcome: Outcome }

// A contest is taken out when it has been rated, so that its memory can be freed.
pub type Replay {
  contests: List<Contest?>,
  known: List<Outcome?>,  // the contests' outcomes, or nothing if they have to be computed
  rounds: List<List<Int>>,
  round: Size = 0,
  done: Size = 0,                      // how many of that round's contests have been rated
  pub readonly ratings: List<Rating>,  // every student's, after those
}

// Takes the contests in date order, and the rounds for them.
pub fn Replay.new(
  take contests: List<Contest>,
  take known: List<Outcome?>,
  take rounds: List<List<Int>>,
  student_count: Size,
) -> Replay {
  var waiting = List<Contest?>()
  waiting.reserve_exact(contests.size)
  for contest in take contests { waiting.push(contest) }
  Replay { contests: waiting, known, rounds, ratings: List.filled(student_count, rating.newcomer) }
}

pub fn Replay.is_done(self) -> Bool { @round == @rounds.size }

// Rates contests until they've had that many entries, or there are no more.
pub fn Replay.run(edit self, entry_count: Size) -> List<Rated> {
  var rated = List<Rated>(), entries = 0
  while entries < entry_count and not @is_done() {
    indexes = @rounds[@round][@done..].first_items(most_at_once).list()
    outcomes = if @known.is_empty() {
      @compute(indexes)
    } else {
      indexes.map(index => @known[index].take())
    }

    for k, outcome in take outcomes {
      contest = @contests[indexes[k]].take() else panic("a contest is in just one round")
      result = take outcome else panic("it was rated")
      write(contest.students, result, edit @ratings)
      entries += contest_weight + contest.students.size
      rated.push(Rated { index: indexes[k], round: @round, contest, outcome: result })
    }

    @done += indexes.size
    if @done == @rounds[@round].size { (@round, @done) = (@round + 1, 0) }
  }

  rated
}

// No student is in two contests of a round, so none of them needs another's result.
fn Replay.compute(self, indexes: [Int]) -> List<Outcome?> {
  // Each contest is rated by the formula, from its own entrants' latest ratings.
  claim result.size == indexes.size and every k, index in indexes {
    result[k] is some(outcome)
      and @contests.get(index) is some(some(contest))
      and outcome.is_exact(contest.ties)
      and outcome.incoming.size == contest.students.size
      and every at, student in contest.students { @ratings.get(student) == outcome.incoming[at] }
  }

  // Only this thread touches the ratings, so that they stay in its cache.
  var incoming = indexes.map(index => @waiting(index).students.map(student => @ratings[student]))
  parallel.map_parts(edit incoming, List.filled_by(indexes.size + 1, k => k), (k, edit own) => {
    some(Outcome.of(own[0].take(), @waiting(indexes[k]).ties))
  })
}

fn Replay.waiting(self, index: Int) -> read Contest {
  @contests[index] else panic("a contest is in just one round")
}

fn write(students: [Student], outcome: Outcome, edit ratings: [Rating]) {
  claim if students.all_distinct(student => student) {
    every at in 0..outcome.surprises.size {
      at < min(students.size, outcome.incoming.size)
        and students[at] < ratings.size
        and ratings[students[at]]
          == outcome.incoming[at] + outcome.totals.earned(outcome.surprises[at])
    }
  }

  claim every student in 0..ratings.size {
    ratings[student] == (old ratings)[student] or students.any(it => it == student)
  }

  incoming = outcome.incoming[..]
  outcome.each_change((at, change) => { ratings[students[at]] = incoming[at] + change })
}
