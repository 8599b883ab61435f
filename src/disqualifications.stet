// The entries that a judge has disqualified. They go by name, since a ledger's students are
// numbered anew whenever it's written afresh.
import bytes { Bytes }
import ./contest { Contest }
import ./names { Names, Student }
import ./standings { Standings }

pub type Disqualifications { by_contest: Map<Text, Set<List<u8>>> = Map() }

pub Disqualifications is Bytes

// An entry that a correction listed, and that was left out.
pub data KeptOut { contest: Text, student: Text }

pub fn Disqualifications.new() -> Disqualifications { Disqualifications {} }

pub fn Disqualifications.add(edit self, contest: Str, student: [u8]) {
  @by_contest.get_or_insert(contest, Set()).add(student)
}

// Lifts these students' disqualifications from each contest where the standings list them. Returns
// the students for whom it lifted none.
pub fn Disqualifications.lift(edit self, standings: Standings, students: [Text]) -> List<Text> {
  if students.is_empty() { return [] }
  wanted = Set.of(students.map(student => copy student.bytes))
  var lifted = Set<List<u8>>()
  for contest in standings.contests {
    for student in @among(contest, standings.names) {
      name = standings.names.name(student)
      if wanted.has(name) {
        @remove(contest.name, name)
        lifted.add(name)
      }
    }
  }

  students.filter(student => not lifted.has(student.bytes))
}

fn Disqualifications.remove(edit self, contest: Str, student: [u8]) {
  if edit @by_contest.get(contest) is some(disqualified) { disqualified.swap_remove(student) }
}

// Takes the disqualified entries out of the standings, and returns them by contest and student.
pub fn Disqualifications.keep_out(self, edit standings: Standings) -> List<KeptOut> {
  var kept_out = List<KeptOut>()
  for edit contest in standings.contests {
    students = @among(contest, standings.names)
    if students.is_empty() { continue }
    contest = contest.without(students)
    for student in students {
      name = standings.names.name(student).utf8_lossy()
      kept_out.push(KeptOut { contest: contest.name, student: name })
    }
  }

  kept_out.sort_by(entry => (entry.contest[..], entry.student[..]))
  kept_out
}

// The contest's entrants who are disqualified from it.
fn Disqualifications.among(self, contest: Contest, names: Names) -> List<Student> {
  disqualified = @by_contest.get(contest.name) else return []
  contest.students.filter(student => disqualified.has(names.name(student)))
}
