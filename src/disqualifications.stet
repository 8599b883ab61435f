// The entries that a judge has disqualified. They go by name, since a ledger's students are
// numbered anew whenever it's written afresh.
import bytes { Bytes }
import ./contest { Contest }
import ./names { Names, Student }
import ./standings { Standings }

pub type Disqualifications { by_contest: Map<Text, Set<List<u8>>> = Map() }

pub Disqualifications is Bytes

// An entry that a correction listed, and that was left out.
pub data KeptOut { contest: Text, student: Text }

pub fn Disqualifications.new() -> Disqualifications { Disqualifications {} }

pub spec fn Disqualifications.has(self, contest: Str, student: [u8]) -> Bool {
  @by_contest.get(contest) is some(disqualified) and disqualified.has(student)
}

// The names of the students who are disqualified from a contest.
pub fn Disqualifications.of(self, contest: Str) -> List<List<u8>> {
  (@by_contest.get(contest) else return []).keys()
}

pub fn Disqualifications.add(edit self, contest: Str, students: [Text]) {
  claim every name: Text, student: List<u8> {
    @has(name, student)
      == ((old self).has(name, student)
        or (name == contest and students.any(named => named.bytes == student)))
  }

  @by_contest.get_or_insert(contest, Set()).extend(students.map(student => copy student.bytes))
}

// Moves a contest's disqualifications to its new name.
pub fn Disqualifications.rename(edit self, contest: Str, new_name: Str) {
  // The new name has just those, the old one has none left, and no other contest's are touched.
  claim every name: Text, student: List<u8> {
    @has(name, student)
      == if name == new_name {
        (old self).has(contest, student)
      } else {
        name != contest and (old self).has(name, student)
      }
  }

  disqualified = @by_contest.swap_remove(contest) else Set()
  @by_contest[new_name] = disqualified
}

// Lifts these students' disqualifications from each contest where the standings list them. Returns
// the students for whom it lifted none.
pub fn Disqualifications.lift(edit self, standings: Standings, students: [Text]) -> List<Text> {
  // A disqualification goes just when its student is named, and is listed in its contest.
  claim every name: Text, student: List<u8> {
    @has(name, student)
      == ((old self).has(name, student)
        and not (students.any(named => named.bytes == student)
          and lists(standings.contests, standings.names, name, student)))
  }

  if students.is_empty() { return [] }
  wanted = Set.of(students.map(student => copy student.bytes))
  var lifted = Set<List<u8>>()
  for k, contest in standings.contests {
    invariant every name: Text, student: List<u8> {
      @has(name, student)
        == ((old self).has(name, student)
          and not (wanted.has(student)
            and lists(standings.contests[..k], standings.names, name, student)))
    }

    lifted.extend(@lift_from(contest, standings.names, wanted))
  }

  students.filter(student => not lifted.has(student.bytes))
}

spec fn lists(contests: [Contest], names: Names, name: Str, student: [u8]) -> Bool {
  any contest in contests {
    contest.name == name and has_entrant(contest, names, student)
  }
}

spec fn has_entrant(contest: Contest, names: Names, student: [u8]) -> Bool {
  any entrant in contest.students { names.name(entrant) == student }
}

// Returns the students whose disqualifications it lifted.
fn Disqualifications.lift_from(
  edit self,
  contest: Contest,
  names: Names,
  wanted: Set<List<u8>>,
) -> List<List<u8>> {
  claim every name: Text, student: List<u8> {
    @has(name, student)
      == ((old self).has(name, student)
        and not (wanted.has(student)
          and name == contest.name
          and has_entrant(contest, names, student)))
  }

  listed = @among(contest, names).map(student => copy names.name(student))
  prove every name in listed { has_entrant(contest, names, name) }
  lifted = listed.filter(name => wanted.has(name))
  prove every name in lifted { has_entrant(contest, names, name) }
  if edit @by_contest.get(contest.name) is some(disqualified) {
    disqualified.remove_all(Set.of(lifted))
  }

  lifted
}

// Takes the disqualified entries out of the standings, and returns them by contest and student.
pub fn Disqualifications.keep_out(self, edit standings: Standings) -> List<KeptOut> {
  // No disqualified entry is left, and no other is taken out.
  claim standings.contests.size == (old standings).contests.size
    and every k, contest in standings.contests {
      @is_cleared(contest, (old standings).contests[k], (old standings).names)
    }

  var kept_out = List<KeptOut>()
  for edit contest in standings.contests {
    students = @among(contest, standings.names)
    if students.is_empty() { continue }
    contest = contest.without(students)
    for student in students {
      name = standings.names.name(student).utf8_lossy()
      kept_out.push(KeptOut { contest: contest.name, student: name })
    }
  }

  kept_out.sort_by(entry => (entry.contest[..], entry.student[..]))
  kept_out
}

spec fn Disqualifications.is_cleared(
  self,
  contest: Contest,
  listed: Contest,
  names: Names,
) -> Bool {
  contest.name == listed.name and every student: Student {
    contest.students.has(student)
      == (listed.students.has(student) and not @has(listed.name, names.name(student)))
  }
}

// The contest's entrants who are disqualified from it.
fn Disqualifications.among(self, contest: Contest, names: Names) -> List<Student> {
  claim every student: Student {
    result.has(student)
      == (contest.students.has(student) and @has(contest.name, names.name(student)))
  }

  disqualified = @by_contest.get(contest.name) else return []
  contest.students.filter(student => disqualified.has(names.name(student)))
}
