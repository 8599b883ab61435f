// The rules and refusals of `correct`, `disqualify` and `rename`. Each turns its command into edits
// (src/edits.stet), which a walk through the history then applies (src/walk.stet).
part of ledger

pub type Refusal =
  | unknown_contest(Text)
  | name_taken(Text)
  | unknown_student(Text)
  | not_an_entrant(Text)
  | would_add(contest: Text)
  | would_drop(contest: Text, student: Text)
  | nothing_to_reinstate(student: Text)

// What a correction may do only if the judge says so.
pub data Allowed { add: Bool, drop: Bool, reinstate: List<Text> = [] }

// Runs one of the three commands, and reports a damaged ledger ahead of any refusal. A command
// reads only the parts that it needs. Saving checks the rest, but a refused command never gets that
// far.
pub fn Ledger.attempt<E>(
  edit self,
  command: fn(edit Ledger) -> Report fails E | Refusal,
) -> Report {
  command(edit self) catch Refusal(refusal) {
    @store.check_rest()
    fail refusal
  }
}

// Each contest replaces the one with its name, or is added if there's none.
pub fn Ledger.correct(edit self, take standings: Standings, allowed: Allowed) -> Report {
  (edits, kept_out) = @correction(standings, allowed)
  Report { ..@apply(edits), kept_out }
}

fn Ledger.correction(
  edit self,
  take standings: Standings,
  allowed: Allowed,
) -> (List<Edit>, List<KeptOut>) {
  // No disqualified entry gets as far as the history.
  claim before Ledger.proposals(ledger, given) {
    every contest in given.contests {
      every student in contest.students {
        not ledger.catalog.disqualifications.has(contest.name, given.names.name(student))
      }
    }
  }

  // No contest is added, and no entrant is dropped, unless that was allowed.
  claim before edits_for(contest, replaced) {
    if replaced is some(known) {
      allowed.drop or every student in known.contest.students { contest.students.has(student) }
    } else {
      allowed.add
    }
  }

  not_lifted = @catalog.disqualifications.lift(standings, allowed.reinstate)
  kept_out = @catalog.disqualifications.keep_out(edit standings)
  proposals = @proposals(standings)
  if not allowed.add { refuse_additions(proposals) }
  if not allowed.drop { refuse_drops(proposals, @directory) }
  if not_lifted.min() is some(student) { fail Refusal.nothing_to_reinstate(student) }

  var edits = List<Edit>()
  for proposal in take proposals {
    Proposal { contest, replaced } = take proposal
    edits.append(edits_for(contest, replaced))
  }

  (edits, kept_out)
}

// One of a correction's contests, with the ledger's numbers for its students.
type Proposal { contest: Contest, replaced: Replaced? }

fn Ledger.proposals(edit self, take standings: Standings) -> List<Proposal> {
  Standings { contests, names } = take standings
  numbers = @enroll(names)
  index_of = @catalog.indexes_by_name()
  indexes = contests.map(contest => index_of.get(contest.name))

  var known = @replaced(indexes.filter_map(index => index).reversed()), proposals = List<Proposal>()
  proposals.reserve_exact(contests.size)
  for k, given in take contests {
    var contest = given
    contest.renumber(numbers)
    proposals.push(Proposal {
      contest,
      replaced: if indexes[k] is none { none } else { known.pop() },
    })
  }

  proposals
}

fn refuse_additions(proposals: [Proposal]) {
  claim succeeds == every proposal in proposals { proposal.replaced is not none }

  first = first_by_name(proposals, proposals.map(proposal => proposal.replaced is none)) else return
  fail Refusal.would_add(proposals[first].contest.name)
}

fn refuse_drops(proposals: [Proposal], students: Directory) {
  claim succeeds == every proposal in proposals { proposal.keeps_everyone() }

  drops = parallel.map(proposals, proposal => not proposal.omitted().is_empty())
  first = first_by_name(proposals, drops) else return
  names = students.names_of(proposals[first].omitted().sorted())
  fail Refusal.would_drop(proposals[first].contest.name, names.name(names.order()[0]).utf8_lossy())
}

// Of the proposals that are at fault, the index of the one whose name sorts first.
fn first_by_name(proposals: [Proposal], is_at_fault: [Bool]) -> Int? {
  require is_at_fault.size == proposals.size
  claim (result is none) == every k in 0..proposals.size { not is_at_fault[k] }

  at_fault = List.filled_by(proposals.size, k => k).filter(k => is_at_fault[k])
  at_fault.min_by(k => proposals[k].contest.name[..])
}

// The saved contest's entrants who aren't in the new one.
fn Proposal.omitted(self) -> List<Student> {
  claim result.is_empty() == @keeps_everyone()

  known = @replaced else return []
  if known.contest.students == @contest.students { return [] }
  listed = Set.of(@contest.students)
  known.contest.students.filter(student => not listed.has(student))
}

spec fn Proposal.keeps_everyone(self) -> Bool {
  if @replaced is some(known) {
    every student in known.contest.students { @contest.students.has(student) }
  } else {
    true
  }
}

// Removes the students from a contest, and keeps them out of it until they're reinstated.
pub fn Ledger.disqualify(edit self, contest_name: Str, student_names: [Text]) -> Report {
  @apply(@disqualification(contest_name, student_names))
}

fn Ledger.disqualification(edit self, contest_name: Str, student_names: [Text]) -> List<Edit> {
  // Each of the students is remembered.
  claim if succeeds {
    every name in student_names { @catalog.disqualifications.has(contest_name, name) }
  }

  replaced = @replaced([@index_of(contest_name)]).remove(0)
  names = Set.of(student_names).keys()
  var entrants = Marks.new(@directory.size), removed = List<Student>()
  for student in replaced.contest.students { entrants.mark(student) }
  for k, found in @directory.find(Names.of(names)) {
    student = found else fail Refusal.not_an_entrant(names[k])
    if not entrants.has(student) { fail Refusal.not_an_entrant(names[k]) }
    removed.push(student)
  }

  @catalog.disqualifications.add(contest_name, student_names)
  edits_for(replaced.contest.without(removed), replaced)
}

// Gives a contest the name that it has. This only reads, since a ledger that's opened to change may
// be written afresh even if there's nothing to save.
pub fn keep_name(location: Location, contest: Str) -> Report {
  ledger = Ledger.checked(store.open_to_read(location))
  _ = ledger.index_of(contest)
  Report { changes: [], computed: 0, contest_count: ledger.catalog.history.size }
}

// Gives a contest a name that none has. The contests of one date go by name, so that can move it,
// as a new date does.
pub fn Ledger.rename(edit self, name: Str, new_name: Str) -> Report {
  @apply(@renaming(name, new_name))
}

fn Ledger.renaming(edit self, name: Str, new_name: Str) -> List<Edit> {
  // It's refused just when the contest is unknown, or else the new name is taken.
  claim (fails Refusal(:unknown_contest(_))) == not (old @catalog).has_contest(name)
  claim (fails Refusal(:name_taken(_)))
    == ((old @catalog).has_contest(name) and (old @catalog).has_contest(new_name))

  // The contest goes, and comes back with the new name and its own date, standings and result.
  claim if succeeds {
    result.size == 2
      and result[0].replaced is some(saved)
      and result[0].contest is none
      and (old @catalog).history.get(saved.index)?.name == name
      and result[1].contest is some(renamed)
      and renamed.name == new_name
      and renamed.date == saved.contest.date
      and renamed.students == saved.contest.students
      and renamed.ties == saved.contest.ties
      and result[1].moved_outcome is some(outcome)
      and identical(outcome, saved.outcome)
  }

  // No contest ever gets a name that another has.
  claim if succeeds {
    every change in result {
      if change.contest is some(renamed) { not @catalog.has_contest(renamed.name) }
    }
  }

  // Nobody is pardoned by it, or kept out of a later contest that takes the old name.
  claim if succeeds {
    every student: List<u8> {
      @catalog.disqualifications.has(new_name, student)
          == (old @catalog).disqualifications.has(name, student)
        and not @catalog.disqualifications.has(name, student)
    }
  }

  // Every other contest keeps its own disqualifications.
  claim every other: Text, student: List<u8> {
    if other != name and other != new_name {
      @catalog.disqualifications.has(other, student)
        == (old @catalog).disqualifications.has(other, student)
    }
  }

  index = @index_of(name)
  if @catalog.history.any(slot => slot.name == new_name) { fail Refusal.name_taken(new_name) }

  replaced = @replaced([index]).remove(0)
  @catalog.disqualifications.rename(name, new_name)
  edits_for(Contest { ..replaced.contest, name: new_name }, replaced)
}

spec fn Catalog.has_contest(self, name: Str) -> Bool {
  any slot in @history { slot.name == name }
}

// Returns each name's student, who is added if there's none.
fn Ledger.enroll(edit self, names: Names) -> List<Student> {
  var added = Names.new(), students = List<Student>()
  for k, found in @directory.find(names) {
    students.push(found else Student(@directory.size + added.size()))
    if found is none { added.push_from(names, k) }
  }

  if added.size() == 0 { return students }
  first = @directory.extend(added)
  pages = add_all(edit @store.draft, @directory.pages[first..])
  @catalog.name_pages.replace_range(first, @catalog.name_pages.size, pages)
  @catalog.student_count = @directory.size
  students
}

fn Ledger.replaced(edit self, indexes: [Int]) -> List<Replaced> {
  var found = List<Replaced>()
  for k, record in take @records(indexes) {
    Record { contest, outcome } = take record
    found.push(Replaced { index: indexes[k], contest, outcome })
  }

  found
}
