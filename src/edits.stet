// Turns a command into edits of the history, and finds the ratings that they start from.
part of ledger

pub type Refusal =
  | unknown_contest(Text)
  | name_taken(Text)
  | unknown_student(Text)
  | not_an_entrant(Text)
  | would_add(contest: Text)
  | would_drop(contest: Text, student: Text)
  | nothing_to_reinstate(student: Text)

// What a correction may do only if the judge says so.
pub data Allowed { add: Bool, drop: Bool, reinstate: List<Text> = [] }

// Each contest replaces the one with its name, or is added if there's none.
pub fn Ledger.correct(edit self, take standings: Standings, allowed: Allowed) -> Report {
  (edits, kept_out) = @correction(standings, allowed) catch Refusal(refusal) {
    @store.check_rest()
    fail refusal
  }

  Report { ..@apply(edits), kept_out }
}

fn Ledger.correction(
  edit self,
  take standings: Standings,
  allowed: Allowed,
) -> (List<Edit>, List<KeptOut>) {
  // No disqualified entry gets as far as the history.
  claim before Ledger.proposals(ledger, given) {
    every contest in given.contests {
      every student in contest.students {
        not ledger.catalog.disqualifications.has(contest.name, given.names.name(student))
      }
    }
  }

  // No contest is added, and no entrant is dropped, unless that was allowed.
  claim before edits_for(contest, replaced) {
    if replaced is some(known) {
      allowed.drop or every student in known.contest.students { contest.students.has(student) }
    } else {
      allowed.add
    }
  }

  not_lifted = @catalog.disqualifications.lift(standings, allowed.reinstate)
  kept_out = @catalog.disqualifications.keep_out(edit standings)
  proposals = @proposals(standings)
  if not allowed.add { refuse_additions(proposals) }
  if not allowed.drop { refuse_drops(proposals, @directory) }
  if not_lifted.min() is some(student) { fail Refusal.nothing_to_reinstate(student) }

  var edits = List<Edit>()
  for proposal in take proposals {
    Proposal { contest, replaced } = take proposal
    edits.append(edits_for(contest, replaced))
  }

  (edits, kept_out)
}

// One of a correction's contests, with the ledger's numbers for its students.
type Proposal { contest: Contest, replaced: Replaced? }

fn Ledger.proposals(edit self, take standings: Standings) -> List<Proposal> {
  Standings { contests, names } = take standings
  numbers = @enroll(names)
  index_of = @catalog.indexes_by_name()
  indexes = contests.map(contest => index_of.get(contest.name))

  var known = @replaced(indexes.filter_map(index => index).reversed()), proposals = List<Proposal>()
  proposals.reserve_exact(contests.size)
  for k, given in take contests {
    var contest = given
    contest.renumber(numbers)
    proposals.push(Proposal {
      contest,
      replaced: if indexes[k] is none { none } else { known.pop() },
    })
  }

  proposals
}

fn refuse_additions(proposals: [Proposal]) {
  claim succeeds == every proposal in proposals { proposal.replaced is not none }

  first = first_by_name(proposals, proposals.map(proposal => proposal.replaced is none)) else return
  fail Refusal.would_add(proposals[first].contest.name)
}

fn refuse_drops(proposals: [Proposal], students: Directory) {
  claim succeeds == every proposal in proposals { proposal.keeps_everyone() }

  drops = parallel.map(proposals, proposal => not proposal.omitted().is_empty())
  first = first_by_name(proposals, drops) else return
  names = students.names_of(proposals[first].omitted().sorted())
  fail Refusal.would_drop(proposals[first].contest.name, names.name(names.order()[0]).utf8_lossy())
}

// Of the proposals that are at fault, the index of the one whose name sorts first.
fn first_by_name(proposals: [Proposal], is_at_fault: [Bool]) -> Int? {
  require is_at_fault.size == proposals.size
  claim (result is none) == every k in 0..proposals.size { not is_at_fault[k] }

  at_fault = List.filled_by(proposals.size, k => k).filter(k => is_at_fault[k])
  at_fault.min_by(k => proposals[k].contest.name[..])
}

// The saved contest's entrants who aren't in the new one.
fn Proposal.omitted(self) -> List<Student> {
  claim result.is_empty() == @keeps_everyone()

  known = @replaced else return []
  if known.contest.students == @contest.students { return [] }
  listed = Set.of(@contest.students)
  known.contest.students.filter(student => not listed.has(student))
}

spec fn Proposal.keeps_everyone(self) -> Bool {
  if @replaced is some(known) {
    every student in known.contest.students { @contest.students.has(student) }
  } else {
    true
  }
}

// Removes the students from a contest, and keeps them out of it until they're reinstated.
pub fn Ledger.disqualify(edit self, contest_name: Str, student_names: [Text]) -> Report {
  edits = @disqualification(contest_name, student_names) catch Refusal(refusal) {
    @store.check_rest()
    fail refusal
  }

  @apply(edits)
}

fn Ledger.disqualification(edit self, contest_name: Str, student_names: [Text]) -> List<Edit> {
  // Each of the students is remembered.
  claim if succeeds {
    every name in student_names { @catalog.disqualifications.has(contest_name, name) }
  }

  replaced = @replaced([@index_of(contest_name)]).remove(0)
  names = Set.of(student_names).keys()
  var entrants = Marks.new(@directory.size), removed = List<Student>()
  for student in replaced.contest.students { entrants.mark(student) }
  for k, found in @directory.find(Names.of(names)) {
    student = found else fail Refusal.not_an_entrant(names[k])
    if not entrants.has(student) { fail Refusal.not_an_entrant(names[k]) }
    removed.push(student)
  }

  @catalog.disqualifications.add(contest_name, student_names)
  edits_for(replaced.contest.without(removed), replaced)
}

// Gives a contest the name that it has. This only reads, since a ledger that's opened to change may
// be written afresh even if there's nothing to save.
pub fn keep_name(location: Location, contest: Str) -> Report {
  ledger = Ledger.checked(store.open_to_read(location))
  _ = ledger.index_of(contest)
  Report { changes: [], computed: 0, contest_count: ledger.catalog.history.size }
}

// Gives a contest a name that none has. The contests of one date go by name, so that can move it,
// as a new date does.
pub fn Ledger.rename(edit self, name: Str, new_name: Str) -> Report {
  edits = @renaming(name, new_name) catch Refusal(refusal) {
    @store.check_rest()
    fail refusal
  }

  @apply(edits)
}

fn Ledger.renaming(edit self, name: Str, new_name: Str) -> List<Edit> {
  // It's refused just when the contest is unknown, or else the new name is taken.
  claim (fails Refusal(:unknown_contest(_))) == not (old @catalog).has_contest(name)
  claim (fails Refusal(:name_taken(_)))
    == ((old @catalog).has_contest(name) and (old @catalog).has_contest(new_name))

  // The contest goes, and comes back with the new name and its own date, standings and result.
  claim if succeeds {
    result.size == 2
      and result[0].replaced is some(saved)
      and result[0].contest is none
      and (old @catalog).history.get(saved.index)?.name == name
      and result[1].contest is some(renamed)
      and renamed.name == new_name
      and renamed.date == saved.contest.date
      and renamed.students == saved.contest.students
      and renamed.ties == saved.contest.ties
      and result[1].moved_outcome is some(outcome)
      and identical(outcome, saved.outcome)
  }

  // No contest ever gets a name that another has.
  claim if succeeds {
    every change in result {
      if change.contest is some(renamed) { not @catalog.has_contest(renamed.name) }
    }
  }

  // Nobody is pardoned by it, or kept out of a later contest that takes the old name.
  claim if succeeds {
    every student: List<u8> {
      @catalog.disqualifications.has(new_name, student)
          == (old @catalog).disqualifications.has(name, student)
        and not @catalog.disqualifications.has(name, student)
    }
  }

  // Every other contest keeps its own disqualifications.
  claim every other: Text, student: List<u8> {
    if other != name and other != new_name {
      @catalog.disqualifications.has(other, student)
        == (old @catalog).disqualifications.has(other, student)
    }
  }

  index = @index_of(name)
  if @catalog.history.any(slot => slot.name == new_name) { fail Refusal.name_taken(new_name) }

  replaced = @replaced([index]).remove(0)
  @catalog.disqualifications.rename(name, new_name)
  edits_for(Contest { ..replaced.contest, name: new_name }, replaced)
}

spec fn Catalog.has_contest(self, name: Str) -> Bool {
  any slot in @history { slot.name == name }
}

// Returns each name's student, who is added if there's none.
fn Ledger.enroll(edit self, names: Names) -> List<Student> {
  var added = Names.new(), students = List<Student>()
  for k, found in @directory.find(names) {
    students.push(found else Student(@directory.size + added.size()))
    if found is none { added.push_from(names, k) }
  }

  if added.size() == 0 { return students }
  first = @directory.extend(added)
  pages = add_all(edit @store.draft, @directory.pages[first..])
  @catalog.name_pages.replace_range(first, @catalog.name_pages.size, pages)
  @catalog.student_count = @directory.size
  students
}

// A saved contest that's being replaced, and its index in the history.
type Replaced { index: Int, contest: Contest, outcome: Outcome }

fn Ledger.replaced(edit self, indexes: [Int]) -> List<Replaced> {
  var found = List<Replaced>()
  for k, record in take @records(indexes) {
    Record { contest, outcome } = take record
    found.push(Replaced { index: indexes[k], contest, outcome })
  }

  found
}

// What happens at one point in the history: a saved contest goes, a new one comes, or both.
type Edit {
  replaced: Replaced? = none,
  contest: Contest? = none,
  moved_outcome: Outcome? = none,  // the saved one, if the contest has only a new date or name
  round: Size = 0,  // It's later than that of any earlier edit that shares a student.

  // What the history had at this point before the correction.
  earlier: List<Rating> = [],          // the new contest's entrants' ratings
  earlier_changes: List<i32> = [],     // what the saved contest did to those, if anything
  joined: List<Int> = [],              // the indexes of the entrants who weren't in it
  dropped: List<(Student, i32)> = [],  // its other entrants, and what it did to theirs
}

// A contest that keeps its date and name is one edit, or none if its standings are the same.
fn edits_for(take contest: Contest, take replaced: Replaced?) -> List<Edit> {
  // A saved result is dropped just when the standings change.
  claim if old replaced is some(saved) {
    (result.is_empty() or result.any(change => change.moved_outcome is not none))
      == saved.contest.is_ranked_like(old contest)
  }

  // No correction is ignored, unless it changes nothing.
  claim if result.is_empty() {
    old replaced is some(saved)
      and saved.contest.date == (old contest).date
      and saved.contest.name == (old contest).name
  } else {
    result[result.size - 1].contest is some(given)
      and given.date == (old contest).date
      and given.name == (old contest).name
      and given.is_ranked_like(old contest)
  }

  // A result that's kept stays with the order of entrants that it was made for.
  claim every change in result {
    if change.moved_outcome is some(outcome) {
      old replaced is some(saved)
        and identical(outcome, saved.outcome)
        and change.contest is some(moved)
        and moved.students == saved.contest.students
        and moved.ties == saved.contest.ties
    }
  }

  known = take replaced else return [Edit { contest }]
  is_same = known.contest.has_standings_of(contest)
  if known.contest.date == contest.date and known.contest.name == contest.name {
    return if is_same { [] } else { [Edit { replaced: known, contest }] }
  }

  // A tie stays in its saved order, which is that of the outcome.
  arrival = if is_same {
    moved = Contest { ..known.contest, date: contest.date, name: contest.name }
    Edit { contest: moved, moved_outcome: known.outcome }
  } else {
    Edit { contest }
  }

  [Edit { replaced: known }, arrival]
}

fn Edit.entrants(self) -> [Student] {
  if @contest is some(contest) { contest.students } else { [] }
}

// Matches the new entrants with the saved ones. That leaves `earlier` unknown for those who joined.
fn Edit.compare(edit self) {
  size = @entrants().size
  (@earlier, @earlier_changes) = (List.filled(size, rating.newcomer), List.filled(size, 0))
  known = @replaced else {
    @joined = List.filled_by(size, at => at)
    return
  }

  var indexes = Map<Student, u32>(), stays = List.filled(known.contest.students.size, false)
  indexes.reserve(stays.size)
  for at, student in known.contest.students { indexes[student] = u32(at) }
  changes = known.outcome.changes()
  for at in 0..size {
    if indexes.get(@entrants()[at]) is some(was) {
      (@earlier[at], @earlier_changes[at], stays[was]) =
        (known.outcome.incoming[was], changes[was], true)
    } else {
      @joined.push(at)
    }
  }

  for at, student in known.contest.students {
    if not stays[at] { @dropped.push((student, changes[at])) }
  }
}

// The old history and the new one, merged in date order. A step has the index of a saved contest
// that stays, or of an edit.
type Step = keep(Int) | change(Int)

fn steps_for(history: [Slot], edits: [Edit]) -> List<Step> {
  var saved = List.filled_by(history.size, index => Step.keep(index))
  var arrivals = List<((Date, Str), Int)>()
  for k, change in edits {
    if change.replaced is some(known) {
      saved[known.index] = :change(k)
    } else if change.contest is some(contest) {
      arrivals.push((order(contest.date, contest.name), k))
    }
  }

  var steps = List<Step>(), done = 0
  for (own, k) in arrivals.sorted() {
    position = history.partition_point(slot => order(slot.date, slot.name) < own)
    steps.extend(saved[done..position])
    steps.push(:change(k))
    done = position
  }

  steps.extend(saved[done..])
  steps
}

// The saved rounds say nothing about an edit's entrants, so edits get rounds of their own. That
// takes a table of all the students, so it's done once, and not for each run.
fn assign_rounds(steps: [Step], edit edits: [Edit], student_count: Size) {
  if edits.size == 1 { return }
  indexes = steps.filter_map(step => if step is :change(k) { some(k) } else { none })
  touched = indexes.map(k => edits[k].entrants() + edits[k].dropped.map(it => it.0))
  for at, round in schedule.round_numbers(touched.map(it => it[..]), student_count) {
    edits[indexes[at]].round = round
  }
}

// Cuts the steps into runs of one kind, and gives each run's indexes.
fn runs_of(steps: [Step]) -> List<Run> {
  steps.chunks_by(step => step is :keep(_)).map(run => {
    indexes = run.map(step => match step {
      :keep(index) | :change(index) => index
    })

    Run { is_saved: run[0] is :keep(_), indexes }
  })
}

data Run { is_saved: Bool, indexes: List<Int> }

// Fills in `earlier` for the entrants who joined, by going back from their latest ratings.
fn Ledger.rewind(edit self, steps: [Step], edit edits: [Edit]) {
  first =
    steps.find_where(step => step is :change(k) and not edits[k].joined.is_empty()) else return
  var joined = Marks.new(@directory.size), wanted = Marks.new(@directory.size)
  for change in edits {
    for at in change.joined { joined.mark(change.entrants()[at]) }
  }

  students = joined.union(wanted)

  // A student who is in no contest yet has never had another rating.
  wanted.reserve(students.size)
  for k, standing in @latest.of(students) {
    if standing.shown() is some(value) { wanted.set(students[k], value) }
  }

  if wanted.count == 0 { return }
  for run in reverse runs_of(steps[first..]) {
    if run.is_saved {
      @rewind_saved(run.indexes.reversed(), edit wanted)
    } else {
      for k in reverse run.indexes { edits[k].rewind(edit wanted) }
    }
  }
}

fn Edit.rewind(edit self, edit wanted: Marks) {
  for at in @joined {
    student = @entrants()[at]
    if wanted.has(student) { @earlier[at] = wanted.of(student) }
  }

  known = @replaced else return
  for at, student in known.contest.students {
    if wanted.has(student) { wanted.set(student, known.outcome.incoming[at]) }
  }
}

// Takes saved contests from the latest back.
fn Ledger.rewind_saved(edit self, indexes: [Int], edit wanted: Marks) {
  var rest = indexes
  while not rest.is_empty() {
    count = @batch_size(rest.size, k => rest[k..k + 1], 4 * batch_bytes)
    found = parallel.map(@sheets(rest[..count]), saved => saved.incoming_of(wanted))
    for (student, incoming) in found.flatten() { wanted.set(student, incoming) }
    rest = rest[count..]
  }
}
