// The edits that a correction makes to the history. This prepares them for src/walk.stet: it puts
// them in order among the saved contests, gives them rounds, and finds the ratings they start from.
part of ledger

// A saved contest that's being replaced, and its index in the history.
type Replaced { index: Int, contest: Contest, outcome: Outcome }

// What happens at one point in the history: a saved contest goes, a new one comes, or both.
type Edit {
  replaced: Replaced? = none,
  contest: Contest? = none,
  moved_outcome: Outcome? = none,  // the saved one, if the contest has only a new date or name
  round: Size = 0,  // It's later than that of any earlier edit that shares a student.

  // What the history had at this point before the correction.
  earlier: List<Rating> = [],          // the new contest's entrants' ratings
  earlier_changes: List<i32> = [],     // what the saved contest did to those, if anything
  joined: List<Int> = [],              // the indexes of the entrants who weren't in it
  dropped: List<(Student, i32)> = [],  // its other entrants, and what it did to theirs
}

// A contest that keeps its date and name is one edit, or none if its standings are the same.
fn edits_for(take contest: Contest, take replaced: Replaced?) -> List<Edit> {
  // A saved result is dropped just when the standings change.
  claim if old replaced is some(saved) {
    (result.is_empty() or result.any(change => change.moved_outcome is not none))
      == saved.contest.is_ranked_like(old contest)
  }

  // No correction is ignored, unless it changes nothing.
  claim if result.is_empty() {
    old replaced is some(saved)
      and saved.contest.date == (old contest).date
      and saved.contest.name == (old contest).name
  } else {
    result[result.size - 1].contest is some(given)
      and given.date == (old contest).date
      and given.name == (old contest).name
      and given.is_ranked_like(old contest)
  }

  // A result that's kept stays with the order of entrants that it was made for.
  claim every change in result {
    if change.moved_outcome is some(outcome) {
      old replaced is some(saved)
        and identical(outcome, saved.outcome)
        and change.contest is some(moved)
        and moved.students == saved.contest.students
        and moved.ties == saved.contest.ties
    }
  }

  known = take replaced else return [Edit { contest }]
  is_same = known.contest.has_standings_of(contest)
  if known.contest.date == contest.date and known.contest.name == contest.name {
    return if is_same { [] } else { [Edit { replaced: known, contest }] }
  }

  // A tie stays in its saved order, which is that of the outcome.
  arrival = if is_same {
    moved = Contest { ..known.contest, date: contest.date, name: contest.name }
    Edit { contest: moved, moved_outcome: known.outcome }
  } else {
    Edit { contest }
  }

  [Edit { replaced: known }, arrival]
}

fn Edit.entrants(self) -> [Student] {
  if @contest is some(contest) { contest.students } else { [] }
}

// Matches the new entrants with the saved ones. That leaves `earlier` unknown for those who joined.
fn Edit.compare(edit self) {
  size = @entrants().size
  (@earlier, @earlier_changes) = (List.filled(size, rating.newcomer), List.filled(size, 0))
  known = @replaced else {
    @joined = List.filled_by(size, at => at)
    return
  }

  var indexes = Map<Student, u32>(), stays = List.filled(known.contest.students.size, false)
  indexes.reserve(stays.size)
  for at, student in known.contest.students { indexes[student] = u32(at) }
  changes = known.outcome.changes()
  for at in 0..size {
    if indexes.get(@entrants()[at]) is some(was) {
      (@earlier[at], @earlier_changes[at], stays[was]) =
        (known.outcome.incoming[was], changes[was], true)
    } else {
      @joined.push(at)
    }
  }

  for at, student in known.contest.students {
    if not stays[at] { @dropped.push((student, changes[at])) }
  }
}

// The old history and the new one, merged in date order. A step has the index of a saved contest
// that stays, or of an edit.
type Step = keep(Int) | change(Int)

fn steps_for(history: [Slot], edits: [Edit]) -> List<Step> {
  var saved = List.filled_by(history.size, index => Step.keep(index))
  var arrivals = List<((Date, Str), Int)>()
  for k, change in edits {
    if change.replaced is some(known) {
      saved[known.index] = :change(k)
    } else if change.contest is some(contest) {
      arrivals.push((order(contest.date, contest.name), k))
    }
  }

  var steps = List<Step>(), done = 0
  for (own, k) in arrivals.sorted() {
    position = history.partition_point(slot => order(slot.date, slot.name) < own)
    steps.extend(saved[done..position])
    steps.push(:change(k))
    done = position
  }

  steps.extend(saved[done..])
  steps
}

// The saved rounds say nothing about an edit's entrants, so edits get rounds of their own. That
// takes a table of all the students, so it's done once, and not for each run.
fn assign_rounds(steps: [Step], edit edits: [Edit], student_count: Size) {
  if edits.size == 1 { return }
  indexes = steps.filter_map(step => if step is :change(k) { some(k) } else { none })
  touched = indexes.map(k => edits[k].entrants() + edits[k].dropped.map(it => it.0))
  for at, round in schedule.round_numbers(touched.map(it => it[..]), student_count) {
    edits[indexes[at]].round = round
  }
}

// Cuts the steps into runs of one kind, and gives each run's indexes.
fn runs_of(steps: [Step]) -> List<Run> {
  steps.chunks_by(step => step is :keep(_)).map(run => {
    indexes = run.map(step => match step {
      :keep(index) | :change(index) => index
    })

    Run { is_saved: run[0] is :keep(_), indexes }
  })
}

data Run { is_saved: Bool, indexes: List<Int> }

// Fills in `earlier` for the entrants who joined, by going back from their latest ratings.
fn Ledger.rewind(edit self, steps: [Step], edit edits: [Edit]) {
  first =
    steps.find_where(step => step is :change(k) and not edits[k].joined.is_empty()) else return
  var joined = Marks.new(@directory.size), wanted = Marks.new(@directory.size)
  for change in edits {
    for at in change.joined { joined.mark(change.entrants()[at]) }
  }

  students = joined.union(wanted)

  // A student who is in no contest yet has never had another rating.
  wanted.reserve(students.size)
  for k, own in @latest.of(students) {
    if own.shown() is some(value) { wanted.set(students[k], value) }
  }

  if wanted.count == 0 { return }
  for run in reverse runs_of(steps[first..]) {
    if run.is_saved {
      @rewind_saved(run.indexes.reversed(), edit wanted)
    } else {
      for k in reverse run.indexes { edits[k].rewind(edit wanted) }
    }
  }
}

fn Edit.rewind(edit self, edit wanted: Marks) {
  for at in @joined {
    student = @entrants()[at]
    if wanted.has(student) { @earlier[at] = wanted.of(student) }
  }

  known = @replaced else return
  for at, student in known.contest.students {
    if wanted.has(student) { wanted.set(student, known.outcome.incoming[at]) }
  }
}

// Takes saved contests from the latest back.
fn Ledger.rewind_saved(edit self, indexes: [Int], edit wanted: Marks) {
  for batch in @batches(indexes, 4 * batch_bytes) {
    found = parallel.map(@sheets(batch), saved => saved.incoming_of(wanted))
    for (student, incoming) in found.flatten() { wanted.set(student, incoming) }
  }
}
