// Corrects a ledger. It walks through the history, and keeps track of how far each student's rating
// has shifted from what it was at that point before. A contest with no shifted entrant is left
// alone.
part of ledger

// About how much of the history is read at a time.
const batch_bytes = 2 << 20

pub type Refusal = unknown_contest(Text) | not_an_entrant(Text)

// The list of changed ratings, and how many contests had to be computed.
pub data Report { changes: List<u8>, computed: Int, contest_count: Int }

// Each contest replaces the one with its name, or is added if there's none.
pub fn Ledger.correct(edit self, take standings: Standings) -> Report {
  Standings { contests, names } = take standings
  numbers = @enroll(names)
  index_of =
    Map.of_pairs(List.filled_by(@catalog.history.size, i => (@catalog.history[i].name[..], i)))
  indexes = contests.map(contest => index_of.get(contest.name))

  var known = @records(indexes.filter_map(index => index)), edits = List<Edit>()
  known.reverse()
  for k, given in take contests {
    var contest = given
    contest.renumber(numbers)
    replaced = if indexes[k] is some(index) {
      some(Replaced.of(index, known.pop() else panic("it was read")))
    } else {
      none
    }

    if Edit.of(contest, replaced) is some(change) { edits.push(change) }
  }

  @apply(edits)
}

// Removes the students from a contest.
pub fn Ledger.disqualify(edit self, contest_name: Str, student_names: [Text]) -> Report {
  change = @disqualification(contest_name, student_names) catch Refusal(refusal) {
    @store.check_rest()
    fail refusal
  }

  @apply([change])
}

fn Ledger.disqualification(edit self, contest_name: Str, student_names: [Text]) -> Edit {
  index = @catalog.history.find_where(slot => slot.name == contest_name)
    else fail Refusal.unknown_contest(contest_name)
  replaced = Replaced.of(index, @records([index]).remove(0))
  names = Set.of(student_names).keys()
  var entrants = copy replaced.contest.students, removed = List<Student>()
  numbers.sort_u32s(edit entrants)
  for k, found in @directory.find(Names.of(names)) {
    student = found else fail Refusal.not_an_entrant(names[k])
    if entrants.get(entrants.partition_point(other => other < student)) != student {
      fail Refusal.not_an_entrant(names[k])
    }

    removed.push(student)
  }

  Edit { contest: replaced.contest.without(removed), replaced }
}

// Returns each name's student, who is added if there's none.
fn Ledger.enroll(edit self, names: Names) -> List<Student> {
  var added = Names.new(), students = List<Student>()
  for k, found in @directory.find(names) {
    students.push(found else Student(@directory.size + added.size()))
    if found is none { added.push_from(names, k) }
  }

  if added.size() == 0 { return students }
  first = @directory.extend(added)
  pages = add_all(edit @store.draft, @directory.pages[first..])
  @catalog.name_pages.replace_range(first, @catalog.name_pages.size, pages)
  @catalog.student_count = @directory.size
  Ratings { values, contest_counts } = replace(edit @latest, Ratings {})
  @latest = Ratings {
    values: values + List.filled(added.size(), rating.newcomer),
    contest_counts: contest_counts + List<u32>.filled(added.size(), 0),
  }

  students
}

// A saved contest that's being replaced, and its index in the history.
type Replaced { index: Int, contest: Contest, outcome: Outcome, outgoing: List<Rating> }

fn Replaced.of(index: Int, take record: Record) -> Replaced {
  Record { contest, outcome } = take record
  saved = take outcome else panic("a saved contest is rated")
  Replaced { index, contest, outgoing: saved.outgoing(), outcome: saved }
}

// A new contest, or a new version of one.
type Edit {
  contest: Contest,
  replaced: Replaced?,
  has_same_standings: Bool = false,
  // what the entrants' ratings were at this point, before the correction
  earlier: List<Rating> = [],
}

// Returns none if the contest is the same as the one that it replaces.
fn Edit.of(take contest: Contest, take replaced: Replaced?) -> Edit? {
  if replaced is some(known) and known.contest.has_standings_of(contest) {
    if known.contest.date == contest.date { return none }

    // A tie stays in its saved order, which is that of the outcome.
    moved = Contest { ..known.contest, date: contest.date }
    return Edit { contest: moved, replaced, has_same_standings: true }
  }

  Edit { contest, replaced }
}

// Returns none if the saved outcome still stands.
fn Edit.new_outcome(self, incoming: [Rating]) -> Outcome? {
  // A contest that has only moved is computed just when an entrant's incoming rating has changed.
  tested claim (result is none) == @is_current(incoming)
  tested claim if @is_current(incoming) { Outcome.of never called }

  if @has_same_standings and @replaced is some(known) and known.outcome.incoming == incoming {
    return none
  }

  Outcome.of(incoming, @contest.places())
}

spec fn Edit.is_current(self, incoming: [Rating]) -> Bool {
  @has_same_standings and @replaced is some(known) and known.outcome.incoming == incoming
}

// The old history and the new one, merged in date order. A step has the index of a saved contest
// that stays, or of an edit. A contest's old version is removed before a new one with its date is
// added.
type Step = keep(Int) | remove(Int) | add(Int)

fn steps_for(history: [Slot], edits: [Edit]) -> List<Step> {
  var saved = List.filled_by(history.size, index => Step.keep(index))
  var steps = List<Step>()
  var done = 0
  for k, change in edits {
    if change.replaced is some(known) { saved[known.index] = :remove(k) }
  }

  for k, change in edits {
    own = order(change.contest.date, change.contest.name)
    position = history.partition_point(slot => order(slot.date, slot.name) <= own)
    steps.extend(saved[done..position])
    steps.push(:add(k))
    done = position
  }

  steps.extend(saved[done..])
  steps
}

// Where a walk through the steps has got to.
type Walk {
  shifted: Marks,
  recounted: Marks,  // how many more contests each student is in
  history: List<Slot> = [],
  round_count: Size = 0,
  computed: Int = 0,
}

fn Ledger.apply(edit self, take edits: List<Edit>) -> Report {
  if edits.is_empty() {
    return Report { changes: [], computed: 0, contest_count: @catalog.history.size }
  }

  edits.sort_by(change => order(change.contest.date, change.contest.name))
  steps = steps_for(@catalog.history, edits)
  var walk = Walk { shifted: Marks.new(@directory.size), recounted: Marks.new(@directory.size) }
  @rewind(steps, edit edits, edit walk.shifted)

  // The saved rounds say nothing about an edit's entrants, so edits get rounds of their own.
  for run in steps.chunks_by(step => step is :keep(_)) {
    if run[0] is :keep(_) {
      @walk_saved(kept_indexes(run), edit walk)
    } else {
      @walk_edits(run, edits, edit walk)
    }
  }

  @catalog.history = take walk.history
  changes = @shift_ratings(walk.shifted, walk.recounted)
  Report { changes, computed: walk.computed, contest_count: @catalog.history.size }
}

fn kept_indexes(steps: [Step]) -> List<Int> {
  steps.filter_map(step => if step is :keep(index) { some(index) } else { none })
}

// Fills in the edits' `earlier`. A contest that keeps its date usually has them in its old version.
// For any other entrant, it goes back from their latest rating. `wanted` starts and ends empty.
fn Ledger.rewind(edit self, steps: [Step], edit edits: [Edit], edit wanted: Marks) {
  unknown = List.filled_by(edits.size, k => edits[k].recall(edit wanted))
  first = steps.find_where(step => step is :add(k) and not unknown[k].is_empty()) else return
  students =
    List.filled_by(edits.size, k => unknown[k].map(at => edits[k].contest.students[at])).flatten()

  // A student who is in no contest yet has never had another rating.
  for student in students {
    if @latest.contest_counts[student] > 0 { wanted.set(student, @latest.values[student]) }
  }

  for run in reverse steps[first..].chunks_by(step => step is :keep(_)) {
    if run[0] is :keep(_) and wanted.count > 0 { @rewind_saved(kept_indexes(run), edit wanted) }
    for step in reverse run {
      if step is :remove(k) and edits[k].replaced is some(known) {
        for at in wanted.find_in(known.contest.students) {
          wanted.set(known.contest.students[at], known.outcome.incoming[at])
        }
      } else if step is :add(k) {
        for at in unknown[k] {
          student = edits[k].contest.students[at]
          edits[k].earlier[at] = if wanted.has(student) {
            wanted.of(student)
          } else {
            rating.newcomer
          }
        }
      }
    }
  }

  for student in students { wanted.clear(student) }
}

// Takes `earlier` from the old version, and returns the indexes of the entrants that it lacks.
fn Edit.recall(edit self, edit scratch: Marks) -> List<Int> {
  @earlier = List<Rating>.filled(@contest.students.size, 0)
  known = @replaced else return List.filled_by(@earlier.size, at => at)
  if known.contest.date != @contest.date { return List.filled_by(@earlier.size, at => at) }

  var unknown = List<Int>()
  for at, student in known.contest.students { scratch.set(student, known.outgoing[at]) }
  for at, student in @contest.students {
    if scratch.has(student) { @earlier[at] = scratch.of(student) } else { unknown.push(at) }
  }

  for student in known.contest.students { scratch.clear(student) }
  unknown
}

fn Ledger.rewind_saved(edit self, indexes: [Int], edit wanted: Marks) {
  var rest = indexes.reversed()[..]
  while not rest.is_empty() {
    count = @batch_size(rest.size, k => rest[k..k + 1])
    found = parallel.map(@sheets(rest[..count]), saved => saved.incoming_of(wanted))
    for (student, incoming) in found.flatten() { wanted.set(student, incoming) }
    rest = rest[count..]
  }
}

// How many of these groups of saved contests to read at once.
inline fn Ledger.batch_size(self, group_count: Int, group: fn(Int) -> [Int]) -> Int {
  var size = 0
  for k in 0..group_count {
    if size >= batch_bytes { return k }
    for index in group(k) { size += @store.size_of(@catalog.history[index].sheet) }
  }

  group_count
}

// Takes a run of saved contests, and revises those that have a shifted entrant, a round at a time.
fn Ledger.walk_saved(edit self, indexes: [Int], edit walk: Walk) {
  var by_round = copy indexes
  by_round.sort_by_int(index => @catalog.history[index].round)
  rounds = by_round.chunks_by(index => @catalog.history[index].round)

  var done = 0
  while done < rounds.size and walk.shifted.count > 0 {
    batch = rounds[done..][..@batch_size(rounds.size - done, k => rounds[done + k])]
    sheets = @sheets(batch.flat_map(round => copy round))
    var at = 0
    for round in batch {
      if walk.shifted.count > 0 { @revise_round(round, sheets[at..at + round.size], edit walk) }
      at += round.size
    }

    done += batch.size
  }

  for round in rounds {
    for index in round { @catalog.history[index].round = walk.round_count }
    walk.round_count += 1
  }

  for index in indexes { walk.history.push(@catalog.history[index]) }
}

// No student is in two contests of a round, so none of them needs another's result.
fn Ledger.revise_round(edit self, indexes: [Int], sheets: [Sheet], edit walk: Walk) {
  for k, found in take parallel.map(sheets, saved => revision.revise(saved, walk.shifted)) {
    Revision { part, is_patch, shifts } = take found else continue
    for (student, amount) in shifts { walk.shifted.add(student, amount) }
    walk.computed += 1
    edit slot = @catalog.history[indexes[k]]
    number = @store.draft.add(part)
    if is_patch { slot.patch = number } else { (slot.sheet, slot.patch) = (number, none) }
  }
}

// Takes a run of steps that remove and add contests.
fn Ledger.walk_edits(edit self, steps: [Step], edits: [Edit], edit walk: Walk) {
  entrants = steps.map(step => step_entrants(step, edits))
  rounds = if steps.size <= 2 {
    List.filled_by(steps.size, k => List.filled(1, k))
  } else {
    schedule.rounds(entrants, @directory.size)
  }

  var slots = List<Slot?>.filled(steps.size, none)
  for round in rounds {
    results = parallel.map(round, k => if steps[k] is :add(index) {
      some(edits[index].rate(walk.shifted))
    } else {
      none
    })

    for r, result in take results {
      k = round[r]
      if steps[k] is :remove(index) and edits[index].replaced is some(known) {
        walk.count(entrants[k], known.outgoing, known.outcome.incoming, -1)
      } else if steps[k] is :add(index) and take result is some(added) {
        walk.count(entrants[k], added.incoming, added.outgoing, 1)
        walk.computed += Int(added.is_computed)
        contest = edits[index].contest
        sheet = @store.draft.add(take added.sheet)
        slots[k] = Slot { name: contest.name, date: contest.date, round: walk.round_count, sheet }
      }
    }

    walk.round_count += 1
  }

  walk.history.extend(slots.filter_map(slot => slot))
}

fn step_entrants(step: Step, edits: [Edit]) -> [Student] {
  match step {
    :add(k) => edits[k].contest.students
    :remove(k) if edits[k].replaced is some(known) => known.contest.students
    else => []
  }
}

type Added { incoming: List<Rating>, outgoing: List<Rating>, sheet: Sealed, is_computed: Bool }

fn Edit.rate(self, shifted: Marks) -> Added {
  students = @contest.students
  incoming = List.filled_by(students.size, at => @earlier[at] + shifted.of(students[at]))
  computed = @new_outcome(incoming)
  is_computed = computed is not none
  outcome = computed else (@replaced else panic("only a saved outcome can stand")).outcome
  packed = Sealed.of(sheet.pack(students, @contest.ties, outcome))
  Added { incoming, outgoing: outcome.outgoing(), sheet: packed, is_computed }
}

// The students' ratings go from these to those, and they're in that many more contests.
fn Walk.count(edit self, students: [Student], from: [Rating], to: [Rating], contests: i32) {
  for at, student in students {
    @shifted.add(student, to[at] - from[at])
    @recounted.add(student, contests)
  }
}

// Brings the latest ratings up to date, and returns the list of those that have changed.
fn Ledger.shift_ratings(edit self, shifted: Marks, recounted: Marks) -> List<u8> {
  var patch = List<u8>(), listed = List<Student>(), changes = List<report.Change>()
  for student in shifted.union(recounted) {
    (value, count) = (@latest.values[student], @latest.contest_counts[student])
    new_value = value + shifted.of(student)
    new_count = u32.of(Int(count) + recounted.of(student)) else fail Unreadable.damaged
    (@latest.values[student], @latest.contest_counts[student]) = (new_value, new_count)
    patch.put_le32(student)
    patch.put_le32(u32.wrap(new_value))
    patch.put_le32(new_count)

    before: Rating? = if count > 0 { value } else { none }
    after: Rating? = if new_count > 0 { new_value } else { none }
    if before != after {
      listed.push(student)
      changes.push(report.Change { before, after })
    }
  }

  @catalog.rating_patches.push(@store.draft.add(Sealed.of(patch)))
  report.changes(@directory.names_of(listed), changes)
}
