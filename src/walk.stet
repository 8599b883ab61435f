// Applies edits to a ledger. It walks through the history, and keeps track of how far each
// student's rating has shifted from what it was at that point before. A contest with no shifted
// entrant is left alone.
part of ledger

// The list of changed ratings, how many contests had to be computed, and the entries left out.
pub data Report {
  changes: List<u8>,
  computed: Int,
  contest_count: Int,
  kept_out: List<KeptOut> = [],
}

// Where a walk through the steps has got to.
type Walk {
  shifted: Marks,
  recounted: Marks,  // how many more contests each student is in
  history: List<Slot> = [],
  round_count: Size = 0,
  computed: Int = 0,
}

fn Ledger.apply(edit self, take edits: List<Edit>) -> Report {
  if edits.is_empty() {
    return Report { changes: [], computed: 0, contest_count: @catalog.history.size }
  }

  student_count = @directory.size
  edits.parallel_each((_, edit change) => change.compare())
  steps = steps_for(@catalog.history, edits)
  @rewind(steps, edit edits)
  assign_rounds(steps, edit edits, student_count)

  var walk = Walk { shifted: Marks.new(student_count), recounted: Marks.new(student_count) }
  for run in runs_of(steps) {
    if run.is_saved {
      @walk_saved(run.indexes, edit walk)
    } else {
      @walk_edits(run.indexes, edits, edit walk)
    }
  }

  @catalog.history = take walk.history
  changes = @shift_ratings(walk.shifted, walk.recounted)
  Report { changes, computed: walk.computed, contest_count: @catalog.history.size }
}

// Takes a run of saved contests, and revises those that have a shifted entrant.
fn Ledger.walk_saved(edit self, indexes: [Int], edit walk: Walk) {
  positions = schedule.regroup(indexes.map(index => @catalog.history[index].round))
  numbers = walk.number_rounds(positions, indexes.size)
  rounds = positions.map(round => round.map(k => indexes[k]))

  // Each batch of rounds is read while the one before runs.
  var rest = rounds[..], batch = rounds[..0], sheets = List<Sheet>()
  while walk.shifted.count > 0 and not (rest.is_empty() and batch.is_empty()) {
    next = rest[..@batch_size(rest.size, k => rest[k], batch_bytes)]
    wanted = next.flat_map(round => copy round)
    (found, revised) = parallel.both_complete(
      () => @store.read_here(@catalog.parts_of(wanted)),
      () => revise_rounds(batch, sheets, edit walk.shifted),
    )

    for (index, revision) in take revised { @add_revision(index, revision, edit walk) }
    (rest, batch, sheets) = (rest[next.size..], next, @catalog.sheets_of(wanted, found))
  }

  for k, index in indexes {
    walk.history.push(Slot { ..@catalog.history[index], round: numbers[k] })
  }
}

// Returns the numbers to save for a run's contests, which come after those of the runs before.
fn Walk.number_rounds(edit self, rounds: [List<Int>], count: Size) -> List<Size> {
  proved require schedule.has_each_once(rounds, count)
  claim result == schedule.numbers_of(rounds, count, old @round_count)
  claim @round_count == old @round_count + rounds.size

  numbers = schedule.numbers_of(rounds, count, @round_count)
  @round_count += rounds.size
  numbers
}

// Takes the rounds' sheets in the same order, and returns the indexes of those that it revised.
fn revise_rounds(
  rounds: [List<Int>],
  sheets: [Sheet],
  edit shifted: Marks,
) -> List<(Int, Revision)> {
  var revised = List<(Int, Revision)>(), done = 0
  for round in rounds {
    if shifted.count == 0 { break }

    // No student is in two contests of a round, so none of them needs another's result.
    for k, found in take parallel.map(
      sheets[done..done + round.size],
      saved => revision.revise(saved, shifted),
    ) {
      revision = take found else continue
      for (student, amount) in revision.shifts { shifted.add(student, amount) }
      revised.push((round[k], revision))
    }

    done += round.size
  }

  revised
}

fn Ledger.add_revision(edit self, index: Int, take revision: Revision, edit walk: Walk) {
  part = @store.draft.add(take revision.part)
  edit slot = @catalog.history[index]
  if revision.is_patch { slot.patch = part } else { (slot.sheet, slot.patch) = (part, none) }
  walk.computed += 1
}

// Takes the indexes of a run of edits.
fn Ledger.walk_edits(edit self, indexes: [Int], edits: [Edit], edit walk: Walk) {
  rounds = schedule.regroup(indexes.map(k => edits[k].round))
  numbers = walk.number_rounds(rounds, indexes.size)
  var slots = List<Slot?>.filled(indexes.size, none)
  for round in rounds {
    for r, result in take parallel.map(round, k => edits[indexes[k]].rate(walk.shifted)) {
      change = edits[indexes[round[r]]]
      for (student, amount) in change.dropped {
        walk.shifted.add(student, -amount)
        walk.recounted.add(student, -1)
      }

      contest = change.contest else continue
      Added { changes, sheet, is_computed } = take result else panic("a new contest is rated")
      walk.shifted.reserve(change.joined.size)
      walk.recounted.reserve(change.joined.size)
      for at, student in contest.students {
        amount = changes[at] - change.earlier_changes[at]
        if amount != 0 { walk.shifted.add(student, amount) }
      }

      for at in change.joined { walk.recounted.add(contest.students[at], 1) }
      walk.computed += Int(is_computed)
      part = @store.draft.add(sheet)
      slots[round[r]] = Slot {
        name: contest.name,
        date: contest.date,
        round: numbers[round[r]],
        sheet: part,
      }
    }
  }

  walk.history.extend(slots.filter_map(slot => slot))
}

// What an edit's new contest does to its entrants' ratings.
type Added { changes: List<i32>, sheet: Sealed, is_computed: Bool }

fn Edit.rate(self, shifted: Marks) -> Added? {
  contest = try @contest
  incoming = List.filled_by(@earlier.size, at => @earlier[at] + shifted.of(contest.students[at]))
  computed = new_outcome(contest, @moved_outcome, incoming)
  is_computed = computed is not none
  outcome = computed else @moved_outcome else panic("only a saved outcome can stand")
  packed = Sealed.of(sheet.pack(contest.students, contest.ties, outcome))
  Added { changes: outcome.changes(), sheet: packed, is_computed }
}

// Returns none if the saved outcome still stands.
fn new_outcome(contest: Contest, saved: Outcome?, incoming: [Rating]) -> Outcome? {
  // A contest that has only moved is computed just when an entrant's incoming rating has changed.
  claim (result is none) == is_current(saved, incoming)
  claim if is_current(saved, incoming) { Outcome.of never called }

  if saved is some(known) and known.incoming == incoming { return none }
  Outcome.of(incoming, contest.ties)
}

spec fn is_current(saved: Outcome?, incoming: [Rating]) -> Bool {
  saved is some(known)
    and known.incoming.size == incoming.size
    and every i in 0..incoming.size { known.incoming[i] == incoming[i] }
}

// Brings the latest ratings up to date, and returns the list of those that have changed.
fn Ledger.shift_ratings(edit self, shifted: Marks, recounted: Marks) -> List<u8> {
  students = shifted.union(recounted)
  Update { patch, listed, changes } = update_of(students, @latest.of(students), shifted, recounted)
  @catalog.rating_patches.push(@store.draft.add(Sealed.of(patch)))
  @latest.patches.push(patch)
  report.changes(@directory.names_of(listed), changes)
}

// A patch for the latest ratings, and the students to list, with a change for each.
data Update { patch: List<u8> = [], listed: List<Student> = [], changes: List<report.Change> = [] }

// Takes the marked students, and how they stood before the correction.
fn update_of(
  students: [Student],
  before: [StudentRating],
  shifted: Marks,
  recounted: Marks,
) -> Update {
  require before.size == students.size
  proved require students.all_distinct(student => student)

  // No change is passed over.
  proved require every student: Student {
    students.has(student) or (shifted.value(student) == 0 and recounted.value(student) == 0)
  }

  // A student is listed, once, just when the rating that they're shown has changed.
  claim if succeeds {
    result.lists_changes(students, before, shifted, recounted, students.size)
  }

  var update = Update {}
  for k, was in before {
    invariant update.lists_changes(students, before, shifted, recounted, k)

    count = u32.of(was.contest_count + Int(recounted.of(students[k]))) else fail Unreadable.damaged
    now = StudentRating { rating: was.rating + shifted.of(students[k]), contest_count: count }
    latest.add_line(edit update.patch, students[k], now)
    if was.shown() != now.shown() {
      update.listed.push(students[k])
      update.changes.push(report.Change { before: was.shown(), after: now.shown() })
    }
  }

  update
}

// Whether the list is right for that many of the students.
spec fn Update.lists_changes(
  self,
  students: [Student],
  before: [StudentRating],
  shifted: Marks,
  recounted: Marks,
  count: Int,
) -> Bool {
  count <= min(students.size, before.size)
    and @changes.size == @listed.size
    and @listed.all_distinct(student => student)
    and (every student in @listed {
      any k in 0..count { students[k] == student }
    })
    and every k in 0..count {
      (was, student) = (before[k], students[k])
      (was_rated, is_rated) =
        (was.contest_count > 0, was.contest_count + recounted.value(student) > 0)
      @listed.has(student) == (was_rated != is_rated or (is_rated and shifted.value(student) != 0))
        and every at in 0..@listed.size {
          if @listed[at] == student {
            shows(@changes[at].before, was_rated, was.rating)
              and shows(@changes[at].after, is_rated, was.rating + shifted.value(student))
          }
        }
    }
}

spec fn shows(column: Rating?, is_rated: Bool, rating: Int) -> Bool {
  if column is some(shown) { is_rated and shown == rating } else { not is_rated }
}
