// Rates a whole history, and writes a ledger from start to end.
part of ledger

// About how many entries are rated while the ones before are written.
const entries_per_step = 1 << 18

// Returns the list of ratings, in parts.
pub fn rate(take standings: Standings) -> List<List<u8>> {
  var writer = Writer.of(standings)
  while not writer.replay.is_done() { _ = writer.replay.run(1) }
  writer.list()
}

// The same, and it saves a new ledger.
pub fn rate_and_save(take standings: Standings, location: Location) -> List<List<u8>> {
  var job = (Writer.of(standings), List<List<u8>>())
  store.save_new(location, edit job, (edit state, edit draft) => {
    has_more = state.0.step(edit draft)

    // This keeps the cores busy while the last contests go to the disk.
    if not has_more { state.1 = state.0.list() }
    has_more
  })

  take job.1
}

// A ledger of these records, which are in date order.
fn image_of(
  take records: List<Record>,
  take names: Names,
  take disqualifications: Disqualifications,
) -> List<u8> {
  var contests = List<Contest>(), known = List<Outcome?>()
  for record in take records {
    Record { contest, outcome } = take record
    contests.push(contest)
    known.push(outcome)
  }

  var writer = Writer.new(contests, known, names, disqualifications)
  store.build_image(edit writer, Writer.step)
}

// The replay keeps the students' first numbers, since those who compete at the same time tend to
// have close ones. The ledger's student k is `order[k]`, and `numbers` maps the other way.
type Writer {
  replay: Replay,
  names: Names,
  order: List<Student>,
  numbers: List<Student>,
  contest_counts: List<u32>,
  slots: List<Slot>,  // in date order
  disqualifications: Disqualifications,
  name_pages: List<Part>? = none,
  rated: List<Rated> = [],  // the contests that the next step packs
}

fn Writer.of(take standings: Standings) -> Writer {
  Standings { contests, names } = take standings
  var sorted = contests
  sorted.sort_by(contest => order(contest.date, contest.name))
  Writer.new(sorted, [], names, Disqualifications.new())
}

fn Writer.new(
  take contests: List<Contest>,
  take known: List<Outcome?>,
  take names: Names,
  take disqualifications: Disqualifications,
) -> Writer {
  size = names.size()
  slots =
    contests.map(contest => Slot { name: contest.name, date: contest.date, round: 0, sheet: 0 })
  ((rounds, contest_counts), (by_name, numbers)) = parallel.both_complete(
    () => parallel.both_complete(
      () => schedule.rounds(contests.map(contest => contest.students[..]), size),
      () => contest_counts_of(contests, size),
    ),
    () => {
      sorted = names.order()
      var inverse = List<Student>.filled(size, 0)
      for number, student in sorted { inverse[student] = Student(number) }
      (sorted, inverse)
    },
  )

  Writer {
    replay: Replay.new(contests, known, rounds, size),
    names,
    order: by_name,
    numbers,
    contest_counts,
    slots,
    disqualifications,
  }
}

fn contest_counts_of(contests: [Contest], student_count: Size) -> List<u32> {
  var counts = List<u32>.filled(student_count, 0)
  for contest in contests {
    for student in contest.students { counts[student] += 1 }
  }

  counts
}

// Adds the next parts. Returns false once it has added the catalog.
fn Writer.step(edit self, edit draft: Draft) -> Bool {
  if @name_pages is none {
    @name_pages = add_all(edit draft, directory.pack_pages(@names, @order))
    return true
  }

  if not (@replay.is_done() and @rated.is_empty()) {
    @add_contests(edit draft)
    return true
  }

  rating_pages = parallel.map(@order.chunks(page_size).list(), students => {
    ratings = students.map(student => @replay.ratings[student])
    latest.pack_page(ratings, students.map(student => @contest_counts[student]))
  })

  catalog = Catalog {
    history: @slots.take(),
    student_count: @order.size,
    name_pages: @name_pages else [],
    disqualifications: @disqualifications,
    first_count: @order.size,
    rating_pages: add_all(edit draft, rating_pages),
  }

  _ = draft.add(Sealed.of(bytes.encode(catalog)))
  false
}

// One thread does much of a replay's work, so the others pack the batch before.
fn Writer.add_contests(edit self, edit draft: Draft) {
  (batch, numbers) = (@rated.take(), @numbers[..])
  (next, sheets) = parallel.both_complete(
    () => @replay.run(entries_per_step),
    () => parallel.map(batch, rated => {
      students = rated.contest.students.map(student => numbers[student])
      Sealed.of(sheet.pack(students, rated.contest.ties, rated.outcome))
    }),
  )

  @rated = next
  for k, sealed in take sheets {
    edit slot = @slots[batch[k].index]
    (slot.round, slot.sheet) = (batch[k].round, draft.add(sealed))
  }
}

fn add_all(edit draft: Draft, take pages: List<List<u8>>) -> List<Part> {
  var parts = List<Part>()
  for page in take pages { parts.push(draft.add(Sealed.of(page))) }
  parts
}

// Everyone in the standings has a rating.
fn Writer.list(self) -> List<List<u8>> { report.ratings(@names, @order, @replay.ratings) }
