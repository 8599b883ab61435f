import crc

data Drawn { place: u8, student: u16, incoming: i16, surprise: i16 }

// Repeats the lines, so that some contests have several bands.
fn sheet_of(drawn: [Drawn], is_large: Bool) -> (List<Student>, List<u8>, Outcome) {
  lines = drawn.repeat(if is_large { 1 + band_size / max(drawn.size, 1) } else { 1 })
  surprises = lines.map(line => Surprise(line.surprise))
  incoming = lines.map(line => Rating(line.incoming))
  (
    lines.map(line => Student(line.student)),
    ties.of(lines.map(line => u32(line.place % 4)).sorted()),
    Outcome { incoming, surprises, totals: Totals.of(surprises) },
  )
}

test "a rated contest unpacks as it was, with its patch" (
  drawn: List<Drawn>,
  is_large: Bool,
  edits: List<(u16, i16)>,
) {
  (students, tie_bits, first) = sheet_of(drawn, is_large)
  var outcome = copy first, lines = List<Line>(), marks = Marks.new(1 << 16)
  for (at, n) in edits.first_items(students.size) {
    index = students.size - 1 - Int(at) % students.size
    if lines.all(line => line.index != index) {
      lines.push(Line { index, incoming: n, surprise: n / 2 })
      (outcome.incoming[index], outcome.surprises[index]) = (n, n / 2)
    }

    if n % 2 == 0 { marks.set(students[index], 0) }
  }

  outcome.totals = Totals.of(outcome.surprises)
  sheet = Sheet.of(
    pack(students, tie_bits, first),
    patch(outcome.totals, lines.sorted_by(it => it.index)),
  )
  found = sheet.outcome()
  expect sheet.entrants(1 << 16) == students
  expect (found.incoming, found.surprises) == (outcome.incoming, outcome.surprises)
  expect found.totals == outcome.totals and found.watch is none
  expect sheet.ties() == tie_bits
  expect sheet.incoming_of(marks)
    == List
      .filled_by(students.size, k => (students[k], outcome.incoming[k]))
      .filter(it => marks.has(it.0))
}

test "any bytes are refused as a sheet, or give students who exist" (
  drawn: List<Drawn>,
  at: u16,
  byte: u8,
) {
  (students, tie_bits, outcome) = sheet_of(drawn, false)
  var bytes = pack(students, tie_bits, outcome)
  bytes[Int(at) % bytes.size] = byte
  sheet = Sheet.of(bytes, []) catch Unreadable(_) { return }
  entrants = sheet.entrants(60_000) catch Unreadable(_) { return }
  found = sheet.watched_outcome() catch Unreadable(_) { return }
  expect entrants.all(student => student < 60_000) and found.incoming.size == entrants.size
}

// A contest that's large enough for a watch.
fn watched_contest(size: Size, spread: Int) -> (List<Student>, List<u8>, Outcome) {
  tie_bits = ties.of(List.filled_by(size, i => u32(i * 2 / 3)))
  incoming = List.filled_by(size, i => Rating(1900 - 600 * i / size + i * i % spread))
  (List.filled_by(size, i => Student(i * 7 % size)), tie_bits, Outcome.of(incoming, tie_bits))
}

// The proof of a patch starts from the watch that was packed.
test "a watch unpacks as it was" (more: u16, spread: u16) {
  (students, tie_bits, outcome) = watched_contest(1024 + more % 4000, 1 + spread % 10_000)
  packed = outcome.watch else panic("it's large enough")
  found = Sheet.of(pack(students, tie_bits, outcome), []).watch() else panic("it was packed")
  expect (found.top, found.sums, found.fragile) == (packed.top, packed.sums, packed.fragile)
  expect (found.field.lowest, found.field.counts()) == (packed.field.lowest, packed.field.counts())
}

// A saved watch only means what it did if the curve, its leeways and the layout are as they were.
// The proofs would follow a change to those, but users' ledgers wouldn't. So if this fails, saved
// watches may need to be dropped, or the layout given a new version.
test "a large contest is saved with the same bytes as in the last release" {
  (students, tie_bits, outcome) = watched_contest(5000, 401)
  expect crc.crc32c(0, pack(students, tie_bits, outcome)) == 586_353_385
}
