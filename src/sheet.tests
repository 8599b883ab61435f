data Drawn { place: u8, student: u16, incoming: i16, surprise: i16 }

// Repeats the lines, so that some contests have several bands.
fn sheet_of(drawn: [Drawn], is_large: Bool) -> (List<Student>, List<u8>, Outcome) {
  lines = drawn.repeat(if is_large { 1 + band_size / max(drawn.size, 1) } else { 1 })
  surprises = lines.map(line => Surprise(line.surprise))
  incoming = lines.map(line => Rating(line.incoming))
  (
    lines.map(line => Student(line.student)),
    ties.of(lines.map(line => u32(line.place % 4)).sorted()),
    Outcome { incoming, surprises, totals: Totals.of(surprises) },
  )
}

test "a rated contest unpacks as it was, with its patches" (
  drawn: List<Drawn>,
  is_large: Bool,
  edits: List<(u16, i16)>,
) {
  (students, tie_bits, first) = sheet_of(drawn, is_large)
  var outcome = copy first, patches = List<List<u8>>()
  for changes in edits.first_items(min(students.size, 12)).chunks(4) {
    lines = changes
      .map(((at, n)) => Line {
        index: students.size - 1 - Int(at) % students.size,
        incoming: n,
        surprise: n / 2,
      })
      .sorted_by(line => line.index / band_size)
    for line in lines {
      (outcome.incoming[line.index], outcome.surprises[line.index]) = (line.incoming, line.surprise)
    }

    outcome.totals = Totals.of(outcome.surprises)
    patches.push(patch(outcome.totals, lines))
  }

  sheet = Sheet.of(pack(students, tie_bits, first), patches)
  expect (sheet.entrants(1 << 16), sheet.outcome()) == (students, outcome)
  expect sheet.ties() == tie_bits
}

test "any bytes are refused, or give students who exist" (drawn: List<Drawn>, at: u16, byte: u8) {
  (students, tie_bits, outcome) = sheet_of(drawn, false)
  var bytes = pack(students, tie_bits, outcome)
  bytes[Int(at) % bytes.size] = byte
  sheet = Sheet.of(bytes, []) catch Unreadable(_) { return }
  entrants = sheet.entrants(60_000) catch Unreadable(_) { return }
  found = sheet.outcome() catch Unreadable(_) { return }
  expect entrants.all(student => student < 60_000) and found.incoming.size == entrants.size
}
