// Lists what the saved contests did. It only unpacks their sheets, and computes none of them.
part of ledger

// Prints a contest's lines, or those of every contest.
pub fn results<E>(location: Location, contest: Text?, print: fn([u8]) fails E) {
  var ledger = Ledger.checked(store.open_to_read(location))
  indexes: List<Int> = if contest is some(name) { [ledger.index_of(name)] } else { ledger.all() }
  roll = Roll.of(ledger.directory)
  for batch in ledger.batches(indexes) {
    sheets = ledger.sheets(batch)
    catalog = ledger.catalog
    listing.write(
      parallel.filled_by(batch.size, k => catalog.listing(batch[k], sheets[k], roll)),
      roll,
      print,
    )
  }
}

// Prints a student's lines.
pub fn history<E>(location: Location, name: Str, print: fn([u8]) fails E) {
  var ledger = Ledger.checked(store.open_to_read(location)), found = List<Listing>()
  roll = Roll.of(ledger.directory)
  student = roll.find(name) else fail Refusal.unknown_student(name)
  for batch in ledger.batches(ledger.all()) {
    sheets = ledger.sheets(batch)
    catalog = ledger.catalog
    own = parallel.filled_by(
      batch.size,
      k => catalog.listing(batch[k], sheets[k], roll).of(student),
    )
    found.extend(own.filter(it => not it.lines.is_empty()))
  }

  if found.is_empty() { fail Refusal.unknown_student(name) }
  listing.write(found, roll, print)
}

// The list of ratings at the end of that day, in parts.
pub fn list_on(location: Location, date: Date) -> List<List<u8>> {
  var ledger = Ledger.checked(store.open_to_read(location))
  indexes = ledger.all().filter(index => ledger.catalog.history[index].date <= date)
  student_count = ledger.directory.size
  var ratings = List.filled(student_count, StudentRating {})
  for batch in ledger.batches(indexes) {
    for lines in parallel.map(ledger.sheets(batch), saved => placed_in(saved, student_count)) {
      for line in lines {
        :placed(_, _, after) = line.status else panic("an entrant has a place")
        edit own = ratings[line.student]
        own = StudentRating { rating: after, contest_count: own.contest_count + 1 }
      }
    }
  }

  roll = Roll.of(ledger.directory)
  list_of(roll.names, roll.order, ratings)
}

// All the lines of the contest at this index, which has that sheet.
fn Catalog.listing(self, index: Int, saved: Sheet, roll: Roll) -> Listing {
  slot = @history[index]
  var lines = placed_in(saved, roll.names.size())
  for name in @disqualifications.of(slot.name) {
    // A ledger never forgets a name.
    student = roll.find(name) else fail Unreadable.damaged
    lines.push(EntryLine { student, status: :disqualified })
  }

  Listing { date: slot.date, contest: slot.name, lines }
}

fn placed_in(saved: Sheet, student_count: Size) -> List<EntryLine> {
  listing.placed(saved.entrants(student_count), saved.ties(), saved.outcome())
}
