// Finds what a correction did to the entries' lines. It compares the catalogs from before and
// after, so the correction itself keeps no account of them.
part of ledger

// The ledger at one moment. No part is ever altered, so the catalog is enough.
pub type Snapshot { catalog: Catalog }

// The lines that have changed. Their text is only made as it's printed.
pub type Entries { listings: List<Listing>, roll: Roll }

pub fn Ledger.snapshot(self) -> Snapshot { Snapshot { catalog: @catalog } }

// Takes a snapshot from since the ledger was opened, which is when its students were numbered.
pub fn Ledger.entries_since(edit self, snapshot: Snapshot) -> Entries {
  (earlier, roll) = (snapshot.catalog, Roll.of(@directory))
  old_indexes = earlier.indexes_by_name()
  old_index_of = @catalog.history.map(slot => old_indexes.get(slot.name))
  touched = @all().filter(index => {
    not (old_index_of[index] is some(was) and earlier.history[was].is_like(@catalog.history[index]))
  })

  var listings = List<Listing>()
  for batch in @batches(touched) {
    sheets = @catalog.sheets_of(batch, @store.read_with_draft(@catalog.parts_of(batch)))
    known = batch.filter_map(index => old_index_of[index])
    var saved = earlier.sheets_of(known, @store.read(earlier.parts_of(known)))
    saved.reverse()
    old_sheets = batch.map(index => if old_index_of[index] is none { none } else { saved.pop() })
    catalog = @catalog
    listings.append(parallel.filled_by(batch.size, k => {
      now = catalog.listing(batch[k], sheets[k], roll)
      (some(was), some(old_sheet)) = (old_index_of[batch[k]], old_sheets[k]) else return now
      now.changes_from(earlier.listing(was, old_sheet, roll))
    }))
  }

  // A renamed contest has no lines left under its old name.
  present = @catalog.indexes_by_name()
  for was, slot in earlier.history {
    if present.has(slot.name) { continue }
    old_sheet = earlier.sheets_of([was], @store.read(earlier.parts_of([was]))).remove(0)
    now = Listing { date: slot.date, contest: slot.name, lines: [] }
    at = listings.partition_point(it => order(it.date, it.contest) < order(slot.date, slot.name))
    listings.insert(at, now.changes_from(earlier.listing(was, old_sheet, roll)))
  }

  Entries { listings, roll }
}

// Whether a contest has the same lines in both. A new date, or a disqualification that's made or
// lifted, always comes with a new sheet.
fn Slot.is_like(self, other: Slot) -> Bool { @sheet == other.sheet and @patch == other.patch }

pub fn Entries.write<E>(take self, print: fn([u8]) fails E) {
  Entries { listings, roll } = take self
  listing.write(listings, roll, print)
}
