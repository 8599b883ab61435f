// A judge's whole history: its students, its contests and the ratings that came of them.
part correction, edits, entries, opening, past, walk, writing

import bytes { Bytes }
import parallel
import time { Date }
import ./contest { Contest }
import ./directory { Directory, page_size }
import ./disqualifications { Disqualifications, KeptOut }
import ./field { Rating }
import ./first_release { LedgerV1 }
import ./latest { Latest, StudentRating }
import ./listing { EntryLine, Listing }
import ./locations { Location }
import ./marks { Marks }
import ./names { Names, Student }
import ./rating { Outcome }
import ./replay { Rated, Record, Replay }
import ./report
import ./revision { Revision }
import ./roll { Roll }
import ./schedule
import ./sheet { Sheet }
import ./standings { Standings }
import ./store { Draft, Part, Sealed, Source, Store, Unreadable }

// About how much of the history is read at a time.
const batch_bytes = 1 << 20

// The root of a ledger's store.
data Catalog {
  history: List<Slot> = [],  // in date order
  student_count: Size = 0,
  name_pages: List<Part> = [],
  disqualifications: Disqualifications = Disqualifications.new(),

  // The students who were there when the ledger was written whole, and their ratings at that time.
  first_count: Size = 0,
  rating_pages: List<Part> = [],
  rating_patches: List<Part> = [],  // from the oldest on
}

Catalog is Bytes { is_saved = true }

// A contest. If it shares a student with an earlier one, it has a later round.
data Slot { name: Text, date: Date, round: Size, sheet: Part, patch: Part? = none }

// The contests' sheets are read only as a correction reaches them.
pub type Ledger { store: Store, catalog: Catalog, directory: Directory, latest: Latest }

// The list of a saved ledger's ratings, in parts.
pub fn list(location: Location) -> List<List<u8>> {
  source = store.open_to_read(location)

  // The first release saved the latest ratings by themselves. Converting its whole history, just
  // to list those, would take several times the time and memory.
  if source.is_first_release() {
    saved = LedgerV1.of(source.read_all())
    names = saved.student_names()
    return list_of(names, names.order(), saved.latest_ratings(names.size()))
  }

  ledger = Ledger.checked(source)
  everyone = directory.everyone(ledger.directory.size)
  names = ledger.directory.names_of(everyone)
  list_of(names, ledger.directory.order(names), ledger.latest.of(everyone))
}

// Takes all of the students, in the order of their names, and leaves out those who have no rating.
fn list_of(names: Names, take order: List<Student>, ratings: [StudentRating]) -> List<List<u8>> {
  order.retain(student => ratings[student].shown() is not none)
  report.ratings(names, order, ratings.map(own => own.rating))
}

// Checks the rest of the file for damage, and makes the corrections durable.
pub fn Ledger.save(take self, location: Location) {
  Ledger { store, catalog, .. } = take self
  var changed = store
  changed.check_rest()
  if changed.draft.has_pending() { _ = changed.draft.add(Sealed.of(bytes.encode(catalog))) }
  changed.commit(location)
}

// The index of every contest in the history.
fn Ledger.all(self) -> List<Int> { List.filled_by(@catalog.history.size, index => index) }

// Cuts these contests into batches whose sheets take about that many bytes, to be read in turn.
fn Ledger.batches(self, indexes: [Int], wanted: Int = batch_bytes) -> List<[Int]> {
  from indexes

  var batches = List<[Int]>(), rest = indexes
  while not rest.is_empty() {
    count = @batch_size(rest.size, k => rest[k..k + 1], wanted)
    batches.push(rest[..count])
    rest = rest[count..]
  }

  batches
}

// How many of these groups of saved contests it takes to make that many bytes.
inline fn Ledger.batch_size(self, group_count: Int, group: fn(Int) -> [Int], wanted: Int) -> Int {
  var size = 0
  for k in 0..group_count {
    if size >= wanted { return k }
    for index in group(k) { size += @store.size_of(@catalog.history[index].sheet) }
  }

  group_count
}

// The sheets of the contests at these indexes in the history.
fn Ledger.sheets(edit self, indexes: [Int]) -> List<Sheet> {
  @catalog.sheets_of(indexes, @store.read(@catalog.parts_of(indexes)))
}

fn Catalog.parts_of(self, indexes: [Int]) -> List<Part> {
  var parts = List<Part>()
  for index in indexes {
    parts.push(@history[index].sheet)
    if @history[index].patch is some(patch) { parts.push(patch) }
  }

  parts
}

// Takes the bytes of those parts.
fn Catalog.sheets_of(self, indexes: [Int], take parts: List<List<u8>>) -> List<Sheet> {
  var at = 0
  indexes.map(index => {
    bytes = parts[at].take()
    has_patch = @history[index].patch is not none
    at += 1 + Int(has_patch)
    Sheet.of(bytes, if has_patch { parts[at - 1].take() } else { [] })
  })
}

fn Ledger.records(edit self, indexes: [Int]) -> List<Record> {
  sheets = @sheets(indexes)
  (history, student_count) = (@catalog.history[..], @directory.size)
  parallel.filled_by(indexes.size, k => {
    slot = history[indexes[k]]
    students = sheets[k].entrants(student_count)
    contest = Contest { name: slot.name, date: slot.date, students, ties: sheets[k].ties() }
    Record { contest, outcome: sheets[k].watched_outcome() }
  })
}

fn Catalog.indexes_by_name(self) -> Map<Str, Int> {
  Map.of_pairs(List.filled_by(@history.size, index => (@history[index].name[..], index)))
}

fn Ledger.index_of(self, contest: Str) -> Int {
  @catalog.history.find_where(slot => slot.name == contest)
    else fail Refusal.unknown_contest(contest)
}

// Contests are replayed by date, and those of one date by name.
fn order(date: Date, name: Str) -> (Date, Str) { (date, name) }
