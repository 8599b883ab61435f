// A ledger's students, as it saves them. src/names.stet compares this with a Roster and a Roll.
//
// They're numbered in the order of their names whenever the ledger is written whole, so a name is
// found with no hash table, and a list needs no sorting. Those whom corrections have added since
// come after the rest, in any order.
import parallel
import ./column { Column }
import ./names { Names, Student }
import ./store { Unreadable }

pub const page_size = 4096

// Each page has the names of `page_size` students, except the last. The first `sorted_count`
// students are in order.
pub data Directory { size: Size, sorted_count: Size, pages: List<List<u8>> }

// A page has the start that all of its names share, and then the size and the bytes of each one's
// rest.
fn pack_page(names: Names) -> List<u8> {
  var shared = names.name(0), bytes = List<u8>()
  for k in 1..names.size() {
    if not names.name(k).starts_with(shared) { shared = shared.common_prefix(names.name(k)) }
  }

  bytes.put_le32(u32(shared.size))
  bytes.extend(shared)
  column.put_unsigned(
    edit bytes,
    List.filled_by(names.size(), k => u32(names.name(k).size - shared.size)),
  )
  for k in 0..names.size() { bytes.extend(names.name(k)[shared.size..]) }
  bytes
}

// The rest of name k is text[bounds[k]..bounds[k + 1]].
type Page { shared: [u8], bounds: List<Int>, text: [u8] }

fn Directory.shared_start(self, number: Size) -> [u8] {
  size = @pages[number].le32(0) else fail Unreadable.damaged
  @pages[number].slice(4, 4 + Int(size)) else fail Unreadable.damaged
}

fn Directory.page(self, number: Size) -> Page {
  (bytes, shared) = (@pages[number][..], @shared_start(number))
  var at = 4 + shared.size
  count = min(page_size, @size - number * page_size)
  sizes = (Column.read(bytes, edit at, count) else fail Unreadable.damaged).unsigned()
  var bounds = List.filled(count + 1, 0), end = 0
  for k, size in sizes {
    end += size
    bounds[k + 1] = end
  }

  if at + end != bytes.size { fail Unreadable.damaged }
  Page { shared, bounds, text: bytes[at..] }
}

inline fn Page.rest(self, k: Int) -> [u8] { @text[@bounds[k]..@bounds[k + 1]] }

// The names of these students, whose numbers rise.
pub fn Directory.names_of(self, students: [Student]) -> Names {
  var groups = List<[Student]>(), rest = students
  while rest.first() is some(first) {
    size = rest.partition_point(student => student / page_size == first / page_size)
    groups.push(rest[..size])
    rest = rest[size..]
  }

  Names.join(parallel.map(groups, group => {
    page = @page(group[0] / page_size)
    var names = Names.new()
    for student in group {
      names.push_joined(page.shared, page.rest(student % page_size))
    }

    names
  }))
}

// Returns the student who has each name, if any. The names have to differ.
pub fn Directory.find(self, names: Names) -> List<Student?> {
  order = names.order()
  wanted = names.pick(order)
  var found = List<Student?>.filled(names.size(), none)
  for number, pairs in parallel.filled_by(@pages.size, number => @find_on_page(number, wanted)) {
    for (index, k) in pairs { found[order[index]] = Student(number * page_size + k) }
  }

  found
}

// Takes names in order. Returns the index of each that's on the page, and its index there.
fn Directory.find_on_page(self, number: Size, wanted: Names) -> List<(Int, Int)> {
  shared = @shared_start(number)
  first = first_where(0, wanted.size(), index => not wanted.name(index).less(shared))
  end = first_where(first, wanted.size(), index => not wanted.name(index).starts_with(shared))
  if first == end { return [] }

  page = @page(number)
  count = page.bounds.size - 1
  var pairs = List<(Int, Int)>()
  skipped = page.shared.size
  if number * page_size + count > @sorted_count {
    for k in 0..count {
      index = first_where(first, end, index => not wanted.name(index)[skipped..].less(page.rest(k)))
      if index < end and wanted.name(index)[skipped..] == page.rest(k) { pairs.push((index, k)) }
    }

    return pairs
  }

  start = first_where(first, end, index => not wanted.name(index)[skipped..].less(page.rest(0)))
  var k = 0
  for index in start..end {
    rest = wanted.name(index)[skipped..]
    k = gallop(k, count, other => not page.rest(other).less(rest))
    if k == count { break }
    if page.rest(k) == rest { pairs.push((index, k)) }
  }

  pairs
}

// A binary search. Returns `end` if the test is never true.
inline fn first_where(start: Int, end: Int, test: fn(Int) -> Bool) -> Int {
  var low = start, high = end
  while low < high {
    middle = low + (high - low) / 2
    if test(middle) { high = middle } else { low = middle + 1 }
  }

  low
}

// The same, for an answer that's usually near the start.
pub inline fn gallop(start: Int, end: Int, test: fn(Int) -> Bool) -> Int {
  var low = start, reach = 1
  while low + reach < end and not test(low + reach) { (low, reach) = (low + reach, 2 * reach) }
  first_where(low, min(low + reach, end), test)
}

// Adds students. Returns the first page that has changed.
pub fn Directory.extend(edit self, added: Names) -> Size {
  first = @size / page_size
  kept = @names_of(List.filled_by(@size % page_size, k => Student(first * page_size + k)))
  names = Names.join([kept, added])
  @pages.replace_range(first, @pages.size, pack_pages(names, everyone(names.size())))
  @size += added.size()
  first
}

pub fn pack_pages(names: Names, students: [Student]) -> List<List<u8>> {
  parallel.map(students.chunks(page_size).list(), page => pack_page(names.pick(page)))
}

pub fn everyone(count: Size) -> List<Student> { List.filled_by(count, k => Student(k)) }

// Takes everyone's names, and returns the students in their order.
pub fn Directory.order(self, names: Names) -> List<Student> {
  var order = List<Student>(), done = 0
  order.reserve_exact(@size)
  added = List.filled_by(@size - @sorted_count, k => Student(@sorted_count + k))
  for k in names.pick(added).order() {
    end = first_where(done, @sorted_count, other => names.name(added[k]).less(names.name(other)))
    for student in done..end { order.push(Student(student)) }
    order.push(added[k])
    done = end
  }

  for student in done..@sorted_count { order.push(Student(student)) }
  order
}
