// Students' names, by number. Most fit in a cell of 16 bytes, which one trip to memory fetches.
//
// Three other types keep students' names, each for its own job:
// - A Roster numbers the names in a file of standings, by a hash table, while the file is read.
// - A Directory is how a ledger saves its students, in packed pages. It's quick to open, and a
//   correction unpacks only the pages that it needs.
// - A Roll is a whole Directory, unpacked and in order, for listing the past.
import parallel
import sorted/numbers

// Students are numbered from 0.
pub type Student = u32

pub const cell_size = 16

// A cell has a short name, then zeros, and its size in the last byte. For a longer name it has
// where that starts in `long`, and its size, and then this.
const long_mark = 0xff

// A cell as two little-endian numbers.
pub data Cell { head: u64 = 0, tail: u64 = 0 }

// It equals no name's cell.
pub const no_cell = Cell { tail: 0xfe << 56 }

const size_masks: List<Cell> = List.filled_by(cell_size, size => mask_for(size))

fn mask_for(size: Int) -> Cell {
  var cell = [u8(0); cell_size]
  cell[..size].fill(0xff)
  Cell { head: cell.load_le64(0), tail: cell.load_le64(8) }
}

// The cell of a short name that starts `text`, which goes on for at least a cell's size.
pub inline fn Cell.starting(text: [u8], size: Int) -> Cell {
  mask = size_masks[size]
  tail = (text.load_le64(8) & mask.tail) | (u64(size) << 56)
  Cell { head: text.load_le64(0) & mask.head, tail }
}

// Returns none if the name is too long.
pub inline fn Cell.of(name: [u8]) -> Cell? {
  if name.size >= cell_size { return none }
  tail = name[min(name.size, 8)..].load_le64_padded() | (u64(name.size) << 56)
  Cell { head: name.load_le64_padded(), tail }
}

pub inline fn Cell.is_long(self) -> Bool { @tail >> 56 == long_mark }

pub type Names { cells: List<u8> = [], long: List<u8> = [] }

pub fn Names.new() -> Names { Names {} }

pub fn Names.of(list: [Text]) -> Names {
  var names = Names {}
  for name in list { names.push(name) }
  names
}

pub inline fn Names.size(self) -> Size { @cells.size / cell_size }

pub inline fn Names.cell(self, student: Int) -> Cell {
  cell = @cells.chunk(student, cell_size)
  Cell { head: cell.load_le64(0), tail: cell.load_le64(8) }
}

pub inline fn Names.name(self, student: Int) -> [u8] {
  cell = @cell(student)
  if cell.is_long() {
    return @long[Int(cell.head)..][..Int((cell.tail <<% 8) >> 8)]
  }

  @cells[student * cell_size..][..Int(cell.tail >> 56)]
}

pub inline fn Names.prefetch(self, student: Int) { @cells.prefetch(student *% cell_size) }

pub inline fn Names.prefetch_long(self, student: Int) {
  @long.prefetch(Int.wrap(@cell(student).head))
}

pub inline fn Names.push(edit self, name: [u8]) {
  if Cell.of(name) is some(cell) { return @push_cell(cell) }
  @push_cell(Cell { head: u64(@long.size), tail: u64(name.size) | (long_mark << 56) })
  @long.extend(name)
}

// Adds a name that's in two parts.
pub inline fn Names.push_joined(edit self, start: [u8], rest: [u8]) {
  size = start.size + rest.size
  if size >= cell_size { return @push(concat([start, rest])) }
  at = @cells.size
  @push_cell(Cell { tail: u64(size) << 56 })
  @cells[at..at + start.size].copy_from(start)
  @cells[at + start.size..at + size].copy_from(rest)
}

// All the parts' names, in turn.
pub fn Names.join(parts: [Names]) -> Names {
  var bounds: List<Int> = [0], long_starts = List<Int>(), long = List<u8>()
  for k, part in parts {
    bounds.push(bounds[k] + part.cells.size)
    long_starts.push(long.size)
    long.extend(part.long)
  }

  var cells = List<u8>.filled(bounds[parts.size], 0)
  parallel.parts(edit cells, bounds, (k, edit own) => {
    own.copy_from(parts[k].cells)
    if parts[k].long.is_empty() { return }
    for student in 0..parts[k].size() {
      cell = parts[k].cell(student)
      if cell.is_long() {
        own.store_le64(student * cell_size, cell.head + u64(long_starts[k]))
      }
    }
  })

  Names { cells, long }
}

// Adds another list's name.
pub inline fn Names.push_from(edit self, other: Names, student: Int) {
  cell = other.cell(student)
  if cell.is_long() { @push(other.name(student)) } else { @push_cell(cell) }
}

pub inline fn Names.push_cell(edit self, cell: Cell) {
  @cells.put_le64(cell.head)
  @cells.put_le64(cell.tail)
}

// These students' names, in that order. The fetches overlap.
pub fn Names.pick(self, students: [Student]) -> Names {
  var picked = Names { cells: List.filled(students.size * cell_size, 0) }
  for k, student in students {
    if students.get(k + 16) is some(later) { @prefetch(later) }
    picked.cells.chunk(k, cell_size).copy_from(@cells.chunk(student, cell_size))
  }

  if @long.is_empty() { return picked }
  for k, student in students {
    if picked.cell(k).is_long() {
      picked.cells.store_le64(k * cell_size, u64(picked.long.size))
      picked.long.extend(@name(student))
    }
  }

  picked
}

// Every student, in the order of their names. No name may have a zero byte.
pub fn Names.order(self) -> List<Student> {
  var keys = List.filled_by(@size(), student => u64(student))
  @sort_from(edit keys, 0)
  keys.map(key => Student.wrap(key))
}

// A key has a student in its low half. These students' names agree up to `known`, so it puts the
// next four bytes that can differ in the high half, sorts by them, and does the same for each tie.
fn Names.sort_from(self, edit keys: [u64], known: Size) {
  if keys.size < 2 { return }
  shared = known + @shared_size(keys, known)
  var all_ended = true
  for edit key in keys {
    rest = @name(Student.wrap(key))[shared..]
    all_ended &= rest.is_empty()
    key = ((rest.load_le64_padded().swap_bytes() >> 32) << 32) | u64(Student.wrap(key))
  }

  if all_ended { return }
  numbers.sort_u64s(edit keys)
  var bounds: List<Int> = [0]
  for at in 1..keys.size {
    if keys[at] >> 32 != keys[at - 1] >> 32 { bounds.push(at) }
  }

  if bounds.size == keys.size { return }
  bounds.push(keys.size)
  parallel.parts(edit keys, bounds, (_, edit tie) => {
    // Names that end within those bytes are equal.
    if (tie[0] >> 32) & 0xff != 0 { @sort_from(edit tie, shared + 4) }
  })
}

// How many more bytes the names agree on. It's soon seen if there are none.
fn Names.shared_size(self, keys: [u64], known: Size) -> Size {
  var shared = @name(Student.wrap(keys[0]))[known..]
  for key in keys {
    if shared.is_empty() { break }
    shared = shared.common_prefix(@name(Student.wrap(key))[known..])
  }

  shared.size
}
