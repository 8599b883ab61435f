// Gives each student in a file of standings a number, so that the rest of the program can index
// lists by it. A Roster lasts only while the file is read, and a ledger has a Directory instead.
import xxh
import ./names { Cell, Names, Student, no_cell }

// A lookup compares this many slots at once.
const bucket_size = 8

// How far ahead of its use a bucket is fetched.
const lookahead = 16

// Students are numbered in the order that they were first seen. The slots are a hash table with
// open addressing, which is at least half empty. An empty slot is 0. Any other has a student in the
// bits of `student_mask`, and part of their name's hash in the rest. Students choose their own
// names, so the hash has seeds that they can't know. Those have no effect on the numbers.
pub type Roster {
  pub readonly names: Names = Names.new(),
  slots: List<u32> = List.filled(2 * bucket_size, 0),
  seeds: (u64, u64),
}

// What it takes to look up a name. A long one has `no_cell`.
pub data Probe { cell: Cell = no_cell, hash: u64 = 0 }

pub fn Roster.new(seed: u64) -> Roster {
  Roster { seeds: (xxh.xxh64("head", seed), xxh.xxh64("tail", seed)) }
}

pub fn Roster.size(self) -> Size { @names.size() }

pub fn Roster.into_names(take self) -> Names { take @names }

pub inline fn Roster.probe(self, name: [u8]) -> Probe {
  cell = Cell.of(name) else return Probe { hash: xxh.xxh64(name, @seeds.0) }
  @probe_cell(cell)
}

pub inline fn Roster.probe_cell(self, cell: Cell) -> Probe {
  (a, b) = (cell.head ^ @seeds.0, cell.tail ^ @seeds.1)
  Probe { cell, hash: ((a *% b) ^ a.mul_high(b)) *% 0x9e37_79b9_7f4a_7c15 }
}

pub inline fn Roster.prefetch(self, probe: Probe) { @slots.prefetch(@home(probe.hash)) }

pub simd fn Roster.find_probed(self, name: [u8], probe: Probe) -> Student? {
  @search(probe, student => @names.name(student) == name).0
}

// Finds nearly all the short names that are on the roster, once their probes have been prefetched.
// Adds the indexes of the other probes to `doubts`. It goes through them once for each place that a
// lookup reads, so that the fetches overlap.
pub simd fn Roster.find_most(
  self,
  probes: [Probe],
  edit students: [Student],
  edit doubts: List<Int>,
) {
  require probes.size == students.size

  if @size() == 0 { return doubts.append(List.filled_by(probes.size, k => k)) }
  for k, probe in probes {
    bucket = @slots[@home(probe.hash)..][..bucket_size]
    slot = bucket[@matches(bucket, probe.hash).trailing_zeros() % bucket_size]
    students[k] = slot & @student_mask()
    @names.prefetch(students[k])
  }

  for k, probe in probes {
    cell = @names.cell(students[k])
    if (cell.head ^ probe.cell.head) | (cell.tail ^ probe.cell.tail) != 0 {
      if cell.is_long() { @names.prefetch_long(students[k]) }
      doubts.push(k)
    }
  }
}

// Returns each name's number, which is a new one if the name is.
pub simd fn Roster.enroll(edit self, names: Names) -> List<Student> {
  probes = List.filled_by(names.size(), k => @probe_of(names, k))
  for probe in probes.first_items(lookahead) { @prefetch(probe) }
  var students = List<Student>.filled(probes.size, 0)
  for k, probe in probes {
    if probes.get(k + lookahead) is some(later) { @prefetch(later) }
    if 2 * @size() >= @slots.size { @grow() }
    (known, free) = @search(probe, student => @names.name(student) == names.name(k))
    students[k] = known else Student(@size())
    if known is none {
      @slots[free] = @tag(probe.hash) | students[k]
      @names.push_from(names, k)
    }
  }

  students
}

simd fn Roster.grow(edit self) {
  size = 2 * @slots.size
  @slots = []
  @slots = List.filled(size, 0)
  var hashes = [u64(0); lookahead]
  for student in 0..@size() + lookahead {
    hash = hashes[student % lookahead]
    if student >= lookahead {
      var at = @home(hash)
      while empties(@slots[at..][..bucket_size]) == 0 { at = @next(at) }
      free = at + empties(@slots[at..][..bucket_size]).trailing_zeros()
      @slots[free] = @tag(hash) | Student(student - lookahead)
    }

    if student < @size() {
      probe = @probe_of(@names, student)
      @prefetch(probe)
      hashes[student % lookahead] = probe.hash
    }
  }
}

// Returns the student, or else the free slot where they belong.
inline fn Roster.search(self, probe: Probe, has_long_name: fn(Student) -> Bool) -> (Student?, Int) {
  var at = @home(probe.hash)
  loop {
    bucket = @slots[at..][..bucket_size]
    free = empties(bucket)
    var found = @matches(bucket, probe.hash) & ~free
    while found != 0 {
      student = bucket[found.trailing_zeros()] & @student_mask()
      if probe.cell == no_cell and has_long_name(student) or @names.cell(student) == probe.cell {
        return (student, 0)
      }

      found &= found - 1
    }

    if free != 0 { return (none, at + free.trailing_zeros()) }
    at = @next(at)
  }
}

inline fn Roster.probe_of(self, names: Names, student: Int) -> Probe {
  cell = names.cell(student)
  if cell.is_long() { @probe(names.name(student)) } else { @probe_cell(cell) }
}

inline fn Roster.matches(self, bucket: [u32], hash: u64) -> u32 {
  (tag, tag_mask) = (@tag(hash), ~@student_mask())
  var found: u32 = 0
  for k in 0..bucket_size {
    found |= if bucket[k] & tag_mask == tag { u32(1) << k } else { 0 }
  }

  found
}

inline fn empties(bucket: [u32]) -> u32 {
  var found: u32 = 0
  for k in 0..bucket_size {
    found |= if bucket[k] == 0 { u32(1) << k } else { 0 }
  }

  found
}

// The number of slots is a power of two.
inline fn Roster.home(self, hash: u64) -> Int { Int(hash >> 28) & (@slots.size - bucket_size) }
inline fn Roster.next(self, at: Int) -> Int { (at + bucket_size) & (@slots.size - 1) }
inline fn Roster.student_mask(self) -> u32 { u32(i32(@slots.size / 2 - 1)) }

// The top bit tells student 0's slot from an empty one.
inline fn Roster.tag(self, hash: u64) -> u32 { (u32.wrap(hash) | (1 << 31)) & ~@student_mask() }
