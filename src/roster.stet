// Gives each student a number, so that the rest of the program can index lists by it.
import xxh

// Students are numbered from 0, in the order that they were first seen.
pub type Student = u32

// An empty slot has a tag of 0. Otherwise the tag is part of the hash of the student's name.
data Slot { tag: u32 = 0, student: Student = 0 }

// How many lookups `find_each` keeps in flight.
const batch_size = 64

// `text` has each name followed by a newline, and student s's begins at starts[s]. The slots are a
// hash table with open addressing, which is at least half empty. Students choose their own names,
// so the hash has a seed that they can't know. It has no effect on the numbers.
pub type Roster { pub readonly text: List<u8>, starts: List<Int>, slots: List<Slot>, seed: u64 }

pub fn Roster.new(seed: u64) -> Roster { Roster.of_text([], seed) }

// Rebuilds a roster from its `text`.
pub fn Roster.of_text(take text: List<u8>, seed: u64) -> Roster {
  var starts: List<Int> = [0]
  for at, byte in text {
    if byte == '\n' { starts.push(at + 1) }
  }

  var roster = Roster { text, starts, slots: [], seed }
  roster.rebuild_slots()
  roster
}

pub fn Roster.size(self) -> Int { @starts.size - 1 }

pub inline fn Roster.name(self, student: Student) -> [u8] {
  @text[@starts[student]..@starts[Int(student) + 1] - 1]
}

pub fn Roster.find(self, name: [u8]) -> Student? { @find_hashed(name, @hash(name)) }

// Looks up each name in turn. A lookup reads three places that are seldom in the cache, so it goes
// through a batch once for each, and the fetches overlap.
pub fn Roster.find_each(self, names: [[u8]], visit: fn(Student?)) {
  var hashes = [u64(0); batch_size], guesses = [Student(0); batch_size]
  for batch in names.chunks(batch_size) {
    for k, name in batch {
      hashes[k] = @hash(name)
      @slots.prefetch(@home(hashes[k]))
    }

    for k in 0..batch.size {
      guesses[k] = @slots[@home(hashes[k])].student
      @starts.prefetch(guesses[k])
    }

    for k in 0..batch.size { @text.prefetch(@starts[guesses[k]]) }
    for k, name in batch { visit(@find_hashed(name, hashes[k])) }
  }
}

// Returns the student's number, which is a new one if the name is.
pub fn Roster.enroll(edit self, name: [u8]) -> Student {
  require not name.has('\n')

  hashed = @hash(name)
  if @find_hashed(name, hashed) is some(known) { return known }
  student = Student(@size())
  @text.extend(name)
  @text.push('\n')
  @starts.push(@text.size)
  if 2 * @size() > @slots.size { @rebuild_slots() } else { @insert(student, hashed) }
  student
}

inline fn Roster.find_hashed(self, name: [u8], hashed: u64) -> Student? {
  var at = @home(hashed)
  while @slots[at].tag != 0 {
    slot = @slots[at]
    if slot.tag == tag_of(hashed) and @name(slot.student) == name { return slot.student }
    at = @next(at)
  }

  none
}

fn Roster.insert(edit self, student: Student, hashed: u64) {
  var at = @home(hashed)
  while @slots[at].tag != 0 { at = @next(at) }
  @slots[at] = Slot { tag: tag_of(hashed), student }
}

fn Roster.rebuild_slots(edit self) {
  @slots = List.filled(2 << @size().bit_width(), Slot {})
  hashes = List.filled_by(@size(), student => @hash(@name(Student(student))))
  for student, hashed in hashes {
    if hashes.get(student + batch_size) is some(later) { @slots.prefetch(@home(later)) }
    @insert(Student(student), hashed)
  }
}

inline fn Roster.hash(self, name: [u8]) -> u64 { xxh.xxh64(name, @seed) }

// The number of slots is a power of two.
inline fn Roster.home(self, hashed: u64) -> Int { Int(hashed & u64(@slots.size - 1)) }
inline fn Roster.next(self, at: Int) -> Int { (at + 1) & (@slots.size - 1) }

inline fn tag_of(hashed: u64) -> u32 { u32(hashed >> 32) | 1 }
