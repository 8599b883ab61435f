// A number for each of some students, with a quick way to find those among a contest's entrants.
import ./column { Column }
import ./names { Student }
import ./store { Unreadable }

// An empty slot has the key 0, and any other has 1 more than a student.
data Slot { key: u32 = 0, value: i32 = 0 }

// `bits` has one for each student, which is set if they're marked. The slots are a hash table with
// open addressing, which is at least half empty. A student keeps their slot, with the value 0, once
// they're no longer marked. It's all small enough to stay in the cache.
pub type Marks {
  bits: List<u32>,
  slots: List<Slot> = List.filled(64, Slot {}),
  used: Size = 0,
  pub readonly student_count: Size,
  pub readonly count: Int = 0,
}

pub fn Marks.new(student_count: Size) -> Marks {
  Marks { bits: List.filled(student_count.ceil_div(32), 0), student_count }
}

pub inline fn Marks.has(self, student: Student) -> Bool {
  (@bits[student / 32] >> (student % 32)) & 1 != 0
}

// It's 0 for a student who isn't marked.
pub inline fn Marks.of(self, student: Student) -> i32 {
  if @has(student) { @slots[@slot_of(student)].value } else { 0 }
}

// An empty slot has the value 0, so this needs none.
pub inline fn Marks.mark(edit self, student: Student) { @flag(student, true) }

pub fn Marks.set(edit self, student: Student, value: i32) {
  @slots[@claim_slot(student)].value = value
  @flag(student, true)
}

// The student is then marked if their value isn't 0.
pub fn Marks.add(edit self, student: Student, amount: i32) {
  at = @claim_slot(student)
  @slots[at].value += amount
  @flag(student, @slots[at].value != 0)
}

inline fn Marks.flag(edit self, student: Student, is_marked: Bool) {
  flipped = u32(is_marked != @has(student))
  @count += Int(is_marked) - Int(@has(student))
  @bits[student / 32] ^= flipped << (student % 32)
}

// The student's slot, or else the empty one where they belong.
inline fn Marks.slot_of(self, student: Student) -> Int {
  // A table with a slot for everyone needs no hash, and keeps close numbers together.
  if @slots.size >= @student_count { return student }
  var at = Int((u64(student) *% 0x9e37_79b9_7f4a_7c15).mul_high(u64(@slots.size)))
  while (@slots[at].key != 0) & (@slots[at].key != student + 1) {
    at = (at + 1) & (@slots.size - 1)
  }

  at
}

inline fn Marks.claim_slot(edit self, student: Student) -> Int {
  if 2 * @used >= @slots.size and @slots.size < @student_count { @reserve(@used) }
  at = @slot_of(student)
  @used += Int(@slots[at].key == 0)
  @slots[at].key = student + 1
  at
}

// Makes room for that many more students.
pub fn Marks.reserve(edit self, more: Size) {
  if min(2 * (@used + more), @student_count) <= @slots.size { return }
  for slot in take replace(
    edit @slots,
    List.filled(min(2 << (@used + more).bit_width(), @student_count), Slot {}),
  ) {
    if slot.key != 0 { @slots[@slot_of(slot.key - 1)] = slot }
  }
}

// The indexes of the marked entrants.
pub fn Marks.find_in(self, entrants: Column) -> List<Int> {
  entrants.find_in_set(@bits, @student_count) else fail Unreadable.damaged
}

// The students who are marked here or there, in order.
pub fn Marks.union(self, other: Marks) -> List<Student> {
  var students = List<Student>()
  for at, word in @bits {
    var marked = word | other.bits[at]
    while marked != 0 {
      students.push(Student(32 * at + marked.trailing_zeros()))
      marked &= marked - 1
    }
  }

  students
}
