// A number for each of some students, with a quick way to find those among a contest's entrants.
part proofs/marks

import ./bits
import ./column { Column, is_member }
import ./names { Student }
import ./store { Unreadable }

// An empty slot has the key 0, and any other has 1 more than a student.
data Slot { key: u32 = 0, value: i32 = 0 }

// A hash table with open addressing, which is at least half empty. A student keeps their slot, with
// the value 0, once they're no longer marked.
type Table { slots: List<Slot> = List.filled(64, Slot {}), used: Size = 0, student_count: Size }
  claim is_table(@slots, @student_count)

// `flags` has a bit for each student, which is set if they're marked. It's all small enough to stay
// in the cache.
pub type Marks { flags: List<u32>, table: Table, pub readonly count: Int = 0 }
  claim @count == member_count(@flags)
  claim every student: Student { is_member(@flags, student) or @table.value(student) == 0 }

pub spec fn Marks.is_marked(self, student: Student) -> Bool { is_member(@flags, student) }

// It's 0 for a student who isn't marked.
pub spec fn Marks.value(self, student: Student) -> Int {
  claim result == 0 or @is_marked(student)

  @table.value(student)
}

// Whether every other student is as they were.
pub spec fn Marks.keeps_others(self, before: Marks, student: Student) -> Bool {
  every other: Student {
    other == student
      or (@value(other) == before.value(other) and @is_marked(other) == before.is_marked(other))
  }
}

pub fn Marks.new(student_count: Size) -> Marks {
  claim every student: Student { not result.is_marked(student) }

  flags = List<u32>.filled(student_count.ceil_div(32), 0)
  table = Table { student_count }
  Marks { flags, table }
}

pub fn Marks.student_count(self) -> Size { @table.student_count }

pub inline fn Marks.has(self, student: Student) -> Bool {
  claim result == @is_marked(student)

  (@flags[student / 32] >> (student % 32)) & 1 != 0
}

pub inline fn Marks.of(self, student: Student) -> i32 {
  claim result == @value(student)

  if @has(student) {
    @table.slots[slot_of(@table.slots, @table.student_count, student)].value
  } else {
    0
  }
}

// An empty slot has the value 0, so this needs none.
pub inline fn Marks.mark(edit self, student: Student) {
  claim @is_marked(student) and @value(student) == (old self).value(student)
  claim @keeps_others(old self, student)

  @count += flag(edit @flags, student, true)
}

pub fn Marks.set(edit self, student: Student, value: i32) {
  claim @is_marked(student) and @value(student) == value
  claim @keeps_others(old self, student)

  _ = @table.update(student, _ => value)
  @count += flag(edit @flags, student, true)
}

// The student is then marked if their value isn't 0.
pub fn Marks.add(edit self, student: Student, amount: i32) {
  claim @value(student) == (old self).value(student) + amount
  claim @is_marked(student) == (@value(student) != 0)
  claim @keeps_others(old self, student)

  total = @table.update(student, value => value + amount)
  @count += flag(edit @flags, student, total != 0)
}

// Makes room for that many more students.
pub fn Marks.reserve(edit self, more: Size) {
  claim every student: Student {
    @value(student) == (old self).value(student)
      and @is_marked(student) == (old self).is_marked(student)
  }

  @table.reserve(more)
}

// Returns how many more students are marked.
inline fn flag(edit flags: [u32], student: Student, is_marked: Bool) -> Int {
  claim every other in 0..32 * flags.size {
    is_member(flags, other)
      == if other == student { is_marked } else { is_member(old flags, other) }
  }

  claim student < 32 * flags.size and member_count(flags) == member_count(old flags) + result

  was_marked = (flags[student / 32] >> (student % 32)) & 1 != 0
  flags[student / 32] ^= u32(is_marked != was_marked) << (student % 32)
  proof one_flag_flips(old flags, flags, student, is_marked != was_marked)
  Int(is_marked) - Int(was_marked)
}

// A table with a slot for everyone needs no hash, and keeps close numbers together.
inline fn home_of(student: Student, size: Size) -> Int {
  Int((u64(student) *% 0x9e37_79b9_7f4a_7c15).mul_high(u64(size)))
}

// The student's slot, or else the empty one where they belong.
inline fn slot_of(slots: [Slot], student_count: Size, student: Student) -> Int {
  proved require is_table(slots, student_count)
  claim if result < slots.size { is_slot_for(slots, student_count, student, result) }
  claim if result < slots.size { slots[result].value == value_in(slots, student) } by {
    if result < slots.size { slot_has_value(slots, student_count, student, result) }
  }

  if slots.size >= student_count { return student }
  var at = home_of(student, slots.size)
  spec first = at
  while (slots[at].key != 0) & (slots[at].key != student + 1) {
    invariant every j in 0..slots.size {
      if is_between(first, j, at) { slots[j].key != 0 and slots[j].key != student + 1 }
    }

    at = if at + 1 == slots.size { 0 } else { at + 1 }
  }

  at
}

// Returns the student's new value.
inline fn Table.update(edit self, student: Student, change: fn(i32) -> i32) -> i32 {
  claim result == @value(student) and result == change((old self).value(student))
  claim every other: Student { other == student or @value(other) == (old self).value(other) }

  if 2 * @used >= @slots.size and @slots.size < @student_count { @reserve(@used) }
  at = slot_of(@slots, @student_count, student)
  slot = Slot { key: student + 1, value: change(@slots[at].value) }
  proof slot_is_filled(@slots, @student_count, student, at, slot)
  @used += Int(@slots[at].key == 0)
  @slots[at] = slot
  slot.value
}

fn Table.reserve(edit self, more: Size) {
  claim every student: Student { @value(student) == (old self).value(student) }

  if min(2 * (@used + more), @student_count) <= @slots.size { return }
  var slots = List.filled(min(2 << (@used + more).bit_width(), @student_count), Slot {})
  for done, slot in @slots {
    invariant every student: Student {
      value_in(slots, student) == value_in(@slots[..done], student)
    }

    if slot.key == 0 { continue }
    at = slot_of(slots, @student_count, slot.key - 1)
    proof if at < slots.size {
      slot_is_filled(slots, @student_count, slot.key - 1, at, slot)
    }

    slots[at] = slot
  }

  @slots = slots
}

// The indexes of the marked entrants.
pub fn Marks.find_in(self, entrants: Column) -> List<Int> {
  claim if succeeds {
    bits.rise(result)
      and (every at in result { 0 <= at < entrants.size and @is_marked(entrants.at(at)) })
      and every at in 0..entrants.size {
        if @is_marked(entrants.at(at)) { result.has(at) }
      }
  }

  entrants.find_in_set(@flags, @table.student_count) else fail Unreadable.damaged
}

// The students who are marked here or there, in order.
pub fn Marks.union(self, other: Marks) -> List<Student> {
  require other.flags.size == @flags.size
  claim result.is_sorted() and result.all_distinct(student => student)
  claim every student: Student {
    result.has(student) == (@is_marked(student) or other.is_marked(student))
  }

  var students = List<Student>()
  for at, word in @flags {
    var marked = word | other.flags[at]
    spec var done = 0
    while marked != 0 {
      invariant 0 <= done <= 32 and lists_union(students, @flags, other.flags, 32 * at + done)
      invariant every k in 0..64 {
        has_bit(marked, k) == (done <= k < 32 and is_in_either(@flags, other.flags, 32 * at + k))
      }

      proof bits.take_lowest_of_32(marked)

      students.push(Student(32 * at + marked.trailing_zeros()))
      spec done = marked.trailing_zeros() + 1
      marked &= marked - 1
    }
  }

  students
}

// A correction stops early on the strength of this.
pub proof fn none_is_marked(marks: Marks) {
  require marks.count == 0
  claim every student: Student { not marks.is_marked(student) }

  count_range(range_list(0, 32 * marks.flags.size), number => is_member(marks.flags, number))
}
