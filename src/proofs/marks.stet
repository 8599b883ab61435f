// Why the hash table keeps one value for each student, and the flags agree with it.
part of marks

spec fn home(student: Student, size: Int) -> Int {
  opaque

  claim if size > 0 { 0 <= result < size }

  (u64(student) *% 0x9e37_79b9_7f4a_7c15) * size / (1 << 64)
}

// Whether a search that starts at `first` passes `j` before it gets to `last`.
spec fn is_between(first: Int, j: Int, last: Int) -> Bool {
  if first <= last { first <= j < last } else { j >= first or j < last }
}

// Whether a search for the student meets no empty slot before this one.
spec fn is_reached(slots: [Slot], student_count: Int, student: Student, at: Int) -> Bool {
  if slots.size >= student_count { return at == student }
  every j in 0..slots.size {
    if is_between(home(student, slots.size), j, at) { slots[j].key != 0 }
  }
}

spec fn is_table(slots: [Slot], student_count: Int) -> Bool {
  slots.size > 0 and every at, slot in slots {
    if slot.key == 0 {
      slot.value == 0
    } else {
      is_reached(slots, student_count, slot.key - 1, at)
        and every j in 0..slots.size { j == at or slots[j].key != slot.key }
    }
  }
}

spec fn is_slot_for(slots: [Slot], student_count: Int, student: Student, at: Int) -> Bool {
  0 <= at < slots.size
    and (slots[at].key == 0 or slots[at].key == student + 1)
    and is_reached(slots, student_count, student, at)
    and every j in 0..slots.size { j == at or slots[j].key != student + 1 }
}

spec fn value_in(slots: [Slot], student: Student) -> i32 {
  claim result == 0 or any slot in slots { slot.key == student + 1 and slot.value == result }

  last = slots.last() else return 0
  if last.key == student + 1 { last.value } else { value_in(slots[..slots.size - 1], student) }
}

spec fn Table.value(self, student: Student) -> i32 { value_in(@slots, student) }

proof fn only_slot_has_value(slots: [Slot], student: Student, at: Int) {
  require 0 <= at < slots.size, slots[at].key == student + 1
  require every j in 0..slots.size { j == at or slots[j].key != student + 1 }
  claim value_in(slots, student) == slots[at].value

  if at < slots.size - 1 { only_slot_has_value(slots[..slots.size - 1], student, at) }
}

proof fn slot_has_value(slots: [Slot], student_count: Int, student: Student, at: Int) {
  require is_table(slots, student_count), is_slot_for(slots, student_count, student, at)
  claim value_in(slots, student) == slots[at].value

  if slots[at].key != 0 { only_slot_has_value(slots, student, at) }
}

proof fn slot_is_filled(slots: [Slot], student_count: Int, student: Student, at: Int, slot: Slot) {
  require is_table(slots, student_count),
    is_slot_for(slots, student_count, student, at),
    slot.key == student + 1
  claim is_table(slots.with_item_at(at, slot), student_count)
  claim value_in(slots.with_item_at(at, slot), student) == slot.value
  claim every other: Student {
    if other != student {
      value_in(slots.with_item_at(at, slot), other) == value_in(slots, other)
    }
  }
}

spec fn member_count(flags: [u32]) -> Int {
  range_list(0, 32 * flags.size).count(number => is_member(flags, number))
}

proof fn one_flag_flips(before: [u32], after: [u32], student: Student, flips: Bool) {
  require student < 32 * before.size
  require after
    == before.with_item_at(student / 32, before[student / 32] ^ (u32(flips) << (student % 32)))
  claim every other in 0..32 * before.size {
    is_member(after, other) == (is_member(before, other) != (flips and other == student))
  }

  claim member_count(after) - Int(is_member(after, student))
    == member_count(before) - Int(is_member(before, student))

  prove every k in 0..32 {
    has_bit(after[student / 32], k)
      == (has_bit(before[student / 32], k) != (flips and k == student % 32))
  }

  count_differs_at(
    range_list(0, 32 * before.size),
    student,
    number => is_member(after, number),
    number => is_member(before, number),
  )
}

spec fn is_in_either(a: [u32], b: [u32], number: Int) -> Bool {
  is_member(a, number) or is_member(b, number)
}

// Whether these are just the students before `end` who are in either set, in order.
spec fn lists_union(students: [Student], a: [u32], b: [u32], end: Int) -> Bool {
  (every j in 0..students.size {
    every i in 0..j { students[i] < students[j] }
  })
    and (every student in students { student < end and is_in_either(a, b, student) })
    and every number in 0..end {
      if is_in_either(a, b, number) {
        any student in students { student == number }
      }
    }
}
