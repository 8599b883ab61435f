// A number for each of some students, with a quick way to find those among a contest's entrants.
import masks
import ./names { Student }
import ./store { Unreadable }

// How many entrants are tested with one branch.
const group_size = 16

// A student who isn't marked has the value 0. The flags are a quarter of the values' size, so
// they're likelier to be in the cache.
pub type Marks { values: List<i32>, flags: List<u8>, pub readonly count: Int = 0 }

pub fn Marks.new(student_count: Size) -> Marks {
  Marks { values: List.filled(student_count, 0), flags: List.filled(student_count, 0) }
}

pub fn Marks.student_count(self) -> Size { @flags.size }

pub inline fn Marks.has(self, student: Student) -> Bool { @flags[student] != 0 }

pub inline fn Marks.of(self, student: Student) -> i32 { @values[student] }

pub inline fn Marks.set(edit self, student: Student, value: i32) { @put(student, value, 1) }

pub inline fn Marks.clear(edit self, student: Student) { @put(student, 0, 0) }

// The student is then marked if their value isn't 0.
pub inline fn Marks.add(edit self, student: Student, amount: i32) {
  value = @values[student] + amount
  @put(student, value, u8(value != 0))
}

inline fn Marks.put(edit self, student: Student, value: i32, flag: u8) {
  @count += Int(flag) - @flags[student]
  (@values[student], @flags[student]) = (value, flag)
}

// The indexes of the marked entrants. They come from a ledger, so they may not be students at all.
pub fn Marks.find_in(self, entrants: [Student]) -> List<Int> {
  var found = List<Int>(), at = 0
  flags = @flags[..]
  while at < entrants.size {
    if at + group_size <= entrants.size {
      group = entrants[at..at + group_size]
      var any_flag: u8 = 0
      for k in 0..group_size { any_flag |= flags.get(group[k]) else fail Unreadable.damaged }
      if any_flag == 0 {
        at += group_size
        continue
      }
    }

    end = min(at + group_size, entrants.size)
    for k in at..end {
      if (flags.get(entrants[k]) else fail Unreadable.damaged) != 0 { found.push(k) }
    }

    at = end
  }

  found
}

// The students who are marked here or there, in order.
pub simd fn Marks.union(self, other: Marks) -> List<Student> {
  var students = List<Student>(), at = 0
  while at + 32 <= @flags.size {
    (own, others) = (@flags[at..at + 32], other.flags[at..at + 32])
    var marked = masks.bitmask_x32(k => own[k] | others[k] != 0)
    while marked != 0 {
      students.push(Student(at + marked.trailing_zeros()))
      marked &= marked - 1
    }

    at += 32
  }

  for student in at..@flags.size {
    if @flags[student] | other.flags[student] != 0 { students.push(Student(student)) }
  }

  students
}
