test "the marked students are those whose amounts don't add up to 0" (
  amounts: List<(u8, Bool)>,
  entrants: List<u8>,
) {
  var marks = Marks.new(100), other = Marks.new(100), plain = List.filled(100, 0)
  for (student, is_gain) in amounts {
    marks.add(student % 100, if is_gain { 1 } else { -1 })
    plain[student % 100] += if is_gain { 1 } else { -1 }
  }

  other.mark(99)
  everyone = List.filled_by(100, k => Student(k))
  expect marks.count == plain.count(sum => sum != 0)
  expect marks.union(other) == everyone.filter(student => plain[student] != 0 or student == 99)

  students = entrants.map(student => Student(student % 100)).repeat(7)
  expect found_in(marks, students)
    == List.filled_by(students.size, k => k).filter(k => plain[students[k]] != 0)
  expect everyone.map(student => Int(marks.of(student))) == plain
}

fn found_in(marks: Marks, students: [Student]) -> List<Int> {
  var bytes = List<u8>(), at = 0
  column.put_unsigned(edit bytes, students)
  marks.find_in(Column.read(bytes, edit at, students.size) else panic("it was just written"))
}

test "an entrant who doesn't exist is damage" {
  expect found_in(
    Marks.new(each(0, 9)),
    List.filled(each(1, 16), each(9, 99)),
  ) fails Unreadable.damaged
}

// The proofs don't say that a search ends, which depends on the table never filling up.
test "a table keeps every value as it grows, with a hash and then without" {
  student_count = each(65, 1000, 100_000)
  var marks = Marks.new(student_count), plain = List.filled(student_count, 0)
  for k in 0..3000 {
    student = k * 7919 % student_count
    marks.add(Student(student), i32(k % 7 - 3))
    plain[student] += k % 7 - 3
  }

  expect List.filled_by(student_count, k => Int(marks.of(Student(k)))) == plain
}
