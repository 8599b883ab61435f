// The lists that the commands print, with a tab between columns.
import parallel
import ./field { Rating }
import ./ledger { Ratings }
import ./roster { Roster, Student }

// Each student and their rating, from the highest down, and then by name.
pub fn ratings(roster: Roster, latest: Ratings) -> List<u8> {
  var students = students_by_name(roster, student => latest.of(student) is not none)

  // This sort is stable.
  students.sort_by_int(student => -Int(latest.of(student) else panic("these students are rated")))
  lines(students, (student, edit out) => {
    out.extend(roster.name(student))
    add_column(edit out, latest.of(student))
  })
}

// Each student whose rating differs, with the old one and the new one, by name.
pub fn changes(roster: Roster, before: Ratings, after: Ratings) -> List<u8> {
  students = students_by_name(roster, student => before.of(student) != after.of(student))
  lines(students, (student, edit out) => {
    out.extend(roster.name(student))
    add_column(edit out, before.of(student))
    add_column(edit out, after.of(student))
  })
}

fn students_by_name(roster: Roster, is_listed: fn(Student) -> Bool) -> List<Student> {
  // Most comparisons are settled by the names' first eight bytes, without a trip to the roster.
  var keyed = List<(u64, Student)>()
  for number in 0..roster.size() {
    student = Student(number)
    if is_listed(student) {
      keyed.push((roster.name(student).load_le64_padded().swap_bytes(), student))
    }
  }

  parallel.sort_with(edit keyed, (a, b) => {
    if a.0 != b.0 { a.0 < b.0 } else { roster.name(a.1).less(roster.name(b.1)) }
  })

  keyed.map(((_, student)) => student)
}

fn lines(students: [Student], add_line: pure fn(Student, edit List<u8>)) -> List<u8> {
  parallel
    .map(students.chunks(4096).list(), batch => {
      var out = List<u8>()
      for student in batch {
        add_line(student, edit out)
        out.push('\n')
      }

      out
    })
    .flatten()
}

fn add_column(edit out: List<u8>, rating: Rating?) {
  out.push('\t')
  if rating is some(value) { out.extend_number(value, 10) } else { out.extend("unrated") }
}
