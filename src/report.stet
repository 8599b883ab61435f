// The lists that the commands print, with a tab between columns.
import parallel
import ./field { Rating }
import ./ledger { Ledger }
import ./roster { Roster, Student }

// Each student and their rating, from the highest down, and then by name.
pub fn ratings(ledger: Ledger) -> List<u8> {
  var students = List.filled_by(ledger.roster.size(), i => Student(i))
  sort_by_name(edit students, ledger.roster)
  students.sort_by_int(student => -Int(ledger.rating_of(student)))  // It's a stable sort.
  lines(students, (student, edit out) => {
    out.extend(ledger.roster.name(student))
    add_column(edit out, ledger.rating_of(student))
  })
}

// Most comparisons are settled by the names' first eight bytes, without a trip to the roster.
fn sort_by_name(edit students: [Student], roster: Roster) {
  var keyed =
    students.map(student => (roster.name(student).load_le64_padded().swap_bytes(), student))
  parallel.sort_with(edit keyed, (a, b) => {
    if a.0 != b.0 { a.0 < b.0 } else { roster.name(a.1).less(roster.name(b.1)) }
  })

  for i, (_, student) in keyed { students[i] = student }
}

fn lines(students: [Student], add_line: pure fn(Student, edit List<u8>)) -> List<u8> {
  parallel
    .map(students.chunks(4096).list(), batch => {
      var out = List<u8>()
      for student in batch {
        add_line(student, edit out)
        out.push('\n')
      }

      out
    })
    .flatten()
}

fn add_column(edit out: List<u8>, rating: Rating) {
  out.push('\t')
  out.extend_number(rating, 10)
}
