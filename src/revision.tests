import random
import ./rating { Outcome }

// Revises a contest, and compares that with rating it afresh.
fn check_revision(size: Size, seed: u64, moves: [(u16, i8)]) {
  var rng = random.new(seed), shifted = Marks.new(size + 3)
  students = List.filled_by(size, i => Student(size - i))
  tie_bits = ties.of(List.filled_by(size, _ => u32(rng.below(size))).sorted())
  places = ties.places(tie_bits, 0, size)
  before = Outcome.of(List.filled_by(size, _ => Rating(1200 + rng.below(700))), places)
  for (student, amount) in moves { shifted.add(Student(Int(student) % (size + 3)), amount) }

  bytes = sheet.pack(students, tie_bits, before)
  found = revise(Sheet.of(bytes, []), shifted)
  expect (found is none) == students.all(student => shifted.of(student) == 0)
  revision = found else return

  after =
    Outcome.of(List.filled_by(size, i => before.incoming[i] + shifted.of(students[i])), places)
  expect Sheet.of(bytes, [sheet.patch(revision.totals, revision.lines)]).outcome() == after
  for (student, amount) in revision.shifts { shifted.add(student, amount) }
  (was, now) = (before.outgoing(), after.outgoing())
  for i, student in students { expect was[i] + shifted.of(student) == now[i] }
}

test "a revision is the same as rating afresh" (size: u8, seed: u64, moves: List<(u16, i8)>) {
  check_revision(size, seed, moves)
}

test "so is that of a contest with several bands" {
  moves: List<(u16, i8)> = each([(9, 1)], [(1, -90), (5000, 1), (8200, 127)])
  check_revision(2 * band_size + 20, 7, moves)
}
