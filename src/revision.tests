import random

// Revises a contest by each group of moves in turn, and compares that with rating it afresh. With
// `repacks`, each patch is folded into the sheet, as when a ledger is rewritten. Returns how many
// of the revisions were patches.
fn check_revisions(size: Size, seed: u64, groups: [List<(u16, i8)>], repacks: Bool) -> Int {
  var rng = random.new(seed), patch_count = 0
  students = List.filled_by(size, i => Student(size - i))
  tie_bits = ties.of(List.filled_by(size, _ => u32(rng.below(size))).sorted())
  var before =
    Outcome.of(List.filled_by(size, i => Rating(1700 - 500 * i / size + rng.below(400))), tie_bits)
  var bytes = sheet.pack(students, tie_bits, before), patch = List<u8>()
  for moves in groups {
    var shifted = Marks.new(size + 3)
    for (student, amount) in moves { shifted.add(Student(Int(student) % (size + 3)), amount) }
    found = revise(Sheet.of(bytes, patch), shifted)
    expect (found is none) == students.all(student => shifted.of(student) == 0)
    revision = found else continue
    if revision.is_patch {
      patch = revision.part.bytes
    } else {
      (bytes, patch) = (revision.part.bytes, [])
    }

    patch_count += Int(revision.is_patch)
    if repacks {
      (bytes, patch) =
        (sheet.pack(students, tie_bits, Sheet.of(bytes, patch).watched_outcome()), [])
    }

    after =
      Outcome.of(List.filled_by(size, i => before.incoming[i] + shifted.of(students[i])), tie_bits)
    revised = Sheet.of(bytes, patch).outcome()
    expect (revised.incoming, revised.surprises) == (after.incoming, after.surprises)
    expect revised.totals == after.totals and revised.watch is none
    for (student, amount) in revision.shifts { shifted.add(student, amount) }
    (was, now) = (before.changes(), after.changes())
    for i, student in students {
      expect before.incoming[i] + was[i] + shifted.of(student) == after.incoming[i] + now[i]
    }

    before = after
  }

  patch_count
}

test "a revision is the same as rating afresh" (size: u8, seed: u64, moves: List<(u16, i8)>) {
  _ = check_revisions(size, seed, [moves], false)
}

fn small_moves(seed: u64, group_count: Int) -> List<List<(u16, i8)>> {
  var rng = random.new(seed)
  List.filled_by(group_count, _ => {
    List.filled_by(1 << rng.below(5), _ => (u16(rng.below(1 << 16)), i8(rng.below(5) - 2)))
  })
}

test "a series of patches is the same as rating afresh" (
  seed: u64,
  last: List<(u16, i8)>,
  repacks: Bool,
) {
  _ = check_revisions(1024 + Int(seed % 1000), seed, small_moves(seed, 5) + [last], repacks)
}

test "patching a contest with several bands is the same as rating afresh" {
  groups = small_moves(1, 6) + [[(1, -90), (5000, 1), (8200, 127)]]
  expect check_revisions(2 * band_size + 20, 7, groups, each(false, true)) >= 6
}

// The ratings are so far apart that the field is listed, and not counted.
fn sparse_contest() -> (List<Student>, List<u8>, Outcome) {
  tie_bits = ties.of(List.filled_by(1100, i => u32(i / 3)))
  incoming = List.filled_by(1100, i => Rating(if i == 0 { 12_000 } else { 1800 - i / 2 }))
  (List.filled_by(1100, i => Student(i)), tie_bits, Outcome.of(incoming, tie_bits))
}

fn one_shifted(student: Student, amount: i32) -> Marks {
  var shifted = Marks.new(1100)
  shifted.set(student, amount)
  shifted
}

test "a contest with a runaway favorite is patched" {
  (students, tie_bits, before) = sparse_contest()
  bytes = sheet.pack(students, tie_bits, before)
  revision = revise(Sheet.of(bytes, []), one_shifted(500, 1)) else panic("an entrant has shifted")
  expect revision.is_patch

  var incoming = copy before.incoming
  incoming[500] += 1
  expect Sheet.of(bytes, revision.part.bytes).outcome().surprises
    == Outcome.of(incoming, tie_bits).surprises
}

test "an entrant who is marked but hasn't shifted changes nothing" {
  (students, tie_bits, outcome) = sparse_contest()
  expect revise(Sheet.of(sheet.pack(students, tie_bits, outcome), []), one_shifted(7, 0)) is none
}

test "a watch that's out of order is damage, and so are ties past the last entrant" {
  (students, tie_bits, first) = sparse_contest()
  var outcome = copy first, watch = copy (first.watch else panic("it's large enough")).value
  watch.fragile = [curve.fragile_at(9), curve.fragile_at(each(8, 9))]
  outcome.watch = Box.of(watch)
  saved = Sheet.of(sheet.pack(students, tie_bits, outcome), [])
  expect revise(saved, one_shifted(7, 1)) fails Unreadable.damaged

  var overlong = copy tie_bits
  overlong[overlong.size - 1] = 0xff
  expect Sheet.of(sheet.pack(students, overlong, first), []) fails Unreadable.damaged
}
