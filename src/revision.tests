import random

// Revises a contest by each group of moves in turn, and compares that with rating it afresh. With
// `repacks`, each patch is folded into the sheet, as when a ledger is rewritten. Returns how many
// of the revisions were patches.
fn check_revisions(size: Size, seed: u64, groups: [List<(u16, i8)>], repacks: Bool) -> Int {
  var rng = random.new(seed), patch_count = 0
  students = List.filled_by(size, i => Student(size - i))
  tie_bits = ties.of(List.filled_by(size, _ => u32(rng.below(size))).sorted())
  var before =
    Outcome.of(List.filled_by(size, i => Rating(1700 - 500 * i / size + rng.below(400))), tie_bits)
  var bytes = sheet.pack(students, tie_bits, before), patch = List<u8>()
  for moves in groups {
    var shifted = Marks.new(size + 3)
    for (student, amount) in moves { shifted.add(Student(Int(student) % (size + 3)), amount) }
    found = revise(Sheet.of(bytes, patch), shifted)
    expect (found is none) == students.all(student => shifted.of(student) == 0)
    revision = found else continue
    if revision.is_patch {
      patch = revision.part.bytes
    } else {
      (bytes, patch) = (revision.part.bytes, [])
    }

    patch_count += Int(revision.is_patch)
    if repacks {
      (bytes, patch) =
        (sheet.pack(students, tie_bits, Sheet.of(bytes, patch).watched_outcome()), [])
    }

    after =
      Outcome.of(List.filled_by(size, i => before.incoming[i] + shifted.of(students[i])), tie_bits)
    revised = Sheet.of(bytes, patch).outcome()
    expect (revised.incoming, revised.surprises) == (after.incoming, after.surprises)
    expect revised.totals == after.totals and revised.watch is none
    for (student, amount) in revision.shifts { shifted.add(student, amount) }
    (was, now) = (before.changes(), after.changes())
    for i, student in students {
      expect before.incoming[i] + was[i] + shifted.of(student) == after.incoming[i] + now[i]
    }

    before = after
  }

  patch_count
}

test "a revision is the same as rating afresh" (size: u8, seed: u64, moves: List<(u16, i8)>) {
  _ = check_revisions(size, seed, [moves], false)
}

fn small_moves(seed: u64, group_count: Int) -> List<List<(u16, i8)>> {
  var rng = random.new(seed)
  List.filled_by(group_count, _ => {
    List.filled_by(1 << rng.below(5), _ => (u16(rng.below(1 << 16)), i8(rng.below(5) - 2)))
  })
}

test "so is a series of patches" (seed: u64, last: List<(u16, i8)>, repacks: Bool) {
  _ = check_revisions(1024 + Int(seed % 1000), seed, small_moves(seed, 5) + [last], repacks)
}

test "so are those of a contest with several bands" {
  groups = small_moves(1, 6) + [[(1, -90), (5000, 1), (8200, 127)]]
  expect check_revisions(2 * band_size + 20, 7, groups, each(false, true)) >= 6
}
