// Some are too long for a cell.
fn name_of(number: Int) -> Text {
  if number % 3 == 0 { "a student with the number {number}" } else { "s{number}" }
}

fn find(roster: Roster, name: [u8]) -> Student? { roster.find_probed(name, roster.probe(name)) }

test "a roster numbers names as a plain list does" (numbers: List<u8>, seed: u64) {
  var roster = Roster.new(seed), plain = List<Text>()
  for number in numbers {
    name = name_of(number)
    expect find(roster, name).map(student => Int(student)) == plain.find(name)
    plain.push_unique(name)
    [student, again] = roster.enroll(Names.of([name, name])) else panic("there are two names")
    expect plain[student] == name and roster.names.name(student) == name.bytes and again == student
    expect roster.size() == plain.size
  }
}

test "a batch of lookups finds the same students, or leaves them in doubt" (seed: u64) {
  names = List.filled_by(300, i => name_of(i))
  var roster = Roster.new(seed), students = List<Student>.filled(300, 0), doubts = List<Int>()
  _ = roster.enroll(Names.of(names[..200]))
  roster.find_most(names.map(name => roster.probe(name)), edit students, edit doubts)
  for i, name in names {
    found = if doubts.has(i) { find(roster, name) } else { some(students[i]) }
    expect found == if i < 200 { some(Student(i)) } else { none }
  }

  expect doubts.count(i => i < 200 and i % 3 != 0) < 40
}

test "two names with the same slot and tag are still two students" {
  (known, other) =
    each(("ann", "bob"), (name_of(3), name_of(6)), ("ann", name_of(3)), (name_of(3), "ann"))
  var roster = Roster.new(0)
  _ = roster.enroll(Names.of([known]))
  probe = Probe { ..roster.probe(other), hash: roster.probe(known).hash }
  var students: List<Student> = [0], doubts = List<Int>()
  roster.find_most([probe], edit students, edit doubts)
  expect roster.find_probed(other, probe) is none and doubts == [0]
}
