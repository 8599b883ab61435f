test "it numbers names as a plain list does" (numbers: List<u8>, seed: u64) {
  var roster = Roster.new(seed), plain = List<Text>()
  for number in numbers {
    name = "s{number}"
    expect roster.find(name).map(student => Int(student)) == plain.find(name)
    plain.push_unique(name)
    student = roster.enroll(name)
    expect plain[student] == name and roster.name(student) == name.bytes
    expect roster.size() == plain.size
  }
}

test "a rebuilt roster finds the same students, in batches too" (seed: u64) {
  names = List.filled_by(300, i => "s{i}")
  var roster = Roster.new(0)
  for name in names[..200] { _ = roster.enroll(name) }

  var found = List<Student?>()
  Roster.of_text(roster.text, seed)
    .find_each(names.map(name => name.bytes), student => { found.push(student) })

  expect found == List<Student?>.filled_by(300, i => if i < 200 { Student(i) } else { none })
}

test "two names with the same slot and tag are still two students" {
  var roster = Roster.new(0)
  _ = roster.enroll("ann")
  expect roster.find_hashed("bob", roster.hash("ann")) is none
}
