fn name_of(number: Int) -> Text {
  if number % 5 == 0 { "student {number}, whose name is long" } else { "student {number}" }
}

// It has the students whose numbers are even and less than twice `size`, and then the added ones.
fn check_directory(size: Size, added: [Int], wanted: [Int]) {
  sorted = List.filled_by(size, k => name_of(2 * k)).sorted()
  pages = pack_pages(Names.of(sorted), everyone(size))
  var directory = Directory { size, sorted_count: size, pages }, plain = copy sorted
  for group in Set.of(added).keys().chunks(3) {
    names = group.map(n => if n % 7 == 0 { "{n}" } else { name_of(2 * n + 1) })
    expect directory.extend(Names.of(names)) == plain.size / page_size
    plain.extend(names)
  }

  all = directory.names_of(everyone(plain.size))
  expect List.filled_by(all.size(), k => all.name(k).utf8_lossy()) == plain
  expect directory.order(all).map(student => copy plain[student]) == plain.sorted()

  sought = Set.of(wanted.map(n => name_of(n)) + ["", "7", "student", "z"]).keys()
  expect directory.find(Names.of(sought))
    == sought.map(name => plain.find(name).map(k => Student(k)))
}

test "a directory finds and orders names as a plain list does" (
  size: u8,
  added: List<u8>,
  wanted: List<u8>,
) {
  check_directory(size, added.map(n => Int(n)), wanted.map(n => Int(n)))
}

test "a directory of several pages finds and orders names as a plain list does" {
  check_directory(2 * page_size - each(0, 2), [9000, 3, 7, 50], List.filled_by(900, k => 19 * k))
}
