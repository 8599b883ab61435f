test "a student stands as the newest patch that has them says, or else as their page does" (
  paged: u8,
  is_large: Bool,
  patches: List<List<(u8, i16)>>,
  wanted: List<u8>,
) {
  step = if is_large { 20 } else { 1 }
  paged_count = step * Int(paged)
  var plain = List.filled_by(paged_count, k => StudentRating {
    rating: Rating(k % 77),
    contest_count: u32(k % 5),
  })

  pages = plain.chunks(page_size)
    .map(page => pack_page(page.map(it => it.rating), page.map(it => it.contest_count)))
  var latest = Latest { paged_count, pages, patches: [] }
  plain.grow_to(256 * step, StudentRating {})
  for lines in patches {
    var patch = List<u8>()
    for (number, value) in Map.of_pairs(lines).entry_list().map(it => (it.key, it.value)).sorted() {
      plain[step * number] = StudentRating { rating: value, contest_count: number }
      add_line(edit patch, Student(step * number), plain[step * number])
    }

    latest.patches.push(patch)
  }

  students = Set.of(wanted).keys().sorted().map(number => Student(step * number))
  expect latest.of(students) == students.map(student => plain[student])
  expect latest.of(directory.everyone(plain.size)) == plain
}
