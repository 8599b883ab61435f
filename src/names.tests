// Names that are short and long, and often agree for many bytes.
fn name_of(drawn: [u8]) -> Text {
  drawn.first_items(5).map(n => if n % 4 == 0 { "student" } else { "{n % 4}" }).join("")
}

test "names are kept, picked and ordered as in a plain list" (drawn: List<List<u8>>) {
  plain = drawn.map(parts => name_of(parts))
  names = Names.of(plain)
  expect List.filled_by(names.size(), k => names.name(k).utf8_lossy()) == plain

  picked = names.pick(names.order())
  expect List.filled_by(picked.size(), k => picked.name(k).utf8_lossy()) == plain.sorted()
}

test "a cell is the same whatever follows the name" {
  text = "abcdefghijklmnopqrstuvwxyz".bytes
  for size in 0..cell_size { expect Cell.of(text[..size]) == Cell.starting(text, size) }
  expect Cell.of(text[..cell_size]) is none and Cell.of("a") != Cell.of("a\u{0}")
}
