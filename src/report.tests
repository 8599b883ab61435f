test "a list of several parts is in the order of ratings, and then of names" {
  plain = List.filled_by(2 * lines_per_part + 5, i => "s{i * 7919 % 10_007}")
  latest = List.filled_by(plain.size, i => Rating(i * i % 101 - 20))
  names = Names.of(plain)
  rows = List.filled_by(plain.size, i => (-latest[i], copy plain[i])).sorted()
  expect ratings(names, names.order(), latest).flatten().utf8_lossy()
    == rows.map(row => "{row.1}\t{-row.0}\n").join("")
}
