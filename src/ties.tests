// Most ties are short, and some cover whole bytes.
fn ranks_of(tie_sizes: [u8]) -> List<u32> {
  var ranks = List<u32>()
  for rank, size in tie_sizes {
    ranks.grow_by(if size < 200 { 1 + size % 3 } else { size - 200 }, u32(rank))
  }

  ranks
}

test "any stretch of places depends only on who is ahead and who is level" (
  tie_sizes: List<u8>,
  from: u16,
  count: u8,
) {
  ranks = ranks_of(tie_sizes.first_items(30))
  plain =
    ranks.map(own => HalfPlaces(2 * ranks.count(r => r < own) + ranks.count(r => r == own) + 1))
  expect places(of(ranks), 0, ranks.size) == plain

  start = Int(from) % (ranks.size + 1) / 8 * 8
  end = min(start + count, ranks.size)
  expect places(of(ranks), start, end) == plain[start..end]

  indexes = List.filled_by(ranks.size, k => Size(k)).filter(k => k % (1 + count % 9) == 0)
  expect places_at(of(ranks), indexes) == indexes.map(k => plain[k])
}

test are_for {
  [0b0110], 3    => true
  [0b1110], 3    => false
  [0b10_0110], 3 => false
  [0b0111], 3    => false
  [0b0110], 8    => false
}
