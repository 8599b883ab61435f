test "a column of any width reads back" (drawn: List<u32>, least: i32, bits: u8, size: u8) {
  mask = u32((1 << (bits % 33)) - 1)
  values = List.filled_by(3 * Int(size), i => {
    least +% i32.wrap(((drawn.get(i % 40) else 1) *% u32(i * i + 1)) & mask)
  })

  var bytes: List<u8> = [9], at = 1
  put(edit bytes, values)
  column = Column.read(bytes, edit at, values.size) else panic("it was just written")
  expect at == bytes.size and column.signed() == values
  expect column.unsigned() == values.map(value => u32.wrap(value))
  expect List.filled_by(values.size, k => i32.wrap(column.bits_at(k))) == values

  (low, high) = column.bounds()
  expect values.all(value => low <= value <= high)
  expect column.find([(least, 7)])
    == List.filled_by(values.size, k => (k, i32(7))).filter(it => values[it.0] == least)
}

test "ratings take the bits that their range needs" {
  var bytes = List<u8>()
  put(edit bytes, List.filled_by(4096, i => i32(1000 + i % 1024)))
  expect bytes.size == header_size + 4096 * 10 / 8
}

test "any bytes are refused as a column, or give as many numbers as were asked for" (
  bytes: List<u8>,
  width: u8,
  size: u8,
) {
  var at = 0
  padded = concat([[0, 0, 0, 0, width % 40], bytes.repeat(8)])
  expect Column.read(padded, edit at, size) is not some(column) or column.signed().size == size
}
