// A list of 32-bit numbers, in as few bits each as their range needs.
//
// It has the least of them and the width, and then how far each is above the least. Those go in
// rows of 16, and each lane has 32-bit words of its own, so that a row is unpacked in one vector.
// Any that don't fill a row come last, in full.
import masks

const lanes = 16
const word_size = 4 * lanes
const header_size = 5

type Width = Int where 0 <= it <= 32

pub type Column { pub readonly size: Size, least: u32, width: Width, words: [u8], rest: [u8] }

pub simd fn put(edit out: List<u8>, values: [i32]) { pack(edit out, values, value => value) }

pub simd fn put_unsigned(edit out: List<u8>, values: [u32]) {
  pack(edit out, values, value => i32.wrap(value))
}

inline fn pack<T: Plain>(edit out: List<u8>, values: [T], signed: fn(T) -> i32) {
  var least = if values.is_empty() { 0 } else { signed(values[0]) }, greatest = least
  for value in values {
    (least, greatest) = (min(least, signed(value)), max(greatest, signed(value)))
  }

  width = (Int(greatest) - least).bit_width()
  out.put_le32(u32.wrap(least))
  out.push(u8(width))

  rows = values.size / lanes
  var at = out.size, word = [u32(0); lanes], used = 0
  out.grow_by(words_size(rows, width), 0)
  for number in 0..rows {
    given = values.chunk(number, lanes)
    var row = [u32(0); lanes]
    for k in 0..lanes { row[k] = u32.wrap(signed(given[k]) -% least) }
    for k in 0..lanes { word[k] |= row[k] <<% (used & 31) }
    if used + width >= 32 {
      store(edit out[at..at + word_size], word)
      for k in 0..lanes { word[k] = (row[k] >> 1) >> (31 - (used & 31)) }
      at += word_size
    }

    used = (used + width) & 31
  }

  if used > 0 { store(edit out[at..at + word_size], word) }
  out.put_le32s(values[rows * lanes..], value => u32.wrap(signed(value)))
}

inline fn store(edit bytes: [u8], word: [u32; lanes]) {
  require bytes.size == word_size

  for k in 0..lanes { bytes.store_le32(4 * k, word[k]) }
}

fn words_size(rows: Size, width: Int) -> Int { (rows * width).ceil_div(32) * word_size }

// Finds the column of that size at `at`, and moves past it. Returns none if it's malformed.
pub fn Column.read(bytes: [u8], edit at: Int, size: Size) -> Column? {
  from bytes

  least = try bytes.le32(at)
  width = try Width.of(try bytes.get(at + 4))
  middle = at + header_size + words_size(size / lanes, width)
  words = try bytes.slice(at + header_size, middle)
  at = middle + 4 * (size % lanes)
  Column { size, least, width, words, rest: try bytes.slice(middle, at) }
}

pub simd fn Column.signed(self) -> List<i32> { @unpacked(bits => i32.wrap(bits)) }

pub simd fn Column.unsigned(self) -> List<u32> { @unpacked(bits => bits) }

inline fn Column.unpacked<T: Plain>(self, of_bits: fn(u32) -> T) -> List<T> {
  var values = List<T>()
  values.reserve_exact(@size)
  for number in 0..@size / lanes {
    bits = @row(number)
    var row = [of_bits(0); lanes]
    for k in 0..lanes { row[k] = of_bits(bits[k]) }
    values.extend(row)
  }

  for at in 0..@rest.size by 4 { values.push(of_bits(@rest.load_le32(at))) }
  values
}

inline fn Column.row(self, number: Size) -> [u32; lanes] {
  var row = [@least; lanes]
  if @width == 0 { return row }
  bit = number * @width
  (low, high) =
    (@words.chunk(bit >> 5, word_size), @words.chunk((bit + @width - 1) >> 5, word_size))
  for k in 0..lanes {
    row[k] = @joined(low.load_le32(4 * k), high.load_le32(4 * k), bit)
  }

  row
}

// The number that starts at that bit of a lane, given the words that it starts and ends in.
inline fn Column.joined(self, low: u32, high: u32, bit: Size) -> u32 {
  (((low >> (bit & 31)) | (high <<% (-bit & 31))) & @mask()) +% @least
}

inline fn Column.mask(self) -> u32 { u32((1 << @width) - 1) }

pub inline fn Column.bits_at(self, index: Size) -> u32 {
  if index >= @size / lanes * lanes { return @rest.load_le32(4 * (index % lanes)) }
  if @width == 0 { return @least }
  (bit, lane) = (index / lanes * @width, 4 * (index % lanes))
  low = @words.load_le32((bit >> 5) * word_size + lane)
  @joined(low, @words.load_le32(((bit + @width - 1) >> 5) * word_size + lane), bit)
}

// A range that has all of a signed column's numbers.
pub fn Column.bounds(self) -> (i32, i32) {
  least = i32.wrap(@least)
  (least, i32(min(Int(least) + @mask(), i32.max_value())))
}

// Takes pairs of a signed number and a label. Returns the index and the label of each that it has.
pub simd fn Column.find(self, wanted: [(i32, i32)]) -> List<(Int, i32)> {
  var found = List<(Int, i32)>()
  for number in 0..@size / lanes {
    row = @row(number)
    for (value, label) in wanted {
      var matches = masks.bitmask_x16(k => row[k] == u32.wrap(value))
      while matches != 0 {
        found.push((number * lanes + matches.trailing_zeros(), label))
        matches &= matches - 1
      }
    }
  }

  for index in @size / lanes * lanes..@size {
    for (value, label) in wanted {
      if @bits_at(index) == u32.wrap(value) { found.push((index, label)) }
    }
  }

  found
}

// How many numbers go through each pass of `find_in_set` together.
const block_size = 8 * lanes

// The indexes of the numbers whose bits are set in `set`. Returns none unless all are below
// `limit`.
pub simd fn Column.find_in_set(self, set: [u32], limit: Size) -> List<Int>? {
  require limit <= 32 * set.size

  var found = List<Int>(), numbers = [u32(0); block_size], words = [u32(0); block_size]
  var offsets = [u32(0); block_size], greatest = [u32(0); lanes]
  (rows, last_word) = (@size / lanes, u32.wrap(max(set.size - 1, 0)))
  if set.is_empty() and @size > 0 { return none }
  for first in 0..rows by block_size / lanes {
    count = min(block_size / lanes, rows - first)
    for ahead in 0..count * @width by 32 { @words.prefetch(((first + 32) * @width + ahead) * 2) }
    for r in 0..count {
      row = @row(first + r)
      for k in 0..lanes {
        greatest[k] = max(greatest[k], row[k])
        (numbers[r * lanes + k], offsets[r * lanes + k]) = (row[k], min(row[k] / 32, last_word))
      }
    }

    for r in 0..count {
      for k in 0..lanes { words[r * lanes + k] = set[offsets[r * lanes + k]] }
    }

    for r in 0..count {
      var matches =
        masks.bitmask_x16(k => (words[r * lanes + k] >> (numbers[r * lanes + k] % 32)) & 1 != 0)
      while matches != 0 {
        found.push((first + r) * lanes + matches.trailing_zeros())
        matches &= matches - 1
      }
    }
  }

  if rows > 0 and greatest.any(number => number >= limit) { return none }
  for index in rows * lanes..@size {
    number = @bits_at(index)
    if number >= limit { return none }
    if (set[number / 32] >> (number % 32)) & 1 != 0 { found.push(index) }
  }

  found
}
