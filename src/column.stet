// A list of 32-bit numbers, in as few bits each as their range needs.
//
// It has the least of them and the width, and then how far each is above the least. Those go in
// rows of 16, and each lane has 32-bit words of its own, so that a row is unpacked in one vector.
// Any that don't fill a row come last, in full.
import masks
import ./bits

const lanes = 16
const word_size = 4 * lanes
const header_size = 5

type Width = Int where 0 <= it <= 32

pub type Column { pub readonly size: Size, least: u32, width: Width, words: [u8], rest: [u8] }
  claim @words.size == (@size / lanes * @width).ceil_div(32) * word_size
    and @rest.size == 4 * (@size % lanes)

// The number at this index. Each way of reading a column is proved to agree with it.
pub spec fn Column.at(self, index: Int) -> u32 {
  opaque

  if index < 0 { return 0 }
  if index >= @size / lanes * lanes { return @rest.le32(4 * (index % lanes)) else 0 }
  if @width == 0 { return @least }
  (bit, lane) = (index / lanes * @width, 4 * (index % lanes))
  low = @words.le32((bit >> 5) * word_size + lane) else 0
  high = @words.le32(((bit + @width - 1) >> 5) * word_size + lane) else 0
  @number_in(low, high, bit % 32)
}

spec fn Column.number_in(self, low: u32, high: u32, offset: Int) -> u32 {
  opaque

  (((low >> (offset & 31)) | (high <<% (-offset & 31))) & u32.wrap((1 << @width) - 1)) +% @least
}

pub spec fn Column.signed_at(self, index: Int) -> i32 { i32.wrap(@at(index)) }

pub simd fn put(edit out: List<u8>, values: [i32]) { pack(edit out, values, value => value) }

pub simd fn put_unsigned(edit out: List<u8>, values: [u32]) {
  pack(edit out, values, value => i32.wrap(value))
}

inline fn pack<T: Plain>(edit out: List<u8>, values: [T], signed: fn(T) -> i32) {
  var least = if values.is_empty() { 0 } else { signed(values[0]) }, greatest = least
  for value in values {
    (least, greatest) = (min(least, signed(value)), max(greatest, signed(value)))
  }

  width = (Int(greatest) - least).bit_width()
  out.put_le32(u32.wrap(least))
  out.push(u8(width))

  rows = values.size / lanes
  var at = out.size, word = [u32(0); lanes], used = 0
  out.grow_by(words_size(rows, width), 0)
  for number in 0..rows {
    given = values.chunk(number, lanes)
    var row = [u32(0); lanes]
    for k in 0..lanes { row[k] = u32.wrap(signed(given[k]) -% least) }
    for k in 0..lanes { word[k] |= row[k] <<% (used & 31) }
    if used + width >= 32 {
      store(edit out[at..at + word_size], word)
      for k in 0..lanes { word[k] = (row[k] >> 1) >> (31 - (used & 31)) }
      at += word_size
    }

    used = (used + width) & 31
  }

  if used > 0 { store(edit out[at..at + word_size], word) }
  out.put_le32s(values[rows * lanes..], value => u32.wrap(signed(value)))
}

inline fn store(edit bytes: [u8], word: [u32; lanes]) {
  require bytes.size == word_size

  for k in 0..lanes { bytes.store_le32(4 * k, word[k]) }
}

fn words_size(rows: Size, width: Int) -> Int { (rows * width).ceil_div(32) * word_size }

// Finds the column of that size at `at`, and moves past it. Returns none if it's malformed.
pub fn Column.read(bytes: [u8], edit at: Int, size: Size) -> Column? {
  from bytes
  claim if result is some(column) { column.size == size }

  least = try bytes.le32(at)
  width = try Width.of(try bytes.get(at + 4))
  middle = at + header_size + words_size(size / lanes, width)
  words = try bytes.slice(at + header_size, middle)
  at = middle + 4 * (size % lanes)
  Column { size, least, width, words, rest: try bytes.slice(middle, at) }
}

pub simd fn Column.signed(self) -> List<i32> {
  claim result.size == @size and every index in 0..@size { result[index] == @signed_at(index) }

  @unpacked(number => i32.wrap(number))
}

pub simd fn Column.unsigned(self) -> List<u32> {
  claim result.size == @size and every index in 0..@size { result[index] == @at(index) }

  @unpacked(number => number)
}

inline fn Column.unpacked<T: Plain>(self, of_bits: fn(u32) -> T) -> List<T> {
  claim result.size == @size
    and every index in 0..@size { identical(result[index], of_bits(@at(index))) }

  var values = List<T>()
  values.reserve_exact(@size)
  for number in 0..@size / lanes {
    numbers = @row(number)
    var row = [of_bits(0); lanes]
    for k in 0..lanes { row[k] = of_bits(numbers[k]) }
    values.extend(row)
  }

  for k in 0..@size % lanes {
    invariant values.size == @size / lanes * lanes + k
    invariant every index in 0..values.size { identical(values[index], of_bits(@at(index))) }

    values.push(of_bits(@rest.load_le32(4 * k)))
  }

  values
}

inline fn Column.row(self, number: Size) -> [u32; lanes] {
  proved require number < @size / lanes
  claim every k in 0..lanes { result[k] == @at(number * lanes + k) }

  var row = [@least; lanes]
  if @width == 0 { return row }
  bit = number * @width
  (low, high) =
    (@words.chunk(bit >> 5, word_size), @words.chunk((bit + @width - 1) >> 5, word_size))
  for k in 0..lanes {
    row[k] = @joined(low.load_le32(4 * k), high.load_le32(4 * k), bit)
  }

  row
}

// The number that starts at that bit of a lane, given the words that it starts and ends in.
inline fn Column.joined(self, low: u32, high: u32, bit: Size) -> u32 {
  claim result == @number_in(low, high, bit % 32)

  (((low >> (bit & 31)) | (high <<% (-bit & 31))) & @mask()) +% @least
}

inline fn Column.mask(self) -> u32 { u32((1 << @width) - 1) }

pub inline fn Column.bits_at(self, index: Size) -> u32 {
  claim result == @at(index)

  if index >= @size / lanes * lanes { return @rest.load_le32(4 * (index % lanes)) }
  if @width == 0 { return @least }
  (bit, lane) = (index / lanes * @width, 4 * (index % lanes))
  low = @words.load_le32((bit >> 5) * word_size + lane)
  @joined(low, @words.load_le32(((bit + @width - 1) >> 5) * word_size + lane), bit)
}

// A range that has all of a signed column's numbers.
pub fn Column.bounds(self) -> (i32, i32) {
  claim every index in 0..@size { result.0 <= @signed_at(index) <= result.1 }

  var least = i32.wrap(@least)
  var greatest = i32.of(Int(least) + @mask()) else return (i32.min_value(), i32.max_value())
  prove every index in 0..@size / lanes * lanes { least <= @signed_at(index) <= greatest }

  for index in @size / lanes * lanes..@size {
    number = i32.wrap(@bits_at(index))
    (least, greatest) = (min(least, number), max(greatest, number))
  }

  (least, greatest)
}

// Takes pairs of a signed number and a label. Returns the index and the label of each that it has.
pub simd fn Column.find(self, wanted: [(i32, i32)]) -> List<(Int, i32)> {
  proved require wanted.all_distinct(pair => pair.0)
  claim @has_found(result, wanted, index => index < @size)

  var found = List<(Int, i32)>()
  for number in 0..@size / lanes {
    row = @row(number)
    spec start = number * lanes
    for w, (value, label) in wanted {
      invariant @has_found(
        found,
        wanted,
        index => index < start or (index < start + lanes and @is_wanted(index, wanted[..w])),
      )

      var matches = masks.bitmask_x16(k => row[k] == u32.wrap(value))
      while matches != 0 {
        invariant every k in 0..64 {
          if has_bit(matches, k) { k < lanes and @signed_at(start + k) == value }
        }

        invariant @has_found(found, wanted, index => {
          index < start
            or (index < start + lanes
              and (@is_wanted(index, wanted[..w])
                or (@signed_at(index) == value and not has_bit(matches, index - start))))
        })

        found.push((number * lanes + matches.trailing_zeros(), label))
        matches &= matches - 1
      }
    }
  }

  for index in @size / lanes * lanes..@size {
    invariant @has_found(found, wanted, other => other < index)

    for w, (value, label) in wanted {
      invariant @has_found(
        found,
        wanted,
        other => other < index or (other == index and @is_wanted(index, wanted[..w])),
      )

      if @bits_at(index) == u32.wrap(value) { found.push((index, label)) }
    }
  }

  found
}

pub spec fn Column.is_wanted(self, index: Int, wanted: [(i32, i32)]) -> Bool {
  any pair in wanted { pair.0 == @signed_at(index) }
}

// Whether `found` has each wanted number once, with its label, among the indexes that are done.
pub spec fn Column.has_found(
  self,
  found: [(Int, i32)],
  wanted: [(i32, i32)],
  is_done: fn(Int) -> Bool,
) -> Bool {
  found.all_distinct(it => it.0)
    and (every it in found {
      0 <= it.0 and is_done(it.0) and wanted.has((@signed_at(it.0), it.1))
    })
    and every index in 0..@size {
      if is_done(index) and @is_wanted(index, wanted) {
        any it in found { it.0 == index }
      }
    }
}

// How many numbers go through each pass of `find_in_set` together.
const block_size = 8 * lanes

// The indexes of the numbers whose bits are set in `set`. Returns none unless all are below
// `limit`.
pub simd fn Column.find_in_set(self, set: [u32], limit: Size) -> List<Int>? {
  require limit <= 32 * set.size
  claim if result is some(indexes) { @lists_members(indexes, set, @size) }

  var found = List<Int>(), numbers = [u32(0); block_size], words = [u32(0); block_size]
  var offsets = [u32(0); block_size], greatest = [u32(0); lanes]
  (rows, last_word) = (@size / lanes, u32(max(set.size - 1, 0)))
  if set.is_empty() and @size > 0 { return none }
  for block in 0..rows.ceil_div(block_size / lanes) {
    invariant if greatest.all(it => it < limit) {
      @lists_members(found, set, min(block * block_size, rows * lanes))
    }

    first = block * (block_size / lanes)
    count = min(block_size / lanes, rows - first)
    spec earlier = greatest
    for ahead in 0..count * @width by 32 { @words.prefetch(((first + 32) * @width + ahead) * 2) }
    for r in 0..count {
      row = @row(first + r)
      for k in 0..lanes {
        invariant every j in 0..lanes { earlier[j] <= greatest[j] }
        invariant every i in 0..r * lanes + k {
          numbers[i] == @at(first * lanes + i)
            and numbers[i] <= greatest[i % lanes]
            and offsets[i] == min(numbers[i] / 32, last_word)
        }

        greatest[k] = max(greatest[k], row[k])
        (numbers[r * lanes + k], offsets[r * lanes + k]) = (row[k], min(row[k] / 32, last_word))
      }
    }

    for r in 0..count {
      for k in 0..lanes {
        invariant every i in 0..r * lanes + k {
          offsets[i] < set.size and words[i] == set[offsets[i]]
        }

        words[r * lanes + k] = set[offsets[r * lanes + k]]
      }
    }

    spec is_in_range = greatest.all(it => it < limit)

    for r in 0..count {
      invariant if is_in_range { @lists_members(found, set, (first + r) * lanes) }

      matches =
        masks.bitmask_x16(k => (words[r * lanes + k] >> (numbers[r * lanes + k] % 32)) & 1 != 0)

      add_indexes(edit found, (first + r) * lanes, matches)
    }
  }

  if rows > 0 and greatest.any(number => number >= limit) { return none }
  for index in rows * lanes..@size {
    number = @bits_at(index)
    if number >= limit { return none }
    if (set[number / 32] >> (number % 32)) & 1 != 0 { found.push(index) }
  }

  found
}

pub spec fn is_member(set: [u32], number: Int) -> Bool {
  opaque

  claim if result { 0 <= number < 32 * set.size }

  0 <= number < 32 * set.size and (set[number / 32] >> (number % 32)) & 1 != 0
}

// Whether these are just the indexes before `end` whose numbers are in the set, in order.
pub spec fn Column.lists_members(self, indexes: [Int], set: [u32], end: Int) -> Bool {
  bits.rise(indexes)
    and (every index in indexes { 0 <= index < end and is_member(set, @at(index)) })
    and every index in 0..end {
      if is_member(set, @at(index)) { indexes.has(index) }
    }
}

// Adds `start + k` for each bit k of the mask.
inline fn add_indexes(edit found: List<Int>, start: Int, mask: u16) {
  claim if bits.rise(old found) and (old found).all(index => index < start) { bits.rise(found) }
  claim every index in old found { found.has(index) }
  claim every index in found {
    (old found).has(index) or (index < start + lanes and has_bit(mask, index - start))
  }

  claim every index in start..start + lanes {
    if has_bit(mask, index - start) { found.has(index) }
  }

  var rest = mask
  spec var done = 0
  while rest != 0 {
    invariant 0 <= done <= lanes
      and every k in 0..64 { has_bit(rest, k) == (k >= done and has_bit(mask, k)) }

    invariant every index in found {
      (old found).has(index) or (index < start + done and has_bit(mask, index - start))
    }

    invariant every index in start..start + done {
      if has_bit(mask, index - start) { found.has(index) }
    }

    found.push(start + rest.trailing_zeros())
    spec done = rest.trailing_zeros() + 1
    rest &= rest - 1
  }
}
