// A contest's places, in a bit for each entrant, which is set if they tied with the one before.
part proofs/ties

import masks
import ./bits
import ./curve { HalfPlaces }

// For each byte, how far into it each entrant's tie starts, and how far the next one does.
const elsewhere: u8 = 8
const tables = Tables.new()

type Tables { own_starts: List<[u8; 8]>, next_starts: List<[u8; 8]> }
  claim @own_starts.size == 256 and @next_starts.size == 256
  claim every byte: u8 {
    every k in 0..8 {
      is_own_start(byte, k, @own_starts[byte][k]) and is_next_start(byte, k, @next_starts[byte][k])
    }
  }

// An entrant's place is the sum of their tie's first place and its last.
pub spec fn place_at(ties: [u8], index: Int) -> Int {
  tie_start(ties, index) + 1 + next_start(ties, index + 1)
}

// The index of the first entrant in this one's tie.
pub spec fn tie_start(ties: [u8], index: Int) -> Int {
  claim 0 <= result <= max(index, 0)

  if index > 0 and bits.is_set(ties, index) { tie_start(ties, index - 1) } else { max(index, 0) }
}

// The first index from this one on at which a tie starts.
pub spec fn next_start(ties: [u8], index: Int) -> Int {
  claim index <= result <= max(index, 8 * ties.size)
  decreases 8 * ties.size - index

  if bits.is_set(ties, index) { next_start(ties, index + 1) } else { index }
}

// There's always a bit after the last entrant's. Those past the end are clear, and so is the first.
pub fn byte_count(entrants: Size) -> Size { entrants / 8 + 1 }

// Whether these can be the ties of that many entrants.
pub fn are_for(ties: [u8], entrants: Size) -> Bool {
  claim result == fit(ties, entrants)

  ties.size == byte_count(entrants)
    and ties[0] & 1 == 0
    and ties[entrants / 8] >> (entrants % 8) == 0
}

pub spec fn fit(ties: [u8], entrants: Int) -> Bool {
  entrants >= 0
    and ties.size == entrants / 8 + 1
    and not bits.is_set(ties, 0)
    and every i in entrants..8 * ties.size { not bits.is_set(ties, i) }
}

// Whether a bit is set just where a place is the same as the one before.
pub spec fn are_of(ties: [u8], places: [u32]) -> Bool {
  ties.size == places.size / 8 + 1 and every i in 0..8 * ties.size {
    bits.is_set(ties, i) == (0 < i < places.size and places[i - 1] == places[i])
  }
}

// Takes the entrants' places, in order.
pub simd fn of(places: [u32]) -> List<u8> {
  claim are_of(result, places)

  var ties = List<u8>.filled(byte_count(places.size), 0), at = 1
  while at < places.size {
    invariant every i in 0..8 * ties.size {
      bits.is_set(ties, i) == (0 < i < at and places[i - 1] == places[i])
    }

    if at % 16 == 0 and at + 16 <= places.size {
      run = places[at - 1..at + 16]
      tied = masks.bitmask_x16(k => run[k] == run[k + 1])
      ties.store_le16(at / 8, tied)
      at += 16
    } else {
      ties[at / 8] |= u8(places[at - 1] == places[at]) << (at % 8)
      at += 1
    }
  }

  ties
}

// The places of the entrants from `start`, which is a multiple of 8, up to `end`.
pub simd fn places(ties: [u8], start: Size, end: Size) -> List<HalfPlaces> {
  require start % 8 == 0, start <= end, end / 8 < ties.size, ties.size < 1 << 28
  claim result.size == end - start
  claim every i in 0..end - start { result[i] == place_at(ties, start + i) }

  (first, last) = (start / 8, end.ceil_div(8))
  var places = List<HalfPlaces>.filled(8 * (last - first), 0)

  var begun = u32(last_start(ties, first))
  for at in first..last {
    invariant places.size == 8 * (last - first) and begun == tie_start(ties, 8 * at - 1)
    invariant every i in 0..8 * (at - first) { places[i] == tie_start(ties, start + i) }

    prove every k in 0..8 {
      tie_start(ties, 8 * at + k)
        == if tables.own_starts[ties[at]][k] == elsewhere {
          begun
        } else {
          8 * at + tables.own_starts[ties[at]][k]
        }
    } by {
      own_start_is_right(ties, at, k, tables.own_starts[ties[at]][k])
    }

    edit eight = places.chunk(at - first, 8)
    (base, starts) = (u32.wrap(8 * at), tables.own_starts[ties[at]])
    for k in 0..8 {
      eight[k] = if starts[k] == elsewhere { begun } else { base +% starts[k] }
    }

    begun = if starts[7] == elsewhere { begun } else { base +% starts[7] }
  }

  var ended = u32(first_start(ties, last))
  for at in reverse first..last {
    invariant places.size == 8 * (last - first) and ended == next_start(ties, 8 * at)
    invariant every i in 0..8 * (at - first) { places[i] == tie_start(ties, start + i) }
    invariant every i in 8 * (at - first)..places.size { places[i] == place_at(ties, start + i) }

    prove every k in 0..8 {
      next_start(ties, 8 * at + k + 1)
        == if tables.next_starts[ties[at]][k] == elsewhere {
          ended
        } else {
          8 * at + tables.next_starts[ties[at]][k]
        }
    } by {
      next_start_is_right(ties, at, k, tables.next_starts[ties[at]][k])
    }

    proof first_clear_bit(ties, at)
    edit eight = places.chunk(at - first, 8)
    (base, starts) = (u32.wrap(8 * at), tables.next_starts[ties[at]])
    for k in 0..8 {
      eight[k] = eight[k] +% 1 +% if starts[k] == elsewhere { ended } else { base +% starts[k] }
    }

    ended = if ties[at] == 0xff { ended } else { base +% u32((~ties[at]).trailing_zeros()) }
  }

  places.truncate(end - start)
  places
}

// The places of the entrants at these indexes, which rise.
pub fn places_at(ties: [u8], indexes: [Size]) -> List<HalfPlaces> {
  claim result.size == indexes.size
  claim if indexes.is_sorted() {
    every k in 0..indexes.size { result[k] == place_at(ties, indexes[k]) }
  }

  var places = List<HalfPlaces>.filled(indexes.size, 0), end = 0, place: HalfPlaces = 0
  for done, index in indexes {
    invariant if indexes.is_sorted() {
      every k in 0..done { places[k] == place_at(ties, indexes[k]) }
    }

    invariant if done == 0 {
      end == 0
    } else if indexes.is_sorted() {
      place == place_at(ties, indexes[done - 1]) and end == next_start(ties, indexes[done - 1] + 1)
    }

    proof if done > 0 and indexes[done - 1] <= index < next_start(ties, indexes[done - 1] + 1) {
      same_tie(ties, indexes[done - 1], index)
    }

    if index >= end {
      (at, k) = (index / 8, index % 8)
      (own, next) = (tables.own_starts[ties[at]][k], tables.next_starts[ties[at]][k])
      proof own_start_is_right(ties, at, k, own)
      proof next_start_is_right(ties, at, k, next)
      start = if own == elsewhere { last_start(ties, at) } else { 8 * at + own }
      end = if next == elsewhere { first_start(ties, at + 1) } else { 8 * at + next }
      place = HalfPlaces(start + 1 + end)
    }

    places[done] = place
  }

  places
}

// Each entrant's place as it's published: 1, plus the number of entrants before their tie.
pub fn whole_places(ties: [u8], entrants: Size) -> List<u32> {
  claim result.size == entrants and every i in 0..entrants { result[i] == 1 + tie_start(ties, i) }

  var places = List<u32>.filled(entrants, 0), place: u32 = 1
  for at in 0..entrants {
    invariant places.size == entrants and place == 1 + tie_start(ties, at - 1)

    if (ties[at / 8] >> (at % 8)) & 1 == 0 { place = u32(at + 1) }
    places[at] = place
  }

  places
}

// Where the last tie starts that begins before this byte.
fn last_start(ties: [u8], end: Size) -> Int {
  proved require end <= ties.size
  claim result == tie_start(ties, 8 * end - 1)

  for at in reverse 0..end {
    proof last_clear_bit(ties, at)
    if ties[at] != 0xff { return 8 * at + 7 - (~ties[at]).leading_zeros() }
  }

  0
}

// Where the first tie starts that begins in this byte or a later one.
fn first_start(ties: [u8], start: Size) -> Int {
  proved require start <= ties.size
  claim result == next_start(ties, 8 * start)

  for at in start..ties.size {
    proof first_clear_bit(ties, at)
    if ties[at] != 0xff { return 8 * at + (~ties[at]).trailing_zeros() }
  }

  8 * ties.size
}

fn Tables.new() -> Tables {
  var own_starts = List.filled(256, [u8(0); 8]), next_starts = List.filled(256, [u8(0); 8])
  for byte in 0..256 {
    for k in 0..8 {
      own_starts[byte][k] = byte_own_start(u8(byte), k)
      next_starts[byte][k] = byte_next_start(u8(byte), k)
    }
  }

  Tables { own_starts, next_starts }
}

fn byte_own_start(byte: u8, k: Int) -> u8 {
  require 0 <= k < 8
  claim is_own_start(byte, k, result)

  for bit in reverse 0..k + 1 {
    if (byte >> bit) & 1 == 0 { return u8(bit) }
  }

  elsewhere
}

fn byte_next_start(byte: u8, k: Int) -> u8 {
  require 0 <= k < 8
  claim is_next_start(byte, k, result)

  for bit in k + 1..8 {
    if (byte >> bit) & 1 == 0 { return u8(bit) }
  }

  elsewhere
}
