// A contest's places, in a bit for each entrant, which is set if they tied with the one before.
import masks
import ./curve { HalfPlaces }

// For each byte, how far into it each entrant's tie starts, and how far the next one does.
const elsewhere: u8 = 8
const own_starts: List<[u8; 8]> = tabulate(byte_own_start)
const next_starts: List<[u8; 8]> = tabulate(byte_next_start)

// There's always a clear bit after the last entrant's.
pub fn byte_count(entrants: Size) -> Size { entrants / 8 + 1 }

// Takes the entrants' places, in order.
pub simd fn of(places: [u32]) -> List<u8> {
  var ties = List<u8>.filled(byte_count(places.size), 0), at = 1
  while at < places.size {
    if at % 16 == 0 and at + 16 <= places.size {
      run = places[at - 1..at + 16]
      ties.store_le16(at / 8, masks.bitmask_x16(k => run[k] == run[k + 1]))
      at += 16
    } else {
      ties[at / 8] |= u8(places[at - 1] == places[at]) << (at % 8)
      at += 1
    }
  }

  ties
}

// The places of the entrants from `start`, which is a multiple of 8, up to `end`.
pub simd fn places(ties: [u8], start: Size, end: Size) -> List<HalfPlaces> {
  require start % 8 == 0, start <= end, end / 8 < ties.size

  (first, last) = (start / 8, end.ceil_div(8))
  var places = List<HalfPlaces>.filled(8 * (last - first), 0)

  // A place is the sum of its tie's first place and its last. Both are less than 2^31.
  var begun = u32(last_start(ties[..first]))
  for at in first..last {
    edit eight = places.chunk(at - first, 8)
    (base, starts) = (u32.wrap(8 * at), own_starts[ties[at]])
    for k in 0..8 {
      eight[k] = if starts[k] == elsewhere { begun } else { base +% starts[k] }
    }

    begun = if starts[7] == elsewhere { begun } else { base +% starts[7] }
  }

  var ended = u32(8 * last + first_start(ties[last..]))
  for at in reverse first..last {
    edit eight = places.chunk(at - first, 8)
    (base, starts) = (u32.wrap(8 * at), next_starts[ties[at]])
    for k in 0..8 {
      eight[k] = eight[k] +% 1 +% if starts[k] == elsewhere { ended } else { base +% starts[k] }
    }

    ended = if ties[at] == 0xff { ended } else { base +% u32((~ties[at]).trailing_zeros()) }
  }

  places.truncate(end - start)
  places
}

// The places of the entrants at these indexes, which rise.
pub fn places_at(ties: [u8], indexes: [Size]) -> List<HalfPlaces> {
  var end = 0, place: HalfPlaces = 0
  indexes.map(index => {
    if index >= end {
      (at, k) = (index / 8, index % 8)
      (own, next) = (own_starts[ties[at]][k], next_starts[ties[at]][k])
      start = if own == elsewhere { last_start(ties[..at]) } else { 8 * at + own }
      end = if next == elsewhere {
        8 * (at + 1) + first_start(ties[at + 1..])
      } else {
        8 * at + next
      }

      place = HalfPlaces(start + 1 + end)
    }

    place
  })
}

fn last_start(ties: [u8]) -> Int {
  at = ties.find_last_where(byte => byte != 0xff) else return 0
  8 * at + 7 - (~ties[at]).leading_zeros()
}

fn first_start(ties: [u8]) -> Int {
  at = ties.find_where(byte => byte != 0xff) else return 0
  8 * at + (~ties[at]).trailing_zeros()
}

fn tabulate(start: fn(u8, Int) -> u8) -> List<[u8; 8]> {
  List.filled_by(256, byte => {
    var row = [u8(0); 8]
    for k in 0..8 { row[k] = start(u8(byte), k) }
    row
  })
}

fn byte_own_start(byte: u8, k: Int) -> u8 {
  for bit in reverse 0..=k {
    if (byte >> bit) & 1 == 0 { return u8(bit) }
  }

  elsewhere
}

fn byte_next_start(byte: u8, k: Int) -> u8 {
  for bit in k + 1..8 {
    if (byte >> bit) & 1 == 0 { return u8(bit) }
  }

  elsewhere
}
