// Why the tables and the scans find where each tie starts, and what that says about places.
part of ties

spec fn are_all_set(byte: u8, from: Int, to: Int) -> Bool {
  every bit in from..to { has_bit(byte, bit) }
}

spec fn is_own_start(byte: u8, k: Int, start: Int) -> Bool {
  if start == elsewhere { return are_all_set(byte, 0, k + 1) }
  0 <= start <= k and not has_bit(byte, start) and are_all_set(byte, start + 1, k + 1)
}

spec fn is_next_start(byte: u8, k: Int, start: Int) -> Bool {
  if start == elsewhere { return are_all_set(byte, k + 1, 8) }
  k < start < 8 and not has_bit(byte, start) and are_all_set(byte, k + 1, start)
}

// Both searches pass over a run of set bits.
proof fn run_is_skipped(ties: [u8], from: Int, to: Int) {
  require 0 <= from <= to, every i in from..to { bits.is_set(ties, i) }
  claim tie_start(ties, to - 1) == tie_start(ties, from - 1)
  claim next_start(ties, from) == next_start(ties, to)
  decreases to - from

  if from < to { run_is_skipped(ties, from, to - 1) }
}

proof fn own_start_is_right(ties: [u8], at: Int, k: Int, start: Int) {
  require 0 <= at < ties.size, 0 <= k < 8, is_own_start(ties[at], k, start)
  claim tie_start(ties, 8 * at + k)
    == if start == elsewhere { tie_start(ties, 8 * at - 1) } else { 8 * at + start }

  run_is_skipped(ties, if start == elsewhere { 8 * at } else { 8 * at + start + 1 }, 8 * at + k + 1)
}

proof fn next_start_is_right(ties: [u8], at: Int, k: Int, start: Int) {
  require 0 <= at < ties.size, -1 <= k < 8, is_next_start(ties[at], k, start)
  claim next_start(ties, 8 * at + k + 1)
    == if start == elsewhere { next_start(ties, 8 * at + 8) } else { 8 * at + start }

  run_is_skipped(ties, 8 * at + k + 1, 8 * at + start)
}

proof fn first_clear_bit(ties: [u8], at: Int) {
  require 0 <= at < ties.size
  claim next_start(ties, 8 * at)
    == if ties[at] == 0xff {
      next_start(ties, 8 * at + 8)
    } else {
      8 * at + (~ties[at]).trailing_zeros()
    }

  next_start_is_right(ties, at, -1, if ties[at] == 0xff { 8 } else { (~ties[at]).trailing_zeros() })
}

proof fn last_clear_bit(ties: [u8], at: Int) {
  require 0 <= at < ties.size
  claim tie_start(ties, 8 * at + 7)
    == if ties[at] == 0xff {
      tie_start(ties, 8 * at - 1)
    } else {
      8 * at + 7 - (~ties[at]).leading_zeros()
    }

  own_start_is_right(
    ties,
    at,
    7,
    if ties[at] == 0xff { 8 } else { 7 - (~ties[at]).leading_zeros() },
  )
}

// The bits inside a tie are set, and those at its two ends aren't.
pub proof fn tie_is_a_run(ties: [u8], index: Int) {
  require index >= 0
  claim tie_start(ties, index) == 0 or not bits.is_set(ties, tie_start(ties, index))
  claim not bits.is_set(ties, next_start(ties, index + 1))
  claim every i in tie_start(ties, index) + 1..next_start(ties, index + 1) { bits.is_set(ties, i) }

  run_from(ties, index + 1)
}

proof fn run_from(ties: [u8], index: Int) {
  claim not bits.is_set(ties, next_start(ties, index))
  claim every i in index..next_start(ties, index) { bits.is_set(ties, i) }
  decreases 8 * ties.size - index

  if bits.is_set(ties, index) { run_from(ties, index + 1) }
}

pub proof fn same_tie(ties: [u8], index: Int, later: Int) {
  require 0 <= index <= later < next_start(ties, index + 1)
  claim tie_start(ties, later) == tie_start(ties, index)
  claim next_start(ties, later + 1) == next_start(ties, index + 1)

  run_from(ties, index + 1)
}

pub proof fn tie_ends_in_time(ties: [u8], entrants: Int, index: Int) {
  require fit(ties, entrants), 0 <= index < entrants
  claim next_start(ties, index + 1) <= entrants and 2 <= place_at(ties, index) <= 2 * entrants
}

// However the judge numbered the places, an entrant's depends only on who is ahead and who is
// level.
pub proof fn place_counts_rivals(ties: [u8], places: [u32], index: Int) {
  require are_of(ties, places), places.is_sorted(), 0 <= index < places.size
  claim place_at(ties, index)
    == places.count(it => it < places[index]) + 1 + places.count(it => it <= places[index])

  (start, end, own) = (tie_start(ties, index), next_start(ties, index + 1), places[index])
  tie_is_a_run(ties, index)
  prove every i in start..end { places[i] == places[start] }
  count_of_prefix(places, start, it => it < own)
  count_of_prefix(places, end, it => it <= own)
}

// The place that's published is 1, plus the number of entrants who finished ahead.
pub proof fn whole_place_counts_those_ahead(ties: [u8], places: [u32], index: Int) {
  require are_of(ties, places), places.is_sorted(), 0 <= index < places.size
  claim tie_start(ties, index) == places.count(it => it < places[index])

  (start, end, own) = (tie_start(ties, index), next_start(ties, index + 1), places[index])
  tie_is_a_run(ties, index)
  prove every i in start..end { places[i] == places[start] }
  count_of_prefix(places, start, it => it < own)
}

proof fn count_of_prefix(places: [u32], end: Int, test: fn(u32) -> Bool) {
  require 0 <= end <= places.size, every i in 0..places.size { test(places[i]) == (i < end) }
  claim places.count(test) == end

  if places.size > 0 {
    count_of_prefix(places[..places.size - 1], min(end, places.size - 1), test)
  }
}

// The same places always have the same bits, so it's enough to compare those.
pub proof fn places_decide_bits(a: [u8], b: [u8], entrants: Int) {
  require fit(a, entrants), fit(b, entrants)
  require every i in 0..entrants { place_at(a, i) == place_at(b, i) }
  claim a == b

  prove every i in 1..entrants { bits.is_set(a, i) == bits.is_set(b, i) } by { bit_is_a_tie(a, i) }

  prove every at in 0..a.size { a[at] == b[at] } by {
    bits.of_byte(a, at)
    bits.of_byte(b, at)
    same_bits(a[at], b[at])
  }
}

proof fn bit_is_a_tie(ties: [u8], index: Int) {
  require index > 0
  claim bits.is_set(ties, index) == (place_at(ties, index - 1) == place_at(ties, index))
}

proof fn same_bits(a: u8, b: u8) {
  require every k in 0..8 { has_bit(a, k) == has_bit(b, k) }
  claim a == b by bits
}
