// How a contest's ties relate to its entries.
part of contest

proof fn places_are_right(entries: [Entry], places: [u32], tie_bits: [u8]) {
  require places == entries.map(entry => entry.place),
    places.is_sorted(),
    ties.are_of(tie_bits, places)
  claim every i, entry in entries {
    ties.place_at(tie_bits, i) == half_place(entries, entry.place)
  } by {
    ties.place_counts_rivals(tie_bits, places, i)
  }
}

proof fn one_tie(contest: Contest, start: Int, end: Int) {
  require 0 <= start < contest.students.size, ties.tie_start(contest.ties, start) == start
  require end == ties.next_start(contest.ties, start + 1)
  claim start < end <= contest.students.size and ties.tie_start(contest.ties, end) == end
  claim every i in start..end { contest.tie_at(i) == contest.students[start..end] }

  ties.tie_is_a_run(contest.ties, start)
}
