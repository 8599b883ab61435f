// What one thread makes of a piece of the input. The piece may start and end in the middle of a
// line.
part of standings

// About how many lines are looked up together.
const lookup_size = 256
const block_size = 64
const most_lines = lookup_size + block_size

// A plain line is read in words, which may reach this far past its start.
const margin = 32

// Lines are counted from the first one that's whole.
type Piece {
  before: List<u8> = [],  // up to and including the first newline, or everything if there's none
  after: List<u8> = [],   // after the last newline
  places: List<u32> = [],
  students: List<Student> = [],
  headers: List<(Int, Header)> = [],  // Each has the index of its first entry.
  strangers: List<Int> = [],          // The entries whose students aren't on the roster yet.
  stranger_names: Names = Names.new(),
  headless_line: Int? = none,  // The first entry's line, if no header comes before it.
  line_count: Int = 0,
  mistake: BadLine? = none,  // the first, though what's above may go on past it
}

// The entries of some lines, while their students are looked up.
type Lookup {
  ends: [Int; most_lines] = [0; most_lines],  // where each line's newline is
  size: Size = 0,
  places: [u32; most_lines] = [0; most_lines],
  probes: [Probe; most_lines] = [Probe {}; most_lines],
  spans: [(Int, Int); most_lines] = [(0, 0); most_lines],  // where each name is
}

fn Piece.parse(text: [u8], roster: Roster) -> Piece {
  start = 1 + (text.find('\n') else return Piece { before: text })
  var piece = Piece { before: text[..start] }
  end = piece.add_lines(text, start, roster)
  piece.after = text[end..]
  piece
}

// Returns where the last whole line ends.
simd fn Piece.add_lines(edit self, text: [u8], first: Size, roster: Roster) -> Size {
  var lookup = Lookup {}, doubts = List<Int>(), start = first
  @places.reserve(text.size / 16)
  @students.reserve(text.size / 16)
  while @mistake is none {
    count = find_line_ends(text, start, edit lookup.ends)
    if count == 0 { break }
    lookup.size = 0
    var line = lookup.add_plain_lines(text, start, 0, count, roster)
    if line > 0 { @note_entry(@line_count + 1) }
    while line < count {
      line_start = if line == 0 { start } else { lookup.ends[line - 1] + 1 }
      @add_line(text, line_start, line, edit lookup, roster) catch mistake {
        @mistake = BadLine { line: @line_count + line + 1, mistake }
        break
      }

      next = lookup.add_plain_lines(text, lookup.ends[line] + 1, line + 1, count, roster)
      if next > line + 1 { @note_entry(@line_count + line + 2) }
      line = next
    }

    @add_entries(text, lookup, count, roster, edit doubts)
    start = lookup.ends[count - 1] + 1
    @line_count += count
  }

  start
}

// Finds the next newlines, and returns how many. That's at least `lookup_size` if there are enough.
inline fn find_line_ends(text: [u8], start: Size, edit ends: [Int; most_lines]) -> Int {
  var count = 0, at = start
  while count < lookup_size and at + block_size <= text.size {
    block = text[at..at + block_size]
    var newlines = masks.bitmask_x64(k => block[k] == '\n')
    found = newlines.count_ones()

    // A branch for each newline would be mispredicted, so it takes six whether or not they're
    // there.
    for k in 0..6 {
      ends[count + k] = at + newlines.trailing_zeros()
      newlines &= newlines -% 1
    }

    for k in 6..found {
      ends[count + k] = at + newlines.trailing_zeros()
      newlines &= newlines -% 1
    }

    count += found
    at += block_size
  }

  while count < lookup_size and text[at..].find('\n') is some(offset) {
    ends[count] = at + offset
    count += 1
    at += offset + 1
  }

  count
}

// The hot loop. It takes lines that have up to seven digits, one space or tab and a name, and
// returns the first that doesn't. The name's characters are checked later, if it isn't on the
// roster.
simd fn Lookup.add_plain_lines(
  edit self,
  text: [u8],
  first_start: Size,
  first: Size,
  count: Size,
  roster: Roster,
) -> Size {
  var start = first_start, size = @size, line = first
  while line < count and start + margin <= text.size {
    window = text[start..start + margin]
    values = window.load_le64(0) ^ 0x3030_3030_3030_3030
    others = (values | (values +% 0x7676_7676_7676_7676)) & 0x8080_8080_8080_8080
    digits = (others | (1 << 63)).trailing_zeros() / 8
    if digits == 0 or window[digits] is not ' ' | '\t' { break }
    place = decimal(values <<% (64 - 8 * digits))

    newline = @ends[line]
    (name_start, name_end) = (start + digits + 1, newline - Int(text[newline - 1] == '\r'))
    if place == 0 or window[digits + 1] <= ' ' or text[name_end - 1] <= ' ' { break }
    probe = if name_end - name_start < names.cell_size {
      roster.probe_cell(Cell.starting(window[digits + 1..], name_end - name_start))
    } else {
      roster.probe(text[name_start..name_end])
    }

    roster.prefetch(probe)
    (@places[size], @probes[size], @spans[size]) = (place, probe, (name_start, name_end))
    (start, size, line) = (newline + 1, size + 1, line + 1)
  }

  @size = size
  line
}

// The number whose eight digits are these bytes, with the first in the lowest.
inline fn decimal(digits: u64) -> u32 {
  pairs = ((digits *% (10 * 256 + 1)) >> 8) & 0x00ff_00ff_00ff_00ff
  fours = ((pairs *% (100 * 65_536 + 1)) >> 16) & 0x0000_ffff_0000_ffff
  u32((fours *% ((10_000 << 32) + 1)) >> 32)
}

// Takes a line of any kind.
fn Piece.add_line(
  edit self,
  text: [u8],
  start: Size,
  index: Size,
  edit lookup: Lookup,
  roster: Roster,
) {
  whole = text[start..lookup.ends[index]]
  unpadded = whole.trim_end()
  line = unpadded.trim_start()
  if line.is_empty() { return }
  if line[0] == '#' {
    // What follows a CR may look like more lines in an editor.
    if whole[..whole.size - 1].has('\r') { fail Mistake.bad_comment }
    return
  }

  (word, rest) = first_word(line)
  if word == "contest".bytes {
    (day, name) = first_word(rest)
    date = Date.parse(day) else fail Mistake.bad_header
    if name.is_empty() { fail Mistake.bad_header }
    if not is_name(name) { fail Mistake.bad_name }
    header = Header { line: @line_count + index + 1, name: name.utf8_lossy(), date }
    @headers.push((@places.size + lookup.size, header))
    return
  }

  number = word.parse_digits(10) else fail Mistake.bad_entry
  place = u32.of(number) else fail Mistake.bad_entry
  if place == 0 or rest.is_empty() { fail Mistake.bad_entry }
  @note_entry(@line_count + index + 1)
  end = start + unpadded.size
  lookup.places[lookup.size] = place
  lookup.probes[lookup.size] = roster.probe(rest)
  lookup.spans[lookup.size] = (end - rest.size, end)
  roster.prefetch(lookup.probes[lookup.size])
  lookup.size += 1
}

fn Piece.note_entry(edit self, line: Int) {
  if @headers.is_empty() and @headless_line is none { @headless_line = line }
}

// Only names that were checked get on the roster, so it's just the others that need it.
fn Piece.add_entries(
  edit self,
  text: [u8],
  lookup: Lookup,
  line_count: Size,
  roster: Roster,
  edit doubts: List<Int>,
) {
  first = @students.size
  @places.extend(lookup.places[..lookup.size])
  @students.grow_by(lookup.size, 0)
  doubts.clear()
  roster.find_most(lookup.probes[..lookup.size], edit @students[first..], edit doubts)
  for k in doubts {
    (start, end) = lookup.spans[k]
    name = text[start..end]
    if roster.find_probed(name, lookup.probes[k]) is some(known) {
      @students[first + k] = known
    } else if is_name(name) {
      @strangers.push(first + k)
      @stranger_names.push(name)
    } else {
      index = lookup.ends[..line_count].partition_point(newline => newline < start)
      @mistake = BadLine { line: @line_count + index + 1, mistake: :bad_name }
      return
    }
  }
}

inline fn first_word(line: [u8]) -> ([u8], [u8]) {
  end = line.find_in_or_end(gap)
  (line[..end], line[line.skip(end, gap)..])
}

inline fn is_name(name: [u8]) -> Bool {
  name.skip(0, printable) == name.size
    or (name.utf8() is some(text) and not text.chars.any(c => c.is_unsafe_to_print()))
}
