import random
import system { FakeDisk, FakeStdin }
import ./contest { Entry }

// Each contest as "DATE NAME: STUDENT=HALF_PLACES ...".
fn described(standings: Standings) -> List<Text> {
  standings.contests.map(contest => {
    var text = "{contest.date} {contest.name}:"
    for i, student in contest.students {
      text.add(" {standings.names.name(student).utf8_lossy()}={contest.places()[i]}")
    }

    text
  })
}

// Parses the text in batches of that many lines, and pieces of that many bytes.
fn parsed(text: [u8], batch_lines: Int = 1000, piece_size: Size = 1000) -> List<Text> {
  var parser = Parser { roster: Roster.new(0) }
  for batch in text.split_inclusive('\n').chunks(batch_lines) {
    parser.add_text(batch.flat_map(line => copy line), piece_size)
  }

  described(parser.finish())
}

fn from_stdin(text: Str) -> List<Text> {
  standings = with Stdin = FakeStdin.new(text) { read_all(io.stdin(), 0) }
  described(standings)
}

const sample = "# Two rounds\n\ncontest 2024-02-01  Round 2\r\n 2\tZoë K \r\n1 ann\r\n"
  + "contest 2024-01-01 void\ncontest 2024-01-06 r1\n7 bob\n7 ann\n9 contest"

test "the parser reads the same contests wherever the text is split" {
  expect parsed(sample, each(1, 2, 3, 100), each(1, 9, 30, 1000)) == [
    "2024-02-01 Round 2: ann=2 Zoë K=4",
    "2024-01-01 void:",
    "2024-01-06 r1: bob=3 ann=3 contest=6",
  ]
}

test "a mistake is reported with its line, wherever the text is split" {
  (text, line, mistake) = each(
    ("contest 2023-02-29 b", 4, Mistake.bad_header),
    ("contest 2024-02-29", 4, Mistake.bad_header),
    ("contest 2024-02-29 b\u{1b}[2J", 4, Mistake.bad_name),
    ("# note\r2 bob", 4, Mistake.bad_comment),
    ("# note\r ", 4, Mistake.bad_comment),
    ("#\r\r", 4, Mistake.bad_comment),
    ("\r# note", 4, Mistake.bad_comment),
    ("# note\r\n0 bob", 5, Mistake.bad_entry),
    ("0 bob", 4, Mistake.bad_entry),
    ("-1 bob", 4, Mistake.bad_entry),
    ("4294967296 bob", 4, Mistake.bad_entry),
    ("99999999999999999999 bob", 4, Mistake.bad_entry),
    ("bob 2", 4, Mistake.bad_entry),
    ("2\nnonsense", 4, Mistake.bad_entry),
    ("2 bob\t350", 4, Mistake.bad_name),
    ("2 bob\ncontest 2024-02-29 a", 5, Mistake.repeated_contest),
    ("2 bob\n3 ann", 2, Mistake.repeated_student),
  )

  _ = parsed("\ncontest 2024-01-01 a\n1 ann\n{text}\n", each(1, 100), each(1, 1000)) catch bad {
    expect (bad.line, bad.mistake) == (line, mistake)
    return
  }

  panic("it was accepted")
}

test "entries need a contest, and names have to be UTF-8" {
  expect parsed("\n\n1 ann\n", each(1, 100)) fails BadLine { line: 3, mistake: :no_contest, .. }
  expect parsed(concat(["contest 2024-01-01 a\n1 ", [0xff]])) fails BadLine {
    line: 2,
    mistake: :bad_name,
    ..,
  }
}

test "a byte-order mark is skipped, and empty input has no contests" {
  expect from_stdin("\u{feff}contest 2024-01-01 a\n1 ann") == ["2024-01-01 a: ann=2"]
  expect from_stdin("").is_empty()
}

test "a line may be longer than a batch" {
  comment = "#".repeat(batch_bytes + 100_000)
  expect from_stdin("{comment}\ncontest 2024-01-01 a\n{comment}\n1 ann\n")
    == ["2024-01-01 a: ann=2"]
}

test "a large file is read as a stream is" with Fs, Disk, FileInfo, FileControl = FakeDisk.new() {
  comment = "#".repeat(batch_bytes - 40)
  text = "{each("", byte_order_mark)}contest 2024-01-01 a\n{comment}\n2 zoë\n{sample}"
  Fs.files["standings"] = copy text.bytes
  expect described(read("standings", 0)) == from_stdin(text)
}

// The plain version, which takes a line at a time.
fn plainly_parsed(text: [u8]) -> List<Text> {
  var headers = List<Header>(), entries = List<List<Entry>>(), students = List<Text>()
  for index, padded in text.split('\n').list() {
    line = index + 1
    is_comment = padded.trim().starts_with("#")
    if is_comment and padded.find('\r') is some(at) and at != padded.size - 1 {
      fail BadLine { line, mistake: :bad_comment }
    }

    if padded.trim().is_empty() or is_comment { continue }
    (word, rest) = plain_first_word(padded.trim())
    if word == "contest".bytes {
      (day, title) = plain_first_word(rest)
      date = Date.parse(day) else fail BadLine { line, mistake: :bad_header }
      if title.is_empty() { fail BadLine { line, mistake: :bad_header } }
      name = plain_name(title, line)
      if headers.any(it => it.name == name) {
        fail BadLine { line, mistake: :repeated_contest, name }
      }

      headers.push(Header { line, name, date })
      entries.push([])
      continue
    }

    place = word.parse_digits(10) else 0
    if not (1 <= place < 1 << 32) or rest.is_empty() { fail BadLine { line, mistake: :bad_entry } }
    name = plain_name(rest, line)
    edit latest = entries.last() else fail BadLine { line, mistake: :no_contest }
    students.push_unique(name)
    latest.push(Entry { place: u32(place), student: Student(students.find(name) else 0) })
  }

  contests = List.filled_by(headers.size, k => {
    for i, entry in entries[k] {
      if entries[k][..i].any(earlier => earlier.student == entry.student) {
        name = students[entry.student]
        fail BadLine { line: headers[k].line, mistake: :repeated_student, name }
      }
    }

    Contest.of(headers[k].name, headers[k].date, entries[k])
  })

  described(Standings { contests, names: Names.of(students) })
}

fn plain_first_word(line: [u8]) -> ([u8], [u8]) {
  end = line.find_where(byte => byte is ' ' | '\t') else line.size
  (line[..end], line[end..].trim_start_chars(ascii_set(" \t")))
}

fn plain_name(bytes: [u8], line: Int) -> Text {
  name = bytes.utf8() else fail BadLine { line, mistake: :bad_name }
  if name.chars.any(c => c.is_unsafe_to_print()) { fail BadLine { line, mistake: :bad_name } }
  name
}

// Most lines are right, so that a mistake is often far into the text.
fn any_line(edit rng: random.Rng) -> Text {
  if rng.below(12) == 0 { return "contest 2024-01-01 round {rng.below(300)}" }
  place = pick(edit rng, ["{1 + rng.below(9)}", "9999999", "10000000", "007"], ["0", "", "1x", "٣"])
  gap = pick(edit rng, [" ", " ", " ", "\t", "  "], ["", " \r"])
  name = pick(
    edit rng,
    ["s", "zoë K", "thirteen bytes", "a rather longer name"],
    ["a\tb", "\u{7f}", "\u{85}"],
  )
  end = pick(
    edit rng,
    ["", "", "", "\r", " ", " \r", "\n", "\n# note", "\n# note\r"],
    ["\u{0}", "\r\r", "\u{b}", "\n# note\r1 s"],
  )
  "{pick(edit rng, ["", "", "", " "], ["-"])}{place}{gap}{name}{rng.below(150)}{end}"
}

fn pick(edit rng: random.Rng, usual: [Text], rare: [Text]) -> Text {
  choices = if rng.below(400) == 0 { rare } else { usual }
  choices[rng.below(choices.size)]
}

test "the parser gives the plain version's contests or mistake" (
  seed: u64,
  size: u8,
  piece_size: u16,
) {
  var rng = random.new(seed), text = if seed % 8 == 0 { "" } else { "contest 2024-01-01 first\n" }
  for _ in 0..size { text.add("{any_line(edit rng)}\n") }
  expected = plainly_parsed(text) catch bad { ["{bad}"] }
  found = parsed(text, 1 + rng.below(300), 1 + Int(piece_size) % 5000) catch bad { ["{bad}"] }
  expect found == expected
}

// Whether the parser takes a CR for a line's end or not, it mustn't pass over what follows one.
table Ending | text: Str {
  lf         | "\n"
  cr_lf      | "\r\n"
  cr         | "\r"
  cr_space   | "\r "
  lf_cr      | "\n\r"
}

type LineKind = header | entry | comment | indented_comment | blank

test "no line is lost in silence, however the lines end" (
  lines: List<(LineKind, Ending)>,
  piece_size: u8,
) {
  var text = "contest 2024-01-01 first\n", with_lf = copy text
  for k, (kind, ending) in lines {
    line = match kind {
      :header => "contest 2024-01-01 round {k}"
      :entry => "{1 + k} s{k}"
      :comment => "# note"
      :indented_comment => " \t#"
      :blank => ""
    }

    text.add("{line}{ending.text}")
    with_lf.add("{line}\n")
  }

  found = parsed(text, 1000, 1 + Int(piece_size)) catch _ {
    expect lines.any(line => line.1 is not :lf | :cr_lf)
    return
  }

  expect found == parsed(with_lf)
}

fn check_contest_name(name: Str) {
  found = parsed("contest 2024-01-01 {name}\n") catch _ { [] }
  expect is_contest_name(name) == (found == ["2024-01-01 {name}:"])
}

test "a contest's name is one that's read back exactly" (name: Text) { check_contest_name(name) }

test "a contest's name with an odd character anywhere is accepted just when it's read back exactly" {
  odd = each(
    "",
    " ",
    "\t",
    "\r",
    "\n",
    "\u{b}",
    "\u{c}",
    "\u{7f}",
    "\u{85}",
    "\u{a0}",
    "\u{2028}",
    "\u{202e}",
    "\u{3000}",
    "\u{feff}",
    "#",
    "é",
  )
  check_contest_name(each(odd, "{odd}Cup", "Spring{odd}{odd}Cup", "Cup{odd}"))
}

test "a repeated student is found among numbers that are far apart" {
  expect first_repeated([9, 4_000_000, 7, 4_000_000, 9]) == 4_000_000
  expect first_repeated([9, 4_000_000, 7]) is none
}
