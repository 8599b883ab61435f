import system { FakeStdin }

// Each contest as "DATE NAME: STUDENT=HALF_PLACES ...".
fn described(contests: [Contest], roster: Roster) -> List<Text> {
  contests.map(contest => {
    var text = "{contest.date} {contest.name}:"
    for i, student in contest.students {
      text.add(" {roster.names.name(student).utf8_lossy()}={contest.places()[i]}")
    }

    text
  })
}

// Parses the text in batches of that many lines, and pieces of that many bytes.
fn parsed(text: [u8], batch_lines: Int = 1000, piece_size: Size = 1000) -> List<Text> {
  var roster = Roster.new(0), parser = Parser {}
  for batch in text.split_inclusive('\n').chunks(batch_lines) {
    parser.add(batch.flat_map(line => copy line), edit roster, piece_size)
  }

  described(parser.finish(roster), roster)
}

fn from_stdin(text: Str) -> List<Text> {
  standings = with Stdin = FakeStdin.new(text) { read_all(io.stdin(), 0) }
  described(standings.contests, standings.roster)
}

const sample = "# Two rounds\n\ncontest 2024-02-01  Round 2\r\n 2\tZoë K \r\n1 ann\r\n"
  + "contest 2024-01-01 void\ncontest 2024-01-06 r1\n7 bob\n7 ann\n9 contest"

test "it reads the same contests wherever the text is split" {
  expect parsed(sample, each(1, 2, 3, 100), each(0, 9, 30, 1000)) == [
    "2024-02-01 Round 2: ann=2 Zoë K=4",
    "2024-01-01 void:",
    "2024-01-06 r1: bob=3 ann=3 contest=6",
  ]
}

test "a mistake is reported with its line, wherever the text is split" {
  (text, line, mistake) = each(
    ("contest 2023-02-29 b", 4, Mistake.bad_header),
    ("contest 2024-02-29", 4, Mistake.bad_header),
    ("contest 2024-02-29 b\u{1b}[2J", 4, Mistake.bad_name),
    ("0 bob", 4, Mistake.bad_entry),
    ("-1 bob", 4, Mistake.bad_entry),
    ("4294967296 bob", 4, Mistake.bad_entry),
    ("99999999999999999999 bob", 4, Mistake.bad_entry),
    ("bob 2", 4, Mistake.bad_entry),
    ("2\nnonsense", 4, Mistake.bad_entry),
    ("2 bob\t350", 4, Mistake.bad_name),
    ("2 bob\ncontest 2024-02-29 a", 5, Mistake.repeated_contest),
    ("2 bob\n3 ann", 2, Mistake.repeated_student),
  )

  _ = parsed("\ncontest 2024-01-01 a\n1 ann\n{text}\n", each(1, 100), each(0, 1000)) catch bad {
    expect (bad.line, bad.mistake) == (line, mistake)
    return
  }

  panic("it was accepted")
}

test "entries need a contest, and names have to be UTF-8" {
  expect parsed("\n\n1 ann\n", each(1, 100)) fails BadLine { line: 3, mistake: :no_contest, .. }
  expect parsed(concat(["contest 2024-01-01 a\n1 ", [0xff]])) fails BadLine {
    line: 2,
    mistake: :bad_name,
    ..,
  }
}

test "a byte-order mark is skipped, and empty input has no contests" {
  expect from_stdin("\u{feff}contest 2024-01-01 a\n1 ann") == ["2024-01-01 a: ann=2"]
  expect from_stdin("").is_empty()
}

test "a line may be longer than a batch" {
  comment = "#".repeat(batch_bytes + 100_000)
  expect from_stdin("{comment}\ncontest 2024-01-01 a\n{comment}\n1 ann\n")
    == ["2024-01-01 a: ann=2"]
}
