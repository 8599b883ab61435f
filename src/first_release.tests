const day = Date { year: 2024, month: 1, day: 6 }

data DrawnEntry { place: u8, student: Student, incoming: i16, outgoing: i16 }

// What the first release wrote.
fn packed(contest: Contest, lines: [DrawnEntry]) -> ContestV1 {
  var entries = List<u8>()
  places = contest.places()
  for i, student in contest.students {
    leb128.put(edit entries, u64(2 * Int(student) + Int(i > 0 and places[i] == places[i - 1])))
    leb128.put_zigzag(edit entries, lines[i].incoming)
    leb128.put_zigzag(edit entries, Int(lines[i].outgoing) - lines[i].incoming)
  }

  ContestV1 { name: contest.name, date: contest.date, entries }
}

test "a first release's contest unpacks as it was" (lines: List<DrawnEntry>) {
  entries = lines.map(line => Entry { place: line.place % 4, student: line.student })
  contest = Contest.of("round", day, entries)
  record = packed(contest, lines).unpack(1 << 32) else panic("it's well formed")
  expect record.contest == contest
  expect record.outcome.incoming == lines.map(line => Rating(line.incoming))
  expect record.outcome.changes() == lines.map(line => Rating(line.outgoing) - line.incoming)
}

test "any bytes are refused as a first release's contest, or give students who exist" (
  entries: List<u8>,
) {
  unpacked = ContestV1 { name: "round", date: day, entries }.unpack(9)
  expect unpacked is not some(record) or record.contest.students.all(student => student < 9)
}

fn is_accepted(entries: [u8]) -> Bool {
  ContestV1 { name: "round", date: day, entries }.unpack(9) is not none
}

test is_accepted {
  [16, 0, 0]                            => true
  [18, 0, 0]                            => false
  [16, 0]                               => false
  [16, 0xfe, 0xff, 0xff, 0xff, 0x0f, 2] => false
}
