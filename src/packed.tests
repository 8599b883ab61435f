const day = Date { year: 2024, month: 1, day: 6 }

data Line { place: u8, student: Student, incoming: i16, outgoing: i16 }

test "a rated contest unpacks as it was" (lines: List<Line>) {
  entries = lines.map(line => Entry { place: line.place % 4, student: line.student })
  outcome = Outcome {
    incoming: lines.map(line => Rating(line.incoming)),
    outgoing: lines.map(line => Rating(line.outgoing)),
  }

  record = Record.rated(Contest.of("round", day, entries), outcome)
  expect Packed.of(record).unpack(1 << 32) == record
}

test "any bytes are refused, or give students who exist" (entries: List<u8>) {
  unpacked = Packed { name: "round", date: day, entries }.unpack(9)
  expect unpacked is not some(record) or record.contest.students.all(student => student < 9)
}

fn is_accepted(entries: [u8]) -> Bool {
  Packed { name: "round", date: day, entries }.unpack(9) is not none
}

test is_accepted {
  [16, 0, 0]                            => true
  [18, 0, 0]                            => false
  [16, 0]                               => false
  [16, 0xfe, 0xff, 0xff, 0xff, 0x0f, 2] => false
}
