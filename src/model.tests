// The plain version, written from README.md. It shares no code with the program: it has no
// histograms, no links between contests, no threads and nothing saved. Its only shortcut is to
// remember sums that it has made, so that it can rate contests of thousands.

// A lower place is better, and equal places tie.
pub data Entrant { rating: Int, place: Int }

const unit = 16_777_216

fn chance_to_beat(rating: Int, rival: Int) -> Int {
  exact = F64(unit) / (1.0 + F64(10).pow(F64(rival - rating) / 400.0))
  exact.round().to_int() else panic("a chance is small")
}

// The chance for each lead from -widest_lead to widest_lead.
const widest_lead = 4000
const chances = List.filled_by(2 * widest_lead + 1, k => chance_to_beat(k, widest_lead))

fn expected_place(entrants: [Entrant], rating: Int, edit known: Map<Int, Int>) -> Int {
  if known.get(rating) is some(place) { return place }
  var place = unit / 2
  for rival in entrants {
    lead = rival.rating - rating
    place += if -widest_lead <= lead <= widest_lead {
      chances[widest_lead + lead]
    } else {
      chance_to_beat(lead, 0)
    }
  }

  known[rating] = place
  place
}

// For each entrant, how many finished ahead of them, and how many level, counting themselves.
fn ranks(entrants: [Entrant]) -> List<(Int, Int)> {
  places = entrants.map(own => own.place).sorted()
  entrants.map(own => {
    ahead = places.partition_point(place => place < own.place)
    (ahead, places.partition_point(place => place <= own.place) - ahead)
  })
}

fn performance(
  entrants: [Entrant],
  rating: Int,
  rank: (Int, Int),
  edit known: Map<Int, Int>,
) -> Int {
  (ahead, level) = rank
  place = unit * ahead + unit * (level + 1) / 2
  product = i128(expected_place(entrants, rating, edit known)) * place
  var low = -100_000, high = 100_000
  while high - low > 1 {
    middle = low + (high - low) / 2
    expected = i128(expected_place(entrants, middle, edit known))
    if expected * expected >= product { low = middle } else { high = middle }
  }

  low
}

pub fn new_ratings(entrants: [Entrant]) -> List<Int> {
  var surprises = List<Int>(), known = Map<Int, Int>()
  for i, rank in ranks(entrants) {
    rating = entrants[i].rating
    surprises.push(performance(entrants, rating, rank, edit known) - rating)
  }

  good = surprises.filter(surprise => surprise > 0).sum()
  bad = -surprises.filter(surprise => surprise < 0).sum()
  List.filled_by(entrants.size, i => {
    surprise = surprises[i]
    change = if surprise > 0 and good > bad {
      surprise * bad / good / 2
    } else if surprise < 0 and bad > good {
      surprise * good / bad / 2
    } else {
      surprise / 2
    }

    entrants[i].rating + change
  })
}

// Each line is a place and a student. The dates are days in January 2024.
pub data PlainContest { name: Text, day: Int, lines: List<(Int, Text)> }

// Everything that a contest's result depends on: each student's rating, and who was ahead or level.
pub type Inputs = Map<Text, (Int, Int, Int)>

// The latest ratings, each contest's inputs by its name, and a line for each entrant.
pub type Replayed { ratings: Map<Text, Int>, inputs: Map<Text, Inputs>, lines: List<PlainLine> }

// Replays every contest in date order.
pub fn replayed(contests: [PlainContest]) -> Replayed {
  var ratings = Map<Text, Int>(), inputs = Map<Text, Inputs>(), lines = List<PlainLine>()
  for contest in contests.sorted_by(contest => (contest.day, contest.name[..])) {
    entrants = contest.lines.map(((place, student)) => {
      Entrant { rating: ratings.get(student) else 1500, place }
    })

    after = new_ratings(entrants)
    edit used = inputs.get_or_insert(contest.name, Map())
    for i, (ahead, level) in ranks(entrants) {
      student = contest.lines[i].1
      ratings[student] = after[i]
      used[student] = (entrants[i].rating, ahead, level)
      lines.push(PlainLine {
        day: contest.day,
        contest: contest.name,
        student,
        rank: (0, 1 + ahead),
        ending: "{1 + ahead}\t{entrants[i].rating}\t{after[i]}",
      })
    }
  }

  Replayed { ratings, inputs, lines }
}

// `ending` is the last three columns, and `rank` is where those go in their contest.
pub data PlainLine { day: Int, contest: Text, student: Text, rank: (Int, Int), ending: Text }

pub fn lines_text(lines: [PlainLine]) -> Text {
  lines
    .sorted_by(line => (line.day, copy line.contest.bytes, line.rank, copy line.student.bytes))
    .map(line => "2024-01-{line.day.zero_pad(2)}\t{line.contest}\t{line.student}\t{line.ending}\n")
    .join("")
}

pub fn corrected(contests: [PlainContest], corrections: [PlainContest]) -> List<PlainContest> {
  contests.filter(known => not corrections.any(other => other.name == known.name)) + corrections
}

// A disqualification is a contest's name and a student.
pub data PlainLedger { contests: List<PlainContest>, disqualified: List<(Text, Text)> = [] }

pub data PlainOptions { add: Bool, drop: Bool, reinstate: List<Text> = [] }
pub data Refused { message: Text }

pub fn PlainLedger.lines(self) -> List<PlainLine> {
  replayed(@contests).lines + @disqualified.map(((contest, student)) => {
    day = day_of(@contests, contest)
    PlainLine { day, contest, student, rank: (1, 0), ending: "disqualified\t-\t-" }
  })
}

// What --entries lists, given the lines before and after a correction, and the contests after it.
pub fn entries_text(before: [PlainLine], after: [PlainLine], contests: [PlainContest]) -> Text {
  (known, present) =
    (Set.of(before), Set.of(after.map(line => (copy line.contest, copy line.student))))
  var listed = after.filter(line => not known.has(line))
  for line in before {
    if present.has((line.contest, line.student)) { continue }

    // A contest that has lost its name has kept its date.
    day = contests.first_where(contest => contest.name == line.contest)?.day else line.day
    listed.push(PlainLine { ..line, day, rank: (2, 0), ending: "dropped\t-\t-" })
  }

  lines_text(listed)
}

fn day_of(contests: [PlainContest], name: Str) -> Int {
  (contests.first_where(contest => contest.name == name) else panic("no contest is removed")).day
}

// Returns the lines about the entries that were kept out.
pub fn PlainLedger.correct(edit self, file: [PlainContest], options: PlainOptions) -> Text {
  by_name = file.sorted_by(contest => copy contest.name.bytes)
  for contest in by_name {
    if not options.add and not @contests.any(known => known.name == contest.name) {
      fail Refused { message: "no contest has this name: {contest.name} (--add adds it)" }
    }
  }

  for contest in by_name {
    saved = @contests.first_where(known => known.name == contest.name) else continue
    for student in entrants_of(saved) {
      if not options.drop and not contest.lines.any(line => line.1 == student) {
        fail Refused { message: "{contest.name} would lose {student} (--drop allows it)" }
      }
    }
  }

  lifted = @disqualified.filter(((name, student)) => {
    options.reinstate.has(student)
      and file.any(contest => contest.name == name and entrants_of(contest).has(student))
  })

  for student in options.reinstate.sorted_by(student => copy student.bytes) {
    if not lifted.any(entry => entry.1 == student) {
      fail Refused { message: "nothing to reinstate for {student}" }
    }
  }

  @disqualified.retain(entry => not lifted.has(entry))
  var kept_out = ""
  for contest in by_name {
    for student in entrants_of(contest) {
      if @disqualified.has((contest.name, student)) {
        kept_out.add("kept out of {contest.name}: {student}\n")
      }
    }
  }

  @contests = corrected(@contests, file)
  for edit contest in @contests {
    contest.lines.retain(line => not @disqualified.has((contest.name, line.1)))
  }

  kept_out
}

pub fn PlainLedger.disqualify(edit self, name: Str, removed: [Text]) {
  edit contest = @contests.first_where(known => known.name == name)
    else fail Refused { message: "no contest has this name: {name}" }
  for student in removed {
    if not contest.lines.any(line => line.1 == student) {
      fail Refused { message: "that contest has no entry for {student}" }
    }
  }

  contest.lines.retain(line => not removed.has(line.1))
  for student in removed { @disqualified.push_unique((name, student)) }
}

pub fn PlainLedger.rename(edit self, name: Str, new_name: Str) {
  at = @contests.find_where(known => known.name == name)
    else fail Refused { message: "no contest has this name: {name}" }
  for other, contest in @contests {
    if other != at and contest.name == new_name {
      fail Refused { message: "a contest already has this name: {new_name}" }
    }
  }

  @contests[at].name = new_name
  for edit entry in @disqualified {
    if entry.0 == name { entry.0 = new_name }
  }
}

// They're in the order of their names.
fn entrants_of(contest: PlainContest) -> List<Text> {
  contest.lines.map(line => copy line.1).sorted_by(student => copy student.bytes)
}

// A contest's old name, by its new one.
pub type OldNames = Map<Text, Text>

// How many contests have new standings, or an entrant with a new incoming rating.
pub fn affected_count(before: Replayed, after: Replayed, old_names: OldNames = Map()) -> Int {
  after.inputs.count((name, inputs) => {
    not (before.inputs.get(old_names.get(name) else name) is some(was) and was == inputs)
  })
}

pub fn changes_text(before: Replayed, after: Replayed) -> Text {
  var text = ""
  for student in Set.of(before.ratings.keys() + after.ratings.keys()).keys().sorted() {
    from = before.ratings.get(student).map(rating => "{rating}") else "unrated"
    to = after.ratings.get(student).map(rating => "{rating}") else "unrated"
    if from != to { text.add("{student}\t{from}\t{to}\n") }
  }

  text
}

pub fn Replayed.ratings_text(self) -> Text {
  rows = @ratings.entry_list().sorted_by(row => (-row.value, row.key[..]))
  rows.map(row => "{row.key}\t{row.value}\n").join("")
}

pub fn standings_text(contests: [PlainContest]) -> Text {
  var text = ""
  for contest in contests {
    text.add("contest 2024-01-{contest.day.zero_pad(2)} {contest.name}\n")
    for (place, student) in contest.lines { text.add("{place} {student}\n") }
  }

  text
}

// What tests draw. There are few names, days and places, so that they often coincide.
pub type Few = Int where 1 <= it <= 6
pub data Sketch { name: Few, day: Few, lines: List<(Few, Few)> where it.size <= 6 }
pub type Sketches = List<Sketch> where it.size <= 10

// Some of these differ only after their first eight bytes.
const students: List<Text> = ["zoë", "student-b", "student-", "Ann Lee", "student-a", "7"]

pub fn student_name(number: Few) -> Text { students[number - 1] }

// Leaves out a repeated contest, and a repeated student in a contest.
pub fn contests_of(sketches: [Sketch]) -> List<PlainContest> {
  var contests = List<PlainContest>()
  for sketch in sketches {
    var contest = PlainContest { name: "c{sketch.name}", day: sketch.day, lines: [] }
    for (place, number) in sketch.lines {
      student = student_name(number)
      if not contest.lines.any(line => line.1 == student) { contest.lines.push((place, student)) }
    }

    if not contests.any(other => other.name == contest.name) { contests.push(contest) }
  }

  contests
}
