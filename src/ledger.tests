import system { FakeDisk }
import ./model { Few, PlainContest, Sketch, Sketches }
import ./roster { Roster }

with Fs, Disk, FileInfo, FileControl = FakeDisk.new()

fn standings_of(plain: [PlainContest]) -> Standings {
  var roster = Roster.new(0)
  contests = plain.map(contest => {
    students = roster.enroll(Names.of(contest.lines.map(line => copy line.1)))
    date = Date.of(2024, 1, contest.day) else panic("it's in January")
    Contest.of_columns(contest.name, date, contest.lines.map(line => u32(line.0)), students)
  })

  Standings { contests, names: roster.into_names() }
}

// Saves a ledger of these contests as L, and returns them.
fn saved(contests: [PlainContest]) -> List<PlainContest> {
  listed = rate_and_save(standings_of(contests), "L")
  expect listed.flatten().utf8_lossy() == model.ratings_text(contests)
  contests
}

fn corrected(corrections: [PlainContest]) -> Report {
  var ledger = Ledger.open_to_change("L")
  found = ledger.correct(standings_of(corrections))
  ledger.save("L")
  found
}

// Corrects the ledger and the plain list of contests, and compares all that comes of it. Returns
// how many contests were computed.
fn check_correction(edit plain: List<PlainContest>, corrections: [PlainContest]) -> Int {
  found = corrected(corrections)
  wanted = model.corrected(plain, corrections)
  expect list("L").flatten().utf8_lossy() == model.ratings_text(wanted)
  expect found.changes.utf8_lossy() == model.changes_text(plain, wanted)
  expect found.computed == model.affected_count(plain, wanted)
  plain = wanted
  found.computed
}

// Freshly drawn standings seldom resemble the old ones, so the other steps keep most of a contest.
type Move = replace(Sketches) | move(Few, Few) | relist(Few) | drop_line(Few)
type Steps = List<Move> where it.size <= 8

test "corrections give a full replay's ratings, and compute just what's affected" (
  start: Sketches,
  steps: Steps,
) {
  var plain = saved([])
  _ = check_correction(edit plain, model.contests_of(start))
  for step in steps {
    corrections: List<PlainContest> = match step {
      :replace(sketches) => model.contests_of(sketches)
      :move(which, day) => one_of(plain, which).map(known => PlainContest { ..known, day })
      :relist(which) => one_of(plain, which).map(known => {
        PlainContest { ..known, lines: known.lines.reversed().map(line => (3 * line.0, line.1)) }
      })
      :drop_line(which) => one_of(plain, which).map(known => {
        PlainContest { ..known, lines: known.lines.first_items(max(known.lines.size - 1, 0)) }
      })
    }

    _ = check_correction(edit plain, corrections)
  }
}

fn one_of(contests: [PlainContest], which: Few) -> List<PlainContest> {
  if contests.is_empty() { [] } else { [contests[which % contests.size]] }
}

fn duel(name: Str, day: Int, winner: Str, loser: Str) -> PlainContest {
  PlainContest { name, day, lines: [(1, winner), (2, loser)] }
}

test "a change spreads through shared students, and no further" {
  var plain = saved([])
  history = [
    duel("a", 1, "p", "q"),
    duel("b", 2, "q", "r"),
    duel("c", 3, "r", "s"),
    duel("d", 4, "x", "y"),
  ]
  expect check_correction(edit plain, history) == 4
  expect check_correction(edit plain, history) == 0
  expect check_correction(edit plain, [duel("a", 1, "q", "p")]) == 3

  // q wins by as much against another newcomer, so the change stops at once.
  expect check_correction(edit plain, [duel("a", 1, "q", "z")]) == 1

  // A new date only matters if it changes the order of somebody's contests.
  expect check_correction(edit plain, [duel("d", 1, "x", "y")]) == 0
  expect check_correction(edit plain, [duel("c", 1, "r", "s")]) == 2
}

test "swapping students between two ties changes the standings" {
  var plain = saved([])
  ties = PlainContest { name: "a", day: 1, lines: [(1, "p"), (1, "q"), (3, "r"), (3, "s")] }
  relisted = PlainContest { ..ties, lines: [(1, "q"), (1, "p"), (2, "s"), (2, "r")] }
  swapped = PlainContest { ..ties, lines: [(1, "p"), (1, "r"), (3, "q"), (3, "s")] }
  expect check_correction(edit plain, [ties]) == 1
  expect check_correction(edit plain, [relisted]) == 0
  expect check_correction(edit plain, [swapped]) == 1
}
