import time { Date }
import ./contest { Entry }
import ./model { Few, PlainContest, Sketch, Sketches }

// Corrects the ledger and the plain list of contests, and compares all that comes of it. Returns
// how many contests were computed.
fn check_correction(
  edit ledger: Ledger,
  edit plain: List<PlainContest>,
  corrections: [PlainContest],
) -> Int {
  var roster = Roster.new(0)
  contests = corrections.map(contest => {
    entries = contest.lines.map(((place, name)) => {
      Entry { place: u32(place), student: roster.enroll(Names.of([name]))[0] }
    })

    Contest.of(contest.name, Date.of(2024, 1, contest.day) else panic("it's in January"), entries)
  })

  before = ledger.latest
  computed = ledger.correct(Standings { contests, names: roster.into_names() })
  wanted = model.corrected(plain, corrections)
  expect ledger.list().utf8_lossy() == model.ratings_text(wanted)
  expect ledger.changes_since(before).utf8_lossy() == model.changes_text(plain, wanted)
  expect computed == model.affected_count(plain, wanted)
  plain = wanted
  computed
}

// Freshly drawn standings seldom resemble the old ones, so the other steps keep most of a contest.
type Step = replace(Sketches) | move(Few, Few) | relist(Few) | drop_line(Few)
type Steps = List<Step> where it.size <= 8

test "corrections give a full replay's ratings, and compute just what's affected" (
  start: Sketches,
  steps: Steps,
) {
  var ledger = Ledger { roster: Roster.new(0) }, plain = List<PlainContest>()
  _ = check_correction(edit ledger, edit plain, model.contests_of(start))
  for step in steps {
    corrections: List<PlainContest> = match step {
      :replace(sketches) => model.contests_of(sketches)
      :move(which, day) => one_of(plain, which).map(known => PlainContest { ..known, day })
      :relist(which) => one_of(plain, which).map(known => {
        PlainContest { ..known, lines: known.lines.reversed().map(line => (3 * line.0, line.1)) }
      })
      :drop_line(which) => one_of(plain, which).map(known => {
        PlainContest { ..known, lines: known.lines.first_items(max(known.lines.size - 1, 0)) }
      })
    }

    _ = check_correction(edit ledger, edit plain, corrections)
  }
}

fn one_of(contests: [PlainContest], which: Few) -> List<PlainContest> {
  if contests.is_empty() { [] } else { [contests[which % contests.size]] }
}

fn duel(name: Str, day: Int, winner: Str, loser: Str) -> PlainContest {
  PlainContest { name, day, lines: [(1, winner), (2, loser)] }
}

test "a change spreads through shared students, and no further" {
  var ledger = Ledger { roster: Roster.new(0) }, plain = List<PlainContest>()
  history = [
    duel("a", 1, "p", "q"),
    duel("b", 2, "q", "r"),
    duel("c", 3, "r", "s"),
    duel("d", 4, "x", "y"),
  ]
  expect check_correction(edit ledger, edit plain, history) == 4
  expect check_correction(edit ledger, edit plain, history) == 0
  expect check_correction(edit ledger, edit plain, [duel("a", 1, "q", "p")]) == 3

  // q wins by as much against another newcomer, so the change stops at once.
  expect check_correction(edit ledger, edit plain, [duel("a", 1, "q", "z")]) == 1

  // A new date only matters if it changes the order of somebody's contests.
  expect check_correction(edit ledger, edit plain, [duel("d", 1, "x", "y")]) == 0
  expect check_correction(edit ledger, edit plain, [duel("c", 1, "r", "s")]) == 2
}

test "swapping students between two ties changes the standings" {
  var ledger = Ledger { roster: Roster.new(0) }, plain = List<PlainContest>()
  ties = PlainContest { name: "a", day: 1, lines: [(1, "p"), (1, "q"), (3, "r"), (3, "s")] }
  relisted = PlainContest { ..ties, lines: [(1, "q"), (1, "p"), (2, "s"), (2, "r")] }
  swapped = PlainContest { ..ties, lines: [(1, "p"), (1, "r"), (3, "q"), (3, "s")] }
  expect check_correction(edit ledger, edit plain, [ties]) == 1
  expect check_correction(edit ledger, edit plain, [relisted]) == 0
  expect check_correction(edit ledger, edit plain, [swapped]) == 1
}
