// Generated standings and series of corrections give what the plain version does.
import server/scenarios { CommandResult, run_command }
import ../main { with_tool }
import ../model { Few, PlainContest, PlainLedger, PlainOptions, Sketch, Sketches }
import ./plain_checks { check_correct, check_disqualify, check_past, check_rename, saved }

const anything = PlainOptions { add: true, drop: true }

// How many contests' names, and how many days, a test has. With few, a correction often meets an
// earlier one's entry.
data Season { name_count: Few, day_count: Few }

// It stands for one of a season's names or days. Each count that the tests use divides 12, so all
// are as likely.
type Pick = Int where 1 <= it <= 12

fn one_of(count: Few, pick: Pick) -> Few { 1 + (pick - 1) % count }
fn Season.name(self, pick: Pick) -> Text { "c{one_of(@name_count, pick)}" }

// A heat is a contest among the first three students. `turn` rotates their places.
type Rival = Int where 1 <= it <= 3
type Rivals = List<Rival> where it.size <= 3
data Heat { name: Pick, day: Pick, turn: Rival, omitted: Rivals = [] }
type Heats = List<Heat> where 1 <= it.size <= 2

fn Season.contests_of(self, heats: [Heat]) -> List<PlainContest> {
  model.contests_of(heats.map(heat => {
    rivals: List<Few> = [1, 2, 3]
    entrants = rivals.filter(n => heat.omitted.all(other => other != n))
    Sketch {
      name: one_of(@name_count, heat.name),
      day: one_of(@day_count, heat.day),
      lines: entrants.map(n => (Few(1 + (n + heat.turn) % 3), n)),
    }
  }))
}

// Each test draws just some of these kinds, so that those often meet.
type Correction =
  | replace(Sketches)                     // with --add and --drop
  | enter(Heat, reinstate: Rival?)        // the same, and perhaps with --reinstate
  | reinstate(Heats, Rivals)              // the same, for several at once
  | rejudge(Heats, drop: Bool)            // without --add
  | disqualify(Pick, Rival)               // whether or not there's such an entry
  | disqualify_two(which: Few, Few, Few)  // entries that the ledger has
  | rename(Pick, Pick)

// Saves the contests as the ledger L, and checks each correction against the plain version.
fn saved_after(contests: [PlainContest], season: Season, corrections: [Correction]) -> PlainLedger {
  var plain = saved(contests)
  for correction in corrections {
    match correction {
      :replace(sketches) => check_correct(edit plain, model.contests_of(sketches), anything)
      :enter(heat, rival) => {
        rivals: List<Rival> = if rival is some(number) { [number] } else { [] }
        check_correct(edit plain, season.contests_of([heat]), reinstating(rivals))
      }
      :reinstate(heats, rivals) =>
        check_correct(edit plain, season.contests_of(heats), reinstating(rivals))
      :rejudge(heats, drop) =>
        check_correct(edit plain, season.contests_of(heats), PlainOptions { add: false, drop })
      :disqualify(name, rival) =>
        check_disqualify(edit plain, season.name(name), [model.student_name(rival)])
      :disqualify_two(which, one, other) => {
        entered = plain.contests.filter(contest => not contest.lines.is_empty())
        if entered.is_empty() { continue }
        contest = entered[which % entered.size]
        names = [one, other].map(n => copy contest.lines[n % contest.lines.size].1)
        check_disqualify(edit plain, contest.name, names)
      }
      :rename(from, to) => check_rename(edit plain, season.name(from), season.name(to))
    }
  }

  plain
}

fn reinstating(rivals: [Rival]) -> PlainOptions {
  PlainOptions { ..anything, reinstate: rivals.map(rival => model.student_name(rival)) }
}

test "the ratings are those of a plain replay in date order" (sketches: Sketches) with scenarios {
  contests = model.contests_of(sketches)
  with_tool(() => {
    expect run_command("rate -", input: model.standings_text(contests))
      == CommandResult { stdout: model.replayed(contests).ratings_text() }
  })
}

test "a correction is refused just when the plain version refuses it, and for the same reason" (
  start: Sketches,
  file: Sketches,
  add: Bool,
  drop: Bool,
  pardoned: Rivals,
) with scenarios {
  with_tool(() => {
    var plain = saved(model.contests_of(start))
    check_correct(edit plain, model.contests_of(file), PlainOptions {
      ..reinstating(pardoned),
      add,
      drop,
    })
  })
}

// As many as the model's sketches have.
const long_season = Season { name_count: 6, day_count: 6 }

type LongCorrection = Correction where it is :replace(_) | :disqualify_two(_, _, _) | :rename(_, _)
type LongSeries = List<LongCorrection> where it.size <= 4

test "a saved ledger follows a plain replay through corrections" (
  start: Sketches,
  corrections: LongSeries,
) with scenarios {
  set_time_limit(120s)
  with_tool(() => check_past(saved_after(model.contests_of(start), long_season, corrections)))
}

// A ledger this small is written afresh every few corrections.
const pardon_season = Season { name_count: 2, day_count: 3 }

type PardonCorrection = Correction where it is :disqualify(_, _) | :rejudge(_, _) | :reinstate(_, _)
type PardonSeries = List<PardonCorrection> where 4 <= it.size <= 10

test "disqualifications last as they do in the plain version" (corrections: PardonSeries)
    with scenarios {
  set_time_limit(120s)
  both = pardon_season.contests_of([
    Heat { name: 2, day: 2, turn: 2 },
    Heat { name: 1, day: 2, turn: 2 },
  ])
  with_tool(() => {
    var plain = saved_after(both, pardon_season, corrections)
    check_past(plain)

    // This shows all that the ledger remembers.
    check_correct(edit plain, both, PlainOptions { add: false, drop: false })
  })
}

// A rename here often passes a contest that shares a student, takes a disqualification along, or
// frees a name that's then used again.
const rename_season = Season { name_count: 4, day_count: 2 }

type RenameCorrection = Correction where it is :rename(_, _) | :disqualify(_, _) | :enter(_, _)
type RenameSeries = List<RenameCorrection> where 4 <= it.size <= 10

// They're on one day, and each has another winner than the one before.
fn full_heats(names: [Pick]) -> List<PlainContest> {
  rename_season.contests_of(names.map(name => Heat { name, day: 1, turn: 1 + (name - 1) % 3 }))
}

test "renames mix with other corrections as they do in the plain version" (
  corrections: RenameSeries,
) with scenarios {
  set_time_limit(120s)
  with_tool(() => {
    var plain = saved_after(full_heats([1, 3]), rename_season, corrections)
    check_past(plain)

    // This shows all that the ledger remembers, under every name.
    check_correct(edit plain, full_heats([1, 2, 3, 4]), anything)
  })
}

fn all_that_is_printed() -> List<CommandResult> {
  rivals: List<Few> = [1, 2, 3]
  [run_command("show L"), run_command("show L --on 2024-01-01"), run_command("results L")]
    + rivals.map(rival => run_command("history L '{model.student_name(rival)}'"))
}

test "renaming any contest and renaming it back leaves all that's printed as it was" (
  corrections: RenameSeries,
) with scenarios {
  set_time_limit(120s)
  with_tool(() => {
    plain = saved_after(full_heats([1, 3]), rename_season, corrections)
    before = all_that_is_printed()
    for contest in plain.contests {
      for other in ["a", "c2b", "z"] {
        expect run_command("rename L {contest.name} {other}").exit_code == 0
        expect run_command("rename L {other} {contest.name}").exit_code == 0
        expect all_that_is_printed() == before
      }
    }
  })
}
