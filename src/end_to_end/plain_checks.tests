// Runs commands on the ledger L and on the plain version in src/model.tests, and compares them.
import server/scenarios { CommandResult, read_file_bytes, run_command, write_file }
import ../model { OldNames, PlainContest, PlainLedger, PlainOptions, Refused }
import ./helpers { failure, ledger_bytes }

pub fn saved(contests: [PlainContest]) -> PlainLedger {
  expect run_command("rate - --save L", input: model.standings_text(contests)).exit_code == 0
  PlainLedger { contests }
}

pub fn check_correct(edit plain: PlainLedger, file: [PlainContest], options: PlainOptions) {
  var command = "correct L -"
  if options.add { command.add(" --add") }
  if options.drop { command.add(" --drop") }
  for student in options.reinstate { command.add(" --reinstate '{student}'") }
  check_command(
    edit plain,
    command,
    model.standings_text(file),
    (edit it) => it.correct(file, options),
  )
}

pub fn check_disqualify(edit plain: PlainLedger, contest: Str, students: [Text]) {
  command = "disqualify L {contest} {students.map(student => "'{student}'").join(" ")}"
  check_command(edit plain, command, "", (edit it) => {
    it.disqualify(contest, students)
    ""
  })
}

pub fn check_rename(edit plain: PlainLedger, name: Text, new_name: Text) {
  check_command(
    edit plain,
    "rename L {name} {new_name}",
    "",
    (edit it) => {
      it.rename(name, new_name)
      ""
    },
    Map.of_pairs([(new_name, name)]),
  )
}

// Runs a command on the ledger L, makes the same change to the plain one, and compares all that
// comes of it. The change returns what's expected before the count. The command is also run with
// --entries, on a copy of the ledger.
fn check_command(
  edit plain: PlainLedger,
  command: Str,
  input: Str,
  change: fn(edit PlainLedger) -> Text fails Refused,
  old_names: OldNames = Map(),
) {
  (file, before) = (ledger_bytes(), model.replayed(plain.contests))
  (old_lines, site) = (plain.lines(), run_command("results L").stdout)
  write_file("twin", file)
  result = run_command(command, input)
  with_entries = run_command("{command.replace(" L ", " twin ")} --entries", input)
  expect read_file_bytes("twin") == read_file_bytes("L")
  notices = change(edit plain) catch refused {
    expect result == failure(1, refused.message) and with_entries == result
    expect read_file_bytes("L") == file
    return
  }

  after = model.replayed(plain.contests)
  count = model.affected_count(before, after, old_names)
  expect result == CommandResult {
    stdout: model.changes_text(before, after),
    stderr: "{notices}recomputed {count} of {plain.contests.size} contests\n",
  }

  expect run_command("show L") == CommandResult { stdout: after.ratings_text() }
  (lines, results) = (plain.lines(), run_command("results L"))
  expect results == CommandResult { stdout: model.lines_text(lines) }
  expect with_entries
    == CommandResult { ..result, stdout: model.entries_text(old_lines, lines, plain.contests) }
  expect site_from(site + with_entries.stdout) == site_from(results.stdout)
}

// What a site has for each contest and student, once it has taken in these lines in turn.
fn site_from(lines: Str) -> Map<(Text, Text), Text> {
  var site = Map<(Text, Text), Text>()
  for line in lines.lines() {
    [_, contest, student, place, _, _] = line.split('\t').list() else panic("it has six columns")
    key: (Text, Text) = (contest, student)
    if place == "dropped" { expect site.swap_remove(key) is not none } else { site[key] = line }
  }

  site
}

// Asks about every contest, student and day that the tests draw, whether or not the ledger has
// them.
pub fn check_past(plain: PlainLedger) {
  (file, lines) = (read_file_bytes("L"), plain.lines())
  for number in 1..=6 {
    name = "c{number}"
    expect run_command("results L {name}")
      == if plain.contests.any(it => it.name == name) {
        CommandResult { stdout: model.lines_text(lines.filter(line => line.contest == name)) }
      } else {
        failure(1, "no contest has this name: {name}")
      }
  }

  for number in 1..=6 {
    student = model.student_name(number)
    (own, result) =
      (lines.filter(it => it.student == student), run_command("history L '{student}'"))
    expect result
      == if own.is_empty() {
        failure(1, "no entry has this student: {student}")
      } else {
        CommandResult { stdout: model.lines_text(own) }
      }

    check_adds_up(student, result.stdout)
  }

  for day in 1..=6 {
    so_far = model.replayed(plain.contests.filter(contest => contest.day <= day))
    expect run_command("show L --on 2024-01-0{day}")
      == CommandResult { stdout: so_far.ratings_text() }
  }

  expect read_file_bytes("L") == file
}

// This needs no model: the history goes from 1500 to the rating that's shown, with no gaps.
fn check_adds_up(student: Str, history: Str) {
  var rating: Text? = none
  for line in history.lines() {
    [_, _, _, place, before, after] = line.split('\t').list() else panic("it has six columns")
    if place == "disqualified" { continue }
    expect before == (rating else "1500")
    rating = after
  }

  shown = run_command("show L").stdout
  expect shown.lines()
      .filter_map(line => line.strip_prefix("{student}\t"))
      .map(it => "{it}")
      .first()
    == rating
}
