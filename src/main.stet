// The command line, and what the program prints.
import cli
import cores
import io
import system
import time { Date }
import ./ledger { Allowed, Ledger, Refusal, Report }
import ./locations { Location, NotOwnPath }
import ./standings { BadLine, Standings }
import ./store { MaybeSaved, Unreadable }

// Recomputes programming contest ratings.
data Options {
  jobs: Jobs?,  // use at most N threads
  command: Command,
}

type Command =
  | rate(standings: cli.FileOrDash, Rate)  // replay every contest, and list the ratings
  // remove entries, and list the changes
  | disqualify(ledger: cli.File, contest: Text, students: StudentNames, Disqualify)
  // replace or add contests, and list the changes
  | correct(ledger: cli.File, standings: cli.FileOrDash, Correct)
  // give a contest a new name, and list the changes
  | rename(ledger: cli.File, contest: Text, new_name: ContestName, Rename)
  | show(ledger: cli.File, Show)               // list a ledger's ratings
  | history(ledger: cli.File, student: Text)   // list a student's entries
  | results(ledger: cli.File, contest: Text?)  // list a contest's entries, or every contest's

data Rate {
  save: cli.File?,  // also write a new ledger, for later corrections
}

data Disqualify {
  entries: Bool,  // list the entries' lines that changed, in place of the ratings
}

data Correct {
  add: Bool,              // allow contests that the ledger lacks
  drop: Bool,             // allow standings that omit a contest's entrants
  reinstate: List<Text>,  // lift a student's disqualifications where the standings list them
  entries: Bool,          // list the entries' lines that changed, in place of the ratings
}

data Rename {
  entries: Bool,  // list the entries' lines that changed, in place of the ratings
}

data Show {
  on: Date?,  // leave out the contests after this date
}

type StudentNames = List<Text> where it.size > 0

type ContestName = Text
  where standings.is_contest_name(it),
    "can't be empty, have a space at either end, or have a tab or another control character"

type Jobs = Int where it >= 1

Options is cli.Cli { jobs as "-j --jobs N", command as "COMMAND" }
Rate is cli.Cli { save as "--save LEDGER" }
Disqualify is cli.Cli
Correct is cli.Cli { reinstate as "--reinstate STUDENT" }
Rename is cli.Cli
Show is cli.Cli { on as "--on DATE" }

const late_help: LogLine =
  "help has to be asked for before the file, and -- goes before names that start with a dash"

// A ledger was saved, and then the output couldn't be written.
data ListLost { cause: io.Error }

fn main() -> u8 {
  options = cli.read<Options>("ratings", prints_help: false) catch e {
    return cli.report(if is_late_help(e) { cli.invalid("ratings", late_help) } else { e })
  }

  if options.jobs is some(jobs) { cores.at_most(jobs) }
  run(options.command) catch failure {
    return match failure {
      BadLine(bad) => report_error(1, "{bad}")
      Refusal(refusal) => report_error(1, message_for(refusal))
      Unreadable(why) => report_error(3, why.message)
      NotOwnPath(given) => report_error(
        3,
        "a correction can't be saved through {given.path}: give the file's own path",
      )
      MaybeSaved(save) =>
        report_error(4, "the ledger may have been saved, but saving it failed: {save.cause}")
      ListLost(lost) => report_error(4, "the ledger is saved, but the list was lost: {lost.cause}")
      io.Error(e) => report_error(3, e.unquoted())
    }
  }

  0
}

// After LEDGER or STANDINGS, -h may have been meant as a name, so it mustn't pass for success.
fn is_late_help(stop: cli.Error) -> Bool {
  if stop.reason is not :help { return false }
  if stop.operand_count > 0 { return true }

  // The ledger of `rate` isn't an operand.
  words = Env.args()
  at = words.find_where(word => word == "-h" or word == "--help") else return false
  words[..at].any(word => word.starts_with("--save"))
}

fn message_for(refusal: Refusal) -> Text {
  match refusal {
    :unknown_contest(contest) => "no contest has this name: {contest}"
    :name_taken(name) => "a contest already has this name: {name}"
    :unknown_student(student) => "no entry has this student: {student}"
    :not_an_entrant(student) => "that contest has no entry for {student}"
    :would_add(contest) => "no contest has this name: {contest} (--add adds it)"
    :would_drop(contest, student) => "{contest} would lose {student} (--drop allows it)"
    :nothing_to_reinstate(student) => "nothing to reinstate for {student}"
  }
}

fn run(command: Command) {
  // Reading the past, or the ratings, never changes a file.
  claim if command is :show(_, _) | :history(_, _) | :results(_, _) {
    io.open_to_write never called
      and store.Store.commit never called
      and ledger.rate_and_save never called
  }

  // Nor does giving a contest the name that it has.
  claim if command is :rename(_, contest, new_name, _) and new_name == contest {
    io.open_to_write never called
      and store.Store.commit never called
      and ledger.rate_and_save never called
  }

  // Apart from reading and locking, those three are the only ways to a file.
  claim never uses files except [
    files.read,
    io.File.lock,
    io.File.unlock,
    io.open_to_write,
    store.Store.commit,
    ledger.rate_and_save,
  ]

  // A command that's refused saves nothing.
  claim if fails Refusal(_) or fails BadLine(_) { store.Store.commit never called }

  // Once a ledger is saved, the only failure is the one that says so.
  claim if fails and not fails ListLost(_) {
    store.Store.commit never returned _ and ledger.rate_and_save never returned _
  }

  // No correction, even one that's added later, opens its ledger by a path that wasn't checked.
  claim before store.open_to_change(location) { locations.check_own_path(location) returned _ }

  if command is :disqualify(file, _, _, _) | :correct(file, _, _) | :rename(file, _, _, _) {
    locations.check_own_path(location_of(file))
  }

  match command {
    :rate(file, options) => rate(file.path(), options.save.map(save => location_of(save)))
    :disqualify(file, contest, students, options) => {
      change_ledger(
        location_of(file),
        options.entries,
        (edit ledger) => ledger.disqualify(contest, students),
      )
    }
    :correct(file, source, options) => {
      corrections = read_standings(source.path())
      allowed = Allowed { add: options.add, drop: options.drop, reinstate: options.reinstate }
      change_ledger(
        location_of(file),
        options.entries,
        (edit ledger) => ledger.correct(corrections, allowed),
      )
    }
    :rename(file, contest, new_name, options) => if new_name == contest {
      log_count(ledger.keep_name(location_of(file), contest))
    } else {
      change_ledger(
        location_of(file),
        options.entries,
        (edit ledger) => ledger.rename(contest, new_name),
      )
    }
    :show(file, options) => match options.on {
      some(date) => print(ledger.list_on(location_of(file), date))
      none => print(ledger.list(location_of(file)))
    }
    :history(file, student) =>
      io.with_stdout(add => ledger.history(location_of(file), student, add))
    :results(file, contest) =>
      io.with_stdout(add => ledger.results(location_of(file), contest, add))
  }
}

fn location_of(file: cli.File) -> Location { Location { path: file.path(), as_given: file.text() } }

fn rate(standings_path: Path?, save_at: Location?) {
  standings = read_standings(standings_path)
  location = save_at else return print(ledger.rate(standings))

  // An existing ledger may hold corrections that these standings lack, so it's never replaced.
  for part in ledger.rate_and_save(standings, location) { print_saved(part) }
}

// Other runs wait for their turn at the ledger.
fn change_ledger<E>(
  location: Location,
  lists_entries: Bool,
  change: fn(edit Ledger) -> Report fails E | Refusal,
) {
  // No change is announced until it has been saved.
  claim before io.write_stdout(_) { store.Store.commit returned _ }

  // Nothing else writes to the ledger.
  claim never uses files except [files.read, store.open_to_change, store.Store.commit]

  var ledger = Ledger.open_to_change(location)
  earlier = if lists_entries { some(ledger.snapshot()) } else { none }
  report = ledger.attempt(change)

  // These are found before the next correction has its turn.
  entries = earlier.map(snapshot => ledger.entries_since(snapshot))
  ledger.save(location)

  // These come first, so that they aren't lost with the list.
  for entry in report.kept_out {
    Log.line(system.unquoted_line("kept out of {entry.contest}: {entry.student}"))
  }

  match take entries {
    some(changed) => changed.write(print_saved)
    none => print_saved(report.changes)
  }

  log_count(report)
}

fn log_count(report: Report) {
  Log.line("recomputed {report.computed} of {report.contest_count} contests")
}

// For a command that has saved a ledger.
fn print_saved(text: [u8]) {
  io.write_stdout(text) catch cause { fail ListLost { cause } }
}

// For a command that saves nothing. A closed pipe, as after `| head`, ends the program quietly.
fn print(parts: [List<u8>]) {
  io.with_stdout(add => for part in parts { add(part) })
}

fn read_standings(path: Path?) -> Standings { standings.read(path, hash_seed()) }

fn hash_seed() -> u64 { Random.bytes(8).load_le64(0) }

fn report_error(exit_code: u8, message: Str) -> u8 {
  io.report(exit_code, "ratings: {system.unquoted_line(message)}")
}
