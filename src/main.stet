// The command line, and all of the program's input and output.
import cli
import cores
import io
import system
import ./ledger { Ledger, Unreadable }
import ./report
import ./standings { BadLine }

// Recomputes programming contest ratings.
data Options {
  jobs: Jobs?,  // use at most N threads
  command: Command,
}

type Command =
  | rate(standings: cli.FileOrDash, Rate)  // replay every contest, and list the ratings
  | show(ledger: cli.File)                 // list a ledger's ratings

data Rate {
  save: cli.File?,  // also write a new ledger, for later corrections
}

type Jobs = Int where it >= 1

Options is cli.Cli { jobs as "-j --jobs N", command as "COMMAND" }
Rate is cli.Cli { save as "--save LEDGER" }

fn main() -> u8 {
  options = cli.read<Options>("ratings") catch e { return cli.report(e) }
  if options.jobs is some(jobs) { cores.at_most(jobs) }
  run(options.command) catch failure {
    return match failure {
      BadLine(bad) => report_error(1, "{bad}")
      Unreadable(why) => report_error(3, why.message)
      io.Error(e) => report_error(3, e.unquoted())
    }
  }

  0
}

fn run(command: Command) {
  match command {
    :rate(file, options) => rate(file.path(), options.save?.path())
    :show(file) => show(file.path())
  }
}

fn rate(standings_path: Path?, ledger_path: Path?) {
  ledger = Ledger.of(standings.read_all(io.reader_or_stdin(standings_path), hash_seed()))
  list = report.ratings(ledger.roster, ledger.latest)

  // An existing ledger may hold corrections that these standings lack, so it's never replaced.
  if ledger_path is some(path) { io.save_new(path, ledger.into_file()) }
  io.write_stdout(list)
}

fn show(path: Path) {
  ledger = Ledger.from_file(io.read(path), hash_seed())
  io.write_stdout(report.ratings(ledger.roster, ledger.latest))
}

fn hash_seed() -> u64 { Random.bytes(8).load_le64(0) }

fn report_error(exit_code: u8, message: Str) -> u8 {
  io.report(exit_code, "ratings: {system.unquoted_line(message)}")
}
