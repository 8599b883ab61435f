// The command line, and all of the program's input and output.
import cli
import cores
import io
import system
import ./ledger { Ledger }
import ./report
import ./roster { Roster }
import ./standings { BadLine }

// Recomputes programming contest ratings.
data Options {
  jobs: Jobs?,  // use at most N threads
  command: Command,
}

type Command =
  | rate(standings: cli.FileOrDash)  // replay every contest, and list the ratings

type Jobs = Int where it >= 1

Options is cli.Cli { jobs as "-j --jobs N", command as "COMMAND" }

fn main() -> u8 {
  options = cli.read<Options>("ratings") catch e { return cli.report(e) }
  if options.jobs is some(jobs) { cores.at_most(jobs) }
  run(options.command) catch failure {
    return match failure {
      BadLine(bad) => report_error(1, "{bad}")
      io.Error(e) => report_error(3, e.unquoted())
    }
  }

  0
}

fn run(command: Command) {
  match command {
    :rate(file) => rate(file.path())
  }
}

fn rate(standings_path: Path?) {
  var roster = Roster.new(hash_seed())
  contests = standings.read_all(io.reader_or_stdin(standings_path), edit roster)
  io.write_stdout(report.ratings(Ledger.of(roster, contests)))
}

fn hash_seed() -> u64 { Random.bytes(8).load_le64(0) }

fn report_error(exit_code: u8, message: Str) -> u8 {
  io.report(exit_code, "ratings: {system.unquoted_line(message)}")
}
