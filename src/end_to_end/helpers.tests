// The ledgers that these tests start from, and the answers that several of them expect.
import server/scenarios { CommandResult, read_file_bytes, run_command, write_file }
import ../main { club, with_tool }

pub const club_ratings =
  "ada\t1574\nmallory\t1564\nfarah\t1531\nchen\t1498\ndara\t1478\nemil\t1445\nbrian\t1408\n"

// The first release saved this, from the example.
pub const first_club_ledger: [u8] = embed "../../examples/club-v1.ledger"

// The second release saved this, from the example, and then disqualified mallory.
pub const second_club_ledger: [u8] = embed "../../examples/club-v2.ledger"

// Standings that a test can start from, and the list of ratings that they give.
pub data Sample { standings: Text, ratings: Text }

// They're all on one day, so their names decide their order.
pub const duels = "contest 2026-05-02 Heat\n1 ada\n2 brian\n"
  + "contest 2026-05-02 Semi\n1 brian\n2 ada\n"
  + "contest 2026-05-02 Side\n1 chen\n2 dara\n"

pub const dashed_name = Sample {
  standings: "contest 2026-03-07 Open\n1 mallory\n2 -h\n3 ada\n4 brian\n"
    + "contest 2026-05-09 Final\n1 brian\n2 ada\n3 -h\n",
  ratings: "mallory\t1563\nbrian\t1501\nada\t1479\n-h\t1457\n",
}

// Saves the sample as the ledger L. The file `fix` has a correction for the club.
pub fn with_ledger(
  sample: Sample = Sample { standings: club, ratings: club_ratings },
  scene: fn(),
) {
  with_tool(() => {
    expect run_command("rate - --save L", input: sample.standings)
      == CommandResult { stdout: sample.ratings }
    write_file("fix", "contest 2026-10-10 Juniors 2\n1 dara\n2 farah\n3 emil\n")
    scene()
  })
}

// Leaves a ledger that the next correction writes afresh: one of the first release, or one that has
// grown by half.
pub fn with_worn_ledger(is_first_release: Bool, scene: fn()) {
  with_ledger(() => {
    if is_first_release {
      write_file("L", first_club_ledger)
    } else {
      size = ledger_bytes().size
      while ledger_bytes().size <= size * 3 / 2 {
        expect run_command(
          "correct L - --add",
          input: "contest 2026-01-01 Early {ledger_bytes().size}\n1 ada\n2 x",
        ).exit_code == 0
      }
    }

    scene()
  })
}

pub fn ledger_bytes() -> List<u8> { read_file_bytes("L") else panic("it was saved") }

pub fn failure(exit_code: Int, message: Str) -> CommandResult {
  CommandResult { exit_code, stderr: "ratings: {message}\n" }
}

// Each of these lines has bars for its tabs.
pub fn printed(lines: Str) -> CommandResult {
  CommandResult { stdout: "{lines.replace("|", "\t")}\n" }
}

pub const mallory_kept_out = CommandResult {
  stderr: "kept out of Seniors 1: mallory\nrecomputed 0 of 5 contests\n",
}

// One of each kind of command, for the club's ledger.
pub table Concurrent | arguments: Str {
  disqualify         | "disqualify L 'Seniors 1' mallory"
  correct            | "correct L fix"
  rejudge            | "correct L club"
  entries            | "disqualify L Final dara --entries"
  rename             | "rename L 'Juniors 2' Autumn --entries"
  same_name          | "rename L Final Final"
  show               | "show L"
  results            | "results L"
  history            | "history L dara"
  show_on            | "show L --on 2026-10-10"
}
