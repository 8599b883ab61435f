// These tests run the real main on a simulated machine. This file has those of `rate`, and one
// story from start to end. The rest are in src/end_to_end, with a file for each subject.
import server/scenarios { CommandResult, read_file_bytes, run_command, write_file }
import ./end_to_end/helpers { club_ratings, failure, printed, with_ledger }

pub const club: Str = embed "../examples/club.txt"

pub fn with_tool(scene: fn()) {
  scenarios.run(main, autostart: false, files: [("club", club)], scene)
}

test "`rate` lists the example's ratings, from a file or from standard input" with scenarios {
  with_tool(() => {
    expect run_command("rate club") == CommandResult { stdout: club_ratings }
    expect run_command("rate - --jobs 1", input: club) == CommandResult { stdout: club_ratings }
  })
}

test "each kind of failure has its exit code" with scenarios {
  with_tool(() => {
    expect run_command("rate -", input: "contest 2024-01-06 a\n1 ann\n2 ann\n")
      == failure(1, "line 1: a student is in this contest twice: ann")
    expect run_command("rate club --jobs 0").exit_code == 2
    expect run_command("rate x") == failure(3, "x: no such file or folder")
  })
}

test "standings whose lines end with a CR alone are refused, though they start with a comment"
    with scenarios {
  refusal = failure(1, "line 1: a comment has a CR inside it (lines end with LF or CR LF)")
  with_ledger(() => {
    before = read_file_bytes("L")
    expect run_command("rate -", input: "# A club\rcontest 2026-09-12 Seniors 1\r1 ada\r2 brian\r")
      == refusal
    expect run_command("correct L -", input: club.replace("\n", "\r")) == refusal
    expect read_file_bytes("L") == before
  })
}

test "a saved ledger shows the same ratings, and isn't overwritten" with scenarios {
  with_tool(() => {
    expect run_command("rate club --save L") == CommandResult { stdout: club_ratings }
    expect run_command("rate - --save L") == failure(3, "L: it already exists")
    expect run_command("show L") == CommandResult { stdout: club_ratings }
    expect run_command("show club") == failure(3, "that file isn't a ledger")
  })
}

test "an export with a byte-order mark and CR LF goes through each kind of correction"
    with scenarios {
  may = "\u{feff}# Exported from the judge\r\n"
    + "contest 2026-05-02 round-9\r\n3 mallory\r\n1 brian\r\n2 Ada Li\r\n\r\n"
    + "contest 2026-05-02 round-10\r\n1 Ada Li\r\n2 zoë\r\n2 brian\r\n"
    + "contest 2026-06-06 Final\r\n1 emil\r\n2 brian\r\n3 Ada Li\r\n4 dara\r\n"
  with_tool(() => {
    write_file("may", may)
    expect run_command("rate may --save L --jobs 1")
      == printed("emil|1570\nbrian|1550\nAda Li|1519\nzoë|1472\nmallory|1447\ndara|1443")
    expect run_command("disqualify L round-9 mallory zoë")
      == failure(1, "that contest has no entry for zoë")
    expect run_command("disqualify L round-9 mallory") == CommandResult {
      ..printed("""
        Ada Li|1519|1485
        brian|1550|1536
        dara|1443|1441
        emil|1570|1565
        mallory|1447|unrated
        """),
      stderr: "recomputed 2 of 3 contests\n",
    }

    expect run_command("rate may --save L") == failure(3, "L: it already exists")
    expect run_command("rename L round-9 round-09 --entries") == CommandResult {
      ..printed("""
        2026-05-02|round-09|brian|1|1500|1541
        2026-05-02|round-09|Ada Li|2|1500|1459
        2026-05-02|round-09|mallory|disqualified|-|-
        2026-05-02|round-10|Ada Li|1|1459|1523
        2026-05-02|round-10|brian|2|1541|1505
        2026-05-02|round-9|Ada Li|dropped|-|-
        2026-05-02|round-9|brian|dropped|-|-
        2026-05-02|round-9|mallory|dropped|-|-
        2026-06-06|Final|brian|2|1505|1522
        2026-06-06|Final|Ada Li|3|1523|1499
        """),
      stderr: "recomputed 3 of 3 contests\n",
    }

    fix = "contest 2026-06-06 Final\ncontest 2026-05-02 round-09\n1 mallory\n2 Ada Li\n3 brian\n"
    expect run_command("correct L - --drop", input: fix) == CommandResult {
      ..printed("Ada Li|1499|1588\nbrian|1522|1440\ndara|1441|unrated\nemil|1565|unrated"),
      stderr: "kept out of round-09: mallory\nrecomputed 3 of 3 contests\n",
    }

    expect run_command("show L") == printed("Ada Li|1588\nzoë|1472\nbrian|1440")
    expect run_command("results may") == failure(3, "that file isn't a ledger")
  })
}
