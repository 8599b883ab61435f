// These tests run the real main on a simulated machine.
import server/scenarios { CommandResult, read_file_bytes, run_command, start_command, write_file }
import ./end_to_end/helpers {
  club_ratings, dashed_name, failure, first_club_ledger, mallory_kept_out, printed,
  second_club_ledger, with_ledger,
}

pub const club: Str = embed "../examples/club.txt"

pub fn with_tool(scene: fn()) {
  scenarios.run(main, autostart: false, files: [("club", club)], scene)
}

test "`rate` lists the example's ratings, from a file or from standard input" with scenarios {
  with_tool(() => {
    expect run_command("rate club") == CommandResult { stdout: club_ratings }
    expect run_command("rate - --jobs 1", input: club) == CommandResult { stdout: club_ratings }
  })
}

test "each kind of failure has its exit code" with scenarios {
  with_tool(() => {
    expect run_command("rate -", input: "contest 2024-01-06 a\n1 ann\n2 ann\n")
      == failure(1, "line 1: a student is in this contest twice: ann")
    expect run_command("rate club --jobs 0").exit_code == 2
    expect run_command("rate x") == failure(3, "x: no such file or folder")
  })
}

test "standings whose lines end with a CR alone are refused, though they start with a comment"
    with scenarios {
  refusal = failure(1, "line 1: a comment has a CR inside it (lines end with LF or CR LF)")
  with_ledger(() => {
    before = read_file_bytes("L")
    expect run_command("rate -", input: "# A club\rcontest 2026-09-12 Seniors 1\r1 ada\r2 brian\r")
      == refusal
    expect run_command("correct L -", input: club.replace("\n", "\r")) == refusal
    expect read_file_bytes("L") == before
  })
}

test "a saved ledger shows the same ratings, and isn't overwritten" with scenarios {
  with_tool(() => {
    expect run_command("rate club --save L") == CommandResult { stdout: club_ratings }
    expect run_command("rate - --save L") == failure(3, "L: it already exists")
    expect run_command("show L") == CommandResult { stdout: club_ratings }
    expect run_command("show club") == failure(3, "that file isn't a ledger")
  })
}

test "a ledger of the first release is shown and corrected as a new one is" with scenarios {
  command = each(
    "disqualify FILE 'Seniors 1' mallory",
    "correct FILE fix",
    "correct FILE club",
    "rename FILE 'Seniors 1' Heat",
  ) + each("", " --entries")
  with_ledger(() => {
    write_file("V1", first_club_ledger)
    expect run_command("show V1") == CommandResult { stdout: club_ratings }
    expect run_command(command.replace("FILE", "V1")) == run_command(command.replace("FILE", "L"))
    expect run_command("show V1") == run_command("show L")
  })
}

test "an entry that's kept out is named in full, even if the list is lost" with scenarios {
  name = "m".repeat(2000)
  with_tool(() => {
    write_file("fix", "contest 2024-01-06 a \"duel\"\n1 {name}\n2 ann\n3 bob\n")
    _ = run_command("rate - --save L", input: "contest 2024-01-06 a \"duel\"\n1 {name}\n")
    _ = run_command("disqualify L 'a \"duel\"' {name}")
    process = start_command("correct L fix")
    process.close_output()
    expect process.wait_for_exit(1m) == 4
    expect process.stderr()
      .starts_with("kept out of a \"duel\": {name}\nratings: the ledger is saved")
  })
}

test "a ledger of the second release opens, and remembers only new disqualifications"
    with scenarios {
  with_tool(() => {
    write_file("L", second_club_ledger)
    expect run_command("show L").stdout.starts_with("ada\t1603\n")
    expect run_command("correct L club").stderr == "recomputed 3 of 5 contests\n"
    expect run_command("show L").stdout == club_ratings
    _ = run_command("disqualify L 'Seniors 1' mallory")
    expect run_command("correct L club") == mallory_kept_out
  })
}

test "a correction whose list is lost says that it was saved" with scenarios {
  with_ledger(() => {
    process = start_command(each("correct L fix", "correct L fix --entries"))
    process.close_output()
    expect process.wait_for_exit(1m) == 4
    expect process.stderr().starts_with("ratings: the ledger is saved, but the list was lost")
    expect run_command("correct L fix") == CommandResult { stderr: "recomputed 0 of 5 contests\n" }
  })
}

test "a rename whose list is lost exits with 4, and is saved" with scenarios {
  with_ledger(() => {
    process = start_command("rename L Final Finale --entries")
    process.close_output()
    expect process.wait_for_exit(1m) == 4
    expect run_command("results L Finale").exit_code == 0
  })
}

test "a reader that goes away ends a plain listing quietly" with scenarios {
  with_ledger(() => {
    process = start_command(
      each("show L", "rate club", "results L", "history L ada", "show L --on 2026-10-10")
    )
    process.close_output()
    expect process.wait_for_exit(1m) == 141 and process.stderr() == ""
  })
}

test "a student whose name looks like an option can be disqualified and reinstated" with scenarios {
  with_tool(() => {
    duel = "contest 2024-01-06 duel\n1 -j\n2 bob\n"
    _ = run_command("rate - --save L", input: duel)
    expect run_command("disqualify L duel -- -j").stdout == "-j\t1541\tunrated\nbob\t1459\t1500\n"
    expect run_command("correct L - --reinstate=-j", input: duel).stdout
      == "-j\tunrated\t1541\nbob\t1500\t1459\n"
  })
}

test "an older ledger's past reads as a new one's does, and stays as it was" with scenarios {
  (file, command) = (
    each(first_club_ledger, second_club_ledger),
    each("results FILE", "results FILE Final", "history FILE ada", "show FILE --on 2026-10-10"),
  )
  with_ledger(() => {
    write_file("old", file)

    // The second release didn't remember that disqualification, so it's as if she was dropped.
    if file == second_club_ledger {
      _ = run_command("correct L - --drop", input: club.replace("1 mallory\n", ""))
    }

    result = run_command(command.replace("FILE", "old"))
    expect result.exit_code == 0 and result == run_command(command.replace("FILE", "L"))
    expect read_file_bytes("old") == file
  })
}

const misplaced_help = failure(
  2,
  "help has to be asked for before the file, and -- goes before names that start with a dash"
    + " (see --help)",
)

test "a student named -h is disqualified only after --" with scenarios {
  with_ledger(dashed_name, () => {
    for command in ["disqualify L Open mallory -h", "rename L Open --help", "history L -h"] {
      expect run_command(command) == misplaced_help
    }

    expect run_command("results L Open") == printed("""
      2026-03-07|Open|mallory|1|1500|1563
      2026-03-07|Open|-h|2|1500|1517
      2026-03-07|Open|ada|3|1500|1479
      2026-03-07|Open|brian|4|1500|1440
      """)
    expect run_command("disqualify L Open -- mallory -h") == CommandResult {
      ..printed("-h|1457|1446\nada|1479|1531\nbrian|1501|1524\nmallory|1563|unrated"),
      stderr: "recomputed 2 of 2 contests\n",
    }

    expect run_command("history L -- -h")
      == printed("2026-03-07|Open|-h|disqualified|-|-\n2026-05-09|Final|-h|3|1500|1446")
  })
}

// Each is cut just before the word that names its first file.
const command_lines: List<(List<Text>, List<Text>)> = [
  (["rate"], ["club", "--save M"]),
  (["rate", "--jobs 1"], ["-"]),
  (["rate"], ["--save M", "club"]),
  (["rate"], ["--save=M", "club"]),
  (["-j 1", "disqualify", "--entries"], ["L", "Final", "ada", "chen"]),
  (["correct", "--reinstate ada"], ["L", "fix", "--add"]),
  (["rename"], ["L", "--entries", "Final", "Finale"]),
  (["show", "--on 2026-10-10"], ["L", "-j 1"]),
  (["history"], ["L", "ada"]),
  (["results"], ["L", "Final"]),
]

test "in every command, help is given before the file, and is a wrong command line after it"
    with scenarios {
  (start, rest) = each(command_lines)
  (words, help) = (start + rest, each("-h", "--help"))
  with_ledger(() => {
    before = read_file_bytes("L")
    for at in 0..=words.size {
      result = run_command("{words[..at].join(" ")} {help} {words[at..].join(" ")}")
      if at <= start.size {
        expect result.exit_code == 0 and result.stdout.starts_with("usage: ratings ")
        expect result.stderr == ""
      } else {
        expect result == misplaced_help
      }
    }

    expect read_file_bytes("L") == before and read_file_bytes("M") is none
  })
}

test "whatever a student's name, a disqualification that exits with 0 has taken them out"
    with scenarios {
  name = "{each("-", "--")}{each("h", "hh", "help", "version", "completions", "x", "2", " x")}"
    + each("", "x", "=x")
  with_tool(() => {
    _ = run_command("rate - --save L", input: "contest 2026-03-07 Open\n1 {name}\n2 ada\n")
    result = run_command("disqualify L Open ada '{name}'")
    is_out = run_command("history L -- '{name}'").stdout.contains("disqualified")
    expect result.exit_code == if is_out { 0 } else { 2 }
  })
}

test "an export with a byte-order mark and CR LF goes through each kind of correction"
    with scenarios {
  may = "\u{feff}# Exported from the judge\r\n"
    + "contest 2026-05-02 round-9\r\n3 mallory\r\n1 brian\r\n2 Ada Li\r\n\r\n"
    + "contest 2026-05-02 round-10\r\n1 Ada Li\r\n2 zoë\r\n2 brian\r\n"
    + "contest 2026-06-06 Final\r\n1 emil\r\n2 brian\r\n3 Ada Li\r\n4 dara\r\n"
  with_tool(() => {
    write_file("may", may)
    expect run_command("rate may --save L --jobs 1")
      == printed("emil|1570\nbrian|1550\nAda Li|1519\nzoë|1472\nmallory|1447\ndara|1443")
    expect run_command("disqualify L round-9 mallory zoë")
      == failure(1, "that contest has no entry for zoë")
    expect run_command("disqualify L round-9 mallory") == CommandResult {
      ..printed("""
        Ada Li|1519|1485
        brian|1550|1536
        dara|1443|1441
        emil|1570|1565
        mallory|1447|unrated
        """),
      stderr: "recomputed 2 of 3 contests\n",
    }

    expect run_command("rate may --save L") == failure(3, "L: it already exists")
    expect run_command("rename L round-9 round-09 --entries") == CommandResult {
      ..printed("""
        2026-05-02|round-09|brian|1|1500|1541
        2026-05-02|round-09|Ada Li|2|1500|1459
        2026-05-02|round-09|mallory|disqualified|-|-
        2026-05-02|round-10|Ada Li|1|1459|1523
        2026-05-02|round-10|brian|2|1541|1505
        2026-05-02|round-9|Ada Li|dropped|-|-
        2026-05-02|round-9|brian|dropped|-|-
        2026-05-02|round-9|mallory|dropped|-|-
        2026-06-06|Final|brian|2|1505|1522
        2026-06-06|Final|Ada Li|3|1523|1499
        """),
      stderr: "recomputed 3 of 3 contests\n",
    }

    fix = "contest 2026-06-06 Final\ncontest 2026-05-02 round-09\n1 mallory\n2 Ada Li\n3 brian\n"
    expect run_command("correct L - --drop", input: fix) == CommandResult {
      ..printed("Ada Li|1499|1588\nbrian|1522|1440\ndara|1441|unrated\nemil|1565|unrated"),
      stderr: "kept out of round-09: mallory\nrecomputed 3 of 3 contests\n",
    }

    expect run_command("show L") == printed("Ada Li|1588\nzoë|1472\nbrian|1440")
    expect run_command("results may") == failure(3, "that file isn't a ledger")
  })
}
