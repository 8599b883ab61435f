// What `rename` does to a contest, to its disqualifications and to the ratings.
import server/scenarios { CommandResult, read_file_bytes, run_command }
import ../main { club, with_tool }
import ./helpers { Sample, duels, failure, printed, with_ledger, with_worn_ledger }

const cups = Sample {
  standings: "contest 2026-01-17 Winter Cup\n1 ada\n2 brian\n3 chen\n"
    + "contest 2026-04-11 Sprnig Cup\n1 chen\n2 ada\n2 dara\n4 brian\n"
    + "contest 2026-06-20 Final\n1 dara\n2 chen\n3 ada\n",
  ratings: "dara\t1557\nchen\t1520\nada\t1484\nbrian\t1440\n",
}

const no_cup_recomputed = CommandResult { stderr: "recomputed 0 of 3 contests\n" }

test "a renamed contest is known by its new name alone" with scenarios {
  with_ledger(cups, () => {
    expect run_command("rename L 'Sprnig Cup' 'Spring Cup'") == no_cup_recomputed
    expect run_command("history L ada") == printed("""
      2026-01-17|Winter Cup|ada|1|1500|1554
      2026-04-11|Spring Cup|ada|2|1554|1541
      2026-06-20|Final|ada|3|1541|1484
      """)

    before = read_file_bytes("L")
    for command in [
      "rename L 'Sprnig Cup' Final",
      "rename L 'Sprnig Cup' 'Sprnig Cup'",
      "results L 'Sprnig Cup'",
      "disqualify L 'Sprnig Cup' ada",
    ] {
      expect run_command(command) == failure(1, "no contest has this name: Sprnig Cup")
    }

    expect run_command("correct L -", input: cups.standings)
      == failure(1, "no contest has this name: Sprnig Cup (--add adds it)")
    expect run_command("rename L 'Spring Cup' Final")
      == failure(1, "a contest already has this name: Final")
    expect run_command("rename L 'Spring Cup' 'Spring Cup'") == no_cup_recomputed
    expect read_file_bytes("L") == before

    rejudged = "contest 2026-04-11 Spring Cup\n1 chen\n2 ada\n3 dara\n4 brian\n"
    expect run_command("correct L -", input: rejudged).stdout
      == "ada\t1484\t1499\nchen\t1520\t1521\ndara\t1557\t1540\n"
  })
}

test "giving a contest its own name leaves alone a ledger that's due to be written afresh"
    with scenarios {
  with_worn_ledger(each(false, true), () => {
    before = read_file_bytes("L")
    expect run_command("rename L Final Final").exit_code == 0
    expect read_file_bytes("L") == before
  })
}

test "a new name that the standings couldn't hold is a wrong command line, whatever else is wrong"
    with scenarios {
  name = each("", " ", "Spring Cup ", " Spring Cup", "Spring\tCup", "Cup\n1 zed", "Cup\u{202e}")
  with_ledger(cups, () => {
    before = read_file_bytes("L")
    result = run_command("rename {each("L Final", "L Finale", "M Final")} '{name}'")
    expect result.exit_code == 2 and result.stdout == ""
    expect read_file_bytes("L") == before
  })
}

test "a new name that `rename` accepts can be written in the standings" with scenarios {
  name = each("final", "Final  2", "# 1", "contest", "--entries", "Coupe d’été\u{a0}")
  with_ledger(cups, () => {
    expect run_command("rename L Final -- '{name}'") == no_cup_recomputed
    expect run_command("correct L -", input: cups.standings.replace("Final", name))
      == no_cup_recomputed
  })
}

test "a void contest can be renamed, and holds its name against others" with scenarios {
  with_ledger(cups, () => {
    _ = run_command("correct L - --drop", input: "contest 2026-06-20 Final")
    expect run_command("rename L Final Void") == no_cup_recomputed
    expect run_command("results L Void") == CommandResult {}
    expect run_command("rename L 'Winter Cup' Void")
      == failure(1, "a contest already has this name: Void")
    expect run_command("rename L 'Winter Cup' Final") == no_cup_recomputed
  })
}

test "disqualifications follow a contest to its new name, and don't stay with the old one"
    with scenarios {
  with_ledger(() => {
    _ = run_command("disqualify L 'Seniors 1' mallory")
    expect run_command("rename L 'Seniors 1' Opener").exit_code == 0
    expect run_command("correct L -", input: club.replace("Seniors 1", "Opener")).stderr
      == "kept out of Opener: mallory\nrecomputed 0 of 5 contests\n"
    expect run_command("correct L - --add", input: "contest 2026-12-01 Seniors 1\n1 mallory").stderr
      == "recomputed 1 of 6 contests\n"
    expect run_command("history L mallory") == printed("""
      2026-09-12|Opener|mallory|disqualified|-|-
      2026-12-01|Seniors 1|mallory|1|1500|1500
      """)
  })
}

test "a new name that changes the order of a day's contests changes the ratings" with scenarios {
  with_tool(() => {
    _ = run_command("rate - --save L", input: duels)
    expect run_command("rename L Heat Tiebreak") == CommandResult {
      stdout: "ada\t1491\t1509\nbrian\t1509\t1491\n",
      stderr: "recomputed 2 of 3 contests\n",
    }

    expect run_command("show L") == run_command("rate -", input: duels.replace("Heat", "Tiebreak"))

    // This one passes only contests that share no student with it.
    expect run_command("rename L Side Aside")
      == CommandResult { stderr: "recomputed 0 of 3 contests\n" }
  })
}

test "--entries drops a renamed contest's lines under its old name, and lists them under the new"
    with scenarios {
  with_tool(() => {
    _ = run_command("rate - --save L", input: duels + "3 emil\n")
    _ = run_command("disqualify L Side emil")
    expect run_command("rename L Side Aside --entries").stdout
      == printed("""
        2026-05-02|Aside|chen|1|1500|1541
        2026-05-02|Aside|dara|2|1500|1459
        2026-05-02|Aside|emil|disqualified|-|-
        2026-05-02|Side|chen|dropped|-|-
        2026-05-02|Side|dara|dropped|-|-
        2026-05-02|Side|emil|dropped|-|-
        """).stdout
    expect run_command("rename L Heat Tiebreak --entries").stdout
      == printed("""
        2026-05-02|Heat|ada|dropped|-|-
        2026-05-02|Heat|brian|dropped|-|-
        2026-05-02|Semi|brian|1|1500|1541
        2026-05-02|Semi|ada|2|1500|1459
        2026-05-02|Tiebreak|ada|1|1459|1509
        2026-05-02|Tiebreak|brian|2|1541|1491
        """).stdout
    expect run_command("rename L Semi Semi --entries")
      == CommandResult { stderr: "recomputed 0 of 3 contests\n" }
  })
}
