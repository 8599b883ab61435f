// What `disqualify` and `correct` do, and what they refuse.
import server/scenarios { CommandResult, read_file_bytes, run_command }
import ./helpers {
  club_ratings, failure, ledger_bytes, mallory_kept_out, with_ledger, with_worn_ledger,
}

test "a disqualification lists what changed, and can't be repeated" with scenarios {
  with_ledger(() => {
    expect run_command("disqualify L 'Seniors 1' mallory") == CommandResult {
      stdout: "ada\t1574\t1603\nbrian\t1408\t1422\nchen\t1498\t1515\ndara\t1478\t1480\nfarah\t1531\t1534\nmallory\t1564\tunrated\n",
      stderr: "recomputed 3 of 5 contests\n",
    }

    expect run_command("disqualify L 'Seniors 1' mallory")
      == failure(1, "that contest has no entry for mallory")
  })
}

test "a disqualification outlasts a new date, a voiding and a rewrite" with scenarios {
  with_ledger(() => {
    _ = run_command("disqualify L 'Seniors 1' mallory")
    expect run_command("correct L club") == mallory_kept_out
    between = each("contest 2026-12-01 Seniors 1\n1 ada\n", "contest 2026-09-12 Seniors 1\n")
    expect run_command("correct L - --drop", input: between).exit_code == 0

    // Only a rewrite makes the file smaller.
    var size = 0
    while ledger_bytes().size > size {
      size = ledger_bytes().size
      expect run_command(
        "correct L -",
        input: "contest 2026-10-10 Juniors 2\n1 dara\n2 farah\n3 emil\n",
      ).exit_code == 0
      expect run_command(
        "correct L -",
        input: "contest 2026-10-10 Juniors 2\n1 emil\n2 farah\n3 dara\n",
      ).exit_code == 0
    }

    expect run_command("correct L club").stderr.starts_with("kept out of Seniors 1: mallory\n")
    expect not run_command("show L").stdout.contains("mallory")
  })
}

test "--reinstate lifts just the disqualifications that the file lists" with scenarios {
  with_ledger(() => {
    for entry in ["'Seniors 1' ada mallory", "'Seniors 2' ada", "Final ada chen"] {
      expect run_command("disqualify L {entry}").exit_code == 0
    }

    // A refusal lifts none, though it could have lifted one.
    final = "contest 2026-11-14 Final\n1 ada\n2 farah\n3 chen\n4 dara\n"
    expect run_command(
      "correct L - --reinstate zed --reinstate ada --reinstate mallory",
      input: final,
    ) == failure(1, "nothing to reinstate for mallory")
    expect run_command("correct L - --reinstate chen --reinstate chen", input: final).stderr
      == "kept out of Final: ada\nrecomputed 1 of 5 contests\n"
    expect run_command("correct L - --reinstate ada", input: final).stderr
      == "recomputed 1 of 5 contests\n"
    expect run_command("correct L club").stderr
      == "kept out of Seniors 1: ada\nkept out of Seniors 1: mallory\nkept out of Seniors 2: ada\n"
        + "recomputed 0 of 5 contests\n"
    expect run_command("correct L club --reinstate mallory --reinstate ada").exit_code == 0
    expect run_command("show L").stdout == club_ratings
    expect run_command("correct L club") == CommandResult { stderr: "recomputed 0 of 5 contests\n" }
  })
}

test "a rejudge keeps a cheat out, its slips are refused, and --reinstate lets her back"
    with scenarios {
  rejudged = "contest 2026-09-12 Seniors 1\n1 mallory\n2 ada\n3 brian\n4 chen\n"
  cut_off = "contest 2026-11-14 Final\n1 ada\n2 farah\n"
  playoff = "contest 2026-11-21 Playoff\n1 emil\n2 mallory\n"
  with_ledger(() => {
    _ = run_command("disqualify L 'Seniors 1' mallory")
    expect run_command("correct L -", input: rejudged) == CommandResult {
      stdout: "ada\t1603\t1601\nbrian\t1422\t1445\nchen\t1515\t1496\ndara\t1480\t1479\nfarah\t1534\t1533\n",
      stderr: "kept out of Seniors 1: mallory\nrecomputed 3 of 5 contests\n",
    }

    expect run_command("correct L -", input: rejudged.replace("Seniors", "Senoirs") + cut_off)
      == failure(1, "no contest has this name: Senoirs 1 (--add adds it)")
    expect run_command("correct L - --reinstate mallory", input: rejudged + cut_off)
      == failure(1, "Final would lose chen (--drop allows it)")
    without_her = "contest 2026-09-12 Seniors 1\n1 brian\n2 ada\n3 chen\n"
    expect run_command("correct L - --reinstate mallory", input: without_her)
      == failure(1, "nothing to reinstate for mallory")
    expect run_command(
      "correct L - --add --drop --reinstate mallory",
      input: rejudged + cut_off + playoff,
    )
      == CommandResult {
        stdout: "ada\t1601\t1550\nbrian\t1445\t1425\nchen\t1496\t1504\ndara\t1479\t1541\nemil\t1445\t1499\nfarah\t1533\t1472\nmallory\tunrated\t1509\n",
        stderr: "recomputed 4 of 6 contests\n",
      }
  })
}

test "a correction that's refused changes nothing" with scenarios {
  with_ledger(() => {
    before = read_file_bytes("L")
    expect run_command("disqualify L Finale ada") == failure(1, "no contest has this name: Finale")
    expect run_command("disqualify L Final ada emil")
      == failure(1, "that contest has no entry for emil")
    expect run_command("disqualify L Final ada zed")
      == failure(1, "that contest has no entry for zed")
    expect run_command("disqualify L Final").exit_code == 2
    expect run_command("correct L -", input: "contest 2026-11-14 Final\n1 dara\noops").exit_code
      == 1
    expect run_command("correct M fix") == failure(3, "M: no such file or folder")
    expect run_command("correct club fix") == failure(3, "that file isn't a ledger")
    expect read_file_bytes("L") == before and read_file_bytes("M") is none
  })
}

test "adding a contest takes --add, and dropping an entrant takes --drop" with scenarios {
  with_ledger(() => {
    before = read_file_bytes("L")
    (misspelled, cut_off) =
      ("contest 2026-09-12 Senoirs 1\n", "contest 2026-11-14 Final\n1 ada\n2 farah\n")
    expect run_command("correct L -", input: cut_off + misspelled)
      == failure(1, "no contest has this name: Senoirs 1 (--add adds it)")
    expect run_command("correct L - --add", input: cut_off + misspelled)
      == failure(1, "Final would lose chen (--drop allows it)")
    expect run_command("correct L -", input: "contest 2026-11-15 Final\n")
      == failure(1, "Final would lose ada (--drop allows it)")
    expect run_command("correct L -", input: cut_off + misspelled + "1 a\n2 a\n")
      == failure(1, "line 4: a student is in this contest twice: a")
    expect read_file_bytes("L") == before

    expect run_command("correct L - --add --drop", input: cut_off + misspelled).stderr
      == "recomputed 2 of 6 contests\n"
    expect run_command("correct L club").exit_code == 0
    expect run_command("show L").stdout == club_ratings
  })
}

test "a refusal names the first student by bytes, even one whom a correction added" with scenarios {
  with_ledger(() => {
    final = "contest 2026-11-14 Final\n1 ada\n2 farah\n3 chen\n"
    expect run_command("correct L -", input: "{final}4 dara\n5 élan\n6 Zed\n").exit_code == 0
    expect run_command("correct L -", input: final)
      == failure(1, "Final would lose Zed (--drop allows it)")
  })
}

test "a refusal leaves alone a ledger that's due to be written afresh" with scenarios {
  with_worn_ledger(each(false, true), () => {
    before = read_file_bytes("L")
    name = each("Final", "Finale")
    expect run_command("correct L -", input: "contest 2026-11-14 {name}\n1 zed\n").exit_code == 1
    expect read_file_bytes("L") == before
  })
}
