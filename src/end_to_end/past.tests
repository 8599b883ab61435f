// `results`, `history` and `show --on`, and what --entries says that a correction did to them.
import server/scenarios { CommandResult, run_command }
import ./helpers { Sample, club_ratings, failure, printed, with_ledger }

const term = Sample {
  standings: "contest 2026-09-12 Seniors 1\n10 mallory\n20 chen\n20 brian\n30 ada\n"
    + "contest 2026-09-12 Juniors 1\n1 dara\n2 emil\n3 Gus\n"
    + "contest 2026-10-10 Seniors 2\n1 ada\n2 chen\n"
    + "contest 2026-10-10 Juniors 2\n1 emil\n2 dara\n"
    + "contest 2026-11-14 Final\n1 ada\n2 emil\n3 mallory\n",
  ratings: "ada\t1550\nemil\t1543\ndara\t1507\nmallory\t1501\nbrian\t1500\nchen\t1453\nGus\t1446\n",
}

test "`results` lists every entry by contest, place and name" with scenarios {
  with_ledger(term, () => {
    expect run_command("results L") == printed("""
      2026-09-12|Juniors 1|dara|1|1500|1554
      2026-09-12|Juniors 1|emil|2|1500|1500
      2026-09-12|Juniors 1|Gus|3|1500|1446
      2026-09-12|Seniors 1|mallory|1|1500|1560
      2026-09-12|Seniors 1|brian|2|1500|1500
      2026-09-12|Seniors 1|chen|2|1500|1500
      2026-09-12|Seniors 1|ada|4|1500|1440
      2026-10-10|Juniors 2|emil|1|1500|1547
      2026-10-10|Juniors 2|dara|2|1554|1507
      2026-10-10|Seniors 2|ada|1|1440|1487
      2026-10-10|Seniors 2|chen|2|1500|1453
      2026-11-14|Final|ada|1|1487|1550
      2026-11-14|Final|emil|2|1547|1543
      2026-11-14|Final|mallory|3|1560|1501
      """)
  })
}

test "a history has a student's disqualifications, even from a void contest" with scenarios {
  with_ledger(term, () => {
    _ = run_command("disqualify L 'Seniors 1' mallory")
    expected = printed("""
      2026-09-12|Seniors 1|mallory|disqualified|-|-
      2026-11-14|Final|mallory|3|1500|1448
      """)
    expect run_command("history L mallory") == expected

    _ = run_command(
      "correct L - --drop",
      input: "contest 2026-09-12 Seniors 1\ncontest 2026-11-14 Final",
    )
    only_line = printed("2026-09-12|Seniors 1|mallory|disqualified|-|-")
    expect run_command("history L mallory") == only_line
    expect run_command("results L 'Seniors 1'") == only_line
    expect run_command("results L Final") == CommandResult {}

    // He was in just that contest, and was dropped.
    expect run_command("history L brian") == failure(1, "no entry has this student: brian")
    expect run_command("history L Ada") == failure(1, "no entry has this student: Ada")
  })
}

test "`show --on` takes just the dates that standings do, and a line gives one as it was written"
    with scenarios {
  date = each(
    "2028-02-29",
    "0000-01-01",
    "0999-12-31",
    "9999-12-31",
    "2026-02-29",
    "2026-13-01",
    "2026-1-05",
    "20260105",
    "+026-01-05",
    "12026-01-05",
    "2026-01-05T00:00:00Z",
    "today",
    "",
  )
  with_ledger(() => {
    is_date = run_command("rate - --save M", input: "contest {date} solo\n1 ann\n").exit_code == 0
    expect run_command("show L --on '{date}'").exit_code == if is_date { 0 } else { 2 }
    if is_date {
      expect run_command("results M") == printed("{date}|solo|ann|1|1500|1500")
    }
  })
}

test "nobody has a rating before the first contest, and `show` has those after the last"
    with scenarios {
  with_ledger(() => {
    expect run_command("show L --on 2026-09-11") == CommandResult {}
    expect run_command("show L --on {each("2026-11-14", "9999-12-31")}").stdout == club_ratings
  })
}

test "--entries lists what a disqualification, a drop and a new date did to the past"
    with scenarios {
  fix = "contest 2026-09-13 Seniors 1\n20 chen\n20 brian\n30 ada\n10 mallory\n"
    + "contest 2026-09-12 Juniors 1\n1 dara\n2 emil\n"
  with_ledger(term, () => {
    disqualified = run_command("disqualify L 'Seniors 1' mallory --entries")
    expect disqualified.stderr == "recomputed 3 of 5 contests\n"
    expect CommandResult { ..disqualified, stderr: "" } == printed("""
      2026-09-12|Seniors 1|brian|1|1500|1527
      2026-09-12|Seniors 1|chen|1|1500|1527
      2026-09-12|Seniors 1|ada|3|1500|1446
      2026-09-12|Seniors 1|mallory|disqualified|-|-
      2026-10-10|Seniors 2|ada|1|1446|1496
      2026-10-10|Seniors 2|chen|2|1527|1477
      2026-11-14|Final|ada|1|1496|1556
      2026-11-14|Final|emil|2|1547|1539
      2026-11-14|Final|mallory|3|1500|1448
      """)

    corrected = run_command("correct L - --drop --entries", input: fix)
    expect corrected.stderr == "kept out of Seniors 1: mallory\nrecomputed 3 of 5 contests\n"
    expect CommandResult { ..corrected, stderr: "" } == printed("""
      2026-09-12|Juniors 1|dara|1|1500|1541
      2026-09-12|Juniors 1|emil|2|1500|1459
      2026-09-12|Juniors 1|Gus|dropped|-|-
      2026-09-13|Seniors 1|brian|1|1500|1527
      2026-09-13|Seniors 1|chen|1|1500|1527
      2026-09-13|Seniors 1|ada|3|1500|1446
      2026-09-13|Seniors 1|mallory|disqualified|-|-
      2026-10-10|Juniors 2|emil|1|1459|1509
      2026-10-10|Juniors 2|dara|2|1541|1491
      2026-11-14|Final|ada|1|1496|1551
      2026-11-14|Final|emil|2|1509|1507
      2026-11-14|Final|mallory|3|1500|1447
      """)

    expect run_command("results L 'Seniors 1'") == printed("""
      2026-09-13|Seniors 1|brian|1|1500|1527
      2026-09-13|Seniors 1|chen|1|1500|1527
      2026-09-13|Seniors 1|ada|3|1500|1446
      2026-09-13|Seniors 1|mallory|disqualified|-|-
      """)
    expect run_command("show L --on 2026-10-10")
      == printed("brian|1527\nemil|1509\nada|1496\ndara|1491\nchen|1477")
    expect run_command("history L Gus") == failure(1, "no entry has this student: Gus")
    expect run_command("correct L - --entries", input: fix).stdout == ""
  })
}

test "--entries lists a void contest's disqualifications when its date moves" with scenarios {
  with_ledger(term, () => {
    _ = run_command("disqualify L Final ada emil mallory")
    expect run_command("correct L - --entries", input: "contest 2026-11-15 Final").stdout
      == printed("""
        2026-11-15|Final|ada|disqualified|-|-
        2026-11-15|Final|emil|disqualified|-|-
        2026-11-15|Final|mallory|disqualified|-|-
        """).stdout
  })
}
