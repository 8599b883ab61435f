// Ledgers that the first two releases saved still open.
import server/scenarios { CommandResult, read_file_bytes, run_command, write_file }
import ../main { club, with_tool }
import ./helpers {
  club_ratings, first_club_ledger, mallory_kept_out, second_club_ledger, with_ledger,
}

test "a ledger of the first release is shown and corrected as a new one is" with scenarios {
  command = each(
    "disqualify FILE 'Seniors 1' mallory",
    "correct FILE fix",
    "correct FILE club",
    "rename FILE 'Seniors 1' Heat",
  ) + each("", " --entries")
  with_ledger(() => {
    write_file("V1", first_club_ledger)
    expect run_command("show V1") == CommandResult { stdout: club_ratings }
    expect run_command(command.replace("FILE", "V1")) == run_command(command.replace("FILE", "L"))
    expect run_command("show V1") == run_command("show L")
  })
}

test "a ledger of the second release opens, and remembers only new disqualifications"
    with scenarios {
  with_tool(() => {
    write_file("L", second_club_ledger)
    expect run_command("show L").stdout.starts_with("ada\t1603\n")
    expect run_command("correct L club").stderr == "recomputed 3 of 5 contests\n"
    expect run_command("show L").stdout == club_ratings
    _ = run_command("disqualify L 'Seniors 1' mallory")
    expect run_command("correct L club") == mallory_kept_out
  })
}

test "an older ledger's past reads as a new one's does, and stays as it was" with scenarios {
  (file, command) = (
    each(first_club_ledger, second_club_ledger),
    each("results FILE", "results FILE Final", "history FILE ada", "show FILE --on 2026-10-10"),
  )
  with_ledger(() => {
    write_file("old", file)

    // The second release didn't remember that disqualification, so it's as if she was dropped.
    if file == second_club_ledger {
      _ = run_command("correct L - --drop", input: club.replace("1 mallory\n", ""))
    }

    result = run_command(command.replace("FILE", "old"))
    expect result.exit_code == 0 and result == run_command(command.replace("FILE", "L"))
    expect read_file_bytes("old") == file
  })
}
