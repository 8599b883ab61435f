// What a command does when its standard output is closed.
import server/scenarios { CommandResult, run_command, start_command, write_file }
import ../main { with_tool }
import ./helpers { with_ledger }

test "a reader that goes away ends a plain listing quietly" with scenarios {
  with_ledger(() => {
    process = start_command(
      each("show L", "rate club", "results L", "history L ada", "show L --on 2026-10-10")
    )
    process.close_output()
    expect process.wait_for_exit(1m) == 141 and process.stderr() == ""
  })
}

test "a correction whose list is lost says that it was saved" with scenarios {
  with_ledger(() => {
    process = start_command(each("correct L fix", "correct L fix --entries"))
    process.close_output()
    expect process.wait_for_exit(1m) == 4
    expect process.stderr().starts_with("ratings: the ledger is saved, but the list was lost")
    expect run_command("correct L fix") == CommandResult { stderr: "recomputed 0 of 5 contests\n" }
  })
}

test "a rename whose list is lost exits with 4, and is saved" with scenarios {
  with_ledger(() => {
    process = start_command("rename L Final Finale --entries")
    process.close_output()
    expect process.wait_for_exit(1m) == 4
    expect run_command("results L Finale").exit_code == 0
  })
}

test "an entry that's kept out is named in full, even if the list is lost" with scenarios {
  name = "m".repeat(2000)
  with_tool(() => {
    write_file("fix", "contest 2024-01-06 a \"duel\"\n1 {name}\n2 ann\n3 bob\n")
    _ = run_command("rate - --save L", input: "contest 2024-01-06 a \"duel\"\n1 {name}\n")
    _ = run_command("disqualify L 'a \"duel\"' {name}")
    process = start_command("correct L fix")
    process.close_output()
    expect process.wait_for_exit(1m) == 4
    expect process.stderr()
      .starts_with("kept out of a \"duel\": {name}\nratings: the ledger is saved")
  })
}
