// Whatever fails, a change is saved whole or not at all, and the exit code doesn't mislead.
import file_details
import io
import sim
import server/scenarios {
  CommandResult, check_all_or_nothing, main_host, read_file_bytes, remove_file, run_command,
  set_disk_fault, write_file,
}
import ../main { club, with_tool }
import ./helpers {
  Concurrent, dashed_name, duels, failure, first_club_ledger, ledger_bytes, with_ledger,
  with_worn_ledger,
}

test "whatever fails, a new ledger is saved whole or not at all" with scenarios {
  with_tool(() => check_all_or_nothing("rate club --save L", reads: ["show L"]))
}

test "whatever fails, a correction is saved whole or not at all" with scenarios {
  set_time_limit(120s)
  command = each(Concurrent.disqualify, Concurrent.correct, Concurrent.entries).arguments
  with_ledger(() => check_all_or_nothing(command, reads: ["show L"]))
}

test "whatever fails, a correction that writes the ledger afresh is saved whole or not at all"
    with scenarios {
  with_worn_ledger(each(false, true), () => check_all_or_nothing("correct L fix", reads: [
    "show L",
  ]))
}

test "whatever fails, a disqualification or a pardon is remembered just when it took effect"
    with scenarios {
  with_ledger(() => {
    _ = run_command("disqualify L Final ada")
    command = each("disqualify L Final dara", "correct L club --reinstate ada")

    // That correction changes nothing, unless an entry is out and isn't remembered.
    check_all_or_nothing(command, reads: ["correct L club", "show L"])
  })
}

test "whatever fails, a name, its disqualifications and the ratings change together or not at all"
    with scenarios {
  set_time_limit(120s)
  with_tool(() => {
    _ = run_command("rate - --save L", input: duels)
    _ = run_command("correct L -", input: "contest 2026-05-02 Heat\n1 ada\n2 brian\n3 emil\n")
    _ = run_command("disqualify L Heat emil")
    check_all_or_nothing("rename L Heat Tiebreak", reads: ["results L", "show L"])
  })
}

// No command of these tests has this many file operations.
const last_operation = 50

// The backup has the earlier one write the ledger afresh, and it may be killed before the new
// file's name is durable. The ledger is large enough for the later one to append to that.
test "by any name, a correction outlasts a power cut, wherever the one before it was killed"
    with scenarios {
  name = each("L", "links/L", "links/up/L")
  operation = each(1..=last_operation)
  crowd = List.filled_by(500, k => "{k + 1} student {k}\n").join("")
  with_tool(() => {
    _ = run_command("rate - --save L", input: concat([club, "contest 2026-01-01 Open\n", crowd]))
    main_host().run_function(() => {
      file_details.make_hard_link("L", "backup")
      io.make_folders("links")
      file_details.make_symlink("../L", "links/L")
      file_details.make_symlink("..", "links/up")
      io.sync("links")
    })

    (_, killed) = sim.pause_at_file_operation(
      operation,
      1m,
      () => run_command("disqualify L Final ada"),
      caller => sim.kill(caller),
    )

    if operation == last_operation { expect killed is none }
    expect run_command("disqualify {name} Final dara").exit_code == 0
    saved = run_command("results L Final")
    main_host().edit_disk(disk => disk.restart(0))
    expect run_command("results L Final") == saved
  })
}

test "a correction refuses a descriptor for its ledger, whatever else is wrong" with scenarios {
  path = each("/dev/stdin", "/dev/fd/0", "/dev/fd/99")
  command = each(
    "disqualify {path} Open mallory",
    "correct {path} club",
    "correct {path} L",
    "correct {path} missing",
    "rename {path} Open Heat",
    "rename {path} Open Open",
  )
  with_ledger(dashed_name, () => {
    expect run_command(command)
      == failure(3, "a correction can't be saved through {path}: give the file's own path")
  })
}

fn may_have_been_saved(result: CommandResult) -> Bool {
  result.exit_code == 4 and result.stdout == "" and result.stderr.contains("may have been saved")
}

test "a correction whose last sync fails says that it may have been saved" with scenarios {
  with_ledger(() => {
    // It syncs the folder, the new parts and then the header.
    set_disk_fault(:error_after(2))
    result = run_command("disqualify L 'Seniors 1' mallory --entries")
    set_disk_fault(:ok)
    expect run_command("history L mallory").stdout.contains("disqualified")
    expect may_have_been_saved(result)
  })
}

test "a disk that's full at the first write saves nothing, and the exit code is 3" with scenarios {
  command = each("correct L fix", "correct V1 fix", "rate club --save M")
  with_ledger(() => {
    write_file("V1", first_club_ledger)
    before = ["L", "V1", "M"].map(name => read_file_bytes(name))
    set_disk_fault(:full)
    result = run_command(command)
    expect result.exit_code == 3 and result.stdout == ""
    expect ["L", "V1", "M"].map(name => read_file_bytes(name)) == before
  })
}

// Fails each of the command's calls to the disk in turn, or with `stays_broken`, all from there on.
// `restore` puts the ledger L back as it was.
fn check_exit_codes(command: Str, stays_broken: Bool, restore: fn()) {
  restore()
  before = run_command("results L")
  (success, after) = (run_command(command), run_command("results L"))
  expect success.exit_code == 0 and after != before

  var false_alarms = 0
  for call in 0..last_operation {
    restore()
    failing = [call] + List.filled(if stays_broken { last_operation } else { 0 }, 0)
    main_host().edit_disk(disk => disk.failing_calls = failing)
    result = run_command(command)
    unused = main_host().edit_disk(disk => disk.failing_calls.take())
    now = run_command("results L")
    if unused.size == failing.size {
      // The command has no more calls. Only the one that would have made the change is in doubt.
      expect result == success and (stays_broken or false_alarms <= 1)
      return
    }

    match result.exit_code {
      0 => expect result.stdout == success.stdout and now == after
      3 => expect result.stdout == "" and now == before
      else => {
        expect may_have_been_saved(result) and (now == before or now == after)
        if now == before { false_alarms += 1 }
      }
    }
  }

  panic("the command has more calls than that")
}

fn check_correction_codes(leftover: [u8]) {
  command = each(Concurrent.entries, Concurrent.correct, Concurrent.rename).arguments
  file = ledger_bytes() + leftover
  check_exit_codes(command, each(false, true), () => write_file("L", file))
}

test "whichever call fails, exit code 3 means that the ledger reads as before" with scenarios {
  with_ledger(() => check_correction_codes(each("", "from an interrupted correction")))
}

test "whichever call fails in writing a ledger afresh, exit code 3 means that it reads as before"
    with scenarios {
  with_worn_ledger(each(false, true), () => check_correction_codes(""))
}

test "whichever call fails in `rate --save`, exit code 3 means that no ledger was made"
    with scenarios {
  with_tool(() => check_exit_codes("rate club --save L", each(false, true), () => remove_file("L")))
}
