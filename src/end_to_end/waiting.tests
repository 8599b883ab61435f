// Commands that run at once take turns at a ledger, and one that waits long says so.
import io
import sim
import server/scenarios {
  HostProcess, check_concurrent, main_host, read_file_bytes, run_command, start_command, wait,
  write_file,
}
import ../main { with_tool }
import ./helpers { Concurrent, ledger_bytes, with_ledger, with_worn_ledger }

test "two commands at once act as if one ran after the other" (
  first: Concurrent,
  second: Concurrent,
) with scenarios {
  set_time_limit(120s)
  with_ledger(() => check_concurrent(first.arguments, second.arguments, reads: ["show L"]))
}

test "of two commands at once that want one name, or one contest, each sees what the other did"
    with scenarios {
  other = each(
    "rename L 'Seniors 2' Playoff",
    "rename L Final Finale",
    "rename L 'Seniors 2' Final",
    "correct L playoff --add",
    "disqualify L Final ada",
  )
  with_ledger(() => {
    write_file("playoff", "contest 2026-11-21 Playoff\n1 emil\n2 mallory\n")
    (first, second) = each(("rename L Final Playoff", other), (other, "rename L Final Playoff"))
    check_concurrent(first, second, reads: ["results L"])
  })
}

test "of two runs that save under one name, one waits and is refused" with scenarios {
  with_tool(() => check_concurrent("rate club --save L", "rate - --save L", reads: ["show L"]))
}

test "a command that waits while the ledger is written afresh finds the new one" with scenarios {
  other = each(Concurrent.disqualify, Concurrent.show).arguments
  with_worn_ledger(each(false, true), () => check_concurrent("correct L fix", other, reads: [
    "show L",
  ]))
}

// By this file operation, a correction has locked the ledger, and hasn't yet replaced it. Any such
// operation would do, and the test fails if this stops being one.
const while_rewriting = 15

test "`show` lists the new ratings after waiting for a correction that writes the ledger afresh"
    with scenarios {
  with_worn_ledger(false, () => {
    before = ledger_bytes()
    (_, paused) = sim.pause_at_file_operation(
      while_rewriting,
      1m,
      () => run_command("correct L fix"),
      _ => {
        process = start_command("show L")
        expect process.wait_for_exit(1s) is none and ledger_bytes() == before
        process
      },
    )

    show = paused else panic("the correction was paused")
    expect show.wait_for_exit(1m) == 0
    expect show.stdout() == run_command("show L").stdout
  })
}

// Pauses a correction before each of its file operations in turn, and starts the other command.
// `check_concurrent` would let that one come first even after it had waited.
fn check_waiting(other: Str) {
  before = ledger_bytes()
  expect run_command("correct L fix").exit_code == 0
  (afterward, ratings) = (run_command(other), run_command("show L"))

  var wait_count = 0, operation = 0
  loop {
    operation += 1
    write_file("L", before)
    (_, paused) = sim.pause_at_file_operation(
      operation,
      1m,
      () => run_command("correct L fix"),
      _ => {
        process = start_command(other)
        (process, process.wait_for_exit(1s) is none)
      },
    )

    (process, has_waited) = paused else break
    expect process.wait_for_exit(1m) == 0
    if not has_waited { continue }
    wait_count += 1
    expect (process.stdout(), process.stderr()) == (afterward.stdout, afterward.stderr)
    expect run_command("show L") == ratings
  }

  expect wait_count > 0
}

test "any command that waits for a correction acts on its result, however that was saved"
    with scenarios {
  set_time_limit(120s)
  other = each(Concurrent.all).arguments
  if each(false, true) {
    with_worn_ledger(each(false, true), () => check_waiting(other))
  } else {
    with_ledger(() => check_waiting(other))
  }
}

test "a long wait says only what it's waiting for" with scenarios {
  command = each("disqualify L 'Seniors 1' mallory", "show L")
  with_ledger(() => {
    process = main_host().run_function(() => {
      _lock = io.lock("L")
      waiting = start_command(command)
      expect waiting.wait_for_exit(14s) is none
      waiting
    })

    expect process.stderr() == "waiting for another command to finish with L\n"
    expect process.wait_for_exit(1m) == 0
  })
}

// Takes a command that has just begun to wait, and `pass`, which lets that much time go by.
fn check_notice(process: HostProcess, path: Str, pass: fn(Duration)) {
  pass(9s)
  expect process.stderr() == ""
  for time in [2s, 2m] {
    pass(time)
    expect process.exit_code() is none and process.stdout() == ""
    expect process.stderr() == "waiting for another command to finish with {path}\n"
  }
}

test "any command says once that it's waiting, after 10 s, however often the ledger is replaced"
    with scenarios {
  set_time_limit(120s)
  (command, path) = (each(Concurrent.all).arguments, each("L", "././L"))
  is_replaced = each(false, true)
  with_ledger(() => {
    write_file("twin", ledger_bytes())
    expected = run_command(command.replace(" L", " twin"))
    process = main_host().run_function(() => {
      var lock = io.lock("L")
      waiting = start_command(command.replace(" L", " {path}"))
      check_notice(waiting, path, time => {
        wait(time / 2)
        if is_replaced {
          io.copy_file("L", "next")
          next = io.lock("next")
          io.rename("next", "L")
          lock = next
        }

        wait(time / 2)
      })

      _ = take lock
      waiting
    })

    expect process.wait_for_exit(1m) == 0 and process.stdout() == expected.stdout
    expect process.stderr()
      == "waiting for another command to finish with {path}\n{expected.stderr}"
  })
}

// By this file operation, `rate --save` has begun the new file, and hasn't yet given it its name.
// Any such operation would do, and the test fails if this stops being one.
const while_creating = 12

test "`rate --save` says once that it's waiting, behind another that's saving under that name"
    with scenarios {
  with_tool(() => {
    (first, second) = sim.pause_at_file_operation(
      while_creating,
      3h,
      () => start_command("rate club --save L").wait_for_exit(3h),
      _ => {
        expect read_file_bytes("L") is none
        process = start_command("rate club --save ./L")
        check_notice(process, "./L", time => wait(time))
        process
      },
    )

    expect first == 0 and second?.wait_for_exit(1m) == 3
  })
}
