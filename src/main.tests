// These tests run the real main on a simulated machine.
import server/scenarios {
  CommandResult, check_all_or_nothing, read_file_bytes, run_command, write_file,
}
import ./model { Sketches }

const club: [u8] = embed "../examples/club.txt"

fn with_tool(scene: fn()) {
  scenarios.run(main, autostart: false, files: [("club", club)], scene)
}

const club_ratings =
  "ada\t1574\nmallory\t1564\nfarah\t1531\nchen\t1498\ndara\t1478\nemil\t1445\nbrian\t1408\n"

test "it rates the example" with scenarios {
  with_tool(() => {
    expect run_command("rate club") == CommandResult { stdout: club_ratings }
    expect run_command("rate - --jobs 1", input: club) == CommandResult { stdout: club_ratings }
  })
}

test "the ratings are those of a plain replay in date order" (sketches: Sketches) with scenarios {
  contests = model.contests_of(sketches)
  with_tool(() => {
    expect run_command("rate -", input: model.standings_text(contests))
      == CommandResult { stdout: model.ratings_text(contests) }
  })
}

fn failure(exit_code: Int, message: Str) -> CommandResult {
  CommandResult { exit_code, stderr: "ratings: {message}\n" }
}

test "each kind of failure has its exit code" with scenarios {
  with_tool(() => {
    expect run_command("rate -", input: "contest 2024-01-06 a\n1 ann\n2 ann\n")
      == failure(1, "line 1: a student is in this contest twice: ann")
    expect run_command("rate club --jobs 0").exit_code == 2
    expect run_command("rate x") == failure(3, "x: no such file or folder")
  })
}

test "a saved ledger shows the same ratings, and isn't overwritten" with scenarios {
  with_tool(() => {
    expect run_command("rate club --save L") == CommandResult { stdout: club_ratings }
    expect run_command("rate - --save L") == failure(3, "L: it already exists")
    expect run_command("show L") == CommandResult { stdout: club_ratings }
    expect run_command("show club") == failure(3, "that file isn't a ledger")
  })
}

test "a damaged ledger is refused" (position: u16, flipped: u8) with scenarios {
  with_tool(() => {
    _ = run_command("rate club --save L")
    var file = read_file_bytes("L") else panic("it was saved")
    at = Int(position) % file.size
    if flipped == 0 { file.truncate(at) } else { file[at] ^= flipped }
    write_file("L", file)
    expect run_command("show L")
      == failure(3, if at < 15 { "that file isn't a ledger" } else { "the ledger is damaged" })
  })
}

test "whatever fails, a new ledger is saved whole or not at all" with scenarios {
  with_tool(() => check_all_or_nothing("rate club --save L", reads: ["show L"]))
}
