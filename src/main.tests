// These tests run the real main on a simulated machine.
import server/scenarios { CommandResult, run_command }
import ./model { Sketches }

const club: [u8] = embed "../examples/club.txt"

fn with_tool(scene: fn()) {
  scenarios.run(main, autostart: false, files: [("club", club)], scene)
}

const club_ratings =
  "ada\t1574\nmallory\t1564\nfarah\t1531\nchen\t1498\ndara\t1478\nemil\t1445\nbrian\t1408\n"

test "it rates the example" with scenarios {
  with_tool(() => {
    expect run_command("rate club") == CommandResult { stdout: club_ratings }
    expect run_command("rate - --jobs 1", input: club) == CommandResult { stdout: club_ratings }
  })
}

test "the ratings are those of a plain replay in date order" (sketches: Sketches) with scenarios {
  contests = model.contests_of(sketches)
  with_tool(() => {
    expect run_command("rate -", input: model.standings_text(contests))
      == CommandResult { stdout: model.ratings_text(contests) }
  })
}

fn failure(exit_code: Int, message: Str) -> CommandResult {
  CommandResult { exit_code, stderr: "ratings: {message}\n" }
}

test "each kind of failure has its exit code" with scenarios {
  with_tool(() => {
    expect run_command("rate -", input: "contest 2024-01-06 a\n1 ann\n2 ann\n")
      == failure(1, "line 1: a student is in this contest twice: ann")
    expect run_command("rate club --jobs 0").exit_code == 2
    expect run_command("rate x") == failure(3, "x: no such file or folder")
  })
}
