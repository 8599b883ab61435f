// Asking for help, and names that look like options.
import server/scenarios { CommandResult, read_file_bytes, run_command }
import ../main { with_tool }
import ./helpers { dashed_name, failure, printed, with_ledger }

const misplaced_help = failure(
  2,
  "help has to be asked for before the file, and -- goes before names that start with a dash"
    + " (see --help)",
)

// Each is cut just before the word that names its first file.
const command_lines: List<(List<Text>, List<Text>)> = [
  (["rate"], ["club", "--save M"]),
  (["rate", "--jobs 1"], ["-"]),
  (["rate"], ["--save M", "club"]),
  (["rate"], ["--save=M", "club"]),
  (["-j 1", "disqualify", "--entries"], ["L", "Final", "ada", "chen"]),
  (["correct", "--reinstate ada"], ["L", "fix", "--add"]),
  (["rename"], ["L", "--entries", "Final", "Finale"]),
  (["show", "--on 2026-10-10"], ["L", "-j 1"]),
  (["history"], ["L", "ada"]),
  (["results"], ["L", "Final"]),
]

test "in every command, help is given before the file, and is a wrong command line after it"
    with scenarios {
  (start, rest) = each(command_lines)
  (words, help) = (start + rest, each("-h", "--help"))
  with_ledger(() => {
    before = read_file_bytes("L")
    for at in 0..=words.size {
      result = run_command("{words[..at].join(" ")} {help} {words[at..].join(" ")}")
      if at <= start.size {
        expect result.exit_code == 0 and result.stdout.starts_with("usage: ratings ")
        expect result.stderr == ""
      } else {
        expect result == misplaced_help
      }
    }

    expect read_file_bytes("L") == before and read_file_bytes("M") is none
  })
}

test "a student named -h is disqualified only after --" with scenarios {
  with_ledger(dashed_name, () => {
    for command in ["disqualify L Open mallory -h", "rename L Open --help", "history L -h"] {
      expect run_command(command) == misplaced_help
    }

    expect run_command("results L Open") == printed("""
      2026-03-07|Open|mallory|1|1500|1563
      2026-03-07|Open|-h|2|1500|1517
      2026-03-07|Open|ada|3|1500|1479
      2026-03-07|Open|brian|4|1500|1440
      """)
    expect run_command("disqualify L Open -- mallory -h") == CommandResult {
      ..printed("-h|1457|1446\nada|1479|1531\nbrian|1501|1524\nmallory|1563|unrated"),
      stderr: "recomputed 2 of 2 contests\n",
    }

    expect run_command("history L -- -h")
      == printed("2026-03-07|Open|-h|disqualified|-|-\n2026-05-09|Final|-h|3|1500|1446")
  })
}

test "whatever a student's name, a disqualification that exits with 0 has taken them out"
    with scenarios {
  name = "{each("-", "--")}{each("h", "hh", "help", "version", "completions", "x", "2", " x")}"
    + each("", "x", "=x")
  with_tool(() => {
    _ = run_command("rate - --save L", input: "contest 2026-03-07 Open\n1 {name}\n2 ada\n")
    result = run_command("disqualify L Open ada '{name}'")
    is_out = run_command("history L -- '{name}'").stdout.contains("disqualified")
    expect result.exit_code == if is_out { 0 } else { 2 }
  })
}

test "a student whose name looks like an option can be disqualified and reinstated" with scenarios {
  with_tool(() => {
    duel = "contest 2024-01-06 duel\n1 -j\n2 bob\n"
    _ = run_command("rate - --save L", input: duel)
    expect run_command("disqualify L duel -- -j").stdout == "-j\t1541\tunrated\nbob\t1459\t1500\n"
    expect run_command("correct L - --reinstate=-j", input: duel).stdout
      == "-j\tunrated\t1541\nbob\t1500\t1459\n"
  })
}
