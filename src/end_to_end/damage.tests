// A ledger that's damaged is refused.
import server/scenarios { read_file_bytes, run_command, write_file }
import ../main { with_tool }
import ../store
import ./helpers { failure, first_club_ledger, ledger_bytes, with_ledger }

// A file with damage in these first bytes isn't taken for a ledger at all.
const signature_size = store.signature.size

test "a damaged ledger is refused" (position: u16, flipped: u8) with scenarios {
  with_ledger(() => {
    var file = ledger_bytes()
    at = Int(position) % file.size
    if flipped == 0 { file.truncate(at) } else { file[at] ^= flipped }
    write_file("L", file)
    message = if at < signature_size { "that file isn't a ledger" } else { "the ledger is damaged" }
    expect run_command("show L") == failure(3, message)
  })
}

test "a corrected ledger that's damaged is refused by every command" (position: u16, flipped: u8)
    with scenarios {
  with_ledger(() => {
    _ = run_command("disqualify L Final ada")
    var file = ledger_bytes()
    file[signature_size + Int(position) % (file.size - signature_size)] ^= max(flipped, 1)
    write_file("L", file)
    write_file("slip", "contest 2026-11-14 Finale\n")
    for command in [
      "show L",
      "show L --on 2000-01-01",
      "history L ada",
      "history L zed",
      "results L",
      "results L Final",
      "results L Finale",
      "correct L slip",
      "correct L fix",
      "disqualify L Final dara",
      "disqualify L Final dara --entries",
      "disqualify L Final zed",
      "rename L Final Finale",
      "rename L Final Finale --entries",
      "rename L Final Final",
      "rename L Finale Final",
      "rename L Final 'Seniors 1'",
    ] {
      expect run_command(command) == failure(3, "the ledger is damaged")
    }

    expect read_file_bytes("L") == file
  })
}

test "a damaged ledger of the first release is refused" (position: u16, flipped: u8)
    with scenarios {
  with_tool(() => {
    var file = copy first_club_ledger
    at = signature_size + Int(position) % (file.size - signature_size)
    if flipped == 0 { file.truncate(at) } else { file[at] ^= flipped }
    write_file("L", file)
    expect run_command("show L") == failure(3, "the ledger is damaged")
    expect run_command("history L zed") == failure(3, "the ledger is damaged")
    expect run_command("results L Finale") == failure(3, "the ledger is damaged")
    expect run_command("correct L club") == failure(3, "the ledger is damaged")
  })
}
