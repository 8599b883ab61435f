# Reviews

## 2027-01-07, at 1ce1e29
**No bug found.** All of this was tried on the built program.

- **Against a separate model,** written in Python from README.md and NOTES.md: 673 random series of up to
  40 disqualifications, renames and corrections, on 1, 2 and 4 threads. 77 of them drew contests of up to
  4,097 entrants. They had ties, shared dates, void contests, reinstatements, hard links and odd names.
  Every list, count, `kept out` line, `--entries`, `show`, `show --on`, `history` and `results` matched.
- **Text:** names with invisible characters, bad UTF-8 or a leading dash, a name of 9 MB, dates at the
  edges, and a mistake at each seam where a large file is split, from a file and from a pipe.
- **Files:** a ledger cut at every byte and damaged at every byte, one behind a link or a pipe, one given
  as standings, both old layouts, a full or closed output, and the program piped into itself.
- **Interruptions:** 400 renames under a kill or a limit on the file's size were each saved whole or not
  at all. With 84 commands at once, ten times over, no correction was lost, and just one of four renames
  got the name that they all wanted.
- **Size:** contests of 2 million entrants, a million duels with half of them corrected at once, and 6,000
  contests in one order, which spread the ratings from -23,350 to 29,934. No command took much over 20 s.

### For the owner to decide
None of these breaks a written rule, but each could hurt. README.md warns of the first five.

1. **A restored backup can be lost.** I moved a backup over the ledger while a correction was writing it
   afresh. The correction exited with 0, and its ledger replaced the backup.
2. **An old name can bring a cheat back.** Disqualify mallory from `Seniors 1`, rename that contest, and
   `correct` with examples/club.txt. The refusal says `--add adds it`. With `--add`, the contest counts
   twice, and mallory is rated 1564 again. Nothing mentions the rename.
3. **So can an old ledger.** `correct` with examples/club.txt, on a copy of examples/club-v2.ledger, puts
   mallory back, with no option and no `kept out` line.
4. **Mending a name can change ratings.** If x beats y in `a`, and y beats x in `b` on the same day,
   renaming `a` to `c` swaps their ratings of 1491 and 1509. The changes are listed.
5. **A lost list can't be printed again.** After exit code 4, repeating a `disqualify --entries` is refused,
   so a site has to load all of `results`.
6. **Standings that are cut short can be accepted.** A new contest whose text ends in `2 bri`, with no
   newline, is added with a new student `bri` in place of `brian`.
7. **A `correct` that changes nothing still converts a first release's ledger,** even with empty standings.
   That release then can't read it. NOTES.md says this only of a correction that changes the ledger.
8. **`disqualify LEDGER CONTEST -h` prints the help and exits with 0,** though a student may be named `-h`.
   A script has to put `--` before the names, which README.md says only of `rename`.
9. **Disqualifying a crowd from a huge contest is slow.** Naming 60,000 of 2 million entrants took 18 s, and
   dropping the same ones with `correct --drop` took 0.7 s. For 10,000 of 30,000, it took 50 ms.
