# Reviews

## 2027-01-07, at 1ce1e29
**No bug found.** All of this was tried on the built program.

- **Against a separate model,** written in Python from README.md and NOTES.md: 673 random series of up to
  40 disqualifications, renames and corrections, on 1, 2 and 4 threads. 77 of them drew contests of up to
  4,097 entrants. They had ties, shared dates, void contests, reinstatements, hard links and odd names.
  Every list, count, `kept out` line, `--entries`, `show`, `show --on`, `history` and `results` matched.
- **Text:** names with invisible characters, bad UTF-8 or a leading dash, a name of 9 MB, dates at the
  edges, and a mistake at each seam where a large file is split, from a file and from a pipe.
- **Files:** a ledger cut at every byte and damaged at every byte, one behind a link or a pipe, one given
  as standings, both old layouts, a full or closed output, and the program piped into itself.
- **Interruptions:** 400 renames under a kill or a limit on the file's size were each saved whole or not
  at all. With 84 commands at once, ten times over, no correction was lost, and just one of four renames
  got the name that they all wanted.
- **Size:** contests of 2 million entrants, a million duels with half of them corrected at once, and 6,000
  contests in one order, which spread the ratings from -23,350 to 29,934. No command took much over 20 s.

### For the owner to decide
None of these breaks a written rule, but each could hurt. README.md warns of the first five.

1. **A restored backup can be lost.** I moved a backup over the ledger while a correction was writing it
   afresh. The correction exited with 0, and its ledger replaced the backup.
2. **An old name can bring a cheat back.** Disqualify mallory from `Seniors 1`, rename that contest, and
   `correct` with examples/club.txt. The refusal says `--add adds it`. With `--add`, the contest counts
   twice, and mallory is rated 1564 again. Nothing mentions the rename.
3. **So can an old ledger.** `correct` with examples/club.txt, on a copy of examples/club-v2.ledger, puts
   mallory back, with no option and no `kept out` line.
4. **Mending a name can change ratings.** If x beats y in `a`, and y beats x in `b` on the same day,
   renaming `a` to `c` swaps their ratings of 1491 and 1509. The changes are listed.
5. **A lost list can't be printed again.** After exit code 4, repeating a `disqualify --entries` is refused,
   so a site has to load all of `results`.
6. **Standings that are cut short can be accepted.** A new contest whose text ends in `2 bri`, with no
   newline, is added with a new student `bri` in place of `brian`.
7. **A `correct` that changes nothing still converts a first release's ledger,** even with empty standings.
   That release then can't read it. NOTES.md says this only of a correction that changes the ledger.
8. **`disqualify LEDGER CONTEST -h` prints the help and exits with 0,** though a student may be named `-h`.
   A script has to put `--` before the names, which README.md says only of `rename`.
9. **Disqualifying a crowd from a huge contest is slow.** Naming 60,000 of 2 million entrants took 18 s, and
   dropping the same ones with `correct --drop` took 0.7 s. For 10,000 of 30,000, it took 50 ms.

## 2027-01-07, at c4bce20
**One bug found.** It loses data, but takes an unusual way of naming the ledger.

### Bug: a correction can destroy a ledger that's given as `/dev/stdin` or `/dev/fd/N`
Such corrections are accepted, and usually work. They go wrong when the ledger is due to be written afresh:
it has grown by half, has another hard link, or is from the first release. In bash:

    tmp/main rate examples/club.txt --save club.ledger
    tmp/main disqualify club.ledger "Seniors 1" mallory
    (trap '' XFSZ; ulimit -f 1; tmp/main disqualify /dev/stdin "Seniors 1" brian < club.ledger)
    tmp/main show club.ledger

- **The right answer:** the third command fails, and `show` lists the ratings from before it. NOTES.md's
  rule 6 says that a correction is saved whole or not at all. That's what happens if the third command names
  `club.ledger`. Refusing such a path would be right too.
- **What it did:** the third command exits with 3, and cuts the ledger from 1,371 bytes to 1,024. `show`
  then says `the ledger is damaged`. With a kill or a full disk at the first write, the ledger is left with
  0 bytes. The whole history is lost, along with its disqualifications.
- **With no fault at all, it changes a backup.** After the first command, run `ln club.ledger backup`, and
  then `disqualify /dev/fd/3 "Seniors 1" mallory 3< club.ledger`. It exits with 0, and `history backup mallory`
  now says `disqualified`. NOTES.md says that the link keeps the old contents.

### What else I tried
All of it was on the built program, and found no other bug.
- **Large and old ledgers:** 258 random series of 10 or 25 corrections, with up to about 60,000 students, and
  sizes at the edges of pages, bands and patches. 208 began with a ledger that the first or second release
  wrote, and most of those it had also corrected. I built those releases from the history. Lists, counts,
  `--entries`, `results` and `history` matched fresh replays. The last ratings and `show --on` matched the
  first release's `rate`.
- **Failing system calls:** 1,767 runs with an error or a kill at one read, write, sync, rename, lock or
  close. A ledger that was named by its own path was always the old one or the new one.
- **Waits:** a lock, standard input, standard output and standard error that each stalled for 150 s, and
  signals while waiting. Nothing timed out or was lost, even among 20,000 `kept out` lines.
- **Files:** a rewrite keeps the mode, owner, group, ACL and attributes. It works behind a chain of links,
  and with a file name that has 255 bytes or isn't UTF-8.
- **Names:** every Unicode character, 10,000 names with ever longer shared starts, and commas, quotes and
  backslashes through `disqualify`, `kept out` and `--reinstate`.
- **Size:** three contests of 14 million entrants, one of them all tied, 500,000 duels among six students,
  and 40,000 reinstatements at once each took under 4 s. 30,000 contests of 200 in one order took 16 s.

### For the owner to decide
1. **Exit code 3 doesn't always mean that nothing was saved.** If the last sync fails, `disqualify --entries`
   exits with 3 and prints no list, but the student is out, and a repeat is refused. A site that reloads its
   copy only after exit code 4 would go stale. README.md doesn't warn of this.
2. **A long wait prints risky advice.** After about 10 s behind a lock, a command writes `waiting for the
   lock on LEDGER: end the run that has it`, and something about WASI. It then goes on waiting, and succeeds.
   A judge who follows that advice would kill a healthy correction.
