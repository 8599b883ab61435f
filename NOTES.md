# Notes

## Open questions about the spec
None.

## Rules that must always hold
1. My rating is the one I'd get if every contest were replayed in date order on one thread, however
   many threads ran and however many corrections came before.
2. If I enter with the same rating as you and we tie, we get the same change.
3. Winning a contest outright never costs me rating, and coming last alone never earns me any.
4. A contest is recomputed only if its standings or an entrant's incoming rating changed.
5. A correction lists every rating that it changed, and no others. With `--entries`, it lists every
   entry's line that it changed, and no others.
6. However I name my ledger, a correction is saved whole or not at all, isn't lost to another that runs
   at the same time, and leaves a hard-linked backup with its contents.
7. Once I disqualify an entry, it counts toward nobody's rating until I reinstate it, whatever
   corrections come between.
8. A refused correction changes nothing in the ledger.
9. `correct` never adds a contest or drops an entrant unless I allowed it.
10. My history adds up. I start at 1500, enter each contest with the rating that I left the last one with,
    and end on the rating that `show` gives me, whatever corrections were made.
11. A copy of `results` that I update from `--entries` alone always has exactly the lines that `results`
    now gives.
12. Reading the past never changes the ledger.
13. No two contests ever have the same name.
14. If I rename a contest and then rename it back, `show`, `history` and `results` print what they did
    before.
15. After exit code 1, 2 or 3, my ledger reads as it did before, and `rate --save` has made none.

## Other rules
- The formula is the one in README.md, an Elo system much like Codeforces'.
- Contests of one date go by name, so the order of a file never matters. Names sort byte by byte.
- "The changed ratings" are the latest ones: a correction lists each student whose latest rating changed.
- A disqualified entry is removed, as if the student had never entered, and those behind it move up.
  It still has a line in `history` and `results`, even in a void contest.
- The ledger remembers a disqualification by contest and student. It outlasts a new date, a new name,
  standings that omit the student, and the contest being voided and filled again. It has no effect in
  other contests, even one that takes the old name.
- `correct` leaves out disqualified entries, as if the file hadn't listed them. It writes
  `kept out of CONTEST: STUDENT` for each to standard error, before the count, by contest and then student.
- `--reinstate STUDENT` lifts that student's disqualification from each contest where the file lists them,
  and they take the file's place. If it lifts none, the correction is refused. Naming a student twice is
  the same as naming them once.
- Without `--add`, `correct` refuses a contest that the ledger lacks, even an empty one.
- Without `--drop`, it refuses standings that omit one of a contest's present entrants. Omitting a
  disqualified student needs no option, and nor does listing a new entrant. A dropped student isn't
  disqualified. `--add` and `--drop` may be given when they aren't needed.
- A refusal exits with 1, prints nothing on standard output, and gives one message. Mistakes in the
  standings come first, then unknown contests, then dropped entrants, then `--reinstate`. Within those last
  three, it names the first by contest and then student. A damaged ledger is reported before those three.
- A contest with no entries affects nobody, so `correct --drop` with just its first line voids it. The
  ledger still has that contest, so filling it again needs no `--add`.
- `-h` after `--save LEDGER` is a wrong command line too. If help is asked for twice, the first decides.
  In place of an option's value, as in `--reinstate -h`, it exits with 2 and says how to write such a value,
  since `--` wouldn't help there.
- `disqualify` and `rename` change only the ledger, and never a file of standings.
- `rename` is a correction, with the options, the report and the exit codes of `disqualify`. The contest,
  which may be void, keeps its date and standings, and its old name is free for another.
- A renamed contest goes by its new name among those of its date, so a rename can change ratings. A new
  name alone recomputes nothing.
- A new name that the standings couldn't hold exactly as given is a wrong command line. After that,
  `rename` reports a damaged ledger, then `no contest has this name: CONTEST`, and then
  `a contest already has this name: NEW_NAME`, even if that one is void.
- Giving a contest the name that it has succeeds, lists nothing, and only reads the ledger.
- `rename --entries` lists each of the contest's lines, even a disqualified one, as `dropped` under the old
  name and as it now stands under the new one. Each name goes where a contest of that name and date would.
- There's no `restore` command. A backup may be restored only while no correction runs.
- A student who is left in no contest is `unrated` in the changes, and isn't in the list of ratings.
- `disqualify` changes nothing unless every student that it names is in that contest, so it refuses
  one who is already out.
- `rate --save` refuses to replace a file, since a ledger may hold corrections that the standings lack.
- A correction changes the ledger's file in place. If the file has another hard link, it's replaced
  instead, so that the link keeps the old contents.
- A correction refuses a LEDGER in /dev, other than in /dev/shm, and a link that leads to a descriptor or
  that it isn't safe to follow. It exits with 3, and says to give the file's own path. That comes before any
  mistake but a wrong command line, and holds even for a rename to the same name.
- If saving fails once the change may have taken effect, the command exits with 4, says `may have been
  saved`, and prints no list, count or `kept out` line. A failure that clearly comes earlier exits with 3.
- `show`, `history` and `results` wait for a correction that's running, and list what's there after it.
  A correction doesn't wait for them to finish printing, and doesn't alter what they print.
- Those three recompute no contest, report a damaged ledger before any other answer, and end quietly if
  the reader goes away.
- A command waits for others as long as it takes. After 10 s in all, it writes `waiting for another command
  to finish with LEDGER` to standard error, once, with the path as given. So does a `rate --save` that
  waits for another under the same name.
- `history` refuses a student who has no lines with `no entry has this student: STUDENT`, even one who
  was dropped. `results` refuses a contest that the ledger lacks with `no contest has this name: CONTEST`.
  Both exit with 1, and print nothing on standard output.
- `show --on DATE` counts the contests on that date, and every correction made so far. A date that the
  standings wouldn't accept is a wrong command line.
- At 14 million entries, one student's or one contest's lines take well under a second, and listing
  every line doesn't hold all of that text in memory.
- `--entries` alters only standard output. Its lines are printed once the correction is saved, and
  describe that correction alone, even if another is waiting.
- A ledger from the first two releases can be read and corrected, and has no disqualifications
  remembered, so an entry that they removed has no line. A correction that changes it saves it in the new
  layout, which those releases can't read, and so may a `correct` that changes nothing.
- Bytes after a ledger's end are taken to be left from an interrupted correction, and are ignored.
- Only the order of places counts, so 1, 2, 2, 3 and 1, 2, 2, 4 are the same standings, and so is a tie
  that's listed in another order. A place is a whole number from 1 to 4294967295.
- A line ends with LF or CR LF, and not with a CR alone. A comment with a CR anywhere but as the last
  character of its line is a mistake, even if only spaces follow the CR or it comes before the `#`.
- A name is the rest of its line, without the spaces around it. It's UTF-8 with no tabs, control
  characters, line separators or marks that change the text's direction. It's compared byte by byte, so
  `Ann` and `ann` are two students.
- A contest's name can be in a file only once, and a student can be in a contest only once.
- Ratings have no floor or ceiling, and may be negative.
