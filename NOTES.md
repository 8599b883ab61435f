# Notes

## Open questions about the spec
None.

## Rules that must always hold
1. My rating is the one I'd get if every contest were replayed in date order on one thread, however
   many threads ran and however many corrections came before.
2. If I enter with the same rating as you and we tie, we get the same change.
3. Winning a contest outright never costs me rating, and coming last alone never earns me any.
4. A contest is recomputed only if its standings or an entrant's incoming rating changed.
5. A correction lists every rating that it changed, and no others. With `--entries`, it lists every
   entry's line that it changed, and no others, so a copy of `results` that I update from those alone
   always has exactly the lines that `results` now gives.
6. However I name my ledger, a correction is saved whole or not at all, isn't lost to another that runs
   at the same time, and leaves a hard-linked backup with its contents.
7. Once I disqualify an entry, it counts toward nobody's rating until I reinstate it, whatever
   corrections come between.
8. A refused correction changes nothing in the ledger. After any exit code of 1, 2 or 3, my ledger reads
   as it did before, and `rate --save` has made none.
9. `correct` never adds a contest or drops an entrant unless I allowed it.
10. My history adds up. I start at 1500, enter each contest with the rating that I left the last one with,
    and end on the rating that `show` gives me, whatever corrections were made.
11. Reading the past never changes the ledger.
12. No two contests ever have the same name.
13. If I rename a contest and then rename it back, `show`, `history` and `results` print what they did
    before.

## Other rules
### Standings
- A name is the rest of its line, without the spaces around it. It's UTF-8 with no tabs, control
  characters, line separators or marks that change the text's direction. Names are compared and sorted
  byte by byte, so `Ann` and `ann` are two students.
- A contest's name can be in a file only once, and a student can be in a contest only once.
- A place is a whole number from 1 to 4294967295. Only the order of places counts, so 1, 2, 2, 3 and
  1, 2, 2, 4 are the same standings, and so is a tie that's listed in another order.
- A CR alone doesn't end a line. A comment with a CR anywhere but as the last character of its line is a
  mistake, even if only spaces follow the CR or it comes before the `#`.
- Ratings have no floor or ceiling, and may be negative. A student who is in no contest isn't in the list
  of ratings.

### Corrections
- A disqualified entry counts as if the student had never entered, and those behind it move up. It keeps
  its line in `history` and `results`, even in a void contest.
- A disqualification outlasts a new date, standings that omit the student, and the contest being voided
  and filled again. It has no effect in other contests, even one that takes a renamed contest's old name.
- `disqualify` changes nothing unless every student that it names is in that contest, so it refuses one
  who is already out.
- The `kept out` lines come before the count, by contest and then student.
- A reinstated student takes the place that the file gives. Naming one twice is the same as once.
- Even an empty contest needs `--add` if the ledger lacks it. The ledger still has a void one, so filling
  that again doesn't. Omitting a disqualified student needs no option, and nor does listing a new entrant.
  `--add` and `--drop` may be given when they aren't needed.
- A void contest can be renamed, and holds its name against others. Giving a contest the name that it has
  succeeds, lists nothing, and only reads the ledger.
- `rename --entries` drops and lists a disqualified entry's line too. The lines under each name go where a
  contest of that name and date would.
- `--entries` alters only standard output. Its lines are printed once the correction is saved, and
  describe that correction alone, even if another is waiting.

### Refusals and wrong command lines
- A refusal prints nothing on standard output, and gives one message. A damaged ledger is reported ahead
  of it, and ahead of any answer from `show`, `history` or `results`.
- `correct` reports mistakes in the standings first, even ahead of damage, and then unknown contests,
  dropped entrants and `--reinstate`. Within those last three, it names the first by contest and then
  student.
- A new name that the standings couldn't hold exactly as given is a wrong command line. `rename` reports
  `no contest has this name: CONTEST` ahead of `a contest already has this name: NEW_NAME`.
- `history` refuses a student who has no lines, even one who was dropped, with `no entry has this student:
  STUDENT`. `results` refuses a contest that the ledger lacks with `no contest has this name: CONTEST`.
- For `show --on`, a date that the standings wouldn't accept is a wrong command line.
- `-h` after `--save LEDGER` is a wrong command line. If help is asked for twice, the first decides. In
  place of an option's value, as in `--reinstate -h`, it exits with 2 and says how to write such a value,
  since `--` wouldn't help there.

### The ledger's file
- A correction changes only the ledger, and never a file of standings. It changes the file in place, but
  replaces one that has another hard link.
- A correction refuses a LEDGER anywhere in /dev, other than in /dev/shm, and a link that leads to a
  descriptor or that it isn't safe to follow. That comes before any mistake but a wrong command line, and
  holds even for a rename to the same name.
- A command that says `may have been saved` prints no count or `kept out` line. A failure that clearly
  comes before the change could take effect exits with 3.
- Bytes after a ledger's end are taken to be left from an interrupted correction, and are ignored.

### Waiting and reading
- A command waits for others as long as it takes. After 10 s in all, it writes `waiting for another command
  to finish with LEDGER` once, with the path as given. So does a `rate --save` that waits for another under
  the same name.
- `show`, `history` and `results` list what's there after a correction that they waited for. A correction
  doesn't wait for them to finish printing, and doesn't alter what they print.
- Those three recompute no contest, and end quietly if the reader goes away. `show --on` counts every
  correction made so far.
- At 14 million entries, one student's or one contest's lines take well under a second, and listing
  every line doesn't hold all of that text in memory.
