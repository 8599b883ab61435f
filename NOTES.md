# Notes

## Open questions about the spec
- **Which formula?** The spec names expected places and histograms, but no formula. We use an Elo
  system much like Codeforces', which README.md spells out. A judge with ratings of its own would
  need its formula put in src/rating.stet.
- **Which of two contests on one date comes first?** The one whose name sorts first, byte by byte,
  so that the order of a file never matters. That puts `round-10` before `round-9`.
- **Which ratings are "the changed ratings"?** We list each student whose latest rating changed.
- **What happens to a disqualified entry?** It's removed, as if the student had never entered, and
  those behind it move up. It isn't ranked last.
- **Should a disqualification outlast a later `correct`?** It doesn't. Rejudged standings that still
  list the student reinstate them, and only the list of changes shows it. The ledger could remember
  disqualifications, but would then need a command to lift one.
- **Should `correct` ask before it adds a contest or drops entrants?** It doesn't. So a misspelled
  name counts a contest twice, and a file that's cut off between lines drops the entrants after the
  cut. Adding or dropping could need an option.
- **May a backup be restored while a correction runs?** We assume not, since `cp` and `mv` ignore the
  ledger's lock. A correction that's writing the ledger afresh replaces the restored file without
  warning. A `restore` command could take the lock.

## Rules that must always hold
1. My rating is the one I'd get if every contest were replayed in date order on one thread, however
   many threads ran and however many corrections came before.
2. If I enter with the same rating as you and we tie, we get the same change.
3. Winning a contest outright never costs me rating, and coming last alone never earns me any.
4. A contest is recomputed only if its standings or an entrant's incoming rating changed.
5. A correction lists every rating that it changed, and no others.
6. A correction is saved whole or not at all, and isn't lost to another that runs at the same time.

## Other rules
- `correct` replaces a contest whole, so standings that still list a disqualified student reinstate
  them. `disqualify` changes only the ledger, and never a file of standings.
- A contest with no entries affects nobody, so `correct` with just its first line voids it.
- A student who is left in no contest is `unrated` in the changes, and isn't in the list of ratings.
- `disqualify` changes nothing unless every student that it names is in that contest.
- `rate --save` refuses to replace a file, since a ledger may hold corrections that the standings lack.
- A correction changes the ledger's file in place. If the file has another hard link, it's replaced
  instead, so that the link keeps the old contents.
- `show` waits for a correction that's running, and lists the ratings after it.
- A ledger from the first release can be shown and corrected. A correction saves it in the new
  layout, which that release can't read.
- Bytes after a ledger's end are taken to be left from an interrupted correction, and are ignored.
- Only the order of places counts, so 1, 2, 2, 3 and 1, 2, 2, 4 are the same standings, and so is a tie
  that's listed in another order. A place is a whole number from 1 to 4294967295.
- A line ends with LF or CR LF, and not with a CR alone.
- A name is the rest of its line, without the spaces around it. It's UTF-8 with no tabs, control
  characters, line separators or marks that change the text's direction. It's compared byte by byte, so
  `Ann` and `ann` are two students.
- A contest's name can be in a file only once, and a student can be in a contest only once.
- Ratings have no floor or ceiling, and may be negative.
