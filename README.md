# ratings
Recomputes years of programming contest ratings, with unrelated contests side by side and large ones
split among threads. After a correction it replays only what's affected, and lists the changes. It
also shows how each rating came about.

## Try it
    $ stet build -o tmp/ratings
    $ tmp/ratings rate examples/club.txt --save tmp/club.ledger
    ada	1574
    mallory	1564
    farah	1531
    chen	1498
    dara	1478
    emil	1445
    brian	1408
    $ tmp/ratings disqualify tmp/club.ledger "Seniors 1" mallory
    ada	1574	1603
    brian	1408	1422
    chen	1498	1515
    dara	1478	1480
    farah	1531	1534
    mallory	1564	unrated
    recomputed 3 of 5 contests

| Command | What it does |
|-|-|
| `rate STANDINGS [--save LEDGER]` | Replays every contest, and lists the ratings from the highest down. `--save` also writes a new ledger, which is the file that corrections work on. |
| `disqualify LEDGER CONTEST STUDENTS...` | Removes those entries until they're reinstated, and lists each changed student's old and new rating, by name. |
| `correct LEDGER STANDINGS` | Makes any other correction, and lists the changes in the same way. Each contest in the file replaces the one with its name. The rest stay. |
| `rename LEDGER CONTEST NEW_NAME` | Gives a contest a name that no other has, and lists the changes in the same way. It keeps its date, standings and disqualifications, and the old name is free again. |
| `show LEDGER [--on DATE]` | Lists the ledger's ratings, or with `--on`, as if there were no contests after that date. |
| `history LEDGER STUDENT` | Lists that student's entries. |
| `results LEDGER [CONTEST]` | Lists that contest's entries, or every contest's. |

In every command, put `--` before names that start with a dash, and after any options, as in
`disqualify LEDGER Open --entries -- mallory -h`. A script should always do so. To get help, put `-h` or
`--help` before LEDGER or STANDINGS. After those, it's a wrong command line.

`correct` leaves out the entries that you've disqualified, and writes `kept out of CONTEST: STUDENT` to
standard error for each. It also refuses standings that look like slips, unless you say otherwise:

| Option | What it allows |
|-|-|
| `--add` | A contest that the ledger lacks, which is added. |
| `--drop` | Standings that omit some of a contest's entrants, who are dropped but not disqualified. A contest with no entries is void. |
| `--reinstate STUDENT` | That student's return to each contest where the file lists them and they were disqualified. It's refused if there's none. It may be repeated. Write `--reinstate=-x` for a name that starts with a dash. |

Lists have a tab between columns, and the count of contests goes to standard error. `--jobs N` limits
the threads.

| Exit code | What happened | The ledger |
|-|-|-|
| 1 | The standings have a mistake, or the command is refused. | It reads as before, and `rate --save` has made none. |
| 2 | The command line is wrong. | The same. |
| 3 | A file can't be read or written. | The same. |
| 4 | The list couldn't be printed, or saving failed at its last steps and nothing was listed. | It's saved, or `may have been saved`, as the message says. |

STANDINGS is a file like this one, or `-` for standard input. Contests and entries may be in any
order, and equal places tie. Lines end with LF or CR LF.

    # A comment
    contest 2026-09-12 Seniors 1
    1 ada
    2 brian
    2 chen

## The past
An entry's line has the date, the contest, the student, their place, and their rating before and after.
The place is 1 plus the number of entrants who finished ahead, as in 1, 2, 2, 4.

    $ tmp/ratings results tmp/club.ledger "Seniors 1"
    2026-09-12	Seniors 1	ada	1	1500	1556
    2026-09-12	Seniors 1	brian	2	1500	1472
    2026-09-12	Seniors 1	chen	2	1500	1472
    2026-09-12	Seniors 1	mallory	disqualified	-	-

Lines go by contest, in the order of replay. Within a contest they go by place and then name, with the
disqualified after them, by name.

With `--entries`, `disqualify`, `correct` and `rename` list lines in place of ratings: each one that is
new or differs in any column, in any contest, as it now stands. An entry that no longer has a line gets
one with `dropped` for its place, its contest's present date and no ratings. Those come last in their
contest, by name. So to keep a copy of `results` up to date, go by contest and student: remove the entry
for a `dropped` line, and add or replace it for any other. A renamed contest's lines are all `dropped`
under the old name, and new under the new one.

## Take care
- Take in the lists from `--entries` in the order that the corrections were saved, so run those one at a
  time. After exit code 4, or if a list is lost in another way, load the copy from `results` again, since
  repeating a correction that took effect lists nothing. Do the same after you restore a backup.
- Contests of one date go by name, byte by byte, so `round-10` goes before `round-9`. Write `round-09`.
  So a rename can change ratings, if it takes a contest past another of its date that shares a student.
- Give a correction the ledger's own path, or a link to it. It refuses `/dev/stdin` and `/dev/fd/N` with
  exit code 3, since it may have to replace the file. `show`, `history` and `results` accept those.
- Commands take turns at a ledger. One that has waited for 10 s says so on standard error, and goes on
  waiting. Leave both to finish.
- Restore a backup only while no correction runs. `cp` and `mv` ignore the ledger's lock, so a
  correction could replace the restored file without warning.
- A ledger from the first two releases opens with no disqualifications remembered, so such an entry has
  no line, and standings that list the student put them back. Disqualify them again after that, and it
  will last. Those releases can't read a ledger that this one has written, and call it damaged. Even
  a `correct` that changes nothing may convert an earlier release's ledger, so keep a copy in case you
  go back.
- Standings that were cut short can pass for whole ones, since nothing marks their end. The last contests
  or entries may just be missing, and a last line of `2 bri` enters a new student in place of `brian`.
  `correct` notices only if a contest that it has would lose an entrant, and you haven't given `--drop`.
- A disqualification follows its contest through `rename`, but doesn't follow standings that you add
  under another name.
- After a rename, change the name in your files of standings too. `correct` refuses the old name, and
  with `--add` it would add the contest a second time.

## The formula
Everyone starts at 1500. Every result is exact in integers, with chances rounded to 2^-24ths.
1. A student who leads by d points finishes ahead with a chance of 1 / (1 + 10^(-d / 400)).
2. A rating's *expected place* is 1/2, plus each entrant's chance of beating that rating.
3. A student's *target* is the geometric mean of their expected place and their real one. A tie shares
   the mean of the places that it covers.
4. Their *surprise* is the highest rating that's expected to finish at or behind that target, less their
   own rating.
5. The contest's good surprises or its bad ones, whichever add up to more, are scaled down to the other
   total. Each rating then moves by half of its surprise, rounded toward 0.

## Speed
With 2,000 contests, 950,000 students and 14 million entries, on a shared machine with four cores:

| Job | Time | Memory |
|-|-:|-:|
| `rate --save`, of 250 MB | 660 ms | 117 MB |
| `rate --jobs 1` | 1,200 ms | 103 MB |
| `disqualify`, in the first years | 45 ms | 18 MB |
| `disqualify`, in the middle years | 32 ms | 18 MB |
| `disqualify`, in one of the last contests | 14 ms | 18 MB |
| `correct`, with an old contest rejudged | 68 ms | 21 MB |
| `correct`, with a new contest | 20 ms | 21 MB |
| `rename`, of a large contest in the first years | 42 ms | 26 MB |
| `rename`, taking such a contest past another of its date | 100 ms | 28 MB |
| `show` | 51 ms | 68 MB |
| `show --on`, with a recent date | 290 ms | 74 MB |
| `history` | 130 ms | 52 MB |
| `results`, of one large contest | 36 ms | 46 MB |
| `results`, of all 690 MB, to a file | 1,200 ms | 66 MB |
| `disqualify --entries`, in the first years | 410 ms | 61 MB |

slow/load.py makes such standings and times these jobs. The ledger takes 80 MB, and every command
checks all of it for damage. Reading the past from a first release's ledger takes 0.5 s more, and 330 MB,
until a correction has converted it. The speed comes from three things:
- Expected places are summed exactly at every 32nd rating, and interpolated between, with a known bound
  on the error. Wherever that leaves a surprise in doubt, it's summed exactly (src/curve.stet).
- A large contest is saved with a list of the entrants whose surprises were close calls. When a
  correction hardly moves its curve, only they and those whose ratings changed are checked again
  (src/patching.stet).
- A correction appends what it changed to the ledger (src/store.stet). Once that has grown by half, the
  next correction writes it afresh, which takes 0.6 s and 300 MB at this size.

## What's proved
Each proof covers one step of a command. That the steps together give the ratings of a replay in date
order is only tested. So are these jobs, which many of the rules below rely on:
- Passing the command line's names and options to the right step.
- Finding the ledger's contest or student that a name stands for.
- Saving a correction whole and durably, and reading back the same results and disqualifications.

The proofs are about calls that return. They don't show that a search ends, and indexes and sums that
aren't proved safe are checked at run time. The lemmas are in src/proofs/.

**Rating one contest**
- Every surprise and change is the one that the formula gives, for any ratings and ties. That covers
  the histograms, the interpolation's error bound, the vector code and the split among threads, so no
  wrapping sum there changes a result. The build checks that bound for every lead. That the table of
  chances is step 1 of the formula is only tested, at every lead.
- Students who enter with equal ratings and tie get equal changes.
- An outright winner never loses rating, and someone who is last alone never gains any.
- Entries with equal places tie, and no others do, whatever their order. Reading the places from the
  text, and the others' places once a disqualified entry is taken out, are only tested.

**A correction**
- A contest that a correction replaces keeps its saved result just when it has the same students at
  the same places. If it has a new date or name, it's then computed again just when an incoming rating
  differs from the saved one. Working out the ratings that students bring to a replaced, added or renamed
  contest is only tested.
- Any other saved contest that a correction looks at is computed again just when one of its entrants'
  ratings has shifted, that is, differs from what it was at that point before the correction. Crediting
  each shift to its student, and keeping track of the shifts through the history, are only tested.
- Patching a large contest, by checking only its close calls, gives the same result as rating it afresh.
  So the rules about ties, winners and last places still hold. Either way, each entrant's rating shifts
  by just the difference between their old change and their new one. This relies on the saved close
  calls and totals, which are proved right when they're made.
- Given each student's old rating and shift, the list of changes has a student once just when their
  rating changed, with the right numbers. Looking up the old ratings and printing the list are only
  tested.
- A correction prints its list only after the ledger has been saved. Once saving has succeeded, the only
  failure that a command can report is a lost list. The exit code when saving itself fails is only tested.

**Disqualifications and refusals**
- `disqualify` notes each student that it names under that contest's name. That it takes them out of the
  contest, and that the note outlasts later corrections, is only tested.
- `correct` takes just the noted entries out of the standings before it goes on. It lifts a
  disqualification just when `--reinstate` names the student and the file lists them in that contest.
  Turning the remaining entries into the ledger's students is only tested.
- Without `--add`, `correct` goes on only if it found each of the file's contests in the ledger. Without
  `--drop`, it goes on only if each still has all of its saved entrants. Those two checks refuse
  nothing else. Choosing the name for a message is only tested.
- A correction that's refused, or has a mistake in its standings, is never saved. It touches files only
  to read them and to open the ledger. That opening the ledger changes nothing is only tested, and so is
  that `rate --save` never replaces a file.

**Renaming**
- A change of name is refused as an unknown contest just when none has the old name. Otherwise, it's
  refused as taken just when a contest has the new one. That the saved ledger never has two contests of
  one name is only tested.
- The renamed contest keeps its date and standings. Putting it in its new place in the history is only
  tested, and so is that renaming it back restores what was printed before.
- The contest's disqualifications all go to the new name, none stays with the old one, and no other
  contest's are touched.
- Giving a contest the name that it has does nothing to any file but read and lock it. What it
  answers is only tested.

**The past**
- Given a contest's saved entrants, ties and result, each entrant gets one line. It has 1 plus the number
  of entrants ahead, their saved incoming rating, and that plus their change. Fetching the right contests,
  adding the disqualified, sorting and printing are only tested, and so is `show --on`.
- Given a contest's lines before and after a correction, `--entries` has those that are new or differ, a
  `dropped` one for each student who is gone, and no others. If no student has two lines there, a copy
  that takes those in ends up with just the new lines. Finding the contests that a correction touched,
  and their lines before and after, is only tested.
- `show`, `history` and `results` do nothing to any file but read and lock it.

**Running contests side by side**

Contests run in rounds, and those of one round run at the same time. Sorting the contests by date
beforehand, and running the rounds in turn, are only tested.
- Each contest is in exactly one round. Of two that share a student, the earlier is in an earlier round.
- In a full replay, a round's contests are rated from their own entrants' latest ratings.
- If a ledger's saved rounds have that order, a correction keeps it, for its own work and for the next
  correction. Choosing the rounds for the corrected contests themselves is only tested.

## What's only tested
- The ratings, the list of changes and the count of recomputed contests equal those of a plain replay in
  date order (src/model.tests), over generated histories and series of corrections. Some of those ledgers
  have contests that are large enough for patches. After each correction, the saved rounds are checked
  against the entrants.
- So do the refusals, their order and the `kept out` lines, over generated series of disqualifications,
  voidings, new dates and reinstatements. A refusal leaves the ledger's bytes as they were.
- The built program gives the same ratings on any number of threads. After corrections it gives the same
  ratings, list and count as fresh replays (test/series.py). slow/full-size.sh checks the ratings and
  the lists at the size above.
- Renames give the plain replay's lists, counts and refusals, among generated disqualifications and
  corrections, and in contests that have patches. No two contests end up with one name, even when commands
  run at once. Renaming a contest and renaming it back leaves `show`, `history` and `results` as they were.
- `rename` accepts just the names that the parser reads back exactly.
- `history`, `results`, `show --on` and `--entries` print what the plain replay does, over those generated
  corrections. `--entries` changes neither the saved bytes, the exit code nor standard error.
- Each student's history runs from 1500 to the rating that `show` gives, with no gaps. A copy that's
  updated from `--entries` alone equals `results`. test/past.sh checks both on a large ledger too, and that
  a stalled reader neither holds up a correction nor sees it.
- A contest unpacks as it was packed, and a large one keeps the bytes that the last release gave it.
- Small corrections do get patches, and a contest's changes add up to 0, apart from rounding.
- The parser gives the same contests and mistakes as a plain one, wherever the text is split. No line
  is passed over in silence, whether the lines end with LF, CR LF or a CR alone.
- A ledger is saved whole or not at all through a kill, a power cut or a failing disk, whether it's
  appended to or written afresh. Corrections that run at once are all kept, a ledger that's damaged is
  refused, and those from the first two releases still open.
- Whichever call to the disk fails, exit code 3 leaves the ledger reading as before.
- By some 40 names for a ledger, a correction does what it does by the file's own path, or is refused and
  changes nothing, and a hard-linked backup keeps its bytes (test/paths.py).
- A command that has waited for a correction acts on its result. It says one line after 10 s, and no more.
- Correcting many small contests at once costs a few replays at most (test/many_contests.py), and no
  corrected contest adds work for every student in the ledger.
- Disqualifying 60,000 of a contest's 2 million entrants costs about what dropping them does, and so does
  each command that then meets their disqualifications (test/crowd.py).
