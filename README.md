# ratings
This command is for the judge of an online programming contest. It reads the standings of years of
contests, and works out every student's rating. When you later disqualify an entry or correct an old
contest, it recomputes only the contests that are affected, and lists the ratings that changed. It can
also show how each rating came about. It runs unrelated contests side by side, and splits large ones
among threads.

## Try it
The program reads a text file of standings. This is the first of the five contests in examples/club.txt:

    contest 2026-09-12 Seniors 1
    1 mallory
    2 ada
    3 brian
    3 chen

A contest starts with a line that gives its date and its name. Each line after that is an *entry*, with
a place and a student, and equal places tie. Contests and entries may be in any order. A line that
starts with `#` is a comment, and lines end with LF or CR LF.

Build the program with `stet build -o tmp/ratings`, from this folder. Then rate the club's contests, and
save them in a *ledger*, which is the file that corrections work on:

    $ tmp/ratings rate examples/club.txt --save tmp/club.ledger
    ada	1574
    mallory	1564
    farah	1531
    chen	1498
    dara	1478
    emil	1445
    brian	1408

Now suppose that mallory cheated in that first contest. Disqualifying her lists each student whose
latest rating has changed, with the old rating and the new one. She is left in no contest, so she is
`unrated`.

    $ tmp/ratings disqualify tmp/club.ledger "Seniors 1" mallory
    ada	1574	1603
    brian	1408	1422
    chen	1498	1515
    dara	1478	1480
    farah	1531	1534
    mallory	1564	unrated
    recomputed 3 of 5 contests

`--save` never replaces a file, so remove tmp/club.ledger before you run the example again.

## Commands
| Command | What it does |
|-|-|
| `rate STANDINGS [--save LEDGER]` | Replays every contest, and lists the ratings from the highest down. `--save` also writes a new ledger. |
| `disqualify LEDGER CONTEST STUDENTS...` | Removes those entries until they're reinstated, and lists each changed student's old and new rating, by name. |
| `correct LEDGER STANDINGS` | Makes any other correction, and lists the changes in the same way. Each contest in the file replaces the one with its name. The rest stay. |
| `rename LEDGER CONTEST NEW_NAME` | Gives a contest a name that no other has, and lists the changes in the same way. It keeps its date, standings and disqualifications, and the old name is free again. |
| `show LEDGER [--on DATE]` | Lists the ledger's ratings, or with `--on`, as if there were no contests after that date. |
| `history LEDGER STUDENT` | Lists that student's entries. |
| `results LEDGER [CONTEST]` | Lists that contest's entries, or every contest's. |

STANDINGS is a file of standings, or `-` for standard input. Lists have a tab between columns, and the
count of contests goes to standard error. `--jobs N` limits the threads.

In every command, put `--` before names that start with a dash, and after any options, as in
`disqualify LEDGER Open --entries -- mallory -h`. A script should always do so. To get help, put `-h` or
`--help` before LEDGER or STANDINGS. After those, it's a wrong command line.

`correct` leaves out the entries that you've disqualified, and writes `kept out of CONTEST: STUDENT` to
standard error for each. It also refuses standings that look like slips, unless you say otherwise:

| Option | What it allows |
|-|-|
| `--add` | A contest that the ledger lacks, which is added. |
| `--drop` | Standings that omit some of a contest's entrants, who are dropped but not disqualified. A contest with no entries is void. |
| `--reinstate STUDENT` | That student's return to each contest where the file lists them and they were disqualified. It's refused if there's none. It may be repeated. Write `--reinstate=-x` for a name that starts with a dash. |

A command that fails says why on standard error, and exits with one of these codes:

| Exit code | What happened | The ledger |
|-|-|-|
| 1 | The standings have a mistake, or the command is refused. | It reads as before, and `rate --save` has made none. |
| 2 | The command line is wrong. | The same. |
| 3 | A file can't be read or written. | The same. |
| 4 | The list couldn't be printed, or saving failed at its last steps and nothing was listed. | It's saved, or `may have been saved`, as the message says. |

## The past
An entry's line has the date, the contest, the student, their place, and their rating before and after.
The place is 1 plus the number of entrants who finished ahead, as in 1, 2, 2, 4.

    $ tmp/ratings results tmp/club.ledger "Seniors 1"
    2026-09-12	Seniors 1	ada	1	1500	1556
    2026-09-12	Seniors 1	brian	2	1500	1472
    2026-09-12	Seniors 1	chen	2	1500	1472
    2026-09-12	Seniors 1	mallory	disqualified	-	-

Lines go by contest, in the order of replay. Within a contest they go by place and then name, with the
disqualified after them, by name.

With `--entries`, `disqualify`, `correct` and `rename` list lines in place of ratings: each one that is
new or differs in any column, in any contest, as it now stands. An entry that no longer has a line gets
one with `dropped` for its place, its contest's present date and no ratings. Those come last in their
contest, by name. So to keep a copy of `results` up to date, go by contest and student: remove the entry
for a `dropped` line, and add or replace it for any other. A renamed contest's lines are all `dropped`
under the old name, and new under the new one.

## Take care
- Take in the lists from `--entries` in the order that the corrections were saved, so run those one at a
  time. After exit code 4, or if a list is lost in another way, load the copy from `results` again, since
  repeating a correction that took effect lists nothing. Do the same after you restore a backup.
- Contests of one date go by name, byte by byte, so `round-10` goes before `round-9`. Write `round-09`.
  So a rename can change ratings, if it takes a contest past another of its date that shares a student.
- Give a correction the ledger's own path, or a link to it. It refuses `/dev/stdin` and `/dev/fd/N` with
  exit code 3, since it may have to replace the file. `show`, `history` and `results` accept those.
- Commands take turns at a ledger. One that has waited for 10 s says so on standard error, and goes on
  waiting. Leave both to finish.
- Restore a backup only while no correction runs. `cp` and `mv` ignore the ledger's lock, so a
  correction could replace the restored file without warning.
- A ledger from the first two releases opens with no disqualifications remembered, so such an entry has
  no line, and standings that list the student put them back. Disqualify them again after that, and it
  will last. Those releases can't read a ledger that this one has written, and call it damaged. Even
  a `correct` that changes nothing may convert an earlier release's ledger, so keep a copy in case you
  go back.
- Standings that were cut short can pass for whole ones, since nothing marks their end. The last contests
  or entries may just be missing, and a last line of `2 bri` enters a new student in place of `brian`.
  `correct` notices only if a contest that it has would lose an entrant, and you haven't given `--drop`.
- A disqualification follows its contest through `rename`, but doesn't follow standings that you add
  under another name.
- After a rename, change the name in your files of standings too. `correct` refuses the old name, and
  with `--add` it would add the contest a second time.

## The formula
This is an Elo system, much like Codeforces'. Everyone starts at 1500. Every result is exact in integers,
with chances rounded to 2^-24ths.
1. A student who leads by d points finishes ahead with a chance of 1 / (1 + 10^(-d / 400)).
2. A rating's *expected place* is 1/2, plus each entrant's chance of beating that rating.
3. A student's *target* is the geometric mean of their expected place and their real one. A tie shares
   the mean of the places that it covers.
4. Their *surprise* is the highest rating that's expected to finish at or behind that target, less their
   own rating.
5. The contest's good surprises or its bad ones, whichever add up to more, are scaled down to the other
   total. Each rating then moves by half of its surprise, rounded toward 0.

## Speed
With 2,000 contests, 950,000 students and 14 million entries, on a shared machine with four cores:

| Job | Time | Memory |
|-|-:|-:|
| `rate --save`, of 250 MB | 660 ms | 117 MB |
| `rate --jobs 1` | 1,200 ms | 103 MB |
| `disqualify`, in the first years | 45 ms | 18 MB |
| `disqualify`, in the middle years | 32 ms | 18 MB |
| `disqualify`, in one of the last contests | 14 ms | 18 MB |
| `correct`, with an old contest rejudged | 68 ms | 21 MB |
| `correct`, with a new contest | 20 ms | 21 MB |
| `rename`, of a large contest in the first years | 42 ms | 26 MB |
| `rename`, taking such a contest past another of its date | 100 ms | 28 MB |
| `show` | 51 ms | 68 MB |
| `show --on`, with a recent date | 290 ms | 74 MB |
| `history` | 130 ms | 52 MB |
| `results`, of one large contest | 36 ms | 46 MB |
| `results`, of all 690 MB, to a file | 1,200 ms | 66 MB |
| `disqualify --entries`, in the first years | 410 ms | 61 MB |

slow/load.py makes such standings and times these jobs. The ledger takes 80 MB, and every command
checks all of it for damage. Reading the past from a first release's ledger takes 0.5 s more, and 330 MB,
until a correction has converted it. The speed comes from three things:
- Expected places are summed exactly at every 32nd rating, and interpolated between, with a known bound
  on the error. Wherever that leaves a surprise in doubt, it's summed exactly (src/curve.stet).
- A large contest is saved with a list of the entrants whose surprises could most easily change. When a
  correction hardly moves the expected places, only they and those whose ratings changed are checked
  again (src/patching.stet).
- A correction appends what it changed to the ledger (src/store.stet). Once that has grown by half, the
  next correction writes it afresh, which takes 0.6 s and 300 MB at this size.

## What's proved and what's only tested
The compiler checks a proof for every possible input, while a test tries only some. These are the rules
that must always hold. NOTES.md gives them in full, under the same numbers.

| | Rule | How far it's proved |
|-:|-|-|
| 1 | Ratings are those of a replay in date order on one thread. | Partly proved |
| 2 | Students who enter with equal ratings and tie get equal changes. | Proved for rating a contest |
| 3 | Winning outright never costs rating, and coming last alone never earns any. | Proved for rating a contest |
| 4 | A contest is recomputed only if its standings or an incoming rating changed. | Partly proved |
| 5 | A correction lists all that it changed, and nothing else. | Partly proved |
| 6 | A correction is saved whole or not at all, isn't lost, and spares a hard-linked backup. | Only tested |
| 7 | A disqualified entry stays out until it's reinstated. | Partly proved |
| 8 | A refusal, or exit code 1, 2 or 3, leaves the ledger as it was. | Partly proved |
| 9 | `correct` adds a contest or drops an entrant only if you allow it. | Partly proved |
| 10 | A student's history adds up to their rating. | Only tested |
| 11 | Reading the past never changes the ledger. | Proved |
| 12 | No two contests have the same name. | Partly proved |
| 13 | Renaming a contest and renaming it back restores all that's printed. | Only tested |

### What's proved
Each proof covers one step of a command, given the right input. It doesn't show that the step ends, and
indexes and sums that aren't proved safe are checked at run time.

- **Rule 1.** Given the table of chances, each contest's changes are exactly the formula's, with every
  shortcut for speed and however it's split among threads. A full replay's plan has each contest once,
  after the earlier ones that share a student, and rates it from its entrants' latest ratings. If a
  ledger's saved plan has that order, a correction keeps it.
- **Rules 2 and 3.** These hold for any ratings and ties, whether a contest is rated afresh or a
  correction checks just some of its entrants again. Entries tie just when their places are equal.
- **Rule 4.** A corrected contest keeps its saved result just when it has the same students at the same
  places. Given the incoming ratings, a saved result that a correction looks at is recomputed just when
  one of them has changed.
- **Rule 5.** Given the old and new ratings, a student is listed, once, just when theirs changed. Given a
  contest's old and new lines, `--entries` has just those that are new, changed or dropped.
- **Rule 7.** `disqualify` remembers each student that it names, and `rename` moves those to the new name.
  `correct` leaves out just the remembered entries, and forgets one just when the file lists it and
  `--reinstate` names its student.
- **Rule 8.** A correction that's refused, or has a mistake in its standings, is never saved. Once saving
  has succeeded, the only failure is a lost list, and no list is printed before then.
- **Rule 9.** `correct` goes on only if it found each contest in the ledger and none loses an entrant,
  unless `--add` or `--drop` allows it. Those two checks refuse nothing else.
- **Rule 11.** `show`, `history` and `results` do nothing to any file but read and lock it.
- **Rule 12.** A change of name is refused as unknown just when no contest has the old name, and otherwise
  as taken just when one has the new name. The renamed contest keeps its date and standings.

### What's only tested
That the steps together keep the rules is only tested. So are these jobs, which most of the rules rely on:
reading the command line and the standings, finding the contest or student that a name stands for, saving
a ledger and reading it back, and sorting and printing the lists. The rest belong to particular rules:

- **Rule 1.** The table of chances is step 1 of the formula. Contests are sorted by date and run as
  planned, and a corrected or renamed contest gets the right place in that plan.
- **Rules 1, 4 and 5.** A correction works out the right incoming ratings, as it follows each change
  through the history. It finds the right old ratings, and the right contests and lines for `--entries`.
- **Rule 7.** `disqualify` takes the entry out and moves the others up, and later corrections don't make the
  ledger forget it. `correct` enters the remaining students correctly.
- **Rule 8.** Opening a ledger changes nothing, `rate --save` never replaces a file, and a failure to save
  gets the right exit code.
- **Rule 12.** The saved ledger never has two contests of one name, even when commands run at once.
- **Rules 6, 10 and 13** are only tested. So are `show --on`, the refusal of a damaged ledger, and the
  opening of an earlier release's ledger.

The tests compare the program with a slow, plain version (src/model.tests), over generated histories and
series of corrections. Those in src/end_to_end run whole commands on a simulated machine, with kills, power
cuts, failing disks and commands that run at once. The scripts in test/ try the built program on real
threads and large ledgers, and slow/full-size.sh does so at the size above.

To check it all, run `stet prove --thorough`, and then `stet test --thorough --scripts`.
