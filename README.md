# ratings
Recomputes years of programming contest ratings, with unrelated contests side by side and large ones
split among threads. After a correction it replays only what's affected, and lists the changes.

## Try it
    $ stet build -o tmp/ratings
    $ tmp/ratings rate examples/club.txt --save tmp/club.ledger
    ada	1574
    mallory	1564
    farah	1531
    chen	1498
    dara	1478
    emil	1445
    brian	1408
    $ tmp/ratings disqualify tmp/club.ledger "Seniors 1" mallory
    ada	1574	1603
    brian	1408	1422
    chen	1498	1515
    dara	1478	1480
    farah	1531	1534
    mallory	1564	unrated
    recomputed 3 of 5 contests

| Command | What it does |
|-|-|
| `rate STANDINGS [--save LEDGER]` | Replays every contest, and lists the ratings from the highest down. `--save` also writes a new ledger, which is the file that corrections work on. |
| `disqualify LEDGER CONTEST STUDENTS...` | Removes those entries, and lists each changed student's old and new rating, by name. |
| `correct LEDGER STANDINGS` | Does the same for any other correction. Each contest in the file replaces the one with its name, or is added if there's none. The rest stay. |
| `show LEDGER` | Lists the ledger's ratings. |

Lists have a tab between columns, and the count of contests goes to standard error. `--jobs N` limits
the threads. The exit code is 1 for a mistake in the standings or an unknown contest or entrant, 2 for
a wrong command line, 3 for a file that can't be read or written, and 4 if a ledger was saved but the
list couldn't be printed.

STANDINGS is a file like this one, or `-` for standard input. Contests and entries may be in any
order, and equal places tie.

    # A comment
    contest 2026-09-12 Seniors 1
    1 ada
    2 brian
    2 chen

## The formula
Everyone starts at 1500. All of the arithmetic is in integers, with chances rounded to 2^-24ths.
1. A student who leads by d points finishes ahead with a chance of 1 / (1 + 10^(-d / 400)).
2. A rating's *expected place* is 1/2, plus each entrant's chance of beating that rating.
3. A student's *target* is the geometric mean of their expected place and their real one. A tie shares
   the mean of the places that it covers.
4. Their *surprise* is the highest rating that's expected to finish at or behind that target, less their
   own rating.
5. The contest's good surprises or its bad ones, whichever add up to more, are scaled down to the other
   total. Each rating then moves by half of its surprise, rounded toward 0.

## Speed
With 2,000 contests, 950,000 students and 14 million entries, on a shared machine with four cores:

| Job | Contests computed | Time | Memory |
|-|-:|-:|-:|
| `rate --jobs 1`, of 250 MB | 2,000 | 4.1 s | 380 MB |
| `rate` | 2,000 | 2.1 s | 380 MB |
| `disqualify`, in the fourth contest | 960 | 1.2 s | 580 MB |
| `disqualify`, in the last contest | 1 | 0.4 s | 340 MB |

The last is mostly the time to read the 100 MB ledger and save it safely. test/standings.awk makes
such standings.

## What's proved
- Students who enter a contest with equal ratings and equal places leave it with equal ratings. That a
  tie in the file gives them equal places is only tested.
- The schedule leaves no contest out, and puts two that share a student in different rounds, in the
  order that it was given. Sorting them by date and running the rounds are only tested.
- A contest with a saved result is computed again just when an entrant's incoming rating differs from
  the saved one. That the result is dropped just when the standings change is only tested.
- A correction prints its list only after the ledger has been saved.

## What's only tested
- The ratings, the list of changes and the count of recomputed contests equal those of a plain replay in
  date order (src/model.tests), over generated histories and corrections.
- The built program gives the same ratings on any number of threads, and after corrections the same as a
  fresh replay. slow/full-size.sh checks that at the size above.
- The histogram gives the same expected places as comparing every pair.
- An outright winner never loses rating, someone who is last alone never gains any, and a contest's
  changes add up to 0, apart from rounding.
- A ledger is saved whole or not at all through a kill, a power cut or a failing disk. Corrections that
  run at once are all kept, and a ledger that's damaged is refused.

Indexes and sums that aren't proved safe are checked at run time.
