#!/usr/bin/env python3
"""Disqualifies 60,000 scattered students of one contest's 2 million. Every command that names them, or
meets their disqualifications, has to take not many times the processor time of dropping them."""
import random
import shutil

from helpers import run_timed

STUDENTS, CROWD = 2_000_000, 60_000


def standings(without):
    return "contest 2024-01-01 open\n" + "".join(f"{1 + s // 3} s{s}\n" for s in range(STUDENTS) if s not in without)


random.seed(1)
crowd = random.sample(range(STUDENTS), CROWD)
names = [f"s{s}" for s in crowd]
everyone = standings(without=())
run_timed("rate", "-", "--save", "saved", text=everyone)

shutil.copy("saved", "dropped")
dropped, drop_seconds = run_timed("correct", "dropped", "-", "--drop", text=standings(without=set(crowd)))
too_slow = []


def run_quickly(*arguments, **options):
    done, seconds = run_timed(*arguments, **options)
    if seconds >= 4 * drop_seconds:
        too_slow.append(f"{' '.join(arguments[:4])} took {seconds:.1f} s")
    return done


shutil.copy("saved", "ledger")
done = run_quickly("disqualify", "ledger", "open", *names)
assert (done.stdout, done.stderr) == (dropped.stdout, dropped.stderr)

# A refusal names the first on the command line who isn't an entrant, whether or not they're a student.
others = [f"s{s}" for s in sorted(set(range(STUDENTS - CROWD, STUDENTS)) - set(crowd))]
for first, second in [(names[0], "nobody"), ("nobody", names[0])]:
    done = run_quickly("disqualify", "ledger", "open", *others, first, second, code=1)
    assert done.stderr == f"ratings: that contest has no entry for {first}\n"

assert run_quickly("results", "ledger").stdout.count("disqualified") == CROWD
assert "disqualified" in run_quickly("history", "ledger", names[0]).stdout
assert run_quickly("correct", "ledger", "-", text=everyone).stderr.count("kept out") == CROWD
run_quickly("rename", "ledger", "open", "final")

# Twice as many wouldn't fit on every system's command line.
pardons = [f"--reinstate={name}" for name in names[: CROWD // 2]]
done = run_quickly("correct", "ledger", "-", *pardons, text=everyone.replace("open", "final"))
assert done.stderr.count("kept out") == CROWD // 2

done = run_quickly("disqualify", "saved", "open", "--entries", *names[: CROWD // 2] * 2)
assert done.stdout.count("disqualified") == CROWD // 2

assert not too_slow, f"the drop took {drop_seconds:.1f} s, but {', '.join(too_slow)}"
