#!/usr/bin/env python3
"""Disqualifies 60,000 scattered students of one contest's 2 million. That has to give the list that
dropping them does, in not many times its processor time."""
import os
import random
import resource
import shutil
import subprocess

STUDENTS, CROWD = 2_000_000, 60_000


def processor_seconds():
    usage = resource.getrusage(resource.RUSAGE_CHILDREN)
    return usage.ru_utime + usage.ru_stime


def run(*arguments, text="", code=0):
    """Returns the finished process, and the processor's seconds."""
    before = processor_seconds()
    command = [os.environ["PROGRAM"], "--jobs", "1", *arguments]
    done = subprocess.run(command, input=text, text=True, capture_output=True)
    assert done.returncode == code, (arguments[:4], done.stderr[-500:])
    return done, processor_seconds() - before


def standings(without):
    return "contest 2024-01-01 open\n" + "".join(f"{1 + s // 3} s{s}\n" for s in range(STUDENTS) if s not in without)


random.seed(1)
crowd = random.sample(range(STUDENTS), CROWD)
names = [f"s{s}" for s in crowd]
everyone = standings(without=())
run("rate", "-", "--save", "saved", text=everyone)

shutil.copy("saved", "dropped")
dropped, drop_seconds = run("correct", "dropped", "-", "--drop", text=standings(without=set(crowd)))


def run_quickly(*arguments, **options):
    done, seconds = run(*arguments, **options)
    assert seconds < 4 * drop_seconds, f"{arguments[:4]} took {seconds:.1f} s, and the drop {drop_seconds:.1f} s"
    return done


shutil.copy("saved", "ledger")
done = run_quickly("disqualify", "ledger", "open", *names)
assert (done.stdout, done.stderr) == (dropped.stdout, dropped.stderr)
