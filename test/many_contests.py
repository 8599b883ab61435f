#!/usr/bin/env python3
"""Corrects 100,000 of a ledger's 150,000 duels at once, on a judge with a million students. That has
to give a fresh replay's ratings, in not many times its processor time."""
import os
import resource
import subprocess

STUDENTS, DUELS = 1_000_000, 150_000


def run(*arguments, text=""):
    """Returns the output, and the processor's seconds."""
    before = resource.getrusage(resource.RUSAGE_CHILDREN).ru_utime
    command = [os.environ["PROGRAM"], "--jobs", "1", *arguments]
    done = subprocess.run(command, input=text, text=True, capture_output=True)
    assert done.returncode == 0, (arguments, done.stderr)
    return done.stdout, resource.getrusage(resource.RUSAGE_CHILDREN).ru_utime - before


def duel(number, is_reversed):
    one, other = 2 * number % 100_003, (2 * number + 1) % 100_003
    return f"contest 2024-02-01 duel {number:06}\n{1 + is_reversed} s{one}\n{2 - is_reversed} s{other}\n"


opening = "contest 2024-01-01 opening\n" + "".join(f"{1 + s % 1000} s{s}\n" for s in range(STUDENTS))
run("rate", "-", "--save", "ledger", text=opening + "".join(duel(n, False) for n in range(DUELS)))

corrected = "".join(duel(n, n % 3 > 0) for n in range(DUELS))
expected, replay_seconds = run("rate", "-", "--save", "fresh", text=opening + corrected)
_, seconds = run("correct", "ledger", "-", text=corrected)
assert run("show", "ledger")[0] == expected
assert seconds < 8 * replay_seconds, f"the correction took {seconds:.1f} s, and a replay {replay_seconds:.1f} s"
